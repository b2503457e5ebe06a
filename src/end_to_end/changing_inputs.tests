// Inputs that another program rewrites while a command is reading them.
import file_details
import sim
import system
import server/scenarios {
  CommandResult, main_host, read_file, read_file_bytes, run_command, wait, write_file,
}
import ../helpers { sample_snapshot }
import ../main {
  TraceUse, bad_page, image_of, most_file_operations, not_a_snapshot, pack_image, refusal,
  slow_storage, two_starts, with_inputs,
}

fn backdate(name: Str) {
  long_ago = system.FileTime.from_seconds(1)
  main_host().run_function(() => file_details.set_times("./{name}", long_ago, long_ago))
}

// Runs a command, and rewrites a file in place just before one of the command's file operations.
// The test runs once for each of those.
fn run_while_rewriting(
  command: Str,
  path: Str,
  contents: [u8],
  keeps_time: Bool = false,
) -> CommandResult {
  nth = each(1..=most_file_operations)
  if keeps_time { backdate(path) }
  (ended, rewritten) = sim.pause_at_file_operation(
    nth,
    1m,
    () => run_command(command),
    _ => {
      wait(1s)  // A change that keeps the size only shows in the file's time.
      write_file(path, contents)
      if keeps_time { backdate(path) }
    },
  )

  if nth == most_file_operations { expect rewritten is none }  // So no operation was left out.
  ended
}

test "a snapshot that changes during a pack is never mixed or cut short" with scenarios {
  with_inputs(two_starts, () => {
    next = sample_snapshot(each(6, 8, 9)).reversed()
    whole_images = [image_of(sample_snapshot(8), "a"), image_of(next, "a")]
    write_file("image", "as it was")
    ended = run_while_rewriting("pack snap a -o image", "snap", next)
    if ended.exit_code == 0 {
      expect read_file_bytes("image") is some(bytes) and whole_images.has(bytes)
    } else {
      expect ended == refusal(2, "snap: it has changed since it was read")
      expect read_file("image") == "as it was"
    }
  })
}

test "a snapshot that becomes an image during a pack is never packed" with scenarios {
  with_inputs(two_starts, () => {
    right = image_of(sample_snapshot(8), "a")
    write_file("image", "as it was")
    ended = run_while_rewriting("pack snap a -o image", "snap", right[..8 * 4096])
    if ended.exit_code == 0 {
      expect read_file_bytes("image") == right
    } else {
      expect ended == refusal(1, "snap: {not_a_snapshot}")
        or ended == refusal(2, "snap: it has changed since it was read")
      expect read_file("image") == "as it was"
    }
  })
}

test "an image that changes during a restore never gives a mixed memory" with scenarios {
  with_inputs(two_starts, () => {
    pack_image()
    write_file("empty", "")
    write_file("blank", "\n")
    other = sample_snapshot(8).reversed()
    next = if each(true, false) { image_of(other, "b") } else { image_of(other[..0x5000], "blank") }
    ended = run_while_rewriting("restore image empty -o memory {slow_storage}", "image", next)
    if ended.exit_code == 0 {
      expect read_file_bytes("memory") is some(bytes)
        and (bytes == sample_snapshot(8) or bytes == other[..next.size - 2 * 4096])
    } else {
      expect ended == refusal(2, "image: it has changed since it was read")
      expect read_file_bytes("memory") is none
    }
  })
}

// The two snapshots differ in every page, and have the same batch.
test "an image that's replaced as by cp -p never gives a mixed memory" with scenarios {
  with_inputs(two_starts, () => {
    pack_image()
    write_file("empty", "")
    other = sample_snapshot(8).reversed()
    next = image_of(other, "a b --budget 8K")
    command = "restore image empty -o memory {slow_storage}"
    ended = run_while_rewriting(command, "image", next, keeps_time: true)
    if ended.exit_code == 0 {
      expect read_file_bytes("memory") is some(bytes)
        and (bytes == sample_snapshot(8) or bytes == other)
    } else {
      expect [2, 0, 3, 6].any(first_of_read => ended == bad_page(first_of_read))
      expect read_file_bytes("memory") is none
    }
  })
}

// The comment keeps the two writes from being read at once.
fn long_trace(byte: Str) -> Text {
  "0 write 0 {byte}\n#{" ".repeat(20_000)}\n0 write 1 {byte}\n"
}

test "a trace that changes during a restore never gives a mixed memory" with scenarios {
  with_inputs(two_starts, () => {
    pack_image()
    write_file("c", long_trace("aa"))
    ended = run_while_rewriting("restore image c -o memory {slow_storage}", "c", long_trace("bb"))
    if ended.exit_code == 0 {
      expect read_file_bytes("memory") is some(bytes)
        and (bytes[..2] == [0xaa, 0xaa] or bytes[..2] == [0xbb, 0xbb])
    } else {
      expect ended == refusal(2, "c: it has changed since it was read")
      expect read_file_bytes("memory") is none
    }
  })
}

// Returns a trace that writes to three pages, on lines that take several reads in all.
fn trace_from(first_page: Int, line_size: Size) -> Text {
  lines = List.filled_by(3, i => "{i} write {(first_page + i) * 4096} {"ab".repeat(line_size / 2)}")
  lines.join("\n")
}

// The new version is shorter, as long, longer, or the old one with more on its last line.
test "a command answers for one whole version of a trace, or says that it changed" with scenarios {
  command = each(TraceUse.all).arguments
  was = trace_from(3, 3000)
  next = each(trace_from(4, 2000), trace_from(4, 3000), trace_from(4, 4000), "{was}cd\n")
  with_inputs(two_starts, () => {
    pack_image()
    var allowed = [next, was].map(version => {
      write_file("c", version)
      (run_command(command), read_file_bytes("out"))
    })

    write_file("out", "as it was")
    allowed.push((refusal(2, "c: it has changed since it was read"), read_file_bytes("out")))
    ended = run_while_rewriting(command, "c", next)
    expect allowed.has((ended, read_file_bytes("out")))
  })
}
