// Saving --out: its permissions, and what happens if the save fails or another is under way.
import file_details
import io
import sim
import server/scenarios {
  check_all_or_nothing, check_concurrent, main_host, read_file, run_command, write_file,
}
import ../main {
  Saver, hidden_in, most_file_operations, pack_image, refusal, two_starts, with_inputs,
}

test "whatever fails, the saved memory is whole or absent" with scenarios {
  with_inputs(two_starts, () => {
    pack_image()
    check_all_or_nothing("restore image a -o memory")
  })
}

test "whatever fails, the image is the old one or the new one" with scenarios {
  with_inputs(two_starts, () => {
    expect run_command("pack snap a -o image").exit_code == 0
    check_all_or_nothing("pack snap b -o image")
  })
}

table Concurrent | arguments: Str {
  pack_first     | "pack snap a -o image"
  pack_second    | "pack snap b -o image"
  restore        | "restore image a -o memory"
}

test "two commands at once act as if one ran after the other" (
  first: Concurrent,
  second: Concurrent,
) with scenarios {
  with_inputs(two_starts, () => {
    pack_image()
    check_concurrent(first.arguments, second.arguments)
  })
}

test "two saves can create the same output at once" with scenarios {
  with_inputs(two_starts, () => {
    pack_image()
    check_concurrent(each(Saver.all).arguments, "pack snap b -o out")
  })
}

fn size_of(path: Path) -> Int? { main_host().run_function(() => io.stat(path)?.size) }

test "an output that's removed during a save is saved all the same" with scenarios {
  with_inputs(two_starts, () => {
    write_file("out", "as it was")
    (ended, _) = sim.pause_at_file_operation(
      each(1..=most_file_operations),
      1m,
      () => run_command("pack snap a -o out"),
      _ => if read_file("out") == "as it was" { scenarios.remove_file("out") },
    )

    expect ended.exit_code == 0 and size_of("out") == 10 * 4096
  })
}

// The simulated disk has no ACLs, so test/saves.py tries those.
data Access { mode: Int, user: Int, group: Int }

fn access_to(path: Path) -> Access? {
  found = try main_host().run_function(() => file_details.metadata(path, follow: true))
  Access { mode: found.mode, user: found.user, group: found.group }
}

fn chmod(path: Path, mode: Int) {
  main_host().run_function(() => file_details.chmod(path, mode))
}

test "other users can't read a private snapshot's memory from the outputs" with scenarios {
  with_inputs(two_starts, () => {
    chmod("snap", 0o600)
    pack_image()
    expect access_to("image")?.mode == 0o600
    expect run_command("restore image a -o memory").exit_code == 0
    expect access_to("memory")?.mode == 0o600
  })
}

test "a chmod while the output is being written isn't undone" with scenarios {
  command = each(Saver.all).arguments
  with_inputs(two_starts, () => {
    pack_image()
    write_file("out", "as it was")
    chmod("out", 0o644)
    (ended, was_writing) = sim.pause_at_file_operation(
      each(1..=most_file_operations),
      1m,
      () => run_command(command),
      _ => {
        is_writing = hidden_in(".").any(name => size_of("./{name}") == 0)
        if is_writing { chmod("out", 0o600) }
        is_writing
      },
    )

    if was_writing == true {
      expect access_to("out")?.mode == 0o600
      expect ended.exit_code == if read_file("out") == "as it was" { 2 } else { 0 }
    }
  })
}

type AccessChange = mode(Int) | owner | group | replaced | created

fn AccessChange.apply(self, path: Path) {
  main_host().run_function(() => match self {
    :mode(bits) => file_details.chmod(path, bits)
    :owner => file_details.chown(path, 7, none)
    :group => file_details.chown(path, none, 7)
    :replaced | :created => {
      io.save("spare", "as it was")
      file_details.chmod("spare", 0o640)
      io.rename("spare", path)
    }
  })
}

// How many of a command's file operations come after it last looks at the old output's mode, up to
// the rename. They write none of the new one's bytes.
const last_moments = 4

test "a save never undoes a change to who may use the output, before its last moments"
    with scenarios {
  command = each(Saver.all).arguments
  change: AccessChange = each(:mode(0o600), :mode(0o664), :owner, :group, :replaced, :created)
  is_link = each(false, true)
  with_inputs(two_starts, () => {
    pack_image()
    path: Path = if is_link { "real" } else { "out" }
    if is_link {
      main_host().run_function(() => file_details.make_symlink("real", "out"))
    }

    var missed = 0
    for nth in 1..=most_file_operations {
      main_host().run_function(() => {
        io.remove(path)
        if change is not :created {
          io.save(path, "as it was")
          file_details.chmod(path, 0o644)
        }
      })

      (ended, seen) = sim.pause_at_file_operation(
        nth,
        1m,
        () => run_command(command),
        _ => {
          is_saved = size_of(path) is some(size) and size >= 4096
          change.apply(path)
          (is_saved, access_to(path))
        },
      )

      (is_saved, wanted) = seen else panic("a command goes on after its rename")
      if is_saved { return }
      if missed > 0 or access_to(path) != wanted { missed += 1 }
      expect missed <= last_moments and hidden_in(".").is_empty()
      if read_file(path.display()) == "as it was" {
        expect ended == refusal(2, "out: its permissions changed during the save")
      } else {
        expect ended.exit_code == 0
      }
    }

    panic("an operation was left out")
  })
}
