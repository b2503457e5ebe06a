// These tests run the real main on a simulated machine.
import server/scenarios {
  CommandResult, check_all_or_nothing, check_concurrent, read_file_bytes, run_command, write_file,
}
import ./helpers { sample_snapshot }

// Both starts need pages 2 and 5, and only one needs page 0 or page 7.
const first_start = "0 read 0x2000 8\n10 write 0x5000 ff\n20 read 0 1\n"

const second_start =
  "# a comment\n0 read 0x5000 8\n5 release 0 0x1000\n9 read 0x2000 8\n9 read 0x7000 1\n"

fn with_tool(scene: fn()) {
  snapshot = sample_snapshot(8)
  files: List<(Str, [u8])> = [("snap", snapshot), ("a", first_start), ("b", second_start)]
  scenarios.run(main, autostart: false, files: files, scene)
}

fn refusal(exit_code: u8, message: Str) -> CommandResult {
  CommandResult { exit_code, stderr: "lazy-restore: {message}\n" }
}

test "pack puts the most needed pages first" with scenarios {
  with_tool(() => {
    expect run_command("pack snap a b -o image --budget 11K") == CommandResult {
      stdout: """
        snapshot       8 pages (32 KiB)
        needed         4 pages (16 KiB), over 2 starts
        opening batch  2 pages (8 KiB), with a table of 4 B
        coverage       66.6% of what those starts needed

        """,
    }

    snapshot = sample_snapshot(8)
    in_order = [2, 5, 0, 1, 3, 4, 6, 7].flat_map(page => copy snapshot[page * 4096..][..4096])
    expect read_file_bytes("image") is some(bytes) and bytes[4096..] == in_order
  })
}

test "spare room goes to rare pages, unless --min-starts says otherwise" with scenarios {
  with_tool(() => {
    expect run_command("pack snap a b -o image").stdout.contains("batch  4 pages")
    expect run_command("pack snap a b -o image --min-starts 2").stdout.contains("batch  2 pages")
  })
}

test "pack refuses bad input, and writes nothing" with scenarios {
  with_tool(() => {
    write_file("far", "\n0 read 0x8000 1\n")
    expect run_command("pack snap a far -o image")
      == refusal(1, "far:2: this goes past the end of the snapshot")
    expect run_command("pack a a -o image")
      == refusal(1, "a: a snapshot's size has to be a multiple of 4096 bytes")
    expect run_command("pack snap x -o image") == refusal(2, "x: no such file or folder")
    expect run_command("pack snap a -o {each("./snap", "a")}")
      == refusal(2, "--out is one of the inputs")
    expect run_command(
      "pack snap -o image {each("", "a --budget lots", "a --min-starts 0")}"
    ).exit_code == 2
    expect read_file_bytes("image") is none
  })
}

test "whatever fails, the image is the old one or the new one" with scenarios {
  with_tool(() => {
    expect run_command("pack snap a -o image").exit_code == 0
    check_all_or_nothing("pack snap b -o image")
  })
}

table Concurrent | arguments: Str {
  pack_first     | "pack snap a -o image"
  pack_second    | "pack snap b -o image"
}

test "two commands at once act as if one ran after the other" (
  first: Concurrent,
  second: Concurrent,
) with scenarios {
  with_tool(() => check_concurrent(first.arguments, second.arguments))
}
