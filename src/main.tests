// These tests run the real main on a simulated machine.
import crc
import server/scenarios {
  CommandResult, check_all_or_nothing, check_concurrent, read_file_bytes, run_command, write_file,
}
import ./helpers { sample_snapshot }

// Both starts need pages 2 and 5, and only one needs page 0 or page 7.
const first_start = "0 read 0x2000 8\n10 write 0x5000 ff\n20 read 0 1\n"

const second_start =
  "# a comment\n0 read 0x5000 8\n5 release 0 0x1000\n9 read 0x2000 8\n9 read 0x7000 1\n"

fn with_tool(scene: fn()) {
  snapshot = sample_snapshot(8)
  files: List<(Str, [u8])> = [("snap", snapshot), ("a", first_start), ("b", second_start)]
  scenarios.run(main, autostart: false, files: files, scene)
}

fn refusal(exit_code: u8, message: Str) -> CommandResult {
  CommandResult { exit_code, stderr: "lazy-restore: {message}\n" }
}

test "pack puts the most needed pages first" with scenarios {
  with_tool(() => {
    expect run_command("pack snap a b -o image --budget 11K") == CommandResult {
      stdout: """
        snapshot       8 pages (32 KiB)
        needed         4 pages (16 KiB), over 2 starts
        opening batch  2 pages (8 KiB), with a table of 4 B
        coverage       66.6% of what those starts needed

        """,
    }

    snapshot = sample_snapshot(8)
    in_order = [2, 5, 0, 1, 3, 4, 6, 7].flat_map(page => copy snapshot[page * 4096..][..4096])
    expect read_file_bytes("image") is some(bytes) and bytes[4096..] == in_order
  })
}

test "spare room goes to rare pages, unless --min-starts says otherwise" with scenarios {
  with_tool(() => {
    expect run_command("pack snap a b -o image").stdout.contains("batch  4 pages")
    expect run_command("pack snap a b -o image --min-starts 2").stdout.contains("batch  2 pages")
  })
}

test "pack refuses bad input, and writes nothing" with scenarios {
  with_tool(() => {
    write_file("far", "\n0 read 0x8000 1\n")
    expect run_command("pack snap a far -o image")
      == refusal(1, "far:2: this goes past the end of the snapshot")
    expect run_command("pack a a -o image")
      == refusal(1, "a: a snapshot's size has to be a multiple of 4096 bytes")
    expect run_command("pack . a -o image") == refusal(1, ".: a snapshot has to be a regular file")
    expect run_command("pack snap x -o image") == refusal(2, "x: no such file or folder")
    expect run_command("pack snap a -o {each("./snap", "a")}")
      == refusal(2, "--out is one of the inputs")
    expect run_command(
      "pack snap -o image {each("", "a --budget lots", "a --min-starts 0")}"
    ).exit_code == 2
    expect read_file_bytes("image") is none
  })
}

// A read takes 1 ms, and 1 ms more for each page. A background read has two pages.
const slow_storage = "--latency 1ms --bandwidth 4000K --read-size 8K"

fn pack_image() {
  expect run_command("pack snap a b -o image --budget 8K").exit_code == 0
}

// The header and pages 2 and 5 take 4 ms. Pages 0 and 1 are then read until 7 ms, so the fault on
// page 7 at 4.5 ms ends at 9 ms. Pages 3 and 4 take until 12 ms, and pages 6 and 7 until 15 ms.
test "restore reports the waits and saves the memory, as worked by hand" with scenarios {
  with_tool(() => {
    pack_image()
    write_file(
      "c",
      "0 read 0x2000 3\n100 release 0x1000 0x1000\n500 write 0x7001 abcd\n750 read 0x7000 4",
    )
    var expected = sample_snapshot(8)
    expected[0x1000..0x2000].fill(0)
    expected[0x7001..0x7003].copy_from([0xab, 0xcd])
    checksum = crc.crc32c(0, concat([expected[0x2000..0x2003], expected[0x7000..0x7004]]))
    expect run_command("restore image c -o memory {slow_storage}") == CommandResult {
      stdout: """
                           load first       lazy
        wait to resume       9.000 ms   4.000 ms
        wait on faults       0.000 ms   4.500 ms
        total wait           9.000 ms   8.500 ms
        first answer at      9.750 ms   9.250 ms
        last read ends at    9.000 ms  15.000 ms

        The lazy restore saved 0.500 ms, or 5.5% of the wait.
        faults: 1, and the longest took 4.500 ms
        late pages dropped: 2
        checksum of the bytes that the process read: {Int(checksum).hex(8)}

        """,
    }

    expect read_file_bytes("memory") == expected
  })
}

test "the report admits it when loading first is quicker" with scenarios {
  with_tool(() => {
    pack_image()
    write_file("all", "0 read 0 0x8000")
    expect run_command("restore image all {slow_storage}").stdout
      .contains("saved nothing, and waited 7.000 ms longer")
  })
}

test "an empty snapshot and an empty trace" with scenarios {
  with_tool(() => {
    write_file("empty", "")
    expect run_command("pack empty empty -o image").exit_code == 0
    expect run_command("restore image empty -o memory --latency 0s").exit_code == 0
    expect read_file_bytes("memory") == []
  })
}

test "the most extreme options and times don't overflow" with scenarios {
  with_tool(() => {
    expect run_command("pack snap a -o image --budget {each("0", "8191P")}").exit_code == 0
    write_file("late", "0 read 0 1\n9223372036854775807 read 0 0x8000")
    options = "--latency 300000000h --bandwidth {each("1", "8191P")} --read-size 8191P"
    expect run_command("restore image late {options}").exit_code == 0
  })
}

test "restore refuses bad input, and writes nothing" with scenarios {
  with_tool(() => {
    pack_image()
    write_file("back", "5 read 0 1\n4 read 0 1\n")
    expect run_command("restore image back -o memory")
      == refusal(1, "back:2: the time is earlier than the one before it")
    expect run_command("restore snap a -o memory")
      == refusal(1, "snap: this isn't an image made by `pack`")
    expect run_command("restore image a -o {each("image", "a")}")
      == refusal(2, "--out is one of the inputs")
    bad_option = each("--bandwidth 0", "--read-size 4095", "--latency=-1us")
    expect run_command("restore image a -o memory {bad_option}").exit_code == 2
    expect read_file_bytes("memory") is none
  })
}

test "whatever fails, the saved memory is whole or absent" with scenarios {
  with_tool(() => {
    pack_image()
    check_all_or_nothing("restore image a -o memory")
  })
}

test "whatever fails, the image is the old one or the new one" with scenarios {
  with_tool(() => {
    expect run_command("pack snap a -o image").exit_code == 0
    check_all_or_nothing("pack snap b -o image")
  })
}

table Concurrent | arguments: Str {
  pack_first     | "pack snap a -o image"
  pack_second    | "pack snap b -o image"
  restore        | "restore image a -o memory"
}

test "two commands at once act as if one ran after the other" (
  first: Concurrent,
  second: Concurrent,
) with scenarios {
  with_tool(() => {
    pack_image()
    check_concurrent(first.arguments, second.arguments)
  })
}
