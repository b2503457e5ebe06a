// Both commands by examples: their reports, their defaults and the input that they refuse.
import crc
import server/scenarios { CommandResult, read_file_bytes, run_command, write_file }
import ../helpers { lettered_snapshot, sample_snapshot }
import ../main {
  Inputs, lines_of, pack_image, refusal, slow_storage, trace_of_pages, two_starts, with_inputs,
}

test "pack puts the most needed pages first" with scenarios {
  with_inputs(two_starts, () => {
    expect run_command("pack snap a b -o image --budget 11K") == CommandResult {
      stdout: """
        snapshot       8 pages (32 KiB)
        needed         4 pages (16 KiB), over 2 starts
        opening batch  2 pages (8 KiB), with a table of 4 B
        coverage       66.6% of what those starts needed

        """,
    }

    snapshot = sample_snapshot(8)
    in_order = [2, 5, 0, 1, 3, 4, 6, 7].flat_map(page => copy snapshot[page * 4096..][..4096])
    expect read_file_bytes("image") is some(bytes)
      and bytes.size == 10 * 4096
      and bytes[4096..9 * 4096] == in_order
  })
}

test "spare room goes to rare pages, unless --min-starts says otherwise" with scenarios {
  with_inputs(two_starts, () => {
    expect run_command("pack snap a b -o image").stdout.contains("batch  4 pages")
    expect run_command("pack snap a b -o image --min-starts 2").stdout.contains("batch  2 pages")
  })
}

test "pack refuses bad input, and writes nothing" with scenarios {
  with_inputs(two_starts, () => {
    write_file("far", "\n0 read 0x8000 1\n")
    expect run_command("pack snap a far -o image")
      == refusal(1, "far:2: this goes past the end of the snapshot")
    expect run_command("pack a a -o image")
      == refusal(1, "a: a snapshot's size has to be a multiple of 4096 bytes")
    expect run_command("pack . a -o image") == refusal(1, ".: a snapshot has to be a regular file")
    expect run_command("pack snap x -o image") == refusal(2, "x: no such file or folder")
    expect run_command("pack snap a -o {each("./snap", "a")}")
      == refusal(2, "--out is one of the inputs")
    expect run_command(
      "pack snap -o image {each("", "a --budget lots", "a --min-starts 0", "a --warm lots")}"
    ).exit_code == 2
    expect read_file_bytes("image") is none
  })
}

// The header and pages 2 and 5 take 4 ms. Pages 0 and 1 are then read until 7 ms, so the fault on
// page 7 at 4.5 ms ends at 9 ms. Pages 3 and 4 take until 12 ms, and pages 6 and 7 until 15 ms.
test "restore reports the waits and saves the memory, as worked by hand" with scenarios {
  with_inputs(two_starts, () => {
    pack_image()
    write_file(
      "c",
      "0 read 0x2000 3\n100 release 0x1000 0x1000\n500 write 0x7001 abcd\n750 read 0x7000 4",
    )
    var expected = sample_snapshot(8)
    expected[0x1000..0x2000].fill(0)
    expected[0x7001..0x7003].copy_from([0xab, 0xcd])
    checksum = crc.crc32c(0, concat([expected[0x2000..0x2003], expected[0x7000..0x7004]]))
    expect run_command("restore image c -o memory {slow_storage}") == CommandResult {
      stdout: """
                           load first       lazy
        wait to resume       9.000 ms   4.000 ms
        wait on faults       0.000 ms   4.500 ms
        total wait           9.000 ms   8.500 ms
        first answer at      9.750 ms   9.250 ms
        last read ends at    9.000 ms  15.000 ms

        The lazy restore saved 0.500 ms, or 5.5% of the wait.
        faults: 1, and the longest took 4.500 ms
        late pages dropped: 2
        checksum of the bytes that the process read: {Int(checksum).hex(8)}

        """,
    }

    expect read_file_bytes("memory") == expected
  })
}

test "the report admits it when loading first is quicker" with scenarios {
  with_inputs(two_starts, () => {
    pack_image()
    write_file("all", "0 read 0 0x8000")
    expect run_command("restore image all {slow_storage}").stdout
      .contains("saved nothing, and waited 7.000 ms longer")
  })
}

test "restore refuses bad input, and writes nothing" with scenarios {
  with_inputs(two_starts, () => {
    pack_image()
    write_file("back", "5 read 0 1\n4 read 0 1\n")
    expect run_command("restore image back -o memory")
      == refusal(1, "back:2: the time is earlier than the one before it")
    expect run_command("restore snap a -o memory")
      == refusal(1, "snap: this isn't an image made by `pack`")
    expect run_command("restore image a -o {each("image", "a")}")
      == refusal(2, "--out is one of the inputs")
    bad_option = each("--bandwidth 0", "--read-size 4095", "--latency=-1us", "--read-ahead lots")
    expect run_command("restore image a -o memory {bad_option}").exit_code == 2
    expect read_file_bytes("memory") is none
  })
}

// Every other page is in the batch, so the table takes 4,100 bytes, and the head two pages.
test "a table that's longer than a page takes longer to read" with scenarios {
  with_inputs(two_starts, () => {
    write_file("wide", List.filled(4100 * 4096, u8(0)))
    write_file("even", trace_of_pages(List.filled_by(2050, i => 2 * i)))
    expect run_command("pack wide even -o image").exit_code == 0
    expect lines_of(run_command("restore image even {slow_storage}").stdout)[1]
      == "wait to resume 4101.000 ms 2053.000 ms"
  })
}

// The batch's table takes 2,050 bytes and the list's over 3,000, so only together do they need a
// second page. The batch has 1,025 pages, and the list's aren't waited for.
test "the list's table is padded with the batch's, and counts toward the wait" with scenarios {
  with_inputs(two_starts, () => {
    write_file("wide", List.filled(4100 * 4096, u8(0)))
    write_file("even", trace_of_pages(List.filled_by(2050, i => 2 * i)))
    (warm, resumes_at) = each(("4K", 1027), ("4100K", 1028))
    expect run_command("pack wide even -o image --budget 4100K --warm {warm}").stdout
      .contains("with a table of 2 KiB")
    expect lines_of(run_command("restore image even {slow_storage}").stdout)[1]
      == "wait to resume 4101.000 ms {resumes_at}.000 ms"
  })
}

// At 100 us and 500 MiB a second, a header and 4,096 pages take 32,107.8 us. The other 65 pages
// take three reads of up to 32, which come to 807.8 us.
test "the defaults are the README's" with scenarios {
  with_inputs(two_starts, () => {
    write_file("wide", List.filled(4161 * 4096, u8(0)))
    write_file("all", "0 read 0 {4161 * 4096}")
    write_file("empty", "")
    expect run_command("pack wide all -o image").stdout.contains("batch  4,096 pages (16 MiB)")
    lines = lines_of(run_command("restore image empty").stdout)
    expect lines[1] == "wait to resume 32.608 ms 32.108 ms"
    expect lines[5] == "last read ends at 32.608 ms 32.916 ms"
    expect run_command("restore --help").stdout.contains("128 KiB")
  })
}

test "an empty snapshot and an empty trace" with scenarios {
  with_inputs(two_starts, () => {
    write_file("empty", "")
    write_file("blank", "\n")
    expect run_command("pack empty blank -o image").exit_code == 0
    expect run_command("restore image empty -o memory --latency 0s").exit_code == 0
    expect read_file_bytes("memory") == []
  })
}

test "the most extreme options and times don't overflow" with scenarios {
  with_inputs(two_starts, () => {
    sizes = "--budget {each("0", "8191P")} --warm {each("0", "8191P")}"
    expect run_command("pack snap a -o image {sizes}").exit_code == 0
    write_file("late", "0 read 0 1\n9223372036854775807 read 0 0x8000")
    options = "--latency 300000000h --bandwidth {each("1", "8191P")} --read-size 8191P"
    read_ahead = "--read-ahead {each("0", "8191P")}"
    expect run_command("restore image late {options} {read_ahead}").exit_code == 0
  })
}

const six_pages = Inputs {
  snapshot: lettered_snapshot("abcdef"),
  traces: ["0 read 4096 8\n\n5\twrite\t0x4000\t21\n"],
}

fn pack_without_batch() {
  expect run_command("pack snap a --budget 0 -o image") == CommandResult {
    stdout: """
      snapshot       6 pages (24 KiB)
      needed         2 pages (8 KiB), over 1 start
      opening batch  0 pages (0 B), with a table of 0 B
      coverage       0.0% of what those starts needed

      """,
  }
}

test "a saved memory can be packed and restored in its turn" with scenarios {
  with_inputs(six_pages, () => {
    pack_without_batch()
    write_file(
      "new",
      """
        0 write 0x4ffe 5758595a
        1000 release 0x1000 8192
        1500 write 0x2001 6869
        9000 read 0x2000 4
        """,
    )

    options = "--latency 2ms --bandwidth 4096000 --read-size 8K"
    expect run_command("restore image new {options} --out memory") == CommandResult {
      stdout: """
                           load first       lazy
        wait to resume       8.000 ms   3.000 ms
        wait on faults       0.000 ms   6.000 ms
        total wait           8.000 ms   9.000 ms
        first answer at     17.000 ms  18.000 ms
        last read ends at    8.000 ms  17.000 ms

        The lazy restore saved nothing, and waited 1.000 ms longer.
        faults: 2, and the longest took 3.000 ms
        late pages dropped: 2
        checksum of the bytes that the process read: 583d7006

        """,
    }

    write_file("idle", "0 release 0x0 4096\n1 read 0x0 8\n")
    expect run_command("pack memory idle --out again") == CommandResult {
      stdout: """
        snapshot       6 pages (24 KiB)
        needed         0 pages (0 B), over 1 start
        opening batch  0 pages (0 B), with a table of 0 B

        """,
    }

    write_file("all", "0 read 0x0 24576\n")
    expect run_command("restore again all --latency 0s --bandwidth 4096000") == CommandResult {
      stdout: """
                           load first      lazy
        wait to resume       6.000 ms  1.000 ms
        wait on faults       0.000 ms  6.000 ms
        total wait           6.000 ms  7.000 ms
        first answer at      6.000 ms  7.000 ms
        last read ends at    6.000 ms  7.000 ms

        The lazy restore saved nothing, and waited 1.000 ms longer.
        faults: 6, and the longest took 1.000 ms
        late pages dropped: 0
        checksum of the bytes that the process read: 2b69f4a6

        """,
    }
  })
}

test "a command that's refused leaves the image as it was" with scenarios {
  with_inputs(six_pages, () => {
    pack_without_batch()
    packed = read_file_bytes("image")
    expect run_command("restore image a --out ./image") == refusal(2, "--out is one of the inputs")
    write_file("back", "# time goes back\n7 read 0x0 1\n6 read 0x0 1\n")
    expect run_command("pack snap a back --out image")
      == refusal(1, "back:3: the time is earlier than the one before it")
    expect read_file_bytes("image") == packed
  })
}
