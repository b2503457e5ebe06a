// `pack --warm` and `restore --read-ahead`, which help a start that runs past the batch.
import server/scenarios { CommandResult, read_file_bytes, run_command, write_file }
import ../helpers { lettered_snapshot }
import ../main { Inputs, lines_of, not_a_snapshot, refusal, with_inputs }

// Of twelve pages, all three starts need 2, and two of them need 9, 5 and 6.
const three_starts = Inputs {
  snapshot: lettered_snapshot("abcdefghijkl"),
  traces: [
    "0 read 0x2000 8\n10 read 0x9000 8\n20 read 0x5ffc 8\n30 release 0x0 4096\n40 read 0x0 8\n",
    "0 read 0x2010 8\n1 read 0xb000 8\n25 write 0x6000 ff\n26 read 0x5000 8\n90 read 0x9000 8\n",
    "0 write 0x2000 01\n50 read 0x3000 8\n",
  ],
}

const report_without_list = """
  snapshot       12 pages (48 KiB)
  needed         6 pages (24 KiB), over 3 starts
  opening batch  1 page (4 KiB), with a table of 2 B
  coverage       27.2% of what those starts needed

  """

fn pack_warm_image() {
  expect run_command("pack snap a b c --budget 4K --warm 16K --out image") == CommandResult {
    stdout: "{report_without_list}warm list      4 pages (16 KiB), which brings that to 90.9%\n",
  }
}

test "the warm list follows the batch in ranked order, and its image isn't a snapshot"
    with scenarios {
  with_inputs(three_starts, () => {
    pack_warm_image()
    expect read_file_bytes("image") is some(bytes)
      and bytes[4096..13 * 4096] == lettered_snapshot("cjfglabdehik")
    expect run_command("pack image a -o again") == refusal(1, "image: {not_a_snapshot}")
  })
}

test "--min-starts doesn't limit the warm list" with scenarios {
  with_inputs(three_starts, () => {
    expect run_command("pack snap a b c --min-starts 3 --warm 1M --out wide") == CommandResult {
      stdout: "{report_without_list}warm list      5 pages (20 KiB), which brings that to 100.0%\n",
    }
  })
}

test "an empty warm list gives the report and the image of no --warm" with scenarios {
  with_inputs(three_starts, () => {
    expect run_command("pack snap a b c --budget 4K --warm 4095 --out image")
      == CommandResult { stdout: report_without_list }
    (budget, warm) = each(("4K", "4095"), ("1M", "1M"))
    expect run_command("pack snap a b c --budget {budget} --warm {warm} --out one")
      == run_command("pack snap a b c --budget {budget} --out other")
    expect read_file_bytes("one") == read_file_bytes("other")
  })
}

test "a slow start finds the warm list's pages there" with scenarios {
  with_inputs(three_starts, () => {
    pack_warm_image()
    write_file(
      "new",
      """
        0 read 0x2000 8
        1100 read 0x9000 8
        2200 read 0x5000 8
        3300 read 0x6000 8
        4400 read 0xb000 8
        """,
    )

    options = "--bandwidth 4096000 --read-size 4K"
    expect run_command("restore image new {options}") == CommandResult {
      stdout: """
                           load first       lazy
        wait to resume      12.100 ms   2.100 ms
        wait on faults       0.000 ms   0.000 ms
        total wait          12.100 ms   2.100 ms
        first answer at     16.500 ms   6.500 ms
        last read ends at   12.100 ms  14.200 ms

        The lazy restore saved 10.000 ms, or 82.6% of the wait.
        faults: 0, and the longest took 0.000 ms
        late pages dropped: 0
        checksum of the bytes that the process read: b5079dfe

        """,
    }
  })
}

test "a fault reads ahead through the warm list" with scenarios {
  with_inputs(three_starts, () => {
    pack_warm_image()
    write_file(
      "new",
      """
        0 read 0x9000 8
        500 release 0x6000 4096
        600 write 0x5000 5a5a
        700 read 0x5ffc 8
        5000 read 0x5000 4
        """,
    )

    options = "--bandwidth 4096000 --read-size 8K --read-ahead 8K"
    expect run_command("restore image new {options}") == CommandResult {
      stdout: """
                           load first       lazy
        wait to resume      12.100 ms   2.100 ms
        wait on faults       0.000 ms   2.500 ms
        total wait          12.100 ms   4.600 ms
        first answer at     17.100 ms   9.600 ms
        last read ends at   12.100 ms  13.600 ms

        The lazy restore saved 7.500 ms, or 61.9% of the wait.
        faults: 2, and the longest took 1.400 ms
        pages read ahead: 2, and the start needed 1
        late pages dropped: 1
        checksum of the bytes that the process read: 53b44304

        """,
    }
  })
}

test "reading ahead stops at a released page and at the image's end" with scenarios {
  with_inputs(three_starts, () => {
    pack_warm_image()
    write_file(
      "new",
      """
        0 release 0x4000 4096
        0 read 0x1000 8
        0 read 0x8000 8
        0 read 0xa000 8
        """,
    )

    options = "--bandwidth 4096000 --read-size 8K --read-ahead 1024K"
    expect run_command("restore image new {options}") == CommandResult {
      stdout: """
                           load first       lazy
        wait to resume      12.100 ms   2.100 ms
        wait on faults       0.000 ms   4.200 ms
        total wait          12.100 ms   6.300 ms
        first answer at     12.100 ms   6.300 ms
        last read ends at   12.100 ms  14.700 ms

        The lazy restore saved 5.800 ms, or 47.9% of the wait.
        faults: 3, and the longest took 2.100 ms
        pages read ahead: 2, and the start needed 1
        late pages dropped: 2
        checksum of the bytes that the process read: 828b2ddd

        """,
    }
  })
}

test "one event can wait for the pages that its own fault read ahead" with scenarios {
  with_inputs(three_starts, () => {
    expect run_command("pack snap a b c --budget 4K --warm 4095 --out image").exit_code == 0
    write_file("span", "0 read 0x5000 16384\n")
    options = "--bandwidth 4096000 --read-size 8K --read-ahead 9K"
    expect run_command("restore image span {options}") == CommandResult {
      stdout: """
                           load first       lazy
        wait to resume      12.100 ms   2.100 ms
        wait on faults       0.000 ms   4.200 ms
        total wait          12.100 ms   6.300 ms
        first answer at     12.100 ms   6.300 ms
        last read ends at   12.100 ms  13.600 ms

        The lazy restore saved 5.800 ms, or 47.9% of the wait.
        faults: 3, and the longest took 2.000 ms
        pages read ahead: 4, and the start needed 2
        late pages dropped: 0
        checksum of the bytes that the process read: c332591c

        """,
    }

    refused = run_command("restore image span --read-ahead lots")
    expect refused.exit_code == 2 and refused.stderr.contains("read-ahead")
  })
}

// At this bandwidth, any read's bytes take one nanosecond.
test "pages that arrive along with a fault's own cause no more faults" with scenarios {
  with_inputs(three_starts, () => {
    expect run_command("pack snap a --budget 0 --out image").exit_code == 0
    write_file("span", "0 read 0x5000 16384\n")
    printed = run_command("restore image span --bandwidth 1P --read-ahead 12K").stdout
    expect lines_of(printed)[8..10]
      == ["faults: 1, and the longest took 0.100 ms", "pages read ahead: 3, and the start needed 3"]
  })
}
