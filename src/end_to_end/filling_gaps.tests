// `pack --fill-gaps`, by examples.
import server/scenarios { CommandResult, read_file_bytes, run_command, write_file }
import ../helpers { lettered_snapshot }
import ../main { Inputs, image_of, trace_of_pages, with_inputs }

// Of twelve pages, start a needs 1, 3, 6 and 10, which leaves gaps of one, two and three pages.
// Start b needs a page of the first gap and one of the last.
const scattered_starts = Inputs {
  snapshot: lettered_snapshot("abcdefghijkl"),
  traces: [
    "0 read 0x6000 8\n10 read 0x1000 8\n20 read 0xa000 8\n30 read 0x3000 8\n",
    "0 read 0x8000 8\n10 read 0x2000 8\n",
  ],
}

// The report for start a alone, with these lines about its batch.
fn gaps_report(batch_lines: [Str]) -> CommandResult {
  CommandResult {
    stdout: """
      snapshot       12 pages (48 KiB)
      needed         4 pages (16 KiB), over 1 start
      {batch_lines.join("\n")}
      coverage       100.0% of what those starts needed

      """,
  }
}

test "filled gaps are stored in address order, and the process resumes with them" with scenarios {
  with_inputs(scattered_starts, () => {
    expect run_command("pack snap a --fill-gaps 8K --out image") == gaps_report([
      "opening batch  7 pages (28 KiB), with a table of 4 B",
      "gaps filled    2, with 3 pages (12 KiB)",
    ])

    expect read_file_bytes("image") is some(bytes)
      and bytes[4096..13 * 4096] == lettered_snapshot("bcdefgkahijl")

    write_file("new", "0 read 0x2000 8\n0 write 0x4ffe 01020304\n0 read 0x4ff8 16\n0 read 0x8000 8")
    expect run_command("restore image new --bandwidth 4096000 --read-size 4K") == CommandResult {
      stdout: """
                           load first       lazy
        wait to resume      12.100 ms   8.100 ms
        wait on faults       0.000 ms   1.100 ms
        total wait          12.100 ms   9.200 ms
        first answer at     12.100 ms   9.200 ms
        last read ends at   12.100 ms  13.600 ms

        The lazy restore saved 2.900 ms, or 23.9% of the wait.
        faults: 1, and the longest took 1.100 ms
        late pages dropped: 0
        checksum of the bytes that the process read: 482531ea

        """,
    }
  })
}

test "--fill-gaps is rounded down, and never reaches the batch's outer sides" with scenarios {
  with_inputs(scattered_starts, () => {
    expect run_command("pack snap a --fill-gaps 8191 --out image") == gaps_report([
      "opening batch  5 pages (20 KiB), with a table of 6 B",
      "gaps filled    1, with 1 page (4 KiB)",
    ])

    expect run_command("pack snap a --fill-gaps {each("1G", "8191P")} --out image") == gaps_report([
      "opening batch  10 pages (40 KiB), with a table of 2 B",
      "gaps filled    3, with 6 pages (24 KiB)",
    ])
  })
}

test "a --fill-gaps of less than a page gives the image of no --fill-gaps" with scenarios {
  with_inputs(scattered_starts, () => {
    expect run_command("pack snap a --fill-gaps {each(0, 4095)} --out image")
      == gaps_report(["opening batch  4 pages (16 KiB), with a table of 8 B"])
    expect read_file_bytes("image") == image_of(scattered_starts.snapshot, "a")
  })
}

test "a budget with no room for a gap gives the image of no --fill-gaps" with scenarios {
  with_inputs(scattered_starts, () => {
    expect run_command("pack snap a --fill-gaps 1G --budget 20479 --out image") == gaps_report([
      "opening batch  4 pages (16 KiB), with a table of 8 B",
      "gaps unfilled  3, with 6 pages (24 KiB), for lack of budget",
    ])

    expect read_file_bytes("image") == image_of(scattered_starts.snapshot, "a")
  })
}

test "filling gaps never takes the batch past its budget" with scenarios {
  with_inputs(scattered_starts, () => {
    expect run_command("pack snap a --fill-gaps 1G --budget 36K --out image") == gaps_report([
      "opening batch  7 pages (28 KiB), with a table of 4 B",
      "gaps filled    2, with 3 pages (12 KiB)",
      "gaps unfilled  1, with 3 pages (12 KiB), for lack of budget",
    ])
  })
}

test "the report counts the small gaps that the budget had no room for" with scenarios {
  with_inputs(scattered_starts, () => {
    write_file("a", trace_of_pages([0, 4, 6, 8, 10, 1]))
    write_file("b", trace_of_pages([0, 4, 6, 8, 10, 5, 7, 9]))
    options = "--min-starts 3 --budget 32K --fill-gaps 12K"
    expect run_command("pack snap a a b {options} --out image") == CommandResult {
      stdout: """
        snapshot       12 pages (48 KiB)
        needed         9 pages (36 KiB), over 3 starts
        opening batch  8 pages (32 KiB), with a table of 8 B
        gaps filled    1, with 3 pages (12 KiB)
        gaps unfilled  3, with 3 pages (12 KiB), for lack of budget
        coverage       85.0% of what those starts needed

        """,
    }

    write_file("c", trace_of_pages([0, 2, 5, 9, 11]))
    expect run_command("pack snap c --budget 16K --fill-gaps 8K --out image") == CommandResult {
      stdout: """
        snapshot       12 pages (48 KiB)
        needed         5 pages (20 KiB), over 1 start
        opening batch  4 pages (16 KiB), with a table of 8 B
        gaps unfilled  2, with 3 pages (12 KiB), for lack of budget
        coverage       80.0% of what those starts needed

        """,
    }
  })
}

test "a filled gap counts toward the coverage, and isn't in the warm list" with scenarios {
  with_inputs(scattered_starts, () => {
    options = "--min-starts 2 --fill-gaps 4K --warm 1M"
    expect run_command("pack snap a a b {options} --out image") == CommandResult {
      stdout: """
        snapshot       12 pages (48 KiB)
        needed         6 pages (24 KiB), over 3 starts
        opening batch  5 pages (20 KiB), with a table of 6 B
        gaps filled    1, with 1 page (4 KiB)
        coverage       90.0% of what those starts needed
        warm list      1 page (4 KiB), which brings that to 100.0%

        """,
    }

    write_file("late", "0 read 0x2000 8\n1100 read 0x8000 8\n")
    expect run_command("restore image late --bandwidth 4096000 --read-size 4K") == CommandResult {
      stdout: """
                           load first       lazy
        wait to resume      12.100 ms   6.100 ms
        wait on faults       0.000 ms   0.000 ms
        total wait          12.100 ms   6.100 ms
        first answer at     13.200 ms   7.200 ms
        last read ends at   12.100 ms  13.800 ms

        The lazy restore saved 6.000 ms, or 49.5% of the wait.
        faults: 0, and the longest took 0.000 ms
        late pages dropped: 0
        checksum of the bytes that the process read: e6346de0

        """,
    }
  })
}

test "a bad --fill-gaps is a bad command line" with scenarios {
  with_inputs(scattered_starts, () => {
    refused = run_command("pack snap a --fill-gaps={each("some", "-4K")} --out image")
    expect refused.exit_code == 2
      and refused.stdout == ""
      and refused.stderr.contains("--fill-gaps")
    expect read_file_bytes("image") is none
  })
}
