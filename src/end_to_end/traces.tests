// What counts as a start, and what ends a trace's lines.
import server/scenarios { CommandResult, read_file, read_file_bytes, run_command, write_file }
import ../helpers { lettered_snapshot }
import ../main {
  TraceUse, hidden_in, opening_comment, pack_image, refusal, two_starts, with_inputs,
}

test "a trace that's named twice is two starts" with scenarios {
  with_inputs(two_starts, () => {
    write_file("snap", lettered_snapshot("abcd"))
    write_file("a", "0 read 0x3000 8\n5 write 0x1000 ff\n")
    write_file("b", "0 read 0x0 1\n")
    expect run_command("pack snap a a b --min-starts 2 --out again") == CommandResult {
      stdout: """
        snapshot       4 pages (16 KiB)
        needed         3 pages (12 KiB), over 3 starts
        opening batch  2 pages (8 KiB), with a table of 4 B
        coverage       80.0% of what those starts needed

        """,
    }
  })
}

test "pack refuses an empty trace, but restore takes it" with scenarios {
  with_inputs(two_starts, () => {
    var snapshot = lettered_snapshot("abcd")
    snapshot[..8].copy_from("LAZYIMG3")
    write_file("snap", snapshot)
    write_file("a", "0 read 0x1000 8\n10 read 0x3000 8\n")
    write_file("idle", "# this start needed nothing\n")
    write_file("dead", "")
    expect run_command("pack snap a idle --out image") == CommandResult {
      stdout: """
        snapshot       4 pages (16 KiB)
        needed         2 pages (8 KiB), over 2 starts
        opening batch  2 pages (8 KiB), with a table of 4 B
        coverage       100.0% of what those starts needed

        """,
    }

    expect run_command("pack snap idle dead --out image") == refusal(1, "dead: the trace is empty")
    expect run_command("restore image dead --bandwidth 4096000") == CommandResult {
      stdout: """
                           load first      lazy
        wait to resume       4.100 ms  3.100 ms
        wait on faults       0.000 ms  0.000 ms
        total wait           4.100 ms  3.100 ms
        first answer at      4.100 ms  3.100 ms
        last read ends at    4.100 ms  5.200 ms

        The lazy restore saved 1.000 ms, or 24.3% of the wait.
        faults: 0, and the longest took 0.000 ms
        late pages dropped: 0
        checksum of the bytes that the process read: 00000000

        """,
    }
  })
}

table Recorded    | contents: Str {
  nothing         | ""
  blank_line      | "\n"
  space           | " "
  byte_order_mark | "\u{feff}"
  comment         | "#"
  event           | "0 read 0 1"
}

type Recordings = List<Recorded> where 1 <= it.size <= 4

test "each trace that has a byte is a start, and one that hasn't leaves the files as they were" (
  traces: Recordings,
) with scenarios {
  with_inputs(two_starts, () => {
    for i, recorded in traces { write_file("t{i}", recorded.contents) }
    write_file("image", "as it was")
    names = List.filled_by(traces.size, i => "t{i}").join(" ")
    ended = run_command("pack snap {names} -o image")
    if traces.find(:nothing) is some(i) {
      expect ended == refusal(1, "t{i}: the trace is empty")
      expect read_file("image") == "as it was" and hidden_in(".").is_empty()
    } else {
      expect ended.exit_code == 0 and ended.stdout.contains("over {traces.size} start")
    }
  })
}

const stray_cr = "a CR has to come just before an LF, or be the trace's last byte"

test "a CR doesn't hide the events after a comment" with scenarios {
  with_inputs(two_starts, () => {
    write_file("c", "# a start\r0 read 0 8\r5 read 0x1000 8\r")
    expect run_command("pack snap c --out image") == refusal(1, "c:1: {stray_cr}")
    pack_image()
    write_file("c", "0 read 0 8\n5 read 0x1000 8 # two lines\r9 read 0x3000 8\n")
    expect run_command("restore image c") == refusal(1, "c:2: {stray_cr}")
  })
}

test "a trace with CR LF, whose last byte is a CR, is packed and replayed" with scenarios {
  with_inputs(two_starts, () => {
    write_file("snap", lettered_snapshot("abcd"))
    write_file("a", "# a start\r\n0 read 0x3000 8\r\n5 write 0x1000 ff # the last byte is a CR\r")
    expect run_command("pack snap a --budget 4K --out image") == CommandResult {
      stdout: """
        snapshot       4 pages (16 KiB)
        needed         2 pages (8 KiB), over 1 start
        opening batch  1 page (4 KiB), with a table of 2 B
        coverage       50.0% of what those starts needed

        """,
    }

    write_file("new", "0 read 0x1000 8\n1 release 0x2000 4096\n2 read 0x2ffc 8\n")
    expect run_command("restore image new") == CommandResult {
      stdout: """
                           load first      lazy
        wait to resume       0.131 ms  0.116 ms
        wait on faults       0.000 ms  0.121 ms
        total wait           0.131 ms  0.237 ms
        first answer at      0.133 ms  0.239 ms
        last read ends at    0.131 ms  0.239 ms

        The lazy restore saved nothing, and waited 0.106 ms longer.
        faults: 1, and the longest took 0.121 ms
        late pages dropped: 1
        checksum of the bytes that the process read: 0a7eff42

        """,
    }
  })
}

table LineEnd | written: Str {
  lf          | "\n"
  cr_lf       | "\r\n"
  cr          | "\r"
  cr_cr_lf    | "\r\r\n"
}

data Line { has_event: Bool, has_comment: Bool, end: LineEnd }
type Lines = List<Line> where it.size <= 5

// Each event writes to a page of its own, so that both commands show if one is lost.
test "whatever ends a trace's lines, every event counts or the first stray CR is named" (
  use: TraceUse,
  lines: Lines,
  has_byte_order_mark: Bool,
  lacks_last_byte: Bool,
) with scenarios {
  var text = "", events: Text = opening_comment
  if has_byte_order_mark { text.add("\u{feff}") }
  for page, line in lines {
    if line.has_event {
      text.add("0 write {page * 4096} 00")
      events.add("0 write {page * 4096} 00\n")
    }

    if line.has_comment { text.add("# why") }
    text.add(line.end.written)
  }

  if lacks_last_byte { _ = text.pop() }
  stray = List.filled_by(text.size, at => at).find_where(at => {
    text[at] == '\r' and text.get(at + 1) is some(next) and next != '\n'
  })

  with_inputs(two_starts, () => {
    pack_image()
    write_file("c", text)
    got = (run_command(use.arguments), read_file_bytes("out"))
    if stray is some(at) {
      expect got == (refusal(1, "c:{1 + text[..at].count("\n")}: {stray_cr}"), none)
    } else if text.is_empty() and use is not :replayed {
      expect got == (refusal(1, "c: the trace is empty"), none)
    } else {
      write_file("c", events)
      expect got.0.exit_code == 0 and got == (run_command(use.arguments), read_file_bytes("out"))
    }
  })
}
