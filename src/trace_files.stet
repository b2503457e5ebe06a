// Reads traces from their files a line at a time, so that their length doesn't matter.

import cli
import io
import ./batch { Tally }
import ./inputs { BadInput, each_line, with_reader }
import ./pages { PageCount }
import ./trace { Event }

// Counts each trace as one start. An empty one is refused, as it may be a pipe whose writer died.
pub fn learn(traces: [cli.File], page_count: PageCount) -> Tally {
  claim if succeeds {
    result.history.size == traces.size and result.needed_by.size == page_count
  }

  var tally = Tally(page_count)
  for file in traces {
    tally.begin_start()
    with_reader(file.path(), (edit reader) => {
      if reader.fill(1) == 0 {
        fail BadInput { place: "{file}", message: "the trace is empty" }
      }

      parse_lines(edit reader, file, page_count, event => tally.note(event))
    })
  }

  tally
}

// Passes on a trace's events in order. It may have none, or even be empty.
pub fn each_event<E>(file: cli.File, page_count: PageCount, handle: fn(Event) fails E) {
  with_reader(file.path(), (edit reader) => parse_lines(edit reader, file, page_count, handle))
}

fn parse_lines<E>(
  edit reader: io.Reader,
  file: cli.File,
  page_count: PageCount,
  handle: fn(Event) fails E,
) {
  var parser = trace.Parser(page_count), line_number = 0
  each_line(edit reader, line => {
    line_number += 1
    event = parser.parse(line) catch problem {
      fail BadInput { place: "{file}:{line_number}", message: problem.message }
    }

    if event is some(happened) { handle(happened) }
  })
}
