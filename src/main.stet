// The command line of lazy-restore.

import cli
import io
import system
import ./batch { MinStarts, Tally }
import ./byte_size { ByteSize }
import ./image
import ./pages { PageCount, page_size }
import ./report
import ./trace { Event }

// Starts a saved process before its memory has loaded.
type Command =
  | pack(snapshot: cli.File, traces: Traces, PackOptions)  // put the most needed pages first

type Traces = List<cli.File> where it.size > 0

data PackOptions {
  out: cli.File,                                    // where to write the image
  budget: ByteSize = ByteSize { bytes: 16 << 20 },  // the most memory to put in the opening batch
  min_starts: MinStarts = 1,                        // leave out pages that fewer starts needed
}

Command is cli.Cli
PackOptions is cli.Cli { out as "-o --out IMAGE", budget as "--budget SIZE" }

// `place` is a file's name, with the line's number if it has lines.
type BadInput { place: Text, message: Text }
type OutputIsInput {}

fn pack(snapshot_file: cli.File, traces: [cli.File], options: PackOptions) -> Text {
  out = options.out.path()
  refuse_to_overwrite(snapshot_file, out)
  for file in traces { refuse_to_overwrite(file, out) }

  snapshot = io.open(snapshot_file.path())
  page_count = image.count_pages(snapshot) catch image.Problem(problem) {
    fail BadInput { place: "{snapshot_file}", message: problem.message }
  }

  var tally = Tally(page_count)
  for file in traces {
    tally.begin_start()
    each_event(file, page_count, event => tally.note(event))
  }

  in_batch = batch.choose(tally.needed_by, options.budget.bytes / page_size, options.min_starts)
  io.save_with(out, add => snapshot.fail_if_changed(() => image.write(snapshot, in_batch, add)))
  report.of_pack(tally, in_batch)
}

fn refuse_to_overwrite(input: cli.File, out: Path) {
  if io.is_same_file(input.path(), out) { fail OutputIsInput {} }
}

// Reads a trace a line at a time, so that its length doesn't matter.
fn each_event<E>(file: cli.File, page_count: PageCount, handle: fn(Event) fails E) {
  var parser = trace.Parser(page_count), line_number = 0
  io.reader(file.path()).each_line(line => {
    line_number += 1
    event = parser.parse(line) catch problem {
      fail BadInput { place: "{file}:{line_number}", message: problem.message }
    }

    if event is some(happened) { handle(happened) }
  })
}

fn run(command: Command) -> Text {
  match command {
    :pack(snapshot, traces, options) => pack(snapshot, traces, options)
  }
}

fn report_error(exit_code: u8, message: Str) -> u8 {
  io.report(exit_code, "lazy-restore: {system.unquoted_line(message)}")
}

fn main() -> u8 {
  command = cli.read<Command>("lazy-restore") catch e { return cli.report(e) }
  summary = run(command) catch failure {
    return match failure {
      BadInput(bad) => report_error(1, "{bad.place}: {bad.message}")
      OutputIsInput(_) => report_error(2, "--out is one of the inputs")
      io.Error(e) => report_error(2, e.unquoted())
    }
  }

  Console.print(summary)
  0
}
