// The command line of lazy-restore.

import cli
import io
import system
import ./batch { MinStarts, Tally, batch_size_of }
import ./byte_size { ByteSize }
import ./gaps
import ./image
import ./image_writer
import ./inputs { BadInput }
import ./memory { Memory }
import ./outputs { PermissionsChanged }
import ./pages { page_size }
import ./plan { Plan }
import ./report
import ./restore { Restore }
import ./snapshots
import ./storage { Speed }
import ./trace_files { each_event, learn }
import ./warm_list

// Starts a saved process before its memory has loaded.
type Command =
  // put the most needed pages first
  | pack(snapshot: cli.File, traces: Traces, PackOptions)
  // replay a start, and report its waits
  | restore(image: cli.File, trace: cli.File, RestoreOptions)

type Traces = List<cli.File> where it.size > 0

data PackOptions {
  out: cli.File,                                    // where to write the image
  budget: ByteSize = ByteSize { bytes: 16 << 20 },  // the most memory to put in the opening batch
  min_starts: MinStarts = 1,                        // leave out pages that fewer starts needed
  fill_gaps: ByteSize = ByteSize { bytes: 0 },      // fill gaps up to this size, within the budget
  warm: ByteSize = ByteSize { bytes: 0 },           // the most memory to put in the warm list
}

data RestoreOptions {
  out: cli.File?,  // where to save the memory, once all of it has loaded
  latency: Latency = 100us,  // the storage's delay for each read
  bandwidth: Bandwidth = ByteSize { bytes: 500 << 20 },  // how much the storage reads in a second
  read_size: ReadSize = ByteSize { bytes: 128 << 10 },  // the most that one background read fetches
  read_ahead: ByteSize = ByteSize { bytes: 0 },  // the most that a fault fetches after its own page
}

type Latency = Duration where it >= 0s, "can't be negative"
type Bandwidth = ByteSize where it.bytes > 0, "can't be zero"
type ReadSize = ByteSize where it.bytes >= page_size, "has to be at least a page, which is 4K"

Command is cli.Cli

PackOptions is cli.Cli {
  out as "-o --out IMAGE",
  budget as "--budget SIZE",
  fill_gaps as "--fill-gaps SIZE",
  warm as "--warm SIZE"
}

RestoreOptions is cli.Cli {
  out as "-o --out MEMORY",
  bandwidth as "--bandwidth SIZE",
  read_size as "--read-size SIZE",
  read_ahead as "--read-ahead SIZE"
}

type OutputIsInput {}

fn pack(snapshot_file: cli.File, traces: [cli.File], options: PackOptions) -> Text {
  // The batch that's written is the best for these traces and options, with its gaps filled.
  claim before image_writer.write(_, plan, _) {
    any learn(files, _) returned tally {
      any Tally.best_batch(_, _, _) returned best {
        files == traces
          and batch.is_best_batch(best, tally.history, options.budget.bytes, options.min_starts)
          and gaps.is_filled(plan.in_batch, best, options.fill_gaps.bytes, options.budget.bytes)
      }
    }
  }

  // Whatever is added to it, the process never waits for more pages than the budget allows.
  claim before image_writer.write(_, plan, _) {
    batch_size_of(plan.in_batch) * page_size <= options.budget.bytes
  }

  // The warm list is the best for that batch.
  claim before image_writer.write(_, plan, _) {
    any learn(files, _) returned tally {
      files == traces
        and warm_list.is_best(plan.warm, plan.in_batch, tally.history, options.warm.bytes)
    }
  }

  claim if succeeds { image_writer.write returned _ }

  // Only a file that has been accepted as a snapshot is packed.
  claim before image_writer.write(packed, _, _) {
    any snapshots.count_pages(counted) returned _ { counted.name == packed.name }
  }

  refuse_to_overwrite([snapshot_file] + traces, options.out)

  snapshot = io.open(snapshot_file.path())
  page_count = snapshots.count_pages(snapshot)
  tally = learn(traces, page_count)
  best = tally.best_batch(options.budget.bytes, options.min_starts)
  filling = gaps.fill(best, tally.needed_by, options.fill_gaps.bytes, options.budget.bytes)
  in_batch = filling.in_batch
  warm = warm_list.choose(tally, in_batch, options.warm.bytes)
  plan = Plan.checked(in_batch, warm) else panic("the list has each page once, and not the batch's")
  outputs.save(options.out.path(), add => {
    _ = snapshot.fail_if_changed(() => image_writer.write(snapshot, plan, add))
  })

  report.of_pack(tally, plan, filling)
}

fn replay(image_file: cli.File, trace_file: cli.File, options: RestoreOptions) -> Text {
  // The replay has the image's own layout and head, and only gets events that fit its memory.
  claim before Restore.new(layout, head_size, _, _, _, _) {
    any image.open(_) returned opened { layout == opened.layout and head_size == opened.head_size }
  }

  claim before Restore.apply(replayed, event, _) { event.fits(replayed.memory.pages.size) }

  // Nothing is saved or reported until every page is there, from an image that hasn't changed.
  claim before save_memory(memory, _) {
    image.Image.fail_if_changed returned _ and every page in memory.pages { page is not :missing }
  }

  claim before report.of_restore(done, _) {
    image.Image.fail_if_changed returned _
      and every page in done.memory.pages { page is not :missing }
  }

  if options.out is some(out) { refuse_to_overwrite([image_file, trace_file], out) }

  source = image.open(io.open(image_file.path()))
  if source.checksums is none {
    warn("{image_file}: this image has no checksums, so its pages are unchecked")
  }

  speed = Speed { latency: options.latency, bytes_per_second: options.bandwidth.bytes }
  page_count = source.layout.page_count()
  finished = restore.run(
    source.layout,
    source.head_size,
    speed,
    options.read_size.bytes / page_size,
    options.read_ahead.bytes / page_size,
    (slot, edit into) => source.read_slots(slot, edit into),
    handle => each_event(trace_file, page_count, handle),
  )

  source.fail_if_changed()
  if options.out is some(out) { save_memory(finished.memory, out.path()) }

  // Loading everything first takes one read, of a snapshot that needs no header or table.
  report.of_restore(finished, speed.time_to_read(page_count * page_size))
}

fn save_memory(memory: Memory, path: Path) {
  outputs.save(path, add => {
    for page in 0..memory.pages.size { add(memory.read(page)) }
  })
}

fn refuse_to_overwrite(inputs: [cli.File], out: cli.File) {
  if inputs.any(input => io.is_same_file(input.path(), out.path())) { fail OutputIsInput {} }
}

// A snapshot's or an image's problems get their file's name here.
fn run(command: Command) -> Text {
  match command {
    :pack(snapshot_file, traces, options) => {
      pack(snapshot_file, traces, options) catch snapshots.Problem(problem) {
        fail BadInput { place: "{snapshot_file}", message: problem.message }
      }
    }
    :restore(image_file, trace_file, options) => {
      replay(image_file, trace_file, options) catch image.Problem(problem) {
        fail BadInput { place: "{image_file}", message: problem.message() }
      }
    }
  }
}

fn warn(message: Str) { Log.line("lazy-restore: {system.unquoted_line(message)}") }

fn report_error(exit_code: u8, message: Str) -> u8 {
  warn(message)
  exit_code
}

fn main() -> u8 {
  system.private_file_modes()  // Every output holds a process's memory, and so its secrets.
  command = cli.read<Command>("lazy-restore") catch e { return cli.report(e) }
  summary = run(command) catch failure {
    return match failure {
      BadInput(bad) => report_error(1, "{bad.place}: {bad.message}")
      OutputIsInput(_) => report_error(2, "--out is one of the inputs")
      PermissionsChanged(out) => {
        report_error(2, "{out.name}: its permissions changed during the save")
      }
      io.Error(e) => report_error(2, e.unquoted())
    }
  }

  Console.print(summary)
  0
}
