// The text that each command prints.

import unicode
import ./address_table
import ./batch { Tally }
import ./byte_size { ByteSize }
import ./gaps { Filling }
import ./pages { page_size }
import ./plan { Plan }
import ./restore { Restore }
import ./storage { Nanos }

pub fn of_pack(tally: Tally, plan: Plan, filling: Filling) -> Text {
  in_batch = plan.in_batch
  var chosen = 0, needed = 0, all_needs = 0, met_needs = 0
  for page, starts in tally.needed_by {
    if starts > 0 { needed += 1 }
    all_needs += starts
    if in_batch[page] {
      chosen += 1
      met_needs += starts
    }
  }

  table_size = ByteSize { bytes: address_table.encode(in_batch).size }.rounded()
  var lines: List<Text> = [
    "snapshot       {amount(in_batch.size)}",
    "needed         {amount(needed)}, over {Int(tally.starts).with_noun("start", "starts")}",
    "opening batch  {amount(chosen)}, with a table of {table_size}",
  ]

  if filling.filled_gaps > 0 {
    (count, pages) = (filling.filled_gaps.with_commas(), amount(filling.filled_pages))
    lines.push("gaps filled    {count}, with {pages}")
  }

  if filling.unfilled_gaps > 0 {
    (count, pages) = (filling.unfilled_gaps.with_commas(), amount(filling.unfilled_pages))
    lines.push("gaps unfilled  {count}, with {pages}, for lack of budget")
  }

  if all_needs > 0 {
    lines.push("coverage       {percent(met_needs, all_needs)} of what those starts needed")
  }

  if not plan.warm.is_empty() {
    met_needs += plan.warm.sum(page => Int(tally.needed_by[page]))
    coverage = percent(met_needs, all_needs)
    lines.push("warm list      {amount(plan.warm.size)}, which brings that to {coverage}")
  }

  lines.join("\n")
}

// Compares a finished restore with one that waits `eager_wait` for all of its memory, and no more.
pub fn of_restore(restore: Restore, eager_wait: Nanos) -> Text {
  stats = restore.stats
  lazy_wait = stats.batch_wait + stats.fault_wait
  running = restore.now - lazy_wait
  rows: List<List<Text>> = [
    ["", "load first", "lazy"],
    ["wait to resume", millis(eager_wait), millis(stats.batch_wait)],
    ["wait on faults", millis(0), millis(stats.fault_wait)],
    ["total wait", millis(eager_wait), millis(lazy_wait)],
    ["first answer at", millis(eager_wait + running), millis(restore.now)],
    ["last read ends at", millis(eager_wait), millis(restore.idle_since)],
  ]

  var lines: List<Text> = [
    unicode.format_table(rows, [:left, :right, :right]),
    verdict(lazy_wait, eager_wait),
    "faults: {stats.faults}, and the longest took {millis(stats.longest_fault)}",
  ]

  if restore.read_ahead_limit > 0 {
    (extra, needed) = (stats.pages_read_ahead, stats.needed_ahead)
    lines.push("pages read ahead: {extra}, and the start needed {needed}")
  }

  lines.push("late pages dropped: {stats.dropped_pages}")
  lines.push("checksum of the bytes that the process read: {Int(stats.read_checksum).hex(8)}")
  lines.join("\n")
}

fn verdict(lazy_wait: Nanos, eager_wait: Nanos) -> Text {
  if lazy_wait < eager_wait {
    saved = eager_wait - lazy_wait
    "The lazy restore saved {millis(saved)}, or {percent(saved, eager_wait)} of the wait."
  } else {
    "The lazy restore saved nothing, and waited {millis(lazy_wait - eager_wait)} longer."
  }
}

// Rounds to the nearest microsecond.
fn millis(time: Nanos) -> Text {
  micros = (time + 500) / 1000
  "{micros / 1000}.{Int(micros % 1000).zero_pad(3)} ms"
}

expect millis(1_004_499) == "1.004 ms" and millis(999_500) == "1.000 ms"

fn amount(pages: Int) -> Text {
  "{pages.with_noun("page", "pages")} ({ByteSize { bytes: pages * page_size }.rounded()})"
}

// Rounds down, so that 100% means all of it.
fn percent(part: i128, whole: i128) -> Text {
  tenths = part * 1000 / whole
  "{tenths / 10}.{tenths % 10}%"
}

expect percent(9999, 10_000) == "99.9%"
