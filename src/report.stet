// The text that each command prints.

import ./address_table
import ./batch { Tally }
import ./byte_size { ByteSize }
import ./pages { page_size }

pub fn of_pack(tally: Tally, in_batch: [Bool]) -> Text {
  var chosen = 0, needed = 0, all_needs = 0, met_needs = 0
  for page, starts in tally.needed_by {
    if starts > 0 { needed += 1 }
    all_needs += starts
    if in_batch[page] {
      chosen += 1
      met_needs += starts
    }
  }

  table_size = ByteSize { bytes: address_table.encode(in_batch).size }
  var lines: List<Text> = [
    "snapshot       {amount(in_batch.size)}",
    "needed         {amount(needed)}, over {Int(tally.starts).with_noun("start", "starts")}",
    "opening batch  {amount(chosen)}, with a table of {table_size}",
  ]

  if all_needs > 0 {
    lines.push("coverage       {percent(met_needs, all_needs)} of what those starts needed")
  }

  lines.join("\n")
}

fn amount(pages: Int) -> Text {
  "{pages.with_noun("page", "pages")} ({ByteSize { bytes: pages * page_size }})"
}

// Rounds down, so that 100% means all of it.
fn percent(part: i128, whole: i128) -> Text {
  tenths = part * 1000 / whole
  "{tenths / 10}.{tenths % 10}%"
}

expect percent(9999, 10_000) == "99.9%"
