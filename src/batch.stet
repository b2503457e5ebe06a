// Learns from earlier starts which pages belong in the opening batch.

import ./pages { PageCount }
import ./trace { Event }

pub type MinStarts = u32 where it >= 1

// Counts, for each page, the starts that needed it from the snapshot.
pub type Tally {
  pub readonly needed_by: List<u32>,
  last_seen_in: List<u32>,  // The number of the latest start that touched each page, from 1.
  pub readonly starts: u32 = 0,
} where needed_by.size == last_seen_in.size

pub fn Tally.new(page_count: PageCount) -> Tally {
  Tally {
    needed_by: List.filled(page_count, u32(0)),
    last_seen_in: List.filled(page_count, u32(0)),
  }
}

pub fn Tally.begin_start(edit self) { @starts += 1 }

// Only a start's first touch of a page counts. If that releases it, the saved bytes aren't needed.
pub fn Tally.note(edit self, event: Event) {
  require @starts > 0, event.end_page() <= @needed_by.size

  for page in event.first_page()..event.end_page() {
    if @last_seen_in[page] == @starts { continue }
    @last_seen_in[page] = @starts
    if event.action is not :release(_) { @needed_by[page] += 1 }
  }
}

// Says for each page whether it's in a batch that has room for this many pages. Lower addresses win
// a tie, which tends to keep neighbors together, and so the table short.
pub fn choose(needed_by: [u32], room: Size, min_starts: MinStarts) -> List<Bool> {
  cutoff = find_cutoff(needed_by, room, min_starts - 1)
  var spare = if cutoff >= min_starts { room - count_above(needed_by, cutoff) } else { 0 }
  var in_batch = List<Bool>()
  for starts in needed_by {
    wins_tie = starts == cutoff and spare > 0
    if wins_tie { spare -= 1 }
    in_batch.push(starts > cutoff or wins_tie)
  }

  in_batch
}

// Returns the lowest count, from `lowest` up, such that all of the pages above it fit. A few passes
// over the counts find it, so nothing has to be sorted.
fn find_cutoff(needed_by: [u32], room: Size, lowest: u32) -> u32 {
  var low = lowest, high = lowest
  for starts in needed_by { high = max(high, starts) }
  while low < high {
    middle = low + (high - low) / 2
    if count_above(needed_by, middle) <= room { high = middle } else { low = middle + 1 }
  }

  low
}

fn count_above(needed_by: [u32], cutoff: u32) -> Size { needed_by.count(starts => starts > cutoff) }
