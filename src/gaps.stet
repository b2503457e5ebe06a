// Fills the small gaps in the opening batch, with the room that its budget has to spare.

import ./pages { page_size }

// A gap's pages, from `first` up to `end`.
data Gap { first: Size, end: Size }

// A batch, and how many gaps and pages were added to it.
pub data Filled { in_batch: List<Bool>, gaps: Int = 0, pages: Int = 0 }

// Both sizes are in bytes. A gap that the budget can't hold all of is passed over.
pub fn fill(in_batch: [Bool], needed_by: [u32], largest: Int, budget: Int) -> Filled {
  require largest >= 0, budget >= 0, in_batch.size == needed_by.size

  var filled = Filled { in_batch: copy in_batch }
  if largest < page_size { return filled }
  spare = budget / page_size - in_batch.count(is_chosen => is_chosen)
  var ranked = find_gaps(in_batch, largest / page_size)
  ranked.sort_by(gap => rank(needed_by[gap.first..gap.end]))
  for gap in ranked {
    if filled.pages + gap.end - gap.first > spare { continue }
    filled.in_batch[gap.first..gap.end].fill(true)
    filled.gaps += 1
    filled.pages += gap.end - gap.first
  }

  filled
}

// Returns the gaps of at most this many pages, in address order.
fn find_gaps(in_batch: [Bool], most_pages: Size) -> List<Gap> {
  // The page after the batch's latest, or 0 if there's none yet.
  var found = List<Gap>(), first = 0
  for end, is_chosen in in_batch {
    if not is_chosen { continue }
    if 0 < first < end and end - first <= most_pages { found.push(Gap { first, end }) }
    first = end + 1
  }

  found
}

// Puts gaps in order by their most needed page, and then by their least needed.
fn rank(needed_by: [u32]) -> (Int, Int) {
  (some(most), some(fewest)) = (needed_by.max(), needed_by.min()) else panic("a gap has a page")
  (-Int(most), -Int(fewest))
}
