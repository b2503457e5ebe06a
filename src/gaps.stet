// Fills the small gaps in the opening batch, with the room that its budget has to spare.

import ./batch { batch_size_of }
import ./pages { page_size }

// A gap's pages, from `first` up to `end`.
data Gap { first: Size, end: Size }

// The batch after filling, and what became of the gaps that were small enough.
pub data Filling {
  in_batch: List<Bool>,
  filled_gaps: Int = 0,
  filled_pages: Int = 0,
  unfilled_gaps: Int = 0,  // The budget had no room for these.
  unfilled_pages: Int = 0,
}

// Both sizes are in bytes. A gap that the budget can't hold all of is passed over.
pub fn fill(in_batch: [Bool], needed_by: [u32], largest: Int, budget: Int) -> Filling {
  require largest >= 0, budget >= 0, in_batch.size == needed_by.size
  claim is_filled(result.in_batch, in_batch, largest, budget)
  claim batch_size_of(result.in_batch) == batch_size_of(in_batch) + result.filled_pages
  claim result.filled_pages == 0 or batch_size_of(result.in_batch) * page_size <= budget
  claim result.counts_once(find_gaps(in_batch, largest / page_size))

  var filling = Filling { in_batch: copy in_batch }

  // No gap is that small, so this only saves time. It spares a default `pack` two passes.
  if largest < page_size { return filling }

  spare = budget / page_size - in_batch.count(is_chosen => is_chosen)
  var ranked = find_gaps(in_batch, largest / page_size)
  ranked.sort_by(gap => rank(needed_by[gap.first..gap.end]))
  for done, gap in ranked {
    invariant filling.counts_once(ranked[..done])
    invariant filling.filled_pages == 0 or 0 < filling.filled_pages <= spare
    invariant batch_size_of(filling.in_batch) == batch_size_of(in_batch) + filling.filled_pages
    invariant only_adds(filling.in_batch, in_batch, ranked[..done])
    invariant are_whole_or_too_large(ranked[..done], filling.in_batch, spare - filling.filled_pages)

    size = gap.end - gap.first
    if filling.filled_pages + size <= spare {
      prove every page in gap.first..gap.end { not filling.in_batch[page] }
      filling.in_batch[gap.first..gap.end].fill(true)
      filling.filled_gaps += 1
      filling.filled_pages += size
    } else {
      filling.unfilled_gaps += 1
      filling.unfilled_pages += size
    }
  }

  filling
}

// Returns the gaps of at most this many pages, in address order.
fn find_gaps(in_batch: [Bool], most_pages: Size) -> List<Gap> {
  claim lists_gaps(result, in_batch, most_pages)

  // `first` is just after the last page of the batch that's been seen, or 0 if none has.
  var found = List<Gap>(), first = 0
  for end, is_chosen in in_batch {
    invariant 0 <= first <= end and (first == 0 or in_batch[first - 1])
    invariant every page in first..end { not in_batch[page] }

    if not is_chosen { continue }
    if 0 < first < end and end - first <= most_pages { found.push(Gap { first, end }) }
    first = end + 1
  }

  found
}

// Puts gaps in order by their most needed page, and then by their least needed.
fn rank(needed_by: [u32]) -> (Int, Int) {
  (some(most), some(fewest)) = (needed_by.max(), needed_by.min()) else panic("a gap has a page")
  (-Int(most), -Int(fewest))
}

// Whether the batch leaves out the pages from `first` up to `end`, and has those on either side.
spec fn is_gap(in_batch: [Bool], first: Int, end: Int) -> Bool {
  0 < first < end < in_batch.size
    and in_batch[first - 1]
    and in_batch[end]
    and every page in first..end { not in_batch[page] }
}

// The rule for filling a batch's gaps, with both sizes in bytes. No page leaves the batch, and
// none joins it from before its first or after its last. A gap is filled whole and is small
// enough, or else it's left as it was, and is too large for `largest` or for the room that's left.
pub spec fn is_filled(after: [Bool], before: [Bool], largest: Int, budget: Int) -> Bool {
  spare = budget - batch_size_of(after) * page_size
  after.size == before.size
    and (every page in 0..before.size {
      if after[page] != before[page] {
        after[page] and before[..page].has(true) and before[page..].has(true)
      }
    })
    and every first in 0..before.size {
      every end in 0..before.size {
        size = (end - first) * page_size
        if is_gap(before, first, end) {
          (every page in first..end { after[page] == after[first] })
            and if after[first] { size <= largest } else { size > largest or size > spare }
        }
      }
    }
}

// Whether these are all of the gaps of at most this many pages, once each.
spec fn lists_gaps(gaps: [Gap], in_batch: [Bool], most_pages: Int) -> Bool {
  (every gap in gaps {
    is_gap(in_batch, gap.first, gap.end) and gap.end - gap.first <= most_pages
  })
    and (every i in 0..gaps.size {
      every earlier in 0..i { gaps[earlier] != gaps[i] }
    })
    and every first in 0..in_batch.size {
      every end in 0..in_batch.size {
        if is_gap(in_batch, first, end) and end - first <= most_pages {
          any gap in gaps { gap.first == first and gap.end == end }
        }
      }
    }
}

// Whether each of these gaps is counted once, as what became of it, and no other gap is.
spec fn Filling.counts_once(self, gaps: [Gap]) -> Bool {
  @filled_gaps == gaps.count(gap => @in_batch[gap.first])
    and @filled_gaps + @unfilled_gaps == gaps.size
    and @filled_pages + @unfilled_pages == gaps.sum(gap => gap.end - gap.first)
}

// Whether `after` is `before` with some pages of these gaps added, and no other change.
spec fn only_adds(after: [Bool], before: [Bool], gaps: [Gap]) -> Bool {
  after.size == before.size and every page in 0..before.size {
    if after[page] != before[page] {
      after[page] and any gap in gaps { gap.first <= page < gap.end }
    }
  }
}

// Whether each of these gaps is filled whole, or is untouched and has more pages than `room`.
spec fn are_whole_or_too_large(gaps: [Gap], in_batch: [Bool], room: Int) -> Bool {
  every gap in gaps {
    (every page in gap.first..gap.end { in_batch[page] == in_batch[gap.first] })
      and (in_batch[gap.first] or gap.end - gap.first > room)
  }
}
