// Learns from earlier starts which pages belong in the opening batch.

import ./pages { PageCount, page_size }
import ./trace { Event }

pub type MinStarts = u32 where it >= 1

// A start needs a page if the first of its events to touch that page isn't a release.
pub spec fn needs(start: [Event], page: Int) -> Bool {
  start.first_where(event => event.touches(page)) is some(first) and first.action is not :release(_)
}

// The trace's time of the earliest need of a page in any start, or the latest time if there's none.
pub spec fn earliest_need(starts: [List<Event>], page: Int) -> Int {
  latest = starts.last() else return Int.max_value()
  earlier = earliest_need(starts[..starts.size - 1], page)
  first = latest.first_where(event => event.touches(page)) else return earlier
  if first.action is :release(_) { earlier } else { min(earlier, first.micros) }
}

// Counts, for each page, the starts that needed it from the snapshot, and notes how early.
pub type Tally {
  pub readonly needed_by: List<u32>,
  pub readonly earliest_micros: List<Int>,
  last_seen_in: List<u32>,  // The number of the latest start that touched each page, from 1.
  pub readonly starts: u32 = 0,
  pub readonly history: ProofOnly<List<List<Event>>> = proof_only([]),  // Each start's events.
} where needed_by.size == last_seen_in.size and needed_by.size == earliest_micros.size
  claim @history.size == @starts
  claim every page, count in @needed_by { count == @history.count(start => needs(start, page)) }
  claim every page, micros in @earliest_micros { micros == earliest_need(@history, page) }
  claim every page, seen_in in @last_seen_in {
    seen_in <= @starts
      and if @history.last() is some(latest) {
        (seen_in == @starts) == latest.any(event => event.touches(page))
      }
  }

pub fn Tally.new(page_count: PageCount) -> Tally {
  claim result.needed_by.size == page_count and result.history.is_empty()

  Tally {
    needed_by: List.filled(page_count, u32(0)),
    earliest_micros: List.filled(page_count, Int.max_value()),
    last_seen_in: List.filled(page_count, u32(0)),
  }
}

pub fn Tally.begin_start(edit self) {
  claim @history == old @history + [[]] and @needed_by == old @needed_by

  @starts += 1
  @history = proof_only(@history + [[]])
}

// Only a start's first touch of a page counts. If that releases it, the saved bytes aren't needed.
pub fn Tally.note(edit self, event: Event) {
  require @starts > 0, event.end_page() <= @needed_by.size
  claim @history == old (@history[..@starts - 1] + [@history[@starts - 1] + [event]])
  claim @needed_by.size == old @needed_by.size

  for page in event.first_page()..event.end_page() {
    invariant @needed_by.size == old @needed_by.size
    invariant every other in 0..@needed_by.size {
      if event.first_page() <= other < page and old @last_seen_in[other] != @starts {
        @last_seen_in[other] == @starts
          and @needed_by[other] == old @needed_by[other] + Int(event.action is not :release(_))
      } else {
        @last_seen_in[other] == old @last_seen_in[other]
          and @needed_by[other] == old @needed_by[other]
      }
    }

    if @last_seen_in[page] == @starts { continue }
    @last_seen_in[page] = @starts
    if event.action is not :release(_) {
      @needed_by[page] += 1
      @earliest_micros[page] = min(@earliest_micros[page], event.micros)
    }
  }

  spec earlier = @history[..@starts - 1]
  spec latest = @history[@starts - 1]
  prove every page in 0..@needed_by.size {
    needs(latest + [event], page)
      == (needs(latest, page)
        or (old @last_seen_in[page] != @starts
          and event.touches(page)
          and event.action is not :release(_)))
  }

  prove @history == earlier + [latest]
  @history = proof_only(earlier + [latest + [event]])
}

// How many pages a batch has. This is only for claims, so that they share no count with the code.
pub spec fn batch_size_of(in_batch: [Bool]) -> Int { in_batch.count(is_chosen => is_chosen) }

// The rule for the batch before its gaps are filled, in terms of the starts' events and a budget in
// bytes. Filling may then add pages that this would leave out (see gaps.stet).
pub spec fn is_best_batch(
  in_batch: [Bool],
  starts: [List<Event>],
  budget: Int,
  min_starts: Int,
) -> Bool {
  spare = budget - batch_size_of(in_batch) * page_size
  spare >= 0 and every page in 0..in_batch.size {
    needed_by = starts.count(start => needs(start, page))
    if in_batch[page] {
      needed_by >= min_starts
    } else {
      (needed_by < min_starts or spare < page_size) and every chosen in 0..in_batch.size {
        if in_batch[chosen] { starts.count(start => needs(start, chosen)) >= needed_by }
      }
    }
  }
}

// Says for each page whether it's in the batch, for a budget in bytes.
pub fn Tally.best_batch(self, budget: Int, min_starts: MinStarts) -> List<Bool> {
  require budget >= 0
  claim result.size == @needed_by.size and is_best_batch(result, @history, budget, min_starts)

  choose(@needed_by, budget / page_size, min_starts)
}

// Says for each page whether it's in a batch that has room for this many pages. Lower addresses win
// a tie, which tends to keep neighbors together, and so the table short.
fn choose(needed_by: [u32], room: Size, min_starts: MinStarts) -> List<Bool> {
  claim result.size == needed_by.size
  claim batch_size_of(result) <= room
  claim every page in 0..result.size {
    if result[page] { needed_by[page] >= min_starts }
  }

  // No page that meets `min_starts` is left out for a less needed one, or while there's room.
  claim every chosen in 0..result.size {
    every other in 0..result.size {
      if result[chosen] and not result[other] { needed_by[chosen] >= needed_by[other] }
    }
  }

  claim every page in 0..result.size {
    if not result[page] and needed_by[page] >= min_starts { batch_size_of(result) == room }
  }

  cutoff = find_cutoff(needed_by, room, min_starts - 1)
  var spare = if cutoff >= min_starts { room - count_above(needed_by, cutoff) } else { 0 }
  var in_batch = List<Bool>()
  spec spare_at_first = spare
  for page, starts in needed_by {
    invariant in_batch.size == page and 0 <= spare <= spare_at_first
    invariant batch_size_of(in_batch)
      == count_above(needed_by[..page], cutoff) + spare_at_first - spare
    invariant spare_at_first - spare
      == min(spare_at_first, needed_by[..page].count(n => n == cutoff))

    wins_tie = starts == cutoff and spare > 0
    if wins_tie { spare -= 1 }
    in_batch.push(starts > cutoff or wins_tie)
  }

  in_batch
}

// Returns the lowest count, from `lowest` up, such that all of the pages above it fit. A few passes
// over the counts find it, so nothing has to be sorted.
fn find_cutoff(needed_by: [u32], room: Size, lowest: u32) -> u32 {
  claim result >= lowest and count_above(needed_by, result) <= room
  claim result == lowest or count_above(needed_by, result - 1) > room

  var low = lowest, high = lowest
  for starts in needed_by { high = max(high, starts) }
  while low < high {
    // The pages above `high` fit, and those above any count that was passed over don't.
    invariant lowest <= low <= high and count_above(needed_by, high) <= room
    invariant low == lowest or count_above(needed_by, low - 1) > room  // So none is left out.

    middle = low + (high - low) / 2
    if count_above(needed_by, middle) <= room { high = middle } else { low = middle + 1 }
  }

  low
}

fn count_above(needed_by: [u32], cutoff: u32) -> Size { needed_by.count(starts => starts > cutoff) }
