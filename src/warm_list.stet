// Ranks the pages that earlier starts needed and the batch left out, so that the background reads
// can fetch them first.

import ./batch { Tally, earliest_need, needs }
import ./pages { page_size }
import ./trace { Event }

// Whether a page may be in the list.
spec fn is_candidate(starts: [List<Event>], in_batch: [Bool], page: Int) -> Bool {
  0 <= page < in_batch.size and not in_batch[page] and starts.any(start => needs(start, page))
}

spec fn ranks_above(starts: [List<Event>], page: Int, other: Int) -> Bool {
  needed_by = starts.count(start => needs(start, page))
  other_needed_by = starts.count(start => needs(start, other))
  if needed_by != other_needed_by { return needed_by > other_needed_by }
  (earliest, other_earliest) = (earliest_need(starts, page), earliest_need(starts, other))
  if earliest != other_earliest { earliest < other_earliest } else { page < other }
}

// The rule for the warm list, in terms of the starts' events and a size in bytes.
pub spec fn is_best(warm: [u32], in_batch: [Bool], starts: [List<Event>], size: Int) -> Bool {
  spare = size - warm.size * page_size
  spare >= 0
    and (every i, page in warm {
      is_candidate(starts, in_batch, page)
        and every later in i + 1..warm.size { ranks_above(starts, page, warm[later]) }
    })
    and every left_out in 0..in_batch.size {
      if is_candidate(starts, in_batch, left_out) and not warm.has(u32.wrap(left_out)) {
        spare < page_size and every page in warm { ranks_above(starts, page, left_out) }
      }
    }
}

// Returns the list's pages in ranked order, for a size in bytes.
pub fn choose(tally: Tally, in_batch: [Bool], size: Int) -> List<u32> {
  require size >= 0, in_batch.size == tally.needed_by.size, in_batch.size < 1 << 32
  claim is_best(result, in_batch, tally.history, size)

  room = size / page_size
  if room == 0 { return [] }
  var ranked = List<u32>()
  for page, starts in tally.needed_by {
    invariant every i, listed in ranked {
      listed < page
        and is_candidate(tally.history, in_batch, listed)
        and every later in i + 1..ranked.size { listed < ranked[later] }
    }

    invariant every done in 0..page {
      if is_candidate(tally.history, in_batch, done) { ranked.has(u32.wrap(done)) }
    }

    if starts > 0 and not in_batch[page] { ranked.push(u32(page)) }
  }

  ranked.sort_by(page => (-Int(tally.needed_by[page]), tally.earliest_micros[page], page))

  // Sorting loses no candidate, so one that's left out was cut off for lack of room.
  prove every page in 0..in_batch.size {
    if is_candidate(tally.history, in_batch, page) { ranked.has(u32.wrap(page)) }
  }

  ranked.truncate(room)
  ranked
}
