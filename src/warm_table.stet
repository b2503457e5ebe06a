// The table that leads from the warm list back to its pages' addresses.
//
// The list is in ranked order, so the table gives its runs of neighbors in turn. A run may go down,
// as a stack does. Each takes two LEB128 numbers of at most five bytes: its first page, and its
// last page minus its first, which is signed.

must not panic

import leb128
import ./pages { PageCount }

// How many pages in a row, after the first of `rest`, are each `step` from the one before.
spec fn steps_in(rest: [u32], step: Int) -> Int {
  decreases rest.size
  claim result >= 0 and (rest.size == 0 or result < rest.size)
  claim every i in 0..min(result + 1, rest.size) {
    (if step == 1 { rest[i] == rest[0] + i }) and if step == -1 { rest[i] == rest[0] - i }
  }

  if rest.size >= 2 and rest[1] == rest[0] + step { 1 + steps_in(rest[1..], step) } else { 0 }
}

// The table for the pages in `rest`, which are those after the runs that have been written.
pub spec fn table_of(rest: [u32]) -> [u8] {
  decreases rest.size

  first = rest.first() else return []
  steps = max(steps_in(rest, 1), steps_in(rest, -1))
  leb128.encoding(first) + leb128.signed_encoding(rest[steps] - first) + table_of(rest[steps + 1..])
}

pub fn encode(warm: [u32]) -> List<u8> {
  claim result == table_of(warm)

  var encoded = List<u8>(), at = 0
  while at < warm.size {
    invariant 0 <= at <= warm.size and encoded + table_of(warm[at..]) == table_of(warm)

    rest = warm[at..]
    steps = max(count_steps(rest, 1), count_steps(rest, -1))
    leb128.put(edit encoded, u64(rest[0]))
    leb128.put_signed(edit encoded, Int(rest[steps]) - rest[0])
    at += steps + 1
  }

  encoded
}

fn count_steps(rest: [u32], step: i8) -> Size {
  require rest.size > 0
  claim result == steps_in(rest, step) and result < rest.size

  var steps = 0
  while steps + 1 < rest.size and rest[steps + 1] == Int(rest[steps]) + step { steps += 1 }
  steps
}

// Returns none if a run is incomplete or leaves the snapshot, or if the list is longer than that.
pub fn decode(encoded: [u8], page_count: PageCount) -> List<u32>? {
  // Decoding undoes encoding.
  claim every listed: List<u32> {
    if fits(listed, page_count) and encoded == table_of(listed) { result == listed }
  }

  var warm = List<u32>(), at = 0
  while at < encoded.size {
    invariant every listed: List<u32> {
      if fits(listed, page_count) and encoded == table_of(listed) {
        warm.size <= listed.size
          and warm == listed[..warm.size]
          and encoded[at..] == table_of(listed[warm.size..])
      }
    }

    warm.extend(try read_run(encoded, edit at, page_count))
    if warm.size > page_count { return none }
  }

  warm
}

// Returns the pages of the run at `at`, and moves past it.
fn read_run(encoded: [u8], edit at: Int, page_count: PageCount) -> List<u32>? {
  require 0 <= at < encoded.size
  claim old at <= at <= encoded.size
  claim if result is some(run) { run.size <= page_count }
  claim every rest: List<u32> {
    if fits(rest, page_count) and encoded[old at..] == table_of(rest) {
      result is some(run)
        and run.size <= rest.size
        and run == rest[..run.size]
        and encoded[at..] == table_of(rest[run.size..])
    }
  }

  first = try PageCount.of(try leb128.read(encoded, edit at))
  span = try leb128.read_signed(encoded, edit at)
  if first >= page_count or span < -first or span >= page_count - first { return none }
  List.filled_by(span.abs() + 1, i => u32(if span < 0 { first - i } else { first + i }))
}

pub spec fn fits(warm: [u32], page_count: Int) -> Bool {
  warm.size <= page_count and every page in warm { page < page_count }
}
