// The table that leads from the opening batch back to its pages' addresses.
//
// The batch is in address order, so the table only has to say which pages are in it. Each run of
// neighbors takes two LEB128 numbers: how many pages were skipped before it, and how many it has.

must not panic

import leb128
import ./pages { PageCount }

pub fn encode(in_batch: [Bool]) -> List<u8> {
  var encoded = List<u8>(), at = 0
  while in_batch[at..].find(true) is some(skipped) {
    rest = in_batch[at + skipped..]
    length = rest.find(false) else rest.size
    leb128.put(edit encoded, u64(skipped))
    leb128.put(edit encoded, u64(length))
    at += skipped + length
  }

  encoded
}

// Returns none if a run is incomplete or empty, or goes past the last page.
pub fn decode(encoded: [u8], page_count: PageCount) -> List<Bool>? {
  claim if result is some(in_batch) { in_batch.size == page_count }

  var in_batch = List<Bool>(), at = 0
  while at < encoded.size {
    skipped = try PageCount.of(try leb128.read(encoded, edit at))
    length = try PageCount.of(try leb128.read(encoded, edit at))
    if length == 0 or skipped + length > page_count - in_batch.size { return none }
    in_batch.grow_by(skipped, false)
    in_batch.grow_by(length, true)
  }

  in_batch.grow_to(page_count, false)
  in_batch
}
