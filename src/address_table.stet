// The table that leads from the opening batch back to its pages' addresses.
//
// The batch is in address order, so the table only has to say which pages are in it. Each run of
// neighbors takes two LEB128 numbers: how many pages were skipped before it, and how many it has.

must not panic

import leb128
import ./pages { PageCount }

// The table for the pages in `rest`, which are those after the runs that have been written.
pub spec fn table_of(rest: [Bool]) -> [u8] {
  decreases rest.size

  skipped = rest.find(true) else return []
  length = rest[skipped..].find(false) else rest.size - skipped
  leb128.encoding(skipped) + leb128.encoding(length) + table_of(rest[skipped + length..])
}

pub fn encode(in_batch: [Bool]) -> List<u8> {
  claim result == table_of(in_batch)

  var encoded = List<u8>(), at = 0
  while in_batch[at..].find(true) is some(skipped) {
    invariant 0 <= at <= in_batch.size and encoded + table_of(in_batch[at..]) == table_of(in_batch)

    rest = in_batch[at + skipped..]
    length = rest.find(false) else rest.size
    leb128.put(edit encoded, u64(skipped))
    leb128.put(edit encoded, u64(length))
    at += skipped + length
  }

  encoded
}

// Returns none if a run is incomplete or empty, or goes past the last page.
pub fn decode(encoded: [u8], page_count: PageCount) -> List<Bool>? {
  claim if result is some(in_batch) { in_batch.size == page_count }

  // Decoding undoes encoding.
  claim every chosen: List<Bool> {
    if chosen.size == page_count and encoded == table_of(chosen) { result == chosen }
  }

  var in_batch = List<Bool>(), at = 0
  while at < encoded.size {
    invariant 0 <= at <= encoded.size and in_batch.size <= page_count
    invariant every chosen: List<Bool> {
      if chosen.size == page_count and encoded == table_of(chosen) {
        in_batch == chosen[..in_batch.size] and encoded[at..] == table_of(chosen[in_batch.size..])
      }
    }

    skipped = try PageCount.of(try leb128.read(encoded, edit at))
    length = try PageCount.of(try leb128.read(encoded, edit at))
    if length == 0 or skipped + length > page_count - in_batch.size { return none }
    in_batch.grow_by(skipped, false)
    in_batch.grow_by(length, true)
  }

  in_batch.grow_to(page_count, false)
  in_batch
}
