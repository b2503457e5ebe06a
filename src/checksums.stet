// The checksums that end an image. Their numbers are little-endian:
//
//   8 bytes  the CRC-64 of everything from here to the end
//   8 bytes  for each page of the snapshot, in address order, its CRC-64
//            zeros up to a multiple of the page size
//
// A page is checked against the checksum for its address, so a misplaced one is bad too. The first
// number ties the others together, so another image's page can't bring its own checksum along.

import crc
import ./pages { PageCount, page_size }

const entry_size = 8

// Whether a checksum is that of one page of these bytes.
pub spec fn is_for_page(checksum: u64, bytes: [u8], page: Int) -> Bool {
  0 <= page < bytes.size / page_size
    and checksum == crc.crc64_of(0, bytes[page * page_size..(page + 1) * page_size])
}

// Whether these are the checksums of a snapshot's pages.
pub spec fn are_for(by_page: [u64], snapshot: [u8]) -> Bool {
  snapshot.size == by_page.size * page_size
    and every page, checksum in by_page { is_for_page(checksum, snapshot, page) }
}

pub spec fn size_for(page_count: Int) -> Int {
  ((1 + page_count) * entry_size + page_size - 1) / page_size * page_size
}

// Whether the first number is the checksum of the rest.
pub spec fn is_sealed(encoded: [u8]) -> Bool {
  encoded.size >= entry_size and encoded.load_le64(0) == crc.crc64_of(0, encoded[entry_size..])
}

// The pages' checksums, as these bytes give them.
pub spec fn listed_in(encoded: [u8], page_count: Int) -> [u64] {
  range_list(0, page_count).map(page => encoded.le64((1 + page) * entry_size) else 0)
}

pub proof fn damage_shows(encoded: [u8], at: Int, byte: u8) {
  require is_sealed(encoded), 0 <= at < encoded.size, byte != encoded[at]
  claim not is_sealed(encoded.with_item_at(at, byte))

  if at >= entry_size {
    crc.crc64_shows_change(0, encoded[entry_size..], at - entry_size, byte)
  }
}

pub fn of_page(bytes: [u8]) -> u64 { crc.crc64(0, bytes) }

pub fn encoded_size(page_count: PageCount) -> Size {
  claim result == size_for(page_count)

  ((1 + page_count) * entry_size).round_up(page_size)
}

pub fn encode(by_page: [u64]) -> List<u8> {
  claim result.size == size_for(by_page.size) and is_sealed(result)
  claim listed_in(result, by_page.size) == by_page

  var encoded = List.filled(encoded_size(by_page.size), u8(0))
  for page, checksum in by_page {
    invariant every done in 0..page { encoded.load_le64((1 + done) * entry_size) == by_page[done] }

    encoded.store_le64((1 + page) * entry_size, checksum)
  }

  encoded.store_le64(0, crc.crc64(0, encoded[entry_size..]))
  encoded
}

// Returns none if they're damaged.
pub fn decode(encoded: [u8], page_count: PageCount) -> List<u64>? {
  require encoded.size == encoded_size(page_count)
  claim match result {
    some(by_page) => is_sealed(encoded) and by_page == listed_in(encoded, page_count)
    none => not is_sealed(encoded)
  }

  if encoded.load_le64(0) != crc.crc64(0, encoded[entry_size..]) { return none }
  List.filled_by(page_count, page => encoded.load_le64((1 + page) * entry_size))
}
