// The checksums that end an image. Their numbers are little-endian:
//
//   8 bytes  the CRC-64 of everything from here to the end
//   8 bytes  for each page of the snapshot, in address order, its CRC-64
//            zeros up to a multiple of the page size
//
// A page is checked against the checksum for its address, so a misplaced one is bad too. The first
// number ties the others together, so another image's page can't bring its own checksum along.

import crc
import ./pages { PageCount, page_size }

const entry_size = 8

pub fn of_page(bytes: [u8]) -> u64 { crc.crc64(0, bytes) }

pub fn encoded_size(page_count: PageCount) -> Size {
  ((1 + page_count) * entry_size).round_up(page_size)
}

pub fn encode(by_page: [u64]) -> List<u8> {
  var encoded = List.filled(encoded_size(by_page.size), u8(0))
  for page, checksum in by_page { encoded.store_le64((1 + page) * entry_size, checksum) }
  encoded.store_le64(0, crc.crc64(0, encoded[entry_size..]))
  encoded
}

// Returns none if they're damaged.
pub fn decode(encoded: [u8], page_count: PageCount) -> List<u64>? {
  require encoded.size == encoded_size(page_count)

  if encoded.load_le64(0) != crc.crc64(0, encoded[entry_size..]) { return none }
  List.filled_by(page_count, page => encoded.load_le64((1 + page) * entry_size))
}
