// What an event does to a memory that has all been loaded first. A restore is proved to do the
// same. None of this is compiled.

import crc
import ./pages { page_size }
import ./trace { Event }

// Whether `now` is what `was` becomes, after the part of an event that's from `from` up to `to`.
pub spec fn is_applied(event: Event, from: Int, to: Int, was: [u8], now: [u8]) -> Bool {
  now.size == was.size and every at in 0..now.size {
    now[at] == if from <= at < to { byte_after(event, at, was[at]) } else { was[at] }
  }
}

spec fn byte_after(event: Event, at: Int, was: u8) -> u8 {
  offset = at - event.address
  match event.action {
    :read(_) => was
    :write(bytes) => bytes.get(offset) else was
    :release(size) => if 0 <= offset < size { 0 } else { was }
  }
}

// Adds the bytes that an event reads, from `from` up to `to`, to a checksum.
pub spec fn checksum_after(event: Event, from: Int, to: Int, memory: [u8], checksum: u32) -> u32 {
  :read(size) = event.action else return checksum
  start = max(from, event.address)
  end = min(min(to, event.address + size), memory.size)
  if start < end { crc.crc32c_of(checksum, memory[start..end]) } else { checksum }
}

// Reading one more page gives the checksum of reading all the pages so far at once.
pub proof fn checksum_extends(event: Event, page: Int, memory: [u8], checksum: u32) {
  about checksum_after(event, 0, page * page_size, memory, checksum)
  claim checksum_after(event, 0, (page + 1) * page_size, memory, checksum) == checksum_after(
    event,
    page * page_size,
    (page + 1) * page_size,
    memory,
    checksum_after(event, 0, page * page_size, memory, checksum),
  )
}
