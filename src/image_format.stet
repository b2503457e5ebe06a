// An image is a snapshot that has been repacked. Its numbers are little-endian:
//
//   8 bytes  "LAZYIMG2"
//   4 bytes  the CRC-32C of everything from here to the first page
//   4 bytes  how many pages there are
//   8 bytes  the size of the address table
//            the address table, and zeros up to a multiple of the page size
//            the pages of the opening batch, and then all the others (see layout.stet)
//            the pages' checksums (see checksums.stet)
//
// The first four fields are the header, all that comes before the first page is the head, and all
// that comes after the last is the tail. The head has a CRC, and a checksum is always a page's.
//
// An image that begins with "LAZYIMG1" is the same, but has no checksums at its end.
//
// An image with a warm list begins with "LAZYWARM". It has the list's pages after the batch's, and
// these in place of the address table, with their whole size in the header:
//
//   LEB128   the size of the address table
//            the address table
//            the warm list's table (see warm_table.stet)

import crc
import leb128
import ./address_table
import ./checksums
import ./layout { slot_for }
import ./pages { PageCount, is_same_page, page_size }
import ./plan { Plan }
import ./warm_table

// The head's CRC leaves out the magic. So one changed byte mustn't turn a format into another whose
// images have the same size.
pub table Format | magic: Str | has_checksums: Bool {
  unchecked      | "LAZYIMG1" | false
  checked        | "LAZYIMG2" | true
  warm           | "LAZYWARM" | true
}

pub const magic_size = 8
pub const head_crc_at = 8
pub const page_count_at = 12
pub const table_size_at = 16
pub const table_at = 24

// Returns the size of all that comes after the last page.
pub fn Format.tail_size(self, page_count: PageCount) -> Size {
  if @has_checksums { checksums.encoded_size(page_count) } else { 0 }
}

// Returns the format whose magic these bytes begin with.
pub fn format_marked_on(bytes: [u8]) -> Format? {
  Format.all.first_where(format => bytes.starts_with(format.magic))
}

// The format that `image_writer.write` uses.
pub fn format_for(plan: Plan) -> Format {
  claim result.has_checksums

  if plan.warm.is_empty() { :checked } else { :warm }
}

// Returns all that comes before the first page.
pub fn encode_head(plan: Plan) -> List<u8> {
  claim has_head(result, format_for(plan), plan) and result.size == head_size_of(plan)

  tables = encode_tables(plan)
  var head = List.filled((table_at + tables.size).round_up(page_size), u8(0))
  head[..magic_size].copy_from(format_for(plan).magic)
  head.store_le32(page_count_at, u32(plan.page_count()))
  head.store_le64(table_size_at, u64(tables.size))
  head[table_at..table_at + tables.size].copy_from(tables)
  head.store_le32(head_crc_at, crc.crc32c(0, head[page_count_at..]))
  head
}

fn encode_tables(plan: Plan) -> List<u8> {
  claim result == tables_of(plan)

  runs = address_table.encode(plan.in_batch)
  if plan.warm.is_empty() { return runs }
  var tables = List<u8>()
  leb128.put(edit tables, u64(runs.size))
  tables + runs + warm_table.encode(plan.warm)
}

// Returns none if they're damaged.
pub fn decode_tables(tables: [u8], format: Format, page_count: PageCount) -> Plan? {
  claim never panics
  claim if result is some(plan) { plan.page_count() == page_count }

  // Decoding undoes encoding.
  claim every plan: Plan {
    if plan.page_count() == page_count
        and (format is :warm) == (plan.warm.size > 0)
        and tables == tables_of(plan) {
      result == plan
    }
  }

  if format is not :warm {
    return Plan.checked(try address_table.decode(tables, page_count), [])
  }

  var at = 0
  size = try Size.of(try leb128.read(tables, edit at))
  if size > tables.size - at { return none }
  in_batch = try address_table.decode(tables[at..at + size], page_count)
  Plan.checked(in_batch, try warm_table.decode(tables[at + size..], page_count))
}

// All that comes between the header and its padding.
spec fn tables_of(plan: Plan) -> [u8] {
  runs = address_table.table_of(plan.in_batch)
  if plan.warm.is_empty() { return runs }
  leb128.encoding(runs.size) + runs + warm_table.table_of(plan.warm)
}

spec fn head_size_for(table_size: Int) -> Int {
  (table_at + table_size + page_size - 1) / page_size * page_size
}

// Whether the CRC in these bytes' header is that of the rest of their head.
spec fn has_head_crc(bytes: [u8], head_size: Int) -> Bool {
  table_at <= head_size <= bytes.size
    and bytes.load_le32(head_crc_at) == crc.crc32c_of(0, bytes[page_count_at..head_size])
}

// Whether these bytes begin with the header and the tables for that plan.
spec fn has_head(bytes: [u8], format: Format, plan: Plan) -> Bool {
  tables = tables_of(plan)
  has_head_crc(bytes, head_size_for(tables.size))
    and (format is :warm) == (plan.warm.size > 0)
    and bytes[..magic_size] == format.magic
    and bytes.load_le32(page_count_at) == plan.page_count()
    and bytes.load_le64(table_size_at) == tables.size
    and bytes[table_at..table_at + tables.size] == tables
}

pub spec fn head_size_of(plan: Plan) -> Int { head_size_for(tables_of(plan).size) }

// Whether the bytes after the last page, which ends at `end`, are what the format calls for.
spec fn has_tail(bytes: [u8], format: Format, end: Int, page_count: Int) -> Bool {
  0 <= end <= bytes.size
    and if format.has_checksums {
      bytes.size == end + checksums.size_for(page_count) and checksums.is_sealed(bytes[end..])
    } else {
      bytes.size == end
    }
}

spec fn pages_end_of(plan: Plan) -> Int { head_size_of(plan) + plan.page_count() * page_size }

// Whether these bytes have the head, the size and the tail of an image with that plan.
pub spec fn is_whole_image(bytes: [u8], format: Format, plan: Plan) -> Bool {
  has_head(bytes, format, plan) and has_tail(bytes, format, pages_end_of(plan), plan.page_count())
}

// The pages' checksums, as an image with that plan gives them.
pub spec fn checksums_in(bytes: [u8], plan: Plan) -> [u64] {
  checksums.listed_in(bytes[min(pages_end_of(plan), bytes.size)..], plan.page_count())
}

// Whether these bytes are the image of a snapshot, with that plan.
pub spec fn is_image_of(bytes: [u8], format: Format, snapshot: [u8], plan: Plan) -> Bool {
  is_whole_image(bytes, format, plan)
    and snapshot.size == plan.page_count() * page_size
    and (format is :unchecked or checksums.are_for(checksums_in(bytes, plan), snapshot))
    and every page in 0..plan.page_count() {
      is_same_page(bytes[head_size_of(plan)..], slot_for(plan, page), snapshot, page)
    }
}

// Whether a file's size, its head's CRC and its tail are right for its header. This leaves aside
// its pages.
pub spec fn is_intact(bytes: [u8]) -> Bool {
  if bytes.size < table_at { return false }
  head_size = head_size_for(bytes.load_le64(table_size_at))
  page_count = bytes.load_le32(page_count_at)
  has_head_crc(bytes, head_size) and any format: Format {
    bytes[..magic_size] == format.magic
      and has_tail(bytes, format, head_size + page_count * page_size, page_count)
  }
}

// Changing any one byte that isn't in a page leaves a file that `image.open` refuses.
pub proof fn damage_shows(bytes: [u8], at: Int, byte: u8) {
  require is_intact(bytes), 0 <= at < bytes.size, byte != bytes[at]

  spec head_size = head_size_for(bytes.load_le64(table_size_at))
  spec pages_end = head_size + bytes.load_le32(page_count_at) * page_size

  require at < head_size or at >= pages_end

  claim not is_intact(bytes.with_item_at(at, byte))

  if at >= pages_end {
    checksums.damage_shows(bytes[pages_end..], at - pages_end, byte)
  } else if at >= page_count_at {
    crc.crc32c_shows_change(0, bytes[page_count_at..head_size], at - page_count_at, byte)
  }
}

// So if `image.open` accepts a whole image with one byte changed, that leaves its plan and its
// checksums as they were. Any damage is in a page, where `Image.read_slots` finds it.
pub proof fn opens_as_before(bytes: [u8], format: Format, plan: Plan, at: Int, byte: u8) {
  require format.has_checksums, is_whole_image(bytes, format, plan), 0 <= at < bytes.size

  spec changed = bytes.with_item_at(at, byte)

  require is_intact(changed)

  claim is_whole_image(changed, format, plan)
  claim checksums_in(changed, plan) == checksums_in(bytes, plan)

  is_in_page = head_size_of(plan) <= at < pages_end_of(plan)
  if byte != bytes[at] and not is_in_page { damage_shows(bytes, at, byte) }
}
