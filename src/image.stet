// Opens an image, and reads and checks its pages. image_format.stet says what's in one.

import crc
import io
import ./checksums
import ./image_format {
  Format, checksums_in, decode_tables, format_marked_on, head_crc_at, head_size_of, is_image_of,
  is_intact, is_whole_image, page_count_at, table_at, table_size_at,
}
import ./inputs { check_unchanged, read_fully }
import ./layout { Layout }
import ./pages { PageCount, is_same_page, page_size }
import ./plan { Plan }

// A damaged page's address is the one in memory.
pub type Problem = not_an_image | wrong_size | damaged_table | damaged_page(address: Int)

pub fn Problem.message(self) -> Text {
  match self {
    :not_an_image => "this isn't an image made by `pack`"
    :wrong_size => "the image isn't the size that its header gives"
    :damaged_table => "the image's header or table is damaged"
    :damaged_page(address) => "the page at 0x{address.hex(1)} is damaged"
  }
}

pub type Image {
  file: io.File,
  opened_as: io.Stat,
  pub readonly head_size: Size,
  pub readonly layout: Layout,
  pub readonly checksums: List<u64>?,  // By page. They're none if the format has none.
}

// Whether the system has failed to read a file, as opposed to our refusing what it read.
spec fn has_failed_read() -> Bool {
  io.File.stat failed or io.File.size failed or io.File.read_exact failed
}

// Reads and checks the header, the tables and the checksums, but none of the pages. The checksums
// are kept, so a file that's rewritten later can't vouch for its own pages.
pub fn open(take file: io.File) -> Image {
  claim never uses files except [files.read]

  // A whole image of any size opens, with the plan and the checksums that it was packed with.
  claim every contents: List<u8> {
    every plan: Plan {
      every format: Format {
        if io.holds(file.name, contents) and is_whole_image(contents, format, plan) {
          (fails io.Error and has_failed_read())
            or (succeeds and result.is_opened_from(contents, format, plan))
        }
      }
    }
  }

  claim every contents: List<u8> {
    if succeeds and io.holds(file.name, contents) { is_intact(contents) }
  }

  opened_as = file.stat()
  (head, by_page) = {
    found = read_head(file)
    (found, read_checksums(file, found))
  } catch Problem(problem) {
    check_unchanged(file, opened_as)  // Parts of two good images would look like a damaged one.
    fail problem
  }

  Image { file, opened_as, head_size: head.size, layout: Layout(head.plan), checksums: by_page }
}

// `size` is that of all that comes before the first page.
data Head { format: Format, size: Size, plan: Plan }

fn read_head(file: io.File) -> Head {
  header = file.read_exact(0, table_at) else fail Problem.not_an_image
  format = format_marked_on(header) else fail Problem.not_an_image

  // The sizes are checked against the file's before any memory is allocated for them.
  page_count = Int(header.load_le32(page_count_at))
  table_size = Size.of(header.load_le64(table_size_at)) else fail Problem.wrong_size
  head_size = (table_at + table_size).round_up(page_size)
  if head_size + page_count * page_size + format.tail_size(page_count) != file.size() {
    fail Problem.wrong_size
  }

  head = file.read_exact(0, head_size) else fail file.error(:changed)
  if crc.crc32c(0, head[page_count_at..]) != header.load_le32(head_crc_at) {
    fail Problem.damaged_table
  }

  tables = head[table_at..table_at + table_size]
  plan = decode_tables(tables, format, page_count) else fail Problem.damaged_table
  Head { format, size: head_size, plan }
}

fn read_checksums(file: io.File, head: Head) -> List<u64>? {
  if not head.format.has_checksums { return none }
  page_count = head.plan.page_count()
  at = head.size + page_count * page_size
  encoded = file.read_exact(at, checksums.encoded_size(page_count)) else fail file.error(:changed)
  some(checksums.decode(encoded, page_count) else fail Problem.damaged_table)
}

// Whether this has the layout and the checksums of a whole image.
spec fn Image.is_opened_from(self, contents: [u8], format: Format, plan: Plan) -> Bool {
  @layout.is_for(plan) and @head_size == head_size_of(plan) and match @checksums {
    some(by_page) => format.has_checksums and by_page == checksums_in(contents, plan)
    none => format is :unchecked
  }
}

// Whether a file with these contents has each page of a snapshot where this image looks for it, and
// any checksums that this image expects are the snapshot's.
pub spec fn Image.stores(self, contents: [u8], snapshot: [u8]) -> Bool {
  snapshot.size == @layout.page_in.size * page_size
    and contents.size >= @head_size + snapshot.size
    and (if @checksums is some(by_page) { checksums.are_for(by_page, snapshot) })
    and every slot, page in @layout.page_in {
      is_same_page(contents[@head_size..], slot, snapshot, page)
    }
}

// An image that's been written, and that `open` has read the head of, leads back to the snapshot.
pub proof fn reads_back(image: Image, contents: [u8], format: Format, snapshot: [u8], plan: Plan) {
  require is_image_of(contents, format, snapshot, plan)
  require image.is_opened_from(contents, format, plan)
  claim image.stores(contents, snapshot)
}

// Whether each page in `bytes`, for the slots from `first` on, has the checksum for its address.
spec fn Image.vouches_for(self, first: Size, bytes: [u8]) -> Bool {
  @checksums is some(by_page) and every i in 0..bytes.size / page_size {
    first + i < @layout.page_in.size
      and @layout.page_in[first + i] < by_page.size
      and checksums.is_for_page(by_page[@layout.page_in[first + i]], bytes, i)
  }
}

// Pages that pass their checks are the snapshot's, even if one byte of the file has been changed.
proof fn page_damage_shows(
  image: Image,
  contents: [u8],
  snapshot: [u8],
  at: Int,
  byte: u8,
  first: Size,
  bytes: [u8],
) {
  spec start = image.head_size + first * page_size

  require image.stores(contents, snapshot), image.vouches_for(first, bytes)
  require 0 <= at < contents.size, start + bytes.size <= contents.size
  require bytes == contents.with_item_at(at, byte)[start..start + bytes.size]

  claim image.layout.has_pages_of(snapshot, first, bytes)

  if start <= at < start + bytes.size / page_size * page_size {
    i = (at - start) / page_size
    page = image.layout.page_in[first + i]
    good = snapshot[page * page_size..(page + 1) * page_size]
    offset = at - start - i * page_size
    crc.crc64_shows_change(0, good, offset, byte)
  }
}

// Fills `into` with the pages in the slots from `first` on, or fails at the first that's damaged.
pub fn Image.read_slots(self, first: PageCount, edit into: [u8]) {
  claim never uses files except [files.read]

  // Whatever happens to the file, every page is checked.
  claim if succeeds and @checksums is not none { @vouches_for(first, into) }

  // An undamaged image gives the snapshot's pages, and is never called damaged.
  claim every contents: List<u8> {
    every snapshot: List<u8> {
      if io.holds(@file.name, contents) and @stores(contents, snapshot) {
        fails io.Error or (succeeds and @layout.has_pages_of(snapshot, first, into))
      }
    }
  }

  // Whichever one byte of the file is changed, no wrong page gets through.
  claim every contents: List<u8> {
    every snapshot: List<u8> {
      every at in 0..contents.size {
        every byte: u8 {
          if succeeds
              and io.holds(@file.name, contents.with_item_at(at, byte))
              and @checksums is not none
              and @stores(contents, snapshot) {
            @layout.has_pages_of(snapshot, first, into)
          }
        }
      }
    }
  }

  read_fully(@file, @head_size + first * page_size, edit into)
  if @first_damaged_page(first, into) is some(page) {
    @fail_if_changed()  // A good page of another image would look like a damaged one.
    fail Problem.damaged_page(page * page_size)
  }

  prove every contents: List<u8> {
    every snapshot: List<u8> {
      every at in 0..contents.size {
        every byte: u8 {
          if into.size > 0
              and io.holds(@file.name, contents.with_item_at(at, byte))
              and @checksums is not none
              and @stores(contents, snapshot) {
            @layout.has_pages_of(snapshot, first, into)
          }
        }
      }
    }
  } by {
    page_damage_shows(self, contents, snapshot, at, byte, first, into)
  }
}

// Takes the pages in the slots from `first` on. In an image without checksums, none is damaged.
fn Image.first_damaged_page(self, first: PageCount, bytes: [u8]) -> PageCount? {
  claim (result is none) == (@checksums is none or @vouches_for(first, bytes))

  by_page = try @checksums
  for i in 0..bytes.size / page_size {
    page = @layout.page_in[first + i]
    if checksums.of_page(bytes[i * page_size..(i + 1) * page_size]) != by_page[page] { return page }
  }

  none
}

// Call this after the last read. If the file has been rewritten since it was opened, the pages may
// not be the ones that its table was made for.
pub fn Image.fail_if_changed(self) { check_unchanged(@file, @opened_as) }
