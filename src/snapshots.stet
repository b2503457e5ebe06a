// Decides whether a file can be packed. A snapshot is a plain dump of memory, from address 0.

import io
import ./image_format { Format, format_marked_on, magic_size }
import ./pages { PageCount, page_size }

pub table Problem | message: Str {
  not_a_file      | "a snapshot has to be a regular file"
  partial_page    | "a snapshot's size has to be a multiple of 4096 bytes"
  too_large       | "a snapshot has to be smaller than 16 TiB"
  already_packed  | "this is an image made by `pack`, and not a snapshot"
}

// Returns how many pages a snapshot has, or refuses it.
pub fn count_pages(snapshot: io.File) -> PageCount {
  claim never uses files except [files.read]

  // No image is taken for a snapshot, however damaged it is, and nothing else is called one.
  claim every contents: List<u8> {
    if io.holds(snapshot.name, contents) {
      if is_marked(contents) { fails } else { never fails Problem.already_packed }
    }
  }

  if snapshot.stat().kind is not :file { fail Problem.not_a_file }
  if begins_as_image(snapshot) { fail Problem.already_packed }
  size = snapshot.size()
  if size % page_size != 0 { fail Problem.partial_page }
  PageCount.of(size / page_size) else fail Problem.too_large
}

// This goes by the magic alone, since all the rest may be damaged or missing.
pub fn begins_as_image(file: io.File) -> Bool {
  file.read_exact(0, magic_size) is some(start) and format_marked_on(start) is not none
}

// Whether these bytes begin as an image does, whatever follows.
pub spec fn is_marked(bytes: [u8]) -> Bool {
  any format: Format { bytes.starts_with(format.magic) }
}
