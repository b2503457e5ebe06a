// Reads an input, and notices one that another program changes while it's being read.

import io

const byte_order_mark = "\u{feff}"

// `place` is a file's name, with the line's number if it has lines.
pub data BadInput { place: Text, message: Text }

// Passes `read` a reader of a file or a pipe, and then checks that the file hasn't changed.
pub fn with_reader<E>(path: Path, read: fn(edit io.Reader) fails E) {
  file = io.open(path)
  opened_as = file.stat()
  {
    var reader = file.reader()
    read(edit reader)
  } catch failure {
    check_unchanged(file, opened_as)  // Parts of two good versions could look like a bad one.
    fail failure
  }

  check_unchanged(file, opened_as)
}

// Passes on each line without its LF, but with every CR. `io.Reader.each_line` drops the CR of a
// CR LF, and then a line that ended in CR CR LF looks like one whose CR was the file's last byte.
pub fn each_line<E>(edit reader: io.Reader, handle: fn([u8]) fails E) {
  _ = reader.fill(byte_order_mark.size)
  if reader.buffered().starts_with(byte_order_mark) { reader.skip(byte_order_mark.size) }

  var length = 0  // This much of the buffer has no LF.
  while reader.fill(length + 1) > length {
    length += reader.buffered()[length..].find_or_end('\n')
    if length < reader.buffered().size {
      handle(reader.buffered()[..length])
      reader.skip(length + 1)
      length = 0
    }
  }

  if length > 0 { handle(reader.buffered()) }
}

// This goes by the file's size and time. A pipe passes, since what it has given can't change.
pub fn check_unchanged(file: io.File, opened_as: io.Stat) {
  if opened_as.kind is :file and file.stat() != opened_as { fail file.error(:changed) }
}

// This is for a file whose size has been checked, which can only end early if it has changed since.
pub fn read_fully(file: io.File, at: Int, edit into: [u8]) {
  claim every contents: List<u8> {
    if succeeds and into.size > 0 and io.holds(file.name, contents) {
      0 <= at <= contents.size - into.size and into == contents[at..at + into.size]
    }
  }

  if file.read_at(at, edit into) < into.size { fail file.error(:changed) }
}
