// A trace records one start of a process, from when it resumes until it answers its first request.
// Each line is one of these, and anything after a # is a comment:
//
//   TIME read ADDRESS SIZE
//   TIME write ADDRESS HEX-BYTES
//   TIME release ADDRESS SIZE
//
// TIME is how many microseconds the process has run for, leaving out any wait for memory.
//
// Lines end in LF or CR LF. The last one may lack its LF.

must not panic

import codec
import ./pages { PageCount, page_size }

pub type Action = read(Size) | write(List<u8>) | release(Size)

pub data Event { micros: Int, address: Size, action: Action }

pub table Problem | message: Str {
  stray_cr        | "a CR has to come just before an LF, or be the trace's last byte"
  wrong_words     | "expected TIME read|write|release ADDRESS SIZE-OR-BYTES"
  bad_number      | "expected a number below 2^63, in decimal or as 0x and hex digits"
  bad_bytes       | "expected the bytes to write as pairs of hex digits"
  time_goes_back  | "the time is earlier than the one before it"
  empty           | "the size is zero"
  outside         | "this goes past the end of the snapshot"
  partial_release | "only whole pages can be released"
}

pub fn Event.size(self) -> Size {
  match @action {
    :read(size) | :release(size) => size
    :write(bytes) => bytes.size
  }
}

pub fn Event.end_address(self) -> Int { @address + @size() }

pub fn Event.first_page(self) -> Int { @address / page_size }

// Returns the page after the last one that the event touches.
pub fn Event.end_page(self) -> Int { @end_address().ceil_div(page_size) }

// Whether any of the event's bytes are in a page. This doesn't rely on the functions above.
pub spec fn Event.touches(self, page: Int) -> Bool {
  size = match @action {
    :read(count) | :release(count) => count
    :write(bytes) => bytes.size
  }

  @address < (page + 1) * page_size and page * page_size < @address + size
}

// Whether the event is inside a snapshot of this many pages, and only releases whole ones.
pub spec fn Event.fits(self, page_count: Int) -> Bool {
  @size() > 0
    and @address + @size() <= page_count * page_size
    and if @action is :release(size) { @address % page_size == 0 and size % page_size == 0 }
}

// Reads the lines of one trace, in order.
pub type Parser { pub readonly page_count: PageCount, latest_micros: Int = 0 }

pub fn Parser.new(page_count: PageCount) -> Parser { Parser { page_count } }

// Takes a line without its LF, but with any CR. Returns none if it's blank or only a comment.
pub fn Parser.parse(edit self, line: [u8]) -> Event? fails Problem {
  claim if succeeds and result is some(event) {
    event.first_page() < event.end_page() <= @page_count and event.micros >= old @latest_micros
  }

  claim if succeeds and result is some(event) { event.fits(@page_count) }

  // A line that's accepted never hides another, which a CR would begin.
  claim if succeeds {
    every at in 0..line.size - 1 { line[at] != '\r' }
  }

  text = line.strip_suffix("\r") else line
  if text.has('\r') { fail :stray_cr }
  var words = text[..text.find_or_end('#')].words()
  time = try words.next()
  (some(verb), some(place), some(operand), none) =
    (words.next(), words.next(), words.next(), words.next()) else fail :wrong_words

  micros = parse_number(time)
  if micros < @latest_micros { fail :time_goes_back }
  address = Size.of(parse_number(place)) else fail :outside
  event = Event { micros, address, action: parse_action(verb, operand) }
  if event.size() == 0 { fail :empty }
  if event.end_address() > @page_count * page_size { fail :outside }
  if event.action is :release(size) and (address % page_size != 0 or size % page_size != 0) {
    fail :partial_release
  }

  @latest_micros = micros
  event
}

fn parse_action(verb: [u8], operand: [u8]) -> Action fails Problem {
  if verb == "write" { return :write(codec.from_hex(operand) else fail :bad_bytes) }
  if verb != "read" and verb != "release" { fail :wrong_words }
  size = Size.of(parse_number(operand)) else fail :outside
  if verb == "read" { :read(size) } else { :release(size) }
}

fn parse_number(word: [u8]) -> Int fails Problem {
  number = if word.strip_prefix("0x") is some(digits) {
    digits.parse_digits(16)
  } else {
    word.parse_digits(10)
  }

  number else fail :bad_number
}
