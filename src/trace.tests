// Parses one line, for a snapshot of four pages.
fn parse_line(line: [u8]) -> Event? {
  var parser = Parser.new(4)
  parser.parse(line)
}

test "each kind of line" {
  expect parse_line("5 read 0x1ff0 32") == Event { micros: 5, address: 8176, action: :read(32) }
  expect parse_line(" 0\twrite 7 00fF # why")
    == Event { micros: 0, address: 7, action: :write([0, 255]) }
  expect parse_line("9 release 0x1000 0x3000")
    == Event { micros: 9, address: 4096, action: :release(12288) }
  expect parse_line(each("", "  ", "# 1 read 0 1")) is none
}

test "an event touches every page that it has a byte in" {
  for (size, end_page) in [(1, 1), (2, 2), (4097, 2), (4098, 3)] {
    event = Event { micros: 0, address: 4095, action: :read(size) }
    expect event.first_page() == 0 and event.end_page() == end_page
  }
}

test "the last byte can be used, but not the next" {
  expect parse_line(each("0 read 0x3fff 1", "0 write 0x3fff aa")) is not none
  expect parse_line(
    each("0 read 0x3fff 2", "0 write 0x3fff aabb", "0 release 0x4000 0x1000")
  ) fails :outside
  expect parse_line(
    each("0 read 0x7fffffffffffffff 1", "0 read 1 0x7fffffffffffffff")
  ) fails :outside
}

test "a line with a mistake is refused" {
  expect parse_line(each("1", "1 read 0", "1 read 0 1 2", "1 peek 0 1")) fails :wrong_words
  expect parse_line(
    each("-1 read 0 1", "1 read 0x 1", "1 read 0 9223372036854775808")
  ) fails :bad_number
  expect parse_line(each("1 write 0 abc", "1 write 0 zz")) fails :bad_bytes
  expect parse_line(each("1 read 0 0", "1 release 0 0")) fails :empty
  expect parse_line(each("1 release 1 4096", "1 release 0 4095")) fails :partial_release
}

test "time may stand still, but not go back" {
  var parser = Parser.new(1)
  expect parser.parse("7 read 0 1") is not none
  expect parser.parse("7 read 0 1") is not none
  expect parser.parse("6 read 0 1") fails :time_goes_back
}
