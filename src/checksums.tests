test "the format, worked by hand" {
  encoded = encode([0x0102, 3])
  expect encoded.size == 4096 and encoded.load_le64(0) == crc.crc64(0, encoded[8..])
  expect encoded[8..25] == [2, 1, 0, 0, 0, 0, 0, 0, 3, 0, 0, 0, 0, 0, 0, 0, 0]
}

test "they read back, and take at most 0.2% and a page" {
  page_count = each(0, 1, 511, 512, 513, 100_000)
  by_page = List.filled_by(page_count, page => ~u64(page))
  encoded = encode(by_page)
  expect decode(encoded, page_count) == by_page
  expect encoded.size <= page_count * page_size * 2 / 1000 + page_size
}

test "a change to any byte is noticed, and so are zeros" {
  good = encode(List.filled_by(600, page => u64(page)))
  for at in 0..good.size {
    var bad = copy good
    bad[at] ^= 1
    expect decode(bad, 600) is none
  }

  expect decode(List.filled(good.size, u8(0)), 600) is none
}
