test "the format, worked by hand" {
  expect encode([true, true, false, false, false, true, false]) == [0, 2, 3, 1]
  expect encode([false, false]) == []
  expect decode([1, 2], 4) == [false, true, true, false]
}

test "a long run takes a few bytes" {
  in_batch = List.filled(300, false) + List.filled(20_000, true)
  expect encode(in_batch) == [0xac, 0x02, 0xa0, 0x9c, 0x01]
  expect decode(encode(in_batch), 20_300) == in_batch
}

test "decoding undoes encoding" (in_batch: List<Bool>) {
  expect decode(encode(in_batch), in_batch.size) == in_batch
}

test "an impossible table is refused" {
  expect decode([1], 4) is none
  expect decode([1, 0x81], 4) is none
  expect decode([1, 0], 4) is none
  expect decode([1, 2, 1, 1], 4) is none
  expect decode([0xff, 0xff, 0xff, 0xff, 0xff, 0xff, 0xff, 0xff, 0xff, 1, 2], 4) is none
}
