import ./plain { ModelPage }

test "the format, worked by hand" {
  expect encode([4, 5, 6, 0, 9, 8]) == [4, 2, 0, 0, 9, 0x7f]
  expect encode([]) == []
  expect decode([3, 0x7e, 0, 0], 4) == [3, 2, 1, 0]
}

test "a long run takes a few bytes, whichever way it goes" {
  up = List.filled_by(20_000, i => u32(300 + i))
  warm = each(up, up.reversed())
  expect encode(warm).size <= 6 and decode(encode(warm), 20_300) == warm
}

type Base = u32 where it <= 0xffff_fff0

test "decoding undoes encoding, which takes at most 10 bytes a run" (
  base: Base,
  offsets: List<ModelPage>,
) {
  var warm = List<u32>()
  for offset in offsets { _ = warm.push_unique(base + u32(offset)) }
  runs = List
    .filled_by(warm.size, i => i)
    .count(i => { i == 0 or (Int(warm[i]) - warm[i - 1]).abs() != 1 })

  expect encode(warm).size <= 10 * runs
  expect decode(encode(warm), 0xffff_ffff) == warm
}

test "an impossible table is refused" {
  expect decode([1], 4) is none
  expect decode([1, 0x81], 4) is none
  expect decode([4, 0x7f], 4) is none
  expect decode([2, 2], 4) is none
  expect decode([1, 0x7e], 4) is none
  expect decode([0, 3, 0, 0], 4) is none
  expect decode([1, 0x80, 0x80, 0x80, 0x80, 0x80, 0x80, 0x80, 0x80, 0x80, 0x7f], 4) is none
}
