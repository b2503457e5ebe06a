import ./trace

fn tally_of(traces: [Str]) -> List<u32> {
  var tally = Tally.new(3)
  for text in traces {
    var parser = trace.Parser.new(3)
    tally.begin_start()
    for line in text.lines() {
      if parser.parse(line) is some(event) { tally.note(event) }
    }
  }

  tally.needed_by
}

test "a page counts once for each start that reads or writes it" {
  expect tally_of(["0 read 0 1\n1 read 9 1\n2 write 0 aa", "", "0 write 0xfff aabb"]) == [2, 1, 0]
}

test "a page that's released before it's used isn't needed" {
  expect tally_of(["0 read 0 1\n1 release 0 0x2000\n2 read 0 0x3000", "0 read 0x1000 1"])
    == [1, 1, 1]
}

test "the most needed pages win, and then the lowest" {
  expect choose([1, 3, 0, 2, 2], 2, 1) == [false, true, false, true, false]
  expect choose([1, 3, 0, 2, 2], 9, 1) == [true, true, false, true, true]
  expect choose([1, 3, 0, 2, 2], 9, 3) == [false, true, false, false, false]
  expect choose([1, 3], 0, 1) == [false, false]
  expect choose([0xffff_fffe, 0xffff_ffff], 1, 1) == [false, true]
  expect choose([], 5, 1) == []
}

type Few = u32 where it <= 5

test "choosing matches a plain sort" (counts: List<Few>, room: u8, fewest: Few) {
  needed_by = counts.map(count => u32(count))
  var ranked = List.filled_by(needed_by.size, page => page)
  ranked.retain(page => needed_by[page] > fewest)
  ranked.sort_by(page => (-Int(needed_by[page]), page))
  ranked.truncate(room)
  expect choose(needed_by, room, fewest + 1)
    == List.filled_by(needed_by.size, page => ranked.has(page))
}
