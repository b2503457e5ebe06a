import ./plain { Step, model_pages }
import ./trace

fn tally_of(starts: [List<Event>]) -> Tally {
  var tally = Tally(model_pages)
  for start in starts {
    tally.begin_start()
    for event in start { tally.note(event) }
  }

  tally
}

// Returns the list for these traces, when page 0 is the batch.
fn list_for(traces: [Str], size: Int = 1 << 20) -> List<u32> {
  starts = traces.map(text => {
    var parser = trace.Parser(model_pages)
    text.lines().filter_map(line => parser.parse(line))
  })

  choose(tally_of(starts), List.filled_by(model_pages, page => page == 0), size)
}

test "more starts win, then the earliest need, and then the lowest address" {
  traces: List<Str> = ["1 read 0x7000 1\n2 read 0 0x3000\n9 read 0x9000 1", "9 write 0x9000 ff"]
  expect list_for(traces) == [9, 7, 1, 2]
  expect list_for(traces, 3 * 4096 - 1) == [9, 7]
  expect list_for(traces, 4095) == [] and list_for([""]) == []
}

test "the earliest need may be in any start" {
  traces: List<Str> = ["5 read 0x1000 1\n9 read 0x2000 1", "4 read 0x2000 1\n6 read 0x1000 1"]
  expect list_for(traces) == [2, 1] and list_for(traces.reversed()) == [2, 1]
}

test "an early use of a released page isn't a need" {
  released = "0 release 0x2000 0x2000\n1 read 0x2000 0x2000"
  expect list_for([released, "5 read 0x1000 1\n9 read 0x2000 1"]) == [1, 2]
}

test "the latest times still rank in order" {
  expect list_for(["9223372036854775806 read 0x2000 1\n9223372036854775807 read 0x1000 1"])
    == [2, 1]
}

test "choosing matches a plain version" (
  starts: [List<Step>; 3],
  in_batch: [Bool; model_pages],
  room: plain.Room,
) {
  tally = tally_of(starts[..].map(steps => plain.events_of(steps)))
  expect choose(tally, in_batch, room * page_size).map(page => Int(page))
    == plain.choose_warm(starts, in_batch, room)
}
