import ./helpers { plan_of, sample_snapshot }
import ./plain { Ahead, SmallRead, Step, events_of, model_pages }
import ./trace

// A read takes 10 us, and 1 us more for each page.
const test_speed = Speed { latency: 10us, bytes_per_second: 4_096_000_000 }

// A finished restore, with the first slot and the length of each read, in order.
data Replayed { restore: Restore, reads: List<(Int, Int)> }

fn replay(in_batch: [Bool], background_pages: ReadPages, ahead: Size, events: [Event]) -> Replayed {
  snapshot = sample_snapshot(in_batch.size)
  layout = Layout(plan_of(in_batch))
  stored = layout.page_in.flat_map(page => copy snapshot[Int(page) * page_size..][..page_size])
  var reads = List<(Int, Int)>()
  restore = run(
    layout,
    page_size,
    test_speed,
    background_pages,
    ahead,
    (first, edit into) => {
      reads.push((first, into.size / page_size))
      into.copy_from(stored[first * page_size..][..into.size])
    },
    handle => for event in events { handle(event) },
  )

  Replayed { restore, reads }
}

// Replays lines against ten pages, of which page 0 is the batch, with background reads of three.
// The process resumes at 12 us, and a background read takes 13 us.
fn replay_lines(lines: [Str], ahead: Size = 0) -> Replayed {
  var parser = trace.Parser(10)
  events = lines.filter_map(line => parser.parse(line))
  replay(List.filled_by(10, page => page == 0), 3, ahead, events)
}

test "a page in the batch needs no fault" {
  Replayed { restore, reads } = replay_lines(["5 read 0 4096"])
  expect restore.stats.faults == 0 and restore.now == 17_000
  expect reads == [(0, 1), (1, 3), (4, 3), (7, 3)] and restore.idle_since == 51_000
}

test "a fault waits for the read in progress, and then goes ahead of the queue" {
  Replayed { restore, reads } = replay_lines(["5 read 0x9000 1"])
  expect reads == [(0, 1), (1, 3), (9, 1), (4, 3), (7, 3)]
  expect restore.stats.fault_wait == 8000 + 11_000
}

test "a fault wins a tie with a background read" {
  expect replay_lines(["0 read 0x8000 0x2000"]).reads[..4] == [(0, 1), (8, 1), (9, 1), (1, 3)]
  expect replay_lines(["13 read 0x9000 1"]).reads[..4] == [(0, 1), (1, 3), (9, 1), (4, 3)]
}

test "a page that's on its way isn't read twice" {
  Replayed { restore, reads } = replay_lines(["5 read 0x2000 1"])
  expect reads == [(0, 1), (1, 3), (4, 3), (7, 3)] and restore.stats.fault_wait == 8000
}

test "a background read doesn't undo a write" {
  restore = replay_lines(["0 write 0x5000 00ff"]).restore
  expect restore.memory.read(5) == concat([[0, 255], sample_snapshot(6)[0x5002..]])
  expect restore.stats.dropped_pages == 1
}

test "a page that's released on its way stays released" {
  restore = replay_lines(["5 release 0x1000 0x1000", "6 write 0x1001 ff"]).restore
  expect restore.memory.read(1)[..3] == [0, 255, 0]
  expect restore.stats.dropped_pages == 1 and restore.stats.faults == 0
}

test "nothing more is read once every page is there or released" {
  expect replay_lines(["0 release 0x1000 0x9000", "99 read 0 0xa000"]).reads == [(0, 1)]
}

test "a fault doesn't wait for what it reads ahead, but the next fault does" {
  Replayed { restore, reads } = replay_lines(["0 read 0x4000 1", "1 read 0x9000 1"], ahead: 3)
  expect reads[..4] == [(0, 1), (4, 1), (5, 3), (9, 1)]
  expect restore.stats.fault_wait == 11_000 + (2000 + 11_000)
}

test "reading ahead stops before a page that isn't missing" {
  lines: List<Str> = ["0 release 0x6000 0x1000", "5 read 0x4000 1"]
  expect replay_lines(lines, ahead: 9).reads[..4] == [(0, 1), (1, 3), (4, 1), (5, 1)]
}

test "a page that's read ahead is needed once, and not if it's released first" {
  lines: List<Str> = ["0 read 0x7000 1", "1 release 0x9000 0x1000", "9 read 0x8000 0x2000"]
  stats = replay_lines(lines + ["9 write 0x8000 ff"], ahead: 9).restore.stats
  expect (stats.pages_read_ahead, stats.needed_ahead, stats.dropped_pages, stats.faults)
    == (2, 1, 1, 1)
}

test "reads that are longer than the buffer arrive whole" {
  restore = replay(List.filled_by(300, page => page % 2 == 1), 140, 0, []).restore
  snapshot = sample_snapshot(300)
  for page in 0..300 {
    expect restore.memory.read(page) == snapshot[page * page_size..][..page_size]
  }
}

test "the process sees what it would if everything had been loaded first" (
  in_batch: [Bool; model_pages],
  background_pages: SmallRead,
  ahead: Ahead,
  steps: List<Step>,
) {
  events = events_of(steps)
  flat = plain.run_flat(events)
  restore = replay(in_batch, background_pages, ahead, events).restore
  expect restore.stats.read_checksum == crc.crc32c(0, flat.seen)
  for page in 0..model_pages {
    expect restore.memory.read(page) == flat.memory[page * page_size..][..page_size]
  }
}

test "the reads and the waits match a plain version" (
  in_batch: [Bool; model_pages],
  background_pages: SmallRead,
  ahead: Ahead,
  steps: List<Step>,
) {
  expected = plain.run_timed(in_batch, [], background_pages, ahead, steps)
  Replayed { restore, reads } = replay(in_batch, background_pages, ahead, events_of(steps))
  expect reads == expected.reads
  expect restore.stats.batch_wait == expected.resumed_at * 1000
  expect restore.now == expected.answered_at * 1000
  expect restore.idle_since == expected.last_read_ends_at * 1000
  expect restore.stats.faults == expected.waits.size
  expect restore.stats.fault_wait == expected.waits.sum() * 1000
  expect restore.stats.longest_fault == (expected.waits.max() else 0) * 1000
  expect restore.stats.dropped_pages == expected.dropped_pages
  expect restore.stats.pages_read_ahead == expected.pages_read_ahead.size
  expect restore.stats.needed_ahead == expected.needed_ahead(steps)
}
