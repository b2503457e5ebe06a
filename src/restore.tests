import ./helpers { sample_bytes, sample_snapshot }
import ./trace

// A read takes 10 us, and 1 us more for each page.
const test_speed = Speed { latency: 10us, bytes_per_second: 4_096_000_000 }

// A finished restore, with the first slot and the length of each read, in order.
data Replayed { restore: Restore, reads: List<(Int, Int)> }

fn replay(in_batch: [Bool], background_pages: ReadPages, events: [Event]) -> Replayed {
  snapshot = sample_snapshot(in_batch.size)
  layout = Layout(in_batch)
  stored = layout.page_in.flat_map(page => copy snapshot[Int(page) * page_size..][..page_size])
  var reads = List<(Int, Int)>()
  var restore = Restore(layout, page_size, test_speed, background_pages, (first, edit into) => {
    serve(stored, first, edit into, edit reads)
  })

  for event in events {
    restore.apply(event, (first, edit into) => serve(stored, first, edit into, edit reads))
  }

  restore.finish((first, edit into) => serve(stored, first, edit into, edit reads))
  Replayed { restore, reads }
}

fn serve(stored: [u8], first: Size, edit into: [u8], edit reads: List<(Int, Int)>) {
  reads.push((first, into.size / page_size))
  into.copy_from(stored[first * page_size..][..into.size])
}

// Replays lines against ten pages, of which page 0 is the batch, with background reads of three.
// The process resumes at 12 us, and a background read takes 13 us.
fn replay_lines(lines: [Str]) -> Replayed {
  var parser = trace.Parser(10)
  replay(List.filled_by(10, page => page == 0), 3, lines.filter_map(line => parser.parse(line)))
}

test "a page in the batch needs no fault" {
  Replayed { restore, reads } = replay_lines(["5 read 0 4096"])
  expect restore.stats.faults == 0 and restore.now == 17_000
  expect reads == [(0, 1), (1, 3), (4, 3), (7, 3)] and restore.idle_since == 51_000
}

test "a fault waits for the read in progress, and then goes ahead of the queue" {
  Replayed { restore, reads } = replay_lines(["5 read 0x9000 1"])
  expect reads == [(0, 1), (1, 3), (9, 1), (4, 3), (7, 3)]
  expect restore.stats.fault_wait == 8000 + 11_000
}

test "a fault wins a tie with a background read" {
  expect replay_lines(["0 read 0x8000 0x2000"]).reads[..4] == [(0, 1), (8, 1), (9, 1), (1, 3)]
  expect replay_lines(["13 read 0x9000 1"]).reads[..4] == [(0, 1), (1, 3), (9, 1), (4, 3)]
}

test "a page that's on its way isn't read twice" {
  Replayed { restore, reads } = replay_lines(["5 read 0x2000 1"])
  expect reads == [(0, 1), (1, 3), (4, 3), (7, 3)] and restore.stats.fault_wait == 8000
}

test "a background read doesn't undo a write" {
  restore = replay_lines(["0 write 0x5000 00ff"]).restore
  expect restore.memory.read(5) == concat([[0, 255], sample_snapshot(6)[0x5002..]])
  expect restore.stats.dropped_pages == 1
}

test "a page that's released on its way stays released" {
  restore = replay_lines(["5 release 0x1000 0x1000", "6 write 0x1001 ff"]).restore
  expect restore.memory.read(1)[..3] == [0, 255, 0]
  expect restore.stats.dropped_pages == 1 and restore.stats.faults == 0
}

test "nothing more is read once every page is there or released" {
  expect replay_lines(["0 release 0x1000 0x9000", "99 read 0 0xa000"]).reads == [(0, 1)]
}

test "reads that are longer than the buffer arrive whole" {
  restore = replay(List.filled_by(300, page => page % 2 == 1), 140, []).restore
  snapshot = sample_snapshot(300)
  for page in 0..300 {
    expect restore.memory.read(page) == snapshot[page * page_size..][..page_size]
  }
}

// Few pages and short pauses, so that faults, writes and background reads often meet.
const model_pages = 12
type ModelPage = Int where 0 <= it < model_pages
type Pause = Int where 0 <= it <= 15
type SmallRead = Int where 1 <= it <= 5
type Verb = read | write | release
type Offset = Int where 0 <= it < page_size

// The longer steps have whole pages in their middle.
table Reach  | more_pages: Size {
  same_page  | 0
  next_page  | 1
  third_page | 2
  fifth_page | 4
}

// A read or a write runs from `offset` in its first page to `last_offset` in its last.
data Step {
  pause: Pause,
  verb: Verb,
  page: ModelPage,
  reach: Reach,
  offset: Offset,
  last_offset: Offset,
  seed: u16,
}

fn Step.end_page(self) -> Size { min(@page + 1 + @reach.more_pages, model_pages) }

fn events_of(steps: [Step]) -> List<Event> {
  var events = List<Event>(), micros = 0
  for step in steps {
    micros += step.pause
    (start, end) = (step.page * page_size, step.end_page() * page_size)
    (one, other) = (start + step.offset, end - page_size + step.last_offset)
    (address, size) = (min(one, other), (other - one).abs() + 1)
    events.push(match step.verb {
      :read => Event { micros, address, action: :read(size) }
      :write => Event { micros, address, action: :write(copy sample_bytes(step.seed, size)) }
      :release => Event { micros, address: start, action: :release(end - start) }
    })
  }

  events
}

test "the process sees what it would if everything had been loaded first" (
  in_batch: [Bool; model_pages],
  background_pages: SmallRead,
  steps: List<Step>,
) {
  events = events_of(steps)
  var flat = sample_snapshot(model_pages), seen = List<u8>()
  for event in events {
    match event.action {
      :read(size) => seen.extend(flat[event.address..][..size])
      :write(bytes) => flat[event.address..event.address + bytes.size].copy_from(bytes)
      :release(size) => flat[event.address..event.address + size].fill(0)
    }
  }

  restore = replay(in_batch, background_pages, events).restore
  expect restore.stats.read_checksum == crc.crc32c(0, seen)
  for page in 0..model_pages {
    expect restore.memory.read(page) == flat[page * page_size..][..page_size]
  }
}

// A plain version of the storage, which moves a microsecond at a time and keeps a real queue.
data Model {
  order: List<Int>,  // The pages, as the image has them.
  queue: List<Int>,
  background_pages: Int,
  settled: Set<Int> = Set(),  // The pages that have arrived or been released.
  reading: List<Int> = [],
  micros_left: Int = 0,
  clock: Int = 0,
  reads: List<(Int, Int)> = [],
}

fn Model.begin(edit self, take pages: List<Int>) {
  @reads.push((@order.find(pages[0]) else panic("every page is in the image"), pages.size))
  @micros_left = 10 + pages.size
  @reading = pages
}

fn Model.tick(edit self, fault: Int?) {
  if @reading.is_empty() {
    while @queue.first() is some(page) and @settled.has(page) { _ = @queue.remove(0) }
    if fault is some(page) {
      @begin([page])
    } else if not @queue.is_empty() {
      @begin(copy @queue.first_items(@background_pages))
      @queue.remove_range(0, @reading.size)
    }
  }

  @clock += 1
  @micros_left -= 1
  if @micros_left == 0 { @settled.extend(replace(edit @reading, [])) }
}

test "the reads and the waits match a plain version" (
  in_batch: [Bool; model_pages],
  background_pages: SmallRead,
  steps: List<Step>,
) {
  all_pages = List.filled_by(model_pages, page => page)
  batch = all_pages.filter(page => in_batch[page])
  queue = all_pages.filter(page => not in_batch[page])
  var model = Model { order: batch + queue, queue, background_pages, clock: 11 + batch.size }
  model.settled.extend(batch)
  if not batch.is_empty() { model.reads.push((0, batch.size)) }

  var waits = List<Int>()
  for step in steps {
    for _ in 0..step.pause { model.tick(none) }
    for page in step.page..step.end_page() {
      if step.verb is :release { model.settled.add(page) }
      began = model.clock
      while not model.settled.has(page) { model.tick(page) }
      if model.clock > began { waits.push(model.clock - began) }
    }
  }

  answered_at = model.clock
  while not model.queue.is_empty() { model.tick(none) }

  Replayed { restore, reads } = replay(in_batch, background_pages, events_of(steps))
  expect reads == model.reads
  expect restore.now == answered_at * 1000
  expect restore.stats.faults == waits.size
  expect restore.stats.fault_wait == waits.sum() * 1000
  expect restore.stats.longest_fault == (waits.max() else 0) * 1000
}
