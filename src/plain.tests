// Generated starts, and slow, plain versions of the program to compare it with.
import codec
import ./helpers { sample_bytes, sample_snapshot }
import ./pages { page_size }
import ./trace { Event }

// Few pages and short pauses, so that faults, writes and background reads often meet.
pub const model_pages = 12
pub type ModelPage = Int where 0 <= it < model_pages
pub type Pause = Int where 0 <= it <= 15
pub type SmallRead = Int where 1 <= it <= 5
pub type Room = Int where 0 <= it <= model_pages
pub type Ahead = Int where 0 <= it <= model_pages
pub type Verb = read | write | release
pub type Offset = Int where 0 <= it < page_size

// The longer steps have whole pages in their middle.
pub table Reach | more_pages: Size {
  same_page     | 0
  next_page     | 1
  third_page    | 2
  fifth_page    | 4
}

// A read or a write runs from `offset` in its first page to `last_offset` in its last.
pub data Step {
  pause: Pause,
  verb: Verb,
  page: ModelPage,
  reach: Reach,
  offset: Offset,
  last_offset: Offset,
  seed: u16,
}

pub type Start = List<Step> where it.size <= 8

fn Step.end_page(self) -> Size { min(@page + 1 + @reach.more_pages, model_pages) }

pub fn events_of(steps: [Step]) -> List<Event> {
  var events = List<Event>(), micros = 0
  for step in steps {
    micros += step.pause
    (start, end) = (step.page * page_size, step.end_page() * page_size)
    (one, other) = (start + step.offset, end - page_size + step.last_offset)
    (address, size) = (min(one, other), (other - one).abs() + 1)
    events.push(match step.verb {
      :read => Event { micros, address, action: :read(size) }
      :write => Event { micros, address, action: :write(copy sample_bytes(step.seed, size)) }
      :release => Event { micros, address: start, action: :release(end - start) }
    })
  }

  events
}

pub fn trace_of(steps: [Step]) -> Text {
  lines = events_of(steps).map(event => match event.action {
    :read(size) => "{event.micros} read {event.address} {size}\n"
    :write(bytes) => "{event.micros} write {event.address} {codec.hex(bytes)}\n"
    :release(size) => "{event.micros} release {event.address} {size}\n"
  })

  lines.join("")
}

// Returns how many of the starts read or write each page before they release it.
pub fn count_needs(starts: [List<Step>]) -> List<Int> {
  List.filled_by(model_pages, page => starts.count(steps => {
    first = steps.first_where(step => step.page <= page < step.end_page())
    first is some(step) and step.verb is not :release
  }))
}

// Returns the batch's pages, in address order.
pub fn choose(needed_by: [Int], room: Size, min_starts: Int) -> List<Int> {
  var ranked = List.filled_by(model_pages, page => page)
  ranked.retain(page => needed_by[page] >= min_starts)
  ranked.sort_by(page => (-needed_by[page], page))
  ranked.first_items(room).sorted()
}

// Returns the pages of each gap to fill, by picking the best one that still fits until none does.
pub fn choose_gaps(needed_by: [Int], chosen: [Int], largest: Size, room: Size) -> List<List<Int>> {
  var filled = List<List<Int>>()
  loop {
    spare = room - chosen.size - filled.sum(gap => gap.size)
    var best = List<Int>(), best_needs = (-1, -1)
    for i in 1..chosen.size {
      gap = List
        .filled_by(model_pages, page => page)
        .filter(page => chosen[i - 1] < page < chosen[i])
      if gap.is_empty() or gap.size > largest or gap.size > spare or filled.has(gap) { continue }
      counts = gap.map(page => needed_by[page]).sorted()
      needs = (counts[gap.size - 1], counts[0])
      if needs > best_needs { (best, best_needs) = (gap, needs) }
    }

    if best.is_empty() { return filled }
    filled.push(best)
  }
}

// Returns the size of each gap of at most `largest` pages that a batch of these pages has.
pub fn small_gap_sizes(chosen: [Int], largest: Size) -> List<Int> {
  chosen.filter_map(page => {
    next = try chosen.filter(other => other > page).min()
    if 1 <= next - page - 1 <= largest { next - page - 1 } else { none }
  })
}

// Returns the times at which the starts first need a page, for those that do.
fn need_times(starts: [List<Step>], page: Int) -> List<Int> {
  starts.filter_map(steps => {
    at = try steps.find_where(step => step.page <= page < step.end_page())
    if steps[at].verb is :release { none } else { steps[..at + 1].sum(step => step.pause) }
  })
}

// Returns the warm list, by picking the best page that's left until there's no more room.
pub fn choose_warm(starts: [List<Step>], in_batch: [Bool], room: Size) -> List<Int> {
  var warm = List<Int>()
  while warm.size < room {
    var best: Int? = none, most_starts = 0, soonest = 0
    for page in 0..model_pages {
      if in_batch[page] or warm.has(page) { continue }
      times = need_times(starts, page)
      time = times.min() else continue
      if times.size > most_starts or (times.size == most_starts and time < soonest) {
        (best, most_starts, soonest) = (page, times.size, time)
      }
    }

    warm.push(best else break)
  }

  warm
}

// What a process ends up with, and all that it reads, if everything has been loaded first.
pub data Flat { memory: List<u8>, seen: List<u8> }

pub fn run_flat(events: [Event]) -> Flat {
  var memory = sample_snapshot(model_pages), seen = List<u8>()
  for event in events {
    match event.action {
      :read(size) => seen.extend(memory[event.address..][..size])
      :write(bytes) => memory[event.address..event.address + bytes.size].copy_from(bytes)
      :release(size) => memory[event.address..event.address + size].fill(0)
    }
  }

  Flat { memory, seen }
}

// The times are in microseconds. A read takes 10 of them, and one more for each page.
pub data Timeline {
  resumed_at: Int,
  answered_at: Int = 0,
  last_read_ends_at: Int,
  waits: List<Int> = [],  // One for each fault.
  dropped_pages: Int = 0,
  pages_read_ahead: List<Int> = [],

  // The first slot and the length of each. What a fault reads ahead is listed after its own page.
  reads: List<(Int, Int)> = [],
}

// A plain version of the storage, which moves a microsecond at a time and keeps a real queue.
data Storage {
  order: List<Int>,  // The pages, as the image has them.
  queue: List<Int>,
  background_pages: Int,
  read_ahead_limit: Int,
  settled: Set<Int>,  // The pages that have arrived or been released.
  reading: List<Int> = [],
  then_reading: List<Int> = [],  // The rest of a fault's read, which pays no latency.
  micros_left: Int = 0,
  clock: Int,
  timeline: Timeline,
}

fn Storage.slot_of(self, page: Int) -> Int {
  @order.find(page) else panic("every page is in the image")
}

fn Storage.begin(edit self, take pages: List<Int>, latency: Int = 10) {
  @timeline.reads.push((@slot_of(pages[0]), pages.size))
  @micros_left = latency + pages.size
  @reading = pages
}

fn Storage.tick(edit self, fault: Int?) {
  if @reading.is_empty() {
    while @queue.first() is some(page) and @settled.has(page) { _ = @queue.remove(0) }
    if fault is some(page) {
      @begin([page])
      for next in @order[@slot_of(page) + 1..].first_items(@read_ahead_limit) {
        if @settled.has(next) { break }
        @then_reading.push(next)
        @timeline.pages_read_ahead.push(next)
      }
    } else if not @queue.is_empty() {
      @begin(copy @queue.first_items(@background_pages))
      @queue.remove_range(0, @reading.size)
    }
  }

  @clock += 1
  @micros_left -= 1
  if @micros_left == 0 {
    @timeline.last_read_ends_at = @clock
    @timeline.dropped_pages += @reading.count(page => @settled.has(page))
    @settled.extend(replace(edit @reading, []))
    if not @then_reading.is_empty() { @begin(replace(edit @then_reading, []), latency: 0) }
  }
}

// Returns how many of the pages that were read ahead this start needed.
pub fn Timeline.needed_ahead(self, steps: [Step]) -> Int {
  needed_by = count_needs([copy steps])
  @pages_read_ahead.count(page => needed_by[page] > 0)
}

// Returns the pages as an image stores them.
pub fn stored_order(in_batch: [Bool], warm: [Int]) -> List<Int> {
  all_pages = List.filled_by(model_pages, page => page)
  all_pages.filter(page => in_batch[page])
    + warm
    + all_pages.filter(page => not in_batch[page] and not warm.has(page))
}

// The image's header and tables take one page.
pub fn run_timed(
  in_batch: [Bool],
  warm: [Int],
  background_pages: Int,
  read_ahead_limit: Int,
  steps: [Step],
) -> Timeline {
  batch = stored_order(in_batch, warm).filter(page => in_batch[page])
  queue = stored_order(in_batch, warm).filter(page => not in_batch[page])
  clock = 11 + batch.size
  var storage = Storage {
    order: batch + queue,
    queue,
    background_pages,
    read_ahead_limit,
    settled: Set.of(batch),
    clock,
    timeline: Timeline { resumed_at: clock, last_read_ends_at: clock },
  }

  if not batch.is_empty() { storage.timeline.reads.push((0, batch.size)) }
  for step in steps {
    for _ in 0..step.pause { storage.tick(none) }
    for page in step.page..step.end_page() {
      if step.verb is :release { storage.settled.add(page) }
      began = storage.clock
      while not storage.settled.has(page) { storage.tick(page) }
      if storage.clock > began { storage.timeline.waits.push(storage.clock - began) }
    }
  }

  storage.timeline.answered_at = storage.clock
  while not storage.queue.is_empty() or not storage.reading.is_empty() { storage.tick(none) }
  storage.timeline
}
