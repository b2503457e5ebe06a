// Replays a start against an image, on a simulated clock.
//
// The storage does one read at a time. First it reads the opening batch, and the process resumes.
// After that, it serves a fault if there is one, and otherwise works through the rest of the image.
// A fault's read may go on past its page. The process doesn't wait for that part, but the storage
// is busy until it ends.
//
// Each method takes `fetch`, which fills a buffer with the pages in the slots from a given one on.

import crc
import ./flat
import ./layout { Layout }
import ./memory { Memory, alters_only_missing }
import ./pages { page_size }
import ./storage { Nanos, Speed, from_micros }
import ./trace { Event }

// A long read is copied this many pages at a time, so that it doesn't need a buffer as long.
const buffer_pages = 64

pub type ReadPages = Size where it >= 1

// A read, or a part of one, that brings the slots from `first` up to `end` all at once.
data Read { first: Size, end: Size, began_at: Nanos, done_at: Nanos }

// Whether a read lasts as long as a read of its slots and this many more.
spec fn Read.takes(self, more: Int, speed: Speed) -> Bool {
  @done_at == @began_at + speed.time_to_read(Size.of((@end - @first + more) * page_size) else 0)
}

pub data Stats {
  batch_wait: Nanos = 0,
  fault_wait: Nanos = 0,
  longest_fault: Nanos = 0,
  faults: Int = 0,
  pages_read_ahead: Int = 0,  // The extra pages that faults' reads fetched.
  needed_ahead: Int = 0,  // Those of them that the process used before releasing them.
  dropped_pages: Int = 0,  // These arrived when the process already had them, or had released them.
  read_checksum: u32 = 0,  // The CRC-32C of all the bytes that the process has read.
}

pub type Restore {
  layout: Layout,
  speed: Speed,
  background_pages: ReadPages,
  pub readonly read_ahead_limit: Size,  // The most pages that a fault fetches after its own.
  pub readonly memory: Memory,
  untouched_ahead: List<Bool>,  // By page: whether it was read ahead, and no event has touched it.
  pub readonly now: Nanos = 0,
  pub readonly idle_since: Nanos = 0,  // When the storage last finished a read.
  in_progress: Read? = none,
  queued_from: Size = 0,  // The background queue is the missing pages from this slot on.
  buffer: List<u8> = List.filled(buffer_pages * page_size, u8(0)),
  pub readonly stats: Stats = Stats {},
}
  claim @memory.pages.size == @layout.page_in.size
  // No missing page is ever left off the queue.
  claim @queued_from <= @layout.page_in.size and @has_slots(0, @queued_from)
  // No read is in progress that began at this very moment, so a fault now would win the tie.
  claim if @in_progress is some(read) { read.began_at < @now }
  // It takes as long as its slots do, or one page longer if it's the rest of a fault's read.
  claim if @in_progress is some(read) { read.takes(0, @speed) or read.takes(1, @speed) }
  // A read that has ended has been delivered, so no fault is counted for a page that has arrived.
  claim if @in_progress is some(read) { @now < read.done_at }
  claim every method { @layout == old @layout and @speed == old @speed }

// Replays a whole start, whose events come from `each_event`, and then loads the rest of the image.
// It's inline so that a caller's proofs see these steps. They take minutes otherwise.
pub inline fn run<E>(
  take layout: Layout,
  head_size: Size,
  speed: Speed,
  background_pages: ReadPages,
  read_ahead_limit: Size,
  fetch: fn(Size, edit [u8]) fails E,
  each_event: fn(fn(Event) fails E) fails E,
) -> Restore {
  var restore = Restore(layout, head_size, speed, background_pages, read_ahead_limit, fetch)
  each_event(event => restore.apply(event, fetch))
  restore.finish(fetch)
  restore
}

// Reads the opening batch, along with the `head_size` bytes of header and table in front of it.
pub fn Restore.new<E>(
  take layout: Layout,
  head_size: Size,
  speed: Speed,
  background_pages: ReadPages,
  read_ahead_limit: Size,
  fetch: fn(Size, edit [u8]) fails E,
) -> Restore {
  // The process resumes with the whole batch, having waited for one read of it and no more.
  claim if succeeds {
    result.layout == layout and every page, slot in layout.slot_of {
      (result.memory.pages[page] is :present(_)) == (slot < layout.batch_size)
    }
  }

  claim if succeeds {
    result.now == speed.time_to_read(head_size + layout.batch_size * page_size)
      and result.stats.batch_wait == result.now
  }

  claim every snapshot: List<u8> {
    if succeeds and has_served(layout, snapshot) { result.memory.flat(snapshot) == snapshot }
  }

  memory = Memory(layout.page_count())
  untouched_ahead = List.filled(layout.page_count(), false)
  end = layout.batch_size
  var restore = Restore {
    layout,
    speed,
    background_pages,
    read_ahead_limit,
    memory,
    untouched_ahead,
  }

  done_at = speed.time_to_read(head_size + end * page_size)
  restore.deliver(Read { first: 0, end, began_at: 0, done_at }, fetch)
  restore.now = done_at
  restore.stats.batch_wait = done_at
  restore
}

// Runs the process up to an event, and through it. Events have to come in order.
pub fn Restore.apply<E>(edit self, event: Event, fetch: fn(Size, edit [u8]) fails E) {
  // Whatever arrives meanwhile, a page that isn't missing only changes if the event changes it.
  claim @memory.pages.size == old @memory.pages.size
  claim every page, was in old @memory.pages {
    was is :missing or changes(event, page) or @memory.pages[page] == was
  }

  // No background read begins once the event is due, until the last of its faults has been served.
  claim before Restore.next_background_read(restore) {
    restore.idle_since < event.micros * 1000 + old (@stats.batch_wait + @stats.fault_wait)
  }

  // The process changes and reads just the bytes that it would if everything had been loaded first.
  claim every snapshot: List<u8> {
    if succeeds and has_served(@layout, snapshot) and event.fits(@layout.page_in.size) {
      @has_done(event, 0, snapshot.size, old self, snapshot)
    }
  }

  @run_until(from_micros(event.micros) + @stats.batch_wait + @stats.fault_wait, fetch)
  for page in event.first_page()..event.end_page() {
    invariant every snapshot: List<u8> {
      if has_served(@layout, snapshot) and event.fits(@layout.page_in.size) {
        @has_done(event, 0, page * page_size, old self, snapshot)
      }
    }

    if event.action is not :release(_) and @memory.is_missing(page) { @fault(page, fetch) }
    @touch(page, event)
  }
}

// Whether the memory and the checksum have come from `was` as a flat memory's would, by the part of
// an event that's from `from` up to `to`.
spec fn Restore.has_done(
  self,
  event: Event,
  from: Int,
  to: Int,
  was: Restore,
  snapshot: [u8],
) -> Bool {
  bytes = was.memory.flat(snapshot)
  flat.is_applied(event, from, to, bytes, @memory.flat(snapshot))
    and @stats.read_checksum == flat.checksum_after(event, from, to, bytes, was.stats.read_checksum)
}

spec fn changes(event: Event, page: Int) -> Bool {
  event.action is not :read(_)
    and event.address < (page + 1) * page_size
    and page * page_size < event.end_address()
}

// Does the part of an event that falls in one page.
fn Restore.touch(edit self, page: Size, event: Event) {
  claim every snapshot: List<u8> {
    if event.fits(@layout.page_in.size) and event.touches(page) {
      @has_done(event, page * page_size, (page + 1) * page_size, old self, snapshot)
    }
  }

  if @untouched_ahead[page] {
    @untouched_ahead[page] = false
    if event.action is not :release(_) { @stats.needed_ahead += 1 }
  }

  page_start = page * page_size
  from = max(event.address, page_start)
  to = min(event.end_address(), page_start + page_size)
  match event.action {
    :read(_) => {
      seen = @memory.read(page)[from - page_start..to - page_start]
      @stats.read_checksum = crc.crc32c(@stats.read_checksum, seen)
    }
    :write(bytes) => {
      @memory.write(page, from - page_start, bytes[from - event.address..to - event.address])
    }
    :release(_) => @memory.release(page)
  }
}

// Stops the process until a missing page has arrived. The read in progress can't be interrupted,
// and may bring the page. If it doesn't, the page is read next.
fn Restore.fault<E>(edit self, page: Size, fetch: fn(Size, edit [u8]) fails E) {
  // Nothing is taken off the background queue, and only a read that began earlier goes first.
  claim @queued_from == old @queued_from
  claim before Restore.deliver(restore, read, _) {
    (read == old @in_progress and read.began_at < old @now)
      or (read.first == old @layout.slot_of[page] and read.end == read.first + 1)
      or (read.first == old @layout.slot_of[page] + 1
        and restore.has_slots(read.first - 1, read.first))
  }

  // However long the queue or the read-ahead is, the process gets its page within one more read of
  // a single page.
  claim if succeeds {
    not @memory.is_missing(page)
      and @now <= old (@in_progress?.done_at else @now) + @speed.time_to_read(page_size)
  }

  claim alters_only_missing(old @memory.pages, @memory.pages)
  claim if succeeds { keeps_bytes(old @memory, @memory, @layout) }

  var ready_at = @now
  if @in_progress.take() is some(read) {
    @deliver(read, fetch)
    ready_at = read.done_at
  }

  if @memory.is_missing(page) {
    slot = Int(@layout.slot_of[page])
    began_at = ready_at
    ready_at += @speed.time_to_read(page_size)
    ahead = @read_ahead(slot, began_at)
    @deliver(Read { first: slot, end: slot + 1, began_at, done_at: ready_at }, fetch)
    if ahead is some(rest) {
      // On storage that's fast enough, the rest arrives in the same nanosecond.
      if rest.done_at > ready_at { @in_progress = rest } else { @deliver(rest, fetch) }
    }
  }

  wait = ready_at - @now
  @stats.faults += 1
  @stats.fault_wait += wait
  @stats.longest_fault = max(@stats.longest_fault, wait)
  @now = ready_at
}

// Counts and returns what a fault's read fetches after its own slot, if anything.
fn Restore.read_ahead(edit self, slot: Size, began_at: Nanos) -> Read? {
  // It takes only missing pages, and stops at its limit, the image's end or a page that isn't one.
  claim match result {
    some(rest) => rest.first == slot + 1 and @is_whole_read_ahead(slot, rest.end)
    none => @is_whole_read_ahead(slot, slot + 1)
  }

  first = slot + 1
  limit = min(first + @read_ahead_limit, @layout.page_count())
  var end = first
  while end < limit and @memory.is_missing(@layout.page_in[end]) {
    @untouched_ahead[@layout.page_in[end]] = true
    end += 1
  }

  if end == first { return none }
  @stats.pages_read_ahead += end - first
  Read { first, end, began_at, done_at: began_at + @speed.time_to_read((end - slot) * page_size) }
}

// Whether a fault's read, which begins at `slot`, should stop at `end`.
spec fn Restore.is_whole_read_ahead(self, slot: Int, end: Int) -> Bool {
  extra = end - slot - 1
  extra <= @read_ahead_limit and every other, page in @layout.page_in {
    is_missing = page < @memory.pages.size and @memory.pages[page] is :missing
    if slot < other < end {
      is_missing
    } else if other == end {
      extra == @read_ahead_limit or not is_missing
    } else {
      true
    }
  }
}

// Lets the background reads go on while the process runs. None begins at `time` itself, because a
// fault at that very moment goes first.
fn Restore.run_until<E>(edit self, time: Nanos, fetch: fn(Size, edit [u8]) fails E) {
  require time >= @now
  claim alters_only_missing(old @memory.pages, @memory.pages)
  claim if succeeds { keeps_bytes(old @memory, @memory, @layout) }

  @now = time
  loop {
    if @in_progress is none and @idle_since < time { @in_progress = @next_background_read() }
    read = @in_progress else break
    if read.done_at > time { break }
    @in_progress = none
    @deliver(read, fetch)
  }
}

// Loads what's still missing once the process has answered. This doesn't move `now`.
pub fn Restore.finish<E>(edit self, fetch: fn(Size, edit [u8]) fails E) {
  claim if succeeds {
    every page in @memory.pages { page is not :missing }
  }

  claim alters_only_missing(old @memory.pages, @memory.pages)
  claim if succeeds { keeps_bytes(old @memory, @memory, @layout) }

  if @in_progress.take() is some(read) { @deliver(read, fetch) }
  while @next_background_read() is some(read) { @deliver(read, fetch) }
}

// Returns the read at the front of the background queue. It begins at a missing page, but may span
// others that aren't missing, since splitting it would pay the latency twice.
fn Restore.next_background_read(edit self) -> Read? {
  claim match result {
    some(read) => read.began_at == @idle_since and read.takes(0, @speed)
    none => @queued_from == @layout.page_in.size
  }

  slot_count = @layout.page_count()
  while @queued_from < slot_count and not @memory.is_missing(@layout.page_in[@queued_from]) {
    @queued_from += 1
  }

  first = @queued_from
  if first == slot_count { return none }
  end = min(first + @background_pages, slot_count)
  done_at = @idle_since + @speed.time_to_read((end - first) * page_size)
  Read { first, end, began_at: @idle_since, done_at }
}

// Hands the pages of a finished read to the memory, each at its own address.
fn Restore.deliver<E>(edit self, read: Read, fetch: fn(Size, edit [u8]) fails E) {
  claim if succeeds { @has_slots(read.first, read.end) }
  claim every page, slot in @layout.slot_of {
    @memory.pages[page] == old @memory.pages[page]
      or (read.first <= slot < read.end and @memory.pages[page] is :present(_))
  }

  claim alters_only_missing(old @memory.pages, @memory.pages)
  claim if succeeds { keeps_bytes(old @memory, @memory, @layout) }

  for first in read.first..read.end by buffer_pages {
    // Without these invariants, the proof takes a long search.
    invariant keeps_bytes(old @memory, @memory, @layout)

    count = min(buffer_pages, read.end - first)
    read_slots(first, edit @buffer[..count * page_size], fetch)
    for i in 0..count {
      // Installing a page changes no byte that the process could see.
      invariant keeps_bytes(old @memory, @memory, @layout)

      // That's because the buffer holds these slots' own pages.
      invariant every snapshot: List<u8> {
        if has_served(@layout, snapshot) {
          @layout.has_pages_of(snapshot, first, @buffer[..count * page_size])
        }
      }

      saved = @buffer[i * page_size..(i + 1) * page_size]
      if not @memory.install(@layout.page_in[first + i], saved) { @stats.dropped_pages += 1 }
    }
  }

  @idle_since = read.done_at
}

// Every call of `fetch` goes through here, so that claims can speak of what it gave.
fn read_slots<E>(first: Size, edit into: [u8], fetch: fn(Size, edit [u8]) fails E) {
  fetch(first, edit into)
}

// Whether, in each read so far, every slot held the page of this snapshot that the layout gives it.
spec fn has_served(layout: Layout, snapshot: [u8]) -> Bool {
  snapshot.size == layout.page_in.size * page_size
    and every read_slots(first, into, _) returned _ { layout.has_pages_of(snapshot, first, into) }
}

// Whether each page that has arrived got the bytes that the snapshot has at its address.
spec fn keeps_bytes(was: Memory, now: Memory, layout: Layout) -> Bool {
  every snapshot: List<u8> {
    if has_served(layout, snapshot) { now.flat(snapshot) == was.flat(snapshot) }
  }
}

// Whether no page in the slots from `first` up to `end` is missing.
spec fn Restore.has_slots(self, first: Int, end: Int) -> Bool {
  every slot, page in @layout.page_in {
    if first <= slot < end {
      page < @memory.pages.size and @memory.pages[page] is not :missing
    }
  }
}
