// Where each page lies in an image. A slot is a page's position there: the opening batch has the
// first slots, the warm list has the next, and the other pages have the rest. The list keeps its
// own order, and the other two parts are in address order.

import ./batch { batch_size_of }
import ./pages { PageCount, is_same_page, page_size }
import ./plan { Plan }

pub type Layout {
  pub readonly batch_size: Size,
  pub readonly page_in: List<u32>,  // By slot.
  pub readonly slot_of: List<u32>,  // By page.
} where batch_size <= page_in.size and page_in.size == slot_of.size and page_in.size < 1 << 32
  // Every page has a slot, and that slot leads back to it.
  claim every page, slot in @slot_of { slot < @page_in.size and @page_in[slot] == page }
  // Every slot holds a page, so no slot is another's copy.
  claim every slot, page in @page_in { page < @slot_of.size and @slot_of[page] == slot }

// For each page, whether it's in neither the batch nor the list.
spec fn other_pages(plan: Plan) -> [Bool] {
  range_list(0, plan.page_count()).map(page => {
    not plan.in_batch[page] and plan.warm.all(listed => listed != page)
  })
}

// A page's slot comes after those of the pages before it in its own part of the image.
pub spec fn slot_for(plan: Plan, page: Int) -> Int {
  require 0 <= page < plan.page_count()

  if plan.in_batch[page] { return batch_size_of(plan.in_batch[..page]) }
  batch_size = batch_size_of(plan.in_batch)
  if plan.warm.find_where(listed => listed == page) is some(rank) { return batch_size + rank }
  batch_size + plan.warm.size + other_pages(plan)[..page].count(is_other => is_other)
}

// Whether this is the layout of an image with that plan.
pub spec fn Layout.is_for(self, plan: Plan) -> Bool {
  @slot_of.size == plan.page_count() and every page, slot in @slot_of {
    slot == slot_for(plan, page) and (slot < @batch_size) == plan.in_batch[page]
  }
}

// Whether `bytes` has the snapshot's pages for the slots from `first` on.
pub spec fn Layout.has_pages_of(self, snapshot: [u8], first: Size, bytes: [u8]) -> Bool {
  every i in 0..min(bytes.size / page_size, @page_in.size - first) {
    is_same_page(bytes, i, snapshot, @page_in[first + i])
  }
}

pub fn Layout.new(plan: Plan) -> Layout {
  require plan.page_count() < 1 << 32
  claim result.is_for(plan)

  var is_other = plan.in_batch.map(is_chosen => not is_chosen)
  for page in plan.warm { is_other[page] = false }
  prove is_other == other_pages(plan)

  chosen = marked_pages(plan.in_batch)
  batch_size = chosen.size
  page_in = chosen + plan.warm + marked_pages(is_other)
  prove every slot, page in page_in { page < plan.page_count() and slot_for(plan, page) == slot }
  prove every page in 0..plan.page_count() {
    0 <= slot_for(plan, page) < page_in.size and page_in[slot_for(plan, page)] == page
  }

  var slot_of = List.filled(plan.page_count(), u32(0))
  for slot, page in page_in {
    invariant every done in 0..slot { slot_of[page_in[done]] == done }

    slot_of[page] = u32(slot)
  }

  Layout { batch_size, page_in, slot_of }
}

// Returns the pages that are marked, in address order.
fn marked_pages(marks: [Bool]) -> List<u32> {
  claim lists_marked(result, marks)

  var pages = List<u32>()
  for page, is_marked in marks {
    if is_marked { pages.push(u32(page)) }
  }

  pages
}

spec fn lists_marked(pages: [u32], marks: [Bool]) -> Bool {
  pages.size == marks.count(mark => mark)
    and (every i, page in pages {
      page < marks.size and marks[page] and i == marks[..page].count(mark => mark)
    })
    and every page, is_marked in marks {
      i = marks[..page].count(mark => mark)
      if is_marked { i < pages.size and pages[i] == page }
    }
}

pub fn Layout.page_count(self) -> PageCount { @page_in.size }

// Returns how many slots, from `first` on and up to `most`, hold pages that are neighbors.
pub fn Layout.run_length(self, first: Size, most: Size) -> Size {
  require first < @page_in.size, most >= 1
  claim 1 <= result <= most and first + result <= @page_in.size
  claim every slot in first..first + result { @page_in[slot] == @page_in[first] + slot - first }

  slots = @page_in[first..].first_items(most)
  var length = 1
  while length < slots.size and slots[length] == Int(slots[0]) + length { length += 1 }
  length
}
