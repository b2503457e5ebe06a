// Where each page lies in an image. A slot is a page's position there: the opening batch has the
// first slots, the warm list has the next, and the other pages have the rest. The list keeps its
// own order, and the other two parts are in address order.

import ./pages { PageCount, is_same_page, page_size }
import ./plan { Plan }

pub type Layout {
  pub readonly batch_size: Size,
  pub readonly page_in: List<u32>,  // By slot.
  pub readonly slot_of: List<u32>,  // By page.
} where batch_size <= page_in.size and page_in.size == slot_of.size and page_in.size < 1 << 32
  // Every page has a slot, and that slot leads back to it.
  claim every page, slot in @slot_of { slot < @page_in.size and @page_in[slot] == page }
  // Every slot holds a page, so no slot is another's copy.
  claim every slot, page in @page_in { page < @slot_of.size and @slot_of[page] == slot }

// For each page, whether it's in the batch or the list.
spec fn early_pages(plan: Plan) -> [Bool] {
  range_list(0, plan.page_count()).map(page => {
    plan.in_batch[page] or plan.warm.any(listed => listed == page)
  })
}

// A page's slot comes after those of the pages before it in its own part of the image.
pub spec fn slot_for(plan: Plan, page: Int) -> Int {
  require 0 <= page < plan.page_count()

  if plan.in_batch[page] { return plan.in_batch[..page].count(is_chosen => is_chosen) }
  batch_size = plan.in_batch.count(is_chosen => is_chosen)
  if plan.warm.find_where(listed => listed == page) is some(rank) { return batch_size + rank }
  batch_size + plan.warm.size + early_pages(plan)[..page].count(is_early => not is_early)
}

// Whether this is the layout of an image with that plan.
pub spec fn Layout.is_for(self, plan: Plan) -> Bool {
  @slot_of.size == plan.page_count() and every page, slot in @slot_of {
    slot == slot_for(plan, page) and (slot < @batch_size) == plan.in_batch[page]
  }
}

// Whether `bytes` has the snapshot's pages for the slots from `first` on.
pub spec fn Layout.has_pages_of(self, snapshot: [u8], first: Size, bytes: [u8]) -> Bool {
  every i in 0..min(bytes.size / page_size, @page_in.size - first) {
    is_same_page(bytes, i, snapshot, @page_in[first + i])
  }
}

pub fn Layout.new(plan: Plan) -> Layout {
  require plan.page_count() < 1 << 32
  claim result.is_for(plan)

  var is_early = copy plan.in_batch
  for page in plan.warm { is_early[page] = true }

  var page_in = List<u32>()
  page_in.reserve(plan.page_count())
  push_pages(plan.in_batch, true, edit page_in)
  batch_size = page_in.size
  page_in.extend(plan.warm)
  push_pages(is_early, false, edit page_in)

  var slot_of = List.filled(plan.page_count(), u32(0))
  for slot, page in page_in { slot_of[page] = u32(slot) }
  Layout { batch_size, page_in, slot_of }
}

// Adds the pages that have this mark, in address order.
fn push_pages(marks: [Bool], wanted: Bool, edit pages: List<u32>) {
  for page, mark in marks {
    if mark == wanted { pages.push(u32(page)) }
  }
}

pub fn Layout.page_count(self) -> PageCount { @page_in.size }

// Returns how many slots, from `first` on and up to `most`, hold pages that are neighbors.
pub fn Layout.run_length(self, first: Size, most: Size) -> Size {
  require first < @page_in.size, most >= 1
  claim 1 <= result <= most and first + result <= @page_in.size
  claim every slot in first..first + result { @page_in[slot] == @page_in[first] + slot - first }

  slots = @page_in[first..].first_items(most)
  var length = 1
  while length < slots.size and slots[length] == Int(slots[0]) + length { length += 1 }
  length
}
