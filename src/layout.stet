// Where each page lies in an image. A slot is a page's position there: the opening batch has the
// first slots and the other pages have the rest, and both parts are in address order.

import ./pages { PageCount }

pub type Layout {
  pub readonly batch_size: Size,
  pub readonly page_in: List<u32>,  // By slot.
  pub readonly slot_of: List<u32>,  // By page.
} where batch_size <= page_in.size and page_in.size == slot_of.size and page_in.size < 1 << 32

pub fn Layout.new(in_batch: [Bool]) -> Layout {
  require in_batch.size < 1 << 32

  var page_in = List<u32>(), slot_of = List.filled(in_batch.size, u32(0))
  for page, is_chosen in in_batch {
    if is_chosen { page_in.push(u32(page)) }
  }

  batch_size = page_in.size
  for page, is_chosen in in_batch {
    if not is_chosen { page_in.push(u32(page)) }
  }

  for slot, page in page_in { slot_of[page] = u32(slot) }
  Layout { batch_size, page_in, slot_of }
}

pub fn Layout.page_count(self) -> PageCount { @page_in.size }

// Returns how many slots, from `first` on and up to `most`, hold pages that are neighbors.
pub fn Layout.run_length(self, first: Size, most: Size) -> Size {
  require first < @page_in.size, most >= 1

  slots = @page_in[first..].first_items(most)
  var length = 1
  while length < slots.size and slots[length] == Int(slots[0]) + length { length += 1 }
  length
}
