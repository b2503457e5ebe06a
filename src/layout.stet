// Where each page lies in an image. A slot is a page's position there: the opening batch has the
// first slots and the other pages have the rest, and both parts are in address order.

import ./pages { PageCount, is_same_page, page_size }

pub type Layout {
  pub readonly batch_size: Size,
  pub readonly page_in: List<u32>,  // By slot.
  pub readonly slot_of: List<u32>,  // By page.
} where batch_size <= page_in.size and page_in.size == slot_of.size and page_in.size < 1 << 32
  // Every page has a slot, and that slot leads back to it.
  claim every page, slot in @slot_of { slot < @page_in.size and @page_in[slot] == page }
  // Every slot holds a page, so no slot is another's copy.
  claim every slot, page in @page_in { page < @slot_of.size and @slot_of[page] == slot }

// A page's slot comes after those of the lower pages in its own part of the image.
pub spec fn slot_for(in_batch: [Bool], page: Int) -> Int {
  require 0 <= page < in_batch.size

  chosen_below = in_batch[..page].count(is_chosen => is_chosen)
  batch_size = in_batch.count(is_chosen => is_chosen)
  if in_batch[page] { chosen_below } else { batch_size + page - chosen_below }
}

// Whether this is the layout of an image with that batch.
pub spec fn Layout.is_for(self, in_batch: [Bool]) -> Bool {
  @slot_of.size == in_batch.size and every page, slot in @slot_of {
    slot == slot_for(in_batch, page) and (slot < @batch_size) == in_batch[page]
  }
}

// Whether `bytes` has the snapshot's pages for the slots from `first` on.
pub spec fn Layout.has_pages_of(self, snapshot: [u8], first: Size, bytes: [u8]) -> Bool {
  every i in 0..min(bytes.size / page_size, @page_in.size - first) {
    is_same_page(bytes, i, snapshot, @page_in[first + i])
  }
}

pub fn Layout.new(in_batch: [Bool]) -> Layout {
  require in_batch.size < 1 << 32
  claim result.is_for(in_batch)

  batch_size = in_batch.count(is_chosen => is_chosen)
  var page_in = List.filled(in_batch.size, u32(0)), slot_of = List<u32>()
  var chosen = 0, others = 0
  for page, is_chosen in in_batch {
    invariant slot_of.size == page and page_in.size == in_batch.size
    invariant chosen == in_batch[..page].count(is_in => is_in) and others == page - chosen
    invariant every done, at in slot_of {
      (if in_batch[done] { at < chosen } else { batch_size <= at < batch_size + others })
        and page_in[at] == done
        and at == slot_for(in_batch, done)
    }

    invariant every at, done in page_in {
      if at < chosen or batch_size <= at < batch_size + others {
        done < page and slot_of[done] == at
      }
    }

    slot = if is_chosen { chosen } else { batch_size + others }
    if is_chosen { chosen += 1 } else { others += 1 }
    page_in[slot] = u32(page)
    slot_of.push(u32(slot))
  }

  Layout { batch_size, page_in, slot_of }
}

pub fn Layout.page_count(self) -> PageCount { @page_in.size }

// Returns how many slots, from `first` on and up to `most`, hold pages that are neighbors.
pub fn Layout.run_length(self, first: Size, most: Size) -> Size {
  require first < @page_in.size, most >= 1
  claim 1 <= result <= most and first + result <= @page_in.size
  claim every slot in first..first + result { @page_in[slot] == @page_in[first] + slot - first }

  slots = @page_in[first..].first_items(most)
  var length = 1
  while length < slots.size and slots[length] == Int(slots[0]) + length { length += 1 }
  length
}
