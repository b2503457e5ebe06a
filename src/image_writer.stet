// Repacks a snapshot as an image. image_format.stet says what's in one.

import io
import ./checksums
import ./image_format { encode_head, format_for, is_image_of }
import ./inputs { read_fully }
import ./layout { Layout }
import ./pages { is_same_page, page_size }
import ./plan { Plan }
import ./snapshots { begins_as_image, is_marked }

const copy_buffer_pages = 256

// Passes the image to `add`, a piece at a time. The result is all of those pieces, for proofs.
pub fn write(snapshot: io.File, plan: Plan, add: fn([u8]) fails io.Error) -> ProofOnly<List<u8>> {
  claim never uses files except [files.read, add]
  claim every contents: List<u8> {
    if succeeds and io.holds(snapshot.name, contents) {
      is_image_of(result, format_for(plan), contents, plan) and not is_marked(contents)
    }
  }

  // The snapshot was checked before the traces were read, which may have been a while ago.
  if snapshot.size() != plan.page_count() * page_size or begins_as_image(snapshot) {
    fail snapshot.error(:changed)
  }

  var written: ProofOnly<List<u8>> = proof_only([])
  put(encode_head(plan), edit written, add)
  spec head = written
  layout = Layout(plan)
  var buffer = List.filled(copy_buffer_pages * page_size, u8(0))
  var by_page = List.filled(plan.page_count(), u64(0))
  var first = 0
  while first < layout.page_count() {
    invariant 0 <= first <= plan.page_count() and buffer.size == copy_buffer_pages * page_size
    invariant by_page.size == plan.page_count()
    invariant written.size == head.size + first * page_size and written[..head.size] == head
    invariant every contents: List<u8> {
      if io.holds(snapshot.name, contents) {
        contents.size == plan.page_count() * page_size and every slot in 0..first {
          is_same_page(written[head.size..], slot, contents, layout.page_in[slot])
            and checksums.is_for_page(by_page[layout.page_in[slot]], contents, layout.page_in[slot])
        }
      }
    }

    count = min(copy_buffer_pages, layout.page_count() - first)
    gather(snapshot, layout, first, edit buffer[..count * page_size])
    note_checksums(layout, first, buffer[..count * page_size], edit by_page)
    put(buffer[..count * page_size], edit written, add)
    first += count
  }

  put(checksums.encode(by_page), edit written, add)
  written
}

// Takes the pages for the slots from `first` on, and puts each one's checksum at its address.
fn note_checksums(layout: Layout, first: Size, bytes: [u8], edit by_page: [u64]) {
  require first + bytes.size / page_size <= layout.page_in.size, by_page.size == layout.page_in.size
  claim every slot, page in layout.page_in {
    if first <= slot < first + bytes.size / page_size {
      checksums.is_for_page(by_page[page], bytes, slot - first)
    } else {
      by_page[page] == old by_page[page]
    }
  }

  for i in 0..bytes.size / page_size {
    by_page[layout.page_in[first + i]] =
      checksums.of_page(bytes[i * page_size..(i + 1) * page_size])
  }
}

// Every piece has to go through here, so that what's proved of `written` is true of the file.
fn put(piece: [u8], edit written: ProofOnly<List<u8>>, add: fn([u8]) fails io.Error) {
  add(piece)
  written = proof_only(written + piece)
}

// Fills `into` with the pages for the slots from `first` on, with one read for each run of
// neighbors.
fn gather(snapshot: io.File, layout: Layout, first: Size, edit into: [u8]) {
  claim every contents: List<u8> {
    if succeeds and io.holds(snapshot.name, contents) {
      every i in 0..into.size / page_size {
        first + i < layout.page_in.size
          and is_same_page(into, i, contents, layout.page_in[first + i])
      }
    }
  }

  count = into.size / page_size
  var done = 0
  while done < count {
    invariant every contents: List<u8> {
      if io.holds(snapshot.name, contents) {
        every i in 0..done { is_same_page(into, i, contents, layout.page_in[first + i]) }
      }
    }

    length = layout.run_length(first + done, count - done)
    address = Int(layout.page_in[first + done]) * page_size
    read_fully(snapshot, address, edit into[done * page_size..(done + length) * page_size])
    done += length
  }
}
