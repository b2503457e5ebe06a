// The memory of the process that's being restored.

import ./pages { PageCount, is_same_page, page_size }

// A missing page has no bytes that could be read by mistake. A released one reads as zeros.
pub type Page = missing | present(List<u8>) | released

const zeros = [u8(0); page_size]

pub type Memory { pub readonly pages: List<Page> }
  claim every page in @pages {
    if page is :present(bytes) { bytes.size == page_size }
  }
  // Only the process itself can alter a page that it has, or has released.
  claim every method except [write, release] { alters_only_missing(old @pages, @pages) }

// Whether every page that wasn't missing is just as it was.
pub spec fn alters_only_missing(was: [Page], now: [Page]) -> Bool {
  now.size == was.size
    and every page in 0..was.size { was[page] is :missing or now[page] == was[page] }
}

spec fn same_but_for(page: Int, was: [Page], now: [Page]) -> Bool {
  now.size == was.size and every other in 0..was.size { other == page or now[other] == was[other] }
}

// The memory as one run of bytes, as it would be if the missing pages came from this snapshot.
pub spec fn Memory.flat(self, snapshot: [u8]) -> [u8] {
  claim result.size == @pages.size * page_size

  range_list(0, @pages.size * page_size).map(address => byte_at(@pages, snapshot, address))
}

spec fn byte_at(pages: [Page], snapshot: [u8], address: Int) -> u8 {
  match pages.get(address / page_size) else :released {
    :missing => snapshot.get(address) else 0
    :present(bytes) => bytes.get(address % page_size) else 0
    :released => 0
  }
}

// Whether `now` is `was` with `data` put at an address.
pub spec fn is_overwritten(now: [u8], was: [u8], address: Int, data: [u8]) -> Bool {
  now.size == was.size and every at in 0..now.size {
    now[at] == if address <= at < address + data.size { data[at - address] } else { was[at] }
  }
}

pub fn Memory.new(page_count: PageCount) -> Memory {
  claim result.pages.size == page_count and every page in result.pages { page is :missing }
  claim every snapshot: List<u8> {
    if snapshot.size == page_count * page_size { result.flat(snapshot) == snapshot }
  }

  Memory { pages: List.filled(page_count, Page.missing) }
}

pub fn Memory.is_missing(self, page: Size) -> Bool { @pages[page] is :missing }

// Takes in a page from the image, and returns false if it came too late to be wanted.
pub fn Memory.install(edit self, page: Size, saved: [u8]) -> Bool {
  require saved.size == page_size
  claim result == (old @pages[page] is :missing)
  claim if result { @pages[page] is :present(bytes) and bytes == saved }
  claim same_but_for(page, old @pages, @pages)
  claim every snapshot: List<u8> {
    if is_same_page(saved, 0, snapshot, page) { @flat(snapshot) == old @flat(snapshot) }
  }

  if not @is_missing(page) { return false }
  @pages[page] = :present(copy saved)
  true
}

pub fn Memory.read(self, page: Size) -> [u8] {
  claim every snapshot: List<u8> {
    result == @flat(snapshot)[page * page_size..(page + 1) * page_size]
  }

  match @pages[page] {
    :present(bytes) => bytes
    :released => zeros
    :missing => panic("a page is fetched before it's read")
  }
}

pub fn Memory.write(edit self, page: Size, offset: Size, data: [u8]) {
  require offset + data.size <= page_size
  claim @pages[page] is :present(bytes) and bytes[offset..offset + data.size] == data
  claim same_but_for(page, old @pages, @pages)
  claim every snapshot: List<u8> {
    is_overwritten(@flat(snapshot), old @flat(snapshot), page * page_size + offset, data)
  }

  if @pages[page] is :released { @pages[page] = :present(copy zeros[..]) }
  :present(bytes) = edit @pages[page] else panic("a page is fetched before it's written")
  bytes[offset..offset + data.size].copy_from(data)
}

pub fn Memory.release(edit self, page: Size) {
  claim @pages[page] is :released and same_but_for(page, old @pages, @pages)
  claim every snapshot: List<u8> {
    is_overwritten(
      @flat(snapshot),
      old @flat(snapshot),
      page * page_size,
      repeated_byte(0, page_size),
    )
  }

  @pages[page] = :released
}
