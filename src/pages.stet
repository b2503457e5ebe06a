// The units that every other module counts in.

pub const page_size = 4096

// Pages are numbered in 32 bits, which is enough for a snapshot of just under 16 TiB.
pub type PageCount = Int where 0 <= it < 1 << 32

// Whether a page of one run of bytes is a copy of a page of another.
pub spec fn is_same_page(one: [u8], one_page: Int, other: [u8], other_page: Int) -> Bool {
  0 <= one_page < one.size / page_size
    and 0 <= other_page < other.size / page_size
    and one[one_page * page_size..(one_page + 1) * page_size]
      == other[other_page * page_size..(other_page + 1) * page_size]
}
