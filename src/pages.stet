// The units that every other module counts in.

pub const page_size = 4096

// Pages are numbered in 32 bits, which is enough for a snapshot of just under 16 TiB.
pub type PageCount = Int where 0 <= it < 1 << 32
