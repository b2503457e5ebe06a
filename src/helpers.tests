import ./pages { page_size }

// Returns a snapshot whose pages all differ, and have no zeros in them.
pub fn sample_snapshot(page_count: Size) -> List<u8> {
  var snapshot = List<u8>()
  for page in 0..page_count {
    snapshot.extend([u8(1 + page / 255), u8(1 + page % 255)])
    snapshot.grow_by(page_size - 2, u8(1 + page * 7 % 255))
  }

  snapshot
}
