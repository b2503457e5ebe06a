import ./plain { Room, model_pages }

// A picture has a # for each page of the batch. Any other page is a digit, for the starts that
// needed it, or a dot for none. The sizes are in pages.
fn after_filling(picture: Str, largest: Size, budget: Size = 100) -> Text {
  in_batch = picture.bytes.map(mark => mark == '#')
  needed_by = picture.bytes.map(mark => if mark.is_digit() { u32(mark - '0') } else { 0 })
  filling = fill(in_batch, needed_by, largest * page_size, budget * page_size)
  var drawn = ""
  for page, mark in picture.bytes {
    drawn.push(if filling.in_batch[page] { '#' } else { mark })
  }

  drawn
}

test "only gaps that are small enough are filled" {
  expect after_filling(".#.#..#...#.", 0) == ".#.#..#...#."
  expect after_filling(".#.#..#...#.", 1) == ".###..#...#."
  expect after_filling(".#.#..#...#.", 2) == ".######...#."
  expect after_filling("#...#1#", 2) == "#...###"
}

test "the pages before and after the batch aren't gaps" {
  picture = each("", "...", "#", ".#.", "1##1")
  expect after_filling(picture, 9) == picture
}

test "a gap that the budget can't hold is passed over, and not filled in part" {
  expect after_filling("#..#.#", 9, budget: 3) == "#..#.#"
  expect after_filling("#..#.#", 9, budget: 4) == "#..###"
  expect after_filling("#..#.#", 9, budget: 5) == "####.#"
  expect after_filling("#..#.#", 9, budget: 6) == "######"
}

test "spare room goes by the most needed page, then the least needed, and then the address" {
  expect after_filling("#.#1#", 9, budget: 4) == "#.###"
  expect after_filling("#11#.2#", 9, budget: 5) == "#11####"
  expect after_filling("#1.#11#", 9, budget: 5) == "#1.####"
  expect after_filling("#1#1#", 9, budget: 4) == "###1#"
}

type Few = u32 where it <= 2

test "filling matches a plain version" (
  in_batch: [Bool; model_pages],
  counts: [Few; model_pages],
  largest: Room,
  room: Room,
) {
  chosen = List.filled_by(model_pages, page => page).filter(page => in_batch[page])
  added = plain.choose_gaps(counts[..].map(count => Int(count)), chosen, largest, room)
  pages = added.flat_map(gap => copy gap)
  small = plain.small_gap_sizes(chosen, largest)
  needed_by = counts[..].map(count => u32(count))
  expect fill(in_batch, needed_by, largest * page_size, room * page_size) == Filling {
    in_batch: List.filled_by(model_pages, page => in_batch[page] or pages.has(page)),
    filled_gaps: added.size,
    filled_pages: pages.size,
    unfilled_gaps: small.size - added.size,
    unfilled_pages: small.sum() - pages.size,
  }
}
