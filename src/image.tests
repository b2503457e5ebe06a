import system { FakeDisk }
import ./helpers { plan_from, plan_of, sample_snapshot }
import ./image_writer

with Fs, Disk, FileInfo, FileControl = FakeDisk.new()

pub fn file_of(contents: [u8]) -> io.File {
  io.save("file", contents)
  io.open("file")
}

pub fn packed(in_batch: [Bool], warm: [u32] = []) -> List<u8> {
  var bytes = List<u8>()
  plan = plan_of(in_batch, warm)
  _ = image_writer.write(
    file_of(sample_snapshot(in_batch.size)),
    plan,
    piece => bytes.extend(piece),
  )
  bytes
}

fn expect_round_trip(in_batch: [Bool], warm: [u32] = []) {
  snapshot = sample_snapshot(in_batch.size)
  image = open(file_of(packed(in_batch, warm)))
  expect image.layout.page_in[image.layout.batch_size..][..warm.size] == warm
  expect image.layout.batch_size == in_batch.count(is_chosen => is_chosen)
  var bytes = [u8(0); page_size]
  for page, slot in image.layout.slot_of {
    image.read_slots(slot, edit bytes)
    expect bytes[..] == snapshot[page * page_size..(page + 1) * page_size]
  }
}

test "the format, worked by hand" {
  snapshot = sample_snapshot(3)
  bytes = packed([false, true, false])
  expect bytes[..8] == "LAZYIMG2"
  expect bytes[12..27] == [3, 0, 0, 0, 2, 0, 0, 0, 0, 0, 0, 0, 1, 1, 0]
  expect bytes[4096..16384] == concat([snapshot[4096..8192], snapshot[..4096], snapshot[8192..]])
  expect bytes[16384..] == checksums.encode(snapshot.chunks(4096).map(page => crc.crc64(0, page)))
}

test "the format with a warm list, worked by hand" {
  snapshot = sample_snapshot(4)
  bytes = packed([false, true, false, false], [3, 2])
  expect bytes[..8] == "LAZYWARM"
  expect bytes[12..30] == [4, 0, 0, 0, 5, 0, 0, 0, 0, 0, 0, 0, 2, 1, 1, 3, 0x7f, 0]
  expect bytes[4096..20480] == [1, 3, 2, 0].flat_map(page => copy snapshot[page * 4096..][..4096])
  expect bytes[20480..] == checksums.encode(snapshot.chunks(4096).map(page => crc.crc64(0, page)))
}

test "every page is found again" (in_batch: List<Bool>, picks: List<u8>) {
  expect_round_trip(in_batch)
  expect_round_trip(in_batch, plan_from(in_batch, picks).warm)
}

test "runs may cross the edges of the copy buffer" {
  expect_round_trip(List.filled_by(600, page => page % 300 < 200))
}

test "the table may be longer than a page" {
  expect_round_trip(List.filled_by(4100, page => page % 2 == 0))
}

test "a flipped bit in the header, the table or the padding is noticed" {
  var bytes = packed([false, true, false, false])
  bytes[each(0..28)] ^= u8(1) << each(0, 1, 7)
  expect open(file_of(bytes)) fails Problem(_)
}

test "damage is noticed all through a table that's longer than a page" {
  var bytes = image_format.encode_head(plan_of(List.filled_by(4100, page => page % 2 == 0)))
  bytes.grow_by(4100 * page_size, 0)
  bytes.extend(checksums.encode(List.filled(4100, u64(0))))
  expect open(file_of(bytes)).head_size == 2 * page_size

  // The first three move the later runs down a page, which leaves a table that decodes.
  bytes[each(4094, 4096, 4122, 4124, 8191)] ^= 1
  expect open(file_of(bytes)) fails Problem.damaged_table
}

test "an image with checksums isn't taken for one without, or the reverse" {
  var bytes = packed(List.filled(each(0, 3), true))
  bytes[7] = '1'
  expect open(file_of(bytes)) fails Problem.wrong_size
  bytes.truncate(bytes.size - page_size)
  expect open(file_of(bytes)).checksums is none
  bytes[7] = '2'
  expect open(file_of(bytes)) fails Problem.wrong_size
}

// One value of a byte could turn a magic into another format's, so this tries them all.
test "any change to a byte of the header or of either table is noticed" {
  good = packed([false, true, false, false], each([], [3, 0]))
  at = each(0..33)
  for bits in 1..256 {
    var bad = copy good
    bad[at] ^= u8(bits)
    expect open(file_of(bad)) fails Problem(_)
  }
}

test "another image's page is refused even if its checksum comes with it" {
  var bytes = packed([false, false])
  foreign = sample_snapshot(3)[2 * page_size..]
  bytes[page_size..2 * page_size].copy_from(foreign)
  bytes.store_le64(3 * page_size + 8, checksums.of_page(foreign))
  expect open(file_of(bytes)) fails Problem.damaged_table
}

test "an image of the wrong size is refused" {
  bytes = packed([true, false])
  expect open(file_of(bytes[..each(0, 23)])) fails Problem.not_an_image
  expect open(file_of(bytes[..each(24, 8192, 12287, 12288, 16383)])) fails Problem.wrong_size
  expect open(file_of(bytes + [0])) fails Problem.wrong_size
}

test "an impossible table is refused even if the head's CRC is right" {
  var bytes = packed([false, true])
  bytes[table_at + 1] = 2
  bytes.store_le32(head_crc_at, crc.crc32c(0, bytes[page_count_at..page_size]))
  expect open(file_of(bytes)) fails Problem.damaged_table
}

// The list's second run is page 3 alone. It becomes the first run's page, the batch's, one past the
// end, or a run down into the first or up past the end. Or the batch's table swallows too much.
test "an impossible list is refused even if the head's CRC is right" {
  var bytes = packed([true, false, false, false, false], [1, 3])
  expect bytes[table_at..table_at + 7] == [2, 0, 1, 1, 0, 3, 0]
  (at, byte) = each((5, 1), (5, 0), (5, 5), (6, 0x7e), (6, 2), (0, 7))
  bytes[table_at + at] = u8(byte)
  bytes.store_le32(head_crc_at, crc.crc32c(0, bytes[page_count_at..page_size]))
  expect open(file_of(bytes)) fails Problem.damaged_table
}
