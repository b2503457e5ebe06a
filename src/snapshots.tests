import system { FakeDisk }
import ./helpers { sample_snapshot }
import ./image { file_of, packed }

with Fs, Disk, FileInfo, FileControl = FakeDisk.new()

test "a snapshot has whole pages" {
  expect count_pages(file_of(sample_snapshot(2))) == 2
  expect count_pages(file_of("abc")) fails Problem.partial_page
}

test "an image with a warm list isn't a snapshot" {
  expect count_pages(file_of(packed([false, false], [1]))) fails Problem.already_packed
}

test "a file that begins with a magic isn't a snapshot, whatever follows" (rest: List<u8>) {
  var bytes = concat([each("LAZYIMG1", "LAZYIMG2", "LAZYWARM"), rest])
  if each(true, false) { bytes.grow_to(bytes.size.round_up(page_size), 0) }
  expect count_pages(file_of(bytes)) fails Problem.already_packed
}

test "memory that only resembles an image is still a snapshot" (in_batch: List<Bool>) {
  bytes = packed(in_batch)
  pages = bytes.size / page_size
  expect count_pages(file_of(sample_snapshot(1) + bytes)) == pages + 1
  start = each("LAZYIMG3", "LAZYWARN", "lAZYIMG2")
  expect count_pages(file_of(concat([start, bytes[start.size..]]))) == pages
}
