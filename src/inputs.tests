import system { FakeDisk }

with Fs, Disk, FileInfo, FileControl = FakeDisk.new()

// The first read ends at 4,096, and the last size takes several of the longest reads.
test "a line arrives whole, with its CR, wherever a read ends" {
  expected: List<Text> = ["{"x".repeat(each(0, 4094, 4095, 4096, 200_000))}\r", "", "last\r"]
  io.save("file", expected.join("\n") + each("", "\n"))
  var lines = List<Text>()
  with_reader(
    "file",
    (edit reader) => each_line(edit reader, line => lines.push(line.utf8_lossy())),
  )
  expect lines == expected
}
