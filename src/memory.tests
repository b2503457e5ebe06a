const saved = [u8(7); page_size]

test "a page that arrives goes to its own place" {
  var memory = Memory(2)
  expect memory.install(1, saved)
  expect memory.is_missing(0) and memory.read(1) == saved[..]
}

test "a late page doesn't undo a write" {
  var memory = Memory(1)
  expect memory.install(0, saved)
  memory.write(0, 4094, [1, 2])
  expect not memory.install(0, saved)
  expect memory.read(0)[4093..] == [7, 1, 2]
}

test "a late page doesn't undo a release, whether or not it had arrived before" {
  var memory = Memory(1)
  if each(true, false) { expect memory.install(0, saved) }
  memory.release(0)
  expect not memory.install(0, saved)
  expect memory.read(0).all(byte => byte == 0)
}

test "a released page can be used again, and starts as zeros" {
  var memory = Memory(1)
  memory.release(0)
  memory.write(0, 1, [9])
  expect not memory.install(0, saved)
  expect memory.read(0)[..3] == [0, 9, 0]
}
