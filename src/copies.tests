import system { FakeDisk }

with Fs, Disk, FileInfo, FileControl = FakeDisk.new()

// In a run, only files whose hashes collide get this far and still differ.
test "any one byte tells two files apart" {
  var bytes = List.filled(read_size + 2, u8(0))
  for name in ["a", "b"] { Fs.files[name] = bytes }
  expect have_same_bytes(io.open("a"), io.open("b"))

  at = each(0, read_size - 1, read_size, read_size + 1, read_size + 2)
  bytes.grow_to(at + 1, 0)
  bytes[at] = 1
  io.save("b", bytes)
  expect not have_same_bytes(io.open("a"), io.open("b"))
}
