import system { FakeDisk }

with Fs, Disk, FileInfo, FileControl = FakeDisk.new()

test "all of the space is reserved, and a disk that's too small is only asked once" {
  bytes = 2 * reserve_step_bytes + 1
  Fs.free_bytes = bytes - 1
  file = io.open_to_write("file")
  expect Handle.of(file).reserve(bytes) fails io.Error { reason: :full, .. }
  expect Disk.reserve.calls.size == 1

  Fs.free_bytes = bytes
  Handle.of(file).reserve(bytes)
  expect file.size() == bytes and Fs.free_bytes == 0
}
