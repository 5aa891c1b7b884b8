import system { FakeDisk }

with Fs, Disk, FileInfo, FileControl = FakeDisk.new()

test "a flush that fails, fails the pass, though the final sync might not hear of it" {
  file = io.create_new("product", replacing: none)
  while_flushing(file, () => { _ = tasks.sleep(3 * flush_interval) })
  expect not Disk.sync_yielding.calls.is_empty()

  Disk.sync_yielding.answer_next(:failed(:full))
  expect while_flushing(file, () => { _ = tasks.sleep(3 * flush_interval) }) fails io.Error {
    reason: :full,
    ..,
  }
}
