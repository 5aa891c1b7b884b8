// Sends the product to the disk while it's still being written.
import io
import system
import tasks

const flush_interval = 20ms

// Keeps sending what `write` has written to the disk, which leaves little for the final sync to
// wait for.
pub inline fn while_flushing(file: io.File, write: fn() fails io.Error) {
  (written, flushed) = tasks.race(
    () => {
      write() catch failure { return failure }
      none
    },
    () => flush_until_canceled(file),
  )

  if written is some(failure) { fail failure }
  if flushed is some(reason) { fail file.error(reason) }
}

// The system may report a failure only once, so a flush that has begun is waited for.
fn flush_until_canceled(file: io.File) -> system.FsError? {
  while tasks.sleep(flush_interval) is :woke {
    outcome = tasks.uncanceled(forever, () => Disk.sync_yielding(file.handle, false))
    if outcome is :failed(reason) { return reason }
  }

  none
}
