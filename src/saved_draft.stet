// Guards the draft of a job that's saved. It outlasts the run that made it, so by the next run it
// may be in use from a copy of the work, or be another name for PRODUCT or an operand.
import file_details
import io
import ./job { Request }
import ./saves { Damaged, InUse }

// PRODUCT or an operand is one of the files that the job would write.
pub data SharedFile { named: Text, saved: Text }

// The draft stays locked for as long as it's open.
pub fn create(request: Request, path: Path) -> io.File {
  draft = io.create_new(path, replacing: request.product)
  draft.lock(0s)
  draft
}

pub fn reopen(request: Request, path: Path) -> io.File {
  // A link might lead to an earlier product.
  stat = io.stat_no_follow(path) else fail Damaged {}
  if stat.kind is not :file { fail Damaged {} }

  // It has the mode of the product that it's to replace, which may be read-only.
  draft = io.open_to_write(path, create: false) catch io.Error { reason: :denied, .. } {
    fail_if_named(request, "{path}", stat)
    details = file_details.metadata(path, follow: false) else fail Damaged {}
    file_details.chmod(path, details.mode | 0o600)
    opened = io.open_to_write(path, create: false)
    file_details.chmod(path, details.mode)
    opened
  }

  // A copy of the folder would have the same draft.
  draft.lock(0s) catch io.Error { reason: :busy, .. } { fail InUse {} }
  fail_if_named(request, draft.name, draft.stat())
  draft
}

// A backup of hard links can bring back the name of a draft that has since become the product.
pub fn fail_if_named(request: Request, saved: Str, stat: io.Stat) {
  for path in [request.product, request.a, request.b] {
    if io.stat(path) == stat { fail SharedFile { named: "{path}", saved } }
  }
}

// A run that's using another copy of the record would have it locked.
pub fn remove_if_idle(path: Path) {
  if io.stat_no_follow(path)?.kind is :file {
    io.open(path).lock(0s, shared: true) catch e {
      if e.reason is :busy { fail InUse {} }
      if e.reason is not :denied { fail e }
    }
  }

  io.remove(path)
}
