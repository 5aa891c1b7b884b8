// Tells whether the work that's saved in a folder is that of the job that was asked for.
import io
import ./batches { Progress }
import ./job { Request }
import ./pieces { Operand }
import ./saves { Checked, Job, Record, Stamp }

// The operands that were named, and the job that they make.
pub data Asked { long: Operand, short: Operand, job: Job }

// `home` is PRODUCT's folder, and `name` is its name there.
pub fn Asked.open(request: Request, home: Path, name: Str) -> Asked {
  var long = Operand.open(request.a), short = Operand.open(request.b)
  (a, b) = (stamp_of(request.a, long), stamp_of(request.b, short))

  // Each has to get the same grid in every run, in whichever order they're named.
  if (a.size, a.path) < (b.size, b.path) { swap(edit long, edit short) }
  named = Job {
    operands: if a.path <= b.path { [a, b] } else { [b, a] },
    sizes: job.sizes_of(long, short),
    product: "{io.real_path(home).trim_suffix("/")}/{name}",
    dropped: request.dropped,
  }

  Asked { long, short, job: named }
}

fn stamp_of(path: Path, operand: Operand) -> Stamp {
  Stamp { path: io.real_path(path), size: operand.size, modified: operand.stat.modified }
}

// How the saved work differs from what was asked for.
pub type OtherJob = operands | product | dropped(saved: Int) | changed_operand

// How far an earlier run took the job.
pub type Standing =
  | unsaved  // It was stopped before it had saved any work.
  | unfinished
  | named  // It was stopped just after it renamed the draft.

// Fails unless the record is of the job that was asked for.
pub fn standing_of(record: Record, asked: Job, request: Request) -> Standing {
  if has_named_product(request, record) {
    if difference_once_named(record, asked) is some(other) { fail other }
    return :named
  }

  if difference(record.job, asked) is some(other) { fail other }
  if record.progress == Progress {} { :unsaved } else { :unfinished }
}

fn difference(saved: Job, asked: Job) -> OtherJob? {
  claim (result is none) == (saved == asked)
  claim if result is some(:changed_operand) { saved.dropped == asked.dropped }

  if saved.operands.map(stamp => copy stamp.path) != asked.operands.map(stamp => copy stamp.path) {
    return :operands
  }

  if saved.product != asked.product { return :product }
  if saved.dropped != asked.dropped { return :dropped(saved.dropped) }
  if saved == asked { none } else { :changed_operand }
}

// What a record needs so that its product can be recognized under PRODUCT's name.
pub fn checked_as(draft: io.Stat, request: Request, named: Job) -> Checked {
  target: Text? = io.real_path(request.product) catch io.Error { reason: :missing, .. } { none }
  replaces = named.operands.find_where(stamp => stamp.path == target)
  Checked { size: draft.size, modified: draft.modified, inode: draft.inode, replaces }
}

fn has_named_product(request: Request, record: Record) -> Bool {
  checked = record.checked else return false
  stat = io.stat_no_follow(request.product) else return false
  checked.is_of(stat) and not io.exists(job.draft_path(request, record.draft))
}

// Once the product has its name, it may have replaced an operand, which doesn't count as a change.
fn difference_once_named(record: Record, asked: Job) -> OtherJob? {
  claim if result is none { record.job.dropped == asked.dropped }

  meant = Job { ..asked, operands: before_naming(asked.operands, record) }
  other = try difference(record.job, meant)
  if other is not :changed_operand { return other }
  for i, stamp in meant.operands {
    if stamp != record.job.operands[i] and stamp.path != meant.product { return other }
  }

  none
}

// If PRODUCT was a link to an operand, a name that led through it now leads to the product.
fn before_naming(take operands: List<Stamp>, record: Record) -> List<Stamp> {
  replaced = record.checked?.replaces else return operands
  for edit stamp in operands {
    if stamp.path == record.job.product { stamp = record.job.operands[replaced] }
  }

  operands.sort_by(stamp => stamp.path[..])
  operands
}
