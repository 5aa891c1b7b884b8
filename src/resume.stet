// A run with --resume. It goes on with the job that's saved in the folder, or else begins one.
import cores
import file_details
import io
import tasks
import ./batches { Bench, Progress }
import ./counted { CountedFile, Traffic }
import ./job { FailedCheck, Report, Request }
import ./methods { Method, Workspace }
import ./pieces { Operand }
import ./resumable { Run }
import ./saves { Checked, Damaged, InUse, Job, Record, Stamp, Store }

// `home` is PRODUCT's folder, and `name` is its name there.
pub data Resume { home: Path, name: Text, stop_after: Int? = none }

// How the saved work differs from what was asked for.
pub type OtherJob = operands | product | changed_operand

// `least` is the smallest limit that it fits.
pub data SavedLayoutNeeds { least: Int }

// The work is saved in the request's scratch folder.
pub fn run(request: Request, options: Resume) -> Report {
  var store = Store.open(request.scratch_folder)
  var number = store.draft_number(request.scratch_folder)
  {
    saved = store.load()
    if saved is some((record, _)) { number = record.draft }
    start_or_go_on(request, options, edit store, saved, number)
  } catch failure {
    if failure is Damaged(_) | FailedCheck(_) {
      job.remove_draft(job.draft_path(request, number))
      as_cleanup(() => store.clear()) catch e { Log.line("bigmul: can't discard {e}") }
    }

    fail failure
  }
}

fn stamp_of(path: Path, operand: Operand) -> Stamp {
  Stamp { path: io.real_path(path), size: operand.size, modified: operand.stat.modified }
}

fn start_or_go_on(
  request: Request,
  options: Resume,
  edit store: Store,
  saved: (Record, Int)?,
  number: u32,
) -> Report {
  var long = Operand.open(request.a), short = Operand.open(request.b)
  (a, b) = (stamp_of(request.a, long), stamp_of(request.b, short))

  // Each has to get the same grid in every run, in whichever order they're named.
  if (a.size, a.path) < (b.size, b.path) { swap(edit long, edit short) }
  asked = Job {
    operands: if a.path <= b.path { [a, b] } else { [b, a] },
    sizes: job.sizes_of(long, short),
    product: "{io.real_path(options.home).trim_suffix("/")}/{options.name}",
  }

  if saved is some((record, size)) {
    is_named = has_named_product(request, record)
    if difference(record.job, asked, is_named) is some(other) { fail other }
    if record.progress != Progress {} {
      kept = methods.keep(
        record.scheme, record.job.sizes, request.limit, request.cores,
      ) catch refusal {
        fail SavedLayoutNeeds { least: refusal.least }
      }

      method = kept else fail Damaged {}
      var run = Run(method, record, record.moved + size)
      report = if is_named {
        confirm(request, run, method, store, long, short, record.job == asked)
      } else {
        var bench = new_bench(method, long, short, reopen_draft(job.draft_path(request, number)))
        run.load(edit store, edit bench)
        run.make_sure_of_room(store, bench.draft.file)
        finish(request, options, run, method, edit store, bench)
      }

      // The product has its name, so a signal is too late to stop the job.
      tasks.uncanceled(forever, () => store.clear())
      return Report { ..report, earlier: record.moved + size }
    }
  }

  method = methods.choose(asked.sizes, request.limit, request.cores)
  draft = job.draft_path(request, number)
  io.remove(draft)
  store.clear()
  if method.is_in_memory() { return job.run_unsaved(request, method, long, short, draft) }

  parts = method.files(asked.sizes.product()).per_grid
  var run = Run(method, Record { job: asked, draft: number, scheme: method.scheme(), parts }, 0)
  bench = new_bench(method, long, short, io.create_new(draft, replacing: request.product))
  {
    bench.draft.file.lock(0s)
    run.make_sure_of_room(store, bench.draft.file)
    io.sync_parent(draft)
    run.note(edit store, none)
  } catch failure {
    job.remove_draft(draft)
    fail failure
  }

  report = finish(request, options, run, method, edit store, bench)
  tasks.uncanceled(forever, () => store.clear())
  report
}

// Whether an earlier run was stopped just after it renamed the draft.
fn has_named_product(request: Request, record: Record) -> Bool {
  checked = record.checked else return false
  stat = io.stat_no_follow(request.product) else return false
  checked == Checked(stat) and not io.exists(job.draft_path(request, record.draft))
}

// Once the product has its name, it may have replaced an operand.
fn difference(saved: Job, asked: Job, is_named: Bool) -> OtherJob? {
  claim if not is_named { (result is none) == (saved == asked) }

  if saved.operands.map(stamp => copy stamp.path) != asked.operands.map(stamp => copy stamp.path) {
    return :operands
  }

  if saved.product != asked.product { return :product }
  if saved == asked { return none }
  for i, stamp in asked.operands {
    if not (is_named and (stamp == saved.operands[i] or stamp.path == asked.product)) {
      return :changed_operand
    }
  }

  none
}

fn new_bench(
  method: Method,
  take long: Operand,
  take short: Operand,
  take draft: io.File,
) -> Bench {
  proved require method.is_sound()

  cores.at_most(method.workers())
  Bench { workspace: Workspace(method), long, short, draft: CountedFile(draft) }
}

fn reopen_draft(path: Path) -> io.File {
  // A link might lead to an earlier product.
  details = file_details.metadata(path, follow: false) else fail Damaged {}
  if details.kind is not :file { fail Damaged {} }

  // It has the mode of the product that it's to replace, which may be read-only.
  draft = io.open_to_write(path, create: false) catch io.Error { reason: :denied, .. } {
    file_details.chmod(path, details.mode | 0o600)
    opened = io.open_to_write(path, create: false)
    file_details.chmod(path, details.mode)
    opened
  }

  // A copy of the folder would have the same draft.
  draft.lock(0s) catch io.Error { reason: :busy, .. } { fail InUse {} }
  draft
}

fn finish(
  request: Request,
  options: Resume,
  take run: Run,
  method: Method,
  edit store: Store,
  take bench: Bench,
) -> Report {
  run.carry_on(edit store, edit bench, options.stop_after)
  Bench { workspace, long, short, draft } = take bench
  draft.file.sync()

  buffers = workspace.size()
  checks = job.check(workspace, long, short, draft.file)
  checked = Checked(draft.file.stat())
  run.note(edit store, checked)
  draft.close()
  io.rename(job.draft_path(request, run.record.draft), request.product)
  report_on(run, method, store, buffers, checks)
}

// Checks the product that an earlier run named, unless it has replaced an operand.
fn confirm(
  request: Request,
  run: Run,
  method: Method,
  store: Store,
  take long: Operand,
  take short: Operand,
  has_operands: Bool,
) -> Report {
  proved require method.is_sound()

  io.sync_parent(request.product)
  Bench { workspace, long: a, short: b, draft } =
    new_bench(method, long, short, io.open(request.product))
  buffers = workspace.size()
  checks = if has_operands { job.check(workspace, a, b, draft.file) } else { Traffic {} }
  report_on(run, method, store, buffers, checks)
}

fn report_on(run: Run, method: Method, store: Store, buffers: Int, checks: Traffic) -> Report {
  Report {
    product_size: run.record.progress.length,
    method,
    files_per_grid: run.record.parts.size,
    buffers,
    moved: run.moved(store),
    checks,
  }
}
