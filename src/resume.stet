// A run with --resume. It goes on with the job that's saved in the folder, or else begins one.
import io
import tasks
import ./batches { Bench }
import ./counted { Traffic }
import ./ending { Ending, FailedCheck, Report }
import ./identity { Asked, OtherJob }
import ./job { Request, is_opened }
import ./methods { Method, Workspace }
import ./pieces { Operand }
import ./remainders
import ./resumable { Run }
import ./room
import ./saved_draft { SharedFile }
import ./saves { Damaged, Loaded, Record, Store }
import ./sizes { TooLittleMemory }

// `home` is PRODUCT's folder, and `name` is its name there.
pub data Resume { home: Path, name: Text, stop_after: Int? = none }

// `least` is the smallest limit that it fits.
pub data SavedLayoutNeeds { least: Int }

// The product has its name, but the record is still there, so the same request only clears up.
pub data NotCleared { cause: io.Error }

// The work is saved in the request's scratch folder.
pub fn run(request: Request, options: Resume) -> Report {
  // The buffers are allocated once, and fit this run's limit.
  claim Workspace.new.calls.size <= 1
  claim before Workspace.new(fitted) { fitted.memory() <= request.limit }

  // The layout is the planner's, unless it's a saved one.
  claim before Workspace.new(fitted) {
    (any methods.choose returned chosen { chosen == fitted })
      or any methods.keep returned kept { kept == fitted }
  }

  // Nothing is multiplied until there's known to be room, if the system can tell.
  claim before Bench.advance(_, _, _, _, _) { room.make_sure_of_remaining returned _ }
  claim before Workspace.multiply(_, _, _, _, _, _) { room.make_sure returned _ }

  // No bytes are moved without being counted.
  claim never uses Disk.read_at except [Traffic.read_from, counted.fail_if_longer]
  claim never uses Disk.write_at except [Traffic.write_to]
  claim never uses Disk.read_at_yielding
  claim never uses Disk.copy_range

  // Whatever was saved, the product gets its name only once this run's own check has passed, and
  // nothing is multiplied after that. Success needs the same, unless the product has its name.
  claim before io.rename(_, to, _) {
    to == request.product and last remainders.is_product returned true
  }

  claim before Bench.advance(_, _, _, _, _) { not remainders.is_product called }
  claim if succeeds {
    (last remainders.is_product returned true and io.rename returned _)
      or identity.has_named_product returned true
  }

  // A run that has named its product only fails if it leaves the record, which tells the next run
  // so.
  claim before io.rename(_, _, durable) { not durable }
  claim if fails {
    after io.rename(_, _, _) returned _ {
      fails NotCleared { .. } and last Store.is_known_to_have_record returned true
    }
  }

  // The check is against the two operands that were named.
  claim before remainders.is_product(a, b, _, _, _, _) {
    (is_opened(a.name, request.a) and is_opened(b.name, request.b))
      or (is_opened(a.name, request.b) and is_opened(b.name, request.a))
  }

  // The product is checked as standing just as many bytes up as this run was asked to drop.
  claim before remainders.is_product(_, _, _, dropped, _, _) { dropped.count == request.dropped }

  // It only goes on with work that was saved for this job.
  claim before methods.keep(_, _, _, _) {
    last identity.difference returned none
      or (last identity.has_named_product returned true
        and last identity.difference_once_named returned none)
  }

  // Nothing is written or removed for another job, under too small a limit, or if a file is shared.
  claim if fails OtherJob(_)
      or fails SavedLayoutNeeds(_)
      or fails TooLittleMemory(_)
      or fails SharedFile(_) {
    Store.remove_unless never called
      and Store.add_tag never called
      and io.remove never called
      and Store.save never called
      and Bench.advance never called
  }

  var store = Store.open(request.scratch_folder)
  if saves.is_ours(options.name) and io.is_same_file(options.home, request.scratch_folder) {
    fail SharedFile { named: "{request.product}", saved: store.folder.name_of(options.name) }
  }

  report = make_product(request, options, edit store) catch failure {
    // Any other failure leaves the work for the next run.
    if failure is Damaged(_) | FailedCheck(_) or store.has_new_tag { discard(request, store) }
    fail failure
  }

  conclude(request, store, report)
}

// When this returns, the product has its name.
fn make_product(request: Request, options: Resume, edit store: Store) -> Report {
  loaded = store.load()
  asked = Asked.open(request, options.home, options.name)
  saved = loaded else return begin(request, options, edit store, asked)
  match identity.standing_of(saved.record, asked.job, request) {
    :unsaved => begin(request, options, edit store, asked)
    :unfinished => go_on(request, options, edit store, saved, asked)
    :named => confirm(request, store, saved, asked)
  }
}

fn begin(request: Request, options: Resume, edit store: Store, take asked: Asked) -> Report {
  Asked { long, short, job: named } = take asked
  method = methods.choose(named.sizes, request.limit, request.cores)

  // A run that was killed before its first save may have left these.
  if store.draft() is some(earlier) { saved_draft.remove_if_idle(job.draft_path(request, earlier)) }
  store.clear()

  number = store.add_tag(drawn => io.exists(job.draft_path(request, drawn)))
  path = job.draft_path(request, number)
  if method.is_in_memory() { return job.run_unsaved(request, method, long, short, path) }

  parts = method.files(named.sizes.product()).per_grid
  var run = Run(method, Record { job: named, draft: number, scheme: method.scheme(), parts }, none)
  draft = saved_draft.create(request, path)
  run.make_sure_of_room(store, draft)
  io.sync_parent(path)
  run.note(edit store, none)
  store.confirm_tag()
  finish(request, options, run, edit store, new_bench(request, method, long, short, draft))
}

fn go_on(
  request: Request,
  options: Resume,
  edit store: Store,
  saved: Loaded,
  take asked: Asked,
) -> Report {
  Asked { long, short, .. } = take asked
  run = saved_run(request, saved)
  draft = saved_draft.reopen(request, job.draft_path(request, run.record.draft))
  var bench = new_bench(request, run.method, long, short, draft)
  run.load(edit store, edit bench)
  for file in store.open_parts(run.saved_parts()) {
    saved_draft.fail_if_named(request, file.name, file.stat())
  }

  run.make_sure_of_room(store, bench.draft)
  finish(request, options, run, edit store, bench)
}

// Checks the product that an earlier run named, unless that has replaced an operand.
fn confirm(request: Request, store: Store, saved: Loaded, asked: Asked) -> Report {
  run = saved_run(request, saved)
  product = io.open(request.product)
  found = run.of_dropped() else fail Damaged {}
  var ending = Ending(job.workspace_for(run.method), run.sum(), request.dropped)
  if asked.job == saved.record.job { ending.check(asked.long, asked.short, product, found) }
  run.report(store, ending)
}

// The saved layout, with as many workers as this run's limit has room for.
fn saved_run(request: Request, saved: Loaded) -> Run {
  claim if succeeds { result.method.is_sound() }

  record = saved.record
  kept = methods.keep(record.scheme, record.job.sizes, request.limit, request.cores) catch refusal {
    fail SavedLayoutNeeds { least: refusal.least }
  }

  Run(kept else fail Damaged {}, record, record.moved + saved.size)
}

fn new_bench(
  request: Request,
  method: Method,
  take long: Operand,
  take short: Operand,
  take draft: io.File,
) -> Bench {
  proved require method.is_sound()

  Bench { workspace: job.workspace_for(method), long, short, draft, dropped: request.dropped }
}

// Does the rest of the work, checks it, and gives the product its name.
fn finish(
  request: Request,
  options: Resume,
  take run: Run,
  edit store: Store,
  take bench: Bench,
) -> Report {
  run.carry_on(edit store, edit bench, options.stop_after)
  Bench { workspace, long, short, draft, dropped: _ } = take bench
  var ending = Ending(workspace, run.sum(), request.dropped)
  found = run.of_dropped() else {
    fresh = ending.read_dropped(draft)
    run.note_dropped(edit store, fresh)
    fresh
  }

  ending.cut_and_check(long, short, draft, found)
  run.note(edit store, identity.checked_as(draft.stat(), request, run.record.job))

  // An operand that's replaced is then freed by the rename, and not after the record has gone.
  drop((long, short))
  io.rename(job.draft_path(request, run.record.draft), request.product, durable: false)
  drop(draft)  // Until now, its lock has kept out any run on a copy of the folder.
  run.report(store, ending)
}

// The product has its name, so a signal is too late to stop the job. Without a record, so is an
// error, since the same request would then begin another job.
fn conclude(request: Request, store: Store, take report: Report) -> Report {
  tasks.uncanceled(forever, () => {
    io.sync_parent(request.product)
    store.clear()
  }) catch cause {
    if store.is_known_to_have_record() { fail NotCleared { cause } }
    report.late_error = cause
  }

  report
}

fn discard(request: Request, store: Store) {
  as_cleanup(() => {
    if store.draft() is some(number) { job.remove_draft(job.draft_path(request, number)) }
    store.clear()
  }) catch e {
    Log.line("bigmul: can't discard {e}")
  }
}
