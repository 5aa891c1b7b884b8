// One whole run: plan, make sure of the disk space, multiply, check, and only then give the product
// its name.
import cores
import io
import tasks
import ./counted { Traffic }
import ./ending { Ending, Report }
import ./methods { Method, Workspace }
import ./pieces { Operand, Sum }
import ./remainders
import ./room
import ./sizes { Sizes }

pub data Request {
  a: Path,
  b: Path,
  product: Path,
  scratch_folder: Path,
  limit: Int,
  cores: Int,
  dropped: Int = 0,  // How many of the product's lowest bytes to leave out.
}

pub spec fn is_opened(name: Str, path: Path) -> Bool {
  any Operand.open(opened) returned operand { opened == path and operand.file.name == name }
}

pub fn run(request: Request) -> Report {
  // The buffers are allocated once, and fit the limit.
  claim Workspace.new.calls.size <= 1
  claim before Workspace.new(fitted) { fitted.memory() <= request.limit }

  // Nothing on the disk changes before a plan is found, so a refusal leaves no trace.
  claim before io.create_new(_, _) { methods.choose returned _ }
  claim before write_and_check(_, _, _, _, _, _) { methods.choose returned _ }
  claim before io.remove(_, _) { methods.choose returned _ }
  claim never uses files except [
    files.read,
    io.create_new,
    write_and_check,
    io.rename,
    io.sync_parent,
    io.remove,
  ]

  // Nothing is multiplied until there's known to be room, if the system can tell.
  claim before Workspace.multiply(_, _, _, _, _, _) { room.make_sure returned _ }

  // No bytes are moved without being counted.
  claim never uses Disk.read_at except [Traffic.read_from, counted.fail_if_longer]
  claim never uses Disk.write_at except [Traffic.write_to]
  claim never uses Disk.read_at_yielding
  claim never uses Disk.copy_range

  // The product gets its name, and success is reported, only after the check has passed.
  claim before io.rename(_, _, _) { last remainders.is_product returned true }
  claim if succeeds {
    last remainders.is_product returned true and io.rename returned _
  }

  // A run that has named its product doesn't fail. A rename that syncs could fail after it had.
  claim if fails { io.rename never returned _ }
  claim before io.rename(_, _, durable) { not durable }

  // What's checked is the finished file: it's synced first, and isn't written afterward.
  claim before remainders.is_product(_, _, _, _, _, _) {
    Workspace.multiply returned _ and Sum.finish returned _ and io.File.sync returned _
  }

  claim before Workspace.multiply(_, _, _, _, _, _) { not io.File.sync called }
  claim before Sum.finish(_, _) { not io.File.sync called }
  claim never uses io.File.write_at except [Workspace.multiply]
  claim before room.give_back(_) { not io.File.sync called }
  claim never uses io.File.resize except [Sum.finish, room.give_back]

  // It's checked as standing just as many bytes up as were to be dropped, on no more than that
  // many.
  claim before remainders.is_product(_, _, product, dropped, _, _) {
    dropped.count == request.dropped
      and any remainders.of_dropped(draft, count, _, _) returned found {
        draft.name == product.name and count == request.dropped and found == dropped.found
      }
  }

  // It's checked against the two operands that were named, and is the file that's renamed.
  claim before remainders.is_product(a, b, _, _, _, _) {
    (is_opened(a.name, request.a) and is_opened(b.name, request.b))
      or (is_opened(a.name, request.b) and is_opened(b.name, request.a))
  }

  claim before io.rename(from, to, _) {
    to == request.product and any remainders.is_product(_, _, product, _, _, _) returned true {
      any io.create_new(path, _) returned draft { path == from and draft.name == product.name }
    }
  }

  var long = Operand.open(request.a), short = Operand.open(request.b)
  if long.size < short.size { swap(edit long, edit short) }
  method = methods.choose(sizes_of(long, short), request.limit, request.cores)
  run_unsaved(request, method, long, short, draft_path(request, u32(Random.below(1 << 32))))
}

pub fn sizes_of(long: Operand, short: Operand) -> Sizes {
  Sizes { long: long.size, short: short.size, is_square: long.is_same(short) }
}

// The draft is beside the product so that a rename can put it in place. Its number keeps it apart
// from another run's.
pub fn draft_path(request: Request, number: u32) -> Path {
  "{request.product}.{Int(number).hex(8)}.partial"
}

// Allocates the buffers, and keeps the run to as many cores as it has workers. An idle core would
// still take memory, for its stacks and heap.
pub fn workspace_for(method: Method) -> Workspace {
  proved require method.is_sound()

  cores.at_most(method.workers())
  Workspace(method)
}

pub fn run_unsaved(
  request: Request,
  method: Method,
  take long: Operand,
  take short: Operand,
  draft: Path,
) -> Report {
  proved require method.is_sound()

  workspace = workspace_for(method)
  file = io.create_new(draft, replacing: request.product)
  var report = {
    checked = write_and_check(method, workspace, long, short, file, request)
    io.rename(draft, request.product, durable: false)
    checked
  } catch failure {
    remove_draft(draft)
    fail failure
  }

  tasks.uncanceled(forever, () => io.sync_parent(request.product)) catch e { report.late_error = e }
  report
}

pub fn remove_draft(draft: Path) {
  as_cleanup(() => io.remove(draft)) catch e { Log.line("bigmul: can't remove {e}") }
}

fn write_and_check(
  method: Method,
  take workspace: Workspace,
  take a: Operand,
  take b: Operand,
  take draft: io.File,
  request: Request,
) -> Report {
  files = method.files(a.size + b.size)
  room.make_sure(files, draft, request.scratch_folder)
  var sum = Sum(a.size + b.size, request.dropped)
  moved = workspace.multiply(a, b, draft, edit sum, request.scratch_folder)

  var ending = Ending(workspace, sum, request.dropped)
  found = ending.read_dropped(draft)
  ending.cut_and_check(a, b, draft, found)
  draft.close()
  ending.report(method, files.per_grid.size, moved)
}
