// One whole run: plan, make sure of the disk space, multiply, check, and only then give the product
// its name.
import cores
import io
import ./counted { CountedFile, Traffic }
import ./methods { Method, Workspace }
import ./passes { Moved }
import ./pieces { Operand }
import ./remainders
import ./room
import ./shapes { Sizes }

pub data Request { a: Path, b: Path, product: Path, scratch_folder: Path, limit: Int, cores: Int }

pub data Report { product_size: Size, method: Method, buffers: Int, moved: Moved, checks: Traffic }

pub data FailedCheck {}

spec fn is_opened(name: Str, path: Path) -> Bool {
  any Operand.open(opened) returned operand { opened == path and operand.source.file.name == name }
}

pub fn run(request: Request) -> Report {
  // The buffers are allocated once, and fit the limit.
  claim Workspace.new.calls.size <= 1
  claim before Workspace.new(fitted) { fitted.memory() <= request.limit }

  // Nothing on the disk changes before a plan is found, so a refusal leaves no trace.
  claim before io.create_new(_, _) { methods.choose returned _ }
  claim before write_and_check(_, _, _, _, _, _) { methods.choose returned _ }
  claim before io.remove(_, _) { methods.choose returned _ }
  claim never uses files except [files.read, io.create_new, write_and_check, io.rename, io.remove]

  // Nothing is multiplied until there's known to be room, if the system can tell.
  claim before Workspace.multiply(_, _, _, _, _) { room.make_sure returned _ }

  // No bytes are moved without being counted.
  claim never uses Disk.read_at except [Traffic.read_from, counted.fail_if_longer]
  claim never uses Disk.write_at except [Traffic.write_to]
  claim never uses Disk.read_at_yielding
  claim never uses Disk.copy_range

  // The product gets its name, and success is reported, only after the check has passed.
  claim before io.rename(_, _, _) { last remainders.is_product returned true }
  claim if succeeds {
    last remainders.is_product returned true and io.rename returned _
  }

  // What's checked is the finished file: it's synced first, and isn't written afterward.
  claim before remainders.is_product(_, _, _, _, _) {
    Workspace.multiply returned _ and io.File.sync returned _
  }

  claim before Workspace.multiply(_, _, _, _, _) { not io.File.sync called }
  claim never uses io.File.write_at except [Workspace.multiply]
  claim never uses io.File.resize except [Workspace.multiply]

  // It's checked against the two operands that were named, and is the file that's renamed.
  claim before remainders.is_product(a, b, _, _, _) {
    (is_opened(a.name, request.a) and is_opened(b.name, request.b))
      or (is_opened(a.name, request.b) and is_opened(b.name, request.a))
  }

  claim before io.rename(from, to, _) {
    to == request.product and any remainders.is_product(_, _, product, _, _) returned true {
      any io.create_new(path, _) returned draft { path == from and draft.name == product.name }
    }
  }

  var long = Operand.open(request.a), short = Operand.open(request.b)
  if long.size < short.size { swap(edit long, edit short) }
  sizes = Sizes { long: long.size, short: short.size, is_square: long.is_same(short) }
  method = methods.choose(sizes, request.limit, request.cores)
  cores.at_most(method.workers())  // An idle core would still take memory, for its stacks and heap.
  workspace = Workspace(method)

  // The draft is beside the product so that a rename can put it in place. Its number keeps it apart
  // from another run's.
  draft: Path = "{request.product}.{Random.below(1 << 32).hex(8)}.partial"
  file = io.create_new(draft, replacing: request.product)
  {
    report = write_and_check(method, workspace, long, short, file, request.scratch_folder)
    io.rename(draft, request.product)
    report
  } catch failure {
    as_cleanup(() => io.remove(draft)) catch e { Log.line("bigmul: can't remove {e}") }
    fail failure
  }
}

fn write_and_check(
  method: Method,
  take workspace: Workspace,
  take a: Operand,
  take b: Operand,
  take draft: io.File,
  scratch_folder: Path,
) -> Report {
  room.make_sure(method.files(a.size + b.size), draft, scratch_folder)
  var product = CountedFile(draft)
  moved = workspace.multiply(edit a, edit b, edit product, scratch_folder)
  product.file.sync()

  size = workspace.size()
  var buffers = workspace.into_strips(), checks = Traffic {}
  is_right =
    remainders.is_product(a.source.file, b.source.file, product.file, edit buffers, edit checks)
  a.fail_if_changed()
  b.fail_if_changed()
  if not is_right { fail FailedCheck {} }

  product_size = product.file.size()
  product.close()
  Report { product_size, method, buffers: size, moved, checks }
}
