// How every run ends once its product is written: the draft is cut to its length and checked, and
// the run is reported.
import io
import ./counted { Moved, Traffic }
import ./methods { Method, Workspace }
import ./pieces { Operand, Sum }
import ./remainders { Dropped, Remainders }

pub data Report {
  product_size: Size,
  method: Method,
  files_per_grid: Int,
  buffers: Int,
  moved: Moved,
  checks: Traffic,
  earlier: Int? = none,          // What was moved by the runs that this one went on from.
  late_error: io.Error? = none,  // One that came after the product had its name.
}

pub data FailedCheck {}

// The check reads into the workspace's strips, so it takes no more memory.
pub type Ending { sum: Sum, dropped: Int, buffers: Int, strips: List<List<u8>>, checks: Traffic }

// `dropped` is how many of the product's lowest bytes aren't wanted.
pub fn Ending.new(take workspace: Workspace, sum: Sum, dropped: Int) -> Ending {
  buffers = workspace.size()
  Ending { sum, dropped, buffers, strips: workspace.into_strips(), checks: Traffic {} }
}

// The remainders of the bytes to drop, which have to be in the draft still.
pub fn Ending.read_dropped(edit self, draft: io.File) -> Remainders {
  remainders.of_dropped(draft, @dropped, edit @strips, edit @checks)
}

// Finishes the draft, and fails unless it passes. `found` is what `read_dropped` gave.
pub fn Ending.cut_and_check(edit self, a: Operand, b: Operand, draft: io.File, found: Remainders) {
  @sum.finish(draft)
  draft.sync()
  @check(a, b, draft, found)
}

// Fails unless the finished file passes.
pub fn Ending.check(edit self, a: Operand, b: Operand, product: io.File, found: Remainders) {
  dropped = Dropped { count: @dropped, found }
  is_right = remainders.is_product(a.file, b.file, product, dropped, edit @strips, edit @checks)
  a.fail_if_changed()
  b.fail_if_changed()
  if not is_right { fail FailedCheck {} }
}

pub fn Ending.report(self, method: Method, files_per_grid: Int, moved: Moved) -> Report {
  product_size = @sum.kept_length()
  Report { product_size, method, files_per_grid, buffers: @buffers, moved, checks: @checks }
}
