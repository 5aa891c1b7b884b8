// Chooses between the two ways of multiplying, and runs the one that was chosen.
//
// The vector method is several times as fast. The compact one works in far less memory, and for a
// product of any size. Each works on a grid, unless an operand is so short that the other can be
// taken in stretches.
import io
import ./batches { Batch }
import ./compact_passes
import ./compact_plan { Layout, Plan }
import ./counted { Moved }
import ./pieces { Operand, Sum }
import ./room { Files }
import ./sizes { Sizes, TooLittleMemory }
import ./stretch_plan { Relay, Stretch }
import ./stretch_work
import ./vector_passes
import ./vector_plan { Shape, Team }

pub type Method = compact(Plan) | vector(Team) | stretches(Relay)

// The size of all the working buffers together.
pub fn Method.memory(self) -> Int {
  match self {
    :compact(chosen) => chosen.memory()
    :vector(team) => team.memory()
    :stretches(relay) => relay.memory()
  }
}

pub fn Method.workers(self) -> Int {
  match self {
    :compact(chosen) => chosen.workers
    :vector(team) => team.workers
    :stretches(relay) => relay.workers
  }
}

// The bytes that go to and from the scratch files.
pub fn Method.traffic(self) -> i128 {
  match self {
    :compact(chosen) => chosen.layout.traffic()
    :vector(team) => team.shape.traffic()
    :stretches(_) => 0
  }
}

pub fn Method.is_in_memory(self) -> Bool { @traffic() == 0 and self is not :stretches(_) }

// The files that it writes, for operands whose sizes add up to this.
pub fn Method.files(self, product_size: Int) -> Files {
  product = Sum(product_size).room
  match self {
    :compact(chosen) if @traffic() > 0 => Files {
      grids: chosen.layout.grids(),
      per_grid: [chosen.layout.cutting.grid_size()],
      product,
    }
    :vector(team) if @traffic() > 0 => Files {
      grids: team.shape.grids(),
      per_grid: team.part_sizes(),
      product,
    }
    else => Files { grids: 1, per_grid: [], product }
  }
}

// Whether some grid of either method fits.
spec fn fits_grid(sizes: Sizes, limit: Int) -> Bool {
  (any layout in compact_plan.layouts(sizes.product(), sizes.is_square) {
    layout.memory(1) <= limit
  }) or (any shape in vector_plan.shapes(sizes) { shape.memory(1) <= limit })
}

// Whether any layout does.
spec fn is_enough(sizes: Sizes, limit: Int) -> Bool {
  fits_grid(sizes, limit) or fits_stretches(sizes, limit)
}

// All that its buffers take for granted.
pub spec fn Method.is_sound(self) -> Bool {
  match self {
    :compact(_) => true
    :vector(team) => team.shape.is_sound() and team.workers <= team.shape.columns
    :stretches(relay) => relay.stretch.is_sound()
  }
}

// Whether it's a layout for these operands.
spec fn Method.suits(self, sizes: Sizes) -> Bool {
  match self {
    :compact(chosen) => chosen.layout.cutting
        == compact_plan.Cutting(sizes.product(), chosen.layout.cutting.levels)
      and chosen.layout.is_square == sizes.is_square
    :vector(team) =>
      team.shape.is_sound() and team.shape.sizes == sizes and team.workers <= team.shape.columns
    :stretches(relay) => relay.stretch.is_sound() and relay.stretch.sizes == sizes
  }
}

// Whether it's one of the listed layouts, and so would be found again under a higher limit.
spec fn Method.is_listed(self, sizes: Sizes, limit: Int) -> Bool {
  match self {
    :compact(chosen) => compact_plan.layouts(sizes.product(), sizes.is_square).has(chosen.layout)
      and chosen.layout.memory(1) <= limit
    :vector(team) => vector_plan.shapes(sizes).has(team.shape) and team.shape.memory(1) <= limit
    :stretches(_) => fits_stretches(sizes, limit)
  }
}

spec fn fits_stretches(sizes: Sizes, limit: Int) -> Bool {
  any stretch in stretch_plan.layouts(sizes) { stretch.memory(1) <= limit }
}

// Whether no grid that fits moves fewer scratch bytes than this.
spec fn beats_grids(traffic: Int, sizes: Sizes, limit: Int) -> Bool {
  (every other in vector_plan.shapes(sizes) {
    other.memory(1) > limit or traffic <= other.traffic()
  })
    and every other in compact_plan.layouts(sizes.product(), sizes.is_square) {
      other.memory(1) > limit or traffic <= other.traffic()
    }
}

// Returns a layout that moves the fewest scratch bytes within `limit`. Among equals, a grid comes
// before stretches, which take more arithmetic, unless those would be much quicker.
pub fn choose(sizes: Sizes, limit: Int, cores: Int) -> Method {
  claim if succeeds { result.memory() <= limit and result.suits(sizes) }

  // A limit is refused just when nothing fits, and the refusal names the least that would do.
  claim fails == not is_enough(sizes, limit)
  claim if fails TooLittleMemory { least } {
    is_enough(sizes, least) and not is_enough(sizes, least - 1)
  }

  claim if succeeds { beats_grids(result.traffic(), sizes, limit) }
  claim if succeeds and fits_stretches(sizes, limit) { result.traffic() == 0 }
  claim if succeeds { result.is_listed(sizes, limit) }

  found = stretch_plan.choose(sizes, limit, cores)
  grid = choose_grid(sizes, limit, cores) catch refusal {
    // Here the quickest aren't considered. That has been seen to change the layout only for
    // operands of many terabytes, whose stretches then keep their margins.
    if found is some(choice) { return :stretches(choice.usual) }
    smallest = stretch_plan.layouts(sizes).min_by(stretch => stretch.memory(1)) else fail refusal
    fail TooLittleMemory { least: min(refusal.least, smallest.memory(1)) }
  }

  prove (found is not none) == fits_stretches(sizes, limit)
  choice = found else return grid
  usual = if grid.traffic() > 0 { :stretches(choice.usual) } else { grid }
  if is_much_slower(usual, choice.quickest, sizes) { :stretches(choice.quickest) } else { usual }
}

// Returns a grid that moves the fewest scratch bytes within `limit`. If both methods' move as
// little, it takes the vector method's.
fn choose_grid(sizes: Sizes, limit: Int, cores: Int) -> Method {
  claim if succeeds { result.memory() <= limit and result.suits(sizes) }
  claim if succeeds { beats_grids(result.traffic(), sizes, limit) }
  claim if succeeds { result.is_listed(sizes, limit) }
  claim fails == not fits_grid(sizes, limit)
  claim if fails TooLittleMemory { least } {
    fits_grid(sizes, least) and not fits_grid(sizes, least - 1)
  }

  vector = vector_plan.choose(sizes, limit, cores)
  compact = compact_plan.choose(sizes.product(), sizes.is_square, limit, cores) catch refusal {
    // The compact method needs far less memory at every size, but the rule doesn't rest on that.
    if vector is some(team) { return :vector(team) }
    smallest = vector_plan.shapes(sizes).min_by(shape => shape.memory(1)) else fail refusal
    fail TooLittleMemory { least: min(refusal.least, smallest.memory(1)) }
  }

  team = vector else return :compact(compact)
  if team.shape.traffic() <= compact.layout.traffic() { :vector(team) } else { :compact(compact) }
}

// Whether a layout with no scratch files would take over a quarter longer than these stretches.
// That's so where the whole product only just fits, for the compact method or for fewer workers,
// and where a last round is nearly idle. The smallest products take no time.
fn is_much_slower(method: Method, relay: Relay, sizes: Sizes) -> Bool {
  sizes.product() >= vector_plan.least_product and 4 * method.time(sizes) > 5 * relay.time()
}

// Roughly how long a layout takes that has no scratch files, as for `Relay.time`. A whole product's
// bytes were measured to take about a quarter longer than a stretch's.
fn Method.time(self, sizes: Sizes) -> i128 {
  whole = 5 * i128(sizes.product()) / (4 * @workers())
  match self {
    :compact(_) => stretch_plan.compact_cost * whole
    :vector(_) => whole
    :stretches(relay) => relay.time()
  }
}

// On any numbers of cores, a higher limit isn't refused where a lower one works, and moves no more.
pub fn more_memory_moves_no_more(sizes: Sizes, limits: (Int, Int), cores: (Int, Int)) -> Bool {
  claim if limits.0 <= limits.1 { result }

  tight = choose(sizes, limits.0, cores.0) catch _ { return true }
  roomy = choose(sizes, limits.1, cores.1) catch _ { return false }
  roomy.traffic() <= tight.traffic()
}

// A method without its workers, which is all that saved work depends on.
pub type Scheme = compact(Layout) | vector(Shape) | stretches(Stretch)

pub fn Method.scheme(self) -> Scheme {
  match self {
    :compact(chosen) => :compact(chosen.layout)
    :vector(team) => :vector(team.shape)
    :stretches(relay) => :stretches(relay.stretch)
  }
}

fn Scheme.is_listed(self, sizes: Sizes) -> Bool {
  match self {
    :compact(layout) => compact_plan.layouts(sizes.product(), sizes.is_square).has(layout)
    :vector(shape) => vector_plan.shapes(sizes).has(shape)
    :stretches(stretch) => stretch_plan.layouts(sizes).has(stretch)
  }
}

fn Scheme.least_memory(self) -> Int {
  match self {
    :compact(layout) => layout.memory(1)
    :vector(shape) => shape.memory(1)
    :stretches(stretch) => stretch.memory(1)
  }
}

// Gives a saved layout as many workers as `limit` has room for. It returns none for one that isn't
// listed for these sizes.
pub fn keep(scheme: Scheme, sizes: Sizes, limit: Int, cores: Int) -> Method? {
  claim if succeeds and result is some(method) {
    method.scheme() == scheme and method.memory() <= limit and method.suits(sizes)
  }

  claim if succeeds { (result is none) == not scheme.is_listed(sizes) }
  claim fails == (scheme.is_listed(sizes) and scheme.least_memory() > limit)
  claim if fails TooLittleMemory { least } { least == scheme.least_memory() }

  if not scheme.is_listed(sizes) { return none }
  least = scheme.least_memory()
  if least > limit { fail TooLittleMemory { least } }
  match scheme {
    :compact(layout) =>
      :compact(Plan { layout, workers: compact_plan.most_workers(layout, limit, cores) })
    :vector(shape) => :vector(vector_plan.team_for(shape, limit, cores))
    :stretches(stretch) => :stretches(stretch_plan.relay_for(stretch, limit, cores))
  }
}

pub type Workspace =
  | compact(compact_passes.Workspace)
  | vector(vector_passes.Workspace)
  | stretches(stretch_work.Workspace)

pub fn Workspace.new(method: Method) -> Workspace {
  proved require method.is_sound()
  claim before compact_passes.Workspace.new(chosen) { method == :compact(chosen) }
  claim before vector_passes.Workspace.new(team) { method == :vector(team) }
  claim before stretch_work.Workspace.new(relay) { method == :stretches(relay) }

  match method {
    :compact(chosen) => :compact(compact_passes.Workspace(chosen))
    :vector(team) => :vector(vector_passes.Workspace(team))
    :stretches(relay) => :stretches(stretch_work.Workspace(relay))
  }
}

pub fn Workspace.size(self) -> Int {
  match self {
    :compact(buffers) => buffers.size()
    :vector(buffers) => buffers.size()
    :stretches(buffers) => buffers.size()
  }
}

// Writes `long * short` to an empty file, which `sum.finish` then has to cut to its length.
pub fn Workspace.multiply(
  edit self,
  long: Operand,
  short: Operand,
  product: io.File,
  edit sum: Sum,
  scratch_folder: Path,
) -> Moved {
  claim never uses io.File.sync

  match edit self {
    :compact(buffers) => buffers.multiply(long, short, product, edit sum, scratch_folder)
    :vector(buffers) => buffers.multiply(long, short, product, edit sum, scratch_folder)
    :stretches(buffers) => buffers.multiply(long, short, product, edit sum)
  }
}

// Does some of a pass, in a run that saves its progress.
pub fn Workspace.advance(
  edit self,
  batch: Batch,
  long: Operand,
  short: Operand,
  product: io.File,
  edit sum: Sum,
) -> Moved {
  match edit self {
    :compact(buffers) => buffers.advance(batch, long, short, product, edit sum)
    :vector(buffers) => buffers.advance(batch, long, short, product, edit sum)
    :stretches(buffers) => buffers.advance(batch, long, short, product, edit sum)
  }
}

// Passes `f` each part of what one batch leaves in memory for the next.
pub fn Workspace.lend_kept<E>(edit self, f: fn(edit [u8]) fails E) {
  match edit self {
    :compact(_) => {}
    :vector(buffers) => buffers.lend_shelves(f)
    :stretches(buffers) => buffers.lend_overlap(f)
  }
}

// Passes `f` a buffer of at least two of a grid's elements.
pub fn Workspace.lend_strip<E>(edit self, f: fn(edit [u8]) fails E) {
  match edit self {
    :compact(buffers) => f(edit buffers.strips)
    :vector(buffers) => buffers.lend_strip(f)
    :stretches(_) => panic("stretches have no grid")
  }
}

// Gives up the strips, for the check to read into.
pub fn Workspace.into_strips(take self) -> List<List<u8>> {
  match take self {
    :compact(buffers) => [buffers.strips]
    :vector(buffers) => buffers.into_strips()
    :stretches(buffers) => buffers.into_strips()
  }
}
