// Layouts for the vector method, in which every worker has strips of its own.
//
// The ring's size is a power of two, for the sake of digits.stet, so it's the number of rows that's
// fitted to the product.
import ./digits
import ./powers
import ./rounding { added_to, page }
import ./rows
import ./sizes { ProductSize, Sizes }
import ./slots { Ring }
import ./spectra
import ./truncated { slots_for, span_of }
import ./words { word }

// Where the rows of the shorter operand's transform come from.
pub type Second =
  | same     // They're the other's, for a square.
  | held     // It's kept in memory, and is so short that each row is made from it directly.
  | gridded  // It has a grid of its own.

// Where the grids are kept between passes.
pub type Storage =
  | memory
  | files   // Slots go to the scratch files as they are.
  | packed  // Only their elements' bodies do. Each one's top is a byte in memory.

// The grid has `rows` of `columns` elements. On the way back, each two rows are joined into one,
// which halves a column and lets the product be written in longer runs.
pub data Shape {
  sizes: Sizes,
  ring: Ring,
  piece_size: Size,
  rows: Int,
  columns: Int,
  second: Second,
  storage: Storage,
}

// All that the passes take for granted about a shape.
pub spec fn Shape.is_sound(self) -> Bool {
  @has_grid() and @spans_product() and @has_roots() and @has_bits() and @suits_second()
}

pub spec fn Shape.has_grid(self) -> Bool {
  8192 <= @ring.size <= 32768
    and @ring.size / 2 - word <= @piece_size < @ring.size / 2
    and 2 <= @rows <= 1 << 20
    and @rows % 2 == 0
    and 2 <= @columns <= 1 << 20
    and @columns.is_power_of_two()
}

// So none of the product wraps around, and its last word is written whole.
pub spec fn Shape.spans_product(self) -> Bool {
  @rows * @columns * @piece_size >= (@sizes.long + @sizes.short).round_up(word)
}

// The square root of 2 has order 4n, so some power of it is a root of unity for the whole grid.
pub spec fn Shape.has_roots(self) -> Bool {
  require @has_grid()

  4 * @ring.bits() % (span_of(@rows) * @columns) == 0
}

pub spec fn Shape.has_bits(self) -> Bool {
  require @has_grid()

  @ring.can_sum(@piece_size, @sizes.short)
}

// Only one file is squared. A held operand's pieces are added up with no shifts, so they and every
// row's twist have to be whole words.
pub spec fn Shape.suits_second(self) -> Bool {
  require @has_grid()

  match @second {
    :same => @sizes.is_square
    :held => @piece_size % word == 0 and 2 * @ring.bits() % (64 * span_of(@rows)) == 0
    :gridded => true
  }
}

fn pieces_in(product_size: ProductSize, piece_size: Size) -> Int {
  product_size.round_up(word).ceil_div(piece_size)
}

pub fn Shape.grids(self) -> Int {
  if @second is :gridded { 2 } else { 1 }
}

// What one element takes in a grid.
pub fn Shape.stored_size(self) -> Size {
  if @storage is :packed { @ring.size } else { @ring.slot_size() }
}

pub fn Shape.column_size(self) -> Int { @rows * @stored_size() }

pub fn Shape.grid_size(self) -> Int { @columns * @column_size() }

// Each operand's grid is written and read, and so is the product's.
pub fn Shape.traffic(self) -> Int {
  if @storage is :memory { 0 } else { 2 * (@grids() + 1) * @grid_size() }
}

// The number of elements that each step of the passes moves.
pub spec fn Shape.column_length(self) -> Int { @rows }

pub spec fn Shape.pair_length(self) -> Int { 2 * @columns }

pub spec fn Shape.product_column_length(self) -> Int { @rows / 2 }

// Each grid's columns are written. Each pair of rows is read from each grid, and written to the
// first. Then the product's columns are read.
pub proof fn steps_add_up(shape: Shape) {
  spec elements = shape.grids() * shape.columns * shape.column_length()
    + shape.rows / 2 * (shape.grids() + 1) * shape.pair_length()
    + 2 * shape.columns * shape.product_column_length()

  require shape.has_grid(), shape.storage is not :memory

  claim shape.traffic() == elements * shape.stored_size()
}

// What one of the product's coefficients carries into the next.
pub fn Shape.carry_size(self) -> Size { @ring.carry_size() }

// The part of a strip that a column of the product is transformed in.
pub fn Shape.product_column_size(self) -> Int { slots_for(@rows / 2) * @ring.slot_size() }

// The product is written in runs that start at multiples of their size, which is a power of two, so
// that the system can cache each as one block. With shorter runs, the workers mostly wait to write.
const least_run = 16 << 10

// A worker's strip holds a column, or two rows of one operand and one of the other, or a column of
// the product and a carry and a run for each of its rows.
pub fn Shape.strip_size(self) -> Int {
  row_slots = @columns * if @second is :same { 2 } else { 3 }
  product = @product_column_size() + @rows / 2 * (@carry_size() + least_run)
  max(max(slots_for(@rows), row_slots) * @ring.slot_size(), product)
}

// The longest runs that a strip has room for.
pub fn Shape.run_size(self) -> Size {
  room = (@strip_size() - @product_column_size()) / (@rows / 2) - @carry_size()
  1 << (room.bit_width() - 1)
}

// Each pass has room in a strip.
pub proof fn strips_have_room(shape: Shape) {
  spec (room, height) = (shape.ring.slots_in(shape.strip_size()), shape.rows / 2)

  require shape.has_grid()

  claim slots_for(shape.rows) <= room
    and shape.rows <= room
    and shape.rows * shape.ring.slot_size() <= shape.strip_size()
  claim shape.columns * (if shape.second is :same { 2 } else { 3 }) <= room
  claim slots_for(height) <= room and 1 <= shape.run_size() <= 1 << 40
  claim shape.product_column_size() + height * shape.run_size() + height * shape.carry_size()
    <= shape.strip_size()

  (ring, size) = (shape.ring, shape.strip_size())
  slots.slot_is_inside(ring, size, slots_for(shape.rows) - 1)
  slots.slot_is_inside(ring, size, shape.columns * (if shape.second is :same { 2 } else { 3 }) - 1)
  slots.slot_is_inside(ring, size, slots_for(height) - 1)
  left = size - shape.product_column_size()
  quotient_bound(left, height, shape.carry_size() + least_run)
  prove shape.run_size() + shape.carry_size() <= left / height
}

pub fn Shape.held_size(self) -> Int {
  if @second is :held { @sizes.short.round_up(word) } else { 0 }
}

// What's kept in memory of one grid.
pub fn Shape.shelved_grid_size(self) -> Size {
  match @storage {
    :memory => @grid_size()
    :files => 0
    :packed => @rows * @columns
  }
}

pub fn Shape.shelved_size(self) -> Size { @grids() * @shelved_grid_size() }

// Grids in memory are cut into shelves that the runtime doesn't round up, since that would add up
// over many of them.
pub const largest_shelf = rounding.longest_unrounded

// The runtime takes a page more for each full shelf.
pub fn Shape.shelf_headers_size(self) -> Int { @shelved_size() / largest_shelf * page }

// The buffers that each worker has to itself.
pub fn Shape.worker_size(self) -> Int { @strip_size() + rows.scratch_size(@ring, @second is :same) }

// The size of all the working buffers together.
pub fn Shape.memory(self, workers: Int) -> Int {
  table = spectra.table_size(digits.items_for(@ring.size))
  @held_size() + @shelved_size() + @shelf_headers_size() + table + workers * @worker_size()
}

// Below this, the compact method's layouts take a few milliseconds, and pad the product less.
pub const least_product = 64 << 10

// Making a row from more of a held operand's rows than this takes longer than a grid does.
const most_held_rows = 8

// The smallest ring that has enough roots of unity. The square root of 2 has order 4n.
fn ring_for(product_size: ProductSize) -> Ring? {
  claim if result is some(ring) {
    8192 <= ring.size <= 32768 and pieces_in(product_size, ring.piece_size()) <= 4 * ring.bits()
  }

  rings = [8192, 16384, 32768].map(size => Ring { size })
  copy try rings.first_where(ring => pieces_in(product_size, ring.piece_size()) <= 4 * ring.bits())
}

// Whether the ring has the bits and the roots for pieces of this size.
spec fn can_cut(sizes: Sizes, ring: Ring, piece_size: Size) -> Bool {
  8192 <= ring.size <= 32768
    and ring.size / 2 - word <= piece_size < ring.size / 2
    and ring.can_sum(piece_size, sizes.short)
    and 3 <= pieces_in(sizes.product(), piece_size) <= 4 * ring.bits()
}

fn Shape.new(sizes: Sizes, ring: Ring, piece_size: Size, columns: Int, second: Second) -> Shape {
  require columns >= 1
  proved require can_cut(sizes, ring, piece_size)
  proved require columns.is_power_of_two(), 2 <= columns <= 2 * ring.bits()
  claim result.sizes == sizes and result.ring == ring and result.second == second
  claim result.piece_size == piece_size
  claim result.has_grid() and result.spans_product() and result.has_roots() and result.has_bits()

  pieces = pieces_in(sizes.product(), piece_size)
  count = pieces.ceil_div(columns).round_up(2)
  prove count * columns >= pieces
  proof rows_have_roots(pieces, columns, count, 4 * ring.bits())
  Shape { sizes, ring, piece_size, rows: count, columns, second, storage: :files }
}

// The grid whose strips are smallest. Of two such, it's the one with the longer rows.
fn shape_for(sizes: Sizes, ring: Ring, piece_size: Size, second: Second) -> Shape {
  proved require can_cut(sizes, ring, piece_size)
  claim result.sizes == sizes and result.ring == ring and result.second == second
  claim result.piece_size == piece_size
  claim result.has_grid() and result.spans_product() and result.has_roots() and result.has_bits()

  pieces = pieces_in(sizes.product(), piece_size)
  all = List.filled_by(
    span_of(pieces).trailing_zeros() - 1,
    levels => Shape(sizes, ring, piece_size, 2 << levels, second),
  )
  all.min_by(shape => (shape.strip_size(), shape.rows)) else panic("there are at least four pieces")
}

fn can_hold(shape: Shape) -> Bool {
  proved require shape.has_grid()
  claim if result { 2 * shape.ring.bits() % (64 * span_of(shape.rows)) == 0 }

  shape.sizes.short <= most_held_rows * shape.columns * shape.piece_size
    and 64 * span_of(shape.rows) <= 2 * shape.ring.bits()
}

// Each byte that a piece is short of half the ring leaves 16 bits to count its products with.
fn longest_piece(ring: Ring, short: Size) -> Size {
  longest = ring.size / 2 - 1
  if short <= longest << 16 { longest } else { longest - 1 }
}

// The last one is packed, and has the longest pieces. It needs a little more memory, but moves a
// percent less, which is what it takes to move no more than the compact method.
pub fn shapes(sizes: Sizes) -> List<Shape> {
  claim every shape in result { shape.is_sound() and shape.sizes == sizes }

  if sizes.product() < least_product { return [] }
  ring = ring_for(sizes.product()) else return []
  var all = List<Shape>()
  if sizes.is_square {
    all.push(shape_for(sizes, ring, ring.piece_size(), :same))
  } else {
    held = shape_for(sizes, ring, ring.piece_size(), :held)
    if can_hold(held) { all.push(held) }
    all.push(shape_for(sizes, ring, ring.piece_size(), :gridded))
  }

  second: Second = if sizes.is_square { :same } else { :gridded }
  lean = shape_for(sizes, ring, longest_piece(ring, sizes.short), second)
  all.map(shape => Shape { ..shape, storage: :memory }) + all + [Shape { ..lean, storage: :packed }]
}

pub data Team { shape: Shape, workers: Int } where workers >= 1

pub fn Team.memory(self) -> Int { @shape.memory(@workers) }

// What the runtime adds to its buffers.
pub fn Team.rounded_by(self) -> Int {
  @workers * added_to(@shape.strip_size()) + added_to(@shape.held_size())
}

// A grid is kept in this many files. That's enough that two workers seldom write to one at once,
// and well within a limit of 256 open files.
pub fn Team.parts_per_grid(self) -> Int { min(min(4 * @workers - 3, 64), @shape.columns) }

// The columns are dealt out among those files in turn.
pub fn Team.part_sizes(self) -> List<Int> {
  parts = @parts_per_grid()
  List.filled_by(parts, part => (@shape.columns - part).ceil_div(parts) * @shape.column_size())
}

// Returns the shape that moves the fewest bytes within `limit`. Among equals it takes the one that
// leaves room for the most workers.
pub fn choose(sizes: Sizes, limit: Int, cores: Int) -> Team? {
  claim if result is some(team) {
    team.workers <= team.shape.columns and team.shape.memory(1) <= limit
  }

  claim if result is some(team) { team.memory() <= limit and shapes(sizes).has(team.shape) }
  claim if result is some(team) {
    every other in shapes(sizes) {
      if other.memory(1) <= limit { team.shape.traffic() <= other.traffic() }
    }
  }

  claim (result is none) == every other in shapes(sizes) { other.memory(1) > limit }

  all = shapes(sizes)
  var best: Team? = none
  for at, shape in all {
    invariant if best is some(team) { all.has(team.shape) and team.shape.memory(1) <= limit }

    invariant every other in all[..at] {
      other.memory(1) > limit or (best is some(team) and team.shape.traffic() <= other.traffic())
    }

    if shape.memory(1) > limit { continue }
    next = Team { shape, workers: most_workers(shape, limit, cores) }
    if best is some(team) and team.rank() <= next.rank() { continue }
    best = next
  }

  team_for((try best).shape, limit, cores)
}

fn Team.rank(self) -> (Int, Int) { (@shape.traffic(), -@workers) }

// Gives a shape as many workers as `limit` has room for.
pub fn team_for(shape: Shape, limit: Int, cores: Int) -> Team {
  proved require shape.is_sound(), shape.memory(1) <= limit
  claim result.shape == shape and result.workers <= shape.columns and result.memory() <= limit

  Team { shape, workers: most_workers(shape, limit, cores) }.thinned(limit)
}

// Takes workers away while the runtime's rounding is too much for `limit`.
pub fn Team.thinned(self, limit: Int) -> Team {
  proved require @shape.is_sound(), @memory() <= limit
  claim result.shape == @shape and result.workers <= @workers and result.memory() <= limit

  var team = self
  while rounding.is_crowded(team.workers, team.rounded_by(), limit - team.memory()) {
    team.workers -= 1
  }

  team
}

fn most_workers(shape: Shape, limit: Int, cores: Int) -> Int {
  claim result == 1 or (shape.memory(result) <= limit and result <= shape.columns)

  var workers = 1
  while workers < min(cores, shape.columns) {
    room = rounding.room_for_cores(workers + 1, shape.strip_size())
    if shape.memory(workers + 1) + room > limit { break }
    workers += 1
  }

  workers
}

proof fn rows_have_roots(pieces: Int, columns: Int, count: Int, order: Int) {
  require order.is_power_of_two(), order <= 1 << 20, 1 <= pieces <= order
  require columns.is_power_of_two(), 2 <= columns <= order / 2
  require count == pieces.ceil_div(columns).round_up(2)
  claim 2 <= count <= order / 2
    and count * columns <= order
    and order % (span_of(count) * columns) == 0

  powers.divide(columns, order)
  most = order / columns
  prove pieces.ceil_div(columns) <= most
  powers.multiply(span_of(count), columns)
  powers.divide(span_of(count) * columns, order)
}
