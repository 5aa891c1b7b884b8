// Layouts for the compact method: how to cut the operands up and lay them out, for a given memory
// limit.
import ./convolution
import ./sizes { ProductSize, TooLittleMemory }
import ./transform { Workers }
import ./words { word }

// A number of levels of the transform. Even the largest product needs no more than this.
pub type Levels = Int where 0 <= it <= 32

// Each operand is cut into pieces and padded with zeros, to make 2^levels elements of a ring.
pub data Cutting { levels: Levels, piece_size: Size, element_size: Size }

pub fn Cutting.new(product_size: ProductSize, levels: Levels) -> Cutting {
  claim result.levels == levels

  // The pieces span the product, so none of it wraps around.
  claim result.piece_size * (1 << levels) >= product_size

  // A sum of 2^levels products of pieces is below the modulus.
  claim 8 * (result.element_size - word) >= 16 * result.piece_size + levels

  // 2 has order 2n in the ring, so some power of 2 is a root of unity of order 2^levels.
  claim 16 * (result.element_size - word) % (1 << levels) == 0

  piece_size = max(product_size, 1).ceil_div(1 << levels).round_up(word)
  body_size = convolution.ring_size(2 * piece_size + word, max(levels - 1, 0))
  Cutting { levels, piece_size, element_size: body_size + word }
}

pub fn Cutting.count(self) -> Int { 1 << @levels }

// The ring is the integers modulo 2^result + 1.
pub fn Cutting.ring_bits(self) -> Int { 8 * (@element_size - word) }

// The size of one operand's scratch file.
pub fn Cutting.grid_size(self) -> Int { @element_size * @count() }

// The same for claims, in which it can't overflow.
pub spec fn Cutting.grid_bytes(self) -> Int { @element_size * (1 << @levels) }

// The most that one coefficient carries into the next.
pub fn Cutting.carry_size(self) -> Int { @piece_size + word }

// The method cuts n bytes into about the square root of n pieces. With many fewer, it only moves
// the work into the products of pieces. With 16 times as many, the ring has to grow to hold their
// roots of unity.
pub fn fewest_levels(product_size: ProductSize) -> Levels {
  max(product_size.bit_width() - 1, 0) / 2
}

const extra_levels = 4

// The elements form a grid with rows of 2^row_levels. The columns are transformed in passes of up
// to `column_levels` each. With no levels left for columns, all the work is done in memory.
pub data Layout { cutting: Cutting, row_levels: Levels, column_levels: Levels, is_square: Bool }
  where row_levels <= cutting.levels and column_levels >= 1

// The number of operands that are transformed, each in a grid of its own.
pub fn Layout.grids(self) -> Int {
  if @is_square { 1 } else { 2 }
}

// The number of passes over the columns, in each direction.
pub fn Layout.column_passes(self) -> Int {
  (@cutting.levels - @row_levels).ceil_div(@column_levels)
}

// The levels of the outer passes, which read an operand or write the product. They get what's left
// over, since the last one also needs room for a carry in each of its rows.
pub fn Layout.outer_levels(self) -> Levels {
  @cutting.levels - @row_levels - max(@column_passes() - 1, 0) * @column_levels
}

pub fn Layout.carries_size(self) -> Int { @cutting.carry_size() << @outer_levels() }

// The memory for the strips of whichever pass needs most.
pub fn Layout.strips_size(self) -> Int {
  two_rows = (2 * @cutting.element_size) << @row_levels
  if @column_passes() == 0 { return two_rows + @carries_size() }
  outer = (@cutting.element_size << @outer_levels()) + @carries_size()
  inner = if @column_passes() > 1 { @cutting.element_size << @column_levels } else { 0 }
  max(two_rows, max(outer, inner))
}

// The size of all the working buffers together.
pub fn Layout.memory(self, workers: Workers) -> Int {
  @strips_size() + workers * convolution.scratch_size(@cutting.element_size)
}

// The bytes that go to and from the scratch files. Each pass over the columns writes each
// operand's grid, which the next pass reads, and on the way back it reads the one that was written.
pub fn Layout.traffic(self) -> i128 {
  2 * (@grids() + 1) * i128(@column_passes()) * @cutting.grid_size()
}

pub fn layouts(product_size: ProductSize, is_square: Bool) -> List<Layout> {
  claim every layout in result {
    layout.cutting == Cutting(product_size, layout.cutting.levels) and layout.is_square == is_square
  }

  var all = List<Layout>()
  fewest = fewest_levels(product_size)
  for levels in fewest..fewest + extra_levels + 1 {
    cutting = Cutting(product_size, levels)
    for row_levels in reverse 0..levels + 1 {
      for column_levels in reverse 1..max(levels - row_levels, 1) + 1 {
        all.push(Layout { cutting, row_levels, column_levels, is_square })
      }
    }
  }

  all
}

pub data Plan { layout: Layout, workers: Workers }

// The memory for all the workers' scratch space.
pub fn Plan.scratch_size(self) -> Int {
  @workers * convolution.scratch_size(@layout.cutting.element_size)
}

pub fn Plan.memory(self) -> Int { @layout.memory(@workers) }

// Returns the plan that moves the fewest bytes within `limit`. Among equals it takes the one that
// leaves room for the most workers, and then the one with the fewest pieces and the longest rows.
pub fn choose(product_size: ProductSize, is_square: Bool, limit: Int, cores: Int) -> Plan {
  claim if succeeds { result.memory() <= limit }
  claim if succeeds {
    every other in layouts(product_size, is_square) {
      if other.memory(1) <= limit { result.layout.traffic() <= other.traffic() }
    }
  }

  claim fails == every other in layouts(product_size, is_square) { other.memory(1) > limit }
  claim if fails TooLittleMemory { least } {
    (any other in layouts(product_size, is_square) { other.memory(1) == least })
      and every other in layouts(product_size, is_square) { other.memory(1) >= least }
  }

  claim if succeeds {
    layouts(product_size, is_square).has(result.layout) and result.layout.memory(1) <= limit
  }

  all = layouts(product_size, is_square)
  fitting = all.filter(layout => layout.memory(1) <= limit)
  best = fitting.min_by(layout => (layout.traffic(), -most_workers(layout, limit, cores))) else {
    smallest = all.min_by(layout => layout.memory(1)) else panic("every size has a layout")
    fail TooLittleMemory { least: smallest.memory(1) }
  }

  Plan { layout: best, workers: most_workers(best, limit, cores) }
}

pub fn most_workers(layout: Layout, limit: Int, cores: Int) -> Workers {
  claim result == 1 or layout.memory(result) <= limit

  var workers: Workers = 1
  while 2 * workers <= min(cores, 256) and layout.memory(2 * workers) <= limit { workers *= 2 }
  workers
}
