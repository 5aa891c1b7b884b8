// Where the strips of a pass over the columns lie in the compact method's grid.
import ./compact_plan { Cutting, Layout, Levels }
import ./transform { Node }

// A pass does `levels` levels of the transform, below `depth` that come before it. Those have split
// the elements into 2^depth parts. The pass sees each part as a grid of 2^levels rows, and takes
// `width` of its columns at a time.
pub data Pass { cutting: Cutting, depth: Levels, levels: Levels, width: Int }

// Whether its strips add up to the whole grid.
pub spec fn Pass.covers_grid(self) -> Bool {
  @width >= 1
    and ((1 << @cutting.levels) >> @levels) / @width * ((@width * @cutting.element_size) << @levels)
      == @cutting.grid_bytes()
}

proof fn width_divides(all: Levels, depth: Levels, levels: Levels, widest: Int, width: Int) {
  require 0 <= widest <= 62, width >= 1, width == min(1 << widest, (1 << all) >> (depth + levels))
  claim (1 << all) / (1 << levels) / width * (width << levels) == 1 << all

  used = min(widest, all - depth - levels)
  shift_of_sum(all - depth - levels, depth + levels)
  prove width == 1 << used
  quotient_bound(1 << all, 1 << levels, 1 << (all - levels))
  shift_of_sum(all - levels - used, used)
  quotient_bound(1 << (all - levels), width, 1 << (all - levels - used))
}

// Returns the pass with the widest strips that fit in `room` bytes, since a wider strip is read and
// written in longer runs.
fn Pass.new(cutting: Cutting, depth: Levels, levels: Levels, room: Int) -> Pass {
  claim result.cutting == cutting and result.depth == depth and result.levels == levels
  claim result.width == 0 or result.covers_grid()

  fitting = room / (cutting.element_size << levels)
  width = min(1 << (fitting.bit_width() - 1), cutting.count() >> (depth + levels))
  proof if width >= 1 {
    width_divides(cutting.levels, depth, levels, fitting.bit_width() - 1, width)
  }

  Pass { cutting, depth, levels, width }
}

// The pass that reads an operand, and in the other direction writes the product.
pub fn outer_pass(layout: Layout) -> Pass {
  claim result.cutting == layout.cutting and (result.width == 0 or result.covers_grid())

  Pass(layout.cutting, 0, layout.outer_levels(), layout.strips_size() - layout.carries_size())
}

// The passes between the outer one and the rows, numbered from 1.
pub fn inner_pass(layout: Layout, number: Int) -> Pass {
  claim result.cutting == layout.cutting and (result.width == 0 or result.covers_grid())

  depth = layout.outer_levels() + (number - 1) * layout.column_levels
  Pass(layout.cutting, depth, layout.column_levels, layout.strips_size())
}

pub fn Pass.strip_count(self) -> Int { (@cutting.count() >> @levels) / @width }

pub fn Pass.strip_size(self) -> Int { (@width * @cutting.element_size) << @levels }

// The same for claims, in which it can't overflow.
pub spec fn Pass.strip_bytes(self) -> Int { (@width * @cutting.element_size) << @levels }

// A strip is one run of neighboring elements from each row. `first` and `row_length` count
// elements.
pub data Strip { node: Node, first: Int, row_length: Int, run_size: Int }

// Whether this many bytes are a whole number of its runs.
pub spec fn Strip.fills(self, size: Int) -> Bool { @run_size >= 1 and size % @run_size == 0 }

// A part's strips are numbered from left to right.
pub fn Pass.strip(self, number: Int) -> Strip {
  proved require @width >= 1
  claim result.fills((@width * @cutting.element_size) << @levels)
  claim never allocates

  part_length = @cutting.count() >> @depth
  row_length = part_length >> @levels
  (part, column) = (number * @width / row_length, number * @width % row_length)
  Strip {
    node: Node.cyclic(@cutting.element_size).descendant(@depth, part),
    first: part * part_length + column,
    row_length,
    run_size: @width * @cutting.element_size,
  }
}

// Passes `f` each of the strip's runs in `buffer`, with the number of its first element.
pub fn Strip.each_run<E>(self, edit buffer: [u8], f: fn(Int, edit [u8]) fails E) {
  for row in 0..buffer.size / @run_size {
    f(@first + row * @row_length, edit buffer.chunk(row, @run_size))
  }
}
