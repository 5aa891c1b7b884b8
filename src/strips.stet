// Where the strips of a pass over the columns lie in the grid.
import ./plan { Cutting, Layout, Levels }
import ./transform { Node }

// A pass does `levels` levels of the transform, below `depth` that come before it. Those have split
// the elements into 2^depth parts. The pass sees each part as a grid of 2^levels rows, and takes
// `width` of its columns at a time.
pub data Pass { cutting: Cutting, depth: Levels, levels: Levels, width: Int }

// Returns the pass with the widest strips that fit in `room` bytes, since a wider strip is read and
// written in longer runs.
fn Pass.new(cutting: Cutting, depth: Levels, levels: Levels, room: Int) -> Pass {
  fitting = room / (cutting.element_size << levels)
  width = min(1 << (fitting.bit_width() - 1), cutting.count() >> (depth + levels))
  Pass { cutting, depth, levels, width }
}

// The pass that reads an operand, and in the other direction writes the product.
pub fn outer_pass(layout: Layout) -> Pass {
  Pass(layout.cutting, 0, layout.outer_levels(), layout.strips_size() - layout.carries_size())
}

// The passes between the outer one and the rows, numbered from 1.
pub fn inner_pass(layout: Layout, number: Int) -> Pass {
  depth = layout.outer_levels() + (number - 1) * layout.column_levels
  Pass(layout.cutting, depth, layout.column_levels, layout.strips_size())
}

pub fn Pass.strip_count(self) -> Int { (@cutting.count() >> @levels) / @width }

pub fn Pass.strip_size(self) -> Int { (@width * @cutting.element_size) << @levels }

// A strip is one run of neighboring elements from each row. `first` and `row_length` count
// elements.
pub data Strip { node: Node, first: Int, row_length: Int, run_size: Int }

// A part's strips are numbered from left to right.
pub fn Pass.strip(self, number: Int) -> Strip {
  claim never allocates

  part_length = @cutting.count() >> @depth
  row_length = part_length >> @levels
  (part, column) = (number * @width / row_length, number * @width % row_length)
  Strip {
    node: Node.cyclic(@cutting.element_size).descendant(@depth, part),
    first: part * part_length + column,
    row_length,
    run_size: @width * @cutting.element_size,
  }
}

// Passes `f` each of the strip's runs in `buffer`, with the number of its first element.
pub fn Strip.each_run<E>(self, edit buffer: [u8], f: fn(Int, edit [u8]) fails E) {
  for row in 0..buffer.size / @run_size {
    f(@first + row * @row_length, edit buffer.chunk(row, @run_size))
  }
}
