// Carries a plan out: transforms each operand into a scratch file, multiplies them a row at a time,
// and transforms the result back into the product's file.
import file_changes
import ./convolution
import ./counted { CountedFile, Traffic }
import ./pieces { Assembly, Operand }
import ./plan { Layout, Plan }
import ./strips { Pass, Strip }
import ./transform { Direction, Node }

// All of the working buffers. They're allocated once, and every pass borrows its parts from them.
pub type Workspace { pub readonly plan: Plan, pub strips: List<u8>, scratch: List<u8> }

pub fn Workspace.new(plan: Plan) -> Workspace {
  claim result.size() == plan.memory()

  Workspace {
    plan,
    strips: List.filled(plan.layout.strips_size(), 0),
    scratch: List.filled(plan.scratch_size(), 0),
  }
}

pub fn Workspace.size(self) -> Int { @strips.size + @scratch.size }

// What a multiplication moved. `seams` is for the carries between rows, which depend on the data.
// `saves` is for the bookkeeping of a run that saves its progress.
pub data Moved {
  operands: Traffic = Traffic {},
  scratch: Traffic = Traffic {},
  product: Traffic = Traffic {},
  seams: Traffic = Traffic {},
  saves: Traffic = Traffic {},
}

pub fn Moved.plus(self, other: Moved) -> Moved {
  Moved {
    operands: @operands.plus(other.operands),
    scratch: @scratch.plus(other.scratch),
    product: @product.plus(other.product),
    seams: @seams.plus(other.seams),
    saves: @saves.plus(other.saves),
  }
}

pub fn Moved.all(self) -> Traffic {
  @operands.plus(@scratch).plus(@product).plus(@seams).plus(@saves)
}

// Writes `a * b` to an empty file. The scratch files have no names, so they go when the program
// does.
pub fn Workspace.multiply(
  edit self,
  edit a: Operand,
  edit b: Operand,
  edit product: CountedFile,
  scratch_folder: Path,
) -> Moved {
  claim if succeeds and @plan.layout.traffic() returns planned { result.scratch.bytes() == planned }

  claim @plan == old @plan

  layout = @plan.layout
  var assembly = Assembly(layout.cutting, 1 << layout.outer_levels(), a.size + b.size)
  var scratch = Traffic {}
  if layout.column_passes() == 0 {
    @multiply_in_memory(edit a, edit b, edit assembly, edit product)
  } else {
    var grid = CountedFile(file_changes.create_unnamed(scratch_folder))
    @transform_operand(edit a, edit grid)
    if layout.is_square {
      @square_rows(edit grid)
    } else {
      // This one is dropped here, which frees its disk space for the product.
      var other = CountedFile(file_changes.create_unnamed(scratch_folder))
      @transform_operand(edit b, edit other)
      @multiply_rows(edit grid, edit other)
      scratch = other.take_traffic()
    }

    @transform_back(edit grid, edit assembly, edit product)
    scratch = scratch.plus(grid.take_traffic())
  }

  written = product.take_traffic()
  carries = layout.carries_size()
  assembly.finish(edit product, @strips[..carries], edit @strips[carries..])
  operands = a.source.take_traffic().plus(b.source.take_traffic())
  Moved { operands, scratch, product: written, seams: product.take_traffic() }
}

// The whole grid is one row. Like `transform_back`, this leaves its carry at the start of `strips`.
fn Workspace.multiply_in_memory(
  edit self,
  edit a: Operand,
  edit b: Operand,
  edit assembly: Assembly,
  edit product: CountedFile,
) {
  claim @plan == old @plan

  cutting = @plan.layout.cutting
  @strips.edit_split(cutting.carry_size(), (edit carry, edit rows) => {
    size = cutting.grid_size()
    a.load(cutting, 0, edit rows[..size])
    if @plan.layout.is_square {
      rows.copy_items(0, size, size)
    } else {
      b.load(cutting, 0, edit rows[size..2 * size])
    }

    convolve_rows(@plan, 0, edit rows[..2 * size], edit @scratch)
    carry.fill(0)
    assembly.add(edit product, 0, edit rows[..size], edit carry)
  })
}

fn Workspace.transform_operand(edit self, edit operand: Operand, edit grid: CountedFile) {
  proved require @plan.layout.column_passes() >= 1
  claim @plan == old @plan
  claim if succeeds {
    grid.moved()
      == (old grid).moved()
        + (2 * @plan.layout.column_passes() - 1) * @plan.layout.cutting.grid_bytes()
  }

  layout = @plan.layout
  pass = strips.outer_pass(layout)
  edit buffer = @strips[..pass.strip_size()]
  for number in 0..pass.strip_count() {
    invariant grid.moved() == (old grid).moved() + number * buffer.size

    strip = pass.strip(number)
    strip.each_run(edit buffer, (first, edit run) => operand.load(pass.cutting, first, edit run))
    transform.parallel_columns(
      :forward,
      edit buffer,
      strip.node,
      pass.levels,
      @plan.workers,
      edit @scratch,
    )
    write_strip(edit grid, strip, edit buffer)
  }

  for number in 1..layout.column_passes() {
    invariant @plan == old @plan
      and grid.moved() == (old grid).moved() + (2 * number - 1) * layout.cutting.grid_bytes()

    @transform_grid(:forward, strips.inner_pass(layout, number), edit grid)
  }
}

fn Workspace.transform_grid(edit self, direction: Direction, pass: Pass, edit grid: CountedFile) {
  proved require pass.width == 0 or pass.covers_grid()
  claim @plan == old @plan
  claim if succeeds {
    grid.moved() == (old grid).moved() + 2 * pass.cutting.grid_bytes()
  }

  edit buffer = @strips[..pass.strip_size()]
  for number in 0..pass.strip_count() {
    invariant grid.moved() == (old grid).moved() + 2 * number * buffer.size

    strip = pass.strip(number)
    read_strip(edit grid, strip, edit buffer)
    transform.parallel_columns(
      direction,
      edit buffer,
      strip.node,
      pass.levels,
      @plan.workers,
      edit @scratch,
    )
    write_strip(edit grid, strip, edit buffer)
  }
}

// One visit to each row finishes both transforms, multiplies, and starts the inverse.
fn Workspace.multiply_rows(edit self, edit grid: CountedFile, edit other: CountedFile) {
  claim @plan == old @plan
  claim if succeeds {
    grid.moved() == (old grid).moved() + 2 * @plan.layout.cutting.grid_bytes()
      and other.moved() == (old other).moved() + @plan.layout.cutting.grid_bytes()
  }

  layout = @plan.layout
  size = layout.cutting.element_size << layout.row_levels
  edit rows = @strips[..2 * size]
  for row in 0..layout.cutting.count() >> layout.row_levels {
    invariant grid.moved() == (old grid).moved() + 2 * row * size
      and other.moved() == (old other).moved() + row * size

    grid.read(row * size, edit rows[..size])
    other.read(row * size, edit rows[size..])
    convolve_rows(@plan, row, edit rows, edit @scratch)
    grid.write(row * size, rows[..size])
  }
}

// The same for a square, whose second row is a copy of the first.
fn Workspace.square_rows(edit self, edit grid: CountedFile) {
  claim @plan == old @plan
  claim if succeeds {
    grid.moved() == (old grid).moved() + 2 * @plan.layout.cutting.grid_bytes()
  }

  layout = @plan.layout
  size = layout.cutting.element_size << layout.row_levels
  edit rows = @strips[..2 * size]
  for row in 0..layout.cutting.count() >> layout.row_levels {
    invariant grid.moved() == (old grid).moved() + 2 * row * size

    grid.read(row * size, edit rows[..size])
    rows.copy_items(0, size, size)
    convolve_rows(@plan, row, edit rows, edit @scratch)
    grid.write(row * size, rows[..size])
  }
}

// Multiplies the first of two rows by the second. This also divides out, ahead of time, all the
// doubling that the inverse transform does.
fn convolve_rows(plan: Plan, row: Int, edit rows: [u8], edit scratch: [u8]) {
  cutting = plan.layout.cutting
  node = Node.cyclic(cutting.element_size).descendant(cutting.levels - plan.layout.row_levels, row)
  size = rows.size / 2
  convolution.parallel_convolve(
    edit rows[..size],
    edit rows[size..],
    node,
    cutting.levels,
    plan.workers,
    edit scratch,
  )
}

fn Workspace.transform_back(
  edit self,
  edit grid: CountedFile,
  edit assembly: Assembly,
  edit product: CountedFile,
) {
  proved require @plan.layout.column_passes() >= 1
  claim @plan == old @plan
  claim if succeeds {
    grid.moved()
      == (old grid).moved()
        + (2 * @plan.layout.column_passes() - 1) * @plan.layout.cutting.grid_bytes()
  }

  layout = @plan.layout
  for number in reverse 1..layout.column_passes() {
    invariant @plan == old @plan
      and grid.moved()
        == (old grid).moved() + 2 * (layout.column_passes() - number) * layout.cutting.grid_bytes()

    @transform_grid(:inverse, strips.inner_pass(layout, number), edit grid)
  }

  pass = strips.outer_pass(layout)
  @strips.edit_split(layout.carries_size(), (edit carries, edit rest) => {
    carries.fill(0)
    edit buffer = rest[..pass.strip_size()]
    spec before = grid.moved()
    for number in 0..pass.strip_count() {
      invariant grid.moved() == before + number * buffer.size

      strip = pass.strip(number)
      read_strip(edit grid, strip, edit buffer)
      transform.parallel_columns(
        :inverse,
        edit buffer,
        strip.node,
        pass.levels,
        @plan.workers,
        edit @scratch,
      )
      strip.each_run(
        edit buffer,
        (first, edit run) => assembly.add(edit product, first, edit run, edit carries),
      )
    }
  })
}

fn read_strip(edit grid: CountedFile, strip: Strip, edit buffer: [u8]) {
  proved require strip.fills(buffer.size)
  claim if succeeds { grid.moved() == (old grid).moved() + buffer.size }

  spec var runs = 0
  strip.each_run(edit buffer, (first, edit run) => {
    grid.read(first * strip.node.element_size, edit run)
    spec runs += 1
  })
}

fn write_strip(edit grid: CountedFile, strip: Strip, edit buffer: [u8]) {
  proved require strip.fills(buffer.size)
  claim if succeeds { grid.moved() == (old grid).moved() + buffer.size }

  spec var runs = 0
  strip.each_run(edit buffer, (first, edit run) => {
    grid.write(first * strip.node.element_size, run)
    spec runs += 1
  })
}
