// The compact method's passes. They transform each operand into a scratch file, multiply those a
// row at a time, and transform the result back into the product's file.
import file_changes
import io
import ./batches { Batch }
import ./compact_plan { Layout, Plan }
import ./compact_strips { Pass, Strip }
import ./convolution
import ./counted { Moved, Traffic }
import ./pieces { Assembly, Operand, Sum }
import ./room
import ./transform { Direction, Node }

// All of the working buffers. They're allocated once, and every pass borrows its parts from them.
pub type Workspace { pub readonly plan: Plan, pub strips: List<u8>, scratch: List<u8> }

pub fn Workspace.new(plan: Plan) -> Workspace {
  claim result.size() == plan.memory()

  Workspace {
    plan,
    strips: List.filled(plan.layout.strips_size(), 0),
    scratch: List.filled(plan.scratch_size(), 0),
  }
}

pub fn Workspace.size(self) -> Int { @strips.size + @scratch.size }

// Writes `a * b` to an empty file. The scratch files have no names, so they go when the program
// does.
pub fn Workspace.multiply(
  edit self,
  a: Operand,
  b: Operand,
  product: io.File,
  edit sum: Sum,
  scratch_folder: Path,
) -> Moved {
  claim if succeeds and @plan.layout.traffic() returns planned { result.scratch.bytes() == planned }

  claim @plan == old @plan

  layout = @plan.layout
  var assembly = Assembly(layout.cutting, 1 << layout.outer_levels(), sum)
  var moved = Moved {}
  if layout.column_passes() == 0 {
    @multiply_in_memory(a, b, edit assembly, product, edit moved)
  } else {
    grid = file_changes.create_unnamed(scratch_folder)
    @transform_operand(a, grid, edit moved)
    if layout.is_square {
      @multiply_rows(grid, grid, edit moved.scratch)
    } else {
      other = file_changes.create_unnamed(scratch_folder)
      @transform_operand(b, other, edit moved)
      @multiply_rows(grid, other, edit moved.scratch)
      room.give_back(other)  // The product needs its disk space.
    }

    @transform_back(grid, edit assembly, product, edit moved)
  }

  carries = layout.carries_size()
  assembly.finish(product, @strips[..carries], edit @strips[carries..], edit moved.seams)
  sum.include(assembly.sum)
  moved
}

// Does some of a stage's steps, in a run that saves its progress.
pub fn Workspace.advance(
  edit self,
  batch: Batch,
  long: Operand,
  short: Operand,
  product: io.File,
  edit sum: Sum,
) -> Moved {
  layout = @plan.layout
  (outer, to) = (compact_strips.outer_pass(layout), batch.outputs[0])
  var moved = Moved {}
  match batch.work {
    :operand(is_short) => {
      operand: read Operand = if is_short { short } else { long }
      for number in batch.first..batch.end { @load_strip(outer, number, operand, to, edit moved) }
    }
    :columns(direction, pass) => for number in batch.first..batch.end {
      inner = compact_strips.inner_pass(layout, pass)
      @transform_strip(direction, inner, number, batch.inputs[0][0], to, edit moved.scratch)
    }
    :rows => for row in batch.first..batch.end {
      (grid, other) = (batch.inputs[0][0], batch.inputs[layout.grids() - 1][0])
      @multiply_row(row, grid, other, to, edit moved.scratch)
    }
    :product(lanes) => for share in batch.shares {
      grid = batch.inputs[0][0]
      var assembly = Assembly(layout.cutting, lanes.rows, sum)
      share.load_carries(to, edit @strips[..layout.carries_size()], edit moved)
      for number in share.first..share.end {
        @assemble_strip(outer, number, grid, edit assembly, product, edit moved)
      }

      share.store_carries(to, @strips[..layout.carries_size()], edit moved)
      sum.include(assembly.sum)
    }
    :patching(_) | :mending(_) | :stretches => panic("the compact method has no such pass")
  }

  moved
}

// The whole grid is one row. Like `transform_back`, this leaves its carry at the start of `strips`.
fn Workspace.multiply_in_memory(
  edit self,
  a: Operand,
  b: Operand,
  edit assembly: Assembly,
  product: io.File,
  edit moved: Moved,
) {
  claim @plan == old @plan
  claim moved.scratch == old moved.scratch

  cutting = @plan.layout.cutting
  @strips.edit_split(cutting.carry_size(), (edit carry, edit rows) => {
    size = cutting.grid_size()
    a.load(cutting, 0, edit rows[..size], edit moved.operands)
    if @plan.layout.is_square {
      rows.copy_items(0, size, size)
    } else {
      b.load(cutting, 0, edit rows[size..2 * size], edit moved.operands)
    }

    convolve_rows(@plan, 0, edit rows[..2 * size], edit @scratch)
    carry.fill(0)
    assembly.add(product, 0, edit rows[..size], edit carry, edit moved.product)
  })
}

fn Workspace.transform_operand(edit self, operand: Operand, grid: io.File, edit moved: Moved) {
  proved require @plan.layout.column_passes() >= 1
  claim @plan == old @plan
  claim if succeeds {
    moved.scratch.bytes()
      == (old moved.scratch).bytes()
        + (2 * @plan.layout.column_passes() - 1) * @plan.layout.cutting.grid_bytes()
  }

  layout = @plan.layout
  pass = compact_strips.outer_pass(layout)
  for number in 0..pass.strip_count() {
    invariant @plan == old @plan
      and moved.scratch.bytes() == (old moved.scratch).bytes() + number * pass.strip_bytes()

    @load_strip(pass, number, operand, grid, edit moved)
  }

  for number in 1..layout.column_passes() {
    invariant @plan == old @plan
      and moved.scratch.bytes()
        == (old moved.scratch).bytes() + (2 * number - 1) * layout.cutting.grid_bytes()

    @transform_grid(:forward, compact_strips.inner_pass(layout, number), grid, edit moved.scratch)
  }
}

fn Workspace.load_strip(
  edit self,
  pass: Pass,
  number: Int,
  operand: Operand,
  grid: io.File,
  edit moved: Moved,
) {
  require pass.width >= 1
  claim @plan == old @plan
  claim if succeeds {
    moved.scratch.bytes() == (old moved.scratch).bytes() + pass.strip_bytes()
  }

  strip = pass.strip(number)
  edit buffer = @strips[..pass.strip_size()]
  strip.each_run(
    edit buffer,
    (first, edit run) => operand.load(pass.cutting, first, edit run, edit moved.operands),
  )
  transform.parallel_columns(
    :forward,
    edit buffer,
    strip.node,
    pass.levels,
    @plan.workers,
    edit @scratch,
  )
  write_strip(grid, strip, edit buffer, edit moved.scratch)
}

fn Workspace.transform_grid(
  edit self,
  direction: Direction,
  pass: Pass,
  grid: io.File,
  edit moved: Traffic,
) {
  proved require pass.width == 0 or pass.covers_grid()
  claim @plan == old @plan
  claim if succeeds {
    moved.bytes() == (old moved).bytes() + 2 * pass.cutting.grid_bytes()
  }

  for number in 0..pass.strip_count() {
    invariant @plan == old @plan
      and moved.bytes() == (old moved).bytes() + 2 * number * pass.strip_bytes()

    @transform_strip(direction, pass, number, grid, grid, edit moved)
  }
}

// Here and for a row, `to` may be the file that's read.
fn Workspace.transform_strip(
  edit self,
  direction: Direction,
  pass: Pass,
  number: Int,
  from: io.File,
  to: io.File,
  edit moved: Traffic,
) {
  require pass.width >= 1
  claim @plan == old @plan
  claim if succeeds {
    moved.bytes() == (old moved).bytes() + 2 * pass.strip_bytes()
  }

  strip = pass.strip(number)
  edit buffer = @strips[..pass.strip_size()]
  read_strip(from, strip, edit buffer, edit moved)
  transform.parallel_columns(
    direction,
    edit buffer,
    strip.node,
    pass.levels,
    @plan.workers,
    edit @scratch,
  )
  write_strip(to, strip, edit buffer, edit moved)
}

fn Workspace.multiply_rows(edit self, grid: io.File, other: io.File, edit moved: Traffic) {
  claim @plan == old @plan
  claim if succeeds {
    moved.bytes()
      == (old moved).bytes() + (@plan.layout.grids() + 1) * @plan.layout.cutting.grid_bytes()
  }

  layout = @plan.layout
  for row in 0..layout.cutting.count() >> layout.row_levels {
    invariant @plan == old @plan
      and moved.bytes()
        == (old moved).bytes()
          + (layout.grids() + 1) * row * (layout.cutting.element_size << layout.row_levels)

    @multiply_row(row, grid, other, grid, edit moved)
  }
}

// One visit to each row finishes both transforms, multiplies, and starts the inverse. A square's
// second row is a copy of the first.
fn Workspace.multiply_row(
  edit self,
  row: Int,
  grid: io.File,
  other: io.File,
  to: io.File,
  edit moved: Traffic,
) {
  claim @plan == old @plan
  claim if succeeds {
    moved.bytes()
      == (old moved).bytes()
        + (@plan.layout.grids() + 1)
          * (@plan.layout.cutting.element_size << @plan.layout.row_levels)
  }

  layout = @plan.layout
  size = layout.cutting.element_size << layout.row_levels
  edit rows = @strips[..2 * size]
  moved.read_from(grid, row * size, edit rows[..size])
  if layout.is_square {
    rows.copy_items(0, size, size)
  } else {
    moved.read_from(other, row * size, edit rows[size..])
  }

  convolve_rows(@plan, row, edit rows, edit @scratch)
  moved.write_to(to, row * size, rows[..size])
}

// Multiplies the first of two rows by the second. This also divides out, ahead of time, all the
// doubling that the inverse transform does.
fn convolve_rows(plan: Plan, row: Int, edit rows: [u8], edit scratch: [u8]) {
  cutting = plan.layout.cutting
  node = Node.cyclic(cutting.element_size).descendant(cutting.levels - plan.layout.row_levels, row)
  size = rows.size / 2
  convolution.parallel_convolve(
    edit rows[..size],
    edit rows[size..],
    node,
    cutting.levels,
    plan.workers,
    edit scratch,
  )
}

fn Workspace.transform_back(
  edit self,
  grid: io.File,
  edit assembly: Assembly,
  product: io.File,
  edit moved: Moved,
) {
  proved require @plan.layout.column_passes() >= 1
  claim @plan == old @plan
  claim if succeeds {
    moved.scratch.bytes()
      == (old moved.scratch).bytes()
        + (2 * @plan.layout.column_passes() - 1) * @plan.layout.cutting.grid_bytes()
  }

  layout = @plan.layout
  for number in reverse 1..layout.column_passes() {
    invariant @plan == old @plan
      and moved.scratch.bytes()
        == (old moved.scratch).bytes()
          + 2 * (layout.column_passes() - number) * layout.cutting.grid_bytes()

    @transform_grid(:inverse, compact_strips.inner_pass(layout, number), grid, edit moved.scratch)
  }

  pass = compact_strips.outer_pass(layout)
  @strips[..layout.carries_size()].fill(0)
  spec before = moved.scratch.bytes()
  for number in 0..pass.strip_count() {
    invariant @plan == old @plan and moved.scratch.bytes() == before + number * pass.strip_bytes()

    @assemble_strip(pass, number, grid, edit assembly, product, edit moved)
  }
}

// The rows' carries are at the start of `strips`.
fn Workspace.assemble_strip(
  edit self,
  pass: Pass,
  number: Int,
  grid: io.File,
  edit assembly: Assembly,
  product: io.File,
  edit moved: Moved,
) {
  require pass.width >= 1
  claim @plan == old @plan
  claim if succeeds {
    moved.scratch.bytes() == (old moved.scratch).bytes() + pass.strip_bytes()
  }

  strip = pass.strip(number)
  @strips.edit_split(@plan.layout.carries_size(), (edit carries, edit rest) => {
    edit buffer = rest[..pass.strip_size()]
    read_strip(grid, strip, edit buffer, edit moved.scratch)
    transform.parallel_columns(
      :inverse,
      edit buffer,
      strip.node,
      pass.levels,
      @plan.workers,
      edit @scratch,
    )
    strip.each_run(
      edit buffer,
      (first, edit run) => assembly.add(product, first, edit run, edit carries, edit moved.product),
    )
  })
}

fn read_strip(grid: io.File, strip: Strip, edit buffer: [u8], edit moved: Traffic) {
  proved require strip.fills(buffer.size)
  claim if succeeds { moved.bytes() == (old moved).bytes() + buffer.size }

  spec var runs = 0
  strip.each_run(edit buffer, (first, edit run) => {
    moved.read_from(grid, first * strip.node.element_size, edit run)
    spec runs += 1
  })
}

fn write_strip(grid: io.File, strip: Strip, edit buffer: [u8], edit moved: Traffic) {
  proved require strip.fills(buffer.size)
  claim if succeeds { moved.bytes() == (old moved).bytes() + buffer.size }

  spec var runs = 0
  strip.each_run(edit buffer, (first, edit run) => {
    moved.write_to(grid, first * strip.node.element_size, run)
    spec runs += 1
  })
}
