// The vector method's three passes. Each worker takes its share of a pass's columns or rows, and
// reads, transforms and writes them in a strip of its own, so the workers only meet between passes.
import io
import system
import tasks
import ./counted { Traffic }
import ./crew
import ./digits
import ./fermat
import ./grids { Grid, Shelf, Shelves }
import ./passes { Moved }
import ./pieces { Operand, Sum }
import ./rows { Scratch }
import ./shapes { Shape, Team }
import ./slots { element_in }
import ./spectra { Table }
import ./transform { Node }
import ./truncated { Line, span_of }
import ./wide
import ./words

type Worker { team: Team, number: Int, strip: List<u8>, scratch: Scratch, sum: Sum, moved: Moved }

// All of the working buffers. They're allocated once.
pub type Workspace {
  team: Team,
  workers: List<Worker>,
  shelves: List<Shelf>,
  held: List<u8>,
  table: Table,
}

pub fn Workspace.new(team: Team) -> Workspace {
  tested claim result.size() == team.memory()

  shape = team.shape
  Workspace {
    team,
    workers: List.filled_by(team.workers, number => Worker {
      team,
      number,
      strip: List.filled(shape.strip_size(), 0),
      scratch: Scratch(shape.ring, shape.second is :same),
      sum: Sum(shape.sizes.product()),
      moved: Moved {},
    }),
    shelves: grids.shelves_for(shape),
    held: List.filled(if shape.second is :held { shape.sizes.short } else { 0 }, 0),
    table: Table(digits.items_for(shape.ring.size)),
  }
}

pub fn Workspace.size(self) -> Int {
  own = @workers.sum(worker => worker.strip.size + worker.scratch.size())
  own + @shelves.sum(shelf => shelf.size()) + @held.size + @table.size()
}

// Gives up the strips, for the check to read into.
pub fn Workspace.into_strips(take self) -> List<List<u8>> {
  var strips = List<List<u8>>()
  for worker in take @workers { strips.push(worker.strip) }
  strips
}

// Writes `long * short` to an empty file.
pub fn Workspace.multiply(
  edit self,
  long: Operand,
  short: Operand,
  product: io.File,
  scratch_folder: Path,
) -> Moved {
  shape = @team.shape
  var moved = Moved {}
  with Shelves = edit @shelves {
    grid = Grid(shape, 0, @team.workers, scratch_folder)
    other = Grid(shape, 1, (shape.grids() - 1) * @team.workers, scratch_folder)
    moved.operands.read_from(short.source.file, 0, edit @held)
    crew.each(edit @workers, (edit worker) => {
      worker.transform_operand(long, grid)
      if shape.second is :gridded { worker.transform_operand(short, other) }
    })

    (held, table) = (@held, @table)
    crew.each(edit @workers, (edit worker) => worker.multiply_rows(grid, other, held, table))
    drop(other)  // This frees its disk space for the product.

    reserve(product, Sum(shape.sizes.product()).room)
    while_flushing(product, () => {
      crew.each(edit @workers, (edit worker) => worker.transform_back(grid, product))
    })
  }

  var sum = Sum(shape.sizes.product())
  for edit worker in @workers {
    worker.add_carries(product)
    sum.include(worker.sum)
    moved = moved.plus(worker.moved)
  }

  sum.finish(product)
  moved
}

// Finding the disk space at once makes scattered writes much quicker.
fn reserve(file: io.File, size: Int) {
  if Disk.reserve(file.handle, 0, size) is :failed(reason) and reason is not :unsupported {
    fail file.error(reason)
  }
}

const flush_interval = 20ms

// Keeps sending what `write` has written to the disk, which leaves little for the final sync to
// wait for.
inline fn while_flushing(file: io.File, write: fn() fails io.Error) {
  (written, flushed) = tasks.race(
    () => {
      write() catch failure { return failure }
      none
    },
    () => flush_until_canceled(file),
  )

  if written is some(failure) { fail failure }
  if flushed is some(reason) { fail file.error(reason) }
}

// The system may report a failure only once, so a flush that has begun is waited for.
fn flush_until_canceled(file: io.File) -> system.FsError? {
  while tasks.sleep(flush_interval) is :woke {
    outcome = tasks.uncanceled(forever, () => Disk.sync_yielding(file.handle, false))
    if outcome is :failed(reason) { return reason }
  }

  none
}

// A worker's part of `count` things, which is from the first number up to the second.
fn Worker.share_of(self, count: Int) -> (Int, Int) {
  (count * @number / @team.workers, count * (@number + 1) / @team.workers)
}

fn Worker.transform_operand(edit self, operand: Operand, grid: Grid) {
  shape = @team.shape
  (ring, piece) = (shape.ring, shape.piece_size())
  for turn in 0..(shape.columns - @number).ceil_div(@team.workers) {
    column = @number + turn * @team.workers
    known = max((operand.size - column * piece).ceil_div(shape.columns * piece), 1)
    for row in 0..known {
      at = (row * shape.columns + column) * piece
      present = (operand.size - at).clamp(0, piece)
      edit slot = @strip.chunk(row, ring.slot_size())
      @moved.operands.read_from(operand.source.file, at, edit slot[..present])
      slot[present..].fill(0)
    }

    Line { ring, first: 0, step: 1 }.forward(edit @strip, 0, known, shape.rows, edit @scratch.spare)
    grid.write(column, 0, @strip[..shape.column_size()], edit @moved.scratch)
  }
}

// The twist of the node that the columns' transform leaves in a row.
fn twist_of(shape: Shape, row: Int) -> Int {
  Node.cyclic(shape.ring.element_size()).descendant(span_of(shape.rows).trailing_zeros(), row).twist
}

// Takes the rows in pairs, whose elements alternate as they do in the grid's columns.
fn Worker.multiply_rows(edit self, grid: Grid, other: Grid, held: [u8], table: Table) {
  shape = @team.shape
  (ring, columns, slot) = (shape.ring, shape.columns, shape.ring.slot_size())
  (first, end) = @share_of(shape.rows / 2)
  for pair in first..end {
    for column in 0..columns {
      grid.read(column, 2 * pair * slot, edit @strip.chunk(column, 2 * slot), edit @moved.scratch)
    }

    for row in 2 * pair..2 * pair + 2 {
      a = Line { ring, first: row % 2, step: 2 }
      b = if shape.second is :same { a } else { Line { ring, first: 2 * columns, step: 1 } }
      twist = twist_of(shape, row)
      match shape.second {
        :same => {}
        :held => @fold_row(held, b, twist)
        :gridded => for column in 0..columns {
          other.read(column, row * slot, edit @strip.chunk(b.at(column), slot), edit @moved.scratch)
        }
      }

      rows.multiply(edit @strip, a, b, columns, twist, table, edit @scratch)
    }

    // The columns' last level is undone here. The pair's two halves are then one row's.
    root = twist_of(shape, 2 * pair)
    for column in 0..columns {
      Line { ring, first: 2 * column, step: 1 }.inverse(
        edit @strip,
        2 * root,
        2,
        edit @scratch.spare,
      )
      grid.write(column, 2 * pair * slot, @strip.chunk(column, 2 * slot), edit @moved.scratch)
    }
  }
}

// Sets `row` to the remainder of a held operand modulo x^columns - 2^twist. It works in the slot
// after.
fn Worker.fold_row(edit self, held: [u8], row: Line, twist: Int) {
  shape = @team.shape
  (ring, piece) = (shape.ring, shape.piece_size())
  for column in 0..shape.columns {
    for lap in 0..max((held.size - column * piece).ceil_div(shape.columns * piece), 1) {
      at = min((lap * shape.columns + column) * piece, held.size)
      present = min(held.size - at, piece)
      edit slot =
        @strip.chunk(row.at(if lap == 0 { column } else { shape.columns }), ring.slot_size())
      slot[..present].copy_from(held[at..at + present])
      slot[present..].fill(0)
      if lap > 0 {
        ring.add(
          edit @strip,
          row.at(column),
          row.at(shape.columns),
          lap * twist,
          edit @scratch.spare,
        )
      }
    }
  }
}

// The most pieces that each of the product's rows has room to collect.
fn run_length(shape: Shape) -> Int {
  room = (shape.strip_size() - shape.product_column_size()) / (shape.rows / 2)
  (room - shape.run_size(1)) / shape.piece_size() + 1
}

// Where a row's run starts in the strip.
fn run_start(shape: Shape, row: Int) -> Int {
  shape.product_column_size() + row * shape.run_size(run_length(shape))
}

// Sums each of the product's rows from left to right, across this worker's columns. What they carry
// out is left at the start of their runs.
fn Worker.transform_back(edit self, grid: Grid, product: io.File) {
  shape = @team.shape
  (ring, piece, slot) = (shape.ring, shape.piece_size(), shape.ring.slot_size())
  (height, length, carry) =
    (shape.rows / 2, run_length(shape), shape.ring.size - shape.piece_size())
  (first, end) = @share_of(2 * shape.columns)
  for row in 0..height { @strip[run_start(shape, row)..][..carry].fill(0) }
  for column in first..end {
    for row in 0..height {
      at = (2 * row + column / shape.columns) * slot
      grid.read(column % shape.columns, at, edit @strip.chunk(row, slot), edit @moved.scratch)
    }

    Line { ring, first: 0, step: 1 }.inverse(edit @strip, 0, height, edit @scratch.spare)

    collected = (column - first) % length
    for row in 0..height {
      edit coefficient = @scratch.spare[..]
      ring.get(edit coefficient, @strip, row, 0)
      fermat.normalize(edit coefficient)

      edit run = @strip[run_start(shape, row)..][..shape.run_size(collected + 1)]
      carried = wide.add(edit coefficient[..carry], run[collected * piece..][..carry])
      _ = words.add_small(edit coefficient[carry..], carried)
      run[collected * piece..].copy_from(coefficient[..ring.size])
      if collected + 1 == length or column + 1 == end {
        at = (2 * row * shape.columns + column - collected) * piece
        @sum.write(product, at, run[..run.size - carry], edit @moved.product)
        run.copy_items(run.size - carry, 0, carry)
      }
    }
  }
}

// Adds what `transform_back` left to what the next worker, or the next row, wrote.
fn Worker.add_carries(edit self, product: io.File) {
  shape = @team.shape
  (_, end) = @share_of(2 * shape.columns)
  for row in 0..shape.rows / 2 {
    seam = (2 * row * shape.columns + end) * shape.piece_size()
    carry = @strip[run_start(shape, row)..][..shape.ring.size - shape.piece_size()]
    @sum.add(product, seam, carry, edit @scratch.spare, edit @moved.seams)
  }
}
