// The vector method's three passes. Each worker takes its share of a pass's columns or rows, and
// reads, transforms and writes them in a strip of its own, so the workers only meet between passes.
import io
import system
import tasks
import ./counted { Traffic }
import ./crew
import ./digits
import ./fermat
import ./grids { Grid, Shelf, Shelves }
import ./passes { Moved }
import ./pieces { Operand, Sum }
import ./rows { Row, Scratch }
import ./shapes { Shape, Team }
import ./slots { element_in }
import ./spectra { Table }
import ./transform { Node }
import ./truncated { Line, span_of }
import ./wide
import ./words { word }

type Worker { team: Team, number: Int, strip: List<u8>, scratch: Scratch, sum: Sum, moved: Moved }

fn Worker.size(self) -> Int { @strip.size + @scratch.size() }

// All of the working buffers. They're allocated once.
pub type Workspace {
  team: Team,
  workers: List<Worker>,
  shelves: List<Shelf>,
  held: List<u8>,
  table: Table,
}

pub fn Workspace.new(team: Team) -> Workspace {
  claim if team.memory() returns planned {
    if result.size() returns size { size == planned }
  }

  shape = team.shape
  each_size = shape.worker_size()
  var workers = List<Worker>()
  for number in 0..team.workers {
    invariant workers.sum(worker => worker.size()) == number * each_size

    workers.push(Worker {
      team,
      number,
      strip: List.filled(shape.strip_size(), 0),
      scratch: Scratch(shape.ring, shape.second is :same),
      sum: Sum(shape.sizes.product()),
      moved: Moved {},
    })
  }

  Workspace {
    team,
    workers,
    shelves: grids.shelves_for(team),
    held: List.filled(shape.held_size(), 0),
    table: Table(digits.items_for(shape.ring.size)),
  }
}

pub fn Workspace.size(self) -> Int {
  own = @workers.sum(worker => worker.size())
  own + @shelves.sum(shelf => shelf.size()) + @held.size + @table.size()
}

// Gives up the strips, for the check to read into.
pub fn Workspace.into_strips(take self) -> List<List<u8>> {
  var strips = List<List<u8>>()
  for worker in take @workers { strips.push(worker.strip) }
  strips
}

// Writes `long * short` to an empty file.
pub fn Workspace.multiply(
  edit self,
  long: Operand,
  short: Operand,
  product: io.File,
  scratch_folder: Path,
) -> Moved {
  shape = @team.shape
  var moved = Moved {}
  with Shelves = edit @shelves {
    (grid, other) = (Grid(@team, 0, scratch_folder), Grid(@team, 1, scratch_folder))
    moved.operands.read_from(short.source.file, 0, edit @held[..min(@held.size, short.size)])
    crew.deal(edit @workers, shape.grids() * shape.columns, (edit worker, number) => {
      if number < shape.columns {
        worker.transform_column(long, grid, number)
      } else {
        worker.transform_column(short, other, number - shape.columns)
      }
    })

    (held, table) = (@held, @table)
    crew.deal(
      edit @workers,
      shape.rows / 2,
      (edit worker, pair) => worker.multiply_rows(grid, other, held, table, pair),
    )
    drop(other)  // This frees its disk space for the product.

    reserve(product, Sum(shape.sizes.product()).room)
    while_flushing(product, () => {
      crew.each(edit @workers, (edit worker) => worker.transform_back(grid, product))
      for edit worker in @workers { worker.add_carries(product) }
    })
  }

  var sum = Sum(shape.sizes.product())
  for worker in @workers {
    sum.include(worker.sum)
    moved = moved.plus(worker.moved)
  }

  sum.finish(product)
  moved
}

// Finding the disk space at once makes scattered writes much quicker.
fn reserve(file: io.File, size: Int) {
  if Disk.reserve(file.handle, 0, size) is :failed(reason) and reason is not :unsupported {
    fail file.error(reason)
  }
}

const flush_interval = 20ms

// Keeps sending what `write` has written to the disk, which leaves little for the final sync to
// wait for.
inline fn while_flushing(file: io.File, write: fn() fails io.Error) {
  (written, flushed) = tasks.race(
    () => {
      write() catch failure { return failure }
      none
    },
    () => flush_until_canceled(file),
  )

  if written is some(failure) { fail failure }
  if flushed is some(reason) { fail file.error(reason) }
}

// The system may report a failure only once, so a flush that has begun is waited for.
fn flush_until_canceled(file: io.File) -> system.FsError? {
  while tasks.sleep(flush_interval) is :woke {
    outcome = tasks.uncanceled(forever, () => Disk.sync_yielding(file.handle, false))
    if outcome is :failed(reason) { return reason }
  }

  none
}

fn Worker.transform_column(edit self, operand: Operand, grid: Grid, column: Int) {
  shape = @team.shape
  (ring, piece) = (shape.ring, shape.piece_size())
  known = max((operand.size - column * piece).ceil_div(shape.columns * piece), 1)
  for row in 0..known {
    at = (row * shape.columns + column) * piece
    present = (operand.size - at).clamp(0, piece)
    edit slot = @strip.chunk(row, ring.slot_size())
    @moved.operands.read_from(operand.source.file, at, edit slot[..present])
    slot[present..].fill(0)
  }

  Line { ring, first: 0, step: 1 }.forward(edit @strip, 0, known, shape.rows, edit @scratch.spare)
  grid.write(column, 0, @strip[..shape.column_size()], edit @moved.scratch)
}

// One of a pair of rows, with the twist that the columns' transform leaves it.
fn row_of(shape: Shape, number: Int) -> Row {
  node =
    Node.cyclic(shape.ring.element_size()).descendant(span_of(shape.rows).trailing_zeros(), number)
  Row {
    line: Line { ring: shape.ring, first: number % 2, step: 2 },
    length: shape.columns,
    twist: node.twist,
  }
}

// Takes a pair of rows, whose elements alternate as they do in the grid's columns.
fn Worker.multiply_rows(edit self, grid: Grid, other: Grid, held: [u8], table: Table, pair: Int) {
  shape = @team.shape
  (ring, columns, slot) = (shape.ring, shape.columns, shape.ring.slot_size())
  both = [row_of(shape, 2 * pair), row_of(shape, 2 * pair + 1)]
  for column in 0..columns {
    grid.read(column, 2 * pair * slot, edit @strip.chunk(column, 2 * slot), edit @moved.scratch)
    for row in both { row.weight(edit @strip, column, edit @scratch.spare) }
  }

  for k, row in both {
    if shape.second is :same {
      row.multiply(edit @strip, row.line, table, edit @scratch)
      continue
    }

    second = Row { ..row, line: Line { ring, first: 2 * columns, step: 1 } }
    for column in 0..columns {
      edit into = @strip.chunk(second.line.at(column), slot)
      if shape.second is :held {
        fold_held(edit into, held, shape, column, row.twist)
      } else {
        other.read(column, (2 * pair + k) * slot, edit into, edit @moved.scratch)
      }

      second.weight(edit @strip, column, edit @scratch.spare)
    }

    row.multiply(edit @strip, second.line, table, edit @scratch)
  }

  // The columns' last level is undone here. The pair's two halves are then one row's.
  for column in 0..columns {
    line = Line { ring, first: 2 * column, step: 1 }
    line.inverse(edit @strip, 2 * both[0].twist, 2, edit @scratch.spare)
    grid.write(column, 2 * pair * slot, @strip.chunk(column, 2 * slot), edit @moved.scratch)
  }
}

// Sets a slot to one coefficient of a held operand's remainder modulo x^columns - 2^twist.
fn fold_held(edit slot: [u8], held: [u8], shape: Shape, column: Int, twist: Int) {
  piece = shape.piece_size()
  first = held[min(column * piece, held.size)..].first_items(piece)
  slot[..first.size].copy_from(first)
  slot[first.size..].fill(0)
  for lap in 1..(held.size - column * piece).ceil_div(shape.columns * piece) {
    next = held[(lap * shape.columns + column) * piece..].first_items(piece)
    shape.ring.add_number(edit slot, 0, next, lap * twist)
  }
}

// The product's columns that are this worker's, from the first number up to the second. They're
// neighbors, so that carries only pass between workers at their ends.
fn Worker.product_columns(self) -> (Int, Int) {
  count = 2 * @team.shape.columns
  (count * @number / @team.workers, count * (@number + 1) / @team.workers)
}

// In the last pass, a strip has a column, then a run for each row, and then a carry for each.
fn carries_start(shape: Shape) -> Size {
  shape.product_column_size() + shape.rows / 2 * shape.run_size()
}

// Sums each of the product's rows from left to right, across this worker's columns, and leaves what
// they carry out.
fn Worker.transform_back(edit self, grid: Grid, product: io.File) {
  shape = @team.shape
  (ring, piece, slot) = (shape.ring, shape.piece_size(), shape.ring.slot_size())
  (height, run_size, carries) = (shape.rows / 2, shape.run_size(), carries_start(shape))
  (runs, (first, end)) = (shape.product_column_size(), @product_columns())
  @strip[carries..].fill(0)
  for column in first..end {
    for row in 0..height {
      at = (2 * row + column / shape.columns) * slot
      grid.read(column % shape.columns, at, edit @strip.chunk(row, slot), edit @moved.scratch)
      ring.align(edit @strip, row)
    }

    Line { ring, first: 0, step: 1 }.inverse(edit @strip, 0, height, edit @scratch.spare)
    for row in 0..height {
      ring.get(edit @scratch.spare, @strip, row, 0)
      carry_over(edit @scratch.spare, edit @strip[carries..].chunk(row, shape.carry_size()))

      start = 2 * row * shape.columns * piece
      edit run = @strip[runs..].chunk(row, run_size)
      var at = start + column * piece, left = @scratch.spare[..piece]
      while not left.is_empty() {
        taken = min(left.size, run_size - at % run_size)
        run[at % run_size..][..taken].copy_from(left[..taken])
        from = max(at - at % run_size, start + first * piece)
        (at, left) = (at + taken, left[taken..])
        if at % run_size == 0 or at == start + end * piece {
          @sum.write(product, from, run[from % run_size..][..at - from], edit @moved.product)
        }
      }
    }
  }
}

// Adds a row's carry to its next coefficient, whose lowest piece is then finished, and carries the
// rest.
fn carry_over(edit coefficient: [u8], edit carry: [u8]) {
  fermat.normalize(edit coefficient)
  edit body = coefficient[..coefficient.size - word]
  carried = wide.add(edit body[..carry.size], carry)
  _ = words.add_small(edit body[carry.size..], carried)
  carry.copy_from(body[body.size - carry.size..])
}

// Adds what `transform_back` left to what the next worker, or the next row, wrote.
fn Worker.add_carries(edit self, product: io.File) {
  shape = @team.shape
  (_, end) = @product_columns()
  for row in 0..shape.rows / 2 {
    seam = (2 * row * shape.columns + end) * shape.piece_size()
    carry = @strip[carries_start(shape)..].chunk(row, shape.carry_size())
    @sum.add(product, seam, carry, edit @scratch.spare, edit @moved.seams)
  }
}
