// The vector method's three passes. Each worker takes its share of a pass's columns or rows, and
// reads, transforms and writes them in a strip of its own, so the workers only meet between passes.
import io
import ./batches { Batch }
import ./counted { Moved }
import ./crew
import ./digits
import ./flushing { while_flushing }
import ./pieces { Operand, Sum }
import ./room
import ./spectra { Table }
import ./vector_grids { Grid, Shelf, Shelves }
import ./vector_plan { Team }
import ./vector_worker { Worker }

// All of the working buffers. They're allocated once.
pub type Workspace {
  team: Team,
  workers: List<Worker>,
  shelves: List<Shelf>,
  held: List<u8>,
  has_read_held: Bool = false,
  table: Table,
}

pub fn Workspace.new(team: Team) -> Workspace {
  proved require team.shape.is_sound(), team.workers <= team.shape.columns
  claim if team.memory() returns planned {
    if result.size() returns size { size == planned }
  }

  shape = team.shape
  each_size = shape.worker_size()
  var workers = List<Worker>()
  for number in 0..team.workers {
    invariant workers.sum(worker => worker.size()) == number * each_size

    workers.push(Worker(team, number))
  }

  Workspace {
    team,
    workers,
    shelves: vector_grids.shelves_for(team),
    held: List.filled(shape.held_size(), 0),
    table: Table(digits.items_for(shape.ring.size)),
  }
}

pub fn Workspace.size(self) -> Int {
  own = @workers.sum(worker => worker.size())
  shelved = @shelves.sum(shelf => shelf.size()) + @team.shape.shelf_headers_size()
  own + shelved + @held.size + @table.size()
}

// Gives up the strips, for the check to read into.
pub fn Workspace.into_strips(take self) -> List<List<u8>> {
  var strips = List<List<u8>>()
  for worker in take @workers { strips.push(worker.into_strip()) }
  strips
}

// Writes `long * short` to an empty file.
pub fn Workspace.multiply(
  edit self,
  long: Operand,
  short: Operand,
  product: io.File,
  edit sum: Sum,
  scratch_folder: Path,
) -> Moved {
  shape = @team.shape
  var moved = Moved {}
  for edit worker in @workers { worker.join(sum) }
  with Shelves = edit @shelves {
    files = vector_grids.unnamed_files(@team, 0, scratch_folder)
    other_files = vector_grids.unnamed_files(@team, 1, scratch_folder)
    (grid, other) = (Grid(@team, 0, files), Grid(@team, 1, other_files))
    read_held(edit @held, short, edit moved)
    crew.deal(edit @workers, shape.grids() * shape.columns, (edit worker, number) => {
      if number < shape.columns {
        worker.transform_column(long, grid, number)
      } else {
        worker.transform_column(short, other, number - shape.columns)
      }
    })

    (held, table) = (@held, @table)
    crew.deal(
      edit @workers,
      shape.rows / 2,
      (edit worker, pair) => worker.multiply_rows(grid, other, grid, held, table, pair),
    )
    for file in take other_files { room.give_back(file) }  // The product needs their disk space.

    room.reserve(product, sum.room)
    while_flushing(product, () => {
      crew.each(edit @workers, (edit worker) => worker.transform_back(grid, product))
      for edit worker in @workers { worker.add_carries(product) }
    })
  }

  for worker in @workers {
    sum.include(worker.sum)
    moved = moved.plus(worker.moved)
  }

  moved
}

fn read_held(edit held: [u8], short: Operand, edit moved: Moved) {
  moved.operands.read_from(short.file, 0, edit held[..min(held.size, short.size)])
}

// Does some of a stage's steps, in a run that saves its progress. A packed grid's tops are replaced
// on the shelves, so each save needs a copy of those.
pub fn Workspace.advance(
  edit self,
  batch: Batch,
  long: Operand,
  short: Operand,
  product: io.File,
  edit sum: Sum,
) -> Moved {
  var moved = Moved {}
  for edit worker in @workers { worker.join(sum) }
  with Shelves = edit @shelves {
    match batch.work {
      :operand(is_short) => {
        operand: read Operand = if is_short { short } else { long }
        grid = Grid(@team, Int(is_short), batch.outputs)
        crew.deal(edit @workers, batch.end - batch.first, (edit worker, number) => {
          worker.transform_column(operand, grid, batch.first + number)
        })
      }
      :rows => {
        if not @has_read_held { read_held(edit @held, short, edit moved) }
        @has_read_held = true
        last = batch.inputs.size - 1
        (grid, other) = (Grid(@team, 0, batch.inputs[0]), Grid(@team, last, batch.inputs[last]))
        to = Grid(@team, 0, batch.outputs)
        (held, table) = (@held, @table)
        crew.deal(edit @workers, batch.end - batch.first, (edit worker, number) => {
          worker.multiply_rows(grid, other, to, held, table, batch.first + number)
        })
      }
      :product(_) => {
        grid = Grid(@team, 0, batch.inputs[0])
        crew.deal(edit @workers, batch.shares.size, (edit worker, number) => {
          worker.transform_share(grid, product, batch.shares[number], batch.outputs[0])
        })
      }
      :columns(_, _) | :patching(_) | :mending(_) | :stretches =>
        panic("the vector method has no such pass")
    }
  }

  for edit worker in @workers {
    sum.include(worker.sum)
    moved = moved.plus(worker.take_moved())
  }

  moved
}

pub fn Workspace.lend_strip<E>(edit self, f: fn(edit [u8]) fails E) { @workers[0].lend_strip(f) }

pub fn Workspace.lend_shelves<E>(edit self, f: fn(edit [u8]) fails E) {
  for edit shelf in @shelves { vector_grids.lend(edit shelf, f) }
}
