// Where the vector method keeps a grid between its passes: in scratch files, or in memory if it
// fits. Either way it's stored a column at a time, and any core may use any part.
import file_changes
import io
import tasks
import ./counted { Traffic }
import ./shapes { Shape, Team }

// The columns of the grids that are in memory, each with a lock of its own.
pub port Shelves {
  get(shelf: Int, at: Size, edit into: [u8])
  put(shelf: Int, at: Size, bytes: [u8])
}

pub locked type Shelf { bytes: List<u8> }

pub fn Shelf.size(self) -> Size { @bytes.size }

pub Shelf is Shelves {
  fn get(self, _shelf: Int, at: Size, edit into: [u8]) {
    into.copy_from(@bytes[at..at + into.size])
  }

  fn put(edit self, _shelf: Int, at: Size, bytes: [u8]) {
    @bytes[at..at + bytes.size].copy_from(bytes)
  }
}

// A port needs a shelf to provide it, so grids in files get an empty one.
pub fn shelves_for(shape: Shape) -> List<Shelf> {
  if not shape.is_in_memory { return [Shelf { bytes: [] }] }
  List.filled_by(shape.grids() * shape.columns, _ => Shelf {
    bytes: List.filled(shape.column_size(), 0),
  })
}

// The system lets one core at a time write to a file, so the columns are dealt out among several.
// With no files, the columns are on shelves.
pub type Grid { files: List<io.File>, first_shelf: Int, column_size: Int }

// Makes grid 0 or 1, if the shape has it. Its files have no names, so they go when it does.
pub fn Grid.new(team: Team, number: Int, folder: Path) -> Grid {
  shape = team.shape
  var files = List<io.File>()
  if number < shape.grids() and not shape.is_in_memory {
    for _ in 0..team.files_per_grid() { files.push(file_changes.create_unnamed(folder)) }
  }

  Grid { files, first_shelf: number * shape.columns, column_size: shape.column_size() }
}

// Linux caches a new part of a file in blocks as large as the write that made it, and a later write
// takes time for all of each block that it touches.
const longest_write = 64 << 10

fn Grid.start_of(self, column: Int) -> Int { column / @files.size * @column_size }

pub fn Grid.read(self, column: Int, at: Size, edit into: [u8], edit moved: Traffic) {
  if @files.is_empty() {
    if not tasks.yield_now() { fail io.error(".", :canceled) }
    return Shelves.get(@first_shelf + column, at, edit into)
  }

  moved.read_from(@files[column % @files.size], @start_of(column) + at, edit into)
}

pub fn Grid.write(self, column: Int, at: Size, bytes: [u8], edit moved: Traffic) {
  if @files.is_empty() { return Shelves.put(@first_shelf + column, at, bytes) }
  start = @start_of(column) + at
  var done = 0
  while done < bytes.size {
    end = min(bytes.size, (start + done + 1).round_up(longest_write) - start)
    moved.write_to(@files[column % @files.size], start + done, bytes[done..end])
    done = end
  }
}
