// Where the vector method keeps a grid between its passes: in scratch files, or in memory if it
// fits. Either way it's stored a column at a time, and any core may use any part.
import file_changes
import io
import tasks
import ./counted { Traffic }
import ./shapes { Team, largest_shelf }

// The parts of the grids that are in memory, each with a lock of its own.
pub port Shelves {
  get(shelf: Int, at: Size, edit into: [u8])
  put(shelf: Int, at: Size, bytes: [u8])
}

pub locked type Shelf { bytes: List<u8> }

pub fn Shelf.size(self) -> Size { @bytes.size }

pub Shelf is Shelves {
  fn get(self, _shelf: Int, at: Size, edit into: [u8]) {
    into.copy_from(@bytes[at..at + into.size])
  }

  fn put(edit self, _shelf: Int, at: Size, bytes: [u8]) {
    @bytes[at..at + bytes.size].copy_from(bytes)
  }
}

fn shelf_size_for(team: Team) -> Size {
  min((team.shape.grid_size() / team.parts_per_grid()).round_up(64), largest_shelf)
}

// The grids lie one after the other along the shelves. A port needs a shelf to provide it, so grids
// in files get an empty one.
pub fn shelves_for(team: Team) -> List<Shelf> {
  claim result.sum(shelf => shelf.size()) == team.shape.shelved_size()

  if not team.shape.is_in_memory { return [Shelf { bytes: [] }] }
  (total, size) = (team.shape.shelved_size(), shelf_size_for(team))
  var shelves = List<Shelf>(), left = total
  while left > 0 {
    invariant left >= 0 and shelves.sum(shelf => shelf.size()) == total - left

    shelves.push(Shelf { bytes: List.filled(min(size, left), 0) })
    left -= min(size, left)
  }

  shelves
}

// Only one core at a time can write to a file, so the columns are dealt out among several.
type Home = files(List<io.File>) | shelves(start: Int, shelf_size: Size)

pub type Grid { home: Home, column_size: Int }

// What it adds to the scratch traffic to read or write this many bytes.
pub spec fn Grid.traffic_for(self, size: Int) -> Int {
  if @home is :files(_) { size } else { 0 }
}

// Makes grid 0 or 1, if the shape has it. Its files have no names, so they go when it does.
pub fn Grid.new(team: Team, number: Int, folder: Path) -> Grid {
  claim if succeeds {
    result.traffic_for(1) == if team.shape.is_in_memory { 0 } else { 1 }
  }

  shape = team.shape
  if shape.is_in_memory {
    return Grid {
      home: :shelves(number * shape.grid_size(), shelf_size_for(team)),
      column_size: shape.column_size(),
    }
  }

  var files = List<io.File>()
  if number < shape.grids() {
    for _ in 0..team.parts_per_grid() { files.push(file_changes.create_unnamed(folder)) }
  }

  Grid { home: :files(files), column_size: shape.column_size() }
}

// Linux caches a new part of a file in blocks as large as the write that made it, and a later write
// takes time for all of each block that it touches.
const longest_write = 64 << 10

// Cuts the `size` bytes from `start` at each multiple of `step`. It passes `f` where each part
// starts, and its range among those bytes.
inline fn each_part<E>(start: Int, size: Size, step: Size, f: fn(Int, Size, Size) fails E) {
  var done = 0
  while done < size {
    end = min(size, (start + done + 1).round_up(step) - start)
    f(start + done, done, end)
    done = end
  }
}

pub fn Grid.read(self, column: Int, at: Size, edit into: [u8], edit moved: Traffic) {
  claim if succeeds {
    moved.bytes() == (old moved).bytes() + @traffic_for(into.size)
  }

  match @home {
    :files(files) => moved.read_from(
      files[column % files.size],
      column / files.size * @column_size + at,
      edit into,
    )
    :shelves(start, size) => {
      if not tasks.yield_now() { fail io.error(".", :canceled) }
      each_part(start + column * @column_size + at, into.size, size, (place, from, to) => {
        Shelves.get(place / size, place % size, edit into[from..to])
      })
    }
  }
}

pub fn Grid.write(self, column: Int, at: Size, bytes: [u8], edit moved: Traffic) {
  claim if succeeds {
    moved.bytes() == (old moved).bytes() + @traffic_for(bytes.size)
  }

  match @home {
    :files(files) => each_part(
      column / files.size * @column_size + at,
      bytes.size,
      longest_write,
      (place, from, to) => {
        moved.write_to(files[column % files.size], place, bytes[from..to])
      },
    )
    :shelves(start, size) => each_part(
      start + column * @column_size + at,
      bytes.size,
      size,
      (place, from, to) => { Shelves.put(place / size, place % size, bytes[from..to]) },
    )
  }
}
