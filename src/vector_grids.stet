// Where the vector method keeps a grid between its passes: in scratch files, or in memory if it
// fits. Either way it's stored a column at a time, and any core may use any part.
import file_changes
import io
import tasks
import ./counted { Traffic }
import ./vector_plan { Shape, Team, largest_shelf }

// The parts of the grids that are in memory, each with a lock of its own.
pub port Shelves {
  get(shelf: Int, at: Size, edit into: [u8])
  put(shelf: Int, at: Size, bytes: [u8])
}

pub locked type Shelf { bytes: List<u8> }

pub fn Shelf.size(self) -> Size { @bytes.size }

// It isn't a method, since `f` may wait.
pub fn lend<E>(edit shelf: Shelf, f: fn(edit [u8]) fails E) { f(edit shelf.bytes) }

pub Shelf is Shelves {
  fn get(self, _shelf: Int, at: Size, edit into: [u8]) {
    into.copy_from(@bytes[at..at + into.size])
  }

  fn put(edit self, _shelf: Int, at: Size, bytes: [u8]) {
    @bytes[at..at + bytes.size].copy_from(bytes)
  }
}

fn shelf_size_for(team: Team) -> Size {
  min((team.shape.shelved_grid_size() / team.parts_per_grid()).round_up(64), largest_shelf)
}

// The grids lie one after the other along the shelves. A port needs a shelf to provide it, so grids
// that are wholly in files get an empty one.
pub fn shelves_for(team: Team) -> List<Shelf> {
  claim result.sum(shelf => shelf.size()) == team.shape.shelved_size()

  if team.shape.storage is :files { return [Shelf { bytes: [] }] }
  (total, size) = (team.shape.shelved_size(), shelf_size_for(team))
  var shelves = List<Shelf>(), left = total
  while left > 0 {
    invariant left >= 0 and shelves.sum(shelf => shelf.size()) == total - left

    shelves.push(Shelf { bytes: List.filled(min(size, left), 0) })
    left -= min(size, left)
  }

  shelves
}

// Only one core at a time can write to a file, so the columns are dealt out among several. Whatever
// is in memory starts at `start` along the shelves.
pub type Grid { pub readonly shape: Shape, files: [io.File], start: Int, shelf_size: Size }

// What it adds to the scratch traffic to read or write this many elements.
pub spec fn Grid.traffic_for(self, count: Int) -> Int {
  if @shape.storage is :memory { 0 } else { count * @shape.stored_size() }
}

// The files for grid 0 or 1, if the shape has it. They have no names, so they go when they're
// dropped.
pub fn unnamed_files(team: Team, number: Int, folder: Path) -> List<io.File> {
  var files = List<io.File>()
  if team.shape.storage is not :memory and number < team.shape.grids() {
    for _ in 0..team.parts_per_grid() { files.push(file_changes.create_unnamed(folder)) }
  }

  files
}

pub fn Grid.new(team: Team, number: Int, files: [io.File]) -> Grid {
  claim result.shape == team.shape

  shape = team.shape
  Grid { shape, files, start: number * shape.shelved_grid_size(), shelf_size: shelf_size_for(team) }
}

// Linux caches a new part of a file in blocks as large as the write that made it, and a later write
// takes time for all of each block that it touches.
const longest_write = 64 << 10

// Cuts the `size` bytes from `start` at each multiple of `step`. It passes `f` where each part
// starts, and its range among those bytes.
inline fn each_part<E>(start: Int, size: Size, step: Size, f: fn(Int, Size, Size) fails E) {
  var done = 0
  while done < size {
    end = min(size, (start + done + 1).round_up(step) - start)
    f(start + done, done, end)
    done = end
  }
}

// Where an element is in its column's file.
fn Grid.place_in_file(self, column: Int, row: Size) -> Int {
  (column / @files.size * @shape.rows + row) * @shape.stored_size()
}

// Where an element is along the shelves, if each has `size` bytes there.
fn Grid.place_on_shelves(self, column: Int, row: Size, size: Size) -> Int {
  @start + (column * @shape.rows + row) * size
}

// Fills `slots` with a column's elements from `row` on.
pub fn Grid.read(self, column: Int, row: Size, edit slots: [u8], edit moved: Traffic) {
  claim if succeeds {
    moved.bytes() == (old moved).bytes() + @traffic_for(slots.size / @shape.ring.slot_size())
  }

  (ring, size) = (@shape.ring, @shelf_size)
  if @shape.storage is :memory {
    if not tasks.yield_now() { fail io.error(".", :canceled) }
    start = @place_on_shelves(column, row, ring.slot_size())
    return each_part(start, slots.size, size, (place, from, to) => {
      Shelves.get(place / size, place % size, edit slots[from..to])
    })
  }

  count = slots.size / ring.slot_size()
  edit stored = slots[..count * @shape.stored_size()]
  moved.read_from(@files[column % @files.size], @place_in_file(column, row), edit stored)
  if @shape.storage is :files { return }
  for slot in reverse 0..count {
    place = @place_on_shelves(column, row + slot, 1)
    var top = [u8(0); 1]
    Shelves.get(place / size, place % size, edit top)
    ring.unpack(edit slots, slot, top[0])
  }
}

// Sets a column's elements from `row` on. It may overwrite `slots` and `spare`, which is an
// element.
pub fn Grid.write(
  self,
  column: Int,
  row: Size,
  edit slots: [u8],
  edit spare: [u8],
  edit moved: Traffic,
) {
  require spare.size == @shape.ring.element_size()
  claim if succeeds {
    moved.bytes() == (old moved).bytes() + @traffic_for(slots.size / @shape.ring.slot_size())
  }

  (ring, size) = (@shape.ring, @shelf_size)
  if @shape.storage is :memory {
    start = @place_on_shelves(column, row, ring.slot_size())
    return each_part(start, slots.size, size, (place, from, to) => {
      Shelves.put(place / size, place % size, slots[from..to])
    })
  }

  count = slots.size / ring.slot_size()
  if @shape.storage is :packed {
    for slot in 0..count {
      place = @place_on_shelves(column, row + slot, 1)
      Shelves.put(place / size, place % size, [ring.pack(edit slots, slot, edit spare)])
    }
  }

  stored = slots[..count * @shape.stored_size()]
  each_part(@place_in_file(column, row), stored.size, longest_write, (place, from, to) => {
    moved.write_to(@files[column % @files.size], place, stored[from..to])
  })
}
