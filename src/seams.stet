// The carries between the product's rows, in a run that saves its progress.
//
// Adding a carry in the draft can't be done twice, so a stop in the middle would ruin it. Here the
// sums are first written to a file of patches, and only then copied into the draft.
import io
import ./counted { Moved }
import ./pieces { Sum }
import ./words { word }

// The last pass has `steps`, each of which gives every row `step_size` more bytes. They're shared
// among `count` lanes of neighbors, which take their steps in turn. A lane has a carry for each
// row.
//
// A file has two places for each lane's carries, so that the saved ones are never overwritten.
// Below, `sides` says for each lane whether those are in the second.
pub data Lanes { rows: Int, steps: Int, step_size: Int, carry_size: Size, count: Int }

// A lane's steps from `first` up to `end`, and where its carries are before and after them.
pub data Share { first: Int, end: Int, from: Int?, to: Int }

fn Lanes.carries_size(self) -> Int { @rows * @carry_size }

pub fn Lanes.file_size(self) -> Int { 2 * @count * @carries_size() }

fn Lanes.start(self, lane: Int) -> Int { lane * (@steps / @count) + min(lane, @steps % @count) }

fn Lanes.place(self, sides: [Bool], lane: Int) -> Int {
  (2 * lane + Int(sides[lane])) * @carries_size()
}

// Returns each lane's share of the turns from `first` up to `end`, if it has one, and changes its
// side.
pub fn Lanes.take_turns(self, edit sides: [Bool], first: Int, end: Int) -> List<Share> {
  var shares = List<Share>()
  for lane in 0..@count {
    (done, wanted) = ((first + @count - 1 - lane) / @count, (end + @count - 1 - lane) / @count)
    if done == wanted { continue }
    from = if done == 0 { none } else { @place(sides, lane) }
    sides[lane] = not sides[lane]
    start = @start(lane)
    shares.push(Share { first: start + done, end: start + wanted, from, to: @place(sides, lane) })
  }

  shares
}

pub fn Share.load_carries(self, file: io.File, edit carries: [u8], edit moved: Moved) {
  if @from is some(at) { moved.saves.read_from(file, at, edit carries) } else { carries.fill(0) }
}

pub fn Share.store_carries(self, file: io.File, carries: [u8], edit moved: Moved) {
  moved.saves.write_to(file, @to, carries)
}

// Where a lane ends in a row. The seams are numbered from the product's bottom up.
fn Lanes.seam(self, number: Int) -> Int {
  (number / @count * @steps + @start(number % @count + 1)) * @step_size
}

// A patch starts with its place in the product and its size.
const header_size = 2 * word

// The most that the patches can take, which is when the carries run through the whole product.
pub fn Lanes.patches_size(self, room: Int) -> Int {
  room + header_size * (room / @carry_size + @rows * @count)
}

// The most that it takes to make one patch, or to copy it.
pub fn Lanes.patch_bytes(self) -> Int { 3 * @carry_size + header_size }

// The patches below `at` are made, take `size` bytes, and carry `spill` into the next.
pub data Patched { at: Int = 0, size: Int = 0, spill: u64 = 0 }

pub data PatchFiles { carries: read io.File, draft: read io.File, patches: read io.File }

// Makes up to `count` more patches. They're all made once `done.at` has reached the sum's room.
pub fn Lanes.make_patches(
  self,
  files: PatchFiles,
  sides: [Bool],
  sum: Sum,
  count: Int,
  edit done: Patched,
  edit buffer: [u8],
  edit moved: Moved,
) {
  // No two patches overlap, so each is made from bytes that no other changes.
  room = sum.room
  var next = 0, left = count
  while @seam(next) < done.at { next += 1 }
  buffer.edit_split(@carry_size, (edit carry, edit patch) => {
    loop {
      if done.spill == 0 { done.at = min(@seam(next), room) }
      if done.at == room or left == 0 { break }

      carry.fill(0)
      if done.at == @seam(next) {
        at = @place(sides, next % @count) + next / @count * @carry_size
        moved.saves.read_from(files.carries, at, edit carry)
        next += 1
      }

      // Seams are at least a piece apart, and a carry has less than a word above that.
      size = min(@carry_size, min(@seam(next), room) - done.at)
      edit part = patch[header_size..][..@carry_size + word]
      part.fill(0)
      sum.read(files.draft, done.at, edit part[..size], edit moved.seams)
      _ = words.add_shorter(edit part, carry)
      _ = words.add_small(edit part, done.spill)
      spill = part.load_le64(size)

      patch.store_le64(0, u64(done.at))
      patch.store_le64(word, u64(size))
      moved.saves.write_to(files.patches, done.size, patch[..header_size + size])
      done = Patched { at: done.at + size, size: done.size + header_size + size, spill }
      left -= 1
    }
  })
}

pub data BadPatch {}

// Copies the patch that's at `at` into the draft, and returns where the next one is.
pub fn Lanes.copy_patch(
  self,
  patches: io.File,
  at: Int,
  draft: io.File,
  edit sum: Sum,
  edit buffer: [u8],
  edit moved: Moved,
) -> Int {
  moved.saves.read_from(patches, at, edit buffer[..header_size])
  (place, size) = (buffer.load_le64(0), buffer.load_le64(word))
  if size == 0 or size > @carry_size or i128(place) + size > sum.room { fail BadPatch {} }

  edit bytes = buffer[..Int(size)]
  moved.saves.read_from(patches, at + header_size, edit bytes)
  sum.write(draft, Int(place), bytes, edit moved.seams)
  at + header_size + bytes.size
}
