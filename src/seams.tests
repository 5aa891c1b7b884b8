import system { FakeDisk }
import ./samples { Kind, sample, value }

with Fs, Disk, FileInfo, FileControl = FakeDisk.new()

type Count = Int where 1 <= it <= 5

test "the lanes take each step once, and each share starts from the carries of the one before" (
  count: Count,
  extra_steps: u8,
  batches: [Count; 3],
) {
  steps = count + extra_steps % 20
  lanes = Lanes { rows: 2, steps, step_size: 8, carry_size: 16, count }
  var sides = List.filled(count, false)
  var shares = List<Share>(), first = 0
  while first < steps {
    end = min(first + batches[shares.size % 3], steps)
    more = lanes.take_turns(edit sides, first, end)
    expect more.sum(share => share.end - share.first) == end - first
    shares.append(more)
    first = end
  }

  shares.sort_by(share => share.first)
  expect shares[0].first == 0 and shares[shares.size - 1].end == steps
  expect shares.count(share => share.from is none) == count
  for i, share in shares {
    expect share.from != share.to and share.to + 32 <= lanes.file_size()
    if i > 0 { expect share.first == shares[i - 1].end }
    if share.from is not none { expect share.from == shares[i - 1].to }
  }
}

fn file_of(path: Path, bytes: [u8]) -> io.File {
  io.save(path, bytes, durable: false)
  io.open_to_write(path, durable: false)
}

// The vector method's pieces can end inside a word.
test "the patches add every carry to the draft, though each batch is done twice" (
  counts: [Count; 4],
  is_odd: Bool,
  kinds: (Kind, Kind),
  seed: u32,
) {
  piece = if is_odd { 15 } else { 16 }
  sides = List.filled_by(counts[0], lane => (seed >> lane) & 1 == 1)
  steps = sides.size + counts[1] - 1
  lanes = Lanes { rows: counts[2], steps, step_size: piece, carry_size: 24, count: sides.size }
  var sum = Sum(lanes.rows * steps * piece / 8 * 8)

  var carries = List.filled(lanes.file_size(), u8(0))
  var expected = value(sample(kinds.0, sum.room, seed))
  for number in 0..lanes.rows * sides.size {
    carry = sample(kinds.1, piece + 4, seed + number)
    at = lanes.place(sides, number % sides.size) + number / sides.size * 24
    carries[at..at + carry.size].copy_from(carry)
    expected = expected.add(value(carry).shl(8 * lanes.seam(number)))
  }

  (draft, carries_file) =
    (file_of("draft", sample(kinds.0, sum.room, seed)), file_of("carries", carries))
  patches = file_of("patches", [])
  files = PatchFiles { carries: carries_file, draft, patches }
  var done = Patched {}, buffer = sample(:noise, 72, 0), moved = Moved {}
  while done.at < sum.room {
    var lost = copy done
    lanes.make_patches(files, sides, sum, counts[3] + 1, edit lost, edit buffer, edit moved)
    moved = Moved {}
    lanes.make_patches(files, sides, sum, counts[3], edit done, edit buffer, edit moved)
    expect moved.saves.total() + moved.seams.total() <= counts[3] * lanes.patch_bytes()
  }

  expect done.size <= lanes.patches_size(sum.room)
  var at = 0
  while at < done.size {
    _ = lanes.copy_patch(patches, at, draft, edit sum, edit buffer, edit moved)
    at = lanes.copy_patch(patches, at, draft, edit sum, edit buffer, edit moved)
  }

  expect value(io.read("draft")).magnitude == expected.magnitude.low_bits(8 * sum.room)
}

test "a patch that's empty, too long or outside the product is refused" {
  (place, size) = each<(u64, u64)>((0, 0), (0, 17), (57, 8), (u64.max_value(), 8))
  lanes = Lanes { rows: 2, steps: 4, step_size: 8, carry_size: 16, count: 1 }
  patches = file_of("patches", concat([place.le_bytes(), size.le_bytes(), sample(:noise, 32, 0)]))
  var sum = Sum(64), buffer = sample(:zeros, 56, 0), moved = Moved {}
  expect lanes.copy_patch(
    patches,
    0,
    file_of("draft", []),
    edit sum,
    edit buffer,
    edit moved,
  ) fails BadPatch {}
}
