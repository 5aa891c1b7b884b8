import system { FakeDisk }
import ./counted { Traffic }
import ./samples { Kind, cut_for, draft_of, operand_of, product_of, sample }
import ./sizes { Sizes }
import ./slots { Ring }
import ./vector_plan { Second, Shape, Storage }

with Fs, Disk, FileInfo, FileControl = FakeDisk.new()

const ring = Ring { size: 8192 }
const piece = 4088

type Length = Int where 0 <= it <= 12 * piece
type Doublings = Int where 0 <= it <= 2
type Slack = Int where 1 <= it <= 8
type Count = Int where 1 <= it <= 4

// Any grid that spans the product will do, and not only those that the planner lists.
fn check(
  long: [u8],
  short: [u8],
  columns: Int,
  second: Second,
  storage: Storage,
  workers: Int,
  size: Size = ring.size,
  slack: Size = 8,  // How much shorter a piece is than half the ring.
  dropped: Int = 0,
) {
  sizes = Sizes { long: long.size, short: short.size, is_square: second is :same }
  piece_size = size / 2 - slack
  count = sizes.product().round_up(8).ceil_div(columns * piece_size).round_up(2)
  shape = Shape { sizes, ring: Ring { size }, piece_size, rows: count, columns, second, storage }

  team = Team { shape, workers: min(workers, columns) }
  var workspace = Workspace(team), sum = Sum(sizes.product(), dropped)
  product = io.create_new("product", replacing: none)
  moved = workspace.multiply(operand_of("a", long), operand_of("b", short), product, edit sum, ".")
  expect io.read("product") == draft_of(long, short, dropped)
  sum.finish(product)

  expect io.read("product") == product_of(long, short, dropped)
  expect io.list_names(".") == ["a", "b", "product"]
  expect moved.operands
    == Traffic { read: if second is :same { long.size } else { sizes.product() } }
  expect moved.scratch.total() == shape.traffic()
  expect moved.product == Traffic { written: sizes.product().round_up(8) }
  expect workspace.size() == team.memory()
}

test "any grid gives the exact product, and moves and holds what was planned" (
  lengths: (Length, Length),
  kinds: (Kind, Kind),
  doublings: Doublings,
  second: Second,
  storage: Storage,
  workers: Count,
  slack: Slack,
  seed: u32,
) {
  long = sample(kinds.0, max(max(lengths.0, lengths.1), 1), seed)
  short = sample(kinds.1, min(lengths.0, lengths.1), Int(seed) + 1)
  check(
    long,
    if second is :same { long } else { short },
    2 << doublings,
    second,
    storage,
    workers,
    slack: if second is :held { 8 } else { slack },
    dropped: cut_for(long.size + short.size, seed),
  )
}

// These fill the grid, so the coefficients are as large as they get, and every seam carries far.
test "every bit set, in a vector grid that's full" {
  (size, second) = each((12 * piece, Second.gridded), (12 * piece, :same), (17 * piece + 1, :held))
  check(
    sample(:ones, size, 0),
    sample(:ones, 24 * piece - size, 0),
    4,
    second,
    each(Storage.files, :packed),
    each(1, 3),
  )
}

// With three workers, the first seam is two pieces up, and a row ends at eight. A run ends at 16K.
test "every bit set, with the cut at or beside a seam, a run's end or the top" {
  ones = sample(:ones, 12 * piece, 0)
  dropped = each(1, 2 * piece, 16 << 10, 8 * piece, 12 * piece, 24 * piece) + each(-1, 0, 1)
  check(ones, ones, 4, :same, :files, 3, dropped: dropped)
}

// No seam is at a whole word, and the last carries run to the product's end.
test "pieces that aren't whole words, up to the grid's last byte" {
  (kind, slack, short_of) = (each(Kind.ones, :runs), each(1, 2), each(0, 5, 4100))
  half = 10 * (ring.size / 2 - slack)
  check(
    sample(kind, half, 1),
    sample(kind, half - short_of, 2),
    2,
    :gridded,
    :packed,
    2,
    slack: slack,
  )
}

// A column that starts with the pieces 0 and 1 has -1 for its second value.
test "a packed grid keeps the one value that doesn't fit in a body" {
  var long = sample(:zeros, 4 * piece, 0), short = sample(:zeros, 3 * piece, 0)
  (long[2 * piece], long[3 * piece], short[2 * piece]) = (1, 1, 1)
  check(long, short, 2, :gridded, :packed, each(1, 2))
}

test "rows that are written in several runs, by workers that run at once" {
  (long, short) = (sample(:noise, 21 * piece + 5, 1), sample(:noise, 18 * piece - 3, 2))
  check(long, short, 4, each(Second.gridded, :held), each(Storage.all), each(1, 2))
}

test "the larger rings, whose pieces are nearly as long as a run" {
  (long, short) = (sample(:noise, 100_001, 1), sample(:noise, 90_003, 2))
  sizes = Sizes { long: long.size, short: short.size, is_square: false }
  (size, count) = each((16384, 12), (32768, 6))
  shape = Shape {
    sizes,
    ring: Ring { size },
    piece_size: size / 2 - 8,
    rows: count,
    columns: 2,
    second: :gridded,
    storage: :files,
  }

  var workspace = Workspace(Team { shape, workers: 1 }), sum = Sum(sizes.product())
  product = io.create_new("product", replacing: none)
  _ = workspace.multiply(operand_of("a", long), operand_of("b", short), product, edit sum, ".")
  sum.finish(product)
  expect io.read("product") == product_of(long, short)
}

// These fill the grid too, and the odd number of pairs of rows cuts the columns' transform short.
test "the larger rings, with every bit set or long carries, and several workers" {
  set_time_limit(120s)
  size = each(16384, 32768)
  (kind, second, storage, workers) = each<(Kind, Second, Storage, Int)>(
    (:ones, :gridded, :files, 3),
    (:ones, :same, :memory, 2),
    (:ones, Second.held, :files, 4),
    (:runs, :gridded, :memory, 2),
    (:edges, :same, :files, 3),
    (:ones, :gridded, :packed, 2),
    (:one_bit, :same, :packed, 3),
  )

  half = 12 * (size / 2 - 8)
  extra = if second is :held { half / 2 + 1 } else { 0 }
  long = sample(kind, half + extra, 1)
  short = if second is :same { copy long } else { sample(kind, half - extra, 2) }
  check(long, short, 4, second, storage, workers, size)
}

test "workers that meet a failing disk report it, or else finish the product" {
  set_time_limit(120s)
  (long, short) = (sample(:noise, 3 * piece, 1), sample(:noise, 2 * piece + 1, 2))
  sizes = Sizes { long: long.size, short: short.size, is_square: false }
  shape = Shape {
    sizes,
    ring,
    piece_size: piece,
    rows: 4,
    columns: 2,
    second: :gridded,
    storage: :files,
  }

  var workspace = Workspace(Team { shape, workers: 2 }), sum = Sum(sizes.product())
  (a, b, product) =
    (operand_of("a", long), operand_of("b", short), io.create_new("product", replacing: none))
  is_done = simulate(() => {
    _ = workspace.multiply(a, b, product, edit sum, ".") catch _ { return false }
    sum.finish(product) catch _ { return false }
    true
  })

  if is_done { expect io.read("product") == product_of(long, short) }
}
