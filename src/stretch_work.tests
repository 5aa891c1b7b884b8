import system { FakeDisk }
import ./counted { Traffic }
import ./samples { Kind, cut_for, draft_of, operand_of, product_of, sample }
import ./sizes { Sizes }
import ./stretch_plan { Elements }

with Fs, Disk, FileInfo, FileControl = FakeDisk.new()

type Count = Int where 1 <= it <= 4

// Any span that's longer than the short operand will do, and not only those that the planner lists.
fn check(long: [u8], short: [u8], elements: Elements, workers: Int, dropped: Int = 0) {
  sizes = Sizes { long: long.size, short: short.size, is_square: false }
  relay = Relay { stretch: Stretch { sizes, elements }, workers }
  var workspace = Workspace(relay), sum = Sum(sizes.product(), dropped)
  product = io.create_new("product", replacing: none)
  moved = workspace.multiply(operand_of("a", long), operand_of("b", short), product, edit sum)
  expect io.read("product") == draft_of(long, short, dropped)
  sum.finish(product)

  expect io.read("product") == product_of(long, short, dropped)
  expect moved == Moved {
    operands: Traffic { read: sizes.product() },
    product: Traffic { written: sizes.product().round_up(8) },
  }

  expect workspace.size() == relay.memory()
}

type Length = Int where 0 <= it <= 1500
type Levels = Int where 0 <= it <= 5

test "any stretches give the exact product, and move each byte once" (
  lengths: (Length, Length),
  kinds: (Kind, Kind),
  extra: u8,
  levels: Levels,
  workers: Count,
  seed: u32,
) {
  short = sample(kinds.1, min(lengths.0, lengths.1) / 4, seed)
  long = sample(kinds.0, max(lengths.0, lengths.1), Int(seed) + 1)
  elements = Elements.compact(Cutting(short.size + 8 + extra, levels))
  check(long, short, elements, workers, cut_for(long.size + short.size, seed))
}

// The stretches are 128 bytes, and with the first short operand they fill the span.
test "every bit set, up to and past the end of a stretch" {
  (long, short) = (each(511, 512, 513), each(128, 121))
  check(sample(:ones, long, 0), sample(:ones, short, 0), :compact(Cutting(256, 4)), each(1, 3))
}

// Three times 0x55…56 is 0x100…02.
test "a carry runs from the first stretch through all the others" {
  long = concat([[u8(0x56)], List.filled(999, u8(0x55))])
  check(long, [3], :compact(Cutting(64, 2)), each(1, 4), each(0, 1, 56, 999, 1000, 1001))
}

const piece = 4088

type LongLength = Int where 0 <= it <= 20 * piece
type Extra = Int where 1 <= it <= 9

test "the vector method's stretches give the exact product, with any number of pieces" (
  lengths: (LongLength, LongLength),
  kinds: (Kind, Kind),
  extra: Extra,
  workers: Count,
  seed: u32,
) {
  short = sample(kinds.1, min(lengths.0, lengths.1) / 4, seed)
  long = sample(kinds.0, max(lengths.0, lengths.1), Int(seed) + 1)
  check(long, short, :vector(Ring { size: 8192 }, short.size.ceil_div(piece) + extra), workers)
}

// A short operand that ends inside a piece gives the product a coefficient in every element.
test "every bit set, in each of the vector method's rings" {
  ring = Ring { size: each(8192, 16384, 32768) }
  (short, count) = (2 * ring.piece_size() + each(0, 8), each(7, 8))
  long = 2 * (count * ring.piece_size() - short) + 1
  check(sample(:ones, long, 0), sample(:ones, short, 0), :vector(ring, count), 2)
}

test "workers that meet a failing disk report it, or else finish the product" {
  (long, short) = (sample(:noise, 300, 1), sample(:noise, 20, 2))
  sizes = Sizes { long: long.size, short: short.size, is_square: false }
  stretch = Stretch { sizes, elements: :compact(Cutting(128, 3)) }
  var workspace = Workspace(Relay { stretch, workers: 2 }), sum = Sum(sizes.product())
  (a, b, product) =
    (operand_of("a", long), operand_of("b", short), io.create_new("product", replacing: none))
  is_done = simulate(() => {
    _ = workspace.multiply(a, b, product, edit sum) catch _ { return false }
    sum.finish(product) catch _ { return false }
    true
  })

  if is_done { expect io.read("product") == product_of(long, short) }
}
