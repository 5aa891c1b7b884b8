import system { FakeDisk }
import ./counted { Traffic }
import ./plan { Cutting }
import ./samples { Kind, product_of, sample }
import ./shapes { Sizes }

with Fs, Disk, FileInfo, FileControl = FakeDisk.new()

type Count = Int where 1 <= it <= 4

fn operand_of(path: Path, bytes: [u8]) -> Operand {
  io.save(path, bytes, durable: false)
  Operand.open(path)
}

// Any span that's longer than the short operand will do, and not only those that the planner lists.
fn check(long: [u8], short: [u8], cutting: Cutting, workers: Int) {
  sizes = Sizes { long: long.size, short: short.size, is_square: false }
  relay = Relay { stretch: Stretch { sizes, cutting }, workers }
  var workspace = Workspace(relay)
  product = io.create_new("product", replacing: none)
  moved = workspace.multiply(operand_of("a", long), operand_of("b", short), product)

  expect io.read("product") == product_of(long, short)
  expect moved == Moved {
    operands: Traffic { read: sizes.product() },
    product: Traffic { written: sizes.product().round_up(8) },
  }

  expect workspace.size() == relay.memory()
}

type Length = Int where 0 <= it <= 1500
type Levels = Int where 0 <= it <= 5

test "any stretches give the exact product, and move each byte once" (
  lengths: (Length, Length),
  kinds: (Kind, Kind),
  extra: u8,
  levels: Levels,
  workers: Count,
  seed: u32,
) {
  short = sample(kinds.1, min(lengths.0, lengths.1) / 4, seed)
  long = sample(kinds.0, max(lengths.0, lengths.1), Int(seed) + 1)
  check(long, short, Cutting(short.size + 8 + extra, levels), workers)
}

// The stretches are 128 bytes, and with the first short operand they fill the span.
test "every bit set, up to and past the end of a stretch" {
  (long, short) = (each(511, 512, 513), each(128, 121))
  check(sample(:ones, long, 0), sample(:ones, short, 0), Cutting(256, 4), each(1, 3))
}

// Three times 0x55…56 is 0x100…02.
test "a carry runs from the first stretch through all the others" {
  long = concat([[u8(0x56)], List.filled(999, u8(0x55))])
  check(long, [3], Cutting(64, 2), each(1, 4))
}
