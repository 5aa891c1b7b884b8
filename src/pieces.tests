import big
import io
import system { FakeDisk }
import ./samples { Kind, sample, value }

with Fs, Disk, FileInfo, FileControl = FakeDisk.new()

type Length = Int where 0 <= it <= 300
type Levels = Int where 0 <= it <= 2

test "an operand is cut into padded pieces, and each byte is read once" (
  length: Length,
  levels: (Levels, Levels),
  seed: u32,
) {
  bytes = sample(:noise, length, seed)
  io.save("a", bytes)
  operand = Operand.open("a")
  cutting = Cutting(length + 50, levels.0 + levels.1)
  width = 1 << levels.0
  var run = sample(:ones, width * cutting.element_size, 0), moved = Traffic {}
  for first in 0..cutting.count() by width {
    operand.load(cutting, first, edit run, edit moved)
    for i, element in run.chunks(cutting.element_size) {
      above = value(bytes).magnitude.shr(8 * cutting.piece_size * (first + i))
      expect value(element).magnitude == above.low_bits(8 * cutting.piece_size)
    }
  }

  expect moved == Traffic { read: length }
}

test "an operand that has shrunk is noticed" {
  io.save("a", "123456")
  operand = Operand.open("a")
  io.open_to_write("a").resize(5)
  expect operand.fail_if_changed() fails io.Error { reason: :changed, .. }
  cutting = Cutting(6, 0)
  var run = sample(:zeros, cutting.element_size, 0), moved = Traffic {}
  expect operand.load(cutting, 0, edit run, edit moved) fails io.Error { reason: :changed, .. }
}

// Gives the coefficients to an Assembly a few columns at a time, and expects their sum in the file.
fn check_sum(cutting: Cutting, coefficients: [List<u8>], rows: Int, width: Int, dropped: Int = 0) {
  var sum = big.Integer.from_int(0)
  for c in reverse coefficients { sum = sum.shl(8 * cutting.piece_size).add(value(c)) }
  expected = sum.magnitude.bytes().reversed()

  product = io.create_new("product", replacing: none)
  var assembly = Assembly(
    cutting,
    rows,
    Sum(min(expected.size + 9, cutting.count() * cutting.piece_size), dropped),
  )
  var carries = sample(:zeros, rows * cutting.carry_size(), 0)
  var spare = sample(:noise, cutting.carry_size(), 0), moved = Traffic {}
  row_length = cutting.count() / rows
  for column in 0..row_length by width {
    for row in 0..rows {
      first = row * row_length + column
      var run = List<u8>()
      for i in 0..width {
        run.extend(coefficients[first + i])
        run.grow_to((i + 1) * cutting.element_size, 0)
      }

      assembly.add(product, first, edit run, edit carries, edit moved)
    }
  }

  assembly.finish(product, carries, edit spare, edit moved)

  // The file is no larger for what's to be dropped, which is at its end.
  (whole, cut) = (
    expected + sample(:zeros, assembly.sum.room - expected.size, 0),
    min(dropped, assembly.sum.room),
  )
  expect io.read("product") == concat([whole[cut..], whole[..cut]])
  assembly.sum.finish(product)
  expect io.read("product") == sum.magnitude.shr(8 * dropped).bytes().reversed()
  io.remove("product", durable: false)
}

test "coefficients add up, in any shape of grid" (
  levels: (Levels, Levels, Levels),
  kind: Kind,
  seed: u32,
) {
  cutting = Cutting(200, levels.0 + levels.1 + levels.2)
  coefficients = List.filled_by(
    cutting.count(),
    i => sample(
      kind,
      if i + 3 <= cutting.count() { 2 * cutting.piece_size + 4 } else { 0 },
      seed + i,
    ),
  )
  check_sum(cutting, coefficients, 1 << levels.0, 1 << levels.1)
}

test "a carry runs through rows of set bits, and makes the product longer, wherever it's cut" {
  cutting = Cutting(16 * word, 4)
  var coefficients = List.filled_by(16, i => sample(:ones, if i < 13 { word } else { 0 }, 0))
  coefficients[each(0..4)].push(1)
  rows = each(1, 4, 16)
  for dropped in 0..=17 * word { check_sum(cutting, coefficients, rows, 1, dropped) }
}
