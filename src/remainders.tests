import big
import io
import system { FakeDisk }
import ./samples { Kind, product_of, sample, value }

with Fs, Disk, FileInfo, FileControl = FakeDisk.new()

type Length = Int where 0 <= it <= 100
type BufferSize = Int where 8 <= it <= 50

fn file_of(name: Str, bytes: [u8]) -> CountedFile {
  io.save("./{name}", bytes)
  CountedFile(io.open("./{name}"))
}

fn passes(a: [u8], b: [u8], product: [u8]) -> Bool {
  var first = file_of("a", a), second = file_of("b", b), third = file_of("product", product)
  var buffer = sample(:noise, 20, 0)
  is_product(edit first, edit second, edit third, edit buffer)
}

fn prime(i: Int) -> big.Integer { big.Integer.from_i128(radix - offsets[i]) }

test "a file's remainders are those of long division" (
  length: Length,
  buffer_size: BufferSize,
  kind: Kind,
  seed: u32,
) {
  bytes = sample(kind, length, seed)
  var file = file_of("a", bytes), buffer = sample(:noise, buffer_size, 0)
  for i, found in remainders_of(edit file, edit buffer) {
    expect value(bytes).div_rem_floor(prime(i))?.remainder == big.Integer.from_i128(found)
  }

  expect file.take_traffic().read == length
}

test "a product passes, and fails with any bit flipped or a byte more or less" (
  lengths: (Length, Length),
  kind: Kind,
  seed: u32,
) {
  (a, b) = (sample(kind, lengths.0, seed), sample(:noise, lengths.1, seed))
  var product = product_of(a, b)
  expect passes(a, b, product)
  expect not passes(a, b, product + [1])
  if product.is_empty() { return }

  expect not passes(a, b, product[..product.size - 1])
  product[Int(seed) / 8 % product.size] ^= u8(1) << (Int(seed) % 8)
  expect not passes(a, b, product)
}

test "each prime catches an error that the other two miss" {
  skipped = each(0..3)
  (a, b) = (sample(:noise, 30, 1), sample(:noise, 30, 2))
  wrong = value(a).mul(value(b)).add(prime((skipped + 1) % 3).mul(prime((skipped + 2) % 3)))
  expect not passes(a, b, wrong.magnitude.bytes().reversed())
}
