// Checks a product by its remainders, as in casting out nines.
//
// To be independent of the multiplication, this module imports none of its code, takes each size
// from the file itself, and divides by primes that have nothing to do with 2^n + 1.
import io
import ./counted { Traffic }
import ./crew

const radix: i128 = 1 << 64

// Each prime is 2^64 less its offset.
type Offset = Int where 1 <= it <= 100

// These give the three largest primes below 2^64.
const offsets: [Offset; 3] = [59, 83, 95]

// The number that has `words` at the bottom, lowest first, and `above` on top of them.
spec fn number(words: [u8], above: Int) -> Int {
  if words.size < 8 { above } else { words.load_le64(0) + radix * number(words[8..], above) }
}

// Returns the remainder of `number(words, above)`.
fn plain_remainder(words: [u8], above: u64, offset: Offset) -> u64 {
  require words.size % 8 == 0
  claim result == number(words, above) % (radix - offset)

  // 2^64 leaves the offset, so this keeps a number with the same remainder, without dividing.
  var low = above, high: u8 = 0
  spec var quotient = 0
  for i in reverse 0..words.size / 8 {
    invariant quotient >= 0
    invariant number(words[8 * i..], above) == quotient * (radix - offset) + high * radix + low

    spec quotient = quotient * radix + high * (radix + offset) + low
    next = i128(low) * offset + Int(high) * offset * offset + words.load_le64(8 * i)
    (low, high) = (u64.wrap(next), u8(next >> 64))
  }

  u64((high * radix + low) % (radix - offset))
}

// Does what `plain_remainder` does, eight words at a time, so that few products wait for another.
fn remainder(words: [u8], above: u64, offset: Offset) -> u64 {
  require words.size % 8 == 0
  tested claim same as plain_remainder

  // Word k of a group is worth the offset to the power of k. Even the ninth power fits in 60 bits.
  var powers = [u64(1); 10]
  for k in 1..10 { powers[k] = powers[k - 1] * u64(offset) }

  whole = words.size / 64 * 64
  var low = plain_remainder(words[whole..], above, offset), high: u64 = 0
  for i in reverse 0..words.size / 64 {
    var sum = (words.load_le64(64 * i), u64(0))
    for k in 1..8 {
      sum = plus_product(sum, words.load_le64(64 * i + 8 * k), powers[k])
    }

    (low, high) = plus_product(plus_product(sum, low, powers[8]), high, powers[9])
  }

  prime = u64(radix - offset)
  (high % prime).div_wide(low, prime).1
}

// Adds to a number of two words, lowest first. The sums in `remainder` stay below 2^119.
inline fn plus_product(sum: (u64, u64), a: u64, b: u64) -> (u64, u64) {
  low = sum.0 +% a *% b
  (low, sum.1 +% a.mul_high(b) +% u64(low < sum.0))
}

fn product_remainder(a: u64, b: u64, offset: Offset) -> u64 {
  claim result == a * b % (radix - offset)

  prime = u64(radix - offset)
  (high, low) = (a.mul_high(b), a *% b)
  (_, found) = (high % prime).div_wide(low, prime)
  prove a * b == high * radix + low
  prove found == (high % prime * radix + low) % prime
  found
}

// The remainder of `number` when it stands `words` words up.
fn raised(number: u64, words: Size, offset: Offset) -> u64 {
  var found = number, square = u64(offset)
  for bit in 0..words.bit_width() {
    if (words >> bit) & 1 == 1 { found = product_remainder(found, square, offset) }
    square = product_remainder(square, square, offset)
  }

  found
}

// The most that's read at once, so that it's still in the processor's cache for each prime.
const block_size = 128 << 10

// One core's part of a file, which is from `start` to `end`.
data Share {
  buffer: List<u8>,
  start: Int,
  end: Int,
  found: [u64; 3] = [0; 3],
  moved: Traffic = Traffic {},
}

// Reads the share from its bottom up, which is the order that a disk is quickest in.
fn Share.add_up(edit self, file: io.File) {
  step = min(@buffer.size, block_size) / 8 * 8
  var at = @start
  while at < @end {
    size = min(step, @end - at)
    edit words = @buffer[..size.round_up(8)]
    @moved.read_from(file, at, edit words[..size])
    words[size..].fill(0)
    for i, offset in offsets {
      @found[i] =
        sum_remainder(@found[i], raised(remainder(words, 0, offset), at / 8, offset), offset)
    }

    at += size
  }
}

fn sum_remainder(a: u64, b: u64, offset: Offset) -> u64 { u64((i128(a) + b) % (radix - offset)) }

// Reads a file on as many cores as there are buffers, each of at least a word.
fn remainders_of(file: io.File, edit buffers: List<List<u8>>, edit moved: Traffic) -> [u64; 3] {
  size = file.size()
  length = size.ceil_div(buffers.size).round_up(8)
  var shares = List<Share>()
  while buffers.pop() is some(buffer) {
    start = shares.size * length
    shares.push(Share { buffer, start, end: min(start + length, size) })
  }

  crew.each(edit shares, (edit share) => share.add_up(file))
  var found = [u64(0); 3]
  for share in take shares {
    for i, offset in offsets { found[i] = sum_remainder(found[i], share.found[i], offset) }
    moved = moved.plus(share.moved)
    buffers.push(share.buffer)
  }

  found
}

fn agrees(a: u64, b: u64, product: u64, offset: Offset) -> Bool {
  claim result == (product == a * b % (radix - offset))

  product == product_remainder(a, b, offset)
}

// Reads all three files, and returns whether the product has the remainders that it should. If both
// operands are one file, it's read once.
pub fn is_product(
  a: io.File,
  b: io.File,
  product: io.File,
  edit buffers: List<List<u8>>,
  edit moved: Traffic,
) -> Bool {
  of_a = remainders_of(a, edit buffers, edit moved)
  of_b = if a.stat().is_same_file(b.stat()) {
    of_a
  } else {
    remainders_of(b, edit buffers, edit moved)
  }

  of_product = remainders_of(product, edit buffers, edit moved)
  for i in 0..3 {
    if not agrees(of_a[i], of_b[i], of_product[i], offsets[i]) { return false }
  }

  true
}
