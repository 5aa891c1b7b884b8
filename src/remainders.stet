// Checks a product by its remainders, as in casting out nines.
//
// To be independent of the multiplication, this module imports none of its code, takes each size
// from the file itself, and divides by primes that have nothing to do with 2^n + 1.
import io
import ./counted { Traffic }
import ./crew

const radix: i128 = 1 << 64

// Each prime is 2^64 less its offset.
type Offset = Int where 1 <= it <= 100

// These give the three largest primes below 2^64.
const offsets: [Offset; 3] = [59, 83, 95]

// The number that has `words` at the bottom, lowest first, and `above` on top of them.
spec fn number(words: [u8], above: Int) -> Int {
  if words.size < 8 { above } else { words.load_le64(0) + radix * number(words[8..], above) }
}

// Returns the remainder of `number(words, above)`.
fn plain_remainder(words: [u8], above: u64, offset: Offset) -> u64 {
  require words.size % 8 == 0
  claim result == number(words, above) % (radix - offset)

  // 2^64 leaves the offset, so this keeps a number with the same remainder, without dividing.
  var low = above, high: u8 = 0
  spec var quotient = 0
  for i in reverse 0..words.size / 8 {
    invariant quotient >= 0
    invariant number(words[8 * i..], above) == quotient * (radix - offset) + high * radix + low

    spec quotient = quotient * radix + high * (radix + offset) + low
    next = i128(low) * offset + Int(high) * offset * offset + words.load_le64(8 * i)
    (low, high) = (u64.wrap(next), u8(next >> 64))
  }

  u64((high * radix + low) % (radix - offset))
}

fn product_remainder(a: u64, b: u64, offset: Offset) -> u64 {
  claim result == a * b % (radix - offset)

  prime = u64(radix - offset)
  (high, low) = (a.mul_high(b), a *% b)
  (_, found) = (high % prime).div_wide(low, prime)
  prove a * b == high * radix + low
  found
}

fn sum_remainder(a: u64, b: u64, offset: Offset) -> u64 { u64((i128(a) + b) % (radix - offset)) }

// The remainder of `number` when it stands `words` words up.
fn raised(number: u64, words: Size, offset: Offset) -> u64 {
  var found = number, square = u64(offset)
  for bit in 0..words.bit_width() {
    if (words >> bit) & 1 == 1 { found = product_remainder(found, square, offset) }
    square = product_remainder(square, square, offset)
  }

  found
}

// The words are taken in lines of eight, and this many lines make a group.
const group = 512

// What a line of a group is worth, cut into parts of 22 bits. A half word times a part then has 54
// bits, and a group's sum of those fits in a word.
type Worth = [u64; 3]

fn worths_for(offset: Offset) -> List<Worth> {
  List.filled_by(group, line => {
    worth = raised(1, 8 * line, offset)
    [worth & 0x3f_ffff, (worth >> 22) & 0x3f_ffff, worth >> 44]
  })
}

const worths: List<List<Worth>> = offsets.map(offset => worths_for(offset))

const group_worths: List<u64> = offsets.map(offset => raised(1, 8 * group, offset))

// For each half of each word of a line, and each part of the worths, the sum of their products.
simd fn group_sums(lines: [u8], worth_of: [Worth]) -> [[u64; 8]; 6] {
  require lines.size / 64 <= worth_of.size

  var low = [[u64(0); 8]; 3], high = [[u64(0); 8]; 3]
  for i in 0..lines.size / 64 {
    var line = [u64(0); 8]
    for k in 0..8 { line[k] = lines.load_le64(64 * i + 8 * k) }
    for part in 0..3 {
      worth = [worth_of[i][part]; 8]
      for k in 0..8 {
        low[part][k] = low[part][k] +% (line[k] & 0xffff_ffff) * (worth[k] & 0xffff_ffff)
      }

      for k in 0..8 {
        high[part][k] = high[part][k] +% (line[k] >> 32) * (worth[k] & 0xffff_ffff)
      }
    }
  }

  [low[0], low[1], low[2], high[0], high[1], high[2]]
}

// A shorter number with the same remainder, since 2^64 leaves the offset.
fn folded(large: i128, offset: Offset) -> i128 { (large >> 64) * offset + u64.wrap(large) }

// The remainder of a group's whole lines, by one of the primes.
fn group_remainder(lines: [u8], prime: Int) -> u64 {
  (sums, offset) = (group_sums(lines, worths[prime]), offsets[prime])
  var total: i128 = 0
  for k in reverse 0..8 {
    var halves = [i128(0); 2]
    for i in 0..6 { halves[i / 3] += i128(sums[i][k]) << (22 * (i % 3)) }
    total = folded(total * offset + halves[0] + (folded(halves[1], offset) << 32), offset)
  }

  u64(total % (radix - offset))
}

// The remainder of a number that has at most a group of lines, and any words after them.
fn remainder(words: [u8], prime: Int) -> u64 {
  require words.size % 8 == 0, words.size <= 64 * group, 0 <= prime < 3
  tested claim result == plain_remainder(words, 0, offsets[prime])

  (whole, offset) = (words.size / 64 * 64, offsets[prime])
  lower = group_remainder(words[..whole], prime)
  if whole == words.size { return lower }
  sum_remainder(
    lower,
    raised(plain_remainder(words[whole..], 0, offset), whole / 8, offset),
    offset,
  )
}

// The most that's read at once, so that it's still in the processor's cache for each prime.
const block_size = 128 << 10

// One core's part of a file, which is from `start` to `end`.
data Share {
  buffer: List<u8>,
  start: Int,
  end: Int,
  found: [u64; 3] = [0; 3],
  moved: Traffic = Traffic {},
}

// Reads the share from its bottom up, which is the order that a disk is quickest in.
fn Share.add_up(edit self, file: io.File) {
  step = min(@buffer.size, block_size) / 8 * 8
  var at = @start
  while at < @end {
    size = min(step, @end - at)
    edit words = @buffer[..size.round_up(8)]
    @moved.read_from(file, at, edit words[..size])
    words[size..].fill(0)
    for prime, offset in offsets {
      var found: u64 = 0
      for i in reverse 0..words.size.ceil_div(64 * group) {
        next = remainder(words.chunk_up_to(i, 64 * group), prime)
        found = sum_remainder(product_remainder(found, group_worths[prime], offset), next, offset)
      }

      @found[prime] = sum_remainder(@found[prime], raised(found, at / 8, offset), offset)
    }

    at += size
  }
}

// Reads a file on as many cores as there are buffers, each of at least a word.
fn remainders_of(file: io.File, edit buffers: List<List<u8>>, edit moved: Traffic) -> [u64; 3] {
  size = file.size()
  length = size.ceil_div(buffers.size).round_up(8)
  var shares = List<Share>()
  while buffers.pop() is some(buffer) {
    start = shares.size * length
    shares.push(Share { buffer, start, end: min(start + length, size) })
  }

  crew.each(edit shares, (edit share) => share.add_up(file))
  var found = [u64(0); 3]
  for share in take shares {
    for i, offset in offsets { found[i] = sum_remainder(found[i], share.found[i], offset) }
    moved = moved.plus(share.moved)
    buffers.push(share.buffer)
  }

  found
}

fn agrees(a: u64, b: u64, product: u64, offset: Offset) -> Bool {
  claim result == (product == a * b % (radix - offset))

  product == product_remainder(a, b, offset)
}

// Reads all three files, and returns whether the product has the remainders that it should. If both
// operands are one file, it's read once.
pub fn is_product(
  a: io.File,
  b: io.File,
  product: io.File,
  edit buffers: List<List<u8>>,
  edit moved: Traffic,
) -> Bool {
  of_a = remainders_of(a, edit buffers, edit moved)
  of_b = if a.stat().is_same_file(b.stat()) {
    of_a
  } else {
    remainders_of(b, edit buffers, edit moved)
  }

  of_product = remainders_of(product, edit buffers, edit moved)
  for i in 0..3 {
    if not agrees(of_a[i], of_b[i], of_product[i], offsets[i]) { return false }
  }

  true
}
