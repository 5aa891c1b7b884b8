// Checks a product by its remainders, as in casting out nines.
//
// To be independent of the multiplication, this module imports none of its code, takes each size
// from the file itself, and divides by primes that have nothing to do with 2^n + 1.
import ./counted { CountedFile }

const radix: i128 = 1 << 64

// Each prime is 2^64 less its offset.
type Offset = Int where 1 <= it <= 100

// These give the three largest primes below 2^64.
const offsets: [Offset; 3] = [59, 83, 95]

// The number that has `words` at the bottom, lowest first, and `above` on top of them.
spec fn number(words: [u8], above: Int) -> Int {
  if words.size < 8 { above } else { words.load_le64(0) + radix * number(words[8..], above) }
}

// Returns the remainder of `number(words, above)`.
fn remainder(words: [u8], above: u64, offset: Offset) -> u64 {
  require words.size % 8 == 0
  claim result == number(words, above) % (radix - offset)

  // 2^64 leaves the offset, so this keeps a number with the same remainder, without dividing.
  var low = above, high: u8 = 0
  spec var quotient = 0
  for i in reverse 0..words.size / 8 {
    invariant quotient >= 0
    invariant number(words[8 * i..], above) == quotient * (radix - offset) + high * radix + low

    spec quotient = quotient * radix + high * (radix + offset) + low
    next = i128(low) * offset + Int(high) * offset * offset + words.load_le64(8 * i)
    (low, high) = (u64.wrap(next), u8(next >> 64))
  }

  u64((high * radix + low) % (radix - offset))
}

// Reads a file from its top down, through a buffer of at least a word.
fn remainders_of(edit source: CountedFile, edit buffer: [u8]) -> [u64; 3] {
  require buffer.size >= 8

  step = buffer.size / 8 * 8
  var found = [u64(0); 3], end: Int = source.file.size()
  while end > 0 {
    start = (end - 1) / step * step
    edit words = buffer[..(end - start).round_up(8)]
    source.read(start, edit words[..end - start])
    words[end - start..].fill(0)
    found.parallel_each((i, edit so_far) => { so_far = remainder(words, so_far, offsets[i]) })
    end = start
  }

  found
}

fn agrees(a: u64, b: u64, product: u64, offset: Offset) -> Bool {
  claim result == (product == a * b % (radix - offset))

  prime = u64(radix - offset)
  (high, low) = (a.mul_high(b), a *% b)
  (_, expected) = (high % prime).div_wide(low, prime)
  prove a * b == high * radix + low
  prove expected == (high % prime * radix + low) % prime
  expected == product
}

// Reads all three files, and returns whether the product has the remainders that it should.
pub fn is_product(
  edit a: CountedFile,
  edit b: CountedFile,
  edit product: CountedFile,
  edit buffer: [u8],
) -> Bool {
  of_a = remainders_of(edit a, edit buffer)
  of_b = remainders_of(edit b, edit buffer)
  of_product = remainders_of(edit product, edit buffer)
  for i in 0..3 {
    if not agrees(of_a[i], of_b[i], of_product[i], offsets[i]) { return false }
  }

  true
}
