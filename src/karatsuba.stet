// Products of short numbers, for the bottom of the Schönhage-Strassen recursion.
import ./words { add_words, block, word }

// Below this size, in bytes, long multiplication is faster than splitting. It was measured.
const split_size = 32 * word

// The bytes of scratch space that `multiply` needs for operands of this size.
pub fn scratch_size(size: Size) -> Int {
  var total = 0, left = size
  while left >= split_size {
    left = lower_half(left)
    total += 2 * left
  }

  total
}

fn lower_half(size: Size) -> Size { size.ceil_div(2 * block) * block }

// Sets `product` to `x * y`.
pub fn multiply(edit product: [u8], x: [u8], y: [u8], edit scratch: [u8]) {
  require x.size == y.size, x.size % block == 0, product.size == 2 * x.size
  claim never allocates

  if x.size < split_size { return multiply_by_bands(edit product, x, y) }

  // The middle term is low * low + high * high - (x's low - x's high) * (y's low - y's high).
  half = lower_half(x.size)
  whole = 2 * half
  x_rises = distance(edit product[..half], x[..half], x[half..])
  y_rises = distance(edit product[half..whole], y[..half], y[half..])
  multiply(edit scratch[..whole], product[..half], product[half..whole], edit scratch[whole..])
  multiply(edit product[..whole], x[..half], y[..half], edit scratch[whole..])
  multiply(edit product[whole..], x[half..], y[half..], edit scratch[whole..])

  edit middle = scratch[..whole]
  var carry = if x_rises == y_rises {
    -words.subtract_from(edit middle, product[..whole])
  } else {
    words.add(edit middle, product[..whole])
  }

  carry += words.add_shorter(edit middle, product[whole..])
  carry += words.add(edit product[half..half + whole], middle)
  _ = words.add_small(edit product[half + whole..], carry)  // The product fits, so none is left.
}

// Sets `out` to the distance between `low` and a `high` that may be shorter. Returns true if `high`
// is the greater.
fn distance(edit out: [u8], low: [u8], high: [u8]) -> Bool {
  require out.size == low.size, high.size <= low.size

  out[..high.size].copy_from(high)
  out[high.size..].fill(0)
  rises = is_less(low, out)
  _ = if rises { words.subtract(edit out, low) } else { words.subtract_from(edit out, low) }
  rises
}

fn is_less(x: [u8], y: [u8]) -> Bool {
  require x.size == y.size

  for i in reverse 0..x.size / word {
    (a, b) = (x.load_le64(word * i), y.load_le64(word * i))
    if a != b { return a < b }
  }

  false
}

// Long multiplication, by four words of `x` at a time.
fn multiply_by_bands(edit product: [u8], x: [u8], y: [u8]) {
  require product.size == x.size + y.size

  product[..y.size].fill(0)
  for i in 0..x.size / block {
    at = block * i
    add_band(edit product[at..at + y.size + block], x[at..at + block], y)
  }
}

// Adds `band * y` to `sum`, whose top block is taken as zero. The four words of the running total
// stay in registers.
fn add_band(edit sum: [u8], band: [u8], y: [u8]) {
  require band.size == block, sum.size == y.size + block

  var total = [u64(0); 4]
  for j in 0..y.size / word {
    factor = y.load_le64(word * j)
    var row = [u64(0); 4], high = sum.load_le64(word * j), carry: u64 = 0
    for i in 0..4 {
      digit = band.load_le64(word * i)
      (row[i], carry) = add_words(digit *% factor, high, carry)
      high = digit.mul_high(factor)
    }

    // A band times a word, plus a band and a word, fits in five words, so the top one can't wrap.
    (high, _) = add_words(high, 0, carry)
    carry = 0
    for i in 0..4 {
      (digit, next) = add_words(total[i], row[i], carry)
      carry = next
      if i == 0 { sum.store_le64(word * j, digit) } else { total[i - 1] = digit }
    }

    total[3] = high +% carry
  }

  for i in 0..4 { sum.store_le64(y.size + word * i, total[i]) }
}
