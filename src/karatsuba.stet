// Products of short numbers, for the bottom of the Schönhage-Strassen recursion.
import ./numbers { radix }
import ./words { add_words, block, word }

part proofs/karatsuba

// Below this size, in bytes, long multiplication is faster than splitting. It was measured.
const split_size = 32 * word

// The bytes of scratch space that `multiply` needs for operands of this size.
pub fn scratch_size(size: Size) -> Int {
  var total = 0, left = size
  while left >= split_size {
    left = lower_half(left)
    total += 2 * left
  }

  total
}

fn lower_half(size: Size) -> Size { size.ceil_div(2 * block) * block }

// Sets `product` to `x * y`.
pub fn multiply(edit product: [u8], x: [u8], y: [u8], edit scratch: [u8]) {
  require x.size == y.size, x.size % block == 0, product.size == 2 * x.size
  claim little_endian(product) == little_endian(x) * little_endian(y)
  claim never allocates

  if x.size < split_size { return multiply_by_bands(edit product, x, y) }

  // The middle term is low * low + high * high - (x's low - x's high) * (y's low - y's high).
  half = lower_half(x.size)
  whole = 2 * half
  x_rises = distance(edit product[..half], x[..half], x[half..])
  y_rises = distance(edit product[half..whole], y[..half], y[half..])
  spec (x_gap, y_gap) = (little_endian(product[..half]), little_endian(product[half..whole]))
  multiply(edit scratch[..whole], product[..half], product[half..whole], edit scratch[whole..])
  multiply(edit product[..whole], x[..half], y[..half], edit scratch[whole..])
  multiply(edit product[whole..], x[half..], y[half..], edit scratch[whole..])

  edit middle = scratch[..whole]
  spec parts = product
  spec (lows, highs) = (little_endian(product[..whole]), little_endian(product[whole..]))
  prove little_endian(middle) == x_gap * y_gap
  var carry = if x_rises == y_rises {
    -words.subtract_from(edit middle, product[..whole])
  } else {
    words.add(edit middle, product[..whole])
  }

  carry += words.add_shorter(edit middle, product[whole..])
  spec term = lows + highs + if x_rises == y_rises { -x_gap * y_gap } else { x_gap * y_gap }
  prove words.makes(middle, carry, term)
  carry += words.add(edit product[half..half + whole], middle)
  left = words.add_small(edit product[half + whole..], carry)  // The product fits, so none is left.
  proof {
    middle_is_added(parts, product, half, term, carry, left)
    terms_make_product(parts, x, y, half, x_gap, y_gap, x_rises, y_rises)
    product_fits(product, x, y, left)
  }
}

// Sets `out` to the distance between `low` and a `high` that may be shorter. Returns true if `high`
// is the greater.
fn distance(edit out: [u8], low: [u8], high: [u8]) -> Bool {
  require out.size == low.size, high.size <= low.size
  claim if out.size % word == 0 {
    little_endian(out) == (little_endian(high) - little_endian(low)) * if result { 1 } else { -1 }
  }

  out[..high.size].copy_from(high)
  out[high.size..].fill(0)
  proof numbers.zeros_on_top(out, high.size)
  rises = is_less(low, out)
  borrow = if rises { words.subtract(edit out, low) } else { words.subtract_from(edit out, low) }
  prove if out.size % word == 0 { borrow == 0 }
  rises
}

fn is_less(x: [u8], y: [u8]) -> Bool {
  require x.size == y.size
  claim if x.size % word == 0 { result == (little_endian(x) < little_endian(y)) }

  for i in reverse 0..x.size / word {
    invariant if x.size % word == 0 {
      little_endian(x) - little_endian(y)
        == little_endian(x[..word * i]) - little_endian(y[..word * i])
    }

    (a, b) = (x.load_le64(word * i), y.load_le64(word * i))
    proof top_word_decides(x, y, word * i)
    if a != b { return a < b }
  }

  false
}

// Long multiplication, by four words of `x` at a time.
fn multiply_by_bands(edit product: [u8], x: [u8], y: [u8]) {
  require product.size == x.size + y.size
  claim if x.size % block == 0 and y.size % word == 0 {
    little_endian(product) == little_endian(x) * little_endian(y)
  }

  product[..y.size].fill(0)
  proof numbers.zeros_on_top(product[..y.size], 0)
  for i in 0..x.size / block {
    // What's been written is the product of `y` and the bands so far.
    invariant if y.size % word == 0 {
      little_endian(product[..block * i + y.size])
        == little_endian(x[..block * i]) * little_endian(y)
    }

    at = block * i
    spec before = product
    add_band(edit product[at..at + y.size + block], x[at..at + block], y)
    proof if y.size % word == 0 { band_is_added(before, product, x, y, at) }
  }
}

// Adds `band * y` to `sum`, whose top block is taken as zero. The four words of the running total
// stay in registers.
fn add_band(edit sum: [u8], band: [u8], y: [u8]) {
  require band.size == block, sum.size == y.size + block
  claim if y.size % word == 0 {
    little_endian(sum)
      == little_endian((old sum)[..y.size]) + little_endian(band) * little_endian(y)
  }

  var total = [u64(0); 4]
  for j in 0..y.size / word {
    invariant sum[word * j..] == (old sum)[word * j..]
    invariant little_endian(sum[..word * j]) + pow256(word * j) * four_words(total)
      == little_endian((old sum)[..word * j]) + little_endian(band) * little_endian(y[..word * j])

    factor = y.load_le64(word * j)
    spec (before, earlier) = (sum, total)
    prove sum.load_le64(word * j) == (old sum).load_le64(word * j)
    var row = [u64(0); 4], high = sum.load_le64(word * j), carry: u64 = 0
    for i in 0..4 {
      invariant carry <= 1
      invariant lowest(i, row[0], row[1], row[2], row[3]) + placed(high + carry, i)
        == sum.load_le64(word * j) + band_part(band, factor, i)

      digit = band.load_le64(word * i)
      spec (below, carried) = (row, high + carry)
      (row[i], carry) = add_words(digit *% factor, high, carry)
      high = digit.mul_high(factor)
      prove row[i] + radix * (high + carry) == carried + halves_of(digit, factor)
      proof row_grows(below, row, band, factor, i, carried, high + carry)
    }

    // A band times a word, plus a band and a word, fits in five words, so the top one can't wrap.
    proof band_times(band, factor)
    prove four_words(row) + (1 << 256) * (high + carry)
      == little_endian(band) * factor + sum.load_le64(word * j)
    prove high + carry < radix
    (high, _) = add_words(high, 0, carry)
    carry = 0
    for i in 0..4 {
      invariant carry <= 1
        and sum[..word * j] == before[..word * j]
        and sum[word * j + word..] == before[word * j + word..]
      invariant every k in i..4 { total[k] == earlier[k] }
      invariant lowest(i, sum.load_le64(word * j), total[0], total[1], total[2]) + placed(carry, i)
        == lowest(i, earlier[0], earlier[1], earlier[2], earlier[3])
          + lowest(i, row[0], row[1], row[2], row[3])

      (digit, next) = add_words(total[i], row[i], carry)
      carry = next
      if i == 0 { sum.store_le64(word * j, digit) } else { total[i - 1] = digit }
    }

    prove high + carry < radix
    total[3] = high +% carry
    proof factor_is_added(
      before,
      sum,
      old sum,
      y,
      little_endian(band),
      four_words(earlier),
      four_words(total),
      word * j,
    )
  }

  spec lower = sum[..y.size]
  prove if y.size % word == 0 {
    little_endian(lower) + pow256(y.size) * four_words(total)
      == little_endian((old sum)[..y.size]) + little_endian(band) * little_endian(y)
  }

  for i in 0..4 { sum.store_le64(y.size + word * i, total[i]) }
  proof {
    prove sum[..y.size] == lower
    numbers.cut_at(sum, y.size)
    block_is_words(sum, y.size, total)
  }
}
