// Arithmetic modulo 2^n + 1, where multiplying by a power of two is a shift.
//
// An element is a body of n bits followed by one signed word, its top, and stands for
// body + top * 2^n. Since 2^n is -1 here, that's the same as body - top. Sums leave their carries
// in the top, which grows by at most a bit in each level of a transform, so nothing is reduced
// until `normalize`.
import ./wide { vector }
import ./words { word }

// Returns n.
fn bits(element: [u8]) -> Int { 8 * (element.size - word) }

pub fn top(element: [u8]) -> Int { Int.wrap(element.load_le64(element.size - word)) }

pub fn set_top(edit element: [u8], top: Int) {
  element.store_le64(element.size - word, u64.wrap(top))
}

// Reduces an element to the range 0 to 2^n. Its top is then 0, or else it's 1 and the element
// is -1.
pub fn normalize(edit element: [u8]) {
  claim never allocates

  excess = top(element)
  edit body = element[..element.size - word]
  var carry = words.add_small(edit body, -excess)
  if carry > 0 { carry = words.add_small(edit body, -1) }
  if carry < 0 { carry = words.add_small(edit body, 1) }
  set_top(edit element, carry)
}

// Sets `out` to `x * 2^exponent`.
pub fn shift(edit out: [u8], x: [u8], exponent: Int) {
  require out.size == x.size, 0 <= exponent < 2 * bits(x)

  // The bits that leave the top come back at the bottom, negated. Inverting them in place of that
  // leaves 2^distance - 1 too much. An exponent of n or more negates the whole result in that way.
  negates = exponent >= bits(x)
  distance = if negates { exponent - bits(x) } else { exponent }
  size = x.size - word
  at = distance / 64 * word
  offset = distance % 64
  mask = if negates { u64.max_value() } else { 0 }

  (first, last) = (x.load_le64(0), x.load_le64(size - word))
  shift_words(edit out[..at], x[size - at - word..size], offset, ~mask, 0)
  out.store_le64(at, join(first, ~last, offset) ^ mask)
  shift_words(edit out[at + word..size], x[..size - at], offset, mask, (size - at - word) % vector)

  set_top(edit out, -1)
  correction = (i128(top(x)) + 1) << offset
  _ = words.add_small(edit out[at..], if negates { correction } else { -correction })
}

// Shifts `high` left, and fills it from the top of `low`.
inline fn join(high: u64, low: u64, offset: Int) -> u64 {
  require 0 <= offset < 64

  (high <<% offset) | (low >> 1 >> (63 - offset))
}

// Sets `out` to all but the lowest word of `from` shifted left, and flips the bits of `mask`.
// Vectors are stored from `start` on, which the caller chooses so that they don't straddle the
// cache's lines.
fn shift_words(edit out: [u8], from: [u8], offset: Int, mask: u64, start: Size) {
  require from.size == out.size + word, 0 <= offset < 64

  end = start + (out.size - start) / vector * vector
  wide.shift_up(edit out[start..end], from[start..end + word], offset, mask)
  for i in 0..(out.size - (end - start)) / word {
    at = if word * i < start { word * i } else { word * i + end - start }
    out.store_le64(at, join(from.load_le64(at + word), from.load_le64(at), offset) ^ mask)
  }
}

// Adds `number * 2^exponent` to `x`, for an exponent of whole words and a number no longer than a
// body.
pub fn add_placed(edit x: [u8], number: [u8], exponent: Int) {
  require number.size <= x.size - word, 0 <= exponent < 2 * bits(x), exponent % 64 == 0

  // The part that would pass the top comes back at the bottom, negated.
  negates = exponent >= bits(x)
  at = (if negates { exponent - bits(x) } else { exponent }) / 8
  fitting = min(number.size, x.size - word - at)
  add_signed(edit x[at..], number[..fitting], negates)
  add_signed(edit x, number[fitting..], not negates)
}

fn add_signed(edit x: [u8], y: [u8], negates: Bool) {
  carry = if negates { -wide.subtract(edit x[..y.size], y) } else { wide.add(edit x[..y.size], y) }
  _ = words.add_small(edit x[y.size..], carry)
}

// Sets `x` and `y` to `x + y * 2^exponent` and `x - y * 2^exponent`. `spare` is one element.
pub fn butterfly(edit x: [u8], edit y: [u8], exponent: Int, edit spare: [u8]) {
  if exponent == 0 { spare.copy_from(y) } else { shift(edit spare, y, exponent) }
  wide.add_and_subtract(edit x, spare, edit y)
}

// Undoes `butterfly`, but leaves both elements doubled.
pub fn inverse_butterfly(edit x: [u8], edit y: [u8], exponent: Int, edit spare: [u8]) {
  wide.add_and_subtract(edit x, y, edit spare)
  if exponent == 0 { y.copy_from(spare) } else { shift(edit y, spare, 2 * bits(x) - exponent) }
}
