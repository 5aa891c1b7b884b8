// Multiplies the ring's elements exactly, as polynomials in their 16-bit digits, in floating point.
//
// 2^(n/2) is a square root of -1 in the ring. So an element's upper half is the imaginary part of
// its lower half, and the polynomials are taken modulo x^m - i, with no padding.
//
// Rounding recovers every coefficient, whatever the elements are. The digits are made to lie within
// 2^15 of zero, and there are at most 2^14, so the product of the two Euclidean norms is at most
// 2^44. By Percival's bound (Math. Comp. 72, 2003), no coefficient is further off than that times
// the sum of the relative errors on one path through all three transforms. `rounding_is_exact` adds
// those up, from the limits that spectra.stet's tests hold each step to.
import ./fermat
import ./spectra { Lanes, Points, Table, zeros }
import ./wide { Vector, vector }
import ./words { word }

// The size of an element's body. The bound above sets the largest.
pub type BodySize = Int where 8192 <= it <= 32768 and it.is_power_of_two()

// The number of `Points` in one element's polynomial.
pub fn items_for(body_size: BodySize) -> Size { body_size / 32 }

// The bound on a coefficient's error is under a half, at every size. At the largest it's 199 / 512.
pub proof fn rounding_is_exact(size: BodySize) {
  spec digits = size / 2
  spec norms = digits * (1 << 15) * (1 << 15)
  claim norms * spectra.path_error(size / 32) < (1 << 53) / 2

  // No coefficient is larger than the product of the norms, so the bias keeps it positive.
  claim norms < least_bias
}

// Adding this to a number, and taking 2^15 from each of the sum's digits, leaves its value alone.
const half_digits: u64 = 0x8000_8000_8000_8000

simd fn add_half_digits(edit body: [u8]) -> Int {
  var carry: u32 = 0
  for i in 0..body.size / vector {
    (sum, next) = wide.sum_of(wide.load(body, vector * i), [half_digits; 8], carry)
    wide.store(edit body, vector * i, sum)
    carry = next
  }

  carry
}

// Digit `j` of each word, less 2^15. The digit is left in place, under an exponent that makes its
// lowest bit worth 1.
inline fn digit_of(of: Vector, j: Int) -> Lanes {
  require 0 <= j < 4

  place = 16 * (j % 3)
  exponent = u64(1023 + 52 - place) << 52
  var digit = [0.0; 8]
  for k in 0..8 {
    bits = if j == 3 { of[k] >> 48 } else { of[k] & (u64(0xffff) << place) }
    digit[k] = F64.from_bits(bits | exponent) - F64.from_bits(exponent | (u64(0x8000) << place))
  }

  digit
}

simd fn split_digits(edit items: [Points], body: [u8], table: Table) {
  require body.size == 32 * items.size

  step = items.size / 32
  for q in 0..step {
    for j in 0..4 {
      var z = [zeros; 8]
      for i in 0..8 {
        at = vector * (q + i * step)
        z[i] = Points {
          re: digit_of(wide.load(body, at), j),
          im: digit_of(wide.load(body, at + body.size / 2), j),
        }
      }

      table.split_top(edit z)
      for i in 0..8 { items[4 * (q + i * step) + j] = z[i] }
    }
  }
}

// Sets `items` to an element's polynomial, with its top three levels split. It overwrites `x`.
fn cut(edit items: [Points], edit x: [u8], table: Table) {
  size = x.size - word
  carry = add_half_digits(edit x[..size])
  fermat.set_top(edit x, Int.wrap(i128(fermat.top(x)) + carry))
  fermat.normalize(edit x)
  split_digits(edit items, x[..size], table)

  // A top of 1 is taken from the lowest digit, which every split passes on to both halves.
  if fermat.top(x) == 1 {
    for i in 0..8 { items[i * (items.size / 8)].re[0] -= 1.0 }
  }
}

// Adding 2^52 rounds a coefficient to a whole number in the float's lowest bits, and 2^45 more
// keeps it positive. A pair of digits then has `pair_bias` too much, which is made a multiple of
// 2^32 - 1 so that all the pairs have a small multiple of 2^n - 1.
const least_bias = 1 << 45
const odd_bias: u64 = (1075 << 52) + least_bias
const least_pair_bias: u64 = odd_bias +% (odd_bias <<% 16)
const pair_bias: u64 = least_pair_bias.round_up(0xffff_ffff)
const even_bias: u64 = odd_bias + (pair_bias - least_pair_bias)

inline fn pair_of(even: F64, odd: F64, scale: F64) -> u64 {
  low = even.mul_add(scale, F64.from_bits(even_bias)).bits()
  low +% (odd.mul_add(scale, F64.from_bits(odd_bias)).bits() <<% 16)
}

// Sets `body` to the sum of the rounded coefficients, and returns what's carried out of it.
simd fn carry_digits(edit body: [u8], items: [Points]) -> Int {
  require body.size == 32 * items.size

  scale = 1.0 / F64(4 * items.size)
  var above = [2 * (pair_bias / 0xffff_ffff); 8], carry: u32 = 0
  for half in 0..2 {
    for q in 0..items.size / 4 {
      var c = [[0.0; 8]; 4], low = [u64(0); 8], high = [u64(0); 8]
      for j in 0..4 {
        c[j] = if half == 0 { items[4 * q + j].re } else { items[4 * q + j].im }
      }

      for k in 0..8 {
        (first, second) = (pair_of(c[0][k], c[1][k], scale), pair_of(c[2][k], c[3][k], scale))
        low[k] = first +% (second <<% 32)
        high[k] = (second +% (first >> 32)) >> 32
      }

      (sum, next) = wide.sum_of(low, wide.moved_up(high, above), carry)
      wide.store(edit body, half * (body.size / 2) + vector * q, sum)
      (above, carry) = (high, next)
    }
  }

  Int(above[7]) + carry
}

// Sets the element `x` to `x * y`, and overwrites `y`. `items` has room for two polynomials.
pub fn multiply(edit x: [u8], edit y: [u8], table: Table, edit items: [Points]) {
  proved require y.size == x.size, items.size == 2 * ((x.size - word) / 32)
  claim never allocates

  count = items_for(x.size - word)
  cut(edit items[..count], edit x, table)
  cut(edit items[count..2 * count], edit y, table)
  table.convolve(edit items[..count], edit items[count..2 * count])
  top = carry_digits(edit x[..x.size - word], items[..count])
  fermat.set_top(edit x, top)
}

// Sets the element `x` to `x * x`. `items` has room for one polynomial.
pub fn square(edit x: [u8], table: Table, edit items: [Points]) {
  proved require items.size == (x.size - word) / 32

  count = items_for(x.size - word)
  cut(edit items[..count], edit x, table)
  table.convolve(edit items[..count], edit items[count..count])
  top = carry_digits(edit x[..x.size - word], items[..count])
  fermat.set_top(edit x, top)
}
