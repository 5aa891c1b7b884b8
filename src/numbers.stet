// Words and lemmas for claims about long numbers. There is no code here to run.
//
// A number is `little_endian(bytes)`, and a byte that stands `n` places up is worth `pow256(n)`.

// The worth of a word's place.
pub const radix: i128 = 1 << 64

pub proof fn places_add(m: Int, n: Int) {
  require m >= 0, n >= 0
  decreases m
  claim pow256(m + n) == pow256(m) * pow256(n)

  if m > 0 { places_add(m - 1, n) }
}

pub proof fn next_word_place(at: Int) {
  require at >= 0
  claim pow256(at + 8) == radix * pow256(at)
}

pub proof fn place_is_shift(at: Int) {
  require at >= 0
  decreases at
  claim pow256(at) == 1 << (8 * at)

  if at > 0 { place_is_shift(at - 1) }
}

pub proof fn cut_at(bytes: [u8], at: Int) {
  require 0 <= at <= bytes.size
  decreases at
  claim little_endian(bytes) == little_endian(bytes[..at]) + pow256(at) * little_endian(bytes[at..])

  if at > 0 { cut_at(bytes[1..], at - 1) }
}

// What the bytes from `from` to `to` add to those below them.
pub proof fn extend(bytes: [u8], from: Int, to: Int) {
  require 0 <= from <= to <= bytes.size
  claim little_endian(bytes[..to])
    == little_endian(bytes[..from]) + pow256(from) * little_endian(bytes[from..to])
}

pub proof fn zeros_on_top(bytes: [u8], size: Int) {
  require 0 <= size <= bytes.size, every i in size..bytes.size { bytes[i] == 0 }
  decreases bytes.size - size
  claim little_endian(bytes) == little_endian(bytes[..size])

  if size < bytes.size {
    zeros_on_top(bytes, size + 1)
    extend(bytes, size, size + 1)
  }
}

pub proof fn next_word(bytes: [u8], at: Int) {
  require 0 <= at, at + 8 <= bytes.size
  claim little_endian(bytes[..at + 8])
    == little_endian(bytes[..at]) + pow256(at) * bytes.load_le64(at)
}

// How a number's change follows from the changes below and above `at`.
pub proof fn parts_are_changed(before: [u8], after: [u8], at: Int) {
  require before.size == after.size, 0 <= at <= after.size
  claim little_endian(after) - little_endian(before)
    == little_endian(after[..at])
      - little_endian(before[..at])
      + pow256(at) * (little_endian(after[at..]) - little_endian(before[at..]))
  claim pow256(after.size) == pow256(at) * pow256(after.size - at)

  cut_at(before, at)
  places_add(at, after.size - at)
}

pub proof fn word_is_replaced(before: [u8], after: [u8], at: Int) {
  require before.size == after.size, 0 <= at, at + 8 <= after.size
  require after[..at] == before[..at], after[at + 8..] == before[at + 8..]
  claim little_endian(after)
    == little_endian(before) + pow256(at) * (after.load_le64(at) - before.load_le64(at))

  parts_are_changed(before, after, at + 8)
  next_word(before, at)
}

pub proof fn lowest_word(bytes: [u8], from: Int, to: Int) {
  require 0 <= from, from + 8 <= to <= bytes.size
  claim little_endian(bytes[from..to])
    == bytes.load_le64(from) + radix * little_endian(bytes[from + 8..to])
}

// Whether two numbers differ by a multiple of the modulus.
pub spec fn is_congruent(x: Int, y: Int, modulus: Int) -> Bool {
  opaque
  modulus > 0 and (x - y) % modulus == 0
}

pub proof fn differ_by(x: Int, y: Int, times: Int, modulus: Int) {
  require modulus > 0, x == y + times * modulus
  claim is_congruent(x, y, modulus)
}

// The multiple that two congruent numbers differ by.
pub spec fn laps(x: Int, y: Int, modulus: Int) -> Int {
  opaque

  require is_congruent(x, y, modulus)
  claim x == y + result * modulus and modulus > 0

  (x - y) / modulus
}

pub proof fn products_agree(a: Int, x: Int, b: Int, y: Int, modulus: Int) {
  require is_congruent(a, x, modulus), is_congruent(b, y, modulus)
  claim is_congruent(a * b, x * y, modulus)
}

// So remainders can be added and multiplied in place of the numbers.
pub proof fn remainders_combine(x: Int, y: Int, modulus: Int) {
  require x >= 0, y >= 0, modulus > 0
  claim (x % modulus + y % modulus) % modulus == (x + y) % modulus
  claim (x % modulus) * (y % modulus) % modulus == x * y % modulus
}
