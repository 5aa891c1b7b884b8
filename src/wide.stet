// Sums, differences and shifts of long numbers, eight words at a time.
import ./numbers { radix }
import ./words { is_done, makes, word, wraps_to }

part proofs/wide

// Eight words, which a processor with AVX-512 keeps in one register.
pub type Vector = [u64; 8]

pub const vector = 8 * word

// The number that a vector holds, lowest lane first.
pub spec fn value(of: Vector) -> Int {
  opaque
  of[0] + radix * (
    of[1] + radix * (
      of[2] + radix * (of[3] + radix * (of[4] + radix * (of[5] + radix * (of[6] + radix * of[7]))))
    )
  )
}

pub inline fn load(x: [u8], at: Int) -> Vector {
  require 0 <= at <= x.size - vector
  claim every k in 0..8 { result[k] == x.load_le64(at + word * k) }
  claim value(result) == little_endian(x[at..at + vector])

  var loaded = [u64(0); 8]
  for k in 0..8 { loaded[k] = x.load_le64(at + word * k) }
  proof lanes_are_bytes(loaded, x, at)
  loaded
}

pub inline fn store(edit x: [u8], at: Int, stored: Vector) {
  require 0 <= at <= x.size - vector
  claim little_endian(x[at..at + vector]) == value(stored)
  claim x[..at] == (old x)[..at] and x[at + vector..] == (old x)[at + vector..]

  for k in 0..8 { x.store_le64(at + word * k, stored[k]) }
  proof lanes_are_bytes(stored, x, at)
}

// Moves each word up a lane. The lowest lane gets the highest word of the vector before.
pub inline fn moved_up(current: Vector, before: Vector) -> Vector {
  var moved = [u64(0); 8]
  for k in 0..8 {
    moved[k] = if k == 0 { before[7] } else { current[k - 1] }
  }

  moved
}

// Each lane either starts a carry, passes one on or stops it. With a bit for each lane, an ordinary
// sum finds all the lanes that receive one, and the carry out of the last.
inline fn carried(starts: u32, passes_on: u32, carry: u32) -> (u32, u32) {
  sum = 2 *% starts +% passes_on +% carry
  (sum ^ passes_on, sum >> 8)
}

pub inline fn sum_of(a: Vector, b: Vector, carry: u32) -> (Vector, u32) {
  claim if carry <= 1 {
    result.1 <= 1 and value(result.0) + (1 << 512) * result.1 == value(a) + value(b) + carry
  }

  var sum = [u64(0); 8], starts: u32 = 0, passes_on: u32 = 0
  for k in 0..8 { sum[k] = a[k] +% b[k] }
  for k in 0..8 {
    starts |= if sum[k] < a[k] { u32(1) << k } else { 0 }
  }

  for k in 0..8 {
    passes_on |= if sum[k] == u64.max_value() { u32(1) << k } else { 0 }
  }

  (receives, next) = carried(starts, passes_on, carry)
  for k in 0..8 {
    sum[k] = if (receives >> k) & 1 != 0 { sum[k] +% 1 } else { sum[k] }
  }

  prove if carry <= 1 {
    next <= 1 and bit(receives, 0) == carry and bit(receives, 8) == next
  } by bits

  prove if carry <= 1 {
    every k in 0..8 {
      sum[k] + radix * bit(receives, k + 1) == a[k] + b[k] + bit(receives, k)
    }
  } by bits

  (sum, next)
}

inline fn difference_of(a: Vector, b: Vector, borrow: u32) -> (Vector, u32) {
  claim if borrow <= 1 {
    result.1 <= 1 and value(result.0) - (1 << 512) * result.1 == value(a) - value(b) - borrow
  }

  var rest = [u64(0); 8], starts: u32 = 0, passes_on: u32 = 0
  for k in 0..8 { rest[k] = a[k] -% b[k] }
  for k in 0..8 {
    starts |= if a[k] < b[k] { u32(1) << k } else { 0 }
  }

  for k in 0..8 {
    passes_on |= if rest[k] == 0 { u32(1) << k } else { 0 }
  }

  (receives, next) = carried(starts, passes_on, borrow)
  for k in 0..8 {
    rest[k] = if (receives >> k) & 1 != 0 { rest[k] -% 1 } else { rest[k] }
  }

  prove if borrow <= 1 {
    next <= 1 and bit(receives, 0) == borrow and bit(receives, 8) == next
  } by bits

  prove if borrow <= 1 {
    every k in 0..8 {
      rest[k] - radix * bit(receives, k + 1) == a[k] - b[k] - bit(receives, k)
    }
  } by bits

  (rest, next)
}

// Sets `x` to `x + y`, and returns the carry.
pub simd fn add(edit x: [u8], y: [u8]) -> Int {
  require x.size == y.size
  claim if x.size % word == 0 { makes(x, result, little_endian(old x) + little_endian(y)) }

  var carry: u32 = 0
  for i in 0..x.size / vector {
    invariant carry <= 1
      and is_done(x, old x, y, :sum, carry, vector * i)
      and x[vector * i..] == (old x)[vector * i..]

    (sum, next) = sum_of(load(x, vector * i), load(y, vector * i), carry)
    spec before = x
    store(edit x, vector * i, sum)
    proof vector_is_done(before, x, old x, y, :sum, carry, next, vector * i)
    carry = next
  }

  done = x.size / vector * vector
  spec before = x
  left = words.add(edit x[done..], y[done..]) + words.add_small(edit x[done..], carry)
  proof if x.size % word == 0 { rest_is_done(before, x, old x, y, :sum, carry, left, done) }
  left
}

// Sets `x` to `x - y`, and returns the borrow.
pub simd fn subtract(edit x: [u8], y: [u8]) -> Int {
  require x.size == y.size
  claim if x.size % word == 0 { makes(x, -result, little_endian(old x) - little_endian(y)) }

  var borrow: u32 = 0
  for i in 0..x.size / vector {
    invariant borrow <= 1
      and is_done(x, old x, y, :difference, borrow, vector * i)
      and x[vector * i..] == (old x)[vector * i..]

    (rest, next) = difference_of(load(x, vector * i), load(y, vector * i), borrow)
    spec before = x
    store(edit x, vector * i, rest)
    proof vector_is_done(before, x, old x, y, :difference, borrow, next, vector * i)
    borrow = next
  }

  done = x.size / vector * vector
  spec before = x
  left = words.subtract(edit x[done..], y[done..]) - words.add_small(edit x[done..], -i128(borrow))
  proof if x.size % word == 0 {
    rest_is_done(before, x, old x, y, :difference, borrow, left, done)
  }

  left
}

// Sets `x` to `x + y` and `difference` to `x - y`. Both wrap, as numbers in two's complement do.
pub simd fn add_and_subtract(edit x: [u8], y: [u8], edit difference: [u8]) {
  require x.size == y.size, difference.size == x.size
  claim if x.size % word == 0 {
    wraps_to(x, little_endian(old x) + little_endian(y))
      and wraps_to(difference, little_endian(old x) - little_endian(y))
  }

  var carry: u32 = 0, borrow: u32 = 0
  for i in 0..x.size / vector {
    invariant carry <= 1
      and is_done(x, old x, y, :sum, carry, vector * i)
      and x[vector * i..] == (old x)[vector * i..]
    invariant borrow <= 1 and is_done(difference, old x, y, :difference, borrow, vector * i)

    spec before = (x, difference)
    (a, b) = (load(x, vector * i), load(y, vector * i))
    (sum, next_carry) = sum_of(a, b, carry)
    (rest, next_borrow) = difference_of(a, b, borrow)
    store(edit x, vector * i, sum)
    store(edit difference, vector * i, rest)
    proof vector_is_done(before.0, x, old x, y, :sum, carry, next_carry, vector * i)
    proof vector_is_done(
      before.1,
      difference,
      old x,
      y,
      :difference,
      borrow,
      next_borrow,
      vector * i,
    )
    (carry, borrow) = (next_carry, next_borrow)
  }

  done = x.size / vector * vector
  spec before = (x, difference)
  words.add_and_subtract(edit x[done..], y[done..], edit difference[done..])
  spec between = (x, difference)
  _ = words.add_small(edit x[done..], carry)
  _ = words.add_small(edit difference[done..], -i128(borrow))
  proof if x.size % word == 0 {
    rest_wraps(before.0, between.0, x, old x, y, :sum, carry, done)
    rest_wraps(before.1, between.1, difference, old x, y, :difference, borrow, done)
  }
}

// `high` shifted left, and filled from the top of `low`.
pub spec fn joined(high: u64, low: u64, offset: Int) -> u64 {
  require 0 <= offset < 64

  if offset == 0 { high } else { (high <<% offset) | (low >> (64 - offset)) }
}

// Whether word `i` of `out` is the next word of `from` shifted left, with the bits of `mask`
// flipped.
pub spec fn is_shifted_at(out: [u8], from: [u8], offset: Int, mask: u64, i: Int) -> Bool {
  0 <= offset < 64
    and 0 <= i
    and word * i + word <= out.size
    and word * i + 2 * word <= from.size
    and out.load_le64(word * i)
      == joined(from.load_le64(word * i + word), from.load_le64(word * i), offset) ^ mask
}

pub spec fn is_shifted(
  out: [u8],
  from: [u8],
  offset: Int,
  mask: u64,
  first: Int,
  end: Int,
) -> Bool {
  every i in first..end { is_shifted_at(out, from, offset, mask, i) }
}

// The eight words that start `offset` bits into the nine at `at`.
inline fn window(x: [u8], at: Int, offset: Int) -> Vector {
  require 0 <= at <= x.size - vector - word, 0 < offset < 64
  claim every k in 0..8 {
    result[k] == joined(x.load_le64(at + word * k + word), x.load_le64(at + word * k), 64 - offset)
  }

  (low, high) = (load(x, at), load(x, at + word))
  var both = [u64(0); 8]
  for k in 0..8 { both[k] = (low[k] >> offset) | (high[k] <<% (64 - offset)) }
  both
}

// Shifts `x` right in place, by less than a vector. Its last vector is only read.
pub simd fn shift_down(edit x: [u8], distance: Int) {
  require 0 <= distance < 8 * vector

  (skipped, offset) = (distance / 64 * word, distance % 64)
  if offset == 0 {
    for i in 0..x.size / vector - 1 { store(edit x, vector * i, load(x, vector * i + skipped)) }
  } else {
    for i in 0..x.size / vector - 1 {
      store(edit x, vector * i, window(x, vector * i + skipped, offset))
    }
  }
}

inline fn store_flipped(edit x: [u8], at: Int, stored: Vector, mask: u64) {
  require 0 <= at <= x.size - vector
  claim every k in 0..8 { x.load_le64(at + word * k) == stored[k] ^ mask }
  claim every below in 0..at - word + 1 { x.load_le64(below) == (old x).load_le64(below) }

  for k in 0..8 { x.store_le64(at + word * k, stored[k] ^ mask) }
}

// Sets `out`, which is whole vectors, to all but the lowest word of `from` shifted left, and flips
// the bits of `mask`.
pub simd fn shift_up(edit out: [u8], from: [u8], offset: Int, mask: u64) {
  require from.size == out.size + word, 0 <= offset < 64
  claim is_shifted(out, from, offset, mask, 0, out.size / vector * 8)

  if offset == 0 {
    for i in 0..out.size / vector {
      store_flipped(edit out, vector * i, load(from, vector * i + word), mask)
    }
  } else {
    for i in 0..out.size / vector {
      store_flipped(edit out, vector * i, window(from, vector * i, 64 - offset), mask)
    }
  }
}
