// Sums, differences and shifts of long numbers, eight words at a time.
import ./words { word }

// Eight words, which a processor with AVX-512 keeps in one register.
pub type Vector = [u64; 8]

pub const vector = 8 * word

pub inline fn load(x: [u8], at: Int) -> Vector {
  require 0 <= at <= x.size - vector

  var loaded = [u64(0); 8]
  for k in 0..8 { loaded[k] = x.load_le64(at + word * k) }
  loaded
}

pub inline fn store(edit x: [u8], at: Int, stored: Vector) {
  require 0 <= at <= x.size - vector

  for k in 0..8 { x.store_le64(at + word * k, stored[k]) }
}

// Moves each word up a lane. The lowest lane gets the highest word of the vector before.
pub inline fn moved_up(current: Vector, before: Vector) -> Vector {
  var moved = [u64(0); 8]
  for k in 0..8 {
    moved[k] = if k == 0 { before[7] } else { current[k - 1] }
  }

  moved
}

// Each lane either starts a carry, passes one on or stops it. With a bit for each lane, an ordinary
// sum finds all the lanes that receive one, and the carry out of the last.
inline fn carried(starts: u32, passes_on: u32, carry: u32) -> (u32, u32) {
  sum = 2 *% starts +% passes_on +% carry
  (sum ^ passes_on, sum >> 8)
}

pub inline fn sum_of(a: Vector, b: Vector, carry: u32) -> (Vector, u32) {
  var sum = [u64(0); 8], starts: u32 = 0, passes_on: u32 = 0
  for k in 0..8 { sum[k] = a[k] +% b[k] }
  for k in 0..8 {
    starts |= if sum[k] < a[k] { u32(1) << k } else { 0 }
  }

  for k in 0..8 {
    passes_on |= if sum[k] == u64.max_value() { u32(1) << k } else { 0 }
  }

  (receives, next) = carried(starts, passes_on, carry)
  for k in 0..8 {
    sum[k] = if (receives >> k) & 1 != 0 { sum[k] +% 1 } else { sum[k] }
  }

  (sum, next)
}

inline fn difference_of(a: Vector, b: Vector, borrow: u32) -> (Vector, u32) {
  var rest = [u64(0); 8], starts: u32 = 0, passes_on: u32 = 0
  for k in 0..8 { rest[k] = a[k] -% b[k] }
  for k in 0..8 {
    starts |= if a[k] < b[k] { u32(1) << k } else { 0 }
  }

  for k in 0..8 {
    passes_on |= if rest[k] == 0 { u32(1) << k } else { 0 }
  }

  (receives, next) = carried(starts, passes_on, borrow)
  for k in 0..8 {
    rest[k] = if (receives >> k) & 1 != 0 { rest[k] -% 1 } else { rest[k] }
  }

  (rest, next)
}

// Sets `x` to `x + y`, and returns the carry.
pub simd fn add(edit x: [u8], y: [u8]) -> Int {
  require x.size == y.size

  var carry: u32 = 0
  for i in 0..x.size / vector {
    (sum, next) = sum_of(load(x, vector * i), load(y, vector * i), carry)
    store(edit x, vector * i, sum)
    carry = next
  }

  done = x.size / vector * vector
  words.add(edit x[done..], y[done..]) + words.add_small(edit x[done..], carry)
}

// Sets `x` to `x - y`, and returns the borrow.
pub simd fn subtract(edit x: [u8], y: [u8]) -> Int {
  require x.size == y.size

  var borrow: u32 = 0
  for i in 0..x.size / vector {
    (rest, next) = difference_of(load(x, vector * i), load(y, vector * i), borrow)
    store(edit x, vector * i, rest)
    borrow = next
  }

  done = x.size / vector * vector
  words.subtract(edit x[done..], y[done..]) - words.add_small(edit x[done..], -i128(borrow))
}

// Sets `x` to `x + y` and `difference` to `x - y`. Both wrap, as numbers in two's complement do.
pub simd fn add_and_subtract(edit x: [u8], y: [u8], edit difference: [u8]) {
  require x.size == y.size, difference.size == x.size

  var carry: u32 = 0, borrow: u32 = 0
  for i in 0..x.size / vector {
    (a, b) = (load(x, vector * i), load(y, vector * i))
    (sum, next_carry) = sum_of(a, b, carry)
    (rest, next_borrow) = difference_of(a, b, borrow)
    store(edit x, vector * i, sum)
    store(edit difference, vector * i, rest)
    (carry, borrow) = (next_carry, next_borrow)
  }

  done = x.size / vector * vector
  words.add_and_subtract(edit x[done..], y[done..], edit difference[done..])
  _ = words.add_small(edit x[done..], carry)
  _ = words.add_small(edit difference[done..], -i128(borrow))
}

// The eight words that start `offset` bits into the nine at `at`.
inline fn window(x: [u8], at: Int, offset: Int) -> Vector {
  require 0 <= at <= x.size - vector - word, 0 < offset < 64

  (low, high) = (load(x, at), load(x, at + word))
  var joined = [u64(0); 8]
  for k in 0..8 { joined[k] = (low[k] >> offset) | (high[k] <<% (64 - offset)) }
  joined
}

// Shifts `x` right in place, by less than a vector. Its last vector is only read.
pub simd fn shift_down(edit x: [u8], distance: Int) {
  require 0 <= distance < 8 * vector

  (skipped, offset) = (distance / 64 * word, distance % 64)
  if offset == 0 {
    for i in 0..x.size / vector - 1 { store(edit x, vector * i, load(x, vector * i + skipped)) }
  } else {
    for i in 0..x.size / vector - 1 {
      store(edit x, vector * i, window(x, vector * i + skipped, offset))
    }
  }
}

inline fn store_flipped(edit x: [u8], at: Int, stored: Vector, mask: u64) {
  require 0 <= at <= x.size - vector

  for k in 0..8 { x.store_le64(at + word * k, stored[k] ^ mask) }
}

// Sets `out`, which is whole vectors, to all but the lowest word of `from` shifted left, and flips
// the bits of `mask`.
pub simd fn shift_up(edit out: [u8], from: [u8], offset: Int, mask: u64) {
  require from.size == out.size + word, 0 <= offset < 64

  if offset == 0 {
    for i in 0..out.size / vector {
      store_flipped(edit out, vector * i, load(from, vector * i + word), mask)
    }
  } else {
    for i in 0..out.size / vector {
      store_flipped(edit out, vector * i, window(from, vector * i, 64 - offset), mask)
    }
  }
}
