// Sums and differences of long numbers.
//
// A number is a slice of bytes, lowest first, whose size is a whole number of 64-bit words. It's
// kept as bytes so that files can be read and written in place, with no second buffer.

pub const word = 8

// The loops work on four words at a time, so that the carry stays in the processor's flag.
pub const block = 4 * word

// The compiler turns exactly this form, and the one in `subtract_words`, into one instruction.
pub inline fn add_words(a: u64, b: u64, carry: u64) -> (u64, u64) {
  partial = a +% b
  sum = partial +% carry
  (sum, u64(partial < a) | u64(sum < partial))
}

inline fn subtract_words(a: u64, b: u64, borrow: u64) -> (u64, u64) {
  partial = a -% b
  (partial -% borrow, u64(a < b) | u64(partial < borrow))
}

// Replaces each word of `x` by a step's result for it and `y`'s word, and returns the last carry.
inline fn combine(edit x: [u8], y: [u8], step: fn(u64, u64, u64) -> (u64, u64)) -> Int {
  require x.size == y.size

  var carry: u64 = 0
  for i in 0..x.size / block {
    for k in 0..4 {
      at = block * i + word * k
      (value, next) = step(x.load_le64(at), y.load_le64(at), carry)
      x.store_le64(at, value)
      carry = next
    }
  }

  for i in x.size / block * 4..x.size / word {
    (value, next) = step(x.load_le64(word * i), y.load_le64(word * i), carry)
    x.store_le64(word * i, value)
    carry = next
  }

  Int(carry)
}

// Sets `x` to `x + y`, and returns the carry.
pub fn add(edit x: [u8], y: [u8]) -> Int {
  require x.size == y.size

  combine(edit x, y, (a, b, carry) => add_words(a, b, carry))
}

// Sets `x` to `x - y`, and returns the borrow.
pub fn subtract(edit x: [u8], y: [u8]) -> Int {
  require x.size == y.size

  combine(edit x, y, (a, b, borrow) => subtract_words(a, b, borrow))
}

// Sets `x` to `y - x`, and returns the borrow.
pub fn subtract_from(edit x: [u8], y: [u8]) -> Int {
  require x.size == y.size

  combine(edit x, y, (a, b, borrow) => subtract_words(b, a, borrow))
}

// Sets `x` to `x + y` and `difference` to `x - y` in one sweep. Both wrap, as numbers in two's
// complement do.
pub fn add_and_subtract(edit x: [u8], y: [u8], edit difference: [u8]) {
  require x.size == y.size, difference.size == x.size

  var carry: u64 = 0, borrow: u64 = 0
  for i in 0..x.size / block {
    for k in 0..4 {
      at = block * i + word * k
      (value, next) = subtract_words(x.load_le64(at), y.load_le64(at), borrow)
      difference.store_le64(at, value)
      borrow = next
    }

    for k in 0..4 {
      at = block * i + word * k
      (value, next) = add_words(x.load_le64(at), y.load_le64(at), carry)
      x.store_le64(at, value)
      carry = next
    }
  }

  for i in x.size / block * 4..x.size / word {
    (a, b) = (x.load_le64(word * i), y.load_le64(word * i))
    (less, next_borrow) = subtract_words(a, b, borrow)
    (more, next_carry) = add_words(a, b, carry)
    difference.store_le64(word * i, less)
    x.store_le64(word * i, more)
    (borrow, carry) = (next_borrow, next_carry)
  }
}

// Adds an amount of either sign, and returns what's carried out of the top, which is negative for
// a borrow. It stops as soon as nothing is carried.
pub fn add_small(edit x: [u8], amount: i128) -> Int {
  var carry = amount
  for i in 0..x.size / word {
    if carry == 0 { break }
    sum = carry + x.load_le64(word * i)
    x.store_le64(word * i, u64.wrap(sum))
    carry = sum >> 64
  }

  Int(carry)
}

// Adds `y` to an `x` that may be longer, and returns the carry.
pub fn add_shorter(edit x: [u8], y: [u8]) -> Int {
  require y.size <= x.size
  claim never allocates

  carry = add(edit x[..y.size], y)
  add_small(edit x[y.size..], carry)
}
