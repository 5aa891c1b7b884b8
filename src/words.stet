// Sums and differences of long numbers.
//
// A number is a slice of bytes, lowest first, whose size is a whole number of 64-bit words. It's
// kept as bytes so that files can be read and written in place, with no second buffer.
import ./numbers { radix }

part proofs/words

pub const word = 8

// The loops work on four words at a time, so that the carry stays in the processor's flag.
pub const block = 4 * word

// The compiler turns exactly this form, and the one in `subtract_words`, into one instruction.
pub inline fn add_words(a: u64, b: u64, carry: u64) -> (u64, u64) {
  claim if carry <= 1 {
    result.1 <= 1 and result.0 + radix * result.1 == a + b + carry
  }

  partial = a +% b
  sum = partial +% carry
  (sum, u64(partial < a) | u64(sum < partial))
}

inline fn subtract_words(a: u64, b: u64, borrow: u64) -> (u64, u64) {
  partial = a -% b
  (partial -% borrow, u64(a < b) | u64(partial < borrow))
}

// Whether `x`, with `carry` on top of it, is the number.
pub spec fn makes(x: [u8], carry: Int, number: Int) -> Bool {
  little_endian(x) + pow256(x.size) * carry == number
}

// Whether `x` is the number, apart from what doesn't fit.
pub spec fn wraps_to(x: [u8], number: Int) -> Bool {
  numbers.is_congruent(little_endian(x), number, pow256(x.size))
}

// Replaces each word of `x` by a step's result for it and `y`'s word, and returns the last carry.
inline fn combine(
  edit x: [u8],
  y: [u8],
  signs: ProofOnly<Signs>,
  step: fn(u64, u64, u64) -> (u64, u64),
) -> Int {
  require x.size == y.size
  proved require every a: u64 {
    every b: u64 {
      every carry: u64 { carry > 1 or is_step(a, b, carry, step(a, b, carry), signs) }
    }
  }

  claim 0 <= result <= 1
  claim if x.size % word == 0 { is_done(x, old x, y, signs, result, x.size) }

  var carry: u64 = 0
  for i in 0..x.size / block {
    for k in 0..4 {
      invariant carry <= 1
        and is_done(x, old x, y, signs, carry, block * i + word * k)
        and x[block * i + word * k..] == (old x)[block * i + word * k..]

      at = block * i + word * k
      (value, next) = step(x.load_le64(at), y.load_le64(at), carry)
      spec before = x
      x.store_le64(at, value)
      proof word_is_done(before, x, old x, y, signs, carry, next, at)
      carry = next
    }
  }

  for i in x.size / block * 4..x.size / word {
    invariant carry <= 1
      and is_done(x, old x, y, signs, carry, word * i)
      and x[word * i..] == (old x)[word * i..]

    (value, next) = step(x.load_le64(word * i), y.load_le64(word * i), carry)
    spec before = x
    x.store_le64(word * i, value)
    proof word_is_done(before, x, old x, y, signs, carry, next, word * i)
    carry = next
  }

  Int(carry)
}

// Sets `x` to `x + y`, and returns the carry.
pub fn add(edit x: [u8], y: [u8]) -> Int {
  require x.size == y.size
  claim 0 <= result <= 1
  claim if x.size % word == 0 { makes(x, result, little_endian(old x) + little_endian(y)) }

  combine(edit x, y, proof_only(:sum), (a, b, carry) => add_words(a, b, carry))
}

// Sets `x` to `x - y`, and returns the borrow.
pub fn subtract(edit x: [u8], y: [u8]) -> Int {
  require x.size == y.size
  claim 0 <= result <= 1
  claim if x.size % word == 0 { makes(x, -result, little_endian(old x) - little_endian(y)) }

  combine(edit x, y, proof_only(:difference), (a, b, borrow) => subtract_words(a, b, borrow))
}

// Sets `x` to `y - x`, and returns the borrow.
pub fn subtract_from(edit x: [u8], y: [u8]) -> Int {
  require x.size == y.size
  claim 0 <= result <= 1
  claim if x.size % word == 0 { makes(x, -result, little_endian(y) - little_endian(old x)) }

  combine(edit x, y, proof_only(:opposite), (a, b, borrow) => subtract_words(b, a, borrow))
}

// Sets `x` to `x + y` and `difference` to `x - y` in one sweep. Both wrap, as numbers in two's
// complement do.
pub fn add_and_subtract(edit x: [u8], y: [u8], edit difference: [u8]) {
  require x.size == y.size, difference.size == x.size
  claim if x.size % word == 0 {
    wraps_to(x, little_endian(old x) + little_endian(y))
      and wraps_to(difference, little_endian(old x) - little_endian(y))
  }

  var carry: u64 = 0, borrow: u64 = 0
  for i in 0..x.size / block {
    invariant carry <= 1
      and is_done(x, old x, y, :sum, carry, block * i)
      and x[block * i..] == (old x)[block * i..]
    invariant borrow <= 1 and is_done(difference, old x, y, :difference, borrow, block * i)

    for k in 0..4 {
      at = block * i + word * k
      (value, next) = subtract_words(x.load_le64(at), y.load_le64(at), borrow)
      spec before = difference
      difference.store_le64(at, value)
      proof word_is_done(before, difference, old x, y, :difference, borrow, next, at)
      borrow = next
    }

    for k in 0..4 {
      invariant carry <= 1
        and is_done(x, old x, y, :sum, carry, block * i + word * k)
        and x[block * i + word * k..] == (old x)[block * i + word * k..]

      at = block * i + word * k
      (value, next) = add_words(x.load_le64(at), y.load_le64(at), carry)
      spec before = x
      x.store_le64(at, value)
      proof word_is_done(before, x, old x, y, :sum, carry, next, at)
      carry = next
    }
  }

  for i in x.size / block * 4..x.size / word {
    invariant carry <= 1
      and is_done(x, old x, y, :sum, carry, word * i)
      and x[word * i..] == (old x)[word * i..]
    invariant borrow <= 1 and is_done(difference, old x, y, :difference, borrow, word * i)

    (a, b) = (x.load_le64(word * i), y.load_le64(word * i))
    spec before = (x, difference)
    (less, next_borrow) = subtract_words(a, b, borrow)
    (more, next_carry) = add_words(a, b, carry)
    difference.store_le64(word * i, less)
    x.store_le64(word * i, more)
    proof word_is_done(before.0, x, old x, y, :sum, carry, next_carry, word * i)
    proof word_is_done(before.1, difference, old x, y, :difference, borrow, next_borrow, word * i)
    (borrow, carry) = (next_borrow, next_carry)
  }

  prove if x.size % word == 0 {
    wraps_to(x, little_endian(old x) + little_endian(y))
      and wraps_to(difference, little_endian(old x) - little_endian(y))
  } by {
    numbers.differ_by(
      little_endian(x),
      little_endian(old x) + little_endian(y),
      -carry,
      pow256(x.size),
    )
    numbers.differ_by(
      little_endian(difference),
      little_endian(old x) - little_endian(y),
      borrow,
      pow256(x.size),
    )
  }
}

// Adds an amount of either sign, and returns what's carried out of the top, which is negative for
// a borrow. It stops as soon as nothing is carried.
pub fn add_small(edit x: [u8], amount: i128) -> Int {
  claim if x.size % word == 0 {
    makes(x, result, little_endian(old x) + amount) and wraps_to(x, little_endian(old x) + amount)
  }

  var carry = amount
  for i in 0..x.size / word {
    invariant little_endian(x) + pow256(word * i) * carry == little_endian(old x) + amount

    if carry == 0 { break }
    sum = carry + x.load_le64(word * i)
    spec before = x
    x.store_le64(word * i, u64.wrap(sum))
    proof numbers.word_is_replaced(before, x, word * i)
    proof multiply_both_sides(sum, u64.wrap(sum) + radix * (sum >> 64), pow256(word * i))
    carry = sum >> 64
  }

  Int(carry)
}

// Adds `y` to an `x` that may be longer, and returns the carry.
pub fn add_shorter(edit x: [u8], y: [u8]) -> Int {
  require y.size <= x.size
  claim if x.size % word == 0 and y.size % word == 0 {
    makes(x, result, little_endian(old x) + little_endian(y))
  }

  claim never allocates

  carry = add(edit x[..y.size], y)
  left = add_small(edit x[y.size..], carry)
  proof numbers.parts_are_changed(old x, x, y.size)
  left
}
