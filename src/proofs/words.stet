// Why a carry from word to word gives the sum or the difference of the whole numbers.
part of words

// The opposite is y - x.
pub type Signs = sum | difference | opposite

// Whether `out`, with a carry or a borrow that's worth `place`, is what `x` and `y` make.
pub spec fn is_combined(out: Int, x: Int, y: Int, signs: Signs, carry: Int, place: Int) -> Bool {
  match signs {
    :sum => out + place * carry == x + y
    :difference => out - place * carry == x - y
    :opposite => out - place * carry == y - x
  }
}

pub spec fn is_step(a: u64, b: u64, carry: Int, made: (u64, u64), signs: Signs) -> Bool {
  made.1 <= 1
    and is_combined(made.0 + if signs is :sum { -carry } else { carry }, a, b, signs, made.1, radix)
}

// Whether the first `size` bytes are done.
pub spec fn is_done(out: [u8], x: [u8], y: [u8], signs: Signs, carry: Int, size: Int) -> Bool {
  opaque
  0 <= size <= out.size
    and size <= x.size
    and size <= y.size
    and is_combined(
      little_endian(out[..size]),
      little_endian(x[..size]),
      little_endian(y[..size]),
      signs,
      carry,
      pow256(size),
    )
}

proof fn word_is_done(
  before: [u8],
  after: [u8],
  x: [u8],
  y: [u8],
  signs: Signs,
  carry: Int,
  next: u64,
  at: Int,
) {
  require is_done(before, x, y, signs, carry, at),
    0 <= at <= before.size,
    at + 8 <= after.size,
    at + 8 <= x.size,
    at + 8 <= y.size
  require after[..at] == before[..at]
  require is_step(x.load_le64(at), y.load_le64(at), carry, (after.load_le64(at), next), signs)
  claim is_done(after, x, y, signs, next, at + 8)

  numbers.next_word(after, at)
  numbers.next_word(x, at)
  numbers.next_word(y, at)
  numbers.next_word_place(at)
}
