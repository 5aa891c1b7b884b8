// Why a carry from vector to vector gives the sum or the difference of the whole numbers.
part of wide

spec fn bit(bits: u32, k: Int) -> Int {
  require 0 <= k < 32

  (bits >> k) & 1
}

proof fn lanes_are_bytes(lanes: Vector, x: [u8], at: Int) {
  require 0 <= at <= x.size - vector, every k in 0..8 { lanes[k] == x.load_le64(at + word * k) }
  claim value(lanes) == little_endian(x[at..at + vector])

  numbers.lowest_word(x, at + 8, at + vector)
  numbers.lowest_word(x, at + 16, at + vector)
  numbers.lowest_word(x, at + 40, at + vector)
  numbers.lowest_word(x, at + 48, at + vector)
  numbers.lowest_word(x, at + 56, at + vector)
}

// Whether the bytes from `from` to `to` of `out` are done, given what was carried into them.
spec fn is_part_done(
  out: [u8],
  x: [u8],
  y: [u8],
  signs: words.Signs,
  carry: Int,
  next: Int,
  from: Int,
  to: Int,
  place: Int,
) -> Bool {
  require 0 <= from <= to, to <= out.size, to <= x.size, to <= y.size

  words.is_combined(
    little_endian(out[from..to]) + if signs is :sum { -carry } else { carry },
    little_endian(x[from..to]),
    little_endian(y[from..to]),
    signs,
    next,
    place,
  )
}

proof fn part_is_done(
  before: [u8],
  after: [u8],
  x: [u8],
  y: [u8],
  signs: words.Signs,
  carry: Int,
  next: Int,
  from: Int,
  to: Int,
) {
  require 0 <= from <= to, to <= after.size, to <= x.size, to <= y.size, from <= before.size
  require is_done(before, x, y, signs, carry, from), after[..from] == before[..from]
  require is_part_done(after, x, y, signs, carry, next, from, to, pow256(to - from))
  claim is_done(after, x, y, signs, next, to)

  numbers.extend(after, from, to)
  numbers.extend(x, from, to)
  numbers.extend(y, from, to)
  numbers.places_add(from, to - from)
}

proof fn vector_is_done(
  before: [u8],
  after: [u8],
  x: [u8],
  y: [u8],
  signs: words.Signs,
  carry: Int,
  next: Int,
  at: Int,
) {
  require 0 <= at,
    at + vector <= after.size,
    at + vector <= x.size,
    at + vector <= y.size,
    at <= before.size
  require is_done(before, x, y, signs, carry, at), after[..at] == before[..at]
  require is_part_done(after, x, y, signs, carry, next, at, at + vector, 1 << 512)
  claim is_done(after, x, y, signs, next, at + vector)

  part_is_done(before, after, x, y, signs, carry, next, at, at + vector)
}

proof fn rest_is_done(
  before: [u8],
  after: [u8],
  x: [u8],
  y: [u8],
  signs: words.Signs,
  carry: Int,
  next: Int,
  at: Int,
) {
  require 0 <= at <= x.size, after.size == x.size, y.size == x.size, before.size == x.size
  require is_done(before, x, y, signs, carry, at), after[..at] == before[..at]
  require is_part_done(after, x, y, signs, carry, next, at, x.size, pow256(x.size - at))
  claim words.is_combined(
    little_endian(after),
    little_endian(x),
    little_endian(y),
    signs,
    next,
    pow256(x.size),
  )

  part_is_done(before, after, x, y, signs, carry, next, at, x.size)
}

// The rest is combined with no carry, which leaves `between`, and then the carry is added.
proof fn rest_wraps(
  before: [u8],
  between: [u8],
  after: [u8],
  x: [u8],
  y: [u8],
  signs: words.Signs,
  carry: Int,
  at: Int,
) {
  spec sign = if signs is :sum { 1 } else { -1 }

  require signs is not :opposite,
    0 <= at <= x.size,
    after.size == x.size,
    y.size == x.size,
    before.size == x.size,
    between.size == x.size
  require is_done(before, x, y, signs, carry, at), after[..at] == before[..at]
  require wraps_to(between[at..], little_endian(x[at..]) + sign * little_endian(y[at..]))
  require wraps_to(after[at..], little_endian(between[at..]) + sign * carry)

  claim wraps_to(after, little_endian(x) + sign * little_endian(y))

  place = pow256(x.size - at)
  laps = numbers.laps(
    little_endian(between[at..]),
    little_endian(x[at..]) + sign * little_endian(y[at..]),
    place,
  ) + numbers.laps(little_endian(after[at..]), little_endian(between[at..]) + sign * carry, place)
  rest_is_done(before, after, x, y, signs, carry, -sign * laps, at)
}
