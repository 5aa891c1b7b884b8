// Why the ring's operations are exact.
part of fermat

proof fn carry_is_small(before: Int, after: Int, amount: Int, carry: Int, size: Int) {
  require size >= word,
    0 <= before < pow256(size),
    0 <= after < pow256(size),
    -radix < amount < radix
  require after + pow256(size) * carry == before + amount
  claim -1 <= carry <= 1
}

// An element's bytes are its value in two's complement.
proof fn held_wraps(x: [u8]) {
  require is_element(x)
  claim pow256(x.size) == radix * place_of_top(x)
  claim little_endian(x) == held_in(x) + if top_of(x) < 0 { pow256(x.size) } else { 0 }
  claim top_of(x) * place_of_top(x) <= held_in(x) < (top_of(x) + 1) * place_of_top(x)

  numbers.next_word(x, x.size - word)
}

// So a number whose top fits in a word is held exactly.
proof fn is_exact(x: [u8], number: Int) {
  require is_element(x), words.wraps_to(x, number)
  require -(1 << 63) * place_of_top(x) <= number < (1 << 63) * place_of_top(x)
  claim held_in(x) == number

  held_wraps(x)
  laps = numbers.laps(little_endian(x), number, pow256(x.size)) - if top_of(x) < 0 { 1 } else { 0 }
  prove held_in(x) == number + laps * pow256(x.size)
}

proof fn sum_is_exact(out: [u8], x: [u8], y: [u8], sign: Int) {
  require has_room(x), has_room(y), y.size == x.size, out.size == x.size, sign == 1 or sign == -1
  require words.wraps_to(out, little_endian(x) + sign * little_endian(y))
  claim held_in(out) == held_in(x) + sign * held_in(y)

  held_wraps(x)
  held_wraps(y)
  laps =
    numbers.laps(little_endian(out), little_endian(x) + sign * little_endian(y), pow256(x.size))
  more = (if top_of(x) < 0 { 1 } else { 0 }) + if top_of(y) < 0 { sign } else { 0 }
  numbers.differ_by(little_endian(out), held_in(x) + sign * held_in(y), laps + more, pow256(x.size))
  prove -(1 << 61) * place_of_top(x) <= held_in(y) <= (1 << 61) * place_of_top(x)
  is_exact(out, held_in(x) + sign * held_in(y))
}

// An amount was added to the bytes from `at` up.
proof fn part_wraps(before: [u8], after: [u8], at: Int, amount: Int) {
  require is_element(before),
    after.size == before.size,
    0 <= at <= before.size,
    after[..at] == before[..at]
  require words.wraps_to(after[at..], little_endian(before[at..]) + amount)
  claim words.wraps_to(after, held_in(before) + pow256(at) * amount)

  held_wraps(before)
  numbers.parts_are_changed(before, after, at)
}

// The bits that a shift pushes out of a word.
spec fn spilled(of: u64, offset: Int) -> Int {
  require 0 <= offset < 64

  if offset == 0 { 0 } else { of >> (64 - offset) }
}

proof fn word_is_joined(high: u64, low: u64, offset: Int) {
  require 0 <= offset < 64
  claim wide.joined(high, low, offset)
    == high * (1 << offset) - radix * spilled(high, offset) + spilled(low, offset)
  claim spilled(~low, offset) == (1 << offset) - 1 - spilled(low, offset)
}

spec fn mask_of(flips: Bool) -> u64 {
  if flips { u64.max_value() } else { 0 }
}

// A number below `place`, with its bits flipped or not.
spec fn flipped(number: Int, place: Int, flips: Bool) -> Int {
  if flips { place - 1 - number } else { number }
}

proof fn words_are_shifted(out: [u8], from: [u8], offset: Int, flips: Bool, count: Int) {
  spec size = word * count

  require 0 <= offset < 64, count >= 0, size <= out.size, size + word <= from.size
  require wide.is_shifted(out, from, offset, mask_of(flips), 0, count)
  decreases count

  claim flipped(little_endian(out[..size]), pow256(size), flips)
    == little_endian(from[word..size + word]) * (1 << offset)
      + spilled(from.load_le64(0), offset)
      - pow256(size) * spilled(from.load_le64(size), offset)

  if count > 0 {
    at = size - word
    words_are_shifted(out, from, offset, flips, count - 1)
    prove wide.is_shifted_at(out, from, offset, mask_of(flips), count - 1)
    (high, low) = (from.load_le64(size), from.load_le64(at))
    word_is_joined(high, low, offset)
    prove flipped(out.load_le64(at), radix, flips) == wide.joined(high, low, offset)
    numbers.next_word(out, at)
    numbers.next_word(from[word..], at)
    numbers.next_word_place(at)
    prove little_endian(from[word..size + word])
      == little_endian(from[word..size]) + pow256(at) * high
  }
}

// The three parts that `shift` writes make the body times 2^distance, and 2^distance - 1 more.
proof fn body_is_turned(out: [u8], x: [u8], at: Int, offset: Int, negates: Bool) {
  spec (size, mask, factor) = (x.size, mask_of(negates), pow256(at) * (1 << offset))

  require out.size == size,
    size % word == 0,
    at % word == 0,
    0 <= at <= size - word,
    0 <= offset < 64
  require wide.is_shifted(
    out[..at],
    x[size - at - word..],
    offset,
    mask_of(not negates),
    0,
    at / word,
  )
  require out.load_le64(at) == wide.joined(x.load_le64(0), ~x.load_le64(size - word), offset) ^ mask
  require wide.is_shifted(out[at + word..], x[..size - at], offset, mask, 0, (size - at) / word - 1)

  claim is_congruent(
    flipped(little_endian(out), pow256(size), negates),
    little_endian(x) * factor + factor - 1,
    pow256(size) + 1,
  )

  (first, last, middle) = (x.load_le64(0), x.load_le64(size - word), x.load_le64(size - at - word))
  (rest, step) = (size - at - word, 1 << offset)
  (inner, high) = (little_endian(x[word..size - at]), little_endian(x[size - at..]))
  words_are_shifted(out[..at], x[rest..], offset, not negates, at / word)
  words_are_shifted(out[at + word..], x[..size - at], offset, negates, rest / word)
  word_is_joined(first, ~last, offset)
  word_is_joined(first, last, offset)
  prove out[at + word..][..rest] == out[at + word..]
    and x[..size - at][word..rest + word] == x[word..size - at]
  lower = flipped(little_endian(out[..at]), pow256(at), negates)
  between = flipped(out.load_le64(at), radix, negates)
  upper = flipped(little_endian(out[at + word..]), pow256(rest), negates)
  prove between == first * step - radix * spilled(first, offset) + step - 1 - spilled(last, offset)
  prove upper == inner * step + spilled(first, offset) - pow256(rest) * spilled(middle, offset)

  numbers.places_add(at, size - at)
  prove flipped(little_endian(out), pow256(size), negates)
      == lower + pow256(at) * (between + radix * upper) by {
    numbers.cut_at(out, at)
  }

  prove little_endian(x) == first + radix * inner + radix * pow256(rest) * high by {
    numbers.cut_at(x, size - at)
  }

  parts_are_turned(
    flipped(little_endian(out), pow256(size), negates),
    little_endian(x),
    pow256(size),
    pow256(at),
    pow256(rest),
    step,
    first + radix * inner,
    high,
    spilled(middle, offset),
    spilled(last, offset),
    lower,
    between + radix * upper,
  )
}

proof fn parts_are_turned(
  out: Int,
  x: Int,
  place: Int,
  below: Int,
  above: Int,
  step: Int,
  low: Int,
  high: Int,
  middle: Int,
  last: Int,
  lower: Int,
  upper: Int,
) {
  require place > 0,
    place == below * radix * above,
    x == low + radix * above * high,
    out == lower + below * upper
  require lower == below - 1 - (high * step + middle - below * last)
  require upper == low * step - radix * above * middle + step - 1 - last
  claim is_congruent(out, x * (below * step) + below * step - 1, place + 1)
}

// `turned` is the body that `body_is_turned` describes, with a top of -1.
proof fn shift_is_done(
  turned: [u8],
  out: [u8],
  x: [u8],
  at: Int,
  offset: Int,
  negates: Bool,
  exponent: Int,
) {
  spec (size, place, factor) = (x.size - word, place_of_top(x), pow256(at) * (1 << offset))
  spec correction = (top_of(x) + 1) * (1 << offset)

  require is_element(x), turned.size == x.size, out.size == x.size, top_of(turned) == -1
  require 0 <= at <= size - word,
    0 <= offset < 64,
    exponent == 8 * at + offset + if negates { 8 * size } else { 0 }
  require is_congruent(
    flipped(little_endian(turned[..size]), place, negates),
    little_endian(x[..size]) * factor + factor - 1,
    place + 1,
  )
  require words.wraps_to(
    out,
    held_in(turned) + pow256(at) * if negates { correction } else { -correction },
  )

  claim stands_for(out, held_in(x) * (1 << exponent))
  claim if has_room(x) { has_room(out) }

  (body, top) = (little_endian(x[..size]), top_of(x))
  factor_is_power(size, at, offset, negates, exponent)
  amount = (if negates { top + 1 } else { -top - 1 }) * factor
  prove held_in(turned) == little_endian(turned[..size]) - place
  prove -(1 << 63) * factor <= amount <= (1 << 63) * factor
  is_exact(out, held_in(turned) + amount)

  laps = numbers.laps(
    flipped(little_endian(turned[..size]), place, negates),
    body * factor + factor - 1,
    place + 1,
  )
  if negates {
    numbers.differ_by(
      held_in(out),
      held_in(x) * (factor * place),
      -laps - body * factor - top * factor * (place - 1),
      place + 1,
    )
  } else {
    numbers.differ_by(held_in(out), held_in(x) * factor, laps - 1 - top * factor, place + 1)
  }

  if has_room(x) { held_wraps(out) }
}

proof fn factor_is_power(size: Int, at: Int, offset: Int, negates: Bool, exponent: Int) {
  spec factor = pow256(at) * (1 << offset)

  require 0 <= at <= size - word,
    0 <= offset < 64,
    exponent == 8 * at + offset + if negates { 8 * size } else { 0 }

  claim 1 << exponent == if negates { factor * pow256(size) } else { factor }
  claim 0 < 2 * factor <= pow256(size)

  numbers.place_is_shift(at)
  shift_of_sum(8 * at, offset)
  shift_of_sum(8 * at + offset, 8 * size)
}

// The part of `number` that fits was added from `at` up, which left `between`, and then the rest
// was taken from the bottom.
proof fn number_is_placed(
  before: [u8],
  between: [u8],
  after: [u8],
  number: [u8],
  at: Int,
  negates: Bool,
  exponent: Int,
) {
  spec (size, place) = (before.size - word, place_of_top(before))
  spec fitting = min(number.size, size - at)
  spec sign = if negates { -1 } else { 1 }

  require has_room(before),
    between.size == before.size,
    after.size == before.size,
    number.size <= size
  require 0 <= at <= size - word, exponent == 8 * at + if negates { 8 * size } else { 0 }
  require between[..at] == before[..at]
  require words.wraps_to(
    between[at..],
    little_endian(before[at..]) + sign * little_endian(number[..fitting]),
  )
  require words.wraps_to(after, little_endian(between) - sign * little_endian(number[fitting..]))

  claim stands_for(after, held_in(before) + little_endian(number) * (1 << exponent))

  (low, high) = (little_endian(number[..fitting]), little_endian(number[fitting..]))
  sum = held_in(before) + pow256(at) * (sign * low)
  part_wraps(before, between, at, sign * low)

  numbers.places_add(at, fitting)
  numbers.places_add(at + fitting, size - at - fitting)
  numbers.places_add(number.size - fitting, size - number.size + fitting)
  prove 0 <= pow256(at) * low <= place and high <= place
  prove -(1 << 61) * place <= held_in(before) <= (1 << 61) * place
  is_exact(after, sum - sign * high)

  numbers.cut_at(number, fitting)
  factor_is_power(size, at, 0, negates, exponent)
  prove little_endian(number) * pow256(at) == pow256(at) * low + place * high

  if negates {} else {
    numbers.differ_by(
      held_in(after),
      held_in(before) + little_endian(number) * pow256(at),
      -high,
      place + 1,
    )
  }
}

proof fn is_least(x: [u8], least: Int, laps: Int) {
  spec modulus = place_of_top(x) + 1

  require x.size >= word, 0 <= least < modulus, held_in(x) == least + laps * modulus

  claim least_of(x) == least
}
