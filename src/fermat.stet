// Arithmetic modulo 2^n + 1, where multiplying by a power of two is a shift.
//
// An element is a body of n bits followed by one signed word, its top, and stands for
// body + top * 2^n. Since 2^n is -1 here, that's the same as body - top. Sums leave their carries
// in the top, which grows by at most a bit in each level of a transform, so nothing is reduced
// until `normalize`.
import ./numbers { is_congruent, radix }
import ./wide { vector }
import ./words { word }

part proofs/fermat

pub spec fn is_element(x: [u8]) -> Bool { x.size >= 2 * word and x.size % word == 0 }

// Returns 2^n.
pub spec fn place_of_top(x: [u8]) -> Int { pow256(x.size - word) }

pub spec fn top_of(x: [u8]) -> Int {
  require x.size >= word

  Int.wrap(x.load_le64(x.size - word))
}

// The whole number that an element holds.
pub spec fn held_in(x: [u8]) -> Int {
  opaque

  require x.size >= word

  little_endian(x[..x.size - word]) + place_of_top(x) * top_of(x)
}

// Whether an element is this number in the ring.
pub spec fn stands_for(x: [u8], number: Int) -> Bool {
  x.size >= word and is_congruent(held_in(x), number, place_of_top(x) + 1)
}

// The number from 0 to 2^n that an element stands for.
pub spec fn least_of(x: [u8]) -> Int {
  opaque

  require x.size >= word
  claim result >= 0

  held_in(x).floor_mod(place_of_top(x) + 1)
}

// Whether its top has room for a few more sums. Only a damaged scratch file should give one that
// hasn't.
pub spec fn has_room(x: [u8]) -> Bool { is_element(x) and -(1 << 60) <= top_of(x) <= 1 << 60 }

// Returns n.
fn bits(element: [u8]) -> Int { 8 * (element.size - word) }

pub fn top(element: [u8]) -> Int { Int.wrap(element.load_le64(element.size - word)) }

pub fn set_top(edit element: [u8], top: Int) {
  claim top_of(element) == top
    and element[..element.size - word] == (old element)[..element.size - word]

  element.store_le64(element.size - word, u64.wrap(top))
}

// Reduces an element to the range 0 to 2^n. Its top is then 0, or else it's 1 and the element
// is -1.
pub fn normalize(edit element: [u8]) {
  claim never allocates
  claim if is_element(element) { held_in(element) == least_of(old element) }
  claim if is_element(element) and held_in(element) < place_of_top(element) {
    little_endian(element[..element.size - word]) == held_in(element)
  }

  excess = top(element)
  edit body = element[..element.size - word]
  var carry = words.add_small(edit body, -excess)
  spec first = carry
  proof if is_element(element) {
    carry_is_small(
      little_endian((old element)[..body.size]),
      little_endian(body),
      -excess,
      carry,
      body.size,
    )
  }

  if carry > 0 { carry = words.add_small(edit body, -1) }
  spec second = carry
  prove if is_element(element) { -1 <= second <= 0 }
  if carry < 0 { carry = words.add_small(edit body, 1) }
  prove if is_element(element) { 0 <= carry <= 1 and (carry == 0 or little_endian(body) == 0) }
  set_top(edit element, carry)
  proof if is_element(element) {
    laps = excess + first + if first > 0 { second } else { 0 }
    is_least(old element, held_in(element), laps)
  }
}

// Sets `out` to `x * 2^exponent`.
pub fn shift(edit out: [u8], x: [u8], exponent: Int) {
  require out.size == x.size, 0 <= exponent < 2 * bits(x)
  claim if is_element(x) { stands_for(out, held_in(x) * (1 << exponent)) }
  claim if has_room(x) { has_room(out) }

  // The bits that leave the top come back at the bottom, negated. Inverting them in place of that
  // leaves 2^distance - 1 too much. An exponent of n or more negates the whole result in that way.
  negates = exponent >= bits(x)
  distance = if negates { exponent - bits(x) } else { exponent }
  size = x.size - word
  at = distance / 64 * word
  offset = distance % 64
  mask = if negates { u64.max_value() } else { 0 }

  (first, last) = (x.load_le64(0), x.load_le64(size - word))
  shift_words(edit out[..at], x[size - at - word..size], offset, ~mask, 0)
  out.store_le64(at, join(first, ~last, offset) ^ mask)
  shift_words(edit out[at + word..size], x[..size - at], offset, mask, (size - at - word) % vector)
  proof if is_element(x) { body_is_turned(out[..size], x[..size], at, offset, negates) }

  set_top(edit out, -1)
  spec turned = out
  correction = (i128(top(x)) + 1) << offset
  _ = words.add_small(edit out[at..], if negates { correction } else { -correction })
  proof if is_element(x) {
    part_wraps(turned, out, at, if negates { correction } else { -correction })
    shift_is_done(turned, out, x, at, offset, negates, exponent)
  }
}

// Shifts `high` left, and fills it from the top of `low`.
inline fn join(high: u64, low: u64, offset: Int) -> u64 {
  require 0 <= offset < 64
  claim result == wide.joined(high, low, offset) by bits

  (high <<% offset) | (low >> 1 >> (63 - offset))
}

// Sets `out` to all but the lowest word of `from` shifted left, and flips the bits of `mask`.
// Vectors are stored from `start` on, which the caller chooses so that they don't straddle the
// cache's lines.
fn shift_words(edit out: [u8], from: [u8], offset: Int, mask: u64, start: Size) {
  require from.size == out.size + word, 0 <= offset < 64
  claim if out.size % word == 0 and start % word == 0 {
    wide.is_shifted(out, from, offset, mask, 0, out.size / word)
  }

  end = start + (out.size - start) / vector * vector
  wide.shift_up(edit out[start..end], from[start..end + word], offset, mask)
  prove if start % word == 0 {
    wide.is_shifted(out, from, offset, mask, start / word, end / word)
  } by {
    prove every i in start / word..end / word {
      wide.is_shifted_at(out[start..end], from[start..end + word], offset, mask, i - start / word)
    }
  }

  for i in 0..(out.size - (end - start)) / word {
    invariant if start % word == 0 {
      wide.is_shifted(out, from, offset, mask, 0, min(i, start / word))
        and wide.is_shifted(
          out,
          from,
          offset,
          mask,
          start / word,
          end / word + max(i - start / word, 0),
        )
    }

    at = if word * i < start { word * i } else { word * i + end - start }
    out.store_le64(at, join(from.load_le64(at + word), from.load_le64(at), offset) ^ mask)
  }
}

// Adds `number * 2^exponent` to `x`, for an exponent of whole words and a number no longer than a
// body.
pub fn add_placed(edit x: [u8], number: [u8], exponent: Int) {
  require number.size <= x.size - word, 0 <= exponent < 2 * bits(x), exponent % 64 == 0
  claim if has_room(old x) and number.size % word == 0 {
    stands_for(x, held_in(old x) + little_endian(number) * (1 << exponent))
  }

  // The part that would pass the top comes back at the bottom, negated.
  negates = exponent >= bits(x)
  at = (if negates { exponent - bits(x) } else { exponent }) / 8
  fitting = min(number.size, x.size - word - at)
  add_signed(edit x[at..], number[..fitting], negates)
  spec between = x
  add_signed(edit x, number[fitting..], not negates)
  proof if has_room(old x) and number.size % word == 0 {
    number_is_placed(old x, between, x, number, at, negates, exponent)
  }
}

fn add_signed(edit x: [u8], y: [u8], negates: Bool) {
  claim if x.size % word == 0 and y.size % word == 0 {
    words.wraps_to(
      x,
      little_endian(old x) + if negates { -little_endian(y) } else { little_endian(y) },
    )
  }

  carry = if negates { -wide.subtract(edit x[..y.size], y) } else { wide.add(edit x[..y.size], y) }
  spec between = x
  spec amount = if negates { -little_endian(y) } else { little_endian(y) }
  left = words.add_small(edit x[y.size..], carry)
  proof if x.size % word == 0 and y.size % word == 0 {
    numbers.parts_are_changed(old x, x, y.size)
    prove x[..y.size] == between[..y.size] and between[y.size..] == (old x)[y.size..]
    numbers.differ_by(little_endian(x), little_endian(old x) + amount, -left, pow256(x.size))
  }
}

// Sets `x` and `y` to `x + y * 2^exponent` and `x - y * 2^exponent`. `spare` is one element.
pub fn butterfly(edit x: [u8], edit y: [u8], exponent: Int, edit spare: [u8]) {
  spec turned = held_in(old y) * (1 << exponent)
  claim if has_room(old x) and has_room(old y) and exponent >= 0 {
    stands_for(x, held_in(old x) + turned) and stands_for(y, held_in(old x) - turned)
  }

  if exponent == 0 { spare.copy_from(y) } else { shift(edit spare, y, exponent) }
  wide.add_and_subtract(edit x, spare, edit y)
  proof if has_room(old x) and has_room(old y) {
    sum_is_exact(x, old x, spare, 1)
    sum_is_exact(y, old x, spare, -1)
    laps = if exponent == 0 { 0 } else { numbers.laps(held_in(spare), turned, place_of_top(x) + 1) }
    numbers.differ_by(held_in(x), held_in(old x) + turned, laps, place_of_top(x) + 1)
    numbers.differ_by(held_in(y), held_in(old x) - turned, -laps, place_of_top(x) + 1)
  }
}

// Undoes `butterfly`, but leaves both elements doubled.
pub fn inverse_butterfly(edit x: [u8], edit y: [u8], exponent: Int, edit spare: [u8]) {
  spec back = if exponent == 0 { 0 } else { 16 * (x.size - word) - exponent }
  claim if has_room(old x) and has_room(old y) and back >= 0 {
    held_in(x) == held_in(old x) + held_in(old y)
      and stands_for(y, (held_in(old x) - held_in(old y)) * (1 << back))
  }

  wide.add_and_subtract(edit x, y, edit spare)
  proof if has_room(old x) and has_room(y) {
    sum_is_exact(x, old x, y, 1)
    sum_is_exact(spare, old x, y, -1)
  }

  if exponent == 0 { y.copy_from(spare) } else { shift(edit y, spare, 2 * bits(x) - exponent) }
}
