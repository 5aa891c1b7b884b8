// A strip whose elements are multiplied by powers of two without being touched.
//
// Each slot holds one of fermat.stet's elements and then its twist, and stands for the element
// times 2^twist. A slot is a whole number of vectors.
must only panic explicitly

import ./fermat
import ./quartet { Quartet }
import ./wide { vector }
import ./words { word }

// The integers modulo 2^n + 1, where n is `size` bytes.
pub data Ring { size: Size } where 2 * vector <= size <= 32768 and size.is_power_of_two()

// Returns n.
pub fn Ring.bits(self) -> Int { 8 * @size }

pub fn Ring.element_size(self) -> Size { @size + word }

pub fn Ring.slot_size(self) -> Size { @size + vector }

// The longest pieces that are whole words. A word is left over in each half of an element.
pub fn Ring.piece_size(self) -> Size {
  claim result == @size / 2 - word and result % word == 0

  @size / 2 - word
}

// Room for what one of a product's coefficients carries into the next, with those or longer pieces.
pub fn Ring.carry_size(self) -> Size { @size / 2 + word }

// Whether the ring holds a product's coefficients. Each is a sum of products of two pieces, at most
// one for each piece of the shorter operand, and the bits that two pieces leave have to count
// those.
pub spec fn Ring.can_sum(self, piece_size: Size, short: Size) -> Bool {
  @bits() >= 16 * piece_size and short <= piece_size << (@bits() - 16 * piece_size)
}

// That leaves room for what the coefficient below carries in, though there's no bit to spare.
// Pieces are less than `base`, and `terms * base * base` is at most the ring's 2^n.
pub proof fn carries_fit(base: Int, terms: Int, coefficient: Int, carry: Int) {
  require base >= 1, terms >= 1
  require 0 <= coefficient <= terms * (base - 1) * (base - 1), 0 <= carry <= terms * (base - 1)
  claim coefficient + carry < terms * base * base
  claim (coefficient + carry) / base <= terms * (base - 1)
}

// The number of slots in this many bytes.
pub spec fn Ring.slots_in(self, size: Int) -> Int {
  opaque
  size / @slot_size()
}

// Whether a strip of this size has the slot.
pub spec fn Ring.has(self, size: Int, slot: Int) -> Bool { 0 <= slot < @slots_in(size) }

pub proof fn slot_is_inside(ring: Ring, size: Size, slot: Int) {
  about ring.has(size, slot)
  claim ring.has(size, slot) == (0 <= slot and slot * ring.slot_size() + ring.slot_size() <= size)
}

// Far more than any twist, and small enough that a few can be added up.
pub spec fn is_small(exponent: Int) -> Bool { -(1 << 60) <= exponent <= 1 << 60 }

// 2 has order 2n.
fn Ring.reduced(self, exponent: Int) -> Int {
  claim 0 <= result < 2 * @bits() and (result - exponent) % 64 == 0

  exponent & (2 * @bits() - 1)
}

pub fn element_in(strip: [u8], ring: Ring, slot: Int) -> edit [u8] {
  require 0 <= slot, slot * ring.slot_size() + ring.element_size() <= strip.size

  start = slot * ring.slot_size()
  strip[start..start + ring.element_size()]
}

pub fn Ring.twist(self, strip: [u8], slot: Int) -> Int {
  proved require @has(strip.size, slot)
  claim 0 <= result < 2 * @bits()

  @reduced(Int.wrap(strip.load_le64(slot * @slot_size() + @element_size())))
}

fn Ring.set_twist(self, edit strip: [u8], slot: Int, twist: Int) {
  proved require @has(strip.size, slot)

  strip.store_le64(slot * @slot_size() + @element_size(), u64(@reduced(twist)))
}

// Multiplies a slot by 2^exponent.
pub fn Ring.turn(self, edit strip: [u8], slot: Int, exponent: Int) {
  proved require @has(strip.size, slot), is_small(exponent)

  @set_twist(edit strip, slot, @twist(strip, slot) + exponent)
}

// Sets the element `out` to what a slot stands for, times 2^exponent.
pub fn Ring.get(self, edit out: [u8], strip: [u8], slot: Int, exponent: Int) {
  proved require @has(strip.size, slot), is_small(exponent), out.size == @element_size()
  claim never allocates

  fermat.shift(edit out, element_in(strip, self, slot), @reduced(@twist(strip, slot) + exponent))
}

// Moves what a slot stands for down to body number `slot` of the strip, as if that held only
// bodies, and returns its top, which is 0 or 1. It overwrites the ends of earlier slots.
pub fn Ring.pack(self, edit strip: [u8], slot: Int, edit spare: [u8]) -> u8 {
  proved require @has(strip.size, slot), spare.size == @element_size()
  claim never allocates

  @get(edit spare, strip, slot, 0)
  fermat.normalize(edit spare)
  strip.chunk(slot, @size).copy_from(spare[..@size])
  spare[@size]
}

// Undoes `pack`. It overwrites later bodies.
pub fn Ring.unpack(self, edit strip: [u8], slot: Int, top: u8) {
  proved require @has(strip.size, slot)
  claim never allocates

  if slot > 0 { strip.copy_items(slot * @size, slot * @slot_size(), @size) }
  fermat.set_top(edit element_in(edit strip, self, slot), top)
  @set_twist(edit strip, slot, 0)
}

pub fn Ring.duplicate(self, edit strip: [u8], from: Int, to: Int) {
  proved require @has(strip.size, from), @has(strip.size, to)

  strip.copy_items(from * @slot_size(), to * @slot_size(), @slot_size())
}

// Adds `number * 2^exponent` to a slot whose twist is 0. The exponent has to be whole words.
pub fn Ring.add_number(self, edit strip: [u8], slot: Int, number: [u8], exponent: Int) {
  proved require @has(strip.size, slot), number.size <= @size, exponent % 64 == 0

  fermat.add_placed(edit element_in(edit strip, self, slot), number, @reduced(exponent))
}

// Adds one slot, times 2^exponent, to another. Here and below, `spare` is an element to work in.
pub fn Ring.add(self, edit strip: [u8], to: Int, from: Int, exponent: Int, edit spare: [u8]) {
  proved require @has(strip.size, to),
    @has(strip.size, from),
    is_small(exponent),
    spare.size == @element_size()

  distance = @reduced(exponent + @twist(strip, from) - @twist(strip, to))
  if distance % 64 != 0 or to == from {
    fermat.shift(edit spare, element_in(strip, self, from), distance)
    _ = wide.add(edit element_in(edit strip, self, to), spare)
    return
  }

  strip.edit_split(max(to, from) * @slot_size(), (edit below, edit above) => {
    edit low = element_in(edit below, self, min(to, from))
    edit high = element_in(edit above, self, 0)
    if to < from {
      add_turned(edit low, high, distance)
    } else {
      add_turned(edit high, low, distance)
    }
  })
}

// Adds `y * 2^exponent` to `x` with no shift, for an exponent of whole words.
fn add_turned(edit x: [u8], y: [u8], exponent: Int) {
  proved require x.size == y.size,
    word < y.size <= 1 << 20,
    0 <= exponent < 16 * (y.size - word),
    exponent % 64 == 0

  size = y.size - word
  fermat.add_placed(edit x, y[..size], exponent)
  excess = i128(fermat.top(y))
  _ = words.add_small(
    edit x[exponent / 8 % size..],
    if exponent < 8 * size { -excess } else { excess },
  )
}

// Sets two slots to their sum and their difference.
pub fn Ring.butterfly(self, edit strip: [u8], low: Int, high: Int, edit spare: [u8]) {
  require low < high
  proved require @has(strip.size, low), @has(strip.size, high), spare.size == @element_size()

  twist = @twist(strip, low)
  @get(edit spare, strip, high, -twist)
  strip.edit_split(high * @slot_size(), (edit below, edit above) => {
    wide.add_and_subtract(
      edit element_in(edit below, self, low),
      spare,
      edit element_in(edit above, self, 0),
    )
  })

  @set_twist(edit strip, high, twist)
}

// Multiplies a slot by the square root of 2, which is 2^(3n/4) - 2^(n/4).
pub fn Ring.times_root_of_two(self, edit strip: [u8], slot: Int, edit spare: [u8]) {
  proved require @has(strip.size, slot), spare.size == @element_size()

  @add(edit strip, slot, slot, @bits() / 2 + @bits(), edit spare)
  @turn(edit strip, slot, @bits() / 4 + @bits())
}

// Shifts a slot's element, if need be, so that its twist is whole vectors, as `double_butterfly`
// needs. That does it too, but it's quicker while the slot is in the processor's cache.
pub fn Ring.align(self, edit strip: [u8], slot: Int) {
  proved require @has(strip.size, slot)
  claim never allocates

  twist = @twist(strip, slot)
  distance = -twist & (8 * vector - 1)
  if distance == 0 { return }

  // The bits that leave the bottom come back at the top, negated. As in `fermat.shift`, they're
  // inverted and then corrected.
  edit bytes = strip.chunk(slot, @slot_size())
  top = fermat.top(bytes[..@element_size()])
  for at in 0..vector by word { bytes.store_le64(@size + at, ~bytes.load_le64(at)) }
  wide.shift_down(edit bytes, distance)

  edit element = bytes[..@element_size()]
  fermat.set_top(edit element, 0)
  place = @bits() - distance
  _ = words.add_small(edit element[place / 64 * word..], (i128(top) + 1) << (place % 64))
  _ = words.add_small(edit element, 1)
  @set_twist(edit strip, slot, twist + distance)
}

// Sets four slots a, b, c and d to (a + c) ± (b + d) and (a - c) ± i(b - d), where i is 2^(n/2), or
// its negative if `is_inverse`.
pub fn Ring.double_butterfly(
  self,
  edit strip: [u8],
  numbers: [Int; 4],
  is_inverse: Bool,
  edit spare: [u8],
) {
  proved require every slot in numbers { @has(strip.size, slot) }
  proved require spare.size == @element_size()

  var four = Quartet { size: @size, slots: [0; 4], turns: [0; 4] }
  for k, slot in numbers {
    four.slots[k] = slot * @slot_size()
    @align(edit strip, slot)
    four.turns[k] = @twist(strip, slot) / 8
  }

  for k in reverse 0..4 {
    four.turns[k] = (four.turns[k] - four.turns[0]) & (2 * @size - 1)
  }

  four.butterfly(edit strip, is_inverse, edit spare)
}
