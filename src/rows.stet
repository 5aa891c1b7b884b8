// Multiplies rows of the grid, whose elements are in slots.
must only panic explicitly

import ./digits
import ./slots { Ring, element_in }
import ./spectra { Points, Table }
import ./truncated { Line, has_roots, parts_of }

// What a worker needs besides its strip: an element, and the polynomials for digits.stet.
pub data Scratch { spare: List<u8>, items: List<Points> }

// Whether it's the size for this ring's squares, or for its other products.
pub spec fn Scratch.suits(self, ring: Ring, is_square: Bool) -> Bool {
  ring.size >= 8192
    and @spare.size == ring.element_size()
    and @items.size == ring.size / 32 * if is_square { 1 } else { 2 }
}

fn items_in_scratch(ring: Ring, is_square: Bool) -> Size {
  require ring.size >= 8192

  digits.items_for(ring.size) * if is_square { 1 } else { 2 }
}

pub fn scratch_size(ring: Ring, is_square: Bool) -> Int {
  require ring.size >= 8192

  ring.element_size() + spectra.item_size * items_in_scratch(ring, is_square)
}

pub fn Scratch.new(ring: Ring, is_square: Bool) -> Scratch {
  require ring.size >= 8192
  claim result.size() == scratch_size(ring, is_square) and result.suits(ring, is_square)

  Scratch {
    spare: List.filled(ring.element_size(), 0),
    items: List.filled(items_in_scratch(ring, is_square), spectra.zeros),
  }
}

pub fn Scratch.size(self) -> Int { @spare.size + spectra.item_size * @items.size }

// A row is a polynomial modulo x^length - 2^twist. Giving each coefficient a weight makes that
// x^length - 1. Each element is then really shifted only once, since all of a short cyclic
// transform's roots are whole vectors.
pub data Row { line: Line, length: Size, twist: Size }
  where length.is_power_of_two() and 2 * twist % length == 0

// Whether a strip of this size has the row, and the ring has the roots for its cyclic transform.
pub spec fn Row.fits(self, size: Int) -> Bool {
  @line.fits(size, @length)
    and has_roots(@line.ring, 0, @length)
    and @twist <= 2 * @line.ring.bits()
}

// Whether `b` is the same line as `a`, or is wholly above it in a strip of this size.
pub spec fn are_operands(a: Line, b: Line, span: Int, size: Int) -> Bool {
  a.fits(size, span)
    and b.fits(size, span)
    and b.ring == a.ring
    and (b == a or a.first + (span - 1) * a.step < b.first)
}

// Multiplies coefficient k by its weight to the power of `sign`.
fn Row.scale(self, edit strip: [u8], k: Int, sign: Int, edit spare: [u8]) {
  proved require @fits(strip.size),
    0 <= k < @length,
    -1 <= sign <= 1,
    spare.size == @line.ring.element_size()

  half_bits = sign * k * (2 * @twist / @length)
  @line.ring.turn(edit strip, @line.at(k), half_bits >> 1)
  if half_bits & 1 == 1 {
    @line.ring.times_root_of_two(edit strip, @line.at(k), edit spare)
  }
}

// Makes coefficient k ready for `multiply`. It's best done as soon as the coefficient is read.
pub fn Row.weight(self, edit strip: [u8], k: Int, edit spare: [u8]) {
  proved require @fits(strip.size), 0 <= k < @length, spare.size == @line.ring.element_size()
  claim never allocates

  @scale(edit strip, k, 1, edit spare)
  @line.ring.align(edit strip, @line.at(k))
}

// Sets a weighted row to its product with another, which then has no weights. It overwrites
// `other`, which is in later slots, or for a square is the same line.
pub fn Row.multiply(self, edit strip: [u8], other: Line, table: Table, edit scratch: Scratch) {
  proved require @fits(strip.size), are_operands(@line, other, @length, strip.size)
  proved require scratch.suits(@line.ring, other == @line)
  claim scratch.spare.size == old scratch.spare.size
    and scratch.items.size == old scratch.items.size
  claim never allocates

  convolve(edit strip, @line, other, @length, 0, table, edit scratch)
  for k in 0..@length {
    @scale(edit strip, k, -1, edit scratch.spare)
    @line.ring.turn(edit strip, @line.at(k), -@length.trailing_zeros())
  }
}

// Leaves the product multiplied by `span`. It goes depth first, to stay in the processor's cache.
fn convolve(
  edit strip: [u8],
  a: Line,
  b: Line,
  span: Int,
  twist: Int,
  table: Table,
  edit scratch: Scratch,
) {
  proved require has_roots(a.ring, twist, span), are_operands(a, b, span, strip.size)
  proved require scratch.suits(a.ring, a == b)
  claim scratch.spare.size == old scratch.spare.size
    and scratch.items.size == old scratch.items.size

  if span == 1 {
    return multiply_slots(edit strip, a.ring, a.first, b.first, table, edit scratch.items)
  }

  proof truncated.parts_have_roots(a.ring, twist, span)
  a.split(edit strip, twist, span, edit scratch.spare)
  if b != a { b.split(edit strip, twist, span, edit scratch.spare) }
  for part in 0..parts_of(span) {
    (x, below) = a.part(twist, span, part)
    (y, _) = b.part(twist, span, part)
    convolve(edit strip, x, y, span / parts_of(span), below, table, edit scratch)
  }

  a.join(edit strip, twist, span, edit scratch.spare)
}

// Sets slot `a` to its product with `b`, which it overwrites.
pub fn multiply_slots(
  edit strip: [u8],
  ring: Ring,
  a: Int,
  b: Int,
  table: Table,
  edit items: [Points],
) {
  proved require ring.size >= 8192, 0 <= a <= b, ring.has(strip.size, b)
  proved require items.size == ring.size / 32 * if a == b { 1 } else { 2 }

  twist = ring.twist(strip, b)
  ring.turn(edit strip, a, twist)
  if a == b {
    return digits.square(edit element_in(edit strip, ring, a), table, edit items)
  }

  strip.edit_split(b * ring.slot_size(), (edit below, edit above) => {
    digits.multiply(
      edit element_in(edit below, ring, a),
      edit element_in(edit above, ring, 0),
      table,
      edit items,
    )
  })
}
