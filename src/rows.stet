// Multiplies rows of the grid, whose elements are in slots.
import ./digits
import ./slots { Ring, element_in }
import ./spectra { Points, Table }
import ./truncated { Line, parts_of }

// What a worker needs besides its strip: an element, and the polynomials for digits.stet.
pub data Scratch { spare: List<u8>, items: List<Points> }

fn items_in_scratch(ring: Ring, is_square: Bool) -> Size {
  digits.items_for(ring.size) * if is_square { 1 } else { 2 }
}

pub fn scratch_size(ring: Ring, is_square: Bool) -> Int {
  ring.element_size() + spectra.item_size * items_in_scratch(ring, is_square)
}

pub fn Scratch.new(ring: Ring, is_square: Bool) -> Scratch {
  claim result.size() == scratch_size(ring, is_square)

  Scratch {
    spare: List.filled(ring.element_size(), 0),
    items: List.filled(items_in_scratch(ring, is_square), spectra.zeros),
  }
}

pub fn Scratch.size(self) -> Int { @spare.size + spectra.item_size * @items.size }

// A row is a polynomial modulo x^length - 2^twist. Giving each coefficient a weight makes that
// x^length - 1. Each element is then really shifted only once, since all of a short cyclic
// transform's roots are whole vectors.
pub data Row { line: Line, length: Int, twist: Int }
  where length.is_power_of_two() and 2 * twist % length == 0

// Multiplies coefficient k by its weight to the power of `sign`.
fn Row.scale(self, edit strip: [u8], k: Int, sign: Int, edit spare: [u8]) {
  half_bits = sign * k * (2 * @twist / @length)
  @line.ring.turn(edit strip, @line.at(k), half_bits >> 1)
  if half_bits & 1 == 1 {
    @line.ring.times_root_of_two(edit strip, @line.at(k), edit spare)
  }
}

// Makes coefficient k ready for `multiply`. It's best done as soon as the coefficient is read.
pub fn Row.weight(self, edit strip: [u8], k: Int, edit spare: [u8]) {
  @scale(edit strip, k, 1, edit spare)
  @line.ring.align(edit strip, @line.at(k))
}

// Sets a weighted row to its product with another, which then has no weights. It overwrites
// `other`, which is in later slots, or for a square is the same line.
pub fn Row.multiply(self, edit strip: [u8], other: Line, table: Table, edit scratch: Scratch) {
  claim never allocates

  convolve(edit strip, @line, other, @length, 0, table, edit scratch)
  for k in 0..@length {
    @scale(edit strip, k, -1, edit scratch.spare)
    @line.ring.turn(edit strip, @line.at(k), -@length.trailing_zeros())
  }
}

// Leaves the product multiplied by `span`. It goes depth first, to stay in the processor's cache.
fn convolve(
  edit strip: [u8],
  a: Line,
  b: Line,
  span: Int,
  twist: Int,
  table: Table,
  edit scratch: Scratch,
) {
  if span == 1 {
    return multiply_slots(edit strip, a.ring, a.first, b.first, table, edit scratch.items)
  }

  a.split(edit strip, twist, span, edit scratch.spare)
  if b != a { b.split(edit strip, twist, span, edit scratch.spare) }
  for part in 0..parts_of(span) {
    (x, below) = a.part(twist, span, part)
    (y, _) = b.part(twist, span, part)
    convolve(edit strip, x, y, span / parts_of(span), below, table, edit scratch)
  }

  a.join(edit strip, twist, span, edit scratch.spare)
}

fn multiply_slots(
  edit strip: [u8],
  ring: Ring,
  a: Int,
  b: Int,
  table: Table,
  edit items: [Points],
) {
  twist = ring.twist(strip, b)
  ring.turn(edit strip, a, twist)
  if a == b {
    return digits.square(edit element_in(edit strip, ring, a), table, edit items)
  }

  strip.edit_split(b * ring.slot_size(), (edit below, edit above) => {
    digits.multiply(
      edit element_in(edit below, ring, a),
      edit element_in(edit above, ring, 0),
      table,
      edit items,
    )
  })
}
