// Multiplies rows of the grid, whose elements are in slots.
import ./digits
import ./slots { Ring, element_in }
import ./spectra { Points, Table }
import ./truncated { Line, parts_of }

// What a worker needs besides its strip: an element, and the polynomials for digits.stet.
pub data Scratch { spare: List<u8>, items: List<Points> }

fn items_in_scratch(ring: Ring, is_square: Bool) -> Size {
  digits.items_for(ring.size) * if is_square { 1 } else { 2 }
}

pub fn scratch_size(ring: Ring, is_square: Bool) -> Int {
  ring.element_size() + spectra.item_size * items_in_scratch(ring, is_square)
}

pub fn Scratch.new(ring: Ring, is_square: Bool) -> Scratch {
  Scratch {
    spare: List.filled(ring.element_size(), 0),
    items: List.filled(items_in_scratch(ring, is_square), spectra.zeros),
  }
}

pub fn Scratch.size(self) -> Int { @spare.size + spectra.item_size * @items.size }

// Multiplies coefficient k by 2^(k * half_bits / 2).
fn weight(edit strip: [u8], line: Line, length: Int, half_bits: Int, edit spare: [u8]) {
  for k in 0..length {
    line.ring.turn(edit strip, line.at(k), (k * half_bits) >> 1)
    if (k * half_bits) & 1 == 1 {
      line.ring.times_root_of_two(edit strip, line.at(k), edit spare)
    }
  }
}

// Sets the row `a` to `a * b` modulo x^length - 2^twist, and overwrites `b`, which is in later
// slots. If they're one line, it squares it.
//
// Weighting the coefficients makes the product a cyclic one. Each element is then really shifted
// only once, since all of a short cyclic transform's roots are whole vectors.
pub fn multiply(
  edit strip: [u8],
  a: Line,
  b: Line,
  length: Int,
  twist: Int,
  table: Table,
  edit scratch: Scratch,
) {
  require length.is_power_of_two(), 2 * twist % length == 0

  half_bits = 2 * twist / length
  weight(edit strip, a, length, half_bits, edit scratch.spare)
  if b != a { weight(edit strip, b, length, half_bits, edit scratch.spare) }
  convolve(edit strip, a, b, length, 0, table, edit scratch)
  weight(edit strip, a, length, -half_bits, edit scratch.spare)
  for k in 0..length { a.ring.turn(edit strip, a.at(k), -length.trailing_zeros()) }
}

// Leaves the product multiplied by `span`. It goes depth first, to stay in the processor's cache.
fn convolve(
  edit strip: [u8],
  a: Line,
  b: Line,
  span: Int,
  twist: Int,
  table: Table,
  edit scratch: Scratch,
) {
  if span == 1 {
    return multiply_slots(edit strip, a.ring, a.first, b.first, table, edit scratch.items)
  }

  a.split(edit strip, twist, span, edit scratch.spare)
  if b != a { b.split(edit strip, twist, span, edit scratch.spare) }
  for part in 0..parts_of(span) {
    (x, below) = a.part(twist, span, part)
    (y, _) = b.part(twist, span, part)
    convolve(edit strip, x, y, span / parts_of(span), below, table, edit scratch)
  }

  a.join(edit strip, twist, span, edit scratch.spare)
}

fn multiply_slots(
  edit strip: [u8],
  ring: Ring,
  a: Int,
  b: Int,
  table: Table,
  edit items: [Points],
) {
  twist = ring.twist(strip, b)
  ring.turn(edit strip, a, twist)
  if a == b {
    return digits.square(edit element_in(edit strip, ring, a), table, edit items)
  }

  strip.edit_split(b * ring.slot_size(), (edit below, edit above) => {
    digits.multiply(
      edit element_in(edit below, ring, a),
      edit element_in(edit above, ring, 0),
      table,
      edit items,
    )
  })
}
