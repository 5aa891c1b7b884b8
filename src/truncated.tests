import big
import ./samples { Kind, element, reduced, sample, slot_of, stands_for }
import ./transform { Node }

const ring = Ring { size: 128 }

type Count = Int where 1 <= it <= 64

// The polynomial's value at 2^exponent.
fn evaluate(coefficients: [big.Integer], exponent: Int) -> big.Integer {
  var total = big.Integer.from_int(0)
  for c in reverse coefficients { total = reduced(total.shl(exponent).add(c), ring.size) }
  total
}

// The line is every other slot of a strip that has no more of them than it may use.
fn check(known: Int, count: Int, node: Node, kind: Kind, seed: Int) {
  line = Line { ring, first: 1, step: 2 }
  var strip = sample(:noise, 2 * slots_for(count) * ring.slot_size(), 0)
  var spare = element(:noise, ring.size, 0, 0), coefficients = List<big.Integer>()
  for k in 0..known {
    slot = slot_of(kind, ring.size, 0, seed + k)
    strip.chunk(line.at(k), slot.size).copy_from(slot)
    coefficients.push(stands_for(slot))
  }

  line.forward(edit strip, node.twist, known, count, edit spare)
  for k in 0..count {
    root = node.descendant(span_of(count).trailing_zeros(), k).twist
    expect stands_for(strip.chunk(line.at(k), ring.slot_size())) == evaluate(coefficients, root)
  }

  line.inverse(edit strip, node.twist, count, edit spare)
  coefficients.grow_to(count, big.Integer.from_int(0))
  for k, expected in coefficients {
    expect stands_for(strip.chunk(line.at(k), ring.slot_size())) == expected
  }
}

test "coefficients become values at transform.stet's roots, and come back" (
  counts: (Count, Count),
  part: u8,
  kind: Kind,
  seed: u32,
) {
  node = Node.cyclic(ring.element_size()).descendant(3, part % 8)
  check(min(counts.0, counts.1), max(counts.0, counts.1), node, kind, seed)
}

test "every count of values up to 40" {
  count = each(1..=40)
  check(each(1, count / 2 + 1, count), count, Node.cyclic(ring.element_size()), :noise, 1)
}

test slots_for {
  1   => 1
  3   => 3
  7   => 8
  362 => 384
  512 => 512
  514 => 514
}
