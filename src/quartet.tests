import ./samples { Kind, element, reduced, residue, sample }

type Doublings = Int where 0 <= it <= 2
type Top = Int where -2 <= it <= 2

fn check(elements: [List<u8>], turns: [Size; 4], is_inverse: Bool) {
  (stride, size) = (elements[0].size, elements[0].size - word)
  quartet = Quartet { size, slots: [2 * stride, 0, 3 * stride, stride], turns }
  var strip = concat([elements[1], elements[3], elements[0], elements[2]])
  var log = sample(:noise, size, 0)
  quartet.butterfly(edit strip, is_inverse, edit log)

  [a, b, c, d] = List.filled_by(4, k => residue(elements[k]).shl(8 * turns[k])) else panic("four")
  turned = b.sub(d).shl(if is_inverse { 12 * size } else { 4 * size })
  expected = [
    a.add(c).add(b.add(d)),
    a.add(c).sub(b.add(d)),
    a.sub(c).add(turned),
    a.sub(c).sub(turned),
  ]
  for k, slot in quartet.slots {
    found = residue(strip[slot..slot + stride]).shl(8 * turns[k])
    expect reduced(found, size) == reduced(expected[k], size)
  }
}

test "four elements are mixed exactly, however they're turned" (
  doublings: Doublings,
  kinds: [Kind; 4],
  tops: [Top; 4],
  steps: [u8; 3],
  seed: u32,
) {
  size = (2 * vector) << doublings
  var turns: [Size; 4] = [0; 4]
  for k, step in steps { turns[k + 1] = vector * Int(step) % (2 * size) }
  elements = List.filled_by(4, k => element(kinds[k], size, tops[k], seed + k))
  check(elements, turns, each(false, true))
}

// Sums of these words wrap by a hair, or just fail to, so that nearly every vector is logged.
test "words whose carries can't be told from their top bits" {
  (size, seed) = (4 * vector, each(0..20))
  elements = List.filled_by(4, k => element(:edges, size, 0, 4 * seed + k))
  check(elements, [0, vector * (seed % 8), size, 3 * vector], each(false, true))
}

// A damaged scratch file can hold any top. That has to reach the remainder check, and not panic.
test "the most extreme tops" {
  top = each(Int.min_value(), Int.max_value())
  check(
    List.filled_by(4, k => element(:noise, 2 * vector, top, k)),
    [0, vector, 0, 3 * vector],
    false,
  )
}
