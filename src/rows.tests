import big
import ./samples { reduced, slot_of, stands_for }

// A twist that's an odd multiple of half the length needs the square root of 2.
test "rows multiply as polynomials, and square" {
  set_time_limit(120s)
  (size, length) = each((8192, 1), (8192, 2), (8192, 8), (16384, 4), (32768, 4))
  (ring, is_square) = (Ring { size }, each(false, true))
  twist = each(0, 12345 * length / 2)
  a = Line { ring, first: 1, step: 2 }
  b = if is_square { a } else { Line { ring, first: 2 * length, step: 1 } }
  var strip = List.filled_by(3 * length, k => slot_of(:noise, ring.size, 1000 * k, k)).flatten()
  before = strip.chunks(ring.slot_size()).map(slot => stands_for(slot))

  var expected = List.filled(length, big.Integer.from_int(0))
  for i in 0..length {
    for j in 0..length {
      term = before[a.at(i)].mul(before[b.at(j)]).shl((i + j) / length * twist)
      expected[(i + j) % length] = expected[(i + j) % length].add(term)
    }
  }

  var scratch = Scratch(ring, is_square)
  expect scratch.size() == scratch_size(ring, is_square)
  row = Row { line: a, length, twist }
  for k in 0..length {
    row.weight(edit strip, k, edit scratch.spare)
    if not is_square {
      Row { ..row, line: b }.weight(edit strip, k, edit scratch.spare)
    }
  }

  row.multiply(edit strip, b, Table(digits.items_for(ring.size)), edit scratch)
  for k in 0..length {
    expect stands_for(strip.chunk(a.at(k), ring.slot_size())) == reduced(expected[k], ring.size)
    expect stands_for(strip.chunk(2 * k, ring.slot_size())) == before[2 * k]
  }
}
