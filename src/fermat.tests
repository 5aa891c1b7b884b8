import ./samples { Kind, element, reduced, residue, sample, value }

type Count = Int where 1 <= it <= 12

test "normalizing keeps the value, and leaves it reduced" (count: Count, top: i32, seed: u32) {
  x = element(each(Kind.all), word * count, top, seed)
  var normal = copy x
  normalize(edit normal)
  expect value(normal) == residue(x)
}

test "the bodies and tops next to 0 and -1 are normalized" {
  var x = element(each(Kind.zeros, :ones), 2 * word, each(-3..4), 0)
  _ = words.add_small(edit x[..2 * word], each(0..3))
  expected = residue(x)
  normalize(edit x)
  expect value(x) == expected
}

// A damaged scratch file can hold any top. That has to reach the remainder check, and not panic.
test "the most extreme tops are normalized" {
  var x = element(each(Kind.zeros, :ones), 2 * word, each(Int.min_value(), Int.max_value()), 0)
  expected = residue(x)
  normalize(edit x)
  expect value(x) == expected
}

test "a shift multiplies by a power of two, for every exponent" (kind: Kind, top: i32, seed: u32) {
  size = 3 * word
  x = element(kind, size, top, seed)
  var out = element(:noise, size, 7, 0)
  for exponent in 0..16 * size {
    shift(edit out, x, exponent)
    expect residue(out) == reduced(residue(x).shl(exponent), size)
  }
}

test "a long element is shifted by vectors" (count: Count, kind: Kind, exponent: u16, seed: u32) {
  size = 4 * word * count
  x = element(kind, size, -1, seed)
  var out = element(:noise, size, 7, 0)
  shift(edit out, x, exponent % (16 * size))
  expect residue(out) == reduced(residue(x).shl(exponent), size)
}

test "a number is added at any word" (
  counts: (Count, Count),
  kinds: (Kind, Kind),
  place: u8,
  seed: u32,
) {
  size = 3 * word * max(counts.0, counts.1)
  number = sample(kinds.0, 3 * word * counts.0, seed)
  var x = element(kinds.1, size, 1, Int(seed) + 1)
  expected = reduced(residue(x).add(value(number).shl(64 * Int(place))), size)
  add_placed(edit x, number, 64 * Int(place) % (16 * size))
  expect residue(x) == expected
}

test "a butterfly is exact, and its inverse doubles" (count: Count, kind: Kind, seed: u32) {
  size = word * count
  exponent = Int(seed) % (8 * size)
  var x = element(kind, size, 1, seed), y = element(each(Kind.all), size, -2, Int(seed) + 1)
  var spare = element(:noise, size, 7, 0)
  (a, b) = (residue(x), residue(y))

  butterfly(edit x, edit y, exponent, edit spare)
  expect residue(x) == reduced(a.add(b.shl(exponent)), size)
  expect residue(y) == reduced(a.sub(b.shl(exponent)), size)

  inverse_butterfly(edit x, edit y, exponent, edit spare)
  expect residue(x) == reduced(a.shl(1), size) and residue(y) == reduced(b.shl(1), size)
}
