import big
import ./samples { Kind, element, reduced, residue, slot_of, stands_for }

const ring = Ring { size: 2 * vector }

fn strip_of(kinds: [Kind], twists: [u16], seed: Int) -> List<u8> {
  List.filled_by(kinds.size, k => slot_of(kinds[k], ring.size, twists[k], seed + k)).flatten()
}

fn values(strip: [u8]) -> List<big.Integer> {
  strip.chunks(ring.slot_size()).map(x => stands_for(x))
}

fn all_reduced(numbers: [big.Integer]) -> List<big.Integer> {
  numbers.map(x => reduced(x, ring.size))
}

test "two slots add and mix, whatever their twists" (
  kinds: [Kind; 2],
  twists: [u16; 2],
  exponent: u16,
  seed: u32,
) {
  var strip = strip_of(kinds, twists, seed), spare = element(:noise, ring.size, 0, 0)
  [a, b] = values(strip) else panic("there are two")
  ring.butterfly(edit strip, 0, 1, edit spare)
  expect values(strip) == all_reduced([a.add(b), a.sub(b)])

  ring.add(edit strip, 1, 0, exponent, edit spare)
  expect values(strip) == all_reduced([a.add(b), a.sub(b).add(a.add(b).shl(exponent))])
}

test "a slot is added at any word, from either side" (kinds: [Kind; 2], place: u8, seed: u32) {
  var strip = strip_of(kinds, [192, 64], seed), spare = element(:noise, ring.size, 0, 0)
  to = each(0, 1)
  before = values(strip)
  ring.add(edit strip, to, 1 - to, 64 * Int(place), edit spare)
  expect values(strip)[to]
    == reduced(before[to].add(before[1 - to].shl(64 * Int(place))), ring.size)
  expect values(strip)[1 - to] == before[1 - to]
}

test "aligning keeps the value, for every twist and the most extreme tops" (kind: Kind, seed: u32) {
  top = each(0, -1, 1, Int.min_value(), Int.max_value())
  for twist in 0..8 * vector {
    var strip = strip_of([kind], [u16(twist)], seed)
    fermat.set_top(edit element_in(edit strip, ring, 0), top)
    before = stands_for(strip)
    ring.align(edit strip, 0)
    expect stands_for(strip) == before and ring.twist(strip, 0) % (8 * vector) == 0
  }
}

test "four slots mix, whatever their twists" (kinds: [Kind; 4], twists: [u16; 4], seed: u32) {
  var strip = strip_of(kinds, twists, seed), spare = element(:noise, ring.size, 0, 0)
  [a, b, c, d] = values(strip) else panic("there are four")
  turned = b.sub(d).shl(ring.bits() / 2)
  ring.double_butterfly(edit strip, [0, 1, 2, 3], false, edit spare)
  expect values(strip) == all_reduced([
    a.add(c).add(b.add(d)),
    a.add(c).sub(b.add(d)),
    a.sub(c).add(turned),
    a.sub(c).sub(turned),
  ])
}

test "the square root of 2, twice over, doubles" (kind: Kind, twist: u16, seed: u32) {
  var strip = strip_of([kind], [twist], seed), spare = element(:noise, ring.size, 0, 0)
  doubled = reduced(stands_for(strip).shl(1), ring.size)
  for _ in 0..2 { ring.times_root_of_two(edit strip, 0, edit spare) }
  ring.get(edit spare, strip, 0, 0)
  expect residue(spare) == doubled
}

test "slots are packed into their bodies and a bit, and come back" (
  kinds: [Kind; 3],
  twists: [u16; 3],
  seed: u32,
) {
  var strip = strip_of(kinds, twists, seed), spare = element(:noise, ring.size, 0, 0)
  before = values(strip)
  var tops = List<u8>()
  for slot in 0..3 { tops.push(ring.pack(edit strip, slot, edit spare)) }
  strip[3 * ring.size..].fill(0xa5)
  for slot in reverse 0..3 { ring.unpack(edit strip, slot, tops[slot]) }
  expect values(strip) == before and tops.all(top => top <= 1)
}

test "-1 is the one value that has a top when it's packed" {
  var strip = strip_of([:zeros], [0], 2), spare = element(:noise, ring.size, 0, 0)
  expect ring.pack(edit strip, 0, edit spare) == 1 and strip[..ring.size].all(byte => byte == 0)
}
