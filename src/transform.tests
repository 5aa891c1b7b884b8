import big
import ./samples { Kind, element, reduced, residue }

type Levels = Int where 0 <= it <= 4
type Doublings = Int where 0 <= it <= 2

const size = 2 * word
const element_size = size + word

fn strip_of(kind: Kind, count: Size, seed: Int) -> List<u8> {
  List.filled_by(count, i => element(kind, size, 0, seed + i)).flatten()
}

fn residues(strip: [u8]) -> List<big.Integer> { strip.chunks(element_size).map(x => residue(x)) }

// The polynomial's value at 2^exponent.
fn evaluate(coefficients: [big.Integer], exponent: Int) -> big.Integer {
  var total = big.Integer.from_int(0)
  for c in reverse coefficients { total = reduced(total.shl(exponent).add(c), size) }
  total
}

test "a column becomes its polynomial's values at distinct roots" (
  levels: Levels,
  kind: Kind,
  is_cyclic: Bool,
  seed: u32,
) {
  root = if is_cyclic { Node.cyclic(element_size) } else { Node.negacyclic(element_size) }
  count = 1 << levels
  var strip = strip_of(kind, count, seed), scratch = List.filled(element_size, u8(0))
  coefficients = residues(strip)
  columns(:forward, edit strip, root, levels, edit scratch)

  exponents = List.filled_by(count, i => root.descendant(levels, i).twist)
  expect Set.of(exponents).size == count
  expect exponents.all(e => e * count % (16 * size) == root.twist)
  expect residues(strip) == exponents.map(e => evaluate(coefficients, e))
}

test "a wide strip is transformed a column at a time, and back, by any number of workers" (
  levels: Levels,
  widenings: Doublings,
  doublings: Doublings,
  kind: Kind,
  seed: u32,
) {
  (width, workers) = (1 << widenings, 1 << doublings)
  node = Node.cyclic(element_size).descendant(2, Int(seed) % 4)
  before = strip_of(kind, width << levels, seed)
  var strip = copy before, scratch = List.filled(workers * element_size, u8(0))
  parallel_columns(:forward, edit strip, node, levels, workers, edit scratch)

  for column in 0..width {
    var alone = List
      .filled_by(1 << levels, row => copy before.chunk(row * width + column, element_size))
      .flatten()
    columns(:forward, edit alone, node, levels, edit scratch)
    for row, expected in residues(alone) {
      expect residue(strip.chunk(row * width + column, element_size)) == expected
    }
  }

  parallel_columns(:inverse, edit strip, node, levels, workers, edit scratch)
  expect residues(strip) == residues(before).map(x => reduced(x.shl(levels), size))
}
