import big
import ./samples { Kind, element, reduced, residue, sample }

type Top = Int where -2 <= it <= 2
type Levels = Int where 0 <= it <= 4
type Multiple = Int where 1 <= it <= 5

fn check_product(x: [u8], y: [u8], halvings: Size) {
  var product = copy x, other = copy y, scratch = sample(:noise, scratch_size(x.size), 0)
  multiply(edit product, edit other, halvings, edit scratch)
  size = x.size - word
  expect reduced(residue(product).shl(halvings), size) == reduced(residue(x).mul(residue(y)), size)
}

test "elements multiply exactly" (
  blocks: Multiple,
  kinds: (Kind, Kind),
  tops: (Top, Top),
  halvings: Levels,
  seed: u32,
) {
  size = block * blocks
  check_product(
    element(kinds.0, size, tops.0, seed),
    element(kinds.1, size, tops.1, Int(seed) + 1),
    halvings,
  )
}

test "-1 multiplies on either side, and by itself" {
  minus_one = element(:zeros, block, 1, 0)
  other = each(element(:noise, block, 0, 0), copy minus_one)
  check_product(minus_one, other, each(0, 3))
  check_product(other, minus_one, each(0, 3))
}

test "a product by pieces is the whole product" (
  levels: Levels,
  piece_words: Multiple,
  kinds: (Kind, Kind),
  seed: u32,
) {
  size = (word * piece_words) << levels
  pieces = Pieces(size, levels)
  var x = element(kinds.0, size, 0, seed)
  y = element(kinds.1, size, 0, Int(seed) + 1)
  expected = reduced(residue(x).mul(residue(y)), size)
  var scratch = sample(:noise, 2 * pieces.strip_size() + scratch_size(pieces.element_size), 0)
  multiply_by_pieces(edit x, y, pieces, edit scratch)
  expect residue(x) == expected
}

// Two bits whose product wraps to the start of a piece give a coefficient of exactly -1.
test "powers of two multiply by pieces" {
  size = 4 * word
  var x = element(:zeros, size, 0, 0), y = copy x
  x[each(0, 8, 16, 24, 31)] = 1
  y[each(0, 8, 16, 24, 31)] = 1
  expected = reduced(residue(x).mul(residue(y)), size)
  var scratch = List.filled(1000, u8(0))
  multiply_by_pieces(edit x, y, Pieces(size, 2), edit scratch)
  expect residue(x) == expected
}

// The last size has so few factors of two that its pieces are cut up again.
test "elements around the size where they're cut up" {
  size = each(
    cutting_size - block,
    cutting_size,
    ring_size(cutting_size + 1, 0),
    2 * cutting_size + block,
  )
  kind = each(Kind.noise, :ones, :runs)
  check_product(element(kind, size, 0, 1), element(kind, size, 0, 2), 1)
}

test "a convolution is the product of polynomials" (levels: Levels, kind: Kind, seed: u32) {
  (count, element_size, workers) = (1 << levels, block + word, each(1, 4))
  var a = List.filled_by(count, i => element(kind, block, 0, seed + i)).flatten()
  var b = List.filled_by(count, i => element(:noise, block, 0, seed - i)).flatten()

  var expected = List.filled(count, big.Integer.from_int(0))
  for i in 0..count {
    for j in 0..count {
      term = residue(a.chunk(i, element_size)).mul(residue(b.chunk(j, element_size)))
      expected[(i + j) % count] = reduced(expected[(i + j) % count].add(term), block)
    }
  }

  var scratch = List.filled(workers * scratch_size(element_size), u8(0))
  parallel_convolve(edit a, edit b, Node.cyclic(element_size), levels, workers, edit scratch)
  expect a.chunks(element_size).map(x => residue(x)) == expected
}
