// The Fourier transform over the ring in fermat.stet, on a strip of elements in memory.
//
// A strip of m elements is a polynomial modulo x^m - 2^twist. One level splits it into its
// remainders modulo x^(m/2) - 2^(twist/2) and x^(m/2) + 2^(twist/2), which take its two halves.
// All of a split's butterflies shift by the same amount, wherever they stand. So any set of columns
// can be transformed without the others, and no twiddle factors are needed between passes.
import parallel
import ./fermat
import ./words { word }

// A place in the tree of splits.
pub data Node { element_size: Size, twist: Int } where element_size > word

// The root for products modulo x^m - 1. Its ring needs m to divide 2n.
pub fn Node.cyclic(element_size: Size) -> Node { Node { element_size, twist: 0 } }

// The root for products modulo x^m + 1. Its ring needs m to divide n.
pub fn Node.negacyclic(element_size: Size) -> Node {
  Node { element_size, twist: 8 * (element_size - word) }
}

// The node of the lower half, which is 0, or the upper, which is 1.
pub fn Node.child(self, half: Int) -> Node {
  require @twist % 2 == 0

  Node { ..self, twist: @twist / 2 + half * 8 * (@element_size - word) }
}

// The node of one of the 2^depth equal parts, counted from the lowest.
pub fn Node.descendant(self, depth: Size, part: Int) -> Node {
  spec order = 16 * (@element_size - word)

  // Below a cyclic root, 2^twist is a root of unity of order 2^depth. An even part's is in the
  // first half turn.
  claim if @twist == 0 and depth <= 32 and order % (1 << depth) == 0 {
    0 <= result.twist < order
      and result.twist % (order >> depth) == 0
      and (part & 1 == 1 or 2 * result.twist < order)
  }

  var node = self
  for level in reverse 0..depth {
    invariant if @twist == 0 and depth <= 32 and order % (1 << depth) == 0 {
      0 <= node.twist < order
        and node.twist % (order >> (depth - level)) == 0
        and ((part >> level) & 1 == 1 or 2 * node.twist < order)
    }

    prove if @twist == 0 and depth <= 32 and order % (1 << depth) == 0 {
      (node.twist / 2 + ((part >> level) & 1) * (order / 2)) % (order >> (depth - level)) == 0
    } by {
      child_is_a_root(order, depth, depth - level - 1, node.twist)
    }

    node = node.child((part >> level) & 1)
  }

  node
}

proof fn child_is_a_root(order: Int, depth: Int, done: Int, twist: Int) {
  spec step = order >> (done + 1)

  require 0 <= done < depth <= 32,
    0 < order <= 1 << 60,
    order % (1 << depth) == 0,
    twist >= 0,
    twist % (order >> done) == 0

  claim step > 0 and twist / 2 % step == 0 and (twist / 2 + order / 2) % step == 0

  shift_of_sum(depth - done - 1, done + 1)
  share = order / (1 << depth) * (1 << (depth - done - 1))
  prove order == share * (1 << (done + 1))
  prove step == share and order >> done == 2 * share and order / 2 == share * (1 << done) by {
    cases done
  }
}

// The number of threads that share a strip. Each gets an equal part of the scratch space, which
// has to hold at least one element.
pub type Workers = Int where 1 <= it <= 256 and it.is_power_of_two()

pub type Direction = forward | inverse

// Runs one level's butterflies, between the strip's halves.
pub fn level(direction: Direction, edit strip: [u8], node: Node, edit scratch: [u8]) {
  half = strip.size / 2
  butterflies(direction, edit strip[..half], edit strip[half..], node, edit scratch)
}

pub fn parallel_level(
  direction: Direction,
  edit strip: [u8],
  node: Node,
  workers: Workers,
  edit scratch: [u8],
) {
  half = strip.size / 2
  threads = min(workers, half / node.element_size)
  (share, room) = (half / threads, scratch.size / threads)
  strip.edit_split(half, (edit low, edit high) => {
    parallel.each_index(threads, k => {
      edit own = scratch.chunk(k, room)
      butterflies(direction, edit low.chunk(k, share), edit high.chunk(k, share), node, edit own)
    })
  })
}

fn butterflies(
  direction: Direction,
  edit low: [u8],
  edit high: [u8],
  node: Node,
  edit scratch: [u8],
) {
  claim never allocates

  (size, exponent) = (node.element_size, node.twist / 2)
  edit spare = scratch[..size]
  for i in 0..low.size / size {
    edit x = low.chunk(i, size)
    edit y = high.chunk(i, size)
    match direction {
      :forward => fermat.butterfly(edit x, edit y, exponent, edit spare)
      :inverse => fermat.inverse_butterfly(edit x, edit y, exponent, edit spare)
    }
  }
}

// Transforms each column of a strip that has 2^levels rows, stored one row after another. The
// inverse leaves every element multiplied by 2^levels.
//
// It goes depth first, so that the lower levels run in the processor's cache.
fn columns(direction: Direction, edit strip: [u8], node: Node, levels: Size, edit scratch: [u8]) {
  claim never allocates

  if levels == 0 { return }
  if direction is :forward { level(direction, edit strip, node, edit scratch) }
  for k in 0..2 {
    columns(direction, edit strip.chunk(k, strip.size / 2), node.child(k), levels - 1, edit scratch)
  }

  if direction is :inverse { level(direction, edit strip, node, edit scratch) }
}

// Does what `columns` does. The workers share each level until they have a part each.
pub fn parallel_columns(
  direction: Direction,
  edit strip: [u8],
  node: Node,
  levels: Size,
  workers: Workers,
  edit scratch: [u8],
) {
  if workers == 1 or levels == 0 {
    return columns(direction, edit strip, node, levels, edit scratch)
  }

  if direction is :forward {
    parallel_level(direction, edit strip, node, workers, edit scratch)
  }

  (share, room) = (strip.size / 2, scratch.size / 2)
  parallel.each_index(2, k => {
    edit half = strip.chunk(k, share)
    edit own = scratch.chunk(k, room)
    parallel_columns(direction, edit half, node.child(k), levels - 1, workers / 2, edit own)
  })

  if direction is :inverse {
    parallel_level(direction, edit strip, node, workers, edit scratch)
  }
}
