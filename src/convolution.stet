// Products of polynomials over the ring in fermat.stet, and of the ring's own elements. Each is
// built on the other, which is the recursion in Schönhage and Strassen's method.
import parallel
import ./fermat
import ./karatsuba
import ./numbers
import ./transform { Node, Workers }
import ./words { block, word }

// From this size of body, in bytes, cutting it up is faster than Karatsuba's method. It was
// measured.
const cutting_size = 320 * word

// A body of this size is fastest when it's cut into 2^result pieces.
fn best_levels(size: Size) -> Size { (size.bit_width() - 2) / 2 }

// The size of the smallest body, of at least `least` bytes, that's quick to multiply and whose
// number of bits is a multiple of 2^order.
pub fn ring_size(least: Size, order: Size) -> Size {
  for_pieces = if least >= cutting_size { word << best_levels(least) } else { block }
  least.round_up(max(for_pieces, (1 << order) / 8))
}

// How an element is cut up to be multiplied: into 2^levels pieces, each in a smaller ring.
data Pieces { levels: Size, size: Size, element_size: Size }

fn Pieces.new(body_size: Size, levels: Size) -> Pieces {
  require levels <= 32, body_size % (word << levels) == 0

  // A coefficient is a signed sum of 2^levels products of pieces, so one more word is enough.
  size = body_size >> levels
  Pieces { levels, size, element_size: ring_size(2 * size + word, levels) + word }
}

fn Pieces.strip_size(self) -> Size { @element_size << @levels }

// Returns none for a body that's multiplied whole.
fn pieces_for(body_size: Size) -> Pieces? {
  if body_size < cutting_size { return none }
  Pieces(body_size, min(best_levels(body_size), (body_size / word).trailing_zeros()))
}

// The bytes of scratch space that each worker needs, for elements of this size.
pub fn scratch_size(element_size: Size) -> Size {
  var total = 0, body_size = element_size - word
  while pieces_for(body_size) is some(pieces) {
    total += 2 * pieces.strip_size()
    body_size = pieces.element_size - word
  }

  total + 2 * body_size + karatsuba.scratch_size(body_size)
}

// Sets the polynomial `a` to `a * b`, modulo the node's polynomial, and overwrites `b`. The result
// is multiplied by its number of elements, and divided by 2^halvings.
pub fn convolve(edit a: [u8], edit b: [u8], node: Node, halvings: Size, edit scratch: [u8]) {
  require a.size == b.size
  claim never allocates

  if a.size == node.element_size { return multiply(edit a, edit b, halvings, edit scratch) }
  transform.level(:forward, edit a, node, edit scratch)
  transform.level(:forward, edit b, node, edit scratch)
  share = a.size / 2
  for k in 0..2 {
    convolve(edit a.chunk(k, share), edit b.chunk(k, share), node.child(k), halvings, edit scratch)
  }

  transform.level(:inverse, edit a, node, edit scratch)
}

// Does what `convolve` does. The workers share each level until they have a part each.
pub fn parallel_convolve(
  edit a: [u8],
  edit b: [u8],
  node: Node,
  halvings: Size,
  workers: Workers,
  edit scratch: [u8],
) {
  if workers == 1 or a.size == node.element_size {
    return convolve(edit a, edit b, node, halvings, edit scratch)
  }

  transform.parallel_level(:forward, edit a, node, workers, edit scratch)
  transform.parallel_level(:forward, edit b, node, workers, edit scratch)
  (share, room) = (a.size / 2, scratch.size / 2)
  parallel.each_index(2, k => {
    edit x = a.chunk(k, share)
    edit y = b.chunk(k, share)
    edit own = scratch.chunk(k, room)
    parallel_convolve(edit x, edit y, node.child(k), halvings, workers / 2, edit own)
  })

  transform.parallel_level(:inverse, edit a, node, workers, edit scratch)
}

// Sets the element `x` to `x * y / 2^halvings`, and overwrites `y`.
fn multiply(edit x: [u8], edit y: [u8], halvings: Size, edit scratch: [u8]) {
  fermat.normalize(edit x)
  fermat.normalize(edit y)

  // The one value that doesn't fit in a body is -1, and multiplying by that is a shift by n.
  size = x.size - word
  negates = fermat.top(x) == 1 or fermat.top(y) == 1
  if fermat.top(y) == 1 {
    y.copy_from(x)
  } else if not negates {
    match pieces_for(size) {
      some(pieces) => multiply_by_pieces(edit y, x, pieces, edit scratch)
      none => multiply_whole(edit y, x, edit scratch)
    }
  }

  bits = 8 * size
  fermat.shift(edit x, y, ((if negates { bits } else { 0 }) - halvings).floor_mod(2 * bits))
}

// Sets `x` to `x * y`, for elements whose tops are 0.
fn multiply_whole(edit x: [u8], y: [u8], edit scratch: [u8]) {
  claim if fermat.is_element(x)
      and y.size == x.size
      and fermat.top_of(old x) == 0
      and fermat.top_of(y) == 0 {
    fermat.stands_for(x, fermat.held_in(old x) * fermat.held_in(y))
  }

  size = x.size - word
  karatsuba.multiply(edit scratch[..2 * size], x[..size], y[..size], edit scratch[2 * size..])
  x[..size].copy_from(scratch[..size])
  borrow = words.subtract(edit x[..size], scratch[size..2 * size])
  fermat.set_top(edit x, -borrow)
  proof if fermat.is_element(x)
      and y.size == x.size
      and fermat.top_of(old x) == 0
      and fermat.top_of(y) == 0 {
    numbers.extend(scratch, size, 2 * size)
    numbers.differ_by(
      fermat.held_in(x),
      fermat.held_in(old x) * fermat.held_in(y),
      -little_endian(scratch[size..2 * size]),
      pow256(size) + 1,
    )
  }
}

// Sets `x` to `x * y`, for elements whose tops are 0. Their pieces wrap around with a change of
// sign, so this is a product of polynomials modulo x^m + 1, which needs no padding.
fn multiply_by_pieces(edit x: [u8], y: [u8], pieces: Pieces, edit scratch: [u8]) {
  strip = pieces.strip_size()
  cut(edit scratch[..strip], x, pieces)
  cut(edit scratch[strip..2 * strip], y, pieces)
  convolve(
    edit scratch[..strip],
    edit scratch[strip..2 * strip],
    Node.negacyclic(pieces.element_size),
    pieces.levels,
    edit scratch[2 * strip..],
  )
  join(edit x, edit scratch[..strip], pieces)
}

fn cut(edit strip: [u8], x: [u8], pieces: Pieces) {
  for i in 0..1 << pieces.levels {
    edit element = strip.chunk(i, pieces.element_size)
    element[..pieces.size].copy_from(x.chunk(i, pieces.size))
    element[pieces.size..].fill(0)
  }
}

// Sets `x` to the sum of a strip's coefficients, each a piece further up than the one before.
fn join(edit x: [u8], edit strip: [u8], pieces: Pieces) {
  (count, size) = (1 << pieces.levels, pieces.size)
  for i in 0..count { to_signed(edit strip.chunk(i, pieces.element_size)) }

  // A coefficient is two pieces and a signed word. The last one's upper part wraps to the bottom.
  var carry = 0
  for i in 0..count {
    below = strip.chunk((i + count - 1) % count, pieces.element_size)
    (upper, highest) = (below[size..2 * size], Int.wrap(below.load_le64(2 * size)))
    edit piece = x.chunk(i, size)
    piece.copy_from(strip.chunk(i, pieces.element_size)[..size])
    carry = words.add_small(edit piece, carry)
    carry += if i == 0 {
      -words.subtract(edit piece, upper) - highest
    } else {
      words.add(edit piece, upper) + highest
    }
  }

  fermat.set_top(edit x, carry)
}

// Leaves an element's body in two's complement, taking the upper half of the ring as negative.
fn to_signed(edit element: [u8]) {
  fermat.normalize(edit element)
  size = element.size - word
  if fermat.top(element) == 1 or element[size - 1] >= 0x80 {
    _ = words.add_small(edit element[..size], -1)
  }
}
