// The Fourier transform in floating point, which digits.stet uses to multiply the ring's elements.
//
// It takes a polynomial with complex coefficients modulo x^m - i, and splits it as transform.stet
// does: x^m - w^2 into x^(m/2) - w and x^(m/2) + w. Below the top split, an odd node's root w is i
// times that of its even neighbor, so only the even ones are stored.
//
// A coefficient's number is 32 * q + 4 * lane + j, and it's kept in that lane of item 4 * q + j.
// That's where it falls when each word of a vector is cut into four digits.
import math { pi }

pub type Lanes = [F64; 8]

// Eight complex numbers.
pub data Points { re: Lanes, im: Lanes }

pub const item_size = 128

pub const zeros = Points { re: [0.0; 8], im: [0.0; 8] }

// A root of unity, as cos * (1 + i * tan). A butterfly then takes six fused operations.
pub data Root { cos: F64, tan: F64 }

// A root for each lane.
data Roots { cos: Lanes, tan: Lanes }

// A block is the 256 coefficients below one node, and goes through its last 7 levels on its own.
pub const block = 32

// The roots for a block's first three levels, its next three, and its last.
data BlockRoots { across: [Root; 4], within: [Roots; 4], last: [Roots; 4] }

// The roots that don't belong to a block are in `upper`, where node p of depth d is item 2^d + p.
pub type Table { top: [Root; 4], upper: List<Root>, blocks: List<BlockRoots> }

// The most relative error that each step adds, in units of 2^-53. A split or a join has its root's
// error as well.
const root_error = 3
const split_error = 2
const join_error = 3
const product_error = 2

// The sum of the errors on one path through two forward transforms and an inverse. The polynomials
// are split down to two coefficients, which are multiplied by products and one more split.
pub spec fn path_error(items: Size) -> Int {
  levels = (8 * items / 2).trailing_zeros()
  splitting = root_error + split_error
  levels * (2 * splitting + root_error + join_error) + product_error + splitting
}

// The bytes in each kind of root.
const root_size = 16
const block_roots_size = (4 + 2 * 4 * 8) * root_size

// The bytes in a table for a polynomial of this many items.
pub fn table_size(items: Size) -> Int {
  4 * root_size + items / block * (root_size + block_roots_size)
}

pub fn Table.size(self) -> Int {
  (@top.size + @upper.size) * root_size + @blocks.size * block_roots_size
}

// The root that splits a node. Its angle is pi * (4r + 1) / 2^(depth + 2), where r is the node's
// number with its bits reversed. It's reduced exactly to an eighth of a turn, for accuracy.
fn root_of(depth: Size, node: Int) -> Root {
  half_turn = 4 << depth
  angle = 4 * Int(u32(node).reverse_bits() >> (31 - depth) >> 1) + 1
  acute = min(angle, half_turn - angle)
  least = pi * F64(min(acute, half_turn / 2 - acute)) / F64(half_turn)
  (near, far) = (least.cos(), least.sin())
  (cos, sin) = if 4 * acute <= half_turn { (near, far) } else { (far, near) }
  signed = if angle == acute { cos } else { -cos }
  Root { cos: signed, tan: sin / signed }
}

// Three levels need the roots of a node, its first child, and its first and third grandchildren.
fn three_levels_of(depth: Size, node: Int) -> [Root; 4] {
  [
    root_of(depth, node),
    root_of(depth + 1, 2 * node),
    root_of(depth + 2, 4 * node),
    root_of(depth + 2, 4 * node + 2),
  ]
}

fn block_roots(depth: Size, node: Int) -> BlockRoots {
  var within = [Roots { cos: [0.0; 8], tan: [0.0; 8] }; 4], last = copy within
  for lane in 0..8 {
    below = 8 * node + lane
    for k, root in three_levels_of(depth + 3, below) {
      (within[k].cos[lane], within[k].tan[lane]) = (root.cos, root.tan)
      leaf = root_of(depth + 6, 8 * below + 2 * k)
      (last[k].cos[lane], last[k].tan[lane]) = (leaf.cos, leaf.tan)
    }
  }

  BlockRoots { across: three_levels_of(depth, node), within, last }
}

pub fn Table.new(items: Size) -> Table {
  require items.is_power_of_two(), items >= 8 * block
  claim result.size() == table_size(items)

  count = items / block
  Table {
    top: three_levels_of(0, 0),
    upper: List.filled_by(count, i => {
      depth = max(i, 1).bit_width() - 1
      root_of(depth, i % (1 << depth))
    }),
    blocks: List.filled_by(count, node => block_roots(count.trailing_zeros(), node)),
  }
}

inline fn spread(root: Root) -> Roots { Roots { cos: [root.cos; 8], tan: [root.tan; 8] } }

inline fn spread_all(roots: [Root; 4]) -> [Roots; 4] {
  [spread(roots[0]), spread(roots[1]), spread(roots[2]), spread(roots[3])]
}

// Returns `a + w * b` and `a - w * b`, where `w` is the root, times i if it `is_odd`.
inline fn split(a: Points, b: Points, root: Roots, is_odd: Bool) -> (Points, Points) {
  var low = zeros, high = zeros
  for k in 0..8 {
    p = (-b.im[k]).mul_add(root.tan[k], b.re[k])
    q = b.re[k].mul_add(root.tan[k], b.im[k])
    (re, im) = if is_odd { (q, p) } else { (p, q) }
    more = re.mul_add(root.cos[k], a.re[k])
    less = (-re).mul_add(root.cos[k], a.re[k])
    (low.re[k], high.re[k]) = if is_odd { (less, more) } else { (more, less) }
    low.im[k] = im.mul_add(root.cos[k], a.im[k])
    high.im[k] = (-im).mul_add(root.cos[k], a.im[k])
  }

  (low, high)
}

// Undoes `split`, but leaves both results doubled.
inline fn join(low: Points, high: Points, root: Roots, is_odd: Bool) -> (Points, Points) {
  var a = zeros, b = zeros
  for k in 0..8 {
    (a.re[k], a.im[k]) = (low.re[k] + high.re[k], low.im[k] + high.im[k])
    p = if is_odd { low.im[k] - high.im[k] } else { low.re[k] - high.re[k] }
    q = if is_odd { high.re[k] - low.re[k] } else { low.im[k] - high.im[k] }
    b.re[k] = q.mul_add(root.tan[k], p) * root.cos[k]
    b.im[k] = (-p).mul_add(root.tan[k], q) * root.cos[k]
  }

  (a, b)
}

inline fn split_three(edit z: [Points; 8], roots: [Roots; 4]) {
  for i in 0..4 { (z[i], z[i + 4]) = split(z[i], z[i + 4], roots[0], false) }
  for half in 0..2 {
    for i in 4 * half..4 * half + 2 {
      (z[i], z[i + 2]) = split(z[i], z[i + 2], roots[1], half == 1)
    }
  }

  for i in 0..4 {
    (z[2 * i], z[2 * i + 1]) = split(z[2 * i], z[2 * i + 1], roots[2 + i / 2], i % 2 == 1)
  }
}

inline fn join_three(edit z: [Points; 8], roots: [Roots; 4]) {
  for i in 0..4 {
    (z[2 * i], z[2 * i + 1]) = join(z[2 * i], z[2 * i + 1], roots[2 + i / 2], i % 2 == 1)
  }

  for half in 0..2 {
    for i in 4 * half..4 * half + 2 { (z[i], z[i + 2]) = join(z[i], z[i + 2], roots[1], half == 1) }
  }

  for i in 0..4 { (z[i], z[i + 4]) = join(z[i], z[i + 4], roots[0], false) }
}

inline fn transposed(rows: [Lanes; 8]) -> [Lanes; 8] {
  var turned = [[0.0; 8]; 8]
  for i in 0..8 {
    for k in 0..8 { turned[i][k] = rows[k][i] }
  }

  turned
}

inline fn transpose(edit z: [Points; 8]) {
  var re = [[0.0; 8]; 8], im = [[0.0; 8]; 8]
  for i in 0..8 { (re[i], im[i]) = (z[i].re, z[i].im) }
  (re, im) = (transposed(re), transposed(im))
  for i in 0..8 { z[i] = Points { re: re[i], im: im[i] } }
}

// Does the top three levels on eight items that are an eighth of the polynomial apart. The caller
// does this as it makes them, which saves a pass.
pub inline fn Table.split_top(self, edit z: [Points; 8]) { split_three(edit z, spread_all(@top)) }

pub simd fn Table.join_top(self, edit items: [Points]) {
  roots = spread_all(@top)
  step = items.size / 8
  for at in 0..step {
    var z = [zeros; 8]
    for i in 0..8 { z[i] = items[at + i * step] }
    join_three(edit z, roots)
    for i in 0..8 { items[at + i * step] = z[i] }
  }
}

simd fn split_level(edit items: [Points], root: Root) {
  half = items.size / 2
  for i in 0..half {
    (items[i], items[i + half]) = split(items[i], items[i + half], spread(root), false)
  }
}

simd fn join_level(edit items: [Points], root: Root) {
  half = items.size / 2
  for i in 0..half {
    (items[i], items[i + half]) = join(items[i], items[i + half], spread(root), false)
  }
}

// Six levels. The second three are among an item's lanes, so it swaps lanes for items between.
simd fn split_block(edit items: [Points], roots: BlockRoots) {
  require items.size == block

  for j in 0..4 {
    var z = [zeros; 8]
    for i in 0..8 { z[i] = items[4 * i + j] }
    split_three(edit z, spread_all(roots.across))
    transpose(edit z)
    split_three(edit z, roots.within)
    for i in 0..8 { items[4 * i + j] = z[i] }
  }
}

simd fn join_block(edit items: [Points], roots: BlockRoots) {
  require items.size == block

  for j in 0..4 {
    var z = [zeros; 8]
    for i in 0..8 { z[i] = items[4 * i + j] }
    join_three(edit z, roots.within)
    transpose(edit z)
    join_three(edit z, spread_all(roots.across))
    for i in 0..8 { items[4 * i + j] = z[i] }
  }
}

inline fn product(a: Points, b: Points) -> Points {
  var c = zeros
  for k in 0..8 {
    c.re[k] = (-a.im[k]).mul_add(b.im[k], a.re[k] * b.re[k])
    c.im[k] = a.im[k].mul_add(b.re[k], a.re[k] * b.im[k])
  }

  c
}

inline fn plus_product(sum: Points, a: Points, b: Points) -> Points {
  var c = zeros
  for k in 0..8 {
    c.re[k] = (-a.im[k]).mul_add(b.im[k], a.re[k].mul_add(b.re[k], sum.re[k]))
    c.im[k] = a.im[k].mul_add(b.re[k], a.re[k].mul_add(b.im[k], sum.im[k]))
  }

  c
}

// Sets the first four of `z` to their product with the other four, modulo x^4 - w^2, and doubles
// it. After one split, it's quicker to multiply directly, modulo x^2 - w and x^2 + w.
inline fn multiply_leaf(edit z: [Points; 8], root: Roots, is_odd: Bool) {
  (a0, a2) = split(z[0], z[2], root, is_odd)
  (a1, a3) = split(z[1], z[3], root, is_odd)
  (b0, b2) = split(z[4], z[6], root, is_odd)
  (b1, b3) = split(z[5], z[7], root, is_odd)
  low = split(product(a0, b0), product(a1, b1), root, is_odd).0
  high = split(product(a2, b2), product(a3, b3), root, is_odd).1
  (z[0], z[2]) = join(low, high, root, is_odd)
  (z[1], z[3]) =
    join(plus_product(product(a0, b1), a1, b0), plus_product(product(a2, b3), a3, b2), root, is_odd)
}

simd fn multiply_leaves(edit a: [Points], b: [Points], roots: BlockRoots) {
  require a.size == block, b.size == block

  for pair in 0..4 {
    var z = [zeros; 8]
    for j in 0..4 { (z[j], z[j + 4]) = (a[8 * pair + j], b[8 * pair + j]) }
    multiply_leaf(edit z, roots.last[pair], false)
    for j in 0..4 { a[8 * pair + j] = z[j] }
    for j in 0..4 {
      (z[j], z[j + 4]) = (a[8 * pair + 4 + j], b[8 * pair + 4 + j])
    }

    multiply_leaf(edit z, roots.last[pair], true)
    for j in 0..4 { a[8 * pair + 4 + j] = z[j] }
  }
}

simd fn square_leaves(edit a: [Points], roots: BlockRoots) {
  require a.size == block

  for pair in 0..4 {
    var z = [zeros; 8]
    for j in 0..8 { z[j] = a[8 * pair + j % 4] }
    multiply_leaf(edit z, roots.last[pair], false)
    for j in 0..4 { a[8 * pair + j] = z[j] }
    for j in 0..8 { z[j] = a[8 * pair + 4 + j % 4] }
    multiply_leaf(edit z, roots.last[pair], true)
    for j in 0..4 { a[8 * pair + 4 + j] = z[j] }
  }
}

// Multiplies what's below a node, which is numbered as in `upper`. An empty `b` stands for `a`.
fn Table.convolve_node(self, edit a: [Points], edit b: [Points], node: Int) {
  if a.size == block {
    roots = @blocks[node - @blocks.size]
    split_block(edit a, roots)
    if b.is_empty() {
      square_leaves(edit a, roots)
    } else {
      split_block(edit b, roots)
      multiply_leaves(edit a, b, roots)
    }

    return join_block(edit a, roots)
  }

  split_level(edit a, @upper[node])
  split_level(edit b, @upper[node])
  for k in 0..2 {
    @convolve_node(edit a.chunk(k, a.size / 2), edit b.chunk(k, b.size / 2), 2 * node + k)
  }

  join_level(edit a, @upper[node])
}

// Takes two polynomials whose top three levels are split, and sets `a` to their product times half
// its number of coefficients. It overwrites `b`, which is empty for a square.
pub fn Table.convolve(self, edit a: [Points], edit b: [Points]) {
  for k in 0..8 {
    @convolve_node(edit a.chunk(k, a.size / 8), edit b.chunk(k, b.size / 8), 8 + k)
  }

  @join_top(edit a)
}
