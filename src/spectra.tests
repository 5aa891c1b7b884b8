import big
import random

// Fixed-point numbers with 60 bits after the point, which is 7 more than a float has near 1.
const one: i128 = 1 << 60
const fixed_pi: i128 = 0x3243_f6a8_885a_308d

fn fixed(x: F64) -> i128 {
  x.ldexp(60).to_int() else panic("a root's parts are at most 1")
}

// The cosine and sine, by their series.
fn exact_root(angle: i128) -> (i128, i128) {
  var sums = [i128(0); 4], term = one
  for n in 0..40 {
    sums[n % 4] += term
    term = term * angle / one / (n + 1)
  }

  (sums[0] - sums[2], sums[1] - sums[3])
}

// The error bound in digits.stet relies on this.
test "every root that the largest table has is within 3 / 2^53 of the true one" {
  for depth in 0..12 {
    for node in 0..1 << depth {
      // The top node's polynomial is x^m - i. A half takes a square root, and the upper negates it.
      var angle = fixed_pi / 2
      for level in reverse 0..depth { angle = angle / 2 + ((node >> level) & 1) * fixed_pi }

      (cos, sin) = exact_root(angle / 2)
      root = root_of(depth, node)
      rounded = root.cos * root.tan
      across = fixed(root.cos) - cos
      up = fixed(rounded) + fixed(root.cos.mul_add(root.tan, -rounded)) - sin
      expect across * across + up * up <= (root_error << 7) * (root_error << 7)
    }
  }
}

// A complex number with no rounding, times a power of two.
data Exact { re: big.Integer, im: big.Integer }

// Enough that every float here is a whole number.
const places = 200

fn exact(re: F64, im: F64) -> Exact {
  Exact {
    re: big.Integer.from_float(re.ldexp(places)) else panic("it's finite"),
    im: big.Integer.from_float(im.ldexp(places)) else panic("it's finite"),
  }
}

fn Points.lane(self, k: Int) -> Exact { exact(@re[k], @im[k]) }

fn Exact.plus(self, other: Exact) -> Exact {
  Exact { re: @re.add(other.re), im: @im.add(other.im) }
}

fn Exact.minus(self, other: Exact) -> Exact {
  Exact { re: @re.sub(other.re), im: @im.sub(other.im) }
}

fn Exact.times(self, other: Exact) -> Exact {
  Exact {
    re: @re.mul(other.re).sub(@im.mul(other.im)).shr(places),
    im: @re.mul(other.im).add(@im.mul(other.re)).shr(places),
  }
}

// The square of its length.
fn Exact.norm(self) -> big.Integer { @re.mul(@re).add(@im.mul(@im)) }

// Takes the squares of an error and of what it's relative to.
fn is_within(error: big.Integer, size: big.Integer, limit: Int) -> Bool {
  error.shl(2 * 53).compare(size.mul_int(limit * limit)) <= 0
}

// Rounding is at its worst just above a power of two, so half of the parts are there.
fn any_points(edit rng: random.Rng) -> Points {
  var z = zeros
  for k in 0..16 {
    fraction = rng.float() * if rng.below(2) == 0 { 1.0 } else { 0.01 }
    part = (1.0 + fraction).ldexp(rng.below(3) * rng.below(20)) * F64(2 * rng.below(2) - 1)
    if k < 8 { z.re[k] = part } else { z.im[k - 8] = part }
  }

  z
}

type Depth = Int where 0 <= it < 12

test "a split and a join round by no more than the bound allows" (
  depth: Depth,
  is_odd: Bool,
  seed: u32,
) {
  var rng = random.new(seed)
  root = root_of(depth, rng.below(1 << depth))
  turn = if is_odd { 1.0 } else { 0.0 }
  w = exact(root.cos, 0.0).times(exact(1.0, root.tan)).times(exact(1.0 - turn, turn))
  for _ in 0..8 {
    (a, b) = (any_points(edit rng), any_points(edit rng))
    (low, high) = split(a, b, spread(root), is_odd)
    (sum, difference) = join(a, b, spread(root), is_odd)
    for k in 0..8 {
      (x, y) = (a.lane(k), b.lane(k))
      (more, less) = (x.plus(w.times(y)), x.minus(w.times(y)))
      error = low.lane(k).minus(more).norm().add(high.lane(k).minus(less).norm())
      expect is_within(error, more.norm().add(less.norm()), split_error)

      turned = x.minus(y).times(Exact { re: w.re, im: w.im.neg() })
      expect is_within(sum.lane(k).minus(x.plus(y)).norm(), x.plus(y).norm(), join_error)
      expect is_within(difference.lane(k).minus(turned).norm(), turned.norm(), join_error)
    }
  }
}

test "products round by no more than the bound allows" (seed: u32) {
  var rng = random.new(seed)
  for _ in 0..8 {
    (a, b, c) = (any_points(edit rng), any_points(edit rng), any_points(edit rng))
    for k in 0..8 {
      whole = a.lane(k).times(b.lane(k))
      expect is_within(product(a, b).lane(k).minus(whole).norm(), whole.norm(), product_error)

      // This takes the place of a product and a split, so it may have the error of both.
      error = plus_product(c, a, b).lane(k).minus(whole.plus(c.lane(k))).norm()
      expect is_within(error, whole.norm().add(c.lane(k).norm()), product_error + split_error)
    }
  }
}
