// Fixed-point numbers with 60 bits after the point, which is 7 more than a float has near 1.
const one: i128 = 1 << 60
const fixed_pi: i128 = 0x3243_f6a8_885a_308d

fn fixed(x: F64) -> i128 {
  x.ldexp(60).to_int() else panic("a root's parts are at most 1")
}

// The cosine and sine, by their series.
fn exact_root(angle: i128) -> (i128, i128) {
  var sums = [i128(0); 4], term = one
  for n in 0..40 {
    sums[n % 4] += term
    term = term * angle / one / (n + 1)
  }

  (sums[0] - sums[2], sums[1] - sums[3])
}

// The error bound in digits.stet relies on this.
test "every root that the largest table has is within 3 / 2^53 of the true one" {
  for depth in 0..12 {
    for node in 0..1 << depth {
      // The top node's polynomial is x^m - i. A half takes a square root, and the upper negates it.
      var angle = fixed_pi / 2
      for level in reverse 0..depth { angle = angle / 2 + ((node >> level) & 1) * fixed_pi }

      (cos, sin) = exact_root(angle / 2)
      root = root_of(depth, node)
      rounded = root.cos * root.tan
      across = fixed(root.cos) - cos
      up = fixed(rounded) + fixed(root.cos.mul_add(root.tan, -rounded)) - sin
      expect across * across + up * up <= (3 << 7) * (3 << 7)
    }
  }
}
