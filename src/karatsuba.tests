import ./samples { Kind, sample, value }

type Blocks = Int where 1 <= it <= 70

fn check(x: [u8], y: [u8]) {
  // Whatever the buffers held before mustn't matter.
  var product = sample(:noise, 2 * x.size, 1), scratch = sample(:noise, scratch_size(x.size), 2)
  multiply(edit product, x, y, edit scratch)
  expect value(product) == value(x).mul(value(y))
}

test "products are exact" (blocks: Blocks, first: Kind, second: Kind, seed: u32) {
  check(sample(first, block * blocks, seed), sample(second, block * blocks, Int(seed) + 1))
}

test "every bit set, at each size" {
  ones = sample(:ones, block * each(1..40), 0)
  check(ones, ones)
}
