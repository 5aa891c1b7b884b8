import ./samples { Kind, placed, sample, value }

type Count = Int where 0 <= it <= 13

test "sums and differences are exact" (count: Count, first: Kind, second: Kind, seed: u32) {
  size = word * count
  (x, y) = (sample(first, size, seed), sample(second, size, Int(seed) + 1))

  var sum = copy x, difference = copy x, reversed = copy y
  carry = add(edit sum, y)
  borrow = subtract(edit difference, y)
  expect value(sum).add(placed(carry, size)) == value(x).add(value(y))
  expect value(difference).sub(placed(borrow, size)) == value(x).sub(value(y))
  expect subtract_from(edit reversed, x) == borrow and reversed == difference

  var more = copy x, less = sample(:noise, size, seed)
  add_and_subtract(edit more, y, edit less)
  expect more == sum and less == difference
}

test "a small amount carries or borrows" (count: Count, kind: Kind, seed: u32, amount: Int) {
  size = word * count
  x = sample(kind, size, seed)
  var sum = copy x
  carry = add_small(edit sum, amount)
  expect value(sum).add(placed(carry, size)) == value(x).add_int(amount)
}

test "a shorter number's carry runs to the top" {
  var x = sample(:ones, 9 * word, 0)
  expect add_shorter(edit x, u64(1).le_bytes()) == 1
  expect x == sample(:zeros, 9 * word, 0)
}
