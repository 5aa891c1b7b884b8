import ./samples { Kind, sample }

type Count = Int where 0 <= it <= 40

test "vectors give the sums and differences that words do" (
  count: Count,
  kinds: (Kind, Kind),
  seed: u32,
) {
  size = word * count
  (x, y) = (sample(kinds.0, size, seed), sample(kinds.1, size, Int(seed) + 1))
  var plain_sum = copy x, plain_difference = copy x
  carry = words.add(edit plain_sum, y)
  borrow = words.subtract(edit plain_difference, y)

  var sum = copy x
  expect add(edit sum, y) == carry and sum == plain_sum

  var rest = copy x
  expect subtract(edit rest, y) == borrow and rest == plain_difference

  var more = copy x, less = sample(:noise, size, seed)
  add_and_subtract(edit more, y, edit less)
  expect more == plain_sum and less == plain_difference
}

test "a carry or a borrow runs through every lane" {
  size = word * each(8, 16, 19)
  var one = sample(:zeros, size, 0), sum = sample(:ones, size, 0)
  one[0] = 1
  expect add(edit sum, one) == 1 and sum == sample(:zeros, size, 0)

  var less = copy sum
  add_and_subtract(edit sum, one, edit less)
  expect sum == one and less == sample(:ones, size, 0)
}
