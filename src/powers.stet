// Lemmas about powers of two. Nothing here is ever run.

pub proof fn multiply(a: Int, b: Int) {
  require a.is_power_of_two(), b.is_power_of_two(), a <= 1 << 30, b <= 1 << 30
  claim a * b <= 1 << 60 and (a * b).is_power_of_two()

  (m, n) = (a.trailing_zeros(), b.trailing_zeros())
  prove m <= 30 and n <= 30
  shift_of_sum(m, n)
}

proof fn shifts_are_powers(n: Int) {
  require 0 <= n <= 62
  claim (1 << n).is_power_of_two()
}

pub proof fn divide(small: Int, large: Int) {
  require small.is_power_of_two(), large.is_power_of_two(), small <= large
  claim large % small == 0 and large == large / small * small and (large / small).is_power_of_two()
  claim small == large or 2 * small <= large

  (m, n) = (small.trailing_zeros(), large.trailing_zeros())
  shift_of_sum(n - m, m)
  shifts_are_powers(n - m)
  quotient_bound(large, small, 1 << (n - m))
}
