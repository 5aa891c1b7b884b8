// Why the remainders are the true ones.
part of remainders

proof fn number_is_little_endian(words: [u8]) {
  require words.size % 8 == 0
  decreases words.size
  claim number(words, 0) == little_endian(words)

  if words.size > 0 { number_is_little_endian(words[8..]) }
}

// One step of squaring and multiplying.
proof fn raising_goes_on(number: Int, words: Words, bit: Int, found: Int, square: Int, prime: Int) {
  require 0 <= bit < 62
  require is_congruent(square, pow256(8 * (1 << bit)), prime)
  require is_congruent(found, number * pow256(8 * (words % (1 << bit))), prime)
  claim is_congruent(square * square % prime, pow256(8 * (1 << (bit + 1))), prime)
  claim is_congruent(
    if (words >> bit) & 1 == 1 { found * square % prime } else { found },
    number * pow256(8 * (words % (1 << (bit + 1)))),
    prime,
  )

  (step, done) = (8 * (1 << bit), 8 * (words % (1 << bit)))
  prove 8 * (words % (1 << (bit + 1))) == done + if (words >> bit) & 1 == 1 { step } else { 0 }

  numbers.places_add(step, step)
  numbers.places_add(done, step)
}

spec fn whole_worth(worth: Worth) -> Int {
  worth[0] + (Int(worth[1]) << 22) + (Int(worth[2]) << 44)
}

spec fn has_short_parts(worth: Worth) -> Bool {
  every part in worth { part < 1 << 22 }
}

spec fn are_worths(worth_of: [Worth], offset: Offset) -> Bool {
  worth_of.size == group and every line, worth in worth_of {
    has_short_parts(worth) and is_congruent(whole_worth(worth), pow256(64 * line), radix - offset)
  }
}

// Over the first `count` lines, the sum of one half of word `k` times one part of the line's worth.
spec fn half_sum(lines: [u8], worth_of: [Worth], k: Int, half: Int, part: Int, count: Int) -> Int {
  require 0 <= k < 8, 0 <= part < 3, 64 * count <= lines.size, count <= worth_of.size
  decreases count

  if count <= 0 { return 0 }
  whole = lines.load_le64(64 * (count - 1) + 8 * k)
  half_sum(lines, worth_of, k, half, part, count - 1)
    + (if half == 0 { whole & 0xffff_ffff } else { whole >> 32 }) * worth_of[count - 1][part]
}

// The same for whole words and whole worths.
spec fn lane_sum(lines: [u8], worth_of: [Worth], k: Int, count: Int) -> Int {
  require 0 <= k < 8, 64 * count <= lines.size, count <= worth_of.size
  decreases count

  if count <= 0 { return 0 }
  lane_sum(lines, worth_of, k, count - 1)
    + lines.load_le64(64 * (count - 1) + 8 * k) * whole_worth(worth_of[count - 1])
}

spec fn from_parts(first: Int, second: Int, third: Int) -> Int {
  first + (second << 22) + (third << 44)
}

// What one lane of `group_sums` stands for.
spec fn lane_total(sums: [[u64; 8]; 6], k: Int) -> Int {
  require 0 <= k < 8

  from_parts(sums[0][k], sums[1][k], sums[2][k])
    + (from_parts(sums[3][k], sums[4][k], sums[5][k]) << 32)
}

spec fn half_total(lines: [u8], worth_of: [Worth], k: Int, half: Int, count: Int) -> Int {
  require 0 <= k < 8, 64 * count <= lines.size, count <= worth_of.size

  from_parts(
    half_sum(lines, worth_of, k, half, 0, count),
    half_sum(lines, worth_of, k, half, 1, count),
    half_sum(lines, worth_of, k, half, 2, count),
  )
}

proof fn halves_make_lane(lines: [u8], worth_of: [Worth], k: Int, count: Int) {
  require 0 <= k < 8, 64 * count <= lines.size, count <= worth_of.size
  decreases count
  claim lane_sum(lines, worth_of, k, count)
    == half_total(lines, worth_of, k, 0, count) + (half_total(lines, worth_of, k, 1, count) << 32)

  if count > 0 { halves_make_lane(lines, worth_of, k, count - 1) }
}

// Over the first `count` lines, the sum of the number from word `k` up times the line's worth.
spec fn lanes_from(lines: [u8], worth_of: [Worth], k: Int, count: Int) -> Int {
  require 0 <= k <= 8, 64 * count <= lines.size, count <= worth_of.size
  decreases count

  if count <= 0 { return 0 }
  lanes_from(lines, worth_of, k, count - 1)
    + little_endian(lines[64 * (count - 1) + 8 * k..64 * count]) * whole_worth(worth_of[count - 1])
}

proof fn no_lanes(lines: [u8], worth_of: [Worth], count: Int, offset: Offset) {
  require 64 * count <= lines.size, count <= worth_of.size
  decreases count
  claim lanes_from(lines, worth_of, 8, count) == 0 and is_congruent(0, 0, radix - offset)

  if count > 0 { no_lanes(lines, worth_of, count - 1, offset) }
}

proof fn one_more_lane(lines: [u8], worth_of: [Worth], k: Int, count: Int) {
  require 0 <= k < 8, 64 * count <= lines.size, count <= worth_of.size
  decreases count
  claim lanes_from(lines, worth_of, k, count)
    == lane_sum(lines, worth_of, k, count) + radix * lanes_from(lines, worth_of, k + 1, count)

  if count > 0 {
    one_more_lane(lines, worth_of, k, count - 1)
    numbers.lowest_word(lines, 64 * (count - 1) + 8 * k, 64 * count)
  }
}

proof fn lane_is_added(
  lines: [u8],
  worth_of: [Worth],
  k: Int,
  count: Int,
  above: Int,
  total: Int,
  prime: Int,
) {
  require 0 <= k < 8, 64 * count <= lines.size, count <= worth_of.size
  require is_congruent(above, lanes_from(lines, worth_of, k + 1, count), prime)
  require is_congruent(total, lane_sum(lines, worth_of, k, count) + radix * above, prime)
  claim is_congruent(total, lanes_from(lines, worth_of, k, count), prime)

  one_more_lane(lines, worth_of, k, count)
}

proof fn lines_add_up(lines: [u8], worth_of: [Worth], count: Int, offset: Offset) {
  require are_worths(worth_of, offset), 0 <= count <= group, 64 * count <= lines.size
  decreases count
  claim is_congruent(
    lanes_from(lines, worth_of, 0, count),
    little_endian(lines[..64 * count]),
    radix - offset,
  )

  if count > 0 {
    (at, prime) = (64 * (count - 1), radix - offset)
    (line, worth) = (little_endian(lines[at..64 * count]), whole_worth(worth_of[count - 1]))
    lines_add_up(lines, worth_of, count - 1, offset)
    numbers.extend(lines, at, 64 * count)
    numbers.products_agree(line, line, worth, pow256(at), prime)
  }
}

proof fn all_lanes(lines: [u8], worth_of: [Worth], total: Int, offset: Offset) {
  require are_worths(worth_of, offset), lines.size % 64 == 0, lines.size <= 64 * group, total >= 0
  require is_congruent(total, lanes_from(lines, worth_of, 0, lines.size / 64), radix - offset)
  claim total % (radix - offset) == little_endian(lines) % (radix - offset)

  lines_add_up(lines, worth_of, lines.size / 64, offset)
}

// `rest` is the remainder of the bytes from `at` up, and `upper` is that in its place.
proof fn upper_part_is_added(bytes: [u8], at: Int, rest: Int, upper: Int, prime: Int) {
  require 0 <= at <= bytes.size, prime > 0, upper >= 0
  require rest == little_endian(bytes[at..]) % prime, is_congruent(upper, rest * pow256(at), prime)
  claim (little_endian(bytes[..at]) % prime + upper) % prime == little_endian(bytes) % prime

  numbers.cut_at(bytes, at)
}

// `found` is the remainder of all that's above the group that starts at `at`.
proof fn group_is_added(words: [u8], at: Int, found: Int, worth: Int, prime: Int) {
  spec end = min(at + 64 * group, words.size)

  require 0 <= at <= words.size,
    prime > 0,
    worth >= 0,
    is_congruent(worth, pow256(64 * group), prime)
  require found == little_endian(words[end..]) % prime

  claim (found * worth % prime + little_endian(words[at..end]) % prime) % prime
    == little_endian(words[at..]) % prime

  numbers.cut_at(words[at..], end - at)
}

proof fn is_placed(whole: Int, at: Int, found: Int, prime: Int) {
  require whole >= 0, 0 <= found < prime, is_congruent(found, whole % prime * pow256(at), prime)
  claim found == pow256(at) * whole % prime
}

proof fn remainders_add(a: Remainders, x: Int, b: Remainders, y: Int, sum: Remainders) {
  require are_remainders(a, x), are_remainders(b, y)
  require every k in 0..3 { sum[k] == (a[k] + b[k]) % (radix - offsets[k]) }
  claim are_remainders(sum, x + y)
}

// `nudged` has been moved up by the bytes of `at` that aren't whole words, and `up` by the rest.
proof fn is_moved_up(x: Int, at: Int, nudged: Int, up: Int, prime: Int) {
  require x >= 0, at >= 0, 0 <= up < prime, nudged == x * (1 << (8 * (at % 8))) % prime
  require is_congruent(up, nudged * pow256(8 * (at / 8)), prime)
  claim up == pow256(at) * x % prime

  numbers.place_is_shift(at % 8)
  numbers.places_add(8 * (at / 8), at % 8)
}

// No more bytes are taken as dropped than were asked for. So if the number that the check goes by
// is the product, what's kept is its quotient rounded down, and can't be one more or less.
pub proof fn kept_is_rounded_down(low: [u8], count: Int, kept: Int) {
  require low.size <= count, kept >= 0
  claim (little_endian(low) + pow256(count) * kept) / pow256(count) == kept
}

proof fn remainders_move_up(a: Remainders, x: Int, at: Int, up: Remainders) {
  require are_remainders(a, x), at >= 0
  require every k in 0..3 { up[k] == pow256(at) * a[k] % (radix - offsets[k]) }
  claim are_remainders(up, pow256(at) * x)
}

proof fn remainders_decide(
  a: Remainders,
  x: Int,
  b: Remainders,
  y: Int,
  product: Remainders,
  z: Int,
) {
  require are_remainders(a, x), are_remainders(b, y), are_remainders(product, z)
  claim all_agree(x, y, z) == every k in 0..3 { product[k] == a[k] * b[k] % (radix - offsets[k]) }

  numbers.remainders_combine(x, y, radix - 83)
  numbers.remainders_combine(x, y, radix - 95)
  prove every k in 0..3 {
    a[k] * b[k] % (radix - offsets[k]) == x * y % (radix - offsets[k])
  }
}
