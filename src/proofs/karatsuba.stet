// Why the short products are exact.
part of karatsuba

spec fn four_words(of: [u64; 4]) -> Int {
  of[0] + radix * (of[1] + radix * (of[2] + radix * of[3]))
}

proof fn block_is_words(x: [u8], at: Int, four: [u64; 4]) {
  require 0 <= at, x.size == at + block, every i in 0..4 { x.load_le64(at + word * i) == four[i] }
  claim little_endian(x[at..]) == four_words(four)

  numbers.lowest_word(x, at, x.size)
}

// The number that the lowest `count` of four words make.
spec fn lowest(count: Int, a: Int, b: Int, c: Int, d: Int) -> Int {
  (if count > 0 { a } else { 0 })
    + (if count > 1 { placed(b, 1) } else { 0 })
    + (if count > 2 { placed(c, 2) } else { 0 })
    + if count > 3 { placed(d, 3) } else { 0 }
}

// An amount that stands up to four words up.
spec fn placed(amount: Int, count: Int) -> Int {
  match count {
    0 => amount
    1 => amount << 64
    2 => amount << 128
    3 => amount << 192
    else => amount << 256
  }
}

spec fn halves_of(digit: u64, factor: u64) -> Int {
  opaque
  (digit *% factor) + radix * digit.mul_high(factor)
}

spec fn band_part(band: [u8], factor: u64, count: Int) -> Int {
  require band.size == block

  lowest(
    count,
    halves_of(band.load_le64(0), factor),
    halves_of(band.load_le64(8), factor),
    halves_of(band.load_le64(16), factor),
    halves_of(band.load_le64(24), factor),
  )
}

proof fn row_grows(
  before: [u64; 4],
  after: [u64; 4],
  band: [u8],
  factor: u64,
  i: Int,
  carried: Int,
  next: Int,
) {
  require band.size == block, 0 <= i < 4, every k in 0..i { after[k] == before[k] }
  require after[i] + radix * next == carried + halves_of(band.load_le64(word * i), factor)
  claim lowest(i + 1, after[0], after[1], after[2], after[3])
      + placed(next, i + 1)
      - band_part(band, factor, i + 1)
    == lowest(i, before[0], before[1], before[2], before[3])
      + placed(carried, i)
      - band_part(band, factor, i)
}

proof fn band_times(band: [u8], factor: u64) {
  require band.size == block
  claim little_endian(band) * factor == band_part(band, factor, 4)
  claim little_endian(band) * factor <= ((1 << 256) - 1) * (radix - 1)

  block_is_words(band, 0, [
    band.load_le64(0),
    band.load_le64(8),
    band.load_le64(16),
    band.load_le64(24),
  ])
}

proof fn factor_is_added(
  before: [u8],
  after: [u8],
  first: [u8],
  y: [u8],
  band: Int,
  earlier: Int,
  total: Int,
  at: Int,
) {
  require 0 <= at,
    at + word <= y.size,
    y.size <= first.size,
    before.size == first.size,
    after.size == first.size
  require after[..at] == before[..at]
  require little_endian(before[..at]) + pow256(at) * earlier
    == little_endian(first[..at]) + band * little_endian(y[..at])
  require after.load_le64(at) + radix * total
    == earlier + band * y.load_le64(at) + first.load_le64(at)
  claim little_endian(after[..at + word]) + pow256(at + word) * total
    == little_endian(first[..at + word]) + band * little_endian(y[..at + word])

  numbers.next_word(after, at)
  numbers.next_word(first, at)
  numbers.next_word(y, at)
}

proof fn band_is_added(before: [u8], after: [u8], x: [u8], y: [u8], at: Int) {
  spec end = at + y.size + block

  require 0 <= at,
    at + block <= x.size,
    end <= before.size,
    after.size == before.size,
    after[..at] == before[..at]
  require little_endian(before[..at + y.size]) == little_endian(x[..at]) * little_endian(y)
  require little_endian(after[at..end])
    == little_endian(before[at..at + y.size]) + little_endian(x[at..at + block]) * little_endian(y)

  claim little_endian(after[..end]) == little_endian(x[..at + block]) * little_endian(y)

  numbers.extend(after, at, end)
  numbers.extend(before, at, at + y.size)
  numbers.extend(x, at, at + block)
}

proof fn top_word_decides(x: [u8], y: [u8], at: Int) {
  spec gap = little_endian(x[..at + word]) - little_endian(y[..at + word])

  require 0 <= at, at + word <= x.size, y.size == x.size

  claim if x.load_le64(at) < y.load_le64(at) { gap < 0 }
  claim if x.load_le64(at) > y.load_le64(at) { gap > 0 }
  claim if x.load_le64(at) == y.load_le64(at) {
    gap == little_endian(x[..at]) - little_endian(y[..at])
  }

  numbers.next_word(x, at)
  numbers.next_word(y, at)
  prove little_endian(x[..at]) < pow256(at) and little_endian(y[..at]) < pow256(at)
}

// The middle term was added from `half` up, in two steps with `carry` between them.
proof fn middle_is_added(before: [u8], after: [u8], half: Int, term: Int, carry: Int, left: Int) {
  spec end = 3 * half

  require 0 <= half, end <= before.size, after.size == before.size, after[..half] == before[..half]
  require little_endian(after[half..end]) + pow256(2 * half) * carry
    == little_endian(before[half..end]) + term
  require words.makes(after[end..], left, little_endian(before[end..]) + carry)

  claim words.makes(after, left, little_endian(before) + pow256(half) * term)

  numbers.parts_are_changed(before, after, end)
  numbers.extend(before, half, end)
  numbers.extend(after, half, end)
  numbers.places_add(half, 2 * half)
}

// Karatsuba's identity.
proof fn terms_make_product(
  parts: [u8],
  x: [u8],
  y: [u8],
  half: Int,
  x_gap: Int,
  y_gap: Int,
  x_rises: Bool,
  y_rises: Bool,
) {
  require 0 <= half <= x.size, y.size == x.size, parts.size == 2 * x.size

  spec (x_low, x_high) = (little_endian(x[..half]), little_endian(x[half..]))
  spec (y_low, y_high) = (little_endian(y[..half]), little_endian(y[half..]))

  require little_endian(parts[..2 * half]) == x_low * y_low,
    little_endian(parts[2 * half..]) == x_high * y_high
  require x_gap == (x_high - x_low) * if x_rises { 1 } else { -1 }
  require y_gap == (y_high - y_low) * if y_rises { 1 } else { -1 }

  claim little_endian(x) * little_endian(y)
    == little_endian(parts) + pow256(half) * (
      x_low * y_low + x_high * y_high
        + if x_rises == y_rises { -x_gap * y_gap } else { x_gap * y_gap }
    )

  numbers.cut_at(parts, 2 * half)
  numbers.places_add(half, half)
}

proof fn product_fits(product: [u8], x: [u8], y: [u8], left: Int) {
  require product.size == x.size + y.size,
    words.makes(product, left, little_endian(x) * little_endian(y))
  claim little_endian(product) == little_endian(x) * little_endian(y)

  numbers.places_add(x.size, y.size)
}
