type Exponent = Int where 0 <= it <= 40

test "the vector method never moves much more than the compact one, and no limit is newly refused" (
  exponents: (Exponent, Exponent, Exponent),
  fractions: (u8, u8),
  is_square: Bool,
) {
  long = (1 << exponents.0) * (256 + Int(fractions.0)) / 256
  sizes = Sizes { long, short: if is_square { long } else { long >> exponents.1 }, is_square }
  limit = (1 << exponents.2) * (256 + Int(fractions.1)) / 256
  compact = plan.choose(sizes.product(), is_square, limit, 4) catch refusal {
    expect choose(sizes, limit, 4) fails plan.TooLittleMemory { least: refusal.least }
    expect shapes.choose(sizes, limit, 4) is none
    return
  }

  match choose(sizes, limit, 4) {
    :compact(chosen) => expect chosen == compact
    :vector(team) => expect 16 * team.shape.traffic() <= 17 * compact.layout.traffic()
  }
}

type Mebibytes = Int where 16 <= it <= 256

test "large products don't fall back on the compact method for the sake of padding" (
  mebibytes: (Mebibytes, Mebibytes),
  odd_bytes: u16,
) {
  (long, short) = (max(mebibytes.0, mebibytes.1) << 20, min(mebibytes.0, mebibytes.1) << 20)
  expect choose(Sizes { long, short: short - odd_bytes, is_square: false }, 32 << 20, 4)
    is :vector(_)
  expect choose(Sizes { long, short: long, is_square: true }, 32 << 20, 4) is :vector(_)
}

type LargeExponent = Int where 24 <= it <= 45

// A square has two transforms where a product has three, and either may be a sixteenth off the
// least.
test "in any memory, a square moves about two thirds of what a product of its size does" (
  exponents: (LargeExponent, Exponent),
  fractions: (u8, u8),
) {
  size = (1 << exponents.0) * (256 + Int(fractions.0)) / 256
  limit = (1 << exponents.1) * (256 + Int(fractions.1)) / 256
  product = choose(Sizes { long: size, short: size, is_square: false }, limit, 4) catch _ { return }
  square = choose(Sizes { long: size, short: size, is_square: true }, limit, 4)
  expect 3 * 16 * square.traffic() <= 2 * 17 * product.traffic()
}

test "two operands of 127 MiB move no more in 32M than a compact layout that fits" {
  sizes = Sizes { long: 127 << 20, short: 127 << 20, is_square: false }
  expect choose(sizes, 32 << 20, 4).traffic() <= choose(sizes, 6 << 20, 4).traffic()
  expect choose(sizes, 32 << 20, 4).traffic() <= 3_221_618_688
}
