type Exponent = Int where 0 <= it <= 40

test "the vector method never takes a layout with scratch files over one without, or refuses more" (
  exponents: (Exponent, Exponent, Exponent),
  fractions: (u8, u8),
  is_square: Bool,
) {
  long = (1 << exponents.0) * (256 + Int(fractions.0)) / 256
  sizes = Sizes { long, short: if is_square { long } else { long >> exponents.1 }, is_square }
  limit = (1 << exponents.2) * (256 + Int(fractions.1)) / 256
  compact = plan.choose(sizes.product(), limit, 4) catch refusal {
    expect choose(sizes, limit, 4) fails plan.TooLittleMemory { least: refusal.least }
    expect shapes.choose(sizes, limit, 4) is none
    return
  }

  match choose(sizes, limit, 4) {
    :compact(chosen) => expect chosen == compact
    :vector(team) => expect 10 * team.shape.traffic() <= 13 * compact.layout.traffic()
  }
}
