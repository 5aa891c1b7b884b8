import ./samples { sizes_for }

type Exponent = Int where 16 <= it <= 35

test "every shape spans the product, has its roots of unity, and has room for its passes" (
  exponent: Exponent,
  fractions: (u16, u16),
  is_square: Bool,
) {
  long = (1 << exponent) / 131072 * (65536 + Int(fractions.0))
  sizes = Sizes {
    long,
    short: if is_square { long } else { long >> (fractions.1 % 20) },
    is_square,
  }

  for shape in shapes(sizes) {
    expect shape.rows * shape.columns * shape.piece_size >= sizes.product()
    expect (shape.rows - 2) * shape.columns * shape.piece_size < sizes.product()
    expect span_of(shape.rows) * shape.columns <= 4 * shape.ring.bits()
    expect shape.rows % 2 == 0 and shape.columns >= 2 and shape.strip_size() >= shape.column_size()
  }

  _ = choose(sizes, 1 << (fractions.1 % 40), 1 + fractions.0 % 100)
}

fn outline(sizes: Sizes, limit: Int) -> Text {
  team = choose(sizes, limit, 4) else return "none"
  shape = team.shape
  "{shape.rows} x {shape.columns} {shape.second.name}, {shape.storage.name}, by {team.workers}"
}

const mib = 1 << 20

test outline {
  sizes_for(256 * mib, 256 * mib), 32 * mib                              => "514 x 256 gridded, packed, by 4"
  sizes_for(256 * mib, 256 * mib), 24 * mib                              => "514 x 256 gridded, packed, by 3"
  sizes_for(256 * mib, 256 * mib), 7400 << 10                            => "514 x 256 gridded, files, by 1"
  sizes_for(256 * mib, 256 * mib), 4 * mib                               => "none"
  sizes_for(256 * mib, 256 * mib), 3000 * mib                            => "514 x 256 gridded, memory, by 4"
  sizes_for(256 * mib, 4 * mib), 32 * mib                                => "262 x 256 held, files, by 4"
  sizes_for(256 * mib, 4 * mib), 8 * mib                                 => "262 x 256 gridded, packed, by 1"
  Sizes { long: 128 * mib, short: 128 * mib, is_square: true }, 32 * mib => "258 x 256 same, packed, by 4"
  sizes_for(1000, 1000), 32 * mib                                        => "none"
  sizes_for(1 << 40, 1 << 40), 1 << 50                                   => "none"
}

test "workers after the fourth leave room for their cores, and for rounding their strips up" {
  sizes = sizes_for(128 * mib, 100 * mib)
  shape = (choose(sizes, 256 * mib, 200) else panic("it fits")).shape
  room = (384 << 10) + shape.strip_size() / 8
  expect choose(sizes, shape.memory(4), 200)?.workers == 4
  expect choose(sizes, shape.memory(6) + 2 * room - 1, 200)?.workers == 5
  expect choose(sizes, shape.memory(6) + 2 * room, 200)?.workers == 6
}

test "the longest pieces are for a short operand of up to 2^16 of them" {
  most = 4095 << 16
  expect [most, most + 1].map(
    short => choose(sizes_for(most + 1, short), 32 * mib, 4)?.shape.piece_size
  ) == [4095, 4094]
}
