type Exponent = Int where 0 <= it <= 57

fn least_limit(product_size: ProductSize) -> Int {
  _ = choose(product_size, false, 0, 1) catch e { return e.least }
  panic("no plan fits in no memory")
}

// Sizes of every magnitude, and not just small ones and the ends of the range.
fn size_near(exponent: Exponent, fraction: u16) -> ProductSize {
  Int((i128(1) << exponent) * (65536 - Int(fraction) / 2) / 65536)
}

// The fewest passes over the columns, when each one takes as many levels as its memory holds.
fn fewest_passes(cutting: Cutting, limit: Int) -> Int? {
  (element, carry) = (cutting.element_size, cutting.piece_size + 8)
  room = limit - convolution.scratch_size(element)
  if i128(2 * element) * cutting.count() + carry <= room { return 0 }
  if cutting.levels == 0 or room < 2 * (element + carry) { return none }

  levels_for = [2 * element, element + carry, element].map(size => (room / size).bit_width() - 1)
  var left = cutting.levels - levels_for[0] - levels_for[1], passes = 1
  while left > 0 { (left, passes) = (left - levels_for[2], passes + 1) }
  passes
}

test "the least limit is enough, and a byte less is refused" (exponent: Exponent, fraction: u16) {
  size = size_near(exponent, fraction)
  least = least_limit(size)
  expect choose(size, false, least, 4).memory() == least
  expect choose(size, false, least - 1, 4) fails TooLittleMemory { least }
}

test "no way of sharing the levels among passes moves less" (
  exponent: Exponent,
  fraction: u16,
  spare: (Exponent, u16),
  is_square: Bool,
) {
  size = size_near(exponent, fraction)
  limit = least_limit(size) + size_near(spare.0 % (exponent + 4), spare.1)
  chosen = choose(size, is_square, limit, 4)
  expect chosen.memory() <= limit

  moves_per_pass = if is_square { 4 } else { 6 }
  traffics = List
    .filled_by(5, i => Cutting(size, fewest_levels(size) + i))
    .filter_map(
      cutting => fewest_passes(cutting, limit)
        .map(n => moves_per_pass * i128(n) * cutting.grid_size())
    )
  expect traffics.min() == chosen.layout.traffic()
}

test "the extremes have plans" {
  size = each(0, 1, 1 << 57)
  expect choose(size, false, Int.max_value(), 256).layout.traffic() == 0
  expect choose(size, false, least_limit(size), 256).workers == 1
}

fn passes_for_a_gigabyte(limit: Int) -> Int {
  choose(1 << 30, false, limit, 4).layout.column_passes()
}

test passes_for_a_gigabyte {
  5 << 30  => 0
  1 << 30  => 1
  32 << 20 => 1
  4 << 20  => 2
}

test "spare memory goes to workers, as far as there are cores" {
  expect [1, 2, 3, 4, 7].map(cores => choose(1 << 30, false, 1 << 30, cores).workers)
    == [1, 2, 2, 4, 4]
}
