type Exponent = Int where 0 <= it <= 40

// Every layout, with one worker.
fn listed(sizes: Sizes) -> List<Method> {
  layouts = compact_plan.layouts(sizes.product(), sizes.is_square)
  layouts.map(layout => Method.compact(Plan { layout, workers: 1 }))
    + vector_plan.shapes(sizes).map(shape => Method.vector(Team { shape, workers: 1 }))
    + stretch_plan.layouts(sizes).map(stretch => Method.stretches(Relay { stretch, workers: 1 }))
}

test "no layout that fits moves less than the one that's chosen, and only no fit is refused" (
  exponents: (Exponent, Exponent, Exponent),
  fractions: (u8, u8),
  is_square: Bool,
) {
  long = (1 << exponents.0) * (256 + Int(fractions.0)) / 256
  sizes = Sizes { long, short: if is_square { long } else { long >> exponents.1 }, is_square }
  limit = (1 << exponents.2) * (256 + Int(fractions.1)) / 256
  all = listed(sizes)
  chosen = choose(sizes, limit, 4) catch refusal {
    expect limit < refusal.least and all.map(method => method.memory()).min() == refusal.least
    return
  }

  fitting = all.filter(method => method.memory() <= limit)
  expect fitting.map(method => method.traffic()).min() == chosen.traffic()
}

type Mebibytes = Int where 16 <= it <= 256

test "large products don't fall back on the compact method for the sake of padding" (
  mebibytes: (Mebibytes, Mebibytes),
  odd_bytes: u16,
) {
  (long, short) = (max(mebibytes.0, mebibytes.1) << 20, min(mebibytes.0, mebibytes.1) << 20)
  expect choose(Sizes { long, short: short - odd_bytes, is_square: false }, 32 << 20, 4)
    is :vector(_)
  expect choose(Sizes { long, short: long, is_square: true }, 32 << 20, 4) is :vector(_)
}

type LargeExponent = Int where 24 <= it <= 45

// A square has two transforms where a product has three. The vector method may give it longer rows,
// and then the last two can hold more padding.
test "in any memory, a square moves about two thirds of what a product of its size does" (
  exponents: (LargeExponent, Exponent),
  fractions: (u8, u8),
) {
  size = (1 << exponents.0) * (256 + Int(fractions.0)) / 256
  limit = (1 << exponents.1) * (256 + Int(fractions.1)) / 256
  product = choose(Sizes { long: size, short: size, is_square: false }, limit, 4) catch _ { return }

  sizes = Sizes { long: size, short: size, is_square: true }
  two_rows = vector_plan.shapes(sizes).map(shape => 2 * shape.traffic() / shape.rows).max() else 0
  expect 3 * (choose(sizes, limit, 4).traffic() - two_rows) <= 2 * product.traffic()
}

test "two operands of 127 MiB move no more in 32M than a compact layout that fits" {
  sizes = Sizes { long: 127 << 20, short: 127 << 20, is_square: false }
  expect choose(sizes, 32 << 20, 4).traffic() <= choose(sizes, 6 << 20, 4).traffic()
  expect choose(sizes, 32 << 20, 4).traffic() <= 3_221_618_688
}

// Both methods' traffic rises in steps. Each of the compact method's ends a word for each piece
// short of a whole MiB, and that's where the vector method is hardest pressed.
test "in 32M, no operands of 16 to 256 MiB fall back on the compact method" {
  set_time_limit(120s)
  is_square = each(false, true)
  for size in (32 << 20)..=(512 << 20) by 1 << 20 {
    for gap in [0, 32 << 10, 64 << 10, 128 << 10] {
      half = max((size - gap) / 2, 16 << 20)
      expect choose(Sizes { long: half, short: half, is_square }, 32 << 20, 4) is :vector(team)
        and team.workers == 4
    }
  }
}

test "more memory never moves more" (
  exponents: (Exponent, Exponent, Exponent),
  fractions: [u8; 3],
) {
  long = (1 << exponents.0) * (256 + Int(fractions[0])) / 256
  sizes = Sizes { long, short: long >> (exponents.1 / 4), is_square: false }
  limit = (1 << exponents.2) * (256 + Int(fractions[1])) / 256
  expect more_memory_moves_no_more(sizes, (limit, limit + limit * fractions[2] / 16), (4, 1))
}

type SizeExponent = Int where 0 <= it <= 55

fn size_near(exponent: SizeExponent, fraction: u16) -> Size {
  Int((i128(1) << exponent) * (65536 + Int(fraction)) / 65536)
}

test "4K and sixteen times the shorter operand is memory enough to need no scratch files" (
  exponents: (SizeExponent, SizeExponent),
  fractions: (u16, u16),
  spare: u32,
  is_square: Bool,
) {
  (x, y) = (size_near(exponents.0, fractions.0) - 1, size_near(exponents.1, fractions.1) - 1)
  sizes = Sizes { long: max(x, y), short: if is_square { max(x, y) } else { min(x, y) }, is_square }

  expect choose(sizes, 16 * sizes.short + 4096 + each(0, spare), 4).traffic() == 0
}

test "two operands of 256 MiB in 32M fit on a disk of 2100 MiB" {
  files = choose(Sizes { long: 256 << 20, short: 256 << 20, is_square: false }, 32 << 20, 4)
    .files(512 << 20)
  expect files.grids == 2 and files.product <= files.per_grid.sum() <= 1050 << 20
}

test "a saved layout is kept under any limit that it fits, and only for its own sizes" (
  exponents: (Exponent, Exponent, Exponent),
  fraction: u8,
) {
  long = (1 << exponents.0) * (256 + Int(fraction)) / 256
  sizes = Sizes { long, short: long >> (exponents.1 / 4), is_square: false }
  limit = 1 << exponents.2
  chosen = choose(sizes, limit, 4) catch _ { return }
  (scheme, least) = (chosen.scheme(), chosen.scheme().least_memory())

  expect keep(scheme, sizes, limit, 4) == chosen
  expect keep(scheme, sizes, least, 4) is some(tight) and tight.memory() == least
  expect keep(scheme, sizes, 1 << 50, 2) is some(roomy) and roomy.scheme() == scheme
  expect keep(scheme, sizes, least - 1, 4) fails TooLittleMemory { .. }
  expect keep(scheme, Sizes { ..sizes, long: 4 * long + 1000 }, 1 << 50, 4) is none
}

test "a product that only the compact method could hold whole keeps to stretches" {
  (long, short, limit) = each((970, 40, 4 << 30), (240, 10, 1 << 30), (3962, 100, 16 << 30))
  sizes = Sizes { long: long << 20, short: short << 20, is_square: false }
  expect choose(sizes, limit, 4) is :stretches(_)
}

// A rough model of a layout's time, if it has no scratch files: the bytes that its busiest worker
// multiplies, at five times the cost for the compact method's arithmetic. Measured times put a
// whole product's bytes at a little more than a stretch's, and the start of a round at 4K of those.
// A short stretch of a long product costs less.
fn cost_of(method: Method, sizes: Sizes) -> F64 {
  share = 1.25 * F64(sizes.product()) / F64(method.workers())
  match method {
    :compact(_) => 5.0 * share
    :vector(_) => share
    :stretches(relay) => {
      rounds = relay.stretch.count().ceil_div(relay.workers)
      var cost = F64(rounds) * F64(relay.stretch.span() + 4096)
      if relay.stretch.span() <= 1 << 20 and sizes.product() >= 16 << 20 { cost *= 0.8 }
      if relay.stretch.elements is :compact(_) { 5.0 * cost } else { cost }
    }
  }
}

type Scale = Int where 16 <= it <= 36

// The slow layouts fit only narrow ranges of limits, so each is tried just where it begins to.
test "with no scratch files, more memory never costs half as much time again" (
  exponents: (Scale, u8),
  fractions: (u8, u8),
  cores: u8,
) {
  set_time_limit(120s)
  long = (1 << exponents.0) * (256 + Int(fractions.0)) / 256
  short = (long >> (exponents.1 % 12)) * (512 - Int(fractions.1)) / 512
  sizes = Sizes { long, short, is_square: false }
  var least = F64.infinity()
  for limit in limits_that_matter(sizes) {
    chosen = choose(sizes, limit, 1 + cores % 4)
    if chosen.traffic() > 0 { continue }
    least = min(least, cost_of(chosen, sizes))
    expect cost_of(chosen, sizes) <= 1.5 * least
  }
}

// Here the smallest stretches have room for two workers, until one is taken away for the rounding.
test "more memory never costs half as much time again where the runtime's rounding costs a worker" {
  sizes = Sizes { long: 5_275_648, short: 1_316_336, is_square: false }
  costs = limits_that_matter(sizes).map(limit => cost_of(choose(sizes, limit, 2), sizes))
  for i, cost in costs { expect costs[..i].all(earlier => cost <= 1.5 * earlier) }
}

fn limits_that_matter(sizes: Sizes) -> List<Int> {
  var limits = List<Int>()
  for method in listed(sizes).filter(method => method.traffic() == 0) {
    for workers in 1..=4 {
      limits.push(match method {
        :compact(chosen) => chosen.layout.memory(1 << (workers / 2))
        :vector(team) => team.shape.memory(workers)
        :stretches(relay) => relay.stretch.memory(workers)
      })
    }
  }

  limits.sorted()
}

test "a product that fits whole for every core stays in memory, unless it's long and thin" (
  exponents: (Scale, u8),
  fraction: u8,
) {
  long = (1 << min(exponents.0, 32)) * (256 + Int(fraction)) / 256
  sizes = Sizes { long, short: long >> (exponents.1 % 40), is_square: false }
  expect choose(sizes, 20 * long + (16 << 20), each(1, 4)).is_in_memory()
    or (sizes.product() >= 16 << 20 and sizes.short <= 256 << 10)
}

test "a long product with a tiny operand keeps to stretches in any memory" {
  expect choose(Sizes { long: 256 << 20, short: 1, is_square: false }, 1 << 40, 4) is :stretches(_)
}

// The quickest have 2,176 pieces.
test "where no grid fits, the usual stretches are kept though others are much quicker" {
  sizes = Sizes { long: 381_399_612_532_505, short: 3_327_211, is_square: false }
  expect choose(sizes, 39_585_089, 4) is :stretches(relay) and relay.stretch.pieces() == 1628
}

test "the smallest products stay in memory as soon as they fit" {
  sizes = Sizes { long: (64 << 10) - 1001, short: 1000, is_square: false }
  least = listed(sizes).filter(method => method.is_in_memory()).map(method => method.memory()).min()
  expect choose(sizes, least else 0, 4) is :compact(chosen) and chosen.layout.traffic() == 0
}
