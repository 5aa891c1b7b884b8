import ./methods { Method }
import ./samples { sizes_for }
import ./stretch_plan

const mib = 1 << 20
const kib = 1 << 10

// These were measured, by filling a list and reading the process's size.
test added_to {
  3 * mib + 128 * kib  => 0
  4 * mib              => 65_536
  5 * mib + 56 * kib   => 0
  5 * mib + 64 * kib   => mib
  7 * mib + 512 * kib  => 589_824
  14 * mib + 300 * kib => 0
  31 * mib + 128 * kib => 983_040
  33 * mib + 128 * kib => 0
}

// Each of their strips is rounded up by 0.6 MiB.
test "two operands of 270 MiB get a worker fewer where the limit has no room for the rounding" {
  sizes = sizes_for(270 * mib, 270 * mib)
  limit = each(2_327_262_400, 31_772_864)
  (tight, roomy) = (methods.choose(sizes, limit, 4), methods.choose(sizes, limit + 2 * mib, 4))
  expect tight.workers() == 3 and roomy.workers() == 4 and roomy.memory() == limit
  expect tight.scheme() == roomy.scheme()
  expect methods.keep(roomy.scheme(), sizes, limit, 4) == tight
}

// With `added_to` for `margin_for`, this would have 401 pieces.
test "the stretches' margins decide their length, though the measured rounding wouldn't" {
  expect methods.choose(sizes_for(2_186_386, 819_597), 9_393_696, 4) is :stretches(relay)
    and relay.stretch.pieces() == 513
}

// With `added_to` in `room_for_cores`, this would be in stretches, on all eight.
test "further cores' margins decide a layout, though the measured rounding wouldn't" {
  expect methods.choose(sizes_for(6_847_726, 162_775), 21_595_544, 8) is :vector(team)
    and team.workers == 6
}

fn rounded_memory(method: Method) -> Int {
  method.memory() + match method {
    :compact(chosen) => added_to(chosen.layout.strips_size())
    :vector(team) => team.rounded_by()
    :stretches(relay) => relay.rounded_by()
  }
}

fn leave_room(method: Method, limit: Int) -> Method {
  match method {
    :compact(_) => method
    :vector(team) => :vector(team.thinned(limit))
    :stretches(relay) => :stretches(relay.thinned(limit))
  }
}

type Kibibytes = Int where 1 <= it <= 4 << 20

test "in the tightest limit, workers are taken away just as far as that helps" (
  kibibytes: Kibibytes,
  shift: u8,
  times: u8,
) {
  sizes = sizes_for(kibibytes * kib, (kibibytes * kib) >> (shift % 12))
  roomy = methods.choose(sizes, mib + sizes.short / 8 * (1 + Int(times)), 4)
  limit = roomy.memory()
  for tight in [leave_room(roomy, limit), methods.choose(sizes, limit, 4)] {
    is_least = tight.workers() == 1 or tight is :compact(_)
    expect rounded_memory(tight) <= limit + if is_least { 2 * mib } else { 768 * kib }
  }

  expect leave_room(roomy, max(rounded_memory(roomy) - 768 * kib, limit)) == roomy
}

// A single worker's stacks take a MiB less, which is what makes room for this.
test "stretches with one worker are never rounded up by more than 2 MiB" {
  set_time_limit(120s)
  for short in mib..33 * mib by 16 * kib {
    sizes = sizes_for(1 << 30, short)
    for stretch in stretch_plan.layouts(sizes) {
      limit = stretch.memory(1)
      expect rounded_memory(methods.choose(sizes, limit, 1)) <= limit + 2 * mib
    }
  }
}
