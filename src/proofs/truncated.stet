// Why each node of the transform has its roots.
part of truncated

// Going down to a node of `span / times` coefficients divides the twist exactly.
pub proof fn roots_below(ring: Ring, twist: Int, span: Int, times: Int) {
  require has_roots(ring, twist, span), 1 <= times <= span, times.is_power_of_two()
  claim span == span / times * times and twist == twist / times * times
  claim has_roots(ring, twist / times, span / times)

  powers.divide(times, span)
  (share, laps) = (span / times, twist / span)
  prove twist == laps * share * times
}

// Adding a multiple of `step`, which is a power of two, keeps the roots of any node no larger.
proof fn turned_roots(ring: Ring, twist: Int, span: Int, step: Int) {
  require has_roots(ring, twist, span),
    span <= step,
    twist + step <= 2 * ring.bits(),
    step.is_power_of_two()
  claim has_roots(ring, twist + step, span)
}

pub proof fn children_have_roots(ring: Ring, twist: Int, span: Int) {
  require has_roots(ring, twist, span), span >= 2
  claim span % 2 == 0 and twist % 2 == 0
  claim has_roots(ring, twist / 2, span / 2) and has_roots(ring, twist / 2 + ring.bits(), span / 2)

  roots_below(ring, twist, span, 2)
  turned_roots(ring, twist / 2, span / 2, ring.bits())
}

pub proof fn parts_have_roots(ring: Ring, twist: Int, span: Int) {
  spec parts = parts_of(span)
  spec (root, share, bits) = (twist / parts, span / parts, ring.bits())

  require has_roots(ring, twist, span), span >= 2

  claim span == parts * share and twist == parts * root
  claim has_roots(ring, root, share) and has_roots(ring, root + bits, share)
  claim if parts == 4 {
    has_roots(ring, root + bits / 2, share) and has_roots(ring, root + bits + bits / 2, share)
  }

  children_have_roots(ring, twist, span)
  if parts == 4 {
    children_have_roots(ring, twist / 2, span / 2)
    children_have_roots(ring, twist / 2 + bits, span / 2)
  }
}

// The two nodes that a transform of `count` values goes on to.
proof fn halves_have_roots(ring: Ring, twist: Int, count: Size) {
  spec half = span_of(count) / 2
  spec upper = span_of(count - half)

  require count >= 2, has_roots(ring, twist, span_of(count))

  claim 1 <= upper <= half < count and span_of(count) == 2 * half and half / upper >= 1
  claim span_of(half) == half and slots_for(half) == half and slots_for(count) == half + upper
  claim has_roots(ring, twist / 2, half)
    and has_roots(ring, (twist / 2 + ring.bits()) / (half / upper), upper)

  children_have_roots(ring, twist, span_of(count))
  powers.divide(upper, half)
  roots_below(ring, twist / 2 + ring.bits(), half, half / upper)
}
