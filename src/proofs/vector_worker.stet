// Why a sound shape gives each of the passes' transforms its roots.
part of vector_worker

proof fn columns_have_roots(shape: Shape) {
  require shape.is_sound()
  claim has_roots(shape.ring, 0, span_of(shape.rows))
    and has_roots(shape.ring, 0, span_of(shape.rows / 2))
  claim has_roots(shape.ring, 0, shape.columns)
}

proof fn rows_divide_order(shape: Shape) {
  spec (span, order) = (span_of(shape.rows), 2 * shape.ring.bits())

  require shape.is_sound()

  claim span.trailing_zeros() <= 32 and order % (1 << span.trailing_zeros()) == 0
  claim order >> span.trailing_zeros() == order / span and (order / span).is_power_of_two()

  columns_have_roots(shape)
  powers.multiply(16, shape.ring.size)
}

proof fn rows_have_roots(shape: Shape, twist: Int) {
  spec (span, order) = (span_of(shape.rows), 2 * shape.ring.bits())

  require shape.is_sound(), twist >= 0, span <= order, twist % (order / span) == 0

  claim 2 * twist % shape.columns == 0
  claim if shape.second is :held { twist % 64 == 0 }

  rows_divide_order(shape)
  (step, laps) = (order / span, twist / (order / span))
  is_multiple(2 * step, span, shape.columns, laps)
  if shape.second is :held { is_multiple(step, span, 64, laps) }
}

proof fn is_multiple(step: Int, span: Int, factor: Int, laps: Int) {
  require step >= 0, span >= 1, factor >= 1, laps >= 0, step * span % (span * factor) == 0
  claim laps * step % factor == 0

  times = step * span / (span * factor)
  prove step * span == times * factor * span
}

// `from` is in the same run as `at`, and no later.
proof fn run_has_room(at: Int, from: Int, run_size: Int) {
  require run_size >= 1, at >= 0, at - at % run_size <= from <= at
  claim from % run_size + at - from == at % run_size
}
