type Exponent = Int where 0 <= it <= 40

fn course_for(sizes: Sizes, limit: Int) -> Course? {
  method = methods.choose(sizes, limit, 4) catch _ { return none }
  if method.is_in_memory() { return none }
  Course(method, sizes, method.files(sizes.product()).per_grid, method.workers())
}

test "the stages cover the traffic, read each grid once, and have at most one grid more" (
  exponents: (Exponent, Exponent, Exponent),
  fractions: (u8, u8),
  is_square: Bool,
) {
  long = (1 << exponents.0) * (256 + Int(fractions.0)) / 256
  sizes = Sizes { long, short: if is_square { long } else { long >> (exponents.1 / 4) }, is_square }

  limit = (1 << (exponents.0 * (40 + exponents.2) / 80)) * (256 + Int(fractions.1)) / 16
  course = course_for(sizes, limit) else return
  files = methods.choose(sizes, limit, 4).files(sizes.product())

  // What the steps leave out is a short operand, and the top of the last stretch's product.
  planned = course.stages.sum(stage => stage.steps * stage.step_bytes + 2 * stage.overhead)
  expect course.total <= planned + 16

  all_inputs = course.stages.flat_map(stage => copy stage.inputs)
  expect all_inputs.sorted() == List.filled_by(course.stages.size - 1, stage => stage)
  for number, stage in course.stages {
    held = course.waiting_at(number).sum(earlier => course.stages[earlier].outputs.sum())
    expect held + stage.outputs.sum() <= (files.grids + 1) * files.per_grid.sum()
  }
}

test "a large job saves about twenty times, and counts up to 99%" {
  sizes = Sizes { long: 2 << 30, short: 2 << 30, is_square: false }
  course = course_for(sizes, 64 << 20) else panic("it needs scratch files")
  expect course.stages.map(stage => stage.steps.ceil_div(course.batch_size(stage, 500)))
    == [4, 4, 7, 4, 0, 0]
  expect List.filled_by(5, stage => course.percent_done(stage, 0)) == [0, 19, 39, 79, 99]
}
