test "in every layout, the passes do each level once, on each element once, within their room" {
  for layout in compact_plan.layouts(each(3, 100), false) {
    var depth = 0
    for number in 0..layout.column_passes() {
      pass = if number == 0 { outer_pass(layout) } else { inner_pass(layout, number) }
      expect pass.depth == depth and pass.levels >= 1
      depth += pass.levels

      carries = if number == 0 { layout.carries_size() } else { 0 }
      expect pass.strip_size() + carries <= layout.strips_size()

      var seen = List<Int>(), buffer = List.filled(pass.strip_size(), u8(0))
      for i in 0..pass.strip_count() {
        pass.strip(i).each_run(edit buffer, (first, edit run) => {
          for k in 0..run.size / layout.cutting.element_size { seen.push(first + k) }
        })
      }

      expect seen.sorted() == List.filled_by(layout.cutting.count(), i => i)
    }

    expect depth + layout.row_levels == layout.cutting.levels
  }
}

test "strips are as wide as their room allows" {
  cutting = compact_plan.Cutting(1000, 6)
  column = 4 * cutting.element_size
  widths = [1, 3, 4, 7, 100].map(columns => Pass(cutting, 1, 2, columns * column).width)
  expect widths == [1, 2, 4, 4, 8]
}
