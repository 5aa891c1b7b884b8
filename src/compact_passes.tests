import io
import system { FakeDisk }
import ./compact_plan { Cutting, Layout }
import ./samples { Kind, cut_for, draft_of, operand_of, product_of, sample }

with Fs, Disk, FileInfo, FileControl = FakeDisk.new()

type Length = Int where 0 <= it <= 600

fn check_plan(chosen: Plan, a: [u8], b: [u8], dropped: Int = 0) {
  first = operand_of("a", a)
  second = operand_of("b", b)
  product = io.create_new("product", replacing: none)
  var workspace = Workspace(chosen), sum = Sum(a.size + b.size, dropped)
  moved = workspace.multiply(first, second, product, edit sum, ".")
  expect io.read("product") == draft_of(a, b, dropped)
  sum.finish(product)

  expect io.read("product") == product_of(a, b, dropped)
  expect io.list_names(".") == ["a", "b", "product"]
  expect workspace.size() == chosen.memory()
  expect moved.operands
    == Traffic { read: if chosen.layout.is_square { a.size } else { a.size + b.size } }
  expect moved.scratch.total() == chosen.layout.traffic()
  expect moved.product == Traffic { written: (a.size + b.size).round_up(8) }
  io.remove("product", durable: false)
}

test "any layout gives the exact product, and moves what was planned" (
  lengths: (Length, Length),
  kinds: (Kind, Kind),
  has_workers: Bool,
  is_square: Bool,
  seed: u32,
) {
  a = sample(kinds.0, lengths.0, seed)
  b = if is_square { copy a } else { sample(kinds.1, lengths.1, Int(seed) + 1) }

  // The layouts with the most pieces are slow here, and the next test has some.
  layouts =
    compact_plan.layouts(a.size + b.size, is_square).filter(layout => layout.cutting.levels <= 6)
  layout = layouts[Int(seed) % layouts.size]
  chosen = Plan { layout, workers: if has_workers { 4 } else { 1 } }
  check_plan(chosen, a, b, cut_for(a.size + b.size, seed))
}

// With 256 bytes in all, the pieces fill the grid, so the coefficients are as large as they get.
test "every bit set, in every layout" {
  (size, is_square) = each((128, false), (255, false), (128, true))
  layout = each(compact_plan.layouts(256, is_square))
  check_plan(Plan { layout, workers: 1 }, sample(:ones, size, 0), sample(:ones, 256 - size, 0))
}

test "a ring that has to grow to hold its roots of unity" {
  layout = Layout { cutting: Cutting(8192, 10), row_levels: 4, column_levels: 4, is_square: false }
  expect layout.cutting.element_size == 1024 / 16 + 8
  kind = each(Kind.noise, :ones)
  check_plan(Plan { layout, workers: 2 }, sample(kind, 4099, 1), sample(kind, 4093, 2))
}
