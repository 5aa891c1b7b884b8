// Which requests are taken for the job that's saved. These run whole jobs, as resume.tests does.
import file_details
import system { FakeDisk }
import ./resume {
  Case, Resume, SavedLayoutNeeds, compact, cut_power, expect_nothing_left, options, packed, run,
  saved_files, set_up, stop_after_saves, stretches, tiny, unbroken_run,
}
import ./saves { InUse, Store }

with Fs, Disk, FileInfo, FileControl = FakeDisk.new()

// Before the product has its name.

test "no refusal harms the saved work" {
  (request, product) = set_up(Case { ..each(compact, stretches, packed), dropped: each(0, 7) })
  stop_after_saves(request, 3)
  (saved, stat) = (saved_files(), io.open("b").stat())

  io.copy_file("b", "work/c")
  file_details.set_times("work/c", stat.modified, stat.modified)
  expect run(Request { ..request, b: "work/c" }, options) fails OtherJob.operands
  expect run(Request { ..request, b: "a", limit: 1 << 30 }, options) fails OtherJob.operands
  io.remove("work/c")

  expect run(
    Request { ..request, product: "q" },
    Resume { ..options, name: "q" },
  ) fails OtherJob.product
  expect run(
    Request { ..request, product: "work/p" },
    Resume { ..options, home: "work" },
  ) fails OtherJob.product
  for dropped in [0, 7, 8].filter(count => count != request.dropped) {
    expect run(Request { ..request, dropped }, options) fails OtherJob.dropped(request.dropped)
  }

  expect run(Request { ..request, limit: 400 }, options) fails SavedLayoutNeeds { .. }

  file_details.set_times("b", system.FileTime.from_seconds(1), stat.modified)
  expect run(request, options) fails OtherJob.changed_operand
  io.open_to_write("b").resize(stat.size + 1)
  file_details.set_times("b", stat.modified, stat.modified)
  expect run(request, options) fails OtherJob.changed_operand
  io.open_to_write("b").resize(stat.size)
  file_details.set_times("b", stat.modified, stat.modified)

  other = Store.open("work")
  expect run(request, options) fails InUse {}
  drop(other)

  expect saved_files() == saved and io.read("p") == "an earlier product".bytes
  expect run(request, options).earlier is not none and io.read("p") == product
  expect_nothing_left()
}

test "operands of one size may change places, and the folder may be moved" {
  (request, product) = set_up(Case { ..compact, short: compact.long })
  stop_after_saves(request, each(1, 6, 10))
  io.rename("work", "moved")
  expect run(Request { ..request, a: "./b", b: "a", scratch_folder: "moved" }, options).earlier
    is not none
  io.rename("moved", "work")
  expect io.read("p") == product
  expect_nothing_left()
}

// Around the moment that it gets its name.

test "another count is refused to the very end, even once the product has its name" {
  (request, product) = set_up(Case { ..tiny, dropped: 33 })
  (_, changes) = unbroken_run(request)
  _ = cut_power(request, changes - each(0..30), 0)
  if not io.exists("work/bigmul-saved.progress") { return }

  expect run(Request { ..request, dropped: each(0, 32) }, options) fails OtherJob.dropped(33)
  expect run(request, options).product_size == product.size and io.read("p") == product
}

test "a product that replaces an operand is made once, wherever the power is cut" {
  set_time_limit(120s)
  (usual, product) = set_up(Case { ..tiny, dropped: each(0, 33) })
  (_, changes) = unbroken_run(usual)
  (request, own) = (Request { ..usual, product: "a" }, Resume { ..options, name: "a" })
  Disk.power_loss_after = changes - each(0..30)
  _ = run(request, own) catch io.Error(_) {}
  Disk.restart(each(0..4))

  if io.read("a") != product or io.list_names("work") != ["mine"] { _ = run(request, own) }
  expect io.read("a") == product
  expect_nothing_left()
}

test "a product that replaces a link to an operand is made once, wherever the power is cut" {
  set_time_limit(120s)
  (usual, product) = set_up(tiny)
  (_, changes) = unbroken_run(usual)
  io.remove("p")
  file_details.make_symlink("a", "p")
  file_details.make_symlink("p", "link")
  request = Request { ..usual, a: each<Path>("p", "link", "a") }
  _ = cut_power(request, changes - each(0..20), each(0..2))

  if io.read("p") != product or io.list_names("work") != ["mine"] { _ = run(request, options) }
  expect io.read("p") == product and io.list_names("work") == ["mine"]
}

test "a job that multiplies the finished product isn't taken for the one that made it" {
  (request, product) = set_up(tiny)
  (_, changes) = unbroken_run(request)
  _ = cut_power(request, changes - each(0..20), 0)
  if io.read("p") != product or not io.exists("work/bigmul-saved.progress") { return }
  expect run(Request { ..request, a: "p" }, options) fails OtherJob.operands
}
