// Jobs with --resume, on a simulated disk. identity.tests, saved_draft.tests and
// resume_damage.tests have more, and share the helpers that come first here.
import file_details
import system { FakeDisk }
import ./course { Course }
import ./resumable { Stopped }
import ./samples { Kind, product_of, sample }

with Fs, Disk, FileInfo, FileControl = FakeDisk.new()

// With no short operand, it's a square.
pub data Case {
  long: Size,
  short: Size?,
  limit: Int,
  cores: Int = 1,
  kind: Kind = :noise,
  dropped: Int = 0,
}

pub const tiny = Case { long: 40, short: 30, limit: 900 }
pub const compact = Case { long: 3000, short: 2500, limit: 1500 }
pub const stretches = Case { long: 40_000, short: 30, limit: 8 << 10, cores: 2 }
const vector = Case { long: 70_000, short: 28_000, limit: 181_720 }
const held = Case { ..vector, limit: 280 << 10 }
pub const packed = Case { ..vector, limit: 190 << 10 }
const square = Case { long: 262_000, short: none, limit: 700 << 10, cores: 2 }

pub const cases: List<Case> = [
  tiny,
  compact,
  Case { ..compact, short: none, kind: :ones },
  stretches,
  vector,
  held,
  packed,
  square,
  Case { ..tiny, dropped: 33 },
  Case { ..compact, short: none, kind: :ones, dropped: 3001 },
  Case { ..stretches, dropped: 1 },
  Case { ..packed, dropped: 49_003 },
  Case { ..square, kind: :runs, dropped: 500_001 },
]

pub const options = Resume { home: ".", name: "p" }

// Returns the request, and the product that it should give.
pub fn set_up(case: Case) -> (Request, List<u8>) {
  a = sample(case.kind, case.long, 1)
  b = if case.short is some(size) { sample(case.kind, size, 2) } else { copy a }
  io.make_folders("work")
  io.save("a", a)
  io.save("b", b)
  io.save("p", "an earlier product")
  io.save("work/mine", "not the program's")
  request = Request {
    a: "a",
    b: if case.short is none { "a" } else { "b" },
    product: "p",
    scratch_folder: "work",
    limit: case.limit,
    cores: case.cores,
    dropped: case.dropped,
  }

  (request, product_of(a, b, case.dropped))
}

pub fn expect_nothing_left() {
  expect io.list_names(".") == ["a", "b", "p", "work"] and io.list_names("work") == ["mine"]
  expect io.read("work/mine") == "not the program's".bytes
}

// By the disk's own count.
fn bytes_moved() -> Int {
  Disk.read_at.calls.sum(call => if call.result is :ok(count) { count } else { 0 })
    + Disk.write_at.calls.sum(call => if call.result is :done { call.args.data.size } else { 0 })
}

// Returns an unbroken run's report, and the number of changes that it makes to the disk.
pub fn unbroken_run(request: Request) -> (Report, Int) {
  before = Disk.changes_tried
  report = run(request, options)
  changes = Disk.changes_tried - before
  io.save("p", "an earlier product")
  (report, changes)
}

// Returns whether the run got to its end first.
pub fn cut_power(request: Request, changes: Int, seed: Int) -> Bool {
  Disk.power_loss_after = changes
  is_done = {
    _ = run(request, options)
    true
  } catch io.Error(_) {
    false
  }

  Disk.restart(seed)
  is_done
}

// Returns the percentage that's done, or none if the run finished.
pub fn run_slice(request: Request, stop_after: Int) -> Int? {
  _ = run(request, Resume { ..options, stop_after }) catch Stopped { percent_done } {
    return percent_done
  }

  none
}

// Stops after this many saves, or at the last one if there are fewer.
pub fn stop_after_saves(request: Request, count: Int) {
  for _ in 0..count {
    _ = run_slice(request, 1) else panic("the last save is a stop")
    var store = Store.open("work")
    Loaded { record, .. } = store.load() else panic("it was saved")
    method = methods.choose(record.job.sizes, request.limit, request.cores)
    if record.progress.stage == Course(method, record.job.sizes, record.parts, 1).stages.size {
      return
    }
  }
}

// The names of the record, the tag, the stages' files and the draft.
pub fn saved_names() -> List<Text> {
  Fs.files.keys()
    .filter(name => name.contains("bigmul-saved.") or name.ends_with(".partial"))
    .sorted()
}

pub fn saved_files() -> List<(Text, List<u8>)> { saved_names().map(name => (name, Fs.files[name])) }

// It holds no work, and is only needed if the record can't be read.
pub fn is_tag(name: Str) -> Bool { name.starts_with("work/bigmul-saved.tag-") }

// Unbroken runs.

test "the cases have every kind of layout" {
  methods =
    [compact, stretches, vector, held, packed, square].map(case => job.run(set_up(case).0).method)
  expect methods[0] is :compact(chosen) and chosen.layout.column_passes() > 1
  expect methods[1] is :stretches(relay) and relay.workers == 2
  expect methods[2] is :vector(team)
    and team.shape.second is :gridded
    and team.shape.storage is :files
  expect methods[3] is :vector(team) and team.shape.second is :held and team.shape.storage is :files
  expect methods[4] is :vector(team) and team.shape.storage is :packed
  expect methods[5] is :vector(team) and team.shape.storage is :packed and team.workers == 2
}

test "a fresh run has the layout and scratch traffic of one that doesn't save, and counts truly" {
  (request, product) = set_up(each(cases))
  plain = job.run(request)
  io.remove("p")
  before = bytes_moved()
  report = run(request, options)
  expect bytes_moved() - before == report.moved.all().total() + report.checks.total()
  expect report.method == plain.method and report.buffers == plain.buffers
  expect report.moved.scratch == plain.moved.scratch and report.earlier is none
  expect report.moved.operands == plain.moved.operands and report.checks == plain.checks
  expect io.read("p") == product
  expect_nothing_left()
}

// Power cuts.

fn check_one_stop(case: Case, changes_of: fn(Int) -> Int, seed: Int) {
  (request, product) = set_up(case)
  (unbroken, changes) = unbroken_run(request)
  before = bytes_moved()
  _ = cut_power(request, changes_of(changes), seed)
  first = bytes_moved() - before
  earlier = io.read("p")
  expect earlier == product or earlier == "an earlier product".bytes
  was_over = earlier == product and io.list_names("work") == ["mine"]

  report = run(request, options)
  expect io.read("p") == product and report.product_size == product.size

  // The dropped bytes aren't read again once their remainders are saved, which is after the passes.
  cut = min(case.dropped, (case.long + (case.short else case.long)).round_up(8))
  expect report.checks == unbroken.checks
    or (report.moved.all() == report.moved.saves
      and report.checks == Traffic { read: unbroken.checks.read - cut })
  expect_nothing_left()
  if was_over { return }

  // If the second run has only the check to do, the first may have done some or all of it too.
  (total, second) = (unbroken.moved.all().total(), report.moved.all().total())
  check = if report.moved.all() == report.moved.saves { unbroken.checks.total() } else { 0 }
  records = if case.long == tiny.long { 600 } else { 0 }
  expect first + second - check - total <= max(total / 10, 2 * unbroken.buffers + records)
  expect (report.earlier else 0) <= first
}

test "after a power cut at any change, a tiny job is finished by the same request" {
  set_time_limit(120s)
  at = each(0..220)
  check_one_stop(tiny, changes => {
    expect changes < 220
    at
  }, each(0, 1, 2))
}

test "after a power cut near its end, a job that drops bytes is finished by the same request" {
  set_time_limit(120s)
  back = each(0..50)
  case = each(
    Case { ..tiny, dropped: 1 },
    Case { ..tiny, dropped: 99 },
    Case { ..stretches, dropped: 30_001 },
  )
  check_one_stop(case, changes => changes - back, each(0, 1, 2))
}

test "a power cut anywhere in any kind of job costs at most a tenth, or the workers' strips" (
  place: u16,
  seed: u8,
) {
  set_time_limit(120s)
  check_one_stop(cases[place % cases.size], changes => place / cases.size * 7919 % changes, seed)
}

test "power cuts one after another, with other limits and cores, still end in the product" (
  which: u8,
  cuts: [u16; 6],
) {
  set_time_limit(120s)
  case = cases[which % cases.size]
  (request, product) = set_up(case)
  (_, changes) = unbroken_run(request)
  for i, cut in cuts {
    _ = cut_power(Request { ..request, cores: 1 + i % 3 }, Int(cut) * 7919 % (changes / 2), cut)
    expect io.read("p") == product or io.read("p") == "an earlier product".bytes
  }

  report = run(Request { ..request, limit: 4 * case.limit, cores: 3 }, options)
  expect io.read("p") == product and report.buffers <= 4 * case.limit
  expect_nothing_left()
}

test "a job that was stopped before its first save starts afresh, in the best layout" {
  (request, product) = set_up(compact)
  expect not cut_power(request, 40, 0) and not saved_names().is_empty()
  expect run(Request { ..request, b: "a" }, options) fails OtherJob.operands
  report = run(Request { ..request, limit: 1 << 20 }, options)
  expect report.method.is_in_memory() and report.earlier is none and io.read("p") == product
  expect_nothing_left()
}

test "a product in memory that's killed leaves no draft once it has succeeded" {
  (request, product) = set_up(Case { ..tiny, limit: 1 << 20 })
  _ = cut_power(request, each(0..16), each(0..4))
  _ = run(request, options)
  expect io.read("p") == product
  expect_nothing_left()
}

// Slices, as with --stop-after.

test "every slice makes progress, stops soon after its size, and is counted by the last" {
  set_time_limit(120s)
  (request, product) = set_up(each(cases))
  (unbroken, _) = unbroken_run(request)
  total = unbroken.moved.all().total()
  size = each(0, total / 3)
  var percents = List<Int>(), earlier = 0
  while percents.last() != 99 {
    before = bytes_moved()
    percents.push(run_slice(request, size) else break)
    moved = bytes_moved() - before
    expect size <= moved <= size + max(total / 10, 2 * unbroken.buffers + 600)
    expect io.read("p") == "an earlier product".bytes and percents.size < 100
    earlier += moved
  }

  expect percents.is_sorted() and percents.size >= 2
  if io.read("p") != product { expect run(request, options).earlier == earlier }
  expect io.read("p") == product
  expect_nothing_left()
}

test "a slice with nothing more to save finishes" {
  (request, product) = set_up(each(tiny, stretches))
  var slices = 0
  while run_slice(request, 1) is not none {
    slices += 1
    expect slices < 100
  }

  expect io.read("p") == product
  expect_nothing_left()
}

// Disk space.

fn room_needed(request: Request) -> Int {
  _ = run(request, options) catch room.TooLittleRoom(shortage) { return shortage.needed }
  panic("the run was to be refused")
}

test "a job asks for at most one grid more, and that's enough for all of its slices" {
  set_time_limit(120s)
  (request, product) = set_up(each(cases))
  Fs.free_bytes = 0
  plain = {
    _ = job.run(request)
    0
  } catch room.TooLittleRoom(shortage) {
    shortage.needed
  }

  needed = room_needed(request)
  Fs.free_bytes = needed - 1
  expect room_needed(request) == needed
  expect_nothing_left()

  // Besides the grid, two records take a block each.
  sizes = job.sizes_of(Operand.open(request.a), Operand.open(request.b))
  grid = methods.choose(sizes, request.limit, request.cores).files(sizes.product()).per_grid
  expect needed <= plain + grid.sum(size => size.round_up(4096)) + 2 * 4096

  Fs.free_bytes = needed
  while run_slice(request, 1) is not none {}
  expect io.read("p") == product
}

test "a full disk leaves the saved work, and going on needs only the room that isn't held" {
  (request, product) = set_up(packed)
  stop_after_saves(request, 2)

  // Of three grids and two records it holds one of each. This disk gives a record 512 bytes.
  (saved, rest) = (saved_files(), 2 * 24 * 8192 + 2 * 4096 - 512)
  Fs.free_bytes = 0
  expect room_needed(request) == rest and saved_files() == saved

  Fs.free_bytes = rest
  Disk.write_at.answer_next(:failed(:full))
  expect run(request, options) fails io.Error { reason: :full, .. }
  expect run(request, options).earlier is not none and io.read("p") == product
  expect_nothing_left()
}

// As `cp -al` does. Returns the names of the saved files, whose links are numbered in that order.
pub fn back_up() -> List<Text> {
  io.make_folders("backup")
  names = saved_names()
  for i, name in names {
    file_details.make_hard_link(system.any_path(name), "backup/{i}")
  }

  names
}

test "the room that's asked for is enough, though a backup of hard links keeps the saved files" (
  choices: [u8; 2],
) {
  set_time_limit(120s)
  (request, product) = set_up(cases[choices[0] % cases.size])
  stop_after_saves(request, 1 + choices[1] % 30)
  _ = back_up()
  Fs.free_bytes = 0
  _ = run(request, options) catch room.TooLittleRoom(shortage) {
    Fs.free_bytes = shortage.needed
    run(request, options)
  }

  expect io.read("p") == product
}
