import bytes
import file_details
import system { FakeDisk }
import ./course { Course }
import ./resumable { Stopped }
import ./room
import ./samples { Kind, product_of, sample }
import ./saves { InUse }

with Fs, Disk, FileInfo, FileControl = FakeDisk.new()

// With no short operand, it's a square.
data Case {
  long: Size,
  short: Size?,
  limit: Int,
  cores: Int = 1,
  kind: Kind = :noise,
  dropped: Int = 0,
}

const tiny = Case { long: 40, short: 30, limit: 900 }
const compact = Case { long: 3000, short: 2500, limit: 1500 }
const stretches = Case { long: 40_000, short: 30, limit: 8 << 10, cores: 2 }
const vector = Case { long: 70_000, short: 28_000, limit: 181_720 }
const held = Case { ..vector, limit: 280 << 10 }
const packed = Case { ..vector, limit: 190 << 10 }
const square = Case { long: 262_000, short: none, limit: 700 << 10, cores: 2 }

const cases: List<Case> = [
  tiny,
  compact,
  Case { ..compact, short: none, kind: :ones },
  stretches,
  vector,
  held,
  packed,
  square,
  Case { ..tiny, dropped: 33 },
  Case { ..compact, short: none, kind: :ones, dropped: 3001 },
  Case { ..stretches, dropped: 1 },
  Case { ..packed, dropped: 49_003 },
  Case { ..square, kind: :runs, dropped: 500_001 },
]

const options = Resume { home: ".", name: "p" }

// Returns the request, and the product that it should give.
fn set_up(case: Case) -> (Request, List<u8>) {
  a = sample(case.kind, case.long, 1)
  b = if case.short is some(size) { sample(case.kind, size, 2) } else { copy a }
  io.make_folders("work")
  io.save("a", a)
  io.save("b", b)
  io.save("p", "an earlier product")
  io.save("work/mine", "not the program's")
  request = Request {
    a: "a",
    b: if case.short is none { "a" } else { "b" },
    product: "p",
    scratch_folder: "work",
    limit: case.limit,
    cores: case.cores,
    dropped: case.dropped,
  }

  (request, product_of(a, b, case.dropped))
}

fn expect_nothing_left() {
  expect io.list_names(".") == ["a", "b", "p", "work"] and io.list_names("work") == ["mine"]
  expect io.read("work/mine") == "not the program's".bytes
}

// By the disk's own count.
fn bytes_moved() -> Int {
  Disk.read_at.calls.sum(call => if call.result is :ok(count) { count } else { 0 })
    + Disk.write_at.calls.sum(call => if call.result is :done { call.args.data.size } else { 0 })
}

test "a fresh run has the layout and scratch traffic of one that doesn't save, and counts truly" {
  (request, product) = set_up(each(cases))
  plain = job.run(request)
  io.remove("p")
  before = bytes_moved()
  report = run(request, options)
  expect bytes_moved() - before == report.moved.all().total() + report.checks.total()
  expect report.method == plain.method and report.buffers == plain.buffers
  expect report.moved.scratch == plain.moved.scratch and report.earlier is none
  expect report.moved.operands == plain.moved.operands and report.checks == plain.checks
  expect io.read("p") == product
  expect_nothing_left()
}

test "the cases have every kind of layout" {
  methods =
    [compact, stretches, vector, held, packed, square].map(case => job.run(set_up(case).0).method)
  expect methods[0] is :compact(chosen) and chosen.layout.column_passes() > 1
  expect methods[1] is :stretches(relay) and relay.workers == 2
  expect methods[2] is :vector(team)
    and team.shape.second is :gridded
    and team.shape.storage is :files
  expect methods[3] is :vector(team) and team.shape.second is :held and team.shape.storage is :files
  expect methods[4] is :vector(team) and team.shape.storage is :packed
  expect methods[5] is :vector(team) and team.shape.storage is :packed and team.workers == 2
}

// Returns an unbroken run's report, and the number of changes that it makes to the disk.
fn unbroken_run(request: Request) -> (Report, Int) {
  before = Disk.changes_tried
  report = run(request, options)
  changes = Disk.changes_tried - before
  io.save("p", "an earlier product")
  (report, changes)
}

// Returns whether the run got to its end first.
fn cut_power(request: Request, changes: Int, seed: Int) -> Bool {
  Disk.power_loss_after = changes
  is_done = {
    _ = run(request, options)
    true
  } catch io.Error(_) {
    false
  }

  Disk.restart(seed)
  is_done
}

fn check_one_stop(case: Case, changes_of: fn(Int) -> Int, seed: Int) {
  (request, product) = set_up(case)
  (unbroken, changes) = unbroken_run(request)
  before = bytes_moved()
  _ = cut_power(request, changes_of(changes), seed)
  first = bytes_moved() - before
  earlier = io.read("p")
  expect earlier == product or earlier == "an earlier product".bytes
  was_over = earlier == product and io.list_names("work") == ["mine"]

  report = run(request, options)
  expect io.read("p") == product and report.product_size == product.size

  // The dropped bytes aren't read again once their remainders are saved, which is after the passes.
  cut = min(case.dropped, (case.long + (case.short else case.long)).round_up(8))
  expect report.checks == unbroken.checks
    or (report.moved.all() == report.moved.saves
      and report.checks == Traffic { read: unbroken.checks.read - cut })
  expect_nothing_left()
  if was_over { return }

  // If the second run has only the check to do, the first may have done some or all of it too.
  (total, second) = (unbroken.moved.all().total(), report.moved.all().total())
  check = if report.moved.all() == report.moved.saves { unbroken.checks.total() } else { 0 }
  records = if case.long == tiny.long { 600 } else { 0 }
  expect first + second - check - total <= max(total / 10, 2 * unbroken.buffers + records)
  expect (report.earlier else 0) <= first
}

test "after a power cut at any change, a tiny job is finished by the same request" {
  set_time_limit(120s)
  at = each(0..220)
  check_one_stop(tiny, changes => {
    expect changes < 220
    at
  }, each(0, 1, 2))
}

test "after a power cut near its end, a job that drops bytes is finished by the same request" {
  set_time_limit(120s)
  back = each(0..50)
  case = each(
    Case { ..tiny, dropped: 1 },
    Case { ..tiny, dropped: 99 },
    Case { ..stretches, dropped: 30_001 },
  )
  check_one_stop(case, changes => changes - back, each(0, 1, 2))
}

test "a power cut anywhere in any kind of job costs at most a tenth, or the workers' strips" (
  place: u16,
  seed: u8,
) {
  set_time_limit(120s)
  check_one_stop(cases[place % cases.size], changes => place / cases.size * 7919 % changes, seed)
}

test "power cuts one after another, with other limits and cores, still end in the product" (
  which: u8,
  cuts: [u16; 6],
) {
  set_time_limit(120s)
  case = cases[which % cases.size]
  (request, product) = set_up(case)
  (_, changes) = unbroken_run(request)
  for i, cut in cuts {
    _ = cut_power(Request { ..request, cores: 1 + i % 3 }, Int(cut) * 7919 % (changes / 2), cut)
    expect io.read("p") == product or io.read("p") == "an earlier product".bytes
  }

  report = run(Request { ..request, limit: 4 * case.limit, cores: 3 }, options)
  expect io.read("p") == product and report.buffers <= 4 * case.limit
  expect_nothing_left()
}

test "a product that replaces an operand is made once, wherever the power is cut" {
  set_time_limit(120s)
  (usual, product) = set_up(Case { ..tiny, dropped: each(0, 33) })
  (_, changes) = unbroken_run(usual)
  (request, own) = (Request { ..usual, product: "a" }, Resume { ..options, name: "a" })
  Disk.power_loss_after = changes - each(0..30)
  _ = run(request, own) catch io.Error(_) {}
  Disk.restart(each(0..4))

  if io.read("a") != product or io.list_names("work") != ["mine"] { _ = run(request, own) }
  expect io.read("a") == product
  expect_nothing_left()
}

// Returns the percentage that's done, or none if the run finished.
fn run_slice(request: Request, stop_after: Int) -> Int? {
  _ = run(request, Resume { ..options, stop_after }) catch Stopped { percent_done } {
    return percent_done
  }

  none
}

test "every slice makes progress, stops soon after its size, and is counted by the last" {
  set_time_limit(120s)
  (request, product) = set_up(each(cases))
  (unbroken, _) = unbroken_run(request)
  total = unbroken.moved.all().total()
  size = each(0, total / 3)
  var percents = List<Int>(), earlier = 0
  while percents.last() != 99 {
    before = bytes_moved()
    percents.push(run_slice(request, size) else break)
    moved = bytes_moved() - before
    expect size <= moved <= size + max(total / 10, 2 * unbroken.buffers + 600)
    expect io.read("p") == "an earlier product".bytes and percents.size < 100
    earlier += moved
  }

  expect percents.is_sorted() and percents.size >= 2
  if io.read("p") != product { expect run(request, options).earlier == earlier }
  expect io.read("p") == product
  expect_nothing_left()
}

test "a slice with nothing more to save finishes" {
  (request, product) = set_up(each(tiny, stretches))
  var slices = 0
  while run_slice(request, 1) is not none {
    slices += 1
    expect slices < 100
  }

  expect io.read("p") == product
  expect_nothing_left()
}

// Stops after this many saves, or at the last one if there are fewer.
fn stop_after_saves(request: Request, count: Int) {
  for _ in 0..count {
    _ = run_slice(request, 1) else panic("the last save is a stop")
    var store = Store.open("work")
    Loaded { record, .. } = store.load() else panic("it was saved")
    method = methods.choose(record.job.sizes, request.limit, request.cores)
    if record.progress.stage == Course(method, record.job.sizes, record.parts, 1).stages.size {
      return
    }
  }
}

// The names of the record, the tag, the stages' files and the draft.
fn saved_names() -> List<Text> {
  Fs.files.keys()
    .filter(name => name.contains("bigmul-saved.") or name.ends_with(".partial"))
    .sorted()
}

fn saved_files() -> List<(Text, List<u8>)> { saved_names().map(name => (name, Fs.files[name])) }

test "no refusal harms the saved work" {
  (request, product) = set_up(Case { ..each(compact, stretches, packed), dropped: each(0, 7) })
  stop_after_saves(request, 3)
  (saved, stat) = (saved_files(), io.open("b").stat())

  io.copy_file("b", "work/c")
  file_details.set_times("work/c", stat.modified, stat.modified)
  expect run(Request { ..request, b: "work/c" }, options) fails OtherJob.operands
  expect run(Request { ..request, b: "a", limit: 1 << 30 }, options) fails OtherJob.operands
  io.remove("work/c")

  expect run(
    Request { ..request, product: "q" },
    Resume { ..options, name: "q" },
  ) fails OtherJob.product
  expect run(
    Request { ..request, product: "work/p" },
    Resume { ..options, home: "work" },
  ) fails OtherJob.product
  for dropped in [0, 7, 8].filter(count => count != request.dropped) {
    expect run(Request { ..request, dropped }, options) fails OtherJob.dropped(request.dropped)
  }

  expect run(Request { ..request, limit: 400 }, options) fails SavedLayoutNeeds { .. }

  file_details.set_times("b", system.FileTime.from_seconds(1), stat.modified)
  expect run(request, options) fails OtherJob.changed_operand
  io.open_to_write("b").resize(stat.size + 1)
  file_details.set_times("b", stat.modified, stat.modified)
  expect run(request, options) fails OtherJob.changed_operand
  io.open_to_write("b").resize(stat.size)
  file_details.set_times("b", stat.modified, stat.modified)

  other = Store.open("work")
  expect run(request, options) fails InUse {}
  drop(other)

  expect saved_files() == saved and io.read("p") == "an earlier product".bytes
  expect run(request, options).earlier is not none and io.read("p") == product
  expect_nothing_left()
}

test "operands of one size may change places, and the folder may be moved" {
  (request, product) = set_up(Case { ..compact, short: compact.long })
  stop_after_saves(request, each(1, 6, 10))
  io.rename("work", "moved")
  expect run(Request { ..request, a: "./b", b: "a", scratch_folder: "moved" }, options).earlier
    is not none
  io.rename("moved", "work")
  expect io.read("p") == product
  expect_nothing_left()
}

test "a job that was stopped before its first save starts afresh, in the best layout" {
  (request, product) = set_up(compact)
  expect not cut_power(request, 40, 0) and not saved_names().is_empty()
  expect run(Request { ..request, b: "a" }, options) fails OtherJob.operands
  report = run(Request { ..request, limit: 1 << 20 }, options)
  expect report.method.is_in_memory() and report.earlier is none and io.read("p") == product
  expect_nothing_left()
}

test "a product in memory that's killed leaves no draft once it has succeeded" {
  (request, product) = set_up(Case { ..tiny, limit: 1 << 20 })
  _ = cut_power(request, each(0..16), each(0..4))
  _ = run(request, options)
  expect io.read("p") == product
  expect_nothing_left()
}

test "an earlier product that's read-only is replaced, and keeps its mode" {
  (request, product) = set_up(tiny)
  file_details.chmod("p", 0o440)
  stop_after_saves(request, 2)
  _ = run(request, options)
  expect io.read("p") == product and file_details.metadata("p", follow: false)?.mode == 0o440
}

// The next run either finds the damage and discards the work, or was never to read those bytes.
fn check_damage(request: Request, product: [u8], is_sure: Bool) {
  is_found = {
    _ = run(request, options)
    false
  } catch failure {
    expect failure is Damaged(_) | FailedCheck(_)
    true
  }

  expect is_found or not is_sure
  expect_nothing_left()
  if is_found {
    expect io.read("p") == "an earlier product".bytes
    expect run(request, options).earlier is none
  }

  expect io.read("p") == product
}

// It holds no work, and is only needed if the record can't be read.
fn is_tag(name: Str) -> Bool { name.starts_with("work/bigmul-saved.tag-") }

type Damage = flip | overwrite(Kind) | extreme_words | cut_short | remove

test "saved work that's damaged or partly missing never gives a wrong product" (
  choices: [u8; 3],
  damage: Damage,
  place: u32,
) {
  set_time_limit(120s)
  (request, product) = set_up(cases[choices[0] % cases.size])
  stop_after_saves(request, 1 + choices[1] % 40)
  names = saved_names()
  name = names[choices[2] % names.size]
  var contents = copy Fs.files[name]
  at = Int(place) * 7919 % max(contents.size, 1)
  match damage {
    :flip => if at < contents.size { contents[at] ^= u8(1) << (place % 8) }
    :overwrite(kind) => contents[at..].copy_from(sample(kind, contents.size - at, place))
    :extreme_words => for i in 0..contents.size / 8 {
      contents.store_le64(8 * i, (u64(1) << 63) - place % 2)
    }
    :cut_short | :remove => contents.truncate(at)
  }

  is_shorter = contents.size < Fs.files[name].size
  Fs.files[name] = contents
  if damage is :remove { io.remove(system.any_path(name)) }

  // A record that's gone may have been moved, so its draft is left for the user to delete.
  // Stretches have no other work in the folder, so then nothing is saved there.
  if damage is :remove and name.ends_with("progress") {
    if saved_names().any(left => left.starts_with("work/") and not is_tag(left)) {
      expect run(request, options) fails Damaged {}
      expect io.read("p") == "an earlier product".bytes and saved_names() == [names[0]]
    }

    expect run(request, options).earlier is none and io.read("p") == product
    io.remove(system.any_path(names[0]))
    return expect_nothing_left()
  }

  is_sure = if damage is :remove {
    not is_tag(name)
  } else {
    is_shorter and name.starts_with("work/")
  }

  check_damage(request, product, is_sure)
}

// Takes a job from its last save to where the draft has been cut short, and returns its name.
fn stop_after_cut(request: Request, product: [u8]) -> Text {
  draft = saved_names()[0]
  for changes in 0..20 {
    expect not cut_power(request, changes, 0)
    if Fs.files[draft] == product { return draft }
  }

  panic("the draft was never cut")
}

test "a draft that's damaged before or after its dropped bytes are cut off is found out" {
  (request, product) = set_up(Case { ..compact, dropped: 2001 })
  stop_after_saves(request, 100)
  draft = if each(false, true) { stop_after_cut(request, product) } else { saved_names()[0] }
  how = each(0..3)
  edit contents = Fs.files[draft]
  match how {
    0 => contents[0] ^= 1
    1 => contents[contents.size - 1] ^= 1
    else => contents.truncate(contents.size - 1)
  }

  check_damage(request, product, true)
}

test "another count is refused to the very end, even once the product has its name" {
  (request, product) = set_up(Case { ..tiny, dropped: 33 })
  (_, changes) = unbroken_run(request)
  _ = cut_power(request, changes - each(0..30), 0)
  if not io.exists("work/bigmul-saved.progress") { return }

  expect run(Request { ..request, dropped: each(0, 32) }, options) fails OtherJob.dropped(33)
  expect run(request, options).product_size == product.size and io.read("p") == product
}

test "an operand that changed but kept its size and time fails the check" {
  (request, _) = set_up(compact)
  stop_after_saves(request, 5)
  (stat, changed) = (io.open("a").stat(), sample(:noise, compact.long, 9))
  io.save("a", changed)
  file_details.set_times("a", stat.modified, stat.modified)
  check_damage(request, product_of(changed, io.read("b")), true)
}

test "a draft that has become a link to the earlier product isn't written through" {
  (request, product) = set_up(stretches)
  stop_after_saves(request, 1)
  draft = system.any_path(saved_names()[0])
  io.remove(draft)
  file_details.make_symlink("p", draft)
  check_damage(request, product, true)
}

fn room_needed(request: Request) -> Int {
  _ = run(request, options) catch room.TooLittleRoom(shortage) { return shortage.needed }
  panic("the run was to be refused")
}

test "a job asks for at most one grid more, and that's enough for all of its slices" {
  set_time_limit(120s)
  (request, product) = set_up(each(cases))
  Fs.free_bytes = 0
  plain = {
    _ = job.run(request)
    0
  } catch room.TooLittleRoom(shortage) {
    shortage.needed
  }

  needed = room_needed(request)
  Fs.free_bytes = needed - 1
  expect room_needed(request) == needed
  expect_nothing_left()

  // Besides the grid, two records take a block each.
  sizes = job.sizes_of(Operand.open(request.a), Operand.open(request.b))
  grid = methods.choose(sizes, request.limit, request.cores).files(sizes.product()).per_grid
  expect needed <= plain + grid.sum(size => size.round_up(4096)) + 2 * 4096

  Fs.free_bytes = needed
  while run_slice(request, 1) is not none {}
  expect io.read("p") == product
}

test "a full disk leaves the saved work, and going on needs only the room that isn't held" {
  (request, product) = set_up(packed)
  stop_after_saves(request, 2)

  // Of three grids and two records it holds one of each. This disk gives a record 512 bytes.
  (saved, rest) = (saved_files(), 2 * 24 * 8192 + 2 * 4096 - 512)
  Fs.free_bytes = 0
  expect room_needed(request) == rest and saved_files() == saved

  Fs.free_bytes = rest
  Disk.write_at.answer_next(:failed(:full))
  expect run(request, options) fails io.Error { reason: :full, .. }
  expect run(request, options).earlier is not none and io.read("p") == product
  expect_nothing_left()
}

// As `mv work/bigmul-saved.* big` does. Returns the request that goes on there.
fn move_work(request: Request) -> Request {
  io.make_folders("big")
  for name in io.list_names("work").filter(name => name != "mine") {
    io.rename("work/{name}", "big/{name}")
  }

  Request { ..request, scratch_folder: "big" }
}

test "a job whose files were moved is finished after a new one has begun in their folder" {
  (request, product) = set_up(compact)
  stop_after_saves(request, 100)
  moved = move_work(request)
  expect run_slice(Request { ..request, a: "b" }, 1) is not none
  expect run(moved, options).earlier is not none and io.read("p") == product
}

// Cuts the power at one of a job's changes, which `place` chooses, unless the job ends first.
fn stop_somewhere(request: Request, place: Int, changes: Int) {
  _ = cut_power(request, place * 7919 % changes, place) catch Damaged {} { Disk.restart(place) }
}

test "whatever is done in the folder that a job was moved from, its files stay and it finishes" (
  choices: [u8; 3],
  places: [u16; 4],
) {
  set_time_limit(120s)
  (request, product) = set_up([tiny, stretches, Case { ..tiny, dropped: 33 }][choices[0] % 3])
  (_, changes) = unbroken_run(request)
  stop_somewhere(request, places[0], changes)
  if not io.exists("work/bigmul-saved.progress") or io.read("p") == product { return }
  moved = move_work(request)
  saved = saved_files()

  // The new job may be alike or in memory, and may find what looks like damaged work.
  stray = ["mine", "bigmul-saved.0-0", "bigmul-saved.progress"][choices[1] % 3]
  io.save("work/{stray}", "not the program's")
  other = [request, Request { ..request, a: "b" }, Request { ..request, limit: 1 << 20 }]
  for place in places[1..] { stop_somewhere(other[choices[2] % 3], place, changes + 20) }

  expect saved.all(((name, contents)) => Fs.files.get(name) == contents)
  _ = run(moved, options)
  expect io.read("p") == product and io.list_names("big").is_empty()
}

// Makes another run whenever the job in "big" waits for the disk, once it has passed its check.
type InterruptedDisk { other: Request }

InterruptedDisk is Disk {
  forward open, open_like, open_to_change, open_above, save_target, draft, draft_in_turn, draft_like
  forward create_to_replace, publish, copy_range, read_at, read_at_yielding, sync, free_space
  forward resize, reserve, truncate_and_reopen, write_at, size, stat_file, lock, is_locked
  forward sync_parent, unlink, keep_open, close, real_path

  fn sync_yielding(self, f: system.OpenFile, whole: Bool) -> Disk.sync_yielding {
    if is_checked_in("big") {
      _ = run_slice(@other, 1) catch _ { none }
    }

    Disk.sync_yielding(f, whole)
  }
}

// Whether the record in this folder says that the draft has passed its check.
fn is_checked_in(folder: Path) -> Bool {
  saved = io.read("{folder}/bigmul-saved.progress") catch _ { return false }
  bytes.try_decode<Record>(saved[6..])?.checked is not none
}

test "a job names its own checked product, whatever runs where it was moved or copied from" {
  (request, product) = set_up(stretches)
  stop_after_saves(request, 1)
  moved = move_work(request)
  if each(false, true) {
    io.copy_file("big/bigmul-saved.progress", "work/bigmul-saved.progress")
  }

  other = each(request, Request { ..request, b: "a" })
  with Disk = InterruptedDisk { other } { _ = run(moved, options) }
  expect io.read("p") == product
}

test "a copy that was made before a job's first save is refused while the job has the draft" {
  (request, _) = set_up(compact)
  expect not cut_power(request, 40, 0)
  (draft, copied) = (saved_names()[0], move_work(request))
  running = io.open_to_write(system.any_path(draft), create: false)
  running.lock(0s)
  expect run(copied, options) fails InUse {}
  expect Fs.files.has(draft)
}

test "a copy of the work whose record is damaged or missing doesn't take the draft with it" {
  (request, product) = set_up(each(compact, stretches))
  stop_after_saves(request, 3)
  io.make_folders("copy")
  for name in io.list_names("work").filter(name => name != "bigmul-saved.progress") {
    io.copy_file("work/{name}", "copy/{name}")
  }

  if each(false, true) { io.save("copy/bigmul-saved.progress", "") }
  _ = run(Request { ..request, scratch_folder: "copy" }, options) catch Damaged {} {}
  expect run(request, options).earlier is not none and io.read("p") == product
}

test "a product that replaces a link to an operand is made once, wherever the power is cut" {
  set_time_limit(120s)
  (usual, product) = set_up(tiny)
  (_, changes) = unbroken_run(usual)
  io.remove("p")
  file_details.make_symlink("a", "p")
  file_details.make_symlink("p", "link")
  request = Request { ..usual, a: each<Path>("p", "link", "a") }
  _ = cut_power(request, changes - each(0..20), each(0..2))

  if io.read("p") != product or io.list_names("work") != ["mine"] { _ = run(request, options) }
  expect io.read("p") == product and io.list_names("work") == ["mine"]
}

test "a job that multiplies the finished product isn't taken for the one that made it" {
  (request, product) = set_up(tiny)
  (_, changes) = unbroken_run(request)
  _ = cut_power(request, changes - each(0..20), 0)
  if io.read("p") != product or not io.exists("work/bigmul-saved.progress") { return }
  expect run(Request { ..request, a: "p" }, options) fails OtherJob.operands
}

// As `cp -al` does. Returns the names of the saved files, whose links are numbered in that order.
fn back_up() -> List<Text> {
  io.make_folders("backup")
  names = saved_names()
  for i, name in names {
    file_details.make_hard_link(system.any_path(name), "backup/{i}")
  }

  names
}

// As `cp -aln` does.
fn restore(names: [Text]) {
  for i, name in names {
    path = system.any_path(name)
    if not io.exists(path) { file_details.make_hard_link("backup/{i}", path) }
  }
}

test "stale work from a backup of hard links doesn't spoil the finished product" {
  (request, product) = set_up(compact)
  stop_after_saves(request, 3)
  names = back_up()
  expect run(request, options).earlier is not none
  restore(names)
  for _ in 0..20 {
    _ = run_slice(request, 1) catch _ { none }
    expect io.read("p") == product
  }

  expect run(request, options) fails SharedFile { named: "p", .. }
}

type Sharing = product_is_link | product_is_symlink | saved_is_product | saved_is_operand

test "whichever saved file is also PRODUCT or an operand, those are never written into" (
  choices: [u8; 3],
) {
  set_time_limit(120s)
  (request, product) = set_up([tiny, stretches, Case { ..tiny, dropped: 33 }][choices[0] % 3])
  stop_after_saves(request, 1 + choices[1] % 20)
  names = saved_names()
  name = names[choices[2] % names.size]
  (saved, sharing) = (system.any_path(name), each(Sharing.all))

  // A save replaces the record, and a symbolic link would lead to each new one.
  if sharing is :product_is_symlink and name.ends_with("progress") { return }
  io.remove(if sharing is :product_is_link | :product_is_symlink { "p" } else { saved })
  match sharing {
    :product_is_link => file_details.make_hard_link(saved, "p")
    :product_is_symlink => file_details.make_symlink(saved, "p")
    :saved_is_product => file_details.make_hard_link("p", saved)
    :saved_is_operand => file_details.make_hard_link("a", saved)
  }

  files = [io.open("a"), io.open("b"), io.open("p")]
  before = files.map(file => file.read_all())
  _ = run(request, options) catch _ {}
  expect files.map(file => file.read_all()) == before
  expect io.read("p") == before[2] or io.read("p") == product
}

test "a PRODUCT that's named like a saved file is left as it is" {
  (request, _) = set_up(tiny)
  name = each("bigmul-saved.progress", "bigmul-saved.next", "bigmul-saved.0-0")
  io.save("work/{name}", "an earlier product")
  inside = Request { ..request, product: "work/{name}" }
  _ = run(inside, Resume { home: "work", name }) catch _ {}
  expect io.read("work/{name}") == "an earlier product".bytes
}

test "the room that's asked for is enough, though a backup of hard links keeps the saved files" (
  choices: [u8; 2],
) {
  set_time_limit(120s)
  (request, product) = set_up(cases[choices[0] % cases.size])
  stop_after_saves(request, 1 + choices[1] % 30)
  _ = back_up()
  Fs.free_bytes = 0
  _ = run(request, options) catch room.TooLittleRoom(shortage) {
    Fs.free_bytes = shortage.needed
    run(request, options)
  }

  expect io.read("p") == product
}

test "a job is unharmed by whichever of its other files are left where its record was moved from" {
  (request, product) = set_up(each(compact, stretches))
  stop_after_saves(request, each(1, 100))
  moved = move_work(request)
  has_parts = each(false, true)
  for name in io.list_names("big").filter(name => name != "bigmul-saved.progress") {
    if has_parts or is_tag("work/{name}") { io.copy_file("big/{name}", "work/{name}") }
  }

  _ = run_slice(request, 1) catch Damaged {} { none }
  expect run(moved, options).earlier is not none and io.read("p") == product
}
