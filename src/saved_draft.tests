// Whose draft a run takes, and which files it may write into. These run whole jobs, as resume.tests
// does.
import bytes
import system { FakeDisk }
import ./resume {
  Case, Resume, back_up, compact, cut_power, is_tag, options, run, run_slice, saved_files,
  saved_names, set_up, stop_after_saves, stretches, tiny, unbroken_run,
}
import ./saves { Record }

with Fs, Disk, FileInfo, FileControl = FakeDisk.new()

// Work that was moved or copied.

// As `mv work/bigmul-saved.* big` does. Returns the request that goes on there.
fn move_work(request: Request) -> Request {
  io.make_folders("big")
  for name in io.list_names("work").filter(name => name != "mine") {
    io.rename("work/{name}", "big/{name}")
  }

  Request { ..request, scratch_folder: "big" }
}

test "a job whose files were moved is finished after a new one has begun in their folder" {
  (request, product) = set_up(compact)
  stop_after_saves(request, 100)
  moved = move_work(request)
  expect run_slice(Request { ..request, a: "b" }, 1) is not none
  expect run(moved, options).earlier is not none and io.read("p") == product
}

// Cuts the power at one of a job's changes, which `place` chooses, unless the job ends first.
fn stop_somewhere(request: Request, place: Int, changes: Int) {
  _ = cut_power(request, place * 7919 % changes, place) catch Damaged {} { Disk.restart(place) }
}

test "whatever is done in the folder that a job was moved from, its files stay and it finishes" (
  choices: [u8; 3],
  places: [u16; 4],
) {
  set_time_limit(120s)
  (request, product) = set_up([tiny, stretches, Case { ..tiny, dropped: 33 }][choices[0] % 3])
  (_, changes) = unbroken_run(request)
  stop_somewhere(request, places[0], changes)
  if not io.exists("work/bigmul-saved.progress") or io.read("p") == product { return }
  moved = move_work(request)
  saved = saved_files()

  // The new job may be alike or in memory, and may find what looks like damaged work.
  stray = ["mine", "bigmul-saved.0-0", "bigmul-saved.progress"][choices[1] % 3]
  io.save("work/{stray}", "not the program's")
  other = [request, Request { ..request, a: "b" }, Request { ..request, limit: 1 << 20 }]
  for place in places[1..] { stop_somewhere(other[choices[2] % 3], place, changes + 20) }

  expect saved.all(((name, contents)) => Fs.files.get(name) == contents)
  _ = run(moved, options)
  expect io.read("p") == product and io.list_names("big").is_empty()
}

test "a job is unharmed by whichever of its other files are left where its record was moved from" {
  (request, product) = set_up(each(compact, stretches))
  stop_after_saves(request, each(1, 100))
  moved = move_work(request)
  has_parts = each(false, true)
  for name in io.list_names("big").filter(name => name != "bigmul-saved.progress") {
    if has_parts or is_tag("work/{name}") { io.copy_file("big/{name}", "work/{name}") }
  }

  _ = run_slice(request, 1) catch Damaged {} { none }
  expect run(moved, options).earlier is not none and io.read("p") == product
}

// Makes another run whenever the job in "big" waits for the disk, once it has passed its check.
type InterruptedDisk { other: Request }

InterruptedDisk is Disk {
  forward open, open_like, open_to_change, open_above, save_target, draft, draft_in_turn, draft_like
  forward create_to_replace, publish, copy_range, read_at, read_at_yielding, sync, free_space
  forward resize, reserve, truncate_and_reopen, write_at, size, stat_file, lock, is_locked
  forward sync_parent, unlink, keep_open, close, real_path

  fn sync_yielding(self, f: system.OpenFile, whole: Bool) -> Disk.sync_yielding {
    if is_checked_in("big") {
      _ = run_slice(@other, 1) catch _ { none }
    }

    Disk.sync_yielding(f, whole)
  }
}

// Whether the record in this folder says that the draft has passed its check.
fn is_checked_in(folder: Path) -> Bool {
  saved = io.read("{folder}/bigmul-saved.progress") catch _ { return false }
  bytes.try_decode<Record>(saved[6..])?.checked is not none
}

test "a job names its own checked product, whatever runs where it was moved or copied from" {
  (request, product) = set_up(stretches)
  stop_after_saves(request, 1)
  moved = move_work(request)
  if each(false, true) {
    io.copy_file("big/bigmul-saved.progress", "work/bigmul-saved.progress")
  }

  other = each(request, Request { ..request, b: "a" })
  with Disk = InterruptedDisk { other } { _ = run(moved, options) }
  expect io.read("p") == product
}

test "a copy that was made before a job's first save is refused while the job has the draft" {
  (request, _) = set_up(compact)
  expect not cut_power(request, 40, 0)
  (draft, copied) = (saved_names()[0], move_work(request))
  running = io.open_to_write(system.any_path(draft), create: false)
  running.lock(0s)
  expect run(copied, options) fails InUse {}
  expect Fs.files.has(draft)
}

test "a copy of the work whose record is damaged or missing doesn't take the draft with it" {
  (request, product) = set_up(each(compact, stretches))
  stop_after_saves(request, 3)
  io.make_folders("copy")
  for name in io.list_names("work").filter(name => name != "bigmul-saved.progress") {
    io.copy_file("work/{name}", "copy/{name}")
  }

  if each(false, true) { io.save("copy/bigmul-saved.progress", "") }
  _ = run(Request { ..request, scratch_folder: "copy" }, options) catch Damaged {} {}
  expect run(request, options).earlier is not none and io.read("p") == product
}

// Saved files that are also PRODUCT or an operand.

// As `cp -aln` does.
fn restore(names: [Text]) {
  for i, name in names {
    path = system.any_path(name)
    if not io.exists(path) { file_details.make_hard_link("backup/{i}", path) }
  }
}

test "stale work from a backup of hard links doesn't spoil the finished product" {
  (request, product) = set_up(compact)
  stop_after_saves(request, 3)
  names = back_up()
  expect run(request, options).earlier is not none
  restore(names)
  for _ in 0..20 {
    _ = run_slice(request, 1) catch _ { none }
    expect io.read("p") == product
  }

  expect run(request, options) fails SharedFile { named: "p", .. }
}

type Sharing = product_is_link | product_is_symlink | saved_is_product | saved_is_operand

test "whichever saved file is also PRODUCT or an operand, those are never written into" (
  choices: [u8; 3],
) {
  set_time_limit(120s)
  (request, product) = set_up([tiny, stretches, Case { ..tiny, dropped: 33 }][choices[0] % 3])
  stop_after_saves(request, 1 + choices[1] % 20)
  names = saved_names()
  name = names[choices[2] % names.size]
  (saved, sharing) = (system.any_path(name), each(Sharing.all))

  // A save replaces the record, and a symbolic link would lead to each new one.
  if sharing is :product_is_symlink and name.ends_with("progress") { return }
  io.remove(if sharing is :product_is_link | :product_is_symlink { "p" } else { saved })
  match sharing {
    :product_is_link => file_details.make_hard_link(saved, "p")
    :product_is_symlink => file_details.make_symlink(saved, "p")
    :saved_is_product => file_details.make_hard_link("p", saved)
    :saved_is_operand => file_details.make_hard_link("a", saved)
  }

  files = [io.open("a"), io.open("b"), io.open("p")]
  before = files.map(file => file.read_all())
  _ = run(request, options) catch _ {}
  expect files.map(file => file.read_all()) == before
  expect io.read("p") == before[2] or io.read("p") == product
}

test "a PRODUCT that's named like a saved file is left as it is" {
  (request, _) = set_up(tiny)
  name = each("bigmul-saved.progress", "bigmul-saved.next", "bigmul-saved.0-0")
  io.save("work/{name}", "an earlier product")
  inside = Request { ..request, product: "work/{name}" }
  _ = run(inside, Resume { home: "work", name }) catch _ {}
  expect io.read("work/{name}") == "an earlier product".bytes
}

// The draft's mode.

test "an earlier product that's read-only is replaced, and keeps its mode" {
  (request, product) = set_up(tiny)
  file_details.chmod("p", 0o440)
  stop_after_saves(request, 2)
  _ = run(request, options)
  expect io.read("p") == product and file_details.metadata("p", follow: false)?.mode == 0o440
}
