import system { FakeDisk, OpenFile }
import ./ending { FailedCheck }
import ./samples { Kind, cut_for, product_of, sample }

with Fs, Disk, FileInfo, FileControl = FakeDisk.new()

type Countdown { left: Int }

// Returns true once, on the call that finds none left.
fn Countdown.tick(edit self) -> Bool {
  @left -= 1
  @left == -1
}

locked port Writes = Countdown { tick }

// Flips one bit of one write, and reports no error, as bad memory or a bad cable would.
type DamagingDisk { bit: Size }

DamagingDisk is Disk {
  forward open, open_like, open_to_change, open_above, save_target, draft, draft_in_turn, draft_like
  forward create_to_replace, publish, copy_range, read_at, read_at_yielding, sync, sync_yielding
  forward resize, reserve, truncate_and_reopen, size, stat_file, lock, is_locked, sync_parent
  forward unlink, keep_open, free_space, close, real_path

  fn write_at(self, f: OpenFile, at: Int, data: [u8]) -> Disk.write_at {
    var bytes = copy data
    if Writes.tick() { bytes[@bit / 8 % bytes.size] ^= u8(1) << (@bit % 8) }
    Disk.write_at(f, at, bytes)
  }
}

const request = Request { a: "a", b: "b", product: "p", scratch_folder: ".", limit: 900, cores: 1 }

test "a bit that's flipped in any write fails the check, and no product appears" {
  (a, b) = (sample(:noise, 40, 1), sample(:noise, 32, 2))
  io.save("a", a)
  io.save("b", b)
  asked = Request { ..request, dropped: each(0, 13, 100) }
  earlier = Disk.write_at.calls.size
  expect run(asked).method is :compact(chosen) and chosen.layout.column_passes() == 1
  writes = Disk.write_at.calls.size - earlier
  expect io.read("p") == product_of(a, b, asked.dropped)
  io.remove("p")

  with Writes = Countdown { left: each(0..writes) } {
    with Disk = DamagingDisk { bit: each(0, 77) } { expect run(asked) fails FailedCheck {} }
  }

  expect io.list_names(".") == ["a", "b"]
}

// Bit 77 is in the first element's body, and the others are in its top and its twist. Some writes
// hold bits that nothing reads, and flipping those does no harm.
test "a bit that's flipped in the vector method's writes never gives a wrong product" {
  set_time_limit(120s)
  (a, b) = (sample(:noise, 70_000, 1), sample(:noise, 28_000, 2))
  io.save("a", a)
  io.save("b", b)
  bit = each(77, 8 * 8192 + 63, 8 * 8200 + 3, 8 * 8200 + 63)
  with Writes = Countdown { left: each(0..40) } {
    with Disk = DamagingDisk { bit } {
      report = run(Request { ..request, limit: 190 << 10 }) catch FailedCheck {} {
        expect io.list_names(".") == ["a", "b"]
        return
      }

      expect report.method is :vector(team) and team.shape.traffic() > 0
    }
  }

  expect io.read("p") == product_of(a, b)
}

test "a bit that's flipped in any stretch fails the check" {
  io.save("a", sample(:noise, 1500, 1))
  io.save("b", sample(:noise, 30, 2))
  with Writes = Countdown { left: each(0..3) } {
    with Disk = DamagingDisk { bit: each(0, 77) } {
      expect run(Request { ..request, scratch_folder: "missing", limit: 4600 }) fails FailedCheck {}
    }
  }

  expect io.list_names(".") == ["a", "b"]
}

// Won't say how much room it has, as ramfs doesn't.
type SilentDisk {}

SilentDisk is Disk {
  forward open, open_like, open_to_change, open_above, save_target, draft, draft_in_turn, draft_like
  forward create_to_replace, publish, copy_range, read_at, read_at_yielding, sync, sync_yielding
  forward resize, reserve, truncate_and_reopen, write_at, size, stat_file, lock, is_locked
  forward sync_parent, unlink, keep_open, close, real_path

  fn free_space(self, _f: OpenFile) -> Disk.free_space { :failed(:unsupported) }
}

// A run of each kind, by its operands' sizes, its limit and its cores. With no second, it's a
// square.
const runs: List<(Size, Size?, Int, Int)> = [
  (9000, 8000, 8 << 10, 1),
  (9000, none, 8 << 10, 1),
  (9000, 8000, 1 << 20, 1),
  (9000, 30, 8 << 10, 2),
  (70_000, 28_000, 190 << 10, 1),
  (70_000, 28_000, 280 << 10, 1),
  (150_000, 140_000, 800 << 10, 2),
  (327_000, 326_000, 1000 << 10, 2),
  (262_000, none, 700 << 10, 2),
]

test "a run needs just the room that it asks for, and without it nothing is read or written" {
  set_time_limit(120s)
  (long, short, limit, cores) = each(runs)
  io.save("a", sample(:noise, long, 1))
  io.save("b", sample(:noise, short else 0, 2))
  asked = Request { ..request, b: if short is none { "a" } else { "b" }, limit, cores }

  earlier_writes = Disk.write_at.calls.size
  Fs.free_bytes = 0
  needed = room_needed(asked)
  Fs.free_bytes = needed - 1
  expect room_needed(asked) == needed and io.list_names(".") == ["a", "b"]
  expect Disk.write_at.calls.size == earlier_writes
  expect Disk.read_at.calls.all(call => call.result == :ok(0))

  Fs.free_bytes = needed
  report = run(asked)
  io.remove("p")

  // The fake disk doesn't round its files up to blocks, so it can do with a little less.
  files = report.method.files(long + (short else long))
  with Disk = SilentDisk {} {
    Fs.free_bytes = needed
    _ = run(asked)
    io.remove("p")
    Fs.free_bytes = needed - rounding_of(files) - 1
    expect run(asked) fails io.Error { reason: :full, .. }
  }
}

// Never frees an unnamed file's room when it's dropped. A real one does so some time later.
type HoardingDisk {}

HoardingDisk is Disk {
  forward open, open_like, open_to_change, open_above, save_target, draft, draft_in_turn, draft_like
  forward create_to_replace, publish, copy_range, read_at, read_at_yielding, sync, sync_yielding
  forward resize, reserve, truncate_and_reopen, write_at, size, stat_file, lock, is_locked
  forward sync_parent, keep_open, free_space, close, real_path

  fn unlink(self, _f: OpenFile) -> Disk.unlink { :done }
}

test "the room that a run asks for is enough, however late a dropped file is freed" {
  set_time_limit(120s)
  (long, short, limit, cores) = each(runs)
  io.save("a", sample(:noise, long, 1))
  io.save("b", sample(:noise, short else 0, 2))
  asked = Request { ..request, b: if short is none { "a" } else { "b" }, limit, cores }
  Fs.free_bytes = 0
  needed = room_needed(asked)
  Fs.free_bytes = needed
  with Disk = HoardingDisk {} { expect run(asked).product_size > 0 }
}

test "dropping bytes changes neither the layout nor the room, and leaves the upper ones" (
  which: u8,
  kinds: (Kind, Kind),
  seed: u32,
) {
  set_time_limit(120s)
  (long, short, limit, cores) = runs[which % runs.size]
  a = sample(kinds.0, long, seed)
  b = if short is some(size) { sample(kinds.1, size, 2) } else { copy a }
  io.save("a", a)
  io.save("b", b)
  whole = Request { ..request, b: if short is none { "a" } else { "b" }, limit, cores }
  asked = Request { ..whole, dropped: 1 + cut_for(a.size + b.size, seed) }

  Fs.free_bytes = 0
  needed = room_needed(whole)
  expect room_needed(asked) == needed
  Fs.free_bytes = needed
  plain = run(whole)
  io.remove("p")
  report = run(asked)
  expect io.read("p") == product_of(a, b, asked.dropped)
    and report.product_size == io.read("p").size
  expect report.method == plain.method and report.moved == plain.moved
  expect io.list_names(".") == ["a", "b", "p"]
}

// Three times 0x55…56 is 0x100…02, and three times 0x55…55 is 0xff…ff.
test "a carry through all the dropped bytes is kept, and nothing is rounded up without one" {
  (lowest, limit) = (each<u8>(0x56, 0x55), each(1500, 4200, 1 << 20))
  io.save("a", concat([[lowest], List.filled(1999, u8(0x55))]))
  io.save("b", [3])
  for (dropped, carried, plain) in [(1999, "\u{0}\u{1}", 1), (2000, "\u{1}", 0), (2001, "", 0)] {
    _ = run(Request { ..request, limit, dropped })
    expect io.read("p") == if lowest == 0x56 { copy carried.bytes } else { sample(:ones, plain, 0) }
  }
}

// Cuts a file a byte too short or too long, unless it's emptied, and reports no error.
type MiscuttingDisk { error: Int }

MiscuttingDisk is Disk {
  forward open, open_like, open_to_change, open_above, save_target, draft, draft_in_turn, draft_like
  forward create_to_replace, publish, copy_range, read_at, read_at_yielding, sync, sync_yielding
  forward reserve, truncate_and_reopen, write_at, size, stat_file, lock, is_locked, sync_parent
  forward unlink, keep_open, free_space, close, real_path

  fn resize(self, f: OpenFile, size: Int) -> Disk.resize {
    Disk.resize(f, if size == 0 { 0 } else { size + @error })
  }
}

test "what's checked is the file that's left when the dropped bytes are gone" {
  io.save("a", sample(:ones, 40, 1))
  io.save("b", sample(:ones, 32, 2))
  with Disk = MiscuttingDisk { error: each(-1, 1) } {
    expect run(Request { ..request, dropped: 13 }) fails FailedCheck {}
  }

  expect io.list_names(".") == ["a", "b"]
}

fn room_needed(asked: Request) -> Int {
  _ = run(asked) catch room.TooLittleRoom(shortage) { return shortage.needed }
  panic("the run was to be refused")
}

// The most that whole blocks can add.
fn rounding_of(files: room.Files) -> Int {
  padding = files.per_grid.sum(size => (-size).floor_mod(4096))
  padding + max(padding, (-files.product).floor_mod(4096))
}

// Gives one file a size of its own choosing, as /proc does, and some mounted services.
type MisleadingDisk { misstated: io.Stat }

MisleadingDisk is Disk {
  forward open, open_like, open_to_change, open_above, save_target, draft, draft_in_turn, draft_like
  forward create_to_replace, publish, copy_range, read_at, read_at_yielding, sync, sync_yielding
  forward resize, reserve, truncate_and_reopen, write_at, lock, is_locked, sync_parent
  forward unlink, keep_open, free_space, close, real_path

  fn stat_file(self, f: OpenFile) -> Disk.stat_file {
    found = Disk.stat_file(f)
    if found is :ok(stat) and stat.is_same_file(@misstated) { :ok(@misstated) } else { found }
  }

  fn size(self, f: OpenFile) -> Disk.size {
    if @stat_file(f) is :ok(stat) { :ok(stat.size) } else { Disk.size(f) }
  }
}

type Length = Int where 0 <= it <= 12

test "whatever size an operand is said to have, a product is of all its bytes" (
  length: Length,
  said: Length,
  is_first: Bool,
) {
  (a, b) = (sample(:ones, length, 1), sample(:noise, 6, 2))
  io.save(if is_first { "a" } else { "b" }, a)
  io.save(if is_first { "b" } else { "a" }, b)
  stat = io.open(if is_first { "a" } else { "b" }).stat()
  with Disk = MisleadingDisk { misstated: io.Stat { ..stat, size: said } } {
    _ = run(request) catch io.Error { reason: :changed, .. } {
      expect said != length and io.list_names(".") == ["a", "b"]
      return
    }
  }

  expect io.read("p") == product_of(a, b)
}

// Gives every file one inode and one time. Some mounted services have no true ones to give.
type FeaturelessDisk {}

FeaturelessDisk is Disk {
  forward open, open_like, open_to_change, open_above, save_target, draft, draft_in_turn, draft_like
  forward create_to_replace, publish, copy_range, read_at, read_at_yielding, sync, sync_yielding
  forward resize, reserve, truncate_and_reopen, write_at, size, lock, is_locked, sync_parent
  forward unlink, keep_open, free_space, close, real_path

  fn stat_file(self, f: OpenFile) -> Disk.stat_file {
    found = Disk.stat_file(f)
    :ok(stat) = found else return found
    :ok(io.Stat { ..stat, inode: 1, modified: system.FileTime.from_seconds(0) })
  }
}

test "two files that the system can't tell apart don't pass for a square" {
  io.save("a", sample(:noise, 49_000, 1))
  io.save("b", sample(:noise, 49_000, 2))
  with Disk = FeaturelessDisk {} {
    expect run(Request { ..request, limit: 1 << 20 }) fails FailedCheck {}
  }

  expect io.list_names(".") == ["a", "b"]
}

test "two files with one inode and different sizes multiply" {
  (a, b) = (sample(:noise, 40, 1), sample(:noise, 32, 2))
  io.save("a", a)
  io.save("b", b)
  with Disk = FeaturelessDisk {} { _ = run(request) }
  expect io.read("p") == product_of(a, b)
}

type SquareExponent = Int where 0 <= it <= 16
type Doublings = Int where 0 <= it <= 10

test "a square's operand is read once, by either method and in any memory" (
  exponent: SquareExponent,
  fraction: u8,
  doublings: Doublings,
) {
  a = sample(:noise, (1 << exponent) * (256 + Int(fraction)) / 256, fraction)
  io.save("a", a)
  report = run(Request { ..request, b: "a", limit: (300 + a.size / 4) << doublings })
  expect report.moved.operands == Traffic { read: a.size }
  expect io.read("p") == product_of(a, a)
}

type ShortExponent = Int where 0 <= it <= 15
type Times = Int where 1 <= it <= 12

test "with a short operand, each is read once and the product is written once, with no scratch" (
  exponent: ShortExponent,
  fraction: u8,
  times: Times,
  kinds: (Kind, Kind),
  is_first: Bool,
) {
  size = (1 << exponent) * (256 + Int(fraction)) / 256 - 1
  (short, long) = (sample(kinds.0, size, 1), sample(kinds.1, times * (size + 1001), 2))
  io.save(if is_first { "a" } else { "b" }, short)
  io.save(if is_first { "b" } else { "a" }, long)
  limit = 16 * size + 4096
  report = run(Request { ..request, scratch_folder: "missing", limit, cores: 2 })
  expect io.read("p") == product_of(long, short) and report.buffers <= limit
  expect report.moved.operands == Traffic { read: long.size + size }
  expect report.moved.product == Traffic { written: (long.size + size).round_up(8) }
  expect report.moved.scratch == Traffic {}
}
