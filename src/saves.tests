import system { FakeDisk }
import ./compact_plan { Cutting, Layout }

with Fs, Disk, FileInfo, FileControl = FakeDisk.new()

fn record_at(step: Int) -> Record {
  stamp = Stamp { path: "/here/a", size: 100, modified: FileTime.from_seconds(5, 6) }
  layout = Layout { cutting: Cutting(200, 4), row_levels: 2, column_levels: 2, is_square: true }
  Record {
    job: Job {
      operands: [stamp, stamp],
      sizes: Sizes { long: 100, short: 100, is_square: true },
      product: "/here/p",
    },
    draft: 7,
    scheme: :compact(layout),
    parts: [1000],
    progress: Progress { step },
  }
}

fn new_store() -> Store {
  io.make_folders("work")
  Store.open("work")
}

fn saved_step(edit store: Store) -> Int {
  Loaded { record, .. } = store.load() else panic("there's a record")
  var byte = [u8(0); 1]
  store.load_kept(1, (edit kept) => kept.read(edit byte))
  expect record == record_at(byte[0])
  record.progress.step
}

test "a power cut during a save leaves the old record or the new, each with what it kept" {
  var store = new_store()
  expect store.load() is none
  store.save(record_at(1), (edit kept) => kept.write([1]))
  Disk.power_loss_after = each(0..12)
  is_saved = {
    store.save(record_at(2), (edit kept) => kept.write([2]))
    true
  } catch _ {
    false
  }

  drop(store)
  Disk.restart(each(0..6))
  var later = Store.open("work")
  step = saved_step(edit later)
  expect step == 2 or (step == 1 and not is_saved)
}

test "a record with a flipped bit, or one that's cut short or too long, is damaged" {
  var store = new_store()
  store.save(record_at(1), (edit kept) => kept.write([1]))
  whole = io.read("work/bigmul-saved.progress")
  for at in 0..whole.size - 1 {
    var flipped = copy whole
    flipped[at] ^= u8(1) << (at % 8)
    for contents in [flipped, copy whole[..at + 1], whole + [0]] {
      Fs.files["work/bigmul-saved.progress"] = contents
      expect saved_step(edit store) fails Damaged {}
    }
  }
}

test "a record keeps what its job drops, and has no more bytes for that if it drops nothing" {
  var record = record_at(1)
  expect record.encode() == bytes.encode(record)
  record.job.dropped = each(1, Int.max_value())
  record.of_dropped = each<Remainders?>(none, [0, 5, u64.max_value()])
  var store = new_store()
  store.save(record, (edit _kept) => {})
  expect store.load()?.record == record
}

const part = Part { stage: 3, number: 12, size: 100 }

test "a part that's missing or has another size is damage, and so is one with no record" {
  var store = new_store()
  expect store.fail_if_missing([part]) fails Damaged {}
  store.create([part])
  store.fail_if_missing([part])
  expect store.fail_if_missing([Part { ..part, size: each(99, 101) }]) fails Damaged {}
  expect store.load() fails Damaged {}
}

test "clearing the folder leaves files whose names are only like the program's" {
  var store = new_store()
  mine: List<Text> = [
    "3-12", "bigmul-saved.", "bigmul-saved.03-12", "bigmul-saved.3-12.bak", "bigmul-saved.new-",
    "bigmul-saved.old-7", "bigmul-saved.progress~", "bigmul-saved.tag-", "bigmul-saved.tag-07",
    "progress",
  ]
  for name in mine { io.save("work/{name}", "mine") }
  expect store.load() is none
  store.save(record_at(1), (edit _kept) => {})
  store.create([part])
  _ = store.add_tag(_ => false)
  store.clear()
  expect io.list_names("work") == mine
}

test "a folder has one run at a time" {
  store = new_store()
  expect Store.open("work") fails InUse {}
  drop(store)
  _ = Store.open("work")
}
