import system { FakeDisk }
import ./compact_plan { Cutting, Plan }
import ./course { Course }
import ./methods { Method }
import ./samples { Kind, cut_for, draft_of, product_of, sample }
import ./sizes { Sizes }
import ./slots { Ring }
import ./stretch_plan { Elements, Relay, Stretch }
import ./vector_plan { Second, Shape, Team }

with Fs, Disk, FileInfo, FileControl = FakeDisk.new()

type Count = Int where 1 <= it <= 4

fn files_of(stage: Stage, number: Int) -> List<io.File> {
  List.filled_by(stage.outputs.size, part => io.open_to_write("./{number}-{part}", durable: false))
}

// Every batch is done twice, first with a step more, as if a stop had come before its save. Each
// time it has new buffers, and the next of `methods`, which differ only in their workers.
fn check(
  long: [u8],
  short: [u8],
  is_square: Bool,
  methods: [Method],
  counts: [Int],
  dropped: Int = 0,
) {
  io.save("a", long, durable: false)
  io.save("b", short, durable: false)
  sizes = Sizes { long: long.size, short: short.size, is_square }
  parts = methods[0].files(sizes.product()).per_grid
  stages = Course(methods[0], sizes, parts, methods[0].workers()).stages
  var progress = Progress {}, kept = List<u8>(), all = Moved {}, turn = 0
  while stages.get(progress.stage) is some(stage) {
    files = StageFiles {
      inputs: stage.inputs.map(input => files_of(stages[input], input)),
      outputs: files_of(stage, progress.stage),
    }

    for is_lost in [true, false] {
      turn += 1
      var bench = Bench {
        workspace: Workspace(methods[turn / 3 % methods.size]),
        long: Operand.open("a"),
        short: Operand.open("b"),
        draft: io.open_to_write("draft", durable: false),
        dropped,
      }

      var at = 0
      if not kept.is_empty() {
        bench.workspace.lend_kept((edit part) => {
          part.copy_from(kept[at..at + part.size])
          at += part.size
        })
      }

      var next = copy progress
      count = counts[turn / 2 % counts.size] + Int(is_lost)
      moved = bench.advance(stage, files, count, edit next)
      expect moved.all().total() <= count * stage.step_bytes + stage.overhead + stage.kept
      if is_lost { continue }

      (progress, all, kept) = (next, all.plus(moved), [])
      bench.workspace.lend_kept((edit part) => kept.extend(part))
      if stage.kept > 0 { expect kept.size == stage.kept }
    }

    for part, file in files.outputs { expect file.size() <= stage.outputs[part] }
  }

  expect io.read("draft") == draft_of(long, short, dropped)
  Sum(sizes.product(), dropped, progress.length).finish(io.open_to_write("draft", durable: false))
  expect io.read("draft") == product_of(long, short, dropped)
  expect all.scratch.total() == methods[0].traffic()
}

type Length = Int where 0 <= it <= 400

test "any compact layout gives the exact product, in batches of any size" (
  lengths: (Length, Length),
  kinds: (Kind, Kind),
  is_square: Bool,
  counts: [Count; 2],
  seed: u32,
) {
  long = sample(kinds.0, max(lengths.0, lengths.1), seed)
  short = if is_square {
    copy long
  } else {
    sample(kinds.1, min(lengths.0, lengths.1), Int(seed) + 1)
  }

  all = compact_plan.layouts(long.size + short.size, is_square)
  layouts = all.filter(layout => layout.cutting.levels <= 5 and layout.column_passes() > 0)
  layout = layouts[Int(seed) % layouts.size]
  methods = [Method.compact(Plan { layout, workers: 1 }), :compact(Plan { layout, workers: 2 })]
  check(
    long,
    short,
    is_square,
    methods,
    counts.map(count => Int(count)),
    cut_for(long.size + short.size, seed),
  )
}

test "every bit set, in every compact layout of up to 32 pieces" {
  all = compact_plan.layouts(256, false)
  layout = each(all.filter(layout => layout.cutting.levels <= 5 and layout.column_passes() > 0))
  ones = sample(:ones, 128, 0)
  check(ones, ones, false, [:compact(Plan { layout, workers: 1 })], [3], each(0, 131))
}

fn check_vector(
  long: [u8],
  short: [u8],
  second: Second,
  is_packed: Bool,
  workers: [Int],
  counts: [Int],
  dropped: Int = 0,
) {
  sizes = Sizes { long: long.size, short: short.size, is_square: second is :same }
  piece_size = if is_packed and second is not :held { 4095 } else { 4088 }
  shape = Shape {
    sizes,
    ring: Ring { size: 8192 },
    piece_size,
    rows: sizes.product().round_up(8).ceil_div(4 * piece_size).round_up(2),
    columns: 4,
    second,
    storage: if is_packed { :packed } else { :files },
  }

  teams = workers.map(count => Method.vector(Team { shape, workers: count }))
  check(long, short, sizes.is_square, teams, counts, dropped)
}

type LongLength = Int where 1 <= it <= 40_000

test "any vector grid gives the exact product in batches, though the number of workers changes" (
  lengths: (LongLength, LongLength),
  kinds: (Kind, Kind),
  second: Second,
  is_packed: Bool,
  workers: [Count; 2],
  counts: [Count; 2],
  seed: u32,
) {
  long = sample(kinds.0, max(lengths.0, lengths.1), seed)
  short = if second is :same {
    copy long
  } else {
    sample(kinds.1, min(lengths.0, lengths.1), Int(seed) + 1)
  }

  check_vector(
    long,
    short,
    second,
    is_packed,
    workers.map(count => Int(count)),
    counts.map(count => Int(count)),
    cut_for(long.size + short.size, seed),
  )
}

test "every bit set, in a full vector grid that's done in batches" {
  is_packed = each(false, true)
  ones = sample(:ones, 8 * if is_packed { 4095 } else { 4088 }, 0)
  check_vector(
    ones,
    ones,
    each(Second.same, :gridded),
    is_packed,
    [3, 1],
    [2, 5],
    each(0, ones.size + 3),
  )
}

// A column that starts with the pieces 0 and 1 has -1 for its second value.
test "a packed grid's tops are kept from one batch to the next" {
  var long = sample(:zeros, 8 * 4095, 0), short = sample(:zeros, 6 * 4095, 0)
  (long[4 * 4095], long[7 * 4095], short[5 * 4095]) = (1, 1, 1)
  check_vector(long, short, :gridded, true, [1, 2], [1])
}

test "any stretches give the exact product in batches, though the number of workers changes" (
  lengths: (Length, Length),
  kinds: (Kind, Kind),
  is_vector: Bool,
  workers: [Count; 2],
  counts: [Count; 2],
  seed: u32,
) {
  scale = if is_vector { 100 } else { 1 }
  long = sample(kinds.0, scale * max(lengths.0, lengths.1), seed)
  short = sample(kinds.1, scale * min(lengths.0, lengths.1) / 8, Int(seed) + 1)
  elements: Elements = if is_vector {
    :vector(Ring { size: 8192 }, 3)
  } else {
    :compact(Cutting(short.size + 40, 2))
  }

  stretch = Stretch {
    sizes: Sizes { long: long.size, short: short.size, is_square: false },
    elements,
  }

  relays = workers.map(count => Method.stretches(Relay { stretch, workers: count }))
  check(
    long,
    short,
    false,
    relays,
    counts.map(count => Int(count)),
    cut_for(long.size + short.size, seed),
  )
}
