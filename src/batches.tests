import system { FakeDisk }
import ./course { Course }
import ./methods { Method }
import ./plan { Plan }
import ./samples { Kind, product_of, sample }
import ./shapes { Sizes }

with Fs, Disk, FileInfo, FileControl = FakeDisk.new()

type Count = Int where 1 <= it <= 4

fn files_of(stage: Stage, number: Int) -> List<io.File> {
  List.filled_by(stage.outputs.size, part => io.open_to_write("./{number}-{part}", durable: false))
}

// Every batch is done twice, first with a step more, as if a stop had come before its save. Each
// time it has new buffers, and the next of `methods`, which differ only in their workers.
fn check(long: [u8], short: [u8], is_square: Bool, methods: [Method], counts: [Int]) {
  io.save("a", long, durable: false)
  io.save("b", short, durable: false)
  sizes = Sizes { long: long.size, short: short.size, is_square }
  parts = methods[0].files(sizes.product()).per_grid
  stages = Course(methods[0], sizes, parts, methods[0].workers()).stages
  var progress = Progress {}, all = Moved {}, turn = 0
  while stages.get(progress.stage) is some(stage) {
    files = StageFiles {
      inputs: stage.inputs.map(input => files_of(stages[input], input)),
      outputs: files_of(stage, progress.stage),
    }

    for is_lost in [true, false] {
      turn += 1
      var bench = Bench {
        workspace: Workspace(methods[turn / 3 % methods.size]),
        long: Operand.open("a"),
        short: Operand.open("b"),
        draft: CountedFile(io.open_to_write("draft", durable: false)),
      }

      var next = copy progress
      count = counts[turn / 2 % counts.size] + Int(is_lost)
      moved = bench.advance(stage, files, count, edit next)
      expect moved.all().total() <= count * stage.step_bytes + stage.overhead + stage.kept
      if is_lost { continue }

      (progress, all) = (next, all.plus(moved))
    }

    for part, file in files.outputs { expect file.size() <= stage.outputs[part] }
  }

  expect io.read("draft")[..progress.length] == product_of(long, short)
  expect all.scratch.total() == methods[0].traffic()
}

type Length = Int where 0 <= it <= 400

test "any compact layout gives the exact product, in batches of any size" (
  lengths: (Length, Length),
  kinds: (Kind, Kind),
  is_square: Bool,
  counts: [Count; 2],
  seed: u32,
) {
  long = sample(kinds.0, max(lengths.0, lengths.1), seed)
  short = if is_square {
    copy long
  } else {
    sample(kinds.1, min(lengths.0, lengths.1), Int(seed) + 1)
  }

  all = plan.layouts(long.size + short.size, is_square)
  layouts = all.filter(layout => layout.cutting.levels <= 5 and layout.column_passes() > 0)
  layout = layouts[Int(seed) % layouts.size]
  methods = [Method.compact(Plan { layout, workers: 1 }), :compact(Plan { layout, workers: 2 })]
  check(long, short, is_square, methods, counts.map(count => Int(count)))
}

test "every bit set, in every compact layout of up to 32 pieces" {
  all = plan.layouts(256, false)
  layout = each(all.filter(layout => layout.cutting.levels <= 5 and layout.column_passes() > 0))
  ones = sample(:ones, 128, 0)
  check(ones, ones, false, [:compact(Plan { layout, workers: 1 })], [3])
}
