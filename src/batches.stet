// Does the steps that come between two saves.
import io
import ./counted { Moved }
import ./course { Stage, Work }
import ./methods { Workspace }
import ./pieces { Operand, Sum }
import ./seams { PatchFiles, Patched, Share }

// How far a job has come.
pub data Progress {
  stage: Int = 0,
  step: Int = 0,
  length: Int = 0,         // The size of the number in the draft.
  sides: List<Bool> = [],  // There's one for each lane, once the last pass has begun.
  patched: Patched = Patched {},
  mended: Int = 0,  // The bytes of the patches that have been copied.
}

// The files of each of a stage's inputs, and those that it writes.
pub data StageFiles { inputs: List<List<io.File>>, outputs: List<io.File> }

// A pass's steps from `first` up to `end`. The last pass has them in `shares`.
pub data Batch {
  work: Work,
  first: Int,
  end: Int,
  shares: List<Share>,
  inputs: [List<io.File>],
  outputs: [io.File],
}

// What every stage works with. `dropped` is how many of the product's lowest bytes aren't wanted.
pub data Bench {
  workspace: Workspace,
  long: Operand,
  short: Operand,
  draft: io.File,
  dropped: Int = 0,
}

// Does up to `count` more of the current stage's steps. What they write is no part of the work that
// `progress` stood for.
pub fn Bench.advance(
  edit self,
  stage: Stage,
  files: StageFiles,
  count: Int,
  edit progress: Progress,
) -> Moved {
  require count >= 1
  claim if succeeds {
    progress.stage == old progress.stage + 1
      or (progress.stage == old progress.stage and progress.step > old progress.step)
  }

  var moved = Moved {}, sum = Sum(@long.size + @short.size, @dropped, progress.length)
  is_done = match stage.work {
    :patching(lanes) => {
      from = PatchFiles { carries: files.inputs[0][0], draft: @draft, patches: files.outputs[0] }

      @workspace.lend_strip((edit strip) => {
        lanes.make_patches(
          from,
          progress.sides,
          sum,
          count,
          edit progress.patched,
          edit strip,
          edit moved,
        )
      })

      progress.patched.at == sum.room
    }
    :mending(lanes) => {
      @workspace.lend_strip((edit strip) => {
        for _ in 0..count {
          if progress.mended >= progress.patched.size { break }
          progress.mended = lanes.copy_patch(
            files.inputs[0][0],
            progress.mended,
            @draft,
            edit sum,
            edit strip,
            edit moved,
          )
        }
      })

      progress.mended >= progress.patched.size
    }
    else => {
      batch = next_batch(stage, files, progress.step, count, edit progress.sides)
      moved = @workspace.advance(batch, @long, @short, @draft, edit sum)
      batch.end == stage.steps
    }
  }

  progress.length = sum.length
  progress.step = if is_done { 0 } else { progress.step + count }
  if is_done { progress.stage += 1 }
  moved
}

fn next_batch(
  stage: Stage,
  files: StageFiles,
  first: Int,
  count: Int,
  edit sides: List<Bool>,
) -> Batch {
  end = min(first + count, stage.steps)
  var shares = List<Share>()
  if stage.work is :product(lanes) {
    sides.grow_to(lanes.count, false)
    shares = lanes.take_turns(edit sides, first, end)
  }

  Batch { work: stage.work, first, end, shares, inputs: files.inputs, outputs: files.outputs }
}
