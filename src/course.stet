// A job as a list of stages, for a run that saves its progress. Each stage reads files that earlier
// ones wrote and writes others, never in place, so steps that weren't saved can be done again.
import ./compact_plan { Layout }
import ./compact_strips
import ./methods { Method }
import ./pieces { Sum }
import ./seams { Lanes }
import ./sizes { Sizes }
import ./stretch_plan { Stretch }
import ./transform { Direction }
import ./vector_plan { Shape }

pub type Work =
  | operand(is_short: Bool)        // Transforms an operand's columns into a grid.
  | columns(Direction, pass: Int)  // One of the compact method's inner passes.
  | rows
  | product(Lanes)   // Transforms the columns back, into the draft.
  | patching(Lanes)  // Works out what the rows' carries change in the draft.
  | mending(Lanes)   // Makes those changes.
  | stretches

pub data Stage {
  work: Work,
  steps: Int,  // It's 0 where that depends on the digits.
  step_bytes: Int,  // The most that one step moves.
  inputs: List<Int> = [],  // The stages whose files it reads.
  outputs: List<Int> = [],  // The sizes of the files that it writes, besides the draft.
  overhead: Int = 0,  // What it moves besides its steps, to go on after a stop and to save.
  kept: Int = 0,  // The bytes that the steps leave in memory, which each save has to hold.
}

pub data Course {
  stages: List<Stage>,
  total: Int,        // What any unbroken run moves, before the carries, the saves and the check.
  at_once: Int = 1,  // The number of steps that the workers do at one time.
}

// `parts` has the sizes of one grid's files. The vector method's last pass has this many lanes.
pub fn Course.new(method: Method, sizes: Sizes, parts: List<Int>, lanes: Int) -> Course {
  operands = if sizes.is_square { sizes.long } else { sizes.product() }
  room = Sum(sizes.product()).room
  total = Int(method.traffic()) + operands + room
  match method {
    :compact(chosen) => Course { stages: compact_stages(chosen.layout, parts, room), total }
    :vector(team) => Course {
      stages: vector_stages(team.shape, parts, lanes, room),
      total,
      at_once: team.workers,
    }
    :stretches(relay) => Course {
      stages: [stretch_stage(relay.stretch)],
      total,
      at_once: relay.workers,
    }
  }
}

// A piece is at most half of an element, so this covers elements and the pieces that they go with.
fn with_pieces(size: Int) -> Int { size + size / 2 }

fn compact_stages(layout: Layout, parts: List<Int>, room: Int) -> List<Stage> {
  outer = compact_strips.outer_pass(layout)
  (steps, step_bytes) = (outer.strip_count(), with_pieces(outer.strip_size()))
  var stages = List<Stage>(), grids = List<Int>()
  for grid in 0..layout.grids() {
    stages.push(Stage { work: :operand(grid == 1), steps, step_bytes, outputs: parts })
    for pass in 1..layout.column_passes() { add_inner(edit stages, layout, :forward, pass, parts) }
    grids.push(stages.size - 1)
  }

  stages.push(Stage {
    work: :rows,
    steps: layout.cutting.count() >> layout.row_levels,
    step_bytes: (layout.grids() + 1) * (layout.cutting.element_size << layout.row_levels),
    inputs: grids,
    outputs: parts,
  })

  for pass in reverse 1..layout.column_passes() {
    add_inner(edit stages, layout, :inverse, pass, parts)
  }

  lanes = Lanes {
    rows: 1 << outer.levels,
    steps,
    step_size: outer.width * layout.cutting.piece_size,
    carry_size: layout.cutting.carry_size(),
    count: 1,
  }

  add_product(edit stages, lanes, step_bytes, 0, room)
  stages
}

fn add_product(edit stages: List<Stage>, lanes: Lanes, step_bytes: Int, kept: Int, room: Int) {
  stages.push(Stage {
    work: :product(lanes),
    steps: lanes.steps,
    step_bytes,
    inputs: [stages.size - 1],
    outputs: [lanes.file_size()],
    overhead: lanes.file_size(),
    kept,
  })

  patches = Stage { work: :mending(lanes), steps: 0, step_bytes: lanes.patch_bytes() }
  outputs: List<Int> = [lanes.patches_size(room)]
  stages.push(Stage { ..patches, work: :patching(lanes), inputs: [stages.size - 1], outputs })
  stages.push(Stage { ..patches, inputs: [stages.size - 1] })
}

fn add_inner(
  edit stages: List<Stage>,
  layout: Layout,
  direction: Direction,
  number: Int,
  parts: List<Int>,
) {
  pass = compact_strips.inner_pass(layout, number)
  stages.push(Stage {
    work: :columns(direction, number),
    steps: pass.strip_count(),
    step_bytes: 2 * pass.strip_size(),
    inputs: [stages.size - 1],
    outputs: parts,
  })
}

fn vector_stages(shape: Shape, parts: List<Int>, count: Int, room: Int) -> List<Stage> {
  kept = shape.shelved_size()
  var stages = List.filled_by(shape.grids(), grid => Stage {
    work: :operand(grid == 1),
    steps: shape.columns,
    step_bytes: with_pieces(shape.column_size()),
    outputs: parts,
    kept,
  })

  stages.push(Stage {
    work: :rows,
    steps: shape.rows / 2,
    step_bytes: (shape.grids() + 1) * 2 * shape.columns * shape.stored_size(),
    inputs: List.filled_by(shape.grids(), grid => grid),
    outputs: parts,
    overhead: shape.held_size(),
    kept,
  })

  lanes = Lanes {
    rows: shape.rows / 2,
    steps: 2 * shape.columns,
    step_size: shape.piece_size,
    carry_size: shape.carry_size(),
    count,
  }

  add_product(edit stages, lanes, with_pieces(shape.column_size() / 2), kept, room)
  stages
}

fn stretch_stage(stretch: Stretch) -> Stage {
  Stage {
    work: :stretches,
    steps: stretch.count(),
    step_bytes: 2 * stretch.size(),
    overhead: stretch.sizes.short,
    kept: stretch.overlap_size(),
  }
}

// The most that a stop costs, if the stage does this many steps between saves. It may come just
// before a save is whole, and the save before that is read again.
spec fn cost_of_stop(stage: Stage, steps: Int, record_size: Int) -> Int {
  steps * stage.step_bytes + stage.overhead + 2 * (stage.kept + record_size)
}

// The number of steps between saves. A sixteenth leaves a margin, for a few more saves.
pub fn Course.batch_size(self, stage: Stage, record_size: Int) -> Int {
  require @at_once >= 1, stage.step_bytes >= 1
  claim result >= @at_once
  claim result == @at_once or 10 * cost_of_stop(stage, result, record_size) <= @total

  allowance = min(@total / 16, @total / 10 - stage.overhead - 2 * (stage.kept + record_size))
  max(allowance / (@at_once * stage.step_bytes), 1) * @at_once
}

// The first stage that writes to the draft.
pub fn Course.draft_stage(self) -> Int {
  @stages.find_where(stage => stage.work is :product(_) | :stretches)
    else panic("every course has one")
}

// The stages whose files are still to be read when this one begins.
pub fn Course.waiting_at(self, stage: Int) -> List<Int> {
  @stages[stage..].flat_map(later => later.inputs.filter(input => input < stage))
}

// The last percent is left for what follows the passes.
pub fn Course.percent_done(self, stage: Int, step: Int) -> Int {
  all = @stages.sum(each => each.steps * each.step_bytes)
  var done = @stages[..stage].sum(each => each.steps * each.step_bytes)
  if @stages.get(stage) is some(current) { done += min(step, current.steps) * current.step_bytes }
  if done == all { 99 } else { Int(99 * i128(done) / all) }
}
