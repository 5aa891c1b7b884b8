// Takes a job through its stages, and saves its progress after each batch.
import io
import ./batches { Bench, StageFiles }
import ./counted { Moved }
import ./course { Course }
import ./ending { Ending, Report }
import ./methods { Method }
import ./pieces { Sum }
import ./remainders { Remainders }
import ./room { Remaining }
import ./saves { Damaged, Part, Record, Store }
import ./seams { BadPatch }

// One run's hold on a job. Between batches, `record` is the one that was last saved.
pub type Run {
  pub readonly method: Method,
  course: Course,
  pub readonly record: Record,
  pub readonly earlier: Int?,  // What the runs before this one moved, up to their last saves.
  moved: Moved,
}

pub fn Run.new(method: Method, take record: Record, earlier: Int?) -> Run {
  // The last pass keeps the lanes that it began with.
  lanes = if record.progress.sides.is_empty() {
    method.workers()
  } else {
    record.progress.sides.size
  }

  Run {
    method,
    course: Course(method, record.job.sizes, record.parts, lanes),
    record,
    earlier,
    moved: Moved {},
  }
}

fn Run.moved(self, store: Store) -> Moved { @moved.plus(Moved { saves: store.moved }) }

fn Run.moved_by_all(self, store: Store) -> Int { (@earlier else 0) + @moved(store).all().total() }

pub fn Run.report(self, store: Store, ending: Ending) -> Report {
  Report { ..ending.report(@method, @record.parts.size, @moved(store)), earlier: @earlier }
}

fn Run.parts_of(self, stage: Int) -> List<Part> {
  sizes = @course.stages[stage].outputs
  List.filled_by(sizes.size, number => Part { stage, number, size: sizes[number] })
}

fn Run.waiting_parts(self, stage: Int) -> List<Part> {
  @course.waiting_at(stage).flat_map(earlier => @parts_of(earlier))
}

// The files that the saved work is in, besides the record and the draft.
pub fn Run.saved_parts(self) -> List<Part> {
  stage = @record.progress.stage
  @waiting_parts(stage) + if @record.progress.step > 0 { @parts_of(stage) } else { [] }
}

fn Run.is_written(self) -> Bool { @record.progress.stage == @course.stages.size }

fn Run.kept_size(self) -> Int {
  if @is_written() { 0 } else { @course.stages[@record.progress.stage].kept }
}

// The number in the draft.
pub fn Run.sum(self) -> Sum {
  Sum(@record.job.sizes.product(), @record.job.dropped, @record.progress.length)
}

fn Run.product_room(self) -> Int { @sum().room }

// The remainders of the bytes to drop. While this is none, those bytes have to stay in the draft.
pub fn Run.of_dropped(self) -> Remainders? {
  if @record.job.dropped == 0 { [0; 3] } else { @record.of_dropped }
}

fn Run.least_draft_size(self) -> Int {
  progress = @record.progress
  if @is_written() and @of_dropped() is not none { return @sum().kept_length() }
  if (progress.stage, progress.step) > (@course.draft_stage(), 0) { @product_room() } else { 0 }
}

// Makes sure that the saved work is all there, and puts back what it kept from memory.
pub fn Run.load(self, edit store: Store, edit bench: Bench) {
  claim never uses files except [files.read]

  store.fail_if_missing(@saved_parts())
  if bench.draft.size() < @least_draft_size() { fail Damaged {} }
  store.load_kept(@kept_size(), (edit kept) => {
    bench.workspace.lend_kept((edit part) => kept.read(edit part))
  })
}

// A record grows by less than this, as its numbers do. It also gains a byte for each lane.
const record_growth = 128

fn Run.largest_record(self) -> Int {
  filled = Record { ..@record, of_dropped: [u64.max_value(); 3] }
  filled.encode().size + record_growth + @course.at_once
}

// Removes whatever an earlier run made after its last save, and then asks about the disk space.
pub fn Run.make_sure_of_room(self, store: Store, draft: io.File) {
  claim if succeeds { room.make_sure_of_remaining returned _ }

  store.keep_only(@saved_parts())

  // A save needs room for two records, and so does the one after the check.
  record_size = @largest_record()
  var remaining = Remaining {
    early: [],
    late: [[record_size, record_size]],
    product: if @is_written() { 0 } else { @product_room() },
    held: store.held_with(@saved_parts()),
  }

  // These keep their room to the end.
  linked = store.linked_among(@saved_parts())
  for stage in @record.progress.stage..@course.stages.size {
    var parts = @waiting_parts(stage) + @parts_of(stage)
    for part in linked { parts.push_unique(part) }
    sizes = parts.map(part => part.size) + List.filled(2, record_size + @course.stages[stage].kept)
    if stage < @course.draft_stage() {
      remaining.early.push(sizes)
    } else {
      remaining.late.push(sizes)
    }
  }

  room.make_sure_of_remaining(remaining, draft, store.folder)
}

// Saves a record that has nothing from memory with it.
pub fn Run.note(edit self, edit store: Store, checked: saves.Checked?) {
  @record.checked = checked
  @record.moved = @moved_by_all(store)
  store.save(@record, (edit _kept) => {})
}

// After this, the bytes to drop are never needed again.
pub fn Run.note_dropped(edit self, edit store: Store, found: Remainders) {
  @record.of_dropped = found
  @note(edit store, none)
}

pub data Stopped { percent_done: Int }

// Does what's left of the multiplication, or stops at the first save after it has moved
// `stop_after` bytes.
pub fn Run.carry_on(edit self, edit store: Store, edit bench: Bench, stop_after: Int?) {
  claim if fails Stopped { .. } { stop_after is not none and Store.save returned _ }

  while not @is_written() {
    @do_batch(edit store, edit bench)
    if stop_after is some(enough) and @moved(store).all().total() >= enough {
      fail Stopped {
        percent_done: @course.percent_done(@record.progress.stage, @record.progress.step),
      }
    }
  }
}

fn Run.do_batch(edit self, edit store: Store, edit bench: Bench) {
  (number, is_new) = (@record.progress.stage, @record.progress.step == 0)
  stage = @course.stages[number]
  if is_new { store.create(@parts_of(number)) }
  if is_new and number == @course.draft_stage() { saves.make_room(bench.draft, @product_room()) }

  files = StageFiles {
    inputs: stage.inputs.map(input => store.open_parts(@parts_of(input))),
    outputs: store.open_parts(@parts_of(number)),
  }

  count = @course.batch_size(stage, @largest_record())
  moved = bench.advance(stage, files, count, edit @record.progress) catch BadPatch {} {
    fail Damaged {}
  }

  @moved = @moved.plus(moved)
  for file in files.outputs { file.sync() }
  if number >= @course.draft_stage() { bench.draft.sync() }
  drop(files)

  // Work that was done on an operand as it changed isn't worth saving.
  bench.long.fail_if_changed()
  bench.short.fail_if_changed()
  @record.moved = @moved_by_all(store)
  store.save(@record, (edit kept) => {
    if @kept_size() > 0 { bench.workspace.lend_kept((edit part) => kept.write(part)) }
  })

  if @record.progress.step == 0 { store.keep_only(@saved_parts()) }
}
