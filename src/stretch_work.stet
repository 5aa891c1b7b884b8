// Multiplies by a short operand a stretch at a time. In each round, the workers' stretches are
// read, multiplied all at once, and written in order, so no carry ever has to be added in the file.
import io
import ./batches { Batch }
import ./compact_plan { Cutting }
import ./convolution
import ./counted { Moved }
import ./digits
import ./flushing { while_flushing }
import ./pieces { Operand, Sum }
import ./room
import ./rows { Scratch }
import ./slots { Ring }
import ./spectra { Table }
import ./stretch_plan { Relay, Stretch }
import ./transform { Node }
import ./truncated { Line, has_roots, slots_for, span_of }
import ./vector_worker
import ./wide
import ./words

// What a worker needs besides its strip, for each method's arithmetic.
type Tools = compact(CompactTools) | vector(VectorTools)

type CompactTools { cutting: Cutting, scratch: List<u8> }

// Like the vector method's, this replaces the `present` bytes at the start of the strip by a span
// that holds their product.
fn CompactTools.multiply(edit self, edit strip: [u8], present: Size, factor: [u8]) {
  claim never allocates

  (piece, element) = (@cutting.piece_size, @cutting.element_size)
  strip.edit_split(@cutting.grid_size(), (edit own, edit other) => {
    other[..factor.size].copy_from(factor)
    pieces.spread(edit other, factor.size, piece, element)
    pieces.spread(edit own, present, piece, element)
    convolution.convolve(edit own, edit other, Node.cyclic(element), @cutting.levels, edit @scratch)

    edit carry = other[..@cutting.carry_size()]
    carry.fill(0)
    pieces.gather(edit own, @cutting, edit carry)
  })
}

type VectorTools { ring: Ring, count: Size, scratch: Scratch, table: Table }
  claim @scratch.suits(@ring, false) and 1 <= @count <= 2 * @ring.bits()

fn VectorTools.line(self) -> Line { Line { ring: @ring, first: 0, step: 1 } }

proof fn line_has_roots(ring: Ring, count: Size) {
  require 1 <= count <= 2 * ring.bits()
  claim has_roots(ring, 0, span_of(count))
}

// Replaces the `present` bytes at the start of the strip by their transform.
fn VectorTools.transform(edit self, edit strip: [u8], present: Size) {
  require strip.size == (slots_for(@count) + 1) * @ring.slot_size(),
    present <= @count * @ring.piece_size()
  claim @ring == old @ring and @count == old @count
  claim never allocates

  (piece, slot) = (@ring.piece_size(), @ring.slot_size())
  known = max(present.ceil_div(piece), 1)
  pieces.spread(edit strip[..known * slot], present, piece, slot)
  proof line_has_roots(@ring, @count)
  @line().forward(edit strip, 0, known, @count, edit @scratch.spare)
}

fn VectorTools.multiply(edit self, edit strip: [u8], present: Size, factor: [u8]) {
  require strip.size == (slots_for(@count) + 1) * @ring.slot_size()
  claim never allocates

  (ring, last) = (@ring, slots_for(@count))
  (piece, slot) = (ring.piece_size(), ring.slot_size())
  @transform(edit strip, present)
  for k in 0..@count {
    strip.chunk(last, slot).copy_from(factor.chunk(k, slot))
    rows.multiply_slots(edit strip, ring, k, last, @table, edit @scratch.items)
  }

  proof line_has_roots(ring, @count)
  @line().inverse(edit strip, 0, @count, edit @scratch.spare)
  strip[last * slot..].fill(0)
  for k in 0..@count {
    ring.get(edit @scratch.spare, strip, k, 0)
    vector_worker.carry_over(
      edit @scratch.spare,
      edit strip[last * slot..][..ring.carry_size()],
      piece,
    )
    strip.chunk(k, piece).copy_from(@scratch.spare[..piece])
  }
}

type Worker { strip: List<u8>, tools: Tools }

fn Worker.new(stretch: Stretch) -> Worker {
  proved require stretch.is_sound()
  claim result.size() == stretch.worker_size()

  tools: Tools = match stretch.elements {
    :compact(cutting) => :compact(CompactTools {
      cutting,
      scratch: List.filled(convolution.scratch_size(cutting.element_size), 0),
    })
    :vector(ring, count) => :vector(VectorTools {
      ring,
      count,
      scratch: Scratch(ring, false),
      table: Table(digits.items_for(ring.size)),
    })
  }

  Worker { strip: List.filled(stretch.strip_size(), 0), tools }
}

fn Worker.size(self) -> Int {
  @strip.size + match @tools {
    :compact(tools) => tools.scratch.size
    :vector(tools) => tools.scratch.size() + tools.table.size()
  }
}

// Takes the short operand, of this size, from the start of the strip.
fn Worker.make_factor(edit self, size: Size, edit factor: [u8]) {
  if edit @tools is :vector(tools) { tools.transform(edit @strip, size) }
  factor.copy_from(@strip[..factor.size])
}

fn Worker.multiply(edit self, present: Size, factor: [u8]) {
  match edit @tools {
    :compact(tools) => tools.multiply(edit @strip, present, factor)
    :vector(tools) => tools.multiply(edit @strip, present, factor)
  }
}

// All of the working buffers. They're allocated once.
pub type Workspace {
  stretch: Stretch,
  workers: List<Worker>,
  factor: List<u8>,
  has_factor: Bool = false,
  overlap: List<u8>,
}

pub fn Workspace.new(relay: Relay) -> Workspace {
  proved require relay.stretch.is_sound()
  claim if relay.memory() returns planned {
    if result.size() returns size { size == planned }
  }

  stretch = relay.stretch
  each_size = stretch.worker_size()
  var all = List<Worker>()
  for number in 0..relay.workers {
    invariant all.sum(worker => worker.size()) == number * each_size

    all.push(Worker(stretch))
  }

  Workspace {
    stretch,
    workers: all,
    factor: List.filled(stretch.factor_size(), 0),
    overlap: List.filled(stretch.overlap_size(), 0),
  }
}

pub fn Workspace.size(self) -> Int {
  @workers.sum(worker => worker.size()) + @factor.size + @overlap.size
}

// Gives up the strips, for the check to read into.
pub fn Workspace.into_strips(take self) -> List<List<u8>> {
  var strips = List<List<u8>>()
  for worker in take @workers { strips.push(take worker.strip) }
  strips
}

// Writes `long * short` to an empty file.
pub fn Workspace.multiply(
  edit self,
  long: Operand,
  short: Operand,
  product: io.File,
  edit sum: Sum,
) -> Moved {
  claim if succeeds { result.scratch.bytes() == 0 }

  var moved = Moved {}
  @read_factor(short, edit moved)
  room.reserve(product, sum.room)
  while_flushing(product, () => {
    @take_stretches(long, product, 0, @stretch.count(), edit sum, edit moved)
  })

  moved
}

// Does some of the stretches, in a run that saves its progress. Each save needs a copy of the
// overlap.
pub fn Workspace.advance(
  edit self,
  batch: Batch,
  long: Operand,
  short: Operand,
  product: io.File,
  edit sum: Sum,
) -> Moved {
  var moved = Moved {}
  if not @has_factor { @read_factor(short, edit moved) }
  @take_stretches(long, product, batch.first, batch.end, edit sum, edit moved)
  moved
}

pub fn Workspace.lend_overlap<E>(edit self, f: fn(edit [u8]) fails E) { f(edit @overlap) }

fn Workspace.read_factor(edit self, short: Operand, edit moved: Moved) {
  moved.operands.read_from(short.file, 0, edit @workers[0].strip[..short.size])
  @workers[0].make_factor(short.size, edit @factor)
  @has_factor = true
}

// After the very last stretch, this writes the overlap too.
fn Workspace.take_stretches(
  edit self,
  long: Operand,
  product: io.File,
  start: Int,
  end: Int,
  edit sum: Sum,
  edit moved: Moved,
) {
  claim moved.scratch == old moved.scratch

  stretch = @stretch
  var first = start
  while first < end {
    edit busy = @workers[..min(@workers.size, end - first)]
    for i, edit worker in busy {
      edit into = worker.strip[..stretch.size_of(first + i)]
      moved.operands.read_from(long.file, (first + i) * stretch.size(), edit into)
    }

    factor = @factor[..]
    busy.parallel_each((i, edit worker) => worker.multiply(stretch.size_of(first + i), factor))

    for edit worker in busy {
      add_overlap(edit worker.strip[..stretch.span()], edit @overlap)
      sum.write(product, first * stretch.size(), worker.strip[..stretch.size()], edit moved.product)
      first += 1
    }
  }

  if end == stretch.count() {
    sum.write(product, end * stretch.size(), @overlap, edit moved.product)
  }
}

// Adds what the stretches below have carried to this one's product, and carries that product's top.
// The overlap is less than the short operand, so the sum still fits.
fn add_overlap(edit span: [u8], edit overlap: [u8]) {
  claim never allocates

  carried = wide.add(edit span[..overlap.size], overlap)
  _ = words.add_small(edit span[overlap.size..], carried)
  overlap.copy_from(span[span.size - overlap.size..])
}
