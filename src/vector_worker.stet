// What one of the vector method's workers does in each pass, in a strip of its own.
must only panic explicitly

import io
import ./counted { Moved }
import ./fermat
import ./numbers
import ./pieces { Operand, Sum }
import ./powers
import ./rows { Row, Scratch }
import ./seams { Share }
import ./slots
import ./spectra { Table }
import ./transform { Node }
import ./truncated { Line, has_roots, span_of }
import ./vector_grids { Grid }
import ./vector_plan { Shape, Team }
import ./wide
import ./words { word }

part proofs/vector_worker

pub type Worker {
  team: Team,
  number: Int,
  strip: List<u8>,
  scratch: Scratch,
  pub readonly sum: Sum,
  pub readonly moved: Moved,
}
  claim @team.shape.is_sound() and 0 <= @number < @team.workers <= @team.shape.columns
  claim @strip.size == @team.shape.strip_size()
    and @scratch.suits(@team.shape.ring, @team.shape.second is :same)

pub fn Worker.new(team: Team, number: Int) -> Worker {
  proved require team.shape.is_sound(), 0 <= number < team.workers <= team.shape.columns
  claim result.size() == team.shape.worker_size()

  shape = team.shape
  Worker {
    team,
    number,
    strip: List.filled(shape.strip_size(), 0),
    scratch: Scratch(shape.ring, shape.second is :same),
    sum: Sum(shape.sizes.product()),
    moved: Moved {},
  }
}

pub fn Worker.size(self) -> Int { @strip.size + @scratch.size() }

// Gives it a copy of the sum that it's to write its part of.
pub fn Worker.join(edit self, sum: Sum) { @sum = sum }

// The strip is free between batches.
pub fn Worker.lend_strip<E>(edit self, f: fn(edit [u8]) fails E) { f(edit @strip) }

// Returns what has been moved since the last call.
pub fn Worker.take_moved(edit self) -> Moved { replace(edit @moved, Moved {}) }

pub fn Worker.into_strip(take self) -> List<u8> { take @strip }

pub fn Worker.transform_column(edit self, operand: Operand, grid: Grid, column: Int) {
  require operand.size <= @team.shape.sizes.long, 0 <= column < @team.shape.columns
  require grid.shape == @team.shape
  claim @team == old @team
  claim if succeeds {
    @moved.scratch.bytes()
      == (old @moved.scratch).bytes() + grid.traffic_for(@team.shape.column_length())
  }

  shape = @team.shape
  proof vector_plan.strips_have_room(shape)
  proof columns_have_roots(shape)
  (ring, piece) = (shape.ring, shape.piece_size)
  known = pieces_in_column(shape, operand.size, column)
  for row in 0..known {
    at = (row * shape.columns + column) * piece
    present = (operand.size - at).clamp(0, piece)
    edit slot = @strip.chunk(row, ring.slot_size())
    @moved.operands.read_from(operand.file, at, edit slot[..present])
    slot[present..].fill(0)
  }

  Line { ring, first: 0, step: 1 }.forward(edit @strip, 0, known, shape.rows, edit @scratch.spare)
  edit values = @strip[..shape.rows * ring.slot_size()]
  grid.write(column, 0, edit values, edit @scratch.spare, edit @moved.scratch)
}

// The number of an operand's pieces in a column, which has at least one, if only of zeros.
fn pieces_in_column(shape: Shape, size: Size, column: Int) -> Int {
  proved require shape.is_sound(), size <= shape.sizes.long, 0 <= column < shape.columns
  claim never allocates
  claim 1 <= result <= shape.rows

  (left, width) = (size - column * shape.piece_size, shape.columns * shape.piece_size)
  prove left <= shape.rows * width
  max(left.ceil_div(width), 1)
}

// One of a pair of rows, with the twist that the columns' transform leaves it.
fn row_of(shape: Shape, number: Int) -> Row {
  proved require shape.is_sound(), 0 <= number < shape.rows
  claim never allocates
  claim result.line == Line { ring: shape.ring, first: number % 2, step: 2 }
  claim result.length == shape.columns and has_roots(shape.ring, 0, shape.columns)
  claim result.twist <= 2 * shape.ring.bits()
    and (number % 2 == 1 or result.twist <= shape.ring.bits())
  claim if shape.second is :held { result.twist % 64 == 0 }

  proof columns_have_roots(shape)
  node =
    Node.cyclic(shape.ring.element_size()).descendant(span_of(shape.rows).trailing_zeros(), number)
  spec depth = span_of(shape.rows).trailing_zeros()
  proof rows_divide_order(shape)
  prove node.twist % ((2 * shape.ring.bits()) >> depth) == 0
  proof rows_have_roots(shape, node.twist)
  Row {
    line: Line { ring: shape.ring, first: number % 2, step: 2 },
    length: shape.columns,
    twist: node.twist,
  }
}

// Takes a pair of rows, whose elements alternate as they do in the grid's columns. `to` may be
// `grid`.
pub fn Worker.multiply_rows(
  edit self,
  grid: Grid,
  other: Grid,
  to: Grid,
  held: [u8],
  table: Table,
  pair: Int,
) {
  require 0 <= pair < @team.shape.rows / 2, held.size <= 1 << 40
  require grid.shape == @team.shape, other.shape == @team.shape, to.shape == @team.shape
  claim @team == old @team
  claim if succeeds {
    @moved.scratch.bytes()
      == (old @moved.scratch).bytes()
        + 2 * grid.traffic_for(@team.shape.pair_length())
        + if @team.shape.second is :gridded {
          other.traffic_for(@team.shape.pair_length())
        } else {
          0
        }
  }

  shape = @team.shape
  (ring, columns, slot) = (shape.ring, shape.columns, shape.ring.slot_size())
  proof vector_plan.strips_have_room(shape)
  both = [row_of(shape, 2 * pair), row_of(shape, 2 * pair + 1)]
  for column in 0..columns {
    invariant @moved.scratch.bytes() == (old @moved.scratch).bytes() + grid.traffic_for(2 * column)

    proof slots.slot_is_inside(ring, @strip.size, 2 * column + 1)
    grid.read(column, 2 * pair, edit @strip.chunk(column, 2 * slot), edit @moved.scratch)
    for row in both { row.weight(edit @strip, column, edit @scratch.spare) }
  }

  spec after_reading = @moved.scratch.bytes()
  for k, row in both {
    invariant @moved.scratch.bytes()
      == after_reading + if shape.second is :gridded { other.traffic_for(k * columns) } else { 0 }

    if shape.second is :same {
      row.multiply(edit @strip, row.line, table, edit @scratch)
      continue
    }

    second = Row { ..row, line: Line { ring, first: 2 * columns, step: 1 } }
    for column in 0..columns {
      invariant @moved.scratch.bytes()
        == after_reading
          + if shape.second is :gridded { other.traffic_for(k * columns + column) } else { 0 }

      edit into = @strip.chunk(second.line.at(column), slot)
      if shape.second is :held {
        fold_held(edit into, held, shape, column, row.twist)
      } else {
        other.read(column, 2 * pair + k, edit into, edit @moved.scratch)
      }

      second.weight(edit @strip, column, edit @scratch.spare)
    }

    row.multiply(edit @strip, second.line, table, edit @scratch)
  }

  // The columns' last level is undone here. The pair's two halves are then one row's.
  spec before_writing = @moved.scratch.bytes()
  for column in 0..columns {
    invariant @moved.scratch.bytes() == before_writing + grid.traffic_for(2 * column)

    line = Line { ring, first: 2 * column, step: 1 }
    line.inverse(edit @strip, 2 * both[0].twist, 2, edit @scratch.spare)
    edit halves = @strip.chunk(column, 2 * slot)
    to.write(column, 2 * pair, edit halves, edit @scratch.spare, edit @moved.scratch)
  }
}

// Sets a slot to one coefficient of a held operand's remainder modulo x^columns - 2^twist.
fn fold_held(edit slot: [u8], held: [u8], shape: Shape, column: Int, twist: Int) {
  proved require shape.is_sound(), slot.size == shape.ring.slot_size(), 0 <= column < shape.columns
  proved require 0 <= twist <= 2 * shape.ring.bits(), twist % 64 == 0, held.size <= 1 << 40
  claim never allocates

  piece = shape.piece_size
  first = held[min(column * piece, held.size)..].first_items(piece)
  slot[..first.size].copy_from(first)
  slot[first.size..].fill(0)
  for lap in 1..(held.size - column * piece).ceil_div(shape.columns * piece) {
    next = held[(lap * shape.columns + column) * piece..].first_items(piece)
    shape.ring.add_number(edit slot, 0, next, lap * twist)
  }
}

// The product's columns that are this worker's, from the first number up to the second. They're
// neighbors, so that carries only pass between workers at their ends.
fn Worker.product_columns(self) -> (Int, Int) {
  claim 0 <= result.0 <= result.1 <= 2 * @team.shape.columns

  count = 2 * @team.shape.columns
  (count * @number / @team.workers, count * (@number + 1) / @team.workers)
}

// In the last pass, a strip has a column, then a run for each row, and then a carry for each.
fn carries_start(shape: Shape) -> Size {
  proved require shape.has_grid()

  proof vector_plan.strips_have_room(shape)
  shape.product_column_size() + shape.rows / 2 * shape.run_size()
}

// Sums each of the product's rows from left to right, across this worker's columns, and leaves what
// they carry out.
pub fn Worker.transform_back(edit self, grid: Grid, product: io.File) {
  require grid.shape == @team.shape
  claim @team == old @team
  claim if succeeds {
    @moved.scratch.bytes()
      == (old @moved.scratch).bytes() + grid.traffic_for(
        (@product_columns().1 - @product_columns().0) * @team.shape.product_column_length()
      )
  }

  (first, end) = @product_columns()
  @strip[carries_start(@team.shape)..].fill(0)
  @sum_columns(grid, product, first, end)
}

// The same for a lane's share of a batch, whose carries are kept in a file.
pub fn Worker.transform_share(
  edit self,
  grid: Grid,
  product: io.File,
  share: Share,
  carries: io.File,
) {
  require grid.shape == @team.shape, 0 <= share.first <= share.end <= 2 * @team.shape.columns

  shape = @team.shape
  (start, size) = (carries_start(shape), shape.rows / 2 * shape.carry_size())
  share.load_carries(carries, edit @strip[start..][..size], edit @moved)
  @sum_columns(grid, product, share.first, share.end)
  share.store_carries(carries, @strip[start..][..size], edit @moved)
}

// The same for any of the product's columns, starting from the carries that are in the strip.
fn Worker.sum_columns(edit self, grid: Grid, product: io.File, first: Int, end: Int) {
  require grid.shape == @team.shape, 0 <= first <= end <= 2 * @team.shape.columns
  claim @team == old @team
  claim if succeeds {
    @moved.scratch.bytes()
      == (old @moved.scratch).bytes()
        + grid.traffic_for((end - first) * @team.shape.product_column_length())
  }

  shape = @team.shape
  (ring, piece, slot) = (shape.ring, shape.piece_size, shape.ring.slot_size())
  proof vector_plan.strips_have_room(shape)
  proof columns_have_roots(shape)
  (height, run_size, carries) = (shape.rows / 2, shape.run_size(), carries_start(shape))
  runs = shape.product_column_size()
  for column in first..end {
    invariant @moved.scratch.bytes()
      == (old @moved.scratch).bytes() + grid.traffic_for((column - first) * height)

    for row in 0..height {
      invariant @moved.scratch.bytes()
        == (old @moved.scratch).bytes() + grid.traffic_for((column - first) * height + row)

      at = 2 * row + column / shape.columns
      grid.read(column % shape.columns, at, edit @strip.chunk(row, slot), edit @moved.scratch)
      ring.align(edit @strip, row)
    }

    Line { ring, first: 0, step: 1 }.inverse(edit @strip, 0, height, edit @scratch.spare)
    for row in 0..height {
      // The row's carry and its run are within those of all the rows.
      prove (row + 1) * shape.carry_size() <= height * shape.carry_size()
        and (row + 1) * run_size <= height * run_size
      ring.get(edit @scratch.spare, @strip, row, 0)
      carry_over(edit @scratch.spare, edit @strip[carries..].chunk(row, shape.carry_size()), piece)

      start = 2 * row * shape.columns * piece
      prove 0 <= start <= 1 << 56 and 0 <= first * piece <= column * piece <= 1 << 56
      edit run = @strip[runs..].chunk(row, run_size)
      var at = start + column * piece, left = @scratch.spare[..piece]
      while not left.is_empty() {
        invariant start + column * piece <= at and at + left.size == start + column * piece + piece

        proof run_has_room(at, max(at - at % run_size, start + first * piece), run_size)
        taken = min(left.size, run_size - at % run_size)
        run[at % run_size..][..taken].copy_from(left[..taken])
        from = max(at - at % run_size, start + first * piece)
        (at, left) = (at + taken, left[taken..])
        if at % run_size == 0 or at == start + end * piece {
          @sum.write(product, from, run[from % run_size..][..at - from], edit @moved.product)
        }
      }
    }
  }
}

// Adds a row's carry to its next coefficient, whose lowest piece is then finished, and carries the
// rest.
pub fn carry_over(edit coefficient: [u8], edit carry: [u8], piece: Size) {
  spec sum = fermat.least_of(old coefficient) + little_endian(old carry)
  proved require 0 <= coefficient.size - word - piece <= carry.size <= coefficient.size - word

  // `Shape.has_bits` is what keeps a true coefficient's sum in the ring.
  claim if fermat.is_element(coefficient)
      and carry.size % word == 0
      and sum < fermat.place_of_top(coefficient) {
    little_endian(coefficient[..piece]) + pow256(piece) * little_endian(carry) == sum
  }

  claim never allocates

  fermat.normalize(edit coefficient)
  edit body = coefficient[..coefficient.size - word]
  spec before = body
  carried = wide.add(edit body[..carry.size], carry)
  left = words.add_small(edit body[carry.size..], carried)
  proof if body.size >= word
      and body.size % word == 0
      and carry.size % word == 0
      and sum < pow256(body.size) {
    numbers.parts_are_changed(before, body, carry.size)
    prove little_endian(body) + pow256(body.size) * left == sum
    numbers.cut_at(body, piece)
  }

  rest = body[piece..]
  carry[..rest.size].copy_from(rest)
  carry[rest.size..].fill(0)
  prove carry[..rest.size] == rest
  proof numbers.zeros_on_top(carry, rest.size)
}

// Adds what `transform_back` left to what the next worker, or the next row, wrote.
pub fn Worker.add_carries(edit self, product: io.File) {
  claim @team == old @team
  claim @moved.scratch == old @moved.scratch

  shape = @team.shape
  (_, end) = @product_columns()
  for row in 0..shape.rows / 2 {
    seam = (2 * row * shape.columns + end) * shape.piece_size
    carry = @strip[carries_start(shape)..].chunk(row, shape.carry_size())
    @sum.add(product, seam, carry, edit @scratch.spare, edit @moved.seams)
  }
}
