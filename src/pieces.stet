// The two ends of the multiplication: an operand's bytes become elements, and elements become the
// product's bytes. Both work in place, on a run of neighboring elements.
import io
import ./compact_plan { Cutting }
import ./counted { Traffic }
import ./fermat
import ./words { word }

// The size, which the plan is made for, and the stat are from when the file was opened.
pub type Operand { pub readonly file: io.File, pub readonly size: Size, pub readonly stat: io.Stat }

pub fn Operand.open(path: Path) -> Operand {
  // The multiplication and the check both stop at the size, so a read has to show that the file
  // does.
  claim if succeeds {
    any Disk.read_at(file, at, into) returned :ok(count) {
      file == result.file.handle and at == result.size and count < into.size and count == 0
    }
  }

  // A pipe or a device has no size, and would be taken for zero.
  if io.stat(path) is some(found) and found.kind is not :file {
    fail io.error(path, if found.kind is :folder { :is_folder } else { :not_file })
  }

  file = io.open(path)
  (stat, size) = (file.stat(), file.size())
  counted.fail_if_longer(file, size)
  Operand { file, size, stat }
}

pub fn Operand.fail_if_changed(self) {
  now = @file.stat()
  if now.size != @size or now.modified != @stat.modified { fail @file.error(:changed) }
}

pub fn Operand.is_same(self, other: Operand) -> Bool { @stat == other.stat and @size == other.size }

// Fills `run` with the operand's pieces from number `first` on. Those past its end are zero.
pub fn Operand.load(self, cutting: Cutting, first: Int, edit run: [u8], edit moved: Traffic) {
  (piece, element) = (cutting.piece_size, cutting.element_size)
  count = run.size / element
  present = (@size - first * piece).clamp(0, count * piece)
  moved.read_from(@file, first * piece, edit run[..present])
  spread(edit run, present, piece, element)
}

// Cuts the first `present` bytes of `run` into pieces, and pads each with zeros to make an element.
pub fn spread(edit run: [u8], present: Size, piece: Size, element: Size) {
  // Going from the last one down overwrites none that has yet to move.
  for i in reverse 0..run.size / element {
    filled = (present - i * piece).clamp(0, piece)
    run.copy_items(i * piece, i * element, filled)
    run[i * element + filled..(i + 1) * element].fill(0)
  }
}

// Adds `carry` and a run of coefficients, each a piece further up than the one before. It leaves a
// piece of the sum for each at the start of `run`, and the rest in `carry`.
pub fn gather(edit run: [u8], cutting: Cutting, edit carry: [u8]) {
  (piece, element) = (cutting.piece_size, cutting.element_size)
  for i in 0..run.size / element {
    fermat.normalize(edit run.chunk(i, element))

    // A coefficient is at most 2^32 products of pieces, so its last word has room for the carry.
    edit coefficient = run.chunk(i, element)[..piece + carry.size]
    _ = words.add_shorter(edit coefficient, carry)
    carry.copy_from(coefficient[piece..])
    run.copy_items(i * element, i * piece, piece)
  }
}

// The number in the product's file, as its parts are written.
//
// The bytes that are to be dropped go after all the others. So those that are kept are in their
// final places from the start, and cutting the file short is all that it takes to drop the rest.
pub type Sum {
  pub readonly room: Int,  // The product's largest size, in whole words. All that's above is zero.
  pub readonly length: Int,  // The size of the number in the file, without zeros at its top.
  cut: Int,  // How many of its lowest bytes are at the file's end.
}
  claim 0 <= @cut <= @room

pub fn Sum.new(product_size: Int, dropped: Int = 0, length: Int = 0) -> Sum {
  require product_size >= 0, dropped >= 0

  room = product_size.round_up(word)
  Sum { room, length, cut: min(dropped, room) }
}

// Where the number's byte `at` is in the file.
fn Sum.place_of(self, at: Int) -> Int {
  if at < @cut { @room - @cut + at } else { at - @cut }
}

// How many of the `size` bytes from `at` are to be dropped.
fn Sum.below_cut(self, at: Int, size: Size) -> Size { (@cut - at).clamp(0, size) }

// Fills `into` with the number's bytes from `at` on.
pub fn Sum.read(self, product: io.File, at: Int, edit into: [u8], edit moved: Traffic) {
  low = @below_cut(at, into.size)
  moved.read_from(product, @place_of(at), edit into[..low])
  moved.read_from(product, @place_of(at + low), edit into[low..])
}

// The number in the file only grows, so its top is the highest nonzero byte that was ever written.
pub fn Sum.write(edit self, product: io.File, at: Int, bytes: [u8], edit moved: Traffic) {
  require at >= 0

  // Wherever the cut is, the file never grows past the whole product's room.
  claim before Traffic.write_to(_, _, place, part) {
    part.is_empty() or 0 <= place <= (old self).room - part.size
  }

  within = bytes[..(@room - at).clamp(0, bytes.size)]
  low = @below_cut(at, within.size)
  moved.write_to(product, @place_of(at), within[..low])
  moved.write_to(product, @place_of(at + low), within[low..])
  if at + within.size > @length and within.find_last_where(byte => byte != 0) is some(last) {
    @length = max(@length, at + last + 1)
  }
}

// Takes account of what another core wrote to the same file.
pub fn Sum.include(edit self, other: Sum) { @length = max(@length, other.length) }

// Adds `carry` to what's been written from `seam` on. `spare` has to be as large as it is.
pub fn Sum.add(
  edit self,
  product: io.File,
  seam: Int,
  carry: [u8],
  edit spare: [u8],
  edit moved: Traffic,
) {
  // A carry usually ends where it's added, but a run of set bits takes it on to their end.
  var at = seam, left = 0
  while at < @room and (at == seam or left != 0) {
    present = min(carry.size, @room - at)
    edit part = spare[..present.round_up(word)]
    @read(product, at, edit part[..present], edit moved)
    part[present..].fill(0)
    left = if at == seam {
      words.add(edit part, carry[..part.size])
    } else {
      words.add_small(edit part, left)
    }

    @write(product, at, part, edit moved)
    at += part.size
  }
}

// The size of the finished file.
pub fn Sum.kept_length(self) -> Int { max(@length - @cut, 0) }

// Cuts off the zeros at the number's top, and with them the bytes that are dropped. A file that
// has been cut already, as by an earlier run, is left alone.
pub fn Sum.finish(self, product: io.File) {
  if product.size() != @kept_length() { product.resize(@kept_length()) }
}

// Adds up the product's coefficients, each a piece further up than the one before, into a file.
//
// The last pass yields a few columns at a time, so each row is summed from left to right with a
// carry of its own. What the rows carry out is added at the end, at the seams between them. That
// saves writing the whole grid once more and reading it back in order.
pub type Assembly { cutting: Cutting, row_length: Int, pub readonly sum: Sum }

pub fn Assembly.new(cutting: Cutting, rows: Int, sum: Sum) -> Assembly {
  Assembly { cutting, row_length: cutting.count() / rows, sum }
}

// Writes the run of coefficients that starts at number `first`, and overwrites `run`. A row's runs
// have to come in order. `carries` has a carry for each row, and starts as zeros.
pub fn Assembly.add(
  edit self,
  product: io.File,
  first: Int,
  edit run: [u8],
  edit carries: [u8],
  edit moved: Traffic,
) {
  gather(edit run, @cutting, edit carries.chunk(first / @row_length, @cutting.carry_size()))
  (piece, count) = (@cutting.piece_size, run.size / @cutting.element_size)
  @sum.write(product, first * piece, run[..count * piece], edit moved)
}

// Adds each row's carry to the next row. `spare` has to hold one carry.
pub fn Assembly.finish(
  edit self,
  product: io.File,
  carries: [u8],
  edit spare: [u8],
  edit moved: Traffic,
) {
  for row, carry in carries.chunks(@cutting.carry_size()) {
    seam = (row + 1) * @row_length * @cutting.piece_size
    @sum.add(product, seam, carry, edit spare, edit moved)
  }
}
