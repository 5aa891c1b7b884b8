// Layouts for a product whose short operand stays in memory. The long one is multiplied by it a
// stretch at a time, so there are no scratch files, and each byte is read or written just once.
import ./convolution
import ./digits
import ./plan { Cutting }
import ./rows
import ./shapes { Sizes }
import ./slots { Ring }
import ./spectra
import ./truncated { slots_for }
import ./words { word }

// The elements that one stretch's product is worked out in, by either method's arithmetic.
pub type Elements = compact(Cutting) | vector(ring: Ring, count: Size)

pub data Stretch { sizes: Sizes, elements: Elements }

pub fn Stretch.pieces(self) -> Int {
  match @elements {
    :compact(cutting) => cutting.count()
    :vector(_, count) => count
  }
}

pub fn Stretch.piece_size(self) -> Size {
  match @elements {
    :compact(cutting) => cutting.piece_size
    :vector(ring, _) => ring.piece_size()
  }
}

pub fn Stretch.ring_bits(self) -> Int {
  match @elements {
    :compact(cutting) => cutting.ring_bits()
    :vector(ring, _) => ring.bits()
  }
}

// The size of one stretch's product.
pub fn Stretch.span(self) -> Size { @pieces() * @piece_size() }

// How far that reaches into the next stretch's.
pub fn Stretch.overlap_size(self) -> Size { @sizes.short.round_up(word) }

// The bytes of the long operand in each stretch but the last.
pub fn Stretch.size(self) -> Int { @span() - @overlap_size() }

// The number of stretches.
pub fn Stretch.count(self) -> Int { @sizes.long.ceil_div(@size()) }

pub fn Stretch.size_of(self, number: Int) -> Size { min(@size(), @sizes.long - number * @size()) }

// The workers share the short operand's bytes, or for the vector method its transform.
pub fn Stretch.factor_size(self) -> Int {
  match @elements {
    :compact(_) => @sizes.short
    :vector(ring, count) => count * ring.slot_size()
  }
}

// A worker's strip holds a stretch's elements, and a copy of the factor's, since multiplying
// overwrites those. The vector method copies one at a time.
pub fn Stretch.strip_size(self) -> Int {
  match @elements {
    :compact(cutting) => 2 * cutting.grid_size()
    :vector(ring, count) => (slots_for(count) + 1) * ring.slot_size()
  }
}

// The buffers that each worker has to itself.
pub fn Stretch.worker_size(self) -> Int {
  @strip_size() + match @elements {
    :compact(cutting) => convolution.scratch_size(cutting.element_size)
    :vector(ring, _) => rows.scratch_size(ring, false) + spectra.table_size(digits.items_for(ring.size))
  }
}

// The size of all the working buffers together.
pub fn Stretch.memory(self, workers: Int) -> Int {
  @factor_size() + @overlap_size() + workers * @worker_size()
}

// The workers take a stretch each, round after round.
pub data Relay { stretch: Stretch, workers: Int } where workers >= 1

pub fn Relay.memory(self) -> Int { @stretch.memory(@workers) }
