// Layouts for a product whose short operand stays in memory. The long one is multiplied by it a
// stretch at a time, so there are no scratch files, and each byte is read or written just once.
import ./convolution
import ./plan { Cutting }
import ./shapes { Sizes }
import ./words { word }

// The cutting is for the product of one stretch and the short operand.
pub data Stretch { sizes: Sizes, cutting: Cutting }

pub fn Stretch.pieces(self) -> Int { @cutting.count() }

pub fn Stretch.piece_size(self) -> Size { @cutting.piece_size }

// The size of one stretch's product.
pub fn Stretch.span(self) -> Size { @pieces() * @piece_size() }

// How far that reaches into the next stretch's.
pub fn Stretch.overlap_size(self) -> Size { @sizes.short.round_up(word) }

// The bytes of the long operand in each stretch but the last.
pub fn Stretch.size(self) -> Int { @span() - @overlap_size() }

// The number of stretches.
pub fn Stretch.count(self) -> Int { @sizes.long.ceil_div(@size()) }

pub fn Stretch.size_of(self, number: Int) -> Size { min(@size(), @sizes.long - number * @size()) }

// The short operand, in the form that the workers multiply by.
pub fn Stretch.factor_size(self) -> Size { @sizes.short }

// A worker's strip holds the elements of a stretch and of the short operand.
pub fn Stretch.strip_size(self) -> Size { 2 * @cutting.grid_size() }

// The buffers that each worker has to itself.
pub fn Stretch.worker_size(self) -> Int {
  @strip_size() + convolution.scratch_size(@cutting.element_size)
}

// The size of all the working buffers together.
pub fn Stretch.memory(self, workers: Int) -> Int {
  @factor_size() + @overlap_size() + workers * @worker_size()
}

// The workers take a stretch each, round after round.
pub data Relay { stretch: Stretch, workers: Int } where workers >= 1

pub fn Relay.memory(self) -> Int { @stretch.memory(@workers) }
