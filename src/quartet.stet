// Two levels of the transform on four elements, in place and in one sweep.
//
// Multiplying by a power of two only turns an element's bits around, negating those that wrap. So
// each element is read from wherever its shift would start, and its result goes back to the same
// places, which leaves the result shifted the other way. A half turn is the square root of -1, so
// the sweep follows eight streams: each element's two halves.
//
// No carry is passed from word to word. The same sums are taken of the words' top 56 bits, which
// says what each word carries, unless its sum is within a few hundred of wrapping. Those rare
// mistakes are logged, and mended after the sweep.
import ./fermat
import ./wide { Vector, vector }
import ./words { word }

// A log entry is a place in the streams, and then a byte for each word of each stream's vector.
const entry_size = word + 64

// Sets the streams of a, b, c and d to those of (a + c) ± (b + d) and (a - c) ± i(b - d).
inline fn mixed<n>(z: [[u64; n]; 8]) -> [[u64; n]; 8] {
  var sums = [[u64(0); n]; 8], out = [[u64(0); n]; 8]
  for s in 0..4 {
    for k in 0..n { sums[s][k] = z[s][k] +% z[s + 4][k] }
    for k in 0..n { sums[s + 4][k] = z[s][k] -% z[s + 4][k] }
  }

  for s in 0..2 {
    for k in 0..n { out[s][k] = sums[s][k] +% sums[s + 2][k] }
    for k in 0..n { out[s + 2][k] = sums[s][k] -% sums[s + 2][k] }
  }

  for k in 0..n { out[4][k] = sums[4][k] -% sums[7][k] }
  for k in 0..n { out[5][k] = sums[5][k] +% sums[6][k] }
  for k in 0..n { out[6][k] = sums[4][k] +% sums[7][k] }
  for k in 0..n { out[7][k] = sums[5][k] -% sums[6][k] }
  out
}

// A segment where no stream wraps. A negated stream has a mask of ones, and the first two never do.
data Segment { starts: [Size; 8], masks: [u64; 8], from: Size, length: Size }

// Takes entries that hold the top byte of each word's estimate, and replaces each byte by 1 plus
// the mistake in that word's carry. There's one wherever the word has wrapped past its estimate.
fn find_mistakes(edit entries: [u8], strip: [u8], segment: Segment) {
  for number in 0..entries.size / entry_size {
    edit entry = entries.chunk(number, entry_size)
    at = Int(entry.load_le64(0))
    entry.store_le64(0, u64(segment.from + at))
    for i, edit byte in entry[word..] {
      exact = strip.load_le64(segment.starts[i / 8] + at + word * (i % 8)) ^ segment.masks[i / 8]
      byte = match (byte, exact >> 56) {
        (0xff, 0) => 2
        (0, 0xff) => 0
        else => 1
      }
    }
  }
}

// Mixes a segment of the streams, and logs the vectors whose carries are in doubt. Returns the
// bytes logged.
simd fn sweep(edit strip: [u8], segment: Segment, edit carries: [Int; 8], edit log: [u8]) -> Size {
  (starts, masks, length) = (segment.starts, segment.masks, segment.length)
  for s in 0..8 {
    if starts[s] > strip.size - length { panic("a stream is outside its strip") }
  }

  var highs = [[u64(0); 8]; 8], log_size: Size = 0
  for s in 0..8 { highs[s] = [u64.wrap(carries[s]) <<% 56; 8] }
  for i in 0..length / vector {
    at = vector * i
    var lows = [[u64(0); 8]; 8], tops = [[u64(0); 8]; 8], doubts = [u64(0); 8]
    for s in 0..8 {
      lows[s] = wide.load(strip, starts[s] + at)
      if s >= 2 {
        for k in 0..8 { lows[s][k] ^= masks[s] }
      }

      for k in 0..8 { tops[s][k] = lows[s][k] >> 8 }
    }

    (lows, tops) = (mixed(lows), mixed(tops))
    for s in 0..8 {
      below = wide.moved_up(tops[s], highs[s])
      var sum = [u64(0); 8]
      for k in 0..8 { sum[k] = lows[s][k] +% u64.wrap(Int.wrap(below[k]) >> 56) }
      for k in 0..8 { doubts[k] |= sum[k] ^ (tops[s][k] <<% 8) }
      if s >= 2 {
        for k in 0..8 { sum[k] ^= masks[s] }
      }

      wide.store(edit strip, starts[s] + at, sum)
      highs[s] = tops[s]
    }

    var doubted: u32 = 0
    for k in 0..8 {
      doubted |= if Int.wrap(doubts[k]) < 0 { u32(1) << k } else { 0 }
    }

    if doubted != 0 {
      edit entry = log[log_size..log_size + entry_size]
      entry.store_le64(0, u64(at))
      for s in 0..8 {
        for k in 0..8 { entry[word + 8 * s + k] = u8.wrap(highs[s][k] >> 48) }
      }

      log_size += entry_size
    }
  }

  for s in 0..8 { carries[s] = Int.wrap(highs[s][7]) >> 56 }
  log_size
}

// Four elements of a strip, whose bodies' size is a power of two. Each starts at one of `slots`,
// and stands for itself times 2^(8 * turn). The turns are whole vectors, and the first is 0.
pub data Quartet { size: Size, slots: [Size; 4], turns: [Size; 4] }

// Adds `amount * 2^(8 * place)` to what an element stands for.
inline fn Quartet.add(self, edit strip: [u8], element: Int, place: Int, amount: i128) {
  stored = (place - @turns[element]) & (2 * @size - 1)
  slot = @slots[element]
  signed = if stored < @size { amount } else { -amount }
  _ = words.add_small(edit strip[slot + (stored & (@size - 1))..slot + @size + word], signed)
}

// Sets the elements a, b, c and d to (a + c) ± (b + d) and (a - c) ± i(b - d), where i is 2^(n/2),
// or its negative if `is_inverse`. `log` has to be as large as a body.
pub fn Quartet.butterfly(self, edit strip: [u8], is_inverse: Bool, edit log: [u8]) {
  require @size >= 2 * vector, @turns[0] == 0

  // Swapping the halves negates i.
  half = @size / 2
  origins = if is_inverse { [half, 0] } else { [0, half] }
  var carries = [0; 8], logged: Size = 0, from: Size = 0
  while from < half {
    var segment = Segment { starts: [0; 8], masks: [0; 8], from, length: half - from }
    var negated = [[u64(0); 1]; 8]
    for s in 0..8 {
      stored = (origins[s % 2] + from - @turns[s / 2]) & (2 * @size - 1)
      segment.starts[s] = @slots[s / 2] + (stored & (@size - 1))
      segment.length = min(segment.length, half - (stored & (half - 1)))
      negated[s][0] = u64(stored >= @size)
      segment.masks[s] = 0 -% negated[s][0]
    }

    // Inverting a segment negates it, if 1 is added at its bottom and taken from above its top.
    ones = mixed(negated)
    for s in 0..8 { carries[s] += Int.wrap(ones[s][0] -% negated[s][0]) }
    added = sweep(edit strip, segment, edit carries, edit log[logged..])
    find_mistakes(edit log[logged..logged + added], strip, segment)
    logged += added
    for s in 0..8 { carries[s] -= Int.wrap(ones[s][0] -% negated[s][0]) }
    from += segment.length
  }

  var tops = [0; 4]
  for k in 0..4 {
    edit element = strip[@slots[k]..@slots[k] + @size + word]
    tops[k] = fermat.top(element)
    fermat.set_top(edit element, 0)
  }

  for s in 0..8 { @add(edit strip, s / 2, origins[s % 2] + half, carries[s]) }
  for entry in log[..logged].chunks(entry_size) {
    for i, mistake in entry[word..] {
      if mistake == 1 { continue }
      above = Int(entry.load_le64(0)) + word * (i % 8 + 1)
      @add(edit strip, i / 16, origins[i / 8 % 2] + above, Int(mistake) - 1)
    }
  }

  // A top is worth -1 at its element's bottom, and reaches each result times a power of i.
  for k, top in tops {
    if top == 0 { continue }
    for element, power in [0, 2, 1, 3] {
      turn = k * power * if is_inverse { -half } else { half }
      @add(edit strip, element, @turns[k] + turn, -i128(top))
    }
  }
}
