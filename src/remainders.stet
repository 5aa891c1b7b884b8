// Checks a product by its remainders, as in casting out nines.
//
// To be independent of the multiplication, this module imports none of its code, takes each size
// from the file itself, and divides by primes that have nothing to do with 2^n + 1.
import io
import ./counted { Traffic }
import ./crew
import ./numbers { is_congruent, radix }

part proofs/remainders

// Each prime is 2^64 less its offset.
type Offset = Int where 1 <= it <= 100

// These give the three largest primes below 2^64.
const offsets: [Offset; 3] = [59, 83, 95]

// The number that has `words` at the bottom, lowest first, and `above` on top of them.
spec fn number(words: [u8], above: Int) -> Int {
  if words.size < 8 { above } else { words.load_le64(0) + radix * number(words[8..], above) }
}

// Returns the remainder of `number(words, above)`.
fn plain_remainder(words: [u8], above: u64, offset: Offset) -> u64 {
  require words.size % 8 == 0
  claim result == number(words, above) % (radix - offset)

  // 2^64 leaves the offset, so this keeps a number with the same remainder, without dividing.
  var low = above, high: u8 = 0
  spec var quotient = 0
  for i in reverse 0..words.size / 8 {
    invariant quotient >= 0
    invariant number(words[8 * i..], above) == quotient * (radix - offset) + high * radix + low

    spec quotient = quotient * radix + high * (radix + offset) + low
    next = i128(low) * offset + Int(high) * offset * offset + words.load_le64(8 * i)
    (low, high) = (u64.wrap(next), u8(next >> 64))
  }

  u64((high * radix + low) % (radix - offset))
}

fn product_remainder(a: u64, b: u64, offset: Offset) -> u64 {
  claim result == a * b % (radix - offset)

  prime = u64(radix - offset)
  (high, low) = (a.mul_high(b), a *% b)
  (_, found) = (high % prime).div_wide(low, prime)
  prove a * b == high * radix + low
  found
}

fn sum_remainder(a: u64, b: u64, offset: Offset) -> u64 { u64((i128(a) + b) % (radix - offset)) }

// An Int's worth of bytes has no more words than this.
type Words = Int where 0 <= it <= 1 << 60

// The remainder of `number` when it stands `words` words up.
fn raised(number: u64, words: Words, offset: Offset) -> u64 {
  claim is_congruent(result, number * pow256(8 * words), radix - offset)
  claim if number < radix - offset { result < radix - offset }

  var found = number, square = u64(offset)
  for bit in 0..words.bit_width() {
    // `square` is the worth of 2^bit words, and `found` has been raised by the bits below that.
    invariant is_congruent(square, pow256(8 * (1 << bit)), radix - offset)
    invariant is_congruent(found, number * pow256(8 * (words % (1 << bit))), radix - offset)

    proof raising_goes_on(number, words, bit, found, square, radix - offset)
    if (words >> bit) & 1 == 1 { found = product_remainder(found, square, offset) }
    square = product_remainder(square, square, offset)
  }

  found
}

// The words are taken in lines of eight, and this many lines make a group.
const group = 512

// What a line of a group is worth, cut into parts of 22 bits. A half word times a part then has 54
// bits, and a group's sum of those fits in a word.
type Worth = [u64; 3]

fn worth_for(line: Size, offset: Offset) -> Worth {
  claim has_short_parts(result)
    and is_congruent(whole_worth(result), pow256(64 * line), radix - offset)

  worth = raised(1, 8 * line, offset)
  [worth & 0x3f_ffff, (worth >> 22) & 0x3f_ffff, worth >> 44]
}

// A prime, with what each line of a group is worth modulo that, and what the next group is.
type Prime { offset: Offset, worths: List<Worth>, group_worth: u64 }
  claim are_worths(@worths, @offset)
  claim is_congruent(@group_worth, pow256(64 * group), radix - @offset)

fn Prime.new(offset: Offset) -> Prime {
  claim result.offset == offset

  Prime {
    offset,
    worths: List.filled_by(group, line => worth_for(line, offset)),
    group_worth: raised(1, 8 * group, offset),
  }
}

const primes: [Prime; 3] = [Prime(offsets[0]), Prime(offsets[1]), Prime(offsets[2])]

// For each half of each word of a line, and each part of the worths, the sum of their products.
simd fn group_sums(lines: [u8], worth_of: [Worth]) -> [[u64; 8]; 6] {
  require lines.size / 64 <= worth_of.size
  proved require worth_of.size <= group and every worth in worth_of { has_short_parts(worth) }
  claim every k in 0..8 {
    lane_total(result, k) == lane_sum(lines, worth_of, k, lines.size / 64)
  }

  var low = [[u64(0); 8]; 3], high = [[u64(0); 8]; 3]
  for i in 0..lines.size / 64 {
    invariant every part in 0..3 {
      every k in 0..8 { low[part][k] <= i << 54 and high[part][k] <= i << 54 }
    }

    invariant every part in 0..3 {
      every k in 0..8 {
        low[part][k] == half_sum(lines, worth_of, k, 0, part, i)
          and high[part][k] == half_sum(lines, worth_of, k, 1, part, i)
      }
    }

    var line = [u64(0); 8]
    for k in 0..8 { line[k] = lines.load_le64(64 * i + 8 * k) }
    for part in 0..3 {
      worth = [worth_of[i][part]; 8]
      for k in 0..8 {
        low[part][k] = low[part][k] +% (line[k] & 0xffff_ffff) * (worth[k] & 0xffff_ffff)
      }

      for k in 0..8 {
        high[part][k] = high[part][k] +% (line[k] >> 32) * (worth[k] & 0xffff_ffff)
      }
    }
  }

  prove every k in 0..8 {
    lane_total([low[0], low[1], low[2], high[0], high[1], high[2]], k)
      == lane_sum(lines, worth_of, k, lines.size / 64)
  } by {
    halves_make_lane(lines, worth_of, k, lines.size / 64)
  }

  [low[0], low[1], low[2], high[0], high[1], high[2]]
}

// A shorter number with the same remainder, since 2^64 leaves the offset.
fn folded(large: i128, offset: Offset) -> i128 {
  claim large == result + (large >> 64) * (radix - offset)
  claim if large >= 0 { result >= 0 }

  (large >> 64) * offset + u64.wrap(large)
}

fn joined(first: u64, second: u64, third: u64) -> i128 {
  claim result == from_parts(first, second, third) and result >= 0

  first + (i128(second) << 22) + (i128(third) << 44)
}

// Puts a lane, whose halves are `low` and `high`, a word below those `above` it.
fn with_lane(above: i128, low: i128, high: i128, offset: Offset) -> i128 {
  proved require above >= 0, low >= 0, high >= 0
  claim result >= 0 and is_congruent(result, low + (high << 32) + radix * above, radix - offset)

  sum = above * offset + low + (folded(high, offset) << 32)
  folded(sum, offset)
}

// The remainder of a group's whole lines.
fn group_remainder(lines: [u8], prime: Prime) -> u64 {
  proved require lines.size % 64 == 0, lines.size <= 64 * group
  claim result == little_endian(lines) % (radix - prime.offset)

  (sums, offset) = (group_sums(lines, prime.worths), prime.offset)
  spec count = lines.size / 64
  var total: i128 = 0
  proof no_lanes(lines, prime.worths, count, offset)
  for k in reverse 0..8 {
    invariant total >= 0
      and is_congruent(total, lanes_from(lines, prime.worths, k, count), radix - offset)

    low = joined(sums[0][k], sums[1][k], sums[2][k])
    high = joined(sums[3][k], sums[4][k], sums[5][k])
    prove low + (high << 32) == lane_total(sums, k)
    spec above = total
    total = with_lane(total, low, high, offset)
    proof lane_is_added(lines, prime.worths, k, count, above, total, radix - offset)
  }

  proof all_lanes(lines, prime.worths, total, offset)
  u64(total % (radix - offset))
}

// The remainder of a number that has at most a group of lines, and any words after them.
fn remainder(words: [u8], prime: Prime) -> u64 {
  require words.size % 8 == 0, words.size <= 64 * group
  claim result == little_endian(words) % (radix - prime.offset)

  (whole, offset) = (words.size / 64 * 64, prime.offset)
  lower = group_remainder(words[..whole], prime)
  if whole == words.size { return lower }
  rest = plain_remainder(words[whole..], 0, offset)
  upper = raised(rest, whole / 8, offset)
  proof number_is_little_endian(words[whole..])
  proof upper_part_is_added(words, whole, rest, upper, radix - offset)
  sum_remainder(lower, upper, offset)
}

// The remainder of any number of words, a group at a time.
fn block_remainder(words: [u8], prime: Prime) -> u64 {
  require words.size % 8 == 0
  claim result == little_endian(words) % (radix - prime.offset)

  var found: u64 = 0
  for i in reverse 0..words.size.ceil_div(64 * group) {
    // `found` is the remainder of the groups above.
    invariant found
      == little_endian(words[min(64 * group * i, words.size)..]) % (radix - prime.offset)

    next = remainder(words.chunk_up_to(i, 64 * group), prime)
    above = product_remainder(found, prime.group_worth, prime.offset)
    proof group_is_added(words, 64 * group * i, found, prime.group_worth, radix - prime.offset)
    found = sum_remainder(above, next, prime.offset)
  }

  found
}

// A number's remainder by each of the primes.
pub type Remainders = [u64; 3]

spec fn are_remainders(found: Remainders, whole: Int) -> Bool {
  opaque
  whole >= 0 and every k in 0..3 { found[k] == whole % (radix - offsets[k]) }
}

// The remainders of `words` when they stand `at` bytes up.
fn placed_remainders(words: [u8], at: Size) -> Remainders {
  require words.size % 8 == 0, at % 8 == 0
  claim never allocates
  claim are_remainders(result, pow256(at) * little_endian(words))

  var found = [u64(0); 3]
  for k, prime in primes {
    rest = block_remainder(words, prime)
    found[k] = raised(rest, at / 8, prime.offset)
    proof is_placed(little_endian(words), at, found[k], radix - prime.offset)
  }

  found
}

// The remainders of the sum of two numbers.
fn plus(a: Remainders, b: Remainders) -> Remainders {
  claim every k in 0..3 { result[k] == (a[k] + b[k]) % (radix - offsets[k]) }

  var sum = [u64(0); 3]
  for k in 0..3 { sum[k] = sum_remainder(a[k], b[k], offsets[k]) }
  sum
}

// The remainders of a number when it stands `at` bytes up, which needn't be whole words.
fn moved_up(found: Remainders, at: Int) -> Remainders {
  require at >= 0
  claim every k in 0..3 { result[k] == pow256(at) * found[k] % (radix - offsets[k]) }

  var up = [u64(0); 3]
  for k, offset in offsets {
    nudged = product_remainder(found[k], u64(1) << (8 * (at % 8)), offset)
    up[k] = raised(nudged, at / 8, offset)
    proof is_moved_up(found[k], at, nudged, up[k], radix - offset)
  }

  up
}

// The most that's read at once, so that it's still in the processor's cache for each prime.
const block_size = 128 << 10

// One core's part of a number, which is from `start` to `end`.
type Share {
  buffer: List<u8>,
  start: Size,
  end: Size,
  found: Remainders = [0; 3],
  moved: Traffic = Traffic {},
}
  claim @start <= @end and (@start % 8 == 0 or @start == @end)

// What the bytes from `start` to `end` add to a file's number.
spec fn part_of(contents: [u8], start: Int, end: Int) -> Int {
  little_endian(contents[..end.clamp(0, contents.size)])
    - little_endian(contents[..start.clamp(0, contents.size)])
}

// Reads the share from its bottom up, which is the order that a disk is quickest in. The number
// begins at `base` in the file.
fn Share.add_up(edit self, file: io.File, base: Size) {
  claim @start == old @start and @end == old @end
  claim every contents: List<u8> {
    if succeeds and counted.holds(file.name, contents) and base <= contents.size {
      are_remainders(@found, part_of(contents[base..], @start, @end))
    }
  }

  step = min(@buffer.size, block_size) / 8 * 8
  @found = [0; 3]
  var at = @start
  while at < @end {
    invariant @start <= at <= @end and (at % 8 == 0 or at == @end)
    invariant every contents: List<u8> {
      if counted.holds(file.name, contents) and base <= contents.size {
        are_remainders(@found, part_of(contents[base..], @start, at))
      }
    }

    size = min(step, @end - at)
    edit words = @buffer[..size.round_up(8)]
    @moved.read_from(file, base + at, edit words[..size])
    spec bytes = words[..size]
    words[size..].fill(0)
    prove words[..size] == bytes
    proof numbers.zeros_on_top(words, size)
    more = placed_remainders(words, at)
    sum = plus(@found, more)
    prove every contents: List<u8> {
      if counted.holds(file.name, contents) and base <= contents.size {
        are_remainders(sum, part_of(contents[base..], @start, at + size))
      }
    } by {
      prove base + at + size <= contents.size and bytes == contents[base..][at..at + size]
      numbers.extend(contents[base..], at, at + size)
      remainders_add(
        @found,
        part_of(contents[base..], @start, at),
        more,
        pow256(at) * little_endian(words),
        sum,
      )
    }

    @found = sum
    at += size
  }
}

// Reads a file, or just its last `most` bytes, on as many cores as there are buffers, each of at
// least a word.
fn remainders_of(
  file: io.File,
  edit buffers: List<List<u8>>,
  edit moved: Traffic,
  most: Int = Int.max_value(),
) -> Remainders {
  require most >= 0
  claim every contents: List<u8> {
    if succeeds and counted.holds(file.name, contents) {
      are_remainders(result, little_endian(contents[max(contents.size - most, 0)..]))
    }
  }

  whole = file.size()
  size = min(whole, most)
  base = whole - size
  length = size.ceil_div(buffers.size).round_up(8)
  var shares = List<Share>()
  spec count = buffers.size
  while buffers.pop() is some(buffer) {
    invariant shares.size + buffers.size == count
    invariant every i, share in shares {
      share.start == min(i * length, size) and share.end == min((i + 1) * length, size)
    }

    start = shares.size * length
    shares.push(Share { buffer, start: min(start, size), end: min(start + length, size) })
  }

  crew.each(edit shares, (edit share) => share.add_up(file, base))
  prove shares.size == count
  prove every i, share in shares {
    share.start == min(i * length, size) and share.end == min((i + 1) * length, size)
  }

  prove every contents: List<u8> {
    if counted.holds(file.name, contents) {
      every share in shares {
        are_remainders(share.found, part_of(contents[base..], share.start, share.end))
      }
    }
  }

  var found = [u64(0); 3]
  spec all = shares
  for i, share in take shares {
    invariant every contents: List<u8> {
      if counted.holds(file.name, contents) {
        are_remainders(found, part_of(contents[base..], 0, min(i * length, size)))
      }
    }

    sum = plus(found, share.found)
    prove every contents: List<u8> {
      if counted.holds(file.name, contents) {
        are_remainders(sum, part_of(contents[base..], 0, share.end))
      }
    } by {
      remainders_add(
        found,
        part_of(contents[base..], 0, share.start),
        share.found,
        part_of(contents[base..], share.start, share.end),
        sum,
      )
    }

    found = sum
    moved = moved.plus(share.moved)
    buffers.push(share.buffer)
  }

  found
}

// The remainders of the bytes that are to be dropped, which are the last `count` of the draft, or
// all of it if it has no more.
pub fn of_dropped(
  draft: io.File,
  count: Int,
  edit buffers: List<List<u8>>,
  edit moved: Traffic,
) -> Remainders {
  require count >= 0
  claim never uses files except [files.read]
  claim every contents: List<u8> {
    if succeeds and counted.holds(draft.name, contents) {
      are_remainders(result, little_endian(contents[max(contents.size - count, 0)..]))
    }
  }

  if count == 0 { [0; 3] } else { remainders_of(draft, edit buffers, edit moved, most: count) }
}

// What was cut from the bottom of a product.
pub data Dropped { count: Int = 0, found: Remainders = [0; 3] } where count >= 0

spec fn all_agree(a: Int, b: Int, product: Int) -> Bool {
  product % (radix - 59) == a * b % (radix - 59)
    and product % (radix - 83) == a * b % (radix - 83)
    and product % (radix - 95) == a * b % (radix - 95)
}

fn agrees(a: Remainders, b: Remainders, product: Remainders) -> Bool {
  claim result == every k in 0..3 { product[k] == a[k] * b[k] % (radix - offsets[k]) }

  for k, offset in offsets {
    if product[k] != product_remainder(a[k], b[k], offset) { return false }
  }

  true
}

// Reads all three files, and returns whether the product, on top of what was dropped, has the
// remainders that it should. If one file was named twice, it's read once. Its inode alone won't do,
// since that's what the multiplication goes by.
pub fn is_product(
  a: io.File,
  b: io.File,
  product: io.File,
  dropped: Dropped,
  edit buffers: List<List<u8>>,
  edit moved: Traffic,
) -> Bool {
  // Whatever the files hold, it's true just when all three remainders of the whole files agree.
  claim never uses files except [files.read]
  claim every x: List<u8> {
    every y: List<u8> {
      every z: List<u8> {
        every low: Int {
          if succeeds
              and counted.holds(a.name, x)
              and counted.holds(b.name, y)
              and counted.holds(product.name, z)
              and are_remainders(dropped.found, low) {
            result == all_agree(
              little_endian(x),
              little_endian(y),
              low + pow256(dropped.count) * little_endian(z),
            )
          }
        }
      }
    }
  }

  of_a = remainders_of(a, edit buffers, edit moved)
  of_b = if a.name == b.name and a.stat().is_same_file(b.stat()) {
    of_a
  } else {
    remainders_of(b, edit buffers, edit moved)
  }

  of_product = remainders_of(product, edit buffers, edit moved)
  above = moved_up(of_product, dropped.count)
  of_whole = plus(dropped.found, above)
  is_right = agrees(of_a, of_b, of_whole)
  prove every x: List<u8> {
    every y: List<u8> {
      every z: List<u8> {
        every low: Int {
          if counted.holds(a.name, x)
              and counted.holds(b.name, y)
              and counted.holds(product.name, z)
              and are_remainders(dropped.found, low) {
            is_right == all_agree(
              little_endian(x),
              little_endian(y),
              low + pow256(dropped.count) * little_endian(z),
            )
          }
        }
      }
    }
  } by {
    remainders_move_up(of_product, little_endian(z), dropped.count, above)
    remainders_add(dropped.found, low, above, pow256(dropped.count) * little_endian(z), of_whole)
    remainders_decide(
      of_a,
      little_endian(x),
      of_b,
      little_endian(y),
      of_whole,
      low + pow256(dropped.count) * little_endian(z),
    )
  }

  is_right
}
