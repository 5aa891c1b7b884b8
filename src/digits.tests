import ./convolution
import ./samples { Kind, element }
import ./transform { Node }

type Top = Int where -2 <= it <= 2

fn normalized(take x: List<u8>) -> List<u8> {
  fermat.normalize(edit x)
  x
}

// The product by shifts and Karatsuba's method, which uses no floats.
fn plain_product(take x: List<u8>, take y: List<u8>) -> List<u8> {
  var scratch = List.filled(convolution.scratch_size(x.size), u8(0))
  convolution.parallel_convolve(edit x, edit y, Node.cyclic(x.size), 0, 1, edit scratch)
  normalized(x)
}

fn check(x: [u8], y: [u8]) {
  count = items_for(x.size - word)
  table = Table(count)
  var items = List.filled(2 * count, zeros), product = copy x, other = copy y, squared = copy x
  multiply(edit product, edit other, table, edit items)
  expect normalized(product) == plain_product(copy x, copy y)
  square(edit squared, table, edit items)
  expect normalized(squared) == plain_product(copy x, copy x)
}

test "elements multiply as they do without floats" (
  kinds: (Kind, Kind),
  tops: (Top, Top),
  seed: u32,
) {
  check(element(kinds.0, 8192, tops.0, seed), element(kinds.1, 8192, tops.1, Int(seed) + 1))
}

// An element whose digits, once they're centered on zero, are `digit(i) - 2^15`.
fn with_digits(size: Size, digit: fn(Int) -> u16) -> List<u8> {
  var x = List<u8>(), halves = List<u8>()
  for i in 0..size / 2 {
    x.put_le16(digit(i))
    halves.put_le16(0x8000)
  }

  borrow = words.subtract(edit x, halves)
  x.put_le64(u64.wrap(-borrow))
  x
}

// These have the largest norms and coefficients that there are, and so the largest errors.
test "the digits furthest from zero, at every size" {
  (size, period) = (each(8192, 16384, 32768), each(1, 2, 7, 4096))
  x = with_digits(size, i => if i % period < (period + 1) / 2 { 0 } else { 0xffff })
  check(x, with_digits(size, i => if i * i % 11 < period { 0xffff } else { 0 }))
}

test "the one element whose centered digits don't fit in a body" {
  var x = with_digits(8192, _ => 0)
  fermat.set_top(edit x, fermat.top(x) + 1)
  check(x, element(:noise, 8192, 0, 1))
}

// How far the worst coefficient is from a whole number, just before it's rounded. `check` shows
// that it's the right one. An empty `y` stands for a square.
fn worst_error(take x: List<u8>, take y: List<u8>) -> F64 {
  count = items_for(x.size - word)
  table = Table(count)
  var items = List.filled(count, zeros)
  var others = List.filled(if y.is_empty() { 0 } else { count }, zeros)
  cut(edit items, edit x, table)
  if not y.is_empty() { cut(edit others, edit y, table) }
  table.convolve(edit items, edit others)

  var worst = 0.0
  for item in items {
    for k in 0..16 {
      coefficient = (if k < 8 { item.re[k] } else { item.im[k - 8] }) / F64(4 * count)
      worst = max(worst, (coefficient - coefficient.round()).abs())
    }
  }

  worst
}

// A coefficient rounds to the wrong number from 256 / 512. These limits are about half as much
// again as the errors that were measured, so that a change can't use the margin up unnoticed.
test "the digits furthest from zero stay far from rounding the wrong way" {
  (size, limit) = each((8192, 2.5), (16384, 5.0), (32768, 10.0))
  period = each(1, 2, 3, 7, 100, 4096)
  x = with_digits(size, i => if i % period < (period + 1) / 2 { 0 } else { 0xffff })
  y = with_digits(size, i => if i * i % 11 < period { 0xffff } else { 0 })
  check(x, y)
  expect 512.0 * max(worst_error(x, y), worst_error(x, [])) <= limit
}

test "random digits stay very far from rounding the wrong way" {
  (size, limit) = each((8192, 0.03), (16384, 0.045), (32768, 0.07))
  seed = each(0..4)
  (x, y) = (element(:noise, size, 0, seed), element(:noise, size, 0, seed + 9))
  check(x, y)
  expect 512.0 * worst_error(x, y) <= limit
}
