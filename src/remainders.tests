import big
import io
import system { FakeDisk }
import ./samples { Kind, draft_of, product_of, sample, value }

with Fs, Disk, FileInfo, FileControl = FakeDisk.new()

type Length = Int where 0 <= it <= 600
type BufferSize = Int where 8 <= it <= 300
type Cores = Int where 1 <= it <= 5

fn file_of(name: Str, bytes: [u8]) -> io.File {
  io.save("./{name}", bytes)
  io.open("./{name}")
}

fn passes(a: [u8], b: [u8], product: [u8], dropped: Dropped = Dropped {}) -> Bool {
  (first, second, third) = (file_of("a", a), file_of("b", b), file_of("product", product))
  var buffers: List<List<u8>> = [sample(:noise, 20, 0)], moved = Traffic {}
  is_product(first, second, third, dropped, edit buffers, edit moved)
}

fn prime(i: Int) -> big.Integer { big.Integer.from_i128(radix - offsets[i]) }

test "a file's remainders are those of long division" (
  length: Length,
  buffer_size: BufferSize,
  cores: Cores,
  kind: Kind,
  seed: u32,
) {
  bytes = sample(kind, length, seed)
  var buffers = List.filled(cores, sample(:noise, buffer_size, 0)), moved = Traffic {}
  for i, found in remainders_of(file_of("a", bytes), edit buffers, edit moved) {
    expect value(bytes).div_rem_floor(prime(i))?.remainder == big.Integer.from_i128(found)
  }

  expect moved.read == length and buffers.size == cores
}

// With every bit set, a group's sums are as large as they get.
test "a file of several blocks and groups" {
  bytes = sample(each(Kind.noise, :ones), 2 * block_size + 64 * group + 77, 1)
  var buffers = List.filled(each(1, 2), sample(:zeros, 2 * block_size, 0)), moved = Traffic {}
  for i, found in remainders_of(file_of("a", bytes), edit buffers, edit moved) {
    expect value(bytes).div_rem_floor(prime(i))?.remainder == big.Integer.from_i128(found)
  }
}

test "a product passes, and fails with any bit flipped or a byte more or less" (
  lengths: (Length, Length),
  kind: Kind,
  seed: u32,
) {
  (a, b) = (sample(kind, lengths.0, seed), sample(:noise, lengths.1, seed))
  var product = product_of(a, b)
  expect passes(a, b, product)
  expect not passes(a, b, product + [1])
  if product.is_empty() { return }

  expect not passes(a, b, product[..product.size - 1])
  product[Int(seed) / 8 % product.size] ^= u8(1) << (Int(seed) % 8)
  expect not passes(a, b, product)
}

fn dropped_from(draft: [u8], count: Int, cores: Int = 1) -> Dropped {
  var buffers = List.filled(cores, sample(:noise, 20, 0)), moved = Traffic {}
  found = of_dropped(file_of("draft", draft), count, edit buffers, edit moved)
  expect moved.read == min(count, draft.size)
  Dropped { count, found }
}

test "a product's upper bytes pass, and fail if they're off by one, or by a byte's place" (
  lengths: (Length, Length),
  count: Length,
  cores: Cores,
  kind: Kind,
  seed: u32,
) {
  (a, b) = (sample(kind, lengths.0, seed), sample(kind, lengths.1, Int(seed) + 1))
  (upper, dropped) = (product_of(a, b, count), dropped_from(draft_of(a, b, count), count, cores))
  expect passes(a, b, upper, dropped)
  expect not passes(a, b, value(upper).add_int(1).magnitude.bytes().reversed(), dropped)
  if upper.is_empty() { return }

  expect not passes(a, b, value(upper).add_int(-1).magnitude.bytes().reversed(), dropped)
  expect not passes(a, b, upper[1..], dropped) and not passes(a, b, [0] + upper, dropped)
  expect not passes(a, b, upper, Dropped { ..dropped, count: count + 1 })
}

// It might be the one that should have carried into those that are kept.
test "a wrong bit among the dropped bytes fails the check" {
  (a, b) = (sample(:noise, 20, 1), sample(:noise, 20, 2))
  var draft = draft_of(a, b, 13)
  draft[each(27..40)] ^= 1
  expect not passes(a, b, product_of(a, b, 13), dropped_from(draft, 13))
}

test "only nothing passes for what's above the largest count" {
  (a, b, count) = (sample(:noise, 20, 1), sample(:noise, 20, 2), Int.max_value())
  dropped = dropped_from(draft_of(a, b, count), count)
  expect passes(a, b, [], dropped) and not passes(a, b, [1], dropped)
}

test "each prime catches an error that the other two miss" {
  skipped = each(0..3)
  (a, b) = (sample(:noise, 30, 1), sample(:noise, 30, 2))
  wrong = value(a).mul(value(b)).add(prime((skipped + 1) % 3).mul(prime((skipped + 2) % 3)))
  expect not passes(a, b, wrong.magnitude.bytes().reversed())
}

test "one file that's named twice is read once, and only its square passes" {
  a = sample(:noise, 30, 1)
  var buffers: List<List<u8>> = [sample(:noise, 20, 0)], moved = Traffic {}
  (first, second) = (file_of("a", a), io.open("./a"))
  expect is_product(
    first,
    second,
    file_of("p", product_of(a, a)),
    Dropped {},
    edit buffers,
    edit moved,
  )
  expect moved.read == 30 + product_of(a, a).size
  expect not is_product(first, second, file_of("p", a), Dropped {}, edit buffers, edit moved)
}

test "one file under two names is read under each" {
  a = sample(:noise, 30, 1)
  var buffers: List<List<u8>> = [sample(:noise, 20, 0)], moved = Traffic {}
  (first, second) = (file_of("a", a), io.open("a"))
  expect is_product(
    first,
    second,
    file_of("p", product_of(a, a)),
    Dropped {},
    edit buffers,
    edit moved,
  )
  expect moved.read == 2 * 30 + product_of(a, a).size
}

const own_source: [u8] = embed "remainders.stet"
const counted_source: [u8] = embed "counted.stet"
const crew_source: [u8] = embed "crew.stet"
const numbers_source: [u8] = embed "numbers.stet"

// The project's own modules that a file imports.
fn imports_of(source: [u8]) -> List<Text> {
  lines = source.utf8_lossy().lines().map(line => copy line)
  lines.filter_map(line => {
    name = (try line.strip_prefix("import ")).cut(' ').0
    if name.starts_with(".") or name.starts_with("/") { copy name } else { none }
  })
}

// A slip in code that both used could give a wrong product and the same wrong remainders.
test "the check imports none of the multiplication's arithmetic" {
  expect imports_of(own_source) == ["./counted", "./crew", "./numbers"]
  expect imports_of(counted_source).is_empty() and imports_of(crew_source).is_empty()
  expect imports_of(numbers_source).is_empty()
  expect not numbers_source.contains("\npub fn ") and not numbers_source.contains("inline fn ")
}
