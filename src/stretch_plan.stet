// Layouts for a product whose short operand stays in memory. The long one is multiplied by it a
// stretch at a time, so there are no scratch files, and each byte is read or written just once.
import ./compact_plan { Cutting }
import ./convolution
import ./digits
import ./rounding { added_to, margin_for }
import ./rows
import ./sizes { ProductSize, Sizes }
import ./slots { Ring }
import ./spectra
import ./truncated { slots_for }
import ./words { word }

// The elements that one stretch's product is worked out in, by either method's arithmetic.
pub type Elements = compact(Cutting) | vector(ring: Ring, count: Size)

pub data Stretch { sizes: Sizes, elements: Elements }

// There's room for some of the long operand beside the overlap, and the ring has the roots of
// unity. A `Cutting` has those by itself.
pub spec fn Stretch.is_sound(self) -> Bool {
  match @elements {
    :compact(cutting) => cutting.piece_size * (1 << cutting.levels) > @overlap_size()
    :vector(ring, count) => ring.size >= 8192
      and 1 <= count <= 2 * ring.bits()
      and count * ring.piece_size() > @overlap_size()
  }
}

pub fn Stretch.pieces(self) -> Int {
  match @elements {
    :compact(cutting) => cutting.count()
    :vector(_, count) => count
  }
}

pub fn Stretch.piece_size(self) -> Size {
  match @elements {
    :compact(cutting) => cutting.piece_size
    :vector(ring, _) => ring.piece_size()
  }
}

pub fn Stretch.ring_bits(self) -> Int {
  match @elements {
    :compact(cutting) => cutting.ring_bits()
    :vector(ring, _) => ring.bits()
  }
}

// The size of one stretch's product.
pub fn Stretch.span(self) -> Int { @pieces() * @piece_size() }

// How far that reaches into the next stretch's.
pub fn Stretch.overlap_size(self) -> Int { @sizes.short.round_up(word) }

// The bytes of the long operand in each stretch but the last.
pub fn Stretch.size(self) -> Int { @span() - @overlap_size() }

// The number of stretches.
pub fn Stretch.count(self) -> Int { @sizes.long.ceil_div(@size()) }

pub fn Stretch.size_of(self, number: Int) -> Size { min(@size(), @sizes.long - number * @size()) }

// The workers share the short operand's bytes, or for the vector method its transform.
pub fn Stretch.factor_size(self) -> Int {
  match @elements {
    :compact(_) => @sizes.short
    :vector(ring, count) => count * ring.slot_size()
  }
}

// A worker's strip holds a stretch's elements, and a copy of the factor's, since multiplying
// overwrites those. The vector method copies one at a time.
pub fn Stretch.strip_size(self) -> Int {
  match @elements {
    :compact(cutting) => 2 * cutting.grid_size()
    :vector(ring, count) => (slots_for(count) + 1) * ring.slot_size()
  }
}

// The buffers that each worker has to itself.
pub fn Stretch.worker_size(self) -> Int {
  @strip_size() + match @elements {
    :compact(cutting) => convolution.scratch_size(cutting.element_size)
    :vector(ring, _) =>
      rows.scratch_size(ring, false) + spectra.table_size(digits.items_for(ring.size))
  }
}

// The size of all the working buffers together.
pub fn Stretch.memory(self, workers: Int) -> Int {
  @factor_size() + @overlap_size() + workers * @worker_size()
}

// With less room for a stretch than this, the time would go to calling the system.
const least_size = 512

// A stretch is at least as long as the short operand, so at least half of the work is new.
fn least_span(sizes: Sizes) -> ProductSize {
  overlap = sizes.short.round_up(word)
  overlap + max(overlap, least_size)
}

// Past sixteen times the short operand, more pieces save little, unless there are still this few.
const enough_pieces = 64

// These use the smallest ring that has the roots of unity. After the first, none has idle slots.
fn vector_stretches(sizes: Sizes) -> List<Stretch> {
  claim every stretch in result { stretch.is_sound() and stretch.sizes == sizes }

  span = least_span(sizes)
  rings = [8192, 16384, 32768].map(size => Ring { size })
  ring = rings.first_where(ring => span <= 2 * ring.bits() * ring.piece_size()) else return []
  var all = List<Stretch>(), count = span.ceil_div(ring.piece_size())
  most = min(max(8 * count, enough_pieces), 2 * ring.bits())
  while count <= most {
    invariant count >= 1 and count * ring.piece_size() >= span
    invariant every stretch in all { stretch.is_sound() and stretch.sizes == sizes }

    all.push(Stretch { sizes, elements: :vector(ring, count) })
    count = slots_for(count + 1)
  }

  all
}

fn compact_stretches(sizes: Sizes) -> List<Stretch> {
  claim every stretch in result { stretch.is_sound() and stretch.sizes == sizes }

  List.filled_by(6, doublings => {
    span = Int(min(i128(least_span(sizes)) << doublings, 1 << 57))
    Stretch { sizes, elements: :compact(Cutting(span, compact_plan.fewest_levels(span))) }
  })
}

// The memory in which a product never needs scratch files.
fn promised_limit(sizes: Sizes) -> Int { 16 * sizes.short + (4 << 10) }

// The compact method's are slow, so they're only listed where the vector method's can't keep that
// promise, which is for the shortest operands and the very longest. A square has none, since it
// would be read twice, and its whole grid fits in less.
pub fn layouts(sizes: Sizes) -> List<Stretch> {
  claim every stretch in result { stretch.is_sound() and stretch.sizes == sizes }

  if sizes.is_square { return [] }
  fast = vector_stretches(sizes)
  if fast.any(stretch => stretch.memory(1) <= promised_limit(sizes)) { return fast }
  fast + compact_stretches(sizes)
}

// The workers take a stretch each, round after round.
pub data Relay { stretch: Stretch, workers: Int } where workers >= 1

pub fn Relay.memory(self) -> Int { @stretch.memory(@workers) }

// A round costs about as much as multiplying this many more bytes would.
const round_cost = 4 << 10

// The compact method's arithmetic takes about this many times as long as the vector method's.
pub const compact_cost = 5

fn Stretch.cost_per_byte(self) -> Int {
  if @elements is :vector(_, _) { 1 } else { compact_cost }
}

// The bytes that each round costs a worker.
fn Stretch.round_size(self) -> Int { @span() + round_cost }

// Roughly how fast it gets through the long operand in a full round. Only comparisons mean
// anything.
fn Relay.speed(self) -> i128 {
  new_share = (i128(@stretch.size()) << 20) / @stretch.round_size()
  new_share * (compact_cost / @stretch.cost_per_byte()) * @workers
}

// Roughly how long it takes, in bytes of the vector method's arithmetic. Unlike the speed, this
// counts all of a last round that has little left to do, and can be compared with a grid's time.
pub fn Relay.time(self) -> i128 {
  rounds = @stretch.count().ceil_div(@workers)
  work = i128(rounds) * @stretch.round_size() * @stretch.cost_per_byte()

  // Short stretches stay in the processor's caches, which tells once the product is far larger.
  is_cached = @stretch.span() <= 1 << 20 and @stretch.sizes.product() >= 16 << 20
  if is_cached { 4 * work / 5 } else { work }
}

// What the runtime adds to its buffers.
pub fn Relay.rounded_by(self) -> Int {
  shared = added_to(@stretch.factor_size()) + added_to(@stretch.overlap_size())
  @workers * added_to(@stretch.strip_size()) + shared
}

// Whether the limit also has room for these buffers' margins, and for the further cores.
fn Relay.has_room(self, limit: Int) -> Bool {
  claim if result { @memory() <= limit }

  strip = @stretch.strip_size()
  shared = margin_for(@stretch.factor_size()) + margin_for(@stretch.overlap_size())
  own = @workers * margin_for(strip) + rounding.room_for_cores(@workers, strip)
  @memory() + shared + own <= limit
}

// All stretches move the same bytes, so the choice among those that fit is about time and room.
// `usual` has the best speed of those that leave their margins, if any do. `quickest` has the least
// time, margins or not, so it's only worth taking where it saves a lot. They often differ, and
// choosing by either alone would change the layouts that users get.
pub data Choice { usual: Relay, quickest: Relay }

// Returns none if no stretches fit.
pub fn choose(sizes: Sizes, limit: Int, cores: Int) -> Choice? {
  claim if result is some(choice) {
    choice.usual.memory() <= limit and layouts(sizes).has(choice.usual.stretch)
  }

  claim if result is some(choice) {
    choice.quickest.memory() <= limit and layouts(sizes).has(choice.quickest.stretch)
  }

  claim (result is none) == every other in layouts(sizes) { other.memory(1) > limit }

  fitting = layouts(sizes).filter(stretch => stretch.memory(1) <= limit)
  usual = try fitting.max_by(stretch => {
    relay = Relay { stretch, workers: most_workers(stretch, limit, cores) }
    (relay.has_room(limit), relay.speed())
  })

  quickest = try fitting.min_by(stretch => relay_for(stretch, limit, cores).time())
  Choice { usual: relay_for(usual, limit, cores), quickest: relay_for(quickest, limit, cores) }
}

// Gives stretches as many workers as `limit` has room for.
pub fn relay_for(stretch: Stretch, limit: Int, cores: Int) -> Relay {
  proved require stretch.is_sound(), stretch.memory(1) <= limit
  claim result.stretch == stretch and result.memory() <= limit

  Relay { stretch, workers: most_workers(stretch, limit, cores) }.thinned(limit)
}

// Takes workers away while the runtime's rounding is too much for `limit`.
pub fn Relay.thinned(self, limit: Int) -> Relay {
  proved require @stretch.is_sound(), @memory() <= limit
  claim result.stretch == @stretch and result.memory() <= limit

  var relay = self
  while rounding.is_crowded(relay.workers, relay.rounded_by(), limit - relay.memory()) {
    relay.workers -= 1
  }

  relay
}

fn most_workers(stretch: Stretch, limit: Int, cores: Int) -> Int {
  claim result == 1 or (result > 1 and stretch.memory(result) <= limit)

  var workers = 1
  while workers < min(cores, stretch.count()) {
    next = Relay { stretch, workers: workers + 1 }
    if not next.has_room(limit) { break }
    workers += 1
  }

  workers
}
