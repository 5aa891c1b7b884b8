// What the process takes besides its working buffers, and the room that the planners leave for it.
//
// `added_to` is the one account of how the runtime rounds a long list up. The planners allow for
// that in three places, and none of them changes how many scratch bytes a layout moves:
// - `margin_for` counts toward the stretches' length and their number of workers.
// - `room_for_cores` counts toward each worker after the fourth.
// - `is_crowded` takes workers away from up to four, once the grid or the stretches are settled.
//
// The first two are rough margins, which differ from `added_to` both ways. They can't be replaced
// by it without changing the layouts that users get, as rounding.tests shows. The number of workers
// can decide between layouts too, so even the third can tip a product into stretches. The compact
// method's workers share one list of strips, so it has nothing to gain here.

pub const page = 4 << 10
const large_page = 2 << 20

// No list is rounded up to large pages unless it's longer than this.
pub const longest_unrounded = 488 * page

// A long list starts this far before a large page does.
const lead = 64 << 10

// The runtime was measured to give a list of 4 to 32 MiB the whole of its last large page, if the
// list fills half of that, to within a small page.
pub fn added_to(size: Int) -> Int {
  added = (lead - size).floor_mod(large_page)
  is_rounded = 4 << 20 <= size <= (32 << 20) + lead and added <= large_page / 2 + page
  if is_rounded { added } else { 0 }
}

// Both margins allow a list to grow by at most this much.
fn most_margin(size: Int) -> Int { size / 8 }

// The margin for one of the stretches' lists, which is up to the next large page. Stretches come in
// many lengths, so there's usually one whose lists need little of it.
pub fn margin_for(size: Int) -> Int {
  claim result >= 0

  added = (-size).floor_mod(large_page)
  if added <= most_margin(size) { added } else { 0 }
}

// A core's stacks and heap aren't working buffers, but many cores' would take the process well past
// the limit. So those after the first few need this much room as well. It was measured at 100 to
// 250 KiB.
const core_size = 384 << 10
const uncounted_cores = 4

// Each also needs the widest margin that a strip of its size could have, wherever that strip ends,
// since an underestimate would add up over many cores.
pub fn room_for_cores(workers: Int, strip_size: Int) -> Int {
  claim result >= 0

  margin = if strip_size <= longest_unrounded {
    0
  } else {
    min(most_margin(strip_size), large_page)
  }

  (core_size + margin) * max(workers - uncounted_cores, 0)
}

// On four cores the process may be 6 MiB over its limit, and its code and stacks take nearly five.
const allowance = 768 << 10

// Whether a worker has to go, if the runtime adds `added` bytes to the buffers, and those leave
// `spare` bytes of the limit. More than four have left room for their rounding already.
pub fn is_crowded(workers: Int, added: Int, spare: Int) -> Bool {
  1 < workers <= uncounted_cores and added - allowance > spare
}
