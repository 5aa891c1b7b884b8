// Runs a job on several cores, when each has buffers of its own and may use files.
import cores

// Calls `f` on every item, each on a core of its own if there are enough. The items move to those
// cores and back without being copied. After a failure there are none left.
pub inline fn each<T: Copy + Owned, E: Copy>(
  edit items: List<T>,
  f: concurrent fn(edit T) fails E,
) {
  if items.size == 1 { return f(edit items[0]) }
  (done, _) = cores.fold_stream(
    replace(edit items, List()),
    (edit waiting) => if waiting.is_empty() { none } else { waiting.remove(0) },
    :in_order,
    List<T>(),
    (take item) => {
      f(edit item)
      item
    },
    (edit all, take item) => { all.push(item) },
  )

  items = done
}

type Counter { taken: Size }

fn Counter.next(edit self) -> Size {
  @taken += 1
  @taken - 1
}

locked port Turns = Counter { next }

// Calls `f` once for each number below `count`, with whichever item's core is free first. A core
// that the system slows down then does fewer, and the others don't wait for it.
pub inline fn deal<T: Copy + Owned, E: Copy>(
  edit items: List<T>,
  count: Int,
  f: concurrent fn(edit T, Int) fails E,
) {
  with Turns = Counter { taken: 0 } {
    each(edit items, (edit item) => {
      loop {
        number = Turns.next()
        if number >= count { break }
        f(edit item, number)
      }
    })
  }
}
