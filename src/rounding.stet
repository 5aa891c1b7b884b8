// Keeps the whole process near its limit, by counting what the runtime adds to long lists.
//
// This comes after the layout is chosen, so it only ever changes the number of workers.
import ./methods { Method }
import ./shapes { Team }
import ./stretches { Relay }

const large_page = 2 << 20

// A long list starts this far before a large page does.
const lead = 64 << 10

// The runtime was measured to give a list of 4 to 32 MiB the whole of its last large page, if the
// list fills half of that, to within a small page.
fn added_to(size: Int) -> Int {
  added = (lead - size).floor_mod(large_page)
  is_rounded = 4 << 20 <= size <= (32 << 20) + lead and added <= large_page / 2 + (4 << 10)
  if is_rounded { added } else { 0 }
}

// The size of all the working buffers, with what's added to them.
fn rounded_memory(method: Method) -> Int {
  method.memory() + match method {
    :compact(chosen) => added_to(chosen.layout.strips_size())
    :vector(team) =>
      team.workers * added_to(team.shape.strip_size()) + added_to(team.shape.held_size())
    :stretches(relay) => relay.workers * added_to(relay.stretch.strip_size())
      + added_to(relay.stretch.factor_size())
      + added_to(relay.stretch.overlap_size())
  }
}

// On four cores the process may be 6 MiB over its limit, and its code and stacks take nearly five.
const allowance = 768 << 10

// Takes workers away until the rounded buffers are within the allowance. More than four have left
// room for their rounding already, and the compact method's share one list of strips.
pub fn leave_room(method: Method, limit: Int) -> Method {
  claim result.scheme() == method.scheme() and 1 <= result.workers() <= method.workers()
  claim result == method or result.workers() < method.workers()

  var fitted = method
  while 1 < fitted.workers() <= shapes.uncounted_cores
      and rounded_memory(fitted) - allowance > limit {
    fitted = match fitted {
      :compact(_) => break
      :vector(team) => :vector(Team { ..team, workers: team.workers - 1 })
      :stretches(relay) => :stretches(Relay { ..relay, workers: relay.workers - 1 })
    }
  }

  fitted
}
