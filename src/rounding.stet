// Keeps the whole process near its limit, by counting what the runtime adds to long lists.
//
// This comes after the layout is chosen, so it only ever changes the number of workers. The compact
// method's workers share one list of strips, so it has nothing to gain here.
import ./stretch_plan { Relay }
import ./vector_plan { Team }

const large_page = 2 << 20

// A long list starts this far before a large page does.
const lead = 64 << 10

// The runtime was measured to give a list of 4 to 32 MiB the whole of its last large page, if the
// list fills half of that, to within a small page.
fn added_to(size: Int) -> Int {
  added = (lead - size).floor_mod(large_page)
  is_rounded = 4 << 20 <= size <= (32 << 20) + lead and added <= large_page / 2 + (4 << 10)
  if is_rounded { added } else { 0 }
}

fn added_to_team(team: Team) -> Int {
  team.workers * added_to(team.shape.strip_size()) + added_to(team.shape.held_size())
}

fn added_to_relay(relay: Relay) -> Int {
  shared = added_to(relay.stretch.factor_size()) + added_to(relay.stretch.overlap_size())
  relay.workers * added_to(relay.stretch.strip_size()) + shared
}

// On four cores the process may be 6 MiB over its limit, and its code and stacks take nearly five.
const allowance = 768 << 10

// Whether a worker has to go, if the buffers leave `spare` bytes of the limit. More than four have
// left room for their rounding already.
fn is_crowded(workers: Int, added: Int, spare: Int) -> Bool {
  1 < workers <= vector_plan.uncounted_cores and added - allowance > spare
}

pub fn fit_team(team: Team, limit: Int) -> Team {
  proved require team.shape.is_sound(), team.memory() <= limit
  claim result.shape == team.shape and result.workers <= team.workers and result.memory() <= limit

  var fitted = team
  while is_crowded(fitted.workers, added_to_team(fitted), limit - fitted.memory()) {
    fitted.workers -= 1
  }

  fitted
}

pub fn fit_relay(relay: Relay, limit: Int) -> Relay {
  proved require relay.stretch.is_sound(), relay.memory() <= limit
  claim result.stretch == relay.stretch and result.memory() <= limit

  var fitted = relay
  while is_crowded(fitted.workers, added_to_relay(fitted), limit - fitted.memory()) {
    fitted.workers -= 1
  }

  fitted
}
