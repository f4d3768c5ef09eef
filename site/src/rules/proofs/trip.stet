// A trip can't go on for ever without a repeat, since each state can be given a number of its own,
// and there are only so many of those.
part of trip

const columns = map_width * fineness + 1
const places = columns * (map_height * fineness + 1)

spec fn possible_states(forks: Int) -> Int {
  claim result > 0

  if forks <= 0 { places * places } else { 2 * possible_states(forks - 1) }
}

spec fn place_number(point: Point) -> Int { point.y * columns + point.x }

// Each switch adds a binary digit.
spec fn state_number(at: Point, from: Point, switches: [Setting]) -> Int {
  claim 0 <= result < possible_states(switches.size)

  last = switches.last() else return place_number(at) * places + place_number(from)
  2 * state_number(at, from, switches[..switches.size - 1]) + if last == :side { 1 } else { 0 }
}

proof fn numbers_differ(
  at: Point,
  from: Point,
  switches: [Setting],
  other_at: Point,
  other_from: Point,
  others: [Setting],
) {
  require switches.size == others.size
  require state_number(at, from, switches) == state_number(other_at, other_from, others)
  claim at == other_at and from == other_from and switches == others

  if switches.size > 0 {
    spec rest = switches.size - 1
    numbers_differ(at, from, switches[..rest], other_at, other_from, others[..rest])
  }
}

proof fn states_run_out(states: [State], forks: Int) {
  require every state in states { state.switches.size == forks }
  require every later in 0..states.size {
    every earlier in 0..later { states[earlier] != states[later] }
  }

  claim states.size <= possible_states(forks)

  prove every a in states {
    every b in states {
      if state_number(a.at, a.from, a.switches) == state_number(b.at, b.from, b.switches) { a == b }
    }
  } by {
    numbers_differ(a.at, a.from, a.switches, b.at, b.from, b.switches)
  }

  pigeonhole_in_range(
    states,
    it => state_number(it.at, it.from, it.switches),
    0,
    possible_states(forks),
  )
}
