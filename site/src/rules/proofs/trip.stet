// Why a trip's playback is true, and why working it out comes to an end.
part of trip

spec fn Trip.ends_rightly(self, shed: Point) -> Bool {
  last = @states[@last_step()]
  match @ending {
    :shed => last.at == shed
    :endless(since) => last.at != shed and last == @states[since]
  }
}

proof fn run_is_true(trip: Trip, track: Track, start: State, shed: Point) {
  require start.is_on(track), is_run(trip.states, track, start, shed)
  require trip.ends_rightly(shed)
  claim trip.is_true_to(track, start, shed)

  prove every steps: Size { trip.state_after(steps) == rolled(steps, track, start, shed) } by {
    playback_is_rolling(trip, track, start, shed, steps)
  }

  prove trip.state_after(trip.last_step()) == trip.states[trip.last_step()]
}

proof fn playback_is_rolling(trip: Trip, track: Track, start: State, shed: Point, steps: Size) {
  require start.is_on(track), is_run(trip.states, track, start, shed)
  require trip.ends_rightly(shed)
  claim trip.state_after(steps) == rolled(steps, track, start, shed)

  if steps > 0 {
    playback_is_rolling(trip, track, start, shed, steps - 1)
    if trip.ending is :endless(since) and steps > since {
      next_remainder(steps - 1 - since, trip.last_step() - since)
    }
  }
}

proof fn next_remainder(n: Int, period: Int) {
  require n >= 0, period > 0
  claim (n + 1) % period == if n % period + 1 == period { 0 } else { n % period + 1 }
}

// A trip can't go on for ever without a repeat, since each state can be given a number of its own,
// and there are only so many of those.
const columns = map_width * fineness + 1
const places = columns * (map_height * fineness + 1)

spec fn possible_states(forks: Int) -> Int {
  claim result > 0

  if forks <= 0 { places * places } else { 2 * possible_states(forks - 1) }
}

spec fn place_number(point: Point) -> Int { point.y * columns + point.x }

// Each switch adds a binary digit.
spec fn state_number(at: Point, from: Point, switches: [Setting]) -> Int {
  claim 0 <= result < possible_states(switches.size)

  last = switches.last() else return place_number(at) * places + place_number(from)
  2 * state_number(at, from, switches[..switches.size - 1]) + if last == :side { 1 } else { 0 }
}

proof fn numbers_differ(
  at: Point,
  from: Point,
  switches: [Setting],
  other_at: Point,
  other_from: Point,
  others: [Setting],
) {
  require switches.size == others.size
  require state_number(at, from, switches) == state_number(other_at, other_from, others)
  claim at == other_at and from == other_from and switches == others

  if switches.size > 0 {
    spec rest = switches.size - 1
    numbers_differ(at, from, switches[..rest], other_at, other_from, others[..rest])
  }
}

proof fn states_run_out(states: [State], forks: Int) {
  require every state in states { state.switches.size == forks }
  require every later in 0..states.size {
    every earlier in 0..later { states[earlier] != states[later] }
  }

  claim states.size <= possible_states(forks)

  prove every a in states {
    every b in states {
      if state_number(a.at, a.from, a.switches) == state_number(b.at, b.from, b.switches) { a == b }
    }
  } by {
    numbers_differ(a.at, a.from, a.switches, b.at, b.from, b.switches)
  }

  pigeonhole_in_range(
    states,
    it => state_number(it.at, it.from, it.switches),
    0,
    possible_states(forks),
  )
}
