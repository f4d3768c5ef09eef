// A whole trip, from the release until the shed or the first repeat.
import ./caboose { Setting, State, roll }
import ./point { Point, fineness, map_height, map_width }
import ./track { Track }

part proofs/trip

// An endless trip's last state is the same as the one at step `since`.
pub type Ending = shed | endless(since: Size)

pub data Trip { states: List<State>, ending: Ending }
  where states.size > 0 and (ending is not :endless(since) or since < states.size - 1)

pub fn Trip.last_step(self) -> Int { @states.size - 1 }

// The caboose stays in the shed once it's there, and goes round an endless loop for ever.
pub fn Trip.state_after(self, steps: Size) -> State {
  claim never panics
  claim @states.has(result)

  match @ending {
    :endless(since) if steps > since => @states[since + (steps - since) % (@last_step() - since)]
    else => @states[min(steps, @last_step())]
  }
}

// Whether the states are those of a caboose that rolls on from `start`, and doesn't pass the shed.
spec fn is_run(states: [State], track: Track, start: State, shed: Point) -> Bool {
  states.first() == start and every step in 0..states.size - 1 {
    states[step].at != shed
      and states[step].is_on(track)
      and states[step + 1] == roll(track, states[step])
  }
}

// Where the caboose is after so many rails, if nothing but the shed stops it.
pub spec fn rolled(steps: Int, track: Track, start: State, shed: Point) -> State {
  require start.is_on(track)
  claim result.is_on(track)

  if steps <= 0 { return start }
  before = rolled(steps - 1, track, start, shed)
  if before.at == shed { before } else { roll(track, before) }
}

// Whether playing the trip back shows just what rolling would, however long it's left to run, and
// its ending says whether the caboose ever gets to the shed.
pub spec fn Trip.is_true_to(self, track: Track, start: State, shed: Point) -> Bool {
  start.is_on(track)
    and (every step, state in @states { state == @state_after(step) })
    and (every steps: Size { @state_after(steps) == rolled(steps, track, start, shed) })
    and (@ending == :shed) == any steps: Size { rolled(steps, track, start, shed).at == shed }
}

pub fn travel(track: Track, start: State, shed: Point) -> Trip {
  require start.is_on(track)

  // Every trip gets its verdict.
  claim terminates
  claim never panics

  claim is_run(result.states, track, start, shed)
  claim (result.ending == :shed) == (result.states[result.last_step()].at == shed)

  // A trip is called endless only when position, direction and every switch setting repeat.
  claim if result.ending is :endless(since) {
    since < result.last_step() and result.states[since] == result.states[result.last_step()]
  }

  // It's called at the first repeat, and no later.
  claim every later in 0..result.last_step() {
    every earlier in 0..later { result.states[earlier] != result.states[later] }
  }

  // Nobody is robbed of a tour: a trip that's called endless wouldn't reach the shed however long
  // they waited.
  claim result.is_true_to(track, start, shed) by { run_is_true(result, track, start, shed) }

  var states = List<State>(), seen = Map<State, Size>(), now = start
  loop {
    decreases possible_states(track.forks.size) - states.size

    // `seen` is an index of the states so far.
    invariant every state, step in seen { step < states.size and states[step] == state }
    invariant every step in 0..states.size { seen.get(states[step]) == step }

    proof states_run_out(states, track.forks.size)
    states.push(now)
    if now.at == shed { return Trip { states, ending: :shed } }
    if seen.get(now) is some(since) { return Trip { states, ending: :endless(since) } }
    seen[now] = states.size - 1
    now = roll(track, now)
  }
}
