// How the caboose rolls from one joint to the next, and what that does to the switches.
import ./point { Point, gentle_both_ways, is_gentle }
import ./track { Track }

pub type Setting = main | side

pub table Setting.flipped(self) -> Setting {
  :main => :side
  :side => :main
}

// All that decides where the caboose goes from here. It has just rolled from `from` to `at`, which
// gives its position and its direction. The switches are in the order of the track's forks.
pub data State { at: Point, from: Point, switches: List<Setting> }

pub fn State.is_on(self, track: Track) -> Bool {
  track.has_rail(@from, @at) and @switches.size == track.forks.size
}

// Rolls the caboose along one more rail.
pub fn roll(track: Track, now: State) -> State {
  require now.is_on(track)

  // The caboose never jumps or leaves the rails.
  claim result.from == now.at and result.is_on(track)

  // A buffer sends it back, and everywhere else it carries on with at most a gentle turn.
  claim if track.is_buffer(now.at) {
    result.at == now.from
  } else {
    is_gentle(now.from, now.at, result.at)
  }

  // A switch flips if the caboose leaves by one of its branches, and otherwise it stays as it was.
  claim every i in 0..track.forks.size {
    (result.switches[i] != now.switches[i])
      == (track.forks[i] == now.at and track.joints[now.at].has_branch(result.at))
  }

  // From a fork's trunk it goes the way that the switch was set, and from a branch to the trunk.
  claim every i in 0..track.forks.size {
    if track.forks[i] == now.at and track.joints[now.at] is :fork(trunk, main, side) {
      result.at
        == if now.from != trunk { trunk } else if now.switches[i] == :main { main } else { side }
    }
  }

  var switches = copy now.switches
  next = match track.joints[now.at] {
    :buffer(back) => back
    :plain(a, b) => if now.from == a { b } else { a }
    :fork(trunk, _, _) if now.from != trunk => trunk
    :fork(_, main, side) => {
      switch = track.forks.find(now.at) else panic("every fork is listed")
      switches[switch] = now.switches[switch].flipped()
      if now.switches[switch] == :main { main } else { side }
    }
  }

  proof gentle_both_ways(now.from, now.at, next)
  State { at: next, from: now.at, switches }
}
