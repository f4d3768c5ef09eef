// Puts the caboose where the ride has got to.
import ./models { Caboose }
import ./rails { Span }
import ./svg
import ../rules/bridges { Bridge }
import ../rules/caboose { State }
import ../rules/track { Track }
import ../rules/vector { Vector, turn_between }
import ../state/game
import ../state/ride

pub view Traveler(bridges: [Bridge], track: Track) {
  live rails_in_reach = track.around(ride.now.at, 3)

  // A later bridge is built over an earlier one, so only those after its own can hide the caboose.
  live own_bridge = bridges.find_last_where(it => it.deck.any(point => @rails_in_reach.has(point)))
  live overhead = bridges[(@own_bridge else -1) + 1..].filter(bridge => {
    bridge.deck.any(point => point.is_within(30, ride.now.at))
  })

  // It looks the same from both ends, so it doesn't swing round when a buffer sends it back.
  swing = turn_between(heading(ride.now) * 2.0, heading(ride.next) * 2.0) / 2.0

  <Caboose
    at={middle(ride.now).toward(middle(ride.next), ride.between)}
    heading={heading(ride.now) + swing * ride.between}
  />
  for i, bridge in @overhead key i {
    <g class="overhead"><Span bridge={bridge} track={track}/></g>
  }
}

// Marks where an endless trip first repeated itself.
pub view RepeatMark() {
  state = ride.repeat else return

  <g class="repeat" transform={svg.moved(Vector.at(state.at))}>
    <circle r="14" fill="#214a3d" stroke="#fffbef" stroke-width="2"/>
    <path d="M0 0C12-12 12 12 0 0C-12-12-12 12 0 0" fill="none" stroke="#fffbef" stroke-width="2"/>
  </g>
}

fn heading(state: State) -> F64 { Vector.at(state.from).heading_to(Vector.at(state.at)) }

// It's the nose of the caboose that meets a buffer, so its middle stops a rail short.
fn middle(state: State) -> Vector {
  is_bouncing = game.layout.track.is_buffer(state.at) and state.at != game.level.shed.at
  Vector.at(if is_bouncing { state.from } else { state.at })
}
