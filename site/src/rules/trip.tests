import ./caboose { Setting }
import ./point { spot }

// The main line runs east from a to e. A siding leaves it eastward at b, and another at d.
const a = spot(100, 100)
const b = spot(200, 100)
const c = spot(300, 100)
const d = spot(400, 100)
const e = spot(500, 100)
const first_siding = spot(300, 140)
const second_siding = spot(500, 140)
const nowhere = spot(0, 0)

fn trip_to(shed: Point, switches: [Setting]) -> Trip {
  track = Track().with_line([a, b, c, d, e]).with_line([b, first_siding])
  travel(track.with_line([d, second_siding]), State { at: b, from: a, switches }, shed)
}

fn Trip.places(self) -> List<Point> { @states.map(state => state.at) }

test "the caboose goes the way that the switches are set, and flips them behind it" {
  trip = trip_to(second_siding, [:main, :side])
  expect trip.places() == [b, c, d, second_siding] and trip.ending == :shed
  expect trip.states[1].switches == [:side, :side] and trip.states[3].switches == [:side, :main]
}

test "coming back through a fork from a branch flips nothing" {
  trip = trip_to(e, [:side, :main])
  expect trip.places() == [b, first_siding, b, a, b, c, d, e]
  expect trip.states[1..5].all(state => state.switches == [:main, :main])
}

test "passing the same place in the same direction isn't endless while a switch differs" {
  trip = trip_to(second_siding, [:side, :main])
  expect trip.ending == :shed
  expect trip.states.count(state => state.at == b and state.from == a) == 4
}

test "two switches count four laps before everything repeats" {
  trip = trip_to(nowhere, [:main, :main])
  ends = trip.places().filter(place => [e, first_siding, second_siding].has(place))
  expect ends == [e, first_siding, second_siding, first_siding]
  expect trip.ending == :endless(0) and trip.last_step() == 24
}

test "past its last step, a trip stays in the shed or repeats only its loop" {
  expect trip_to(e, [:main, :main]).state_after(99).at == e
  states = [a, b, c, d, b].map(at => State { at, from: nowhere, switches: [] })
  lasso = Trip { states, ending: :endless(1) }
  expect List.filled_by(9, steps => lasso.state_after(steps).at) == [a, b, c, d, b, c, d, b, c]
}

test "passing the same place in the other direction isn't a repeat" {
  trip = travel(Track().with_line([a, b, c]), State { at: b, from: a, switches: [] }, nowhere)
  expect trip.places() == [b, c, b, a, b] and trip.ending == :endless(0)
}
