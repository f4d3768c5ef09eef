import random
import ./layout { longest_rail }
import ./level { Plan }
import ./plans { drawn_by_pen, every_setting, hint_pegs, planned, typed }
import ./tour { is_full_tour, postcards }
import ./village { village_radius }

test "no map is won before anything is drawn" {
  level = levels[each(0..levels.size)]
  expect level.release(level.build(Plan {}), Plan {}).ending != :shed
}

test "each map's hint makes a full tour, with some setting of its switches" {
  level = levels[each(0..levels.size)]
  plans = every_setting(level, planned(level, hint_pegs(level)))
  expect plans.any(plan => is_full_tour(level.release(level.build(plan), plan), level.stops))
}

test "each hint can be traced by a hand that shakes, and is a little off" {
  level = levels[each(0..levels.size)]
  var dice = random.new(each(0..15)), strokes = List<List<Vector>>()
  for path in level.hint.paths() {
    off = wobble(edit dice, 8.0)
    strokes.push(curve.evenly_spaced(path, 8.0).map(at => at + off + wobble(edit dice, 4.0)))
  }

  shaky = level.build(drawn_by_pen(level, strokes))
  expect shaky.forks_left() == level.build(planned(level, hint_pegs(level))).forks_left()
}

test "each map can be won by tracing its hint with the arrow keys" {
  level = levels[each(0..levels.size)]
  plans = every_setting(level, drawn_by_pen(level, level.hint.paths().map(path => typed(path))))
  expect plans.any(plan => is_full_tour(level.release(level.build(plan), plan), level.stops))
}

fn wobble(edit dice: random.Rng, size: F64) -> Vector {
  Vector(dice.float() - 0.5, dice.float() - 0.5) * size
}

test "no village can be visited from a bridge over water, or on the same rail as another" {
  level = levels[each(0..levels.size)]
  for stop in level.stops {
    rim = List.filled_by(
      36,
      i => Vector.at(stop.at) + Vector.facing(F64(i * 10)) * F64(village_radius),
    )
    expect rim.all(at => not level.land().is_wet(at.point()))
    expect level.stops.count(
      other => other.at.is_within(village_radius * 2 + longest_rail, stop.at)
    ) == 1
  }
}

test "the outer stepping stones are too far apart to bridge, as their map says" {
  for north in stepping_stones.shores[2] {
    expect stepping_stones.shores[3].all(south => north.distance(south) > 180.0)
  }
}

test "the first map's hint goes once round the ring, and then takes the branch" {
  plan = planned(once_around, hint_pegs(once_around))
  trip = once_around.release(once_around.build(plan), plan)
  expect is_full_tour(trip, once_around.stops)
  expect postcards(trip.states, once_around.stops).map(card => card.village)
    == [:millbrook, :st_agnes, :pippin, :merry_end]
}

test "a plan's bad line is left out, and its good one is kept" {
  bad: List<point.Point> = [spot(500, 50), spot(512, 50), spot(512, 62)]
  good = planned(once_around, hint_pegs(once_around))
  expect once_around.build(Plan { lines: [bad] + good.lines }) == once_around.build(good)
}

test "a saved plan can't cross Archipelago without paying for its three channels" {
  leap = Plan { lines: [[spot(130, 300), spot(855, 300)]] }
  expect archipelago.build(leap) == archipelago.build(Plan {})
  strides = Plan { lines: [List.filled_by(30, i => spot(130 + 25 * i, 300))] }
  expect archipelago.build(strides).bridges.size == 3
}
