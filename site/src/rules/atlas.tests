import ./level { Plan }
import ./tour { is_full_tour, postcards }

// Fails if any of the strokes is refused.
fn planned(level: Level, strokes: [Text]) -> Plan {
  var plan = Plan {}, layout = level.build(Plan {})
  for pegs in strokes {
    line = level.fit(pegs, layout)
    layout.lay(line, level.land())
    plan.lines.push(line)
  }

  plan
}

test "no map is won before anything is drawn" {
  level = levels[each(0..levels.size)]
  expect level.release(level.build(Plan {}), Plan {}).ending != :shed
}

test "the first map's hint goes once round the ring, and then takes the branch" {
  plan = planned(once_around, once_around.hint)
  trip = once_around.release(once_around.build(plan), plan)
  expect is_full_tour(trip, once_around.stops)
  expect postcards(trip.states, once_around.stops).map(card => card.village)
    == [:millbrook, :st_agnes, :pippin, :merry_end]
}

test "a plan's bad line is left out, and its good one is kept" {
  bad: List<point.Point> = [spot(500, 50), spot(512, 50), spot(512, 62)]
  good = planned(once_around, once_around.hint)
  expect once_around.build(Plan { lines: [bad] + good.lines }) == once_around.build(good)
}
