import ./atlas { levels }
import ./curve
import ./plans { every_setting, hint_pegs, planned }
import ./point { spot }

// Places along the middle of an arrow as it's drawn, from its knob to its tip.
fn places_on(track: Track, fork: Point, setting: Setting) -> List<Vector> {
  path = shaft(track, fork, setting)
  ahead = Vector.facing(curve.heading_at(path, path.size - 1))
  head = List.filled_by(13, meters => path[path.size - 1] + ahead * F64(meters))
  curve.evenly_spaced(path, 2.0) + head
}

test "a click anywhere on an arrow sets its own fork, unless another is drawn there too" {
  level = levels[each(0..levels.size)]
  for plan in every_setting(level, planned(level, hint_pegs(level))) {
    layout = level.build(plan)
    (track, settings) = (layout.track, level.start(layout, plan).switches)
    places = List.filled_by(settings.size, i => places_on(track, track.forks[i], settings[i]))
    for i, fork in track.forks {
      others = (places[..i] + places[i + 1..]).flatten()
      clear = places[i].filter(at => others.all(other => other.distance(at) > 3.0))
      expect clear.size > 10
      for at in clear { expect clicked_fork(track, settings, at.point()) == fork }
    }
  }
}

// Two forks face each other, so close that each arrow's head lies on the other's knob.
fn facing_forks() -> Track {
  track = Track().with_line(List.filled_by(10, i => spot(100 + 12 * i, 100)))
  track.with_line([spot(136, 100), spot(148, 104)]).with_line([spot(172, 100), spot(160, 96)])
}

test "the keys can set each of two crowded forks, from the nearest place that the pen can get to" {
  fork = facing_forks().forks[each(0, 1)]
  off = Vector(each(-7.5, 0.0, 7.5), each(-7.5, 0.0, 7.5))
  expect clicked_fork(facing_forks(), [:main, :main], (Vector.at(fork) + off).point()) == fork
}

test "a click near a fork sets it, and one that's far from any sets nothing" {
  expect clicked_fork(facing_forks(), [:main, :main], spot(172, 156)) == spot(172, 100)
  expect clicked_fork(facing_forks(), [:main, :main], spot(172, 157)) is none
  expect clicked_fork(Track(), [], spot(172, 100)) is none
}
