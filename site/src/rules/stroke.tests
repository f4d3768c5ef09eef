import random
import ./atlas
import ./curve
import ./layout { Allowance }
import ./level { Level }
import ./plans { planned }
import ./point { spot }
import ./vector { positions }

// One of the seven with its hint laid, and with forks and bridges to waste.
fn well_supplied(level: Level) -> Layout {
  roomy = Level { ..level, allowance: Allowance { forks: 20, bridges: 20 } }
  roomy.build(planned(roomy, roomy.hint))
}

// From joint to joint, taking either way at a fork, and sometimes turning back.
fn wander(edit dice: random.Rng, layout: Layout) -> List<Vector> {
  joints = layout.track.joints.keys()
  var path: List<Point> = [joints[dice.below(joints.size)]]
  for i in 0..2 + dice.below(40) {
    may_turn_back = i == 0 or dice.below(30) == 0
    ways = layout.track.neighbors(path[i]).filter(next => may_turn_back or next != path[i - 1])
    if ways.is_empty() { break }
    path.push(ways[dice.below(ways.size)])
  }

  path.map(joint => Vector.at(joint))
}

// Each position is moved by up to so many meters, part of which is the same for them all.
fn unsteady(edit dice: random.Rng, path: [Vector], meters: F64) -> List<Vector> {
  drift = dice.float() * meters
  aside = Vector.facing(dice.float() * 360.0) * drift
  path.map(at => at + aside + Vector.facing(dice.float() * 360.0) * dice.float() * (meters - drift))
}

fn dotted(line: [Point]) -> List<Vector> {
  curve.evenly_spaced(line.map(joint => Vector.at(joint)), 1.0)
}

test "no stroke that stays on the ballast lays anything, wherever it goes" {
  set_time_limit(120s)
  number = each(0..atlas.levels.size)
  level = atlas.levels[number]
  layout = well_supplied(level)
  var dice = random.new(number)
  for _ in 0..60 {
    stroke = unsteady(edit dice, wander(edit dice, layout), 7.0)
    expect outcome(stroke, layout, level.land(), 20.0) is not :fits(_, _)
  }
}

test "however loosely a stroke follows track, what it lays can be seen" {
  set_time_limit(120s)
  number = each(0..atlas.levels.size)
  level = atlas.levels[number]
  layout = well_supplied(level)
  old_track = layout.lines.flat_map(line => dotted(line))
  var dice = random.new(number), laid = 0
  for _ in 0..60 {
    stroke = unsteady(edit dice, wander(edit dice, layout), 30.0)
    :fits(line, _) = outcome(stroke, layout, level.land(), 32.0) else continue
    expect dotted(line).any(at => old_track.all(other => other.distance(at) > 7.5))
    laid += 1
  }

  expect laid > 0
}

test "a gap of one rail can be closed, but only by a stroke that crosses it" {
  var layout = Layout(Allowance { forks: 2, bridges: 0 })
  for start in [292, 412] {
    layout.lay(List.filled_by(10, i => spot(start + i * 12, 300)), Land {})
  }

  expect outcome(positions("370,300 442,300"), layout, Land {}, 20.0) is :fits(line, _)
    and line == [spot(400, 300), spot(412, 300)]
  expect outcome(positions("340,300 400,300"), layout, Land {}, 20.0) is not :fits(_, _)
}
