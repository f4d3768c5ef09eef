import random
import ./atlas
import ./curve
import ./design { bare_grass, level_of }
import ./layout { Allowance }
import ./level { Level, Plan }
import ./plans { hint_pegs, planned }
import ./point { spot }
import ./vector { positions }

// One of the seven with its hint laid, and with forks and bridges to waste.
fn well_supplied(level: Level) -> Layout {
  roomy = Level { ..level, allowance: Allowance { forks: 20, bridges: 20 } }
  roomy.build(planned(roomy, hint_pegs(roomy)))
}

// From joint to joint, taking either way at a fork, and sometimes turning back.
fn wander(edit dice: random.Rng, layout: Layout) -> List<Vector> {
  joints = layout.track.joints.keys()
  var path: List<Point> = [joints[dice.below(joints.size)]]
  for i in 0..2 + dice.below(40) {
    may_turn_back = i == 0 or dice.below(30) == 0
    ways = layout.track.neighbors(path[i]).filter(next => may_turn_back or next != path[i - 1])
    if ways.is_empty() { break }
    path.push(ways[dice.below(ways.size)])
  }

  path.map(joint => Vector.at(joint))
}

// Each position is moved by up to so many meters, part of which is the same for them all.
fn unsteady(edit dice: random.Rng, path: [Vector], meters: F64) -> List<Vector> {
  drift = dice.float() * meters
  aside = Vector.facing(dice.float() * 360.0) * drift
  path.map(at => at + aside + Vector.facing(dice.float() * 360.0) * dice.float() * (meters - drift))
}

fn dotted(line: [Point]) -> List<Vector> {
  curve.evenly_spaced(line.map(joint => Vector.at(joint)), 1.0)
}

test "no stroke that stays on the ballast lays anything, wherever it goes" {
  set_time_limit(120s)
  number = each(0..atlas.levels.size)
  level = atlas.levels[number]
  layout = well_supplied(level)
  var dice = random.new(number)
  for _ in 0..60 {
    stroke = unsteady(edit dice, wander(edit dice, layout), 7.0)
    expect outcome(stroke, level, layout, 20.0) is not :fits(_, _)
  }
}

test "however loosely a stroke follows track, what it lays can be seen" {
  set_time_limit(120s)
  number = each(0..atlas.levels.size)
  level = atlas.levels[number]
  layout = well_supplied(level)
  old_track = layout.lines.flat_map(line => dotted(line))
  var dice = random.new(number), laid = 0
  for _ in 0..60 {
    stroke = unsteady(edit dice, wander(edit dice, layout), 30.0)
    :fits(line, _) = outcome(stroke, level, layout, 32.0) else continue
    expect dotted(line).any(at => old_track.all(other => other.distance(at) > 7.5))
    laid += 1
  }

  expect laid > 0
}

test "a gap of one rail can be closed, but only by a stroke that crosses it" {
  var layout = Layout(Allowance { forks: 2, bridges: 0 })
  for start in [292, 412] {
    layout.lay(List.filled_by(10, i => spot(start + i * 12, 300)), Land {})
  }

  expect outcome(positions("370,300 442,300"), open_field, layout, 20.0) is :fits(line, _)
    and line == [spot(400, 300), spot(412, 300)]
  expect outcome(positions("340,300 400,300"), open_field, layout, 20.0) is not :fits(_, _)
}

const open_field = Level { ..level_of(bare_grass), allowance: Allowance { forks: 5, bridges: 7 } }

fn with_hint(lines: [List<Point>]) -> Level { Level { ..open_field, hint: :tour(Plan { lines }) } }

// The pointer keeps 10 m inside the map, and the pen hears of it every 3 m or more.
fn penned(path: [Vector]) -> List<Vector> {
  var stroke = List<Vector>()
  for wanted in path {
    at = Vector(wanted.x.clamp(10.0, 950.0), wanted.y.clamp(10.0, 590.0))
    if stroke.last() is some(last) and last.distance(at) < 3.0 { continue }
    curve.continue_stroke(edit stroke, at)
  }

  stroke
}

// Most start on track. They may be stubs or long and winding, and some end on track too.
fn any_stroke(edit dice: random.Rng, layout: Layout) -> List<Vector> {
  joints = layout.track.joints.keys().map(joint => Vector.at(joint))
  anywhere = Vector(dice.float() * 960.0, dice.float() * 600.0)
  var pegs: List<Vector> = [
    if dice.below(5) == 0 { anywhere } else { joints[dice.below(joints.size)] },
  ]
  var heading = dice.float() * 360.0
  for i in 0..=dice.below(5) {
    pegs.push(pegs[i] + Vector.facing(heading) * (15.0 + dice.float() * dice.float() * 200.0))
    heading += dice.float() * 200.0 - 100.0
  }

  if dice.below(4) == 0 { pegs.push(joints[dice.below(joints.size)]) }
  penned(curve.through(pegs))
}

fn any_tour(edit dice: random.Rng) -> List<List<Point>> {
  var layout = open_field.build(planned(open_field, ["120,300 840,300"]))
  for _ in 0..40 {
    stroke = any_stroke(edit dice, layout)
    reach = 20.0 + dice.float() * 12.0
    if outcome(stroke, open_field, layout, reach) is :fits(_, more) { layout = more }
  }

  open_field.drawn_lines(layout)
}

test "whatever the pen has drawn is laid again by tracing it, from either end and a little off" {
  set_time_limit(120s)
  var dice = random.new(each(0..30))
  tour = any_tour(edit dice)
  expect tour.size > 3
  for wobble in [0.0, 0.0, 3.0] {
    var layout = open_field.build(Plan {})
    for line in tour {
      joints = unsteady(edit dice, line.map(joint => Vector.at(joint)), wobble)
      stroke = penned(if dice.below(2) == 0 { joints } else { joints.reversed() })
      traced = outcome(stroke, with_hint(tour), layout, 20.0)
      :fits(_, more) = traced else panic("tracing {line.size} joints laid nothing")
      layout = more
    }

    expect open_field.drawn_lines(layout) == tour
  }
}

// Draws these in turn on a map with this hint, and gives the lines that were laid.
fn laid_by(strokes: [Str], hint: [List<Point>]) -> List<List<Point>> {
  var layout = open_field.build(Plan {})
  for pegs in strokes {
    if outcome(penned(positions(pegs)), with_hint(hint), layout, 20.0) is :fits(_, more) {
      layout = more
    }
  }

  open_field.drawn_lines(layout)
}

fn level_line(from: Int, rails: Int, y: Int) -> List<Point> {
  List.filled_by(rails + 1, i => spot(from + 12 * i, y))
}

test "a hint's line is laid by a stroke within 8 m of all of it, which may also follow track" {
  hint = [level_line(120, 60, 300)]
  for pegs in ["120,308 840,292", "832,300 128,300", "60,300 900,300"] {
    expect laid_by([pegs], hint) == hint
  }

  for pegs in ["120,300 480,309 840,300", "120,300 700,300", "120,300 840,300 880,260"] {
    expect laid_by([pegs], hint) == laid_by([pegs], []) and laid_by([pegs], []) != hint
  }
}

test "a hint's line is laid where it runs closer to the edge than the pen can go" {
  hint = [level_line(300, 10, 0)]
  expect laid_by(["300,0 420,0"], hint) == hint
}

test "a hint's line of one rail is laid by tracing it, and not by a click" {
  hint = [level_line(120, 1, 300)]
  expect laid_by(["120,300 132,300"], hint) == hint
  expect laid_by([each("127,300", "126,300 130,300")], hint).is_empty()
}

test "a stroke over the hint still joins a line of the player's own" {
  hint = [level_line(120, 20, 300), level_line(360, 40, 300)]
  own = each(["120,300 240,330 355,303", "360,300 840,300"], ["365,303 600,350", "120,300 360,300"])
  expect laid_by(own, hint) == laid_by(own, []) and laid_by(own, hint).size == 2
}

test "an older tour's line that's hidden under its track isn't laid by a stroke along that" {
  hidden: List<Point> = [spot(408, 300), spot(420, 302), spot(432, 300)]
  hint = [level_line(120, 60, 300), hidden]
  expect laid_by(["120,300 840,300", "408,300 420,302 432,300"], hint) == hint[..1]

  // Saved track keeps such a line.
  expect open_field.drawn_lines(open_field.build(Plan { lines: hint })) == hint
}
