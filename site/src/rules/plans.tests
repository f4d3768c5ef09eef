// Plans and strokes that the tests of the maps share.
import ./curve
import ./level { Level, Plan }
import ./stroke
import ./vector { Vector }

// Draws each stroke as the page's pen does, at its shortest reach. Each has to lay a line.
pub fn drawn_by_pen(level: Level, strokes: [List<Vector>]) -> Plan {
  var plan = Plan {}
  for i, path in strokes {
    outcome = stroke.outcome(path, level, level.build(plan), 20.0)
    :fits(line, _) = outcome else panic("stroke {i + 1} laid nothing")
    plan = level.edited(plan, :draw(line))
  }

  plan
}

// The same, for strokes that are written as pegs.
pub fn planned(level: Level, strokes: [Text]) -> Plan {
  drawn_by_pen(level, strokes.map(pegs => curve.from_pegs(pegs)))
}

// The strokes of one of the seven's hints.
pub fn hint_pegs(level: Level) -> List<Text> {
  :sketch(strokes) = level.hint else panic("each of the seven has a sketch")
  strokes
}

// The plan with each of the ways that its switches can start.
pub fn every_setting(level: Level, plan: Plan) -> List<Plan> {
  var plans: List<Plan> = [plan]
  for fork in level.build(plan).track.forks {
    plans += plans.map(other => Plan { ..other, thrown: other.thrown + [fork] })
  }

  plans
}

// The staircase that comes of following a path with the arrow keys, which move 15 m at a time.
pub fn typed(path: [Vector]) -> List<Vector> {
  var stairs = List<Vector>()
  for at in curve.evenly_spaced(path, 3.0) {
    next = Vector((at.x / 15.0).round(), (at.y / 15.0).round()) * 15.0
    last = stairs.last() else next
    for step in [Vector(next.x, last.y), next] {
      if stairs.last() != step { curve.continue_stroke(edit stairs, step) }
    }
  }

  stairs
}
