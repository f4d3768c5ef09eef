// Plans and strokes that the tests of the maps share.
import ./curve
import ./level { Level, Plan }
import ./vector { Vector }

// Fails if any of the strokes is refused.
pub fn planned(level: Level, strokes: [Text]) -> Plan {
  var plan = Plan {}, layout = level.build(Plan {})
  for pegs in strokes {
    line = level.fit(pegs, layout)
    layout.lay(line, level.land())
    plan.lines.push(line)
  }

  plan
}

// The plan with each of the ways that its switches can start.
pub fn every_setting(level: Level, plan: Plan) -> List<Plan> {
  var plans: List<Plan> = [plan]
  for fork in level.build(plan).track.forks {
    plans += plans.map(other => Plan { ..other, thrown: other.thrown + [fork] })
  }

  plans
}

// The staircase that comes of following a path with the arrow keys, which move 15 m at a time.
pub fn typed(path: [Vector]) -> List<Vector> {
  var stairs = List<Vector>()
  for at in curve.evenly_spaced(path, 3.0) {
    next = Vector((at.x / 15.0).round(), (at.y / 15.0).round()) * 15.0
    last = stairs.last() else next
    for step in [Vector(next.x, last.y), next] {
      if stairs.last() != step { curve.continue_stroke(edit stairs, step) }
    }
  }

  stairs
}
