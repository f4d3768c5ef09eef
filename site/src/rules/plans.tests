// Plans that the tests of the maps share.
import ./level { Level, Plan }

// Fails if any of the strokes is refused.
pub fn planned(level: Level, strokes: [Text]) -> Plan {
  var plan = Plan {}, layout = level.build(Plan {})
  for pegs in strokes {
    line = level.fit(pegs, layout)
    layout.lay(line, level.land())
    plan.lines.push(line)
  }

  plan
}

// The plan with each of the ways that its switches can start.
pub fn every_setting(level: Level, plan: Plan) -> List<Plan> {
  var plans: List<Plan> = [plan]
  for fork in level.build(plan).track.forks {
    plans += plans.map(other => Plan { ..other, thrown: other.thrown + [fork] })
  }

  plans
}
