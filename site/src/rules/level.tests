import random
import ./atlas { levels }
import ./layout { Refusal }
import ./plans { hint_pegs, planned }
import ./point { spot }
import ./stroke { outcome }

test "the caboose starts in the yard, facing out, and the shed is the end of its line" {
  level = levels[each(0..levels.size)]
  layout = level.build(Plan {})
  start = level.start(layout, Plan {})
  expect level.yard.grounds().covers(start.at)
  expect Vector.at(start.from).heading_to(Vector.at(start.at)).is_near(level.yard.heading, 0.1)
  expect layout.track.is_buffer(level.shed.at)
}

test "only the player's own lines are counted, to the nearest meter" {
  lines: List<List<Point>> = [
    [spot(500, 50), spot(530, 90), spot(560, 130)],
    [spot(600, 50), Point { x: 6106, y: 500 }],
  ]
  expect levels[0].meters_drawn(levels[0].build(Plan { lines })) == 111
  expect levels[0].meters_drawn(levels[0].build(Plan {})) == 0
}

test "erasing a line forgets the setting of a fork that has gone, and keeps the others" {
  branched = planned(levels[0], hint_pegs(levels[0]))
  forks = levels[0].build(branched).track.forks
  expect forks.size == 2
  apart: List<Point> = [spot(500, 50), spot(530, 50)]
  plan = Plan { lines: branched.lines + [apart], thrown: forks }
  expect levels[0].edited(plan, :erase(apart)) == Plan { ..branched, thrown: forks }
  expect levels[0].edited(plan, :erase(plan.lines[0]))
    == Plan { lines: [apart], thrown: [forks[0]] }
}

// A curling stroke. Most start near some track, but that can get boxed in, so some start anywhere.
fn doodle(edit dice: random.Rng, track: Track) -> List<Vector> {
  joints = track.joints.keys().filter(joint => track.is_buffer(joint) or dice.below(8) == 0)
  anywhere = spot(dice.below(960), dice.below(600))
  near = Vector.at(if dice.below(4) == 0 { anywhere } else { joints[dice.below(joints.size)] })
  var pegs: List<Vector> = [near + Vector.facing(dice.float() * 360.0) * (dice.float() * 32.0)]
  heading = dice.float() * 360.0
  curl = dice.float() * 140.0 - 70.0
  for i in 0..=dice.below(7) {
    stride = Vector.facing(heading + curl * F64(i)) * (30.0 + dice.float() * 70.0)
    pegs.push(Vector.at((pegs[i] + stride).point()))
  }

  curve.through(pegs)
}

// The page previews a line by laying it, but keeps only the plan, and builds from that again.
test "whatever is drawn, the saved plan builds just what was previewed" {
  level = levels[each(0..levels.size)]
  var dice = random.new(each(0..5)), plan = Plan {}, preview = level.build(plan)
  for _ in 0..500 {
    if level.drawn_lines(preview).size == 4 { break }
    match outcome(doodle(edit dice, preview.track), level, preview, 32.0) {
      :fits(line, extended) => {
        plan = level.edited(plan, :draw(line))
        preview = extended
      }
      // Refused lines stay in this plan, as they might in one that was saved under older rules.
      :refused(refused) => {
        expect refused.refusal.reason != :too_long
        plan = level.edited(plan, :draw(refused.line))
      }
      :nothing | :along_track(_) => {}
    }
  }

  expect level.drawn_lines(preview).size == 4
  expect level.build(plan) == preview
    and level.build(Plan { lines: level.drawn_lines(preview) }) == preview
}

test "no track can run through a map's crags, its yard or its shed" {
  level = levels[each(0..levels.size)]
  for center in level.crags.map(crag => crag.center) + [level.yard.at, level.shed.at] {
    across = [Vector(-20, -20), Vector(20, 20)].map(off => (Vector.at(center) + off).point())
    var layout = level.build(Plan {})
    expect layout.lay(across, level.land()) fails Refusal { reason: :blocked, .. }
    expect level.land().is_blocked(center)
  }
}
