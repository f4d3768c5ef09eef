// The map that's open, and the player's plan for it.
import ./ride
import ../rules/atlas
import ../rules/level { Plan }
import ../rules/point { Point }

pub live level = atlas.levels[0]
pub live land = @level.land()
pub var plan = Plan {}
pub live layout = @level.build(@plan)
pub live start = @level.start(@layout, @plan)

pub fn add_line(line: [Point]) { change(Plan { ..@plan, lines: @plan.lines + [line.list()] }) }

pub fn flip_switch(fork: Point) {
  others = @plan.thrown.filter(thrown => thrown != fork)
  change(Plan { ..@plan, thrown: if @plan.thrown.has(fork) { others } else { others + [fork] } })
}

// A trip belongs to the plan that it was released on, so any change sends the caboose back.
fn change(changed: Plan) {
  ride.recall()
  @plan = changed
}
