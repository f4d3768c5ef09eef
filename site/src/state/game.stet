// The map that's open, and the player's plan for it.
import ../rules/atlas
import ../rules/level { Plan }
import ../rules/point { Point }

pub live level = atlas.levels[0]
pub live land = @level.land()
pub var plan = Plan {}
pub live layout = @level.build(@plan)

pub fn add_line(line: [Point]) { @plan.lines.push(line) }
