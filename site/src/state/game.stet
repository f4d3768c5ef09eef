// The map that's open, and the player's plan for it.
import ../rules/atlas
import ../rules/level { Plan }

pub live level = atlas.levels[0]
pub var plan = Plan {}
pub live layout = @level.build(@plan)
