// The plan and the stamps for each map.
import ../rules/level { Level, Plan }
import ../rules/stamps { Stamp }

data Leaf { plan: Plan = Plan {}, stamps: List<Stamp> = [] }

// A map's leaf is found by its title.
var leaves = Map<Text, Leaf>()

pub fn plan_for(level: Level) -> Plan { @leaves.get(level.title)?.plan else Plan {} }

pub fn stamps_for(level: Level) -> List<Stamp> { @leaves.get(level.title)?.stamps else [] }

pub fn keep_plan(level: Level, changed: Plan) {
  @leaves.get_or_insert(level.title, Leaf {}).plan = changed
}

pub fn add_stamps(level: Level, earned: [Stamp]) {
  edit leaf = @leaves.get_or_insert(level.title, Leaf {})
  leaf.stamps = Stamp.all.filter(stamp => earned.has(stamp) or leaf.stamps.has(stamp))
}
