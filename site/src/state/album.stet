// The plan and the stamps for each map, which the browser keeps between visits.
import json { Json }
import storage
import ./game
import ../rules/level { Level, Plan }
import ../rules/stamps { Stamp, collected }

data Leaf { plan: Plan = Plan {}, stamps: List<Stamp> = [] }

// A map's leaf is found by its title.
data Album { leaves: Map<Text, Leaf> = Map() }
Album is Json

live saved = storage.slot("caboose.album", Album {}, on.outside_change: game.follow_other_tab())

pub fn plan_for(level: Level) -> Plan { @saved.value.leaves.get(level.title)?.plan else Plan {} }

pub fn stamps_for(level: Level) -> List<Stamp> {
  @saved.value.leaves.get(level.title)?.stamps else []
}

pub fn keep_plan(level: Level, changed: Plan) {
  @saved.change(it => it.leaves.get_or_insert(level.title, Leaf {}).plan = changed)
}

pub fn add_stamps(level: Level, earned: [Stamp]) {
  @saved.change(it => {
    edit leaf = it.leaves.get_or_insert(level.title, Leaf {})
    leaf.stamps = collected(leaf.stamps, earned)
  })
}
