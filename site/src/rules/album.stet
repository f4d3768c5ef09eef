// The seven maps, as the browser keeps them: the work and the stamps for each. My maps are in
// shelf.stet.
import json { Json }
import ./journal { Work }
import ./level { Plan }
import ./stamps { Stamp, collected }

pub data Leaf { plan: Plan = Plan {}, stamps: List<Stamp> = [], cleared: Plan? = none }

// A map's leaf is found by its title.
pub data Album { leaves: Map<Text, Leaf> = Map() }
pub Album is Json { is_saved = true }

pub fn Album.work(self, title: Str) -> Work {
  leaf = @leaves.get(title) else return Work {}
  Work { plan: leaf.plan, cleared: leaf.cleared }
}

pub fn Album.stamps(self, title: Str) -> List<Stamp> { @leaves.get(title)?.stamps else [] }

pub fn Album.keep_work(edit self, title: Str, work: Work) {
  claim @work(title) == Work { plan: work.plan, cleared: work.cleared }

  // It changes no other map, and no stamp.
  claim every other: Text { other == title or @work(other) == (old self).work(other) }
  claim every other: Text { @stamps(other) == (old self).stamps(other) }

  edit leaf = @leaves.get_or_insert(title, Leaf {})
  leaf.plan = work.plan
  leaf.cleared = work.cleared
}

pub fn Album.add_stamps(edit self, title: Str, earned: [Stamp]) {
  // A stamp doesn't end the Undo of a Clear.
  claim every other: Text { @work(other) == (old self).work(other) }

  edit leaf = @leaves.get_or_insert(title, Leaf {})
  leaf.stamps = collected(leaf.stamps, earned)
}
