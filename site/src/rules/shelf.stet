// My maps, as the browser keeps them: each draft or finished map, with its own work and stamps.
import json { Json }
import ./album { Leaf }
import ./design { Chart, level_of }
import ./journal { Work }
import ./level { Level }
import ./offer
import ./puzzle { Puzzle }
import ./stamps { Stamp, collected }

pub const most_maps = 20

pub type Source = draft(Chart) | finished(Puzzle)
pub Source is Json

// `toured` is the fingerprint of the map's work at the latest tour that offered Finish or Tighten.
pub data OwnMap { source: Source, leaf: Leaf = Leaf {}, toured: u32? = none }

// A map is found by an id of its own, since titles may be shared.
pub data Shelf { maps: Map<Text, OwnMap> = Map() } where maps.size <= most_maps
pub Shelf is Json { is_saved = true }

pub data Full {}

pub fn Source.title(self) -> Str {
  match self {
    :draft(chart) => chart.title
    :finished(puzzle) => puzzle.recipe.design.title
  }
}

pub fn Source.level(self) -> Level {
  match self {
    :draft(chart) => level_of(chart)
    :finished(puzzle) => puzzle.level()
  }
}

pub fn Shelf.work(self, id: Str) -> Work {
  own = @maps.get(id) else return Work {}
  chart = if own.source is :draft(chart) { some(chart) } else { none }
  Work { plan: own.leaf.plan, cleared: own.leaf.cleared, chart }
}

pub fn Shelf.stamps(self, id: Str) -> List<Stamp> {
  if @maps.get(id) is some(own) and own.source is :finished(_) { own.leaf.stamps } else { [] }
}

pub fn Shelf.is_toured(self, id: Str) -> Bool {
  @maps.get(id)?.toured is some(toured) and offer.stands(toured, @work(id))
}

spec fn Shelf.keeps_all_but(self, id: Str, before: Shelf) -> Bool {
  every other: Text { other == id or @maps.get(other) == before.maps.get(other) }
}

// Gives the map's id, which is `new_id` unless the very same finished map is here already.
pub fn Shelf.add(edit self, new_id: Str, source: Source) -> Text {
  require not @maps.has(new_id)

  spec is_known = source is :finished(_) and any _, own in old @maps { own.source == source }
  claim fails == (not is_known and old @maps.size == 20)
  claim if fails or is_known { identical(self, old self) }
  claim if succeeds { @maps.get(result)?.source == source }
  claim if succeeds and not is_known { result == new_id and @maps.get(result)?.leaf == Leaf {} }

  // No map that was here is changed or lost.
  claim every id, own in old @maps { @maps.get(id) == own }

  if source is :finished(_) {
    for id, own in @maps {
      if own.source == source { return id }
    }
  }

  if @maps.size == most_maps { fail Full {} }
  @maps[new_id] = OwnMap { source }
  new_id
}

pub fn Shelf.remove(edit self, id: Str) {
  claim not @maps.has(id) and @keeps_all_but(id, old self)

  @maps.retain((other, _) => other != id)
}

// A map that another tab has just deleted stays deleted.
pub fn Shelf.keep_work(edit self, id: Str, work: Work) {
  claim @keeps_all_but(id, old self) and @maps.has(id) == old @maps.has(id)
  claim @stamps(id) == (old self).stamps(id)
  claim if @maps.has(id) and (work.chart is none) == ((old self).work(id).chart is none) {
    @work(id) == work
  }

  // A finished map can't be edited.
  claim if (old @maps).get(id) is some(own) and own.source is :finished(_) {
    @maps.get(id)?.source == own.source
  }

  toured = @maps.get(id)?.toured.map(it => offer.carried_over(it, @work(id)))
  edit own = @maps.get(id) else return
  own.toured = toured
  own.leaf.plan = work.plan
  own.leaf.cleared = work.cleared
  if own.source is :draft(_) and work.chart is some(chart) { own.source = :draft(chart) }
}

pub fn Shelf.note_tour(edit self, id: Str, work: Work) {
  claim @keeps_all_but(id, old self) and @work(id) == (old self).work(id)
  claim @stamps(id) == (old self).stamps(id)
  claim @maps.get(id)?.source == (old @maps).get(id)?.source

  edit own = @maps.get(id) else return
  own.toured = offer.fingerprint(work)
}

pub fn Shelf.add_stamps(edit self, id: Str, earned: [Stamp]) {
  claim @keeps_all_but(id, old self) and @work(id) == (old self).work(id)
  claim @maps.get(id)?.source == (old @maps).get(id)?.source

  edit own = @maps.get(id) else return
  own.leaf.stamps = collected(own.leaf.stamps, earned)
}
