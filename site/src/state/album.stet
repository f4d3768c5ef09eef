// My maps, and the work and the stamps for every map, which the browser keeps between visits.
import page
import storage
import ./damage
import ./game
import ./links
import ../rules/atlas
import ../rules/journal { Work }
import ../rules/salvage
import ../rules/save { Album }
import ../rules/shelf { Shelf, Source }
import ../rules/stamps { Stamp }

// One of the seven, by its position, or one of My maps.
pub type MapId = atlas(Int) | own(Text)

const album_key = "caboose.album"

// My maps are saved apart, since a tab that still ran the old page would drop them from the album.
const shelf_key = "caboose.shelf"

live saved = storage.slot(
  album_key,
  Album {},
  from_text: readable_album,
  on.outside_change: game.follow_save(),
)

live shelved = storage.slot(
  shelf_key,
  Shelf {},
  from_text: readable_shelf,
  on.outside_change: links.put_back_overwritten(game.follow_save()),
)

live album_lookout = damage.lookout(album_key, album_notice)
live shelf_lookout = damage.lookout(shelf_key, shelf_notice)

const atlas_ids = List.filled_by(atlas.levels.size, number => MapId.atlas(number))

pub live own_maps = @shelved.value.maps
pub live ids = atlas_ids + @own_maps.keys().map(id => MapId.own(id))
pub live is_shelf_unsaved = @shelved.has_failed

pub fn is_shelf_damaged() -> Bool { @shelf_lookout.finds_damage() }

pub fn work_for(map: MapId) -> Work {
  match map {
    :atlas(number) => @saved.value.work(atlas.levels[number].title)
    :own(id) => @shelved.value.work(id)
  }
}

pub fn stamps_for(map: MapId) -> List<Stamp> {
  match map {
    :atlas(number) => @saved.value.stamps(atlas.levels[number].title)
    :own(id) => @shelved.value.stamps(id)
  }
}

pub fn keep_work(map: MapId, work: Work) {
  match map {
    :atlas(number) => change_album(it => it.keep_work(atlas.levels[number].title, work))
    :own(id) => change_shelf(it => it.keep_work(id, work))
  }
}

pub fn add_stamps(map: MapId, earned: [Stamp]) {
  match map {
    :atlas(number) => change_album(it => it.add_stamps(atlas.levels[number].title, earned))
    :own(id) => change_shelf(it => it.add_stamps(id, earned))
  }
}

pub fn is_toured(map: MapId) -> Bool { map is :own(id) and @shelved.value.is_toured(id) }

pub fn note_tour(map: MapId) {
  work = work_for(map)
  if map is :own(id) { change_shelf(it => it.note_tour(id, work)) }
}

// Fails if My maps is full.
pub fn add(source: Source) -> MapId {
  new_id = page.uuid()
  id = change_shelf(it => it.add(new_id, source))
  game.follow_save()
  :own(id)
}

pub fn remove(id: Str) {
  change_shelf(it => it.remove(id))
  game.follow_save()
}

fn change_album(make_change: pure fn(edit Album)) {
  @album_lookout.before_saving()
  @saved.change(make_change)
  @album_lookout.after_saving()
}

fn change_shelf<R: Owned, E>(make_change: pure fn(edit Shelf) -> R fails E) -> R fails E {
  @shelf_lookout.before_saving()
  outcome = @shelved.change(make_change)
  @shelf_lookout.after_saving()
  outcome
}

fn readable_album(text: Str) -> Album? { salvage.read_album(text).kept }

fn readable_shelf(text: Str) -> Shelf? { salvage.read_shelf(text).kept }

fn album_notice(text: Str) -> Text? {
  match try salvage.read_album(text).loss {
    :everything => "Your save is damaged, and nothing could be read. The seven maps start empty."
    :from_maps(titles) => "Your save is damaged. Something was lost from {titles.join(", ")}."
  }
}

fn shelf_notice(text: Str) -> Text? {
  match try salvage.read_shelf(text).loss {
    :everything => "Your save of My maps is damaged, and nothing could be read. It starts empty."
    :from_maps(titles) =>
      "Your save of My maps is damaged. Something was lost from {titles.join(", ")}."
  }
}
