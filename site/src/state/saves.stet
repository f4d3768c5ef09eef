// The two saves that the browser keeps between visits: the album for the seven maps, and the shelf
// for My maps.
import page
import storage
import ./damage { Wording }
import ./game
import ./links
import ../rules/album { Album }
import ../rules/atlas
import ../rules/journal { Work }
import ../rules/salvage
import ../rules/shelf { Shelf, Source }
import ../rules/stamps { Stamp }

// One of the seven, by its position, or one of My maps.
pub type MapId = atlas(Int) | own(Text)

const album_key = "caboose.album"

// My maps are saved apart, since a tab that still ran the old page would drop them from the album.
const shelf_key = "caboose.shelf"

live album = storage.slot(
  album_key,
  Album {},
  from_text: readable_album,
  on.outside_change: game.follow_save(),
)

live shelf = storage.slot(
  shelf_key,
  Shelf {},
  from_text: readable_shelf,
  on.outside_change: links.put_back_overwritten(game.follow_save()),
)

live album_guard = damage.guard(@album, album_key, salvage.read_album, Wording {
  name: "Your save",
  if_all_lost: "The seven maps start empty.",
})

live shelf_guard = damage.guard(@shelf, shelf_key, salvage.read_shelf, Wording {
  name: "Your save of My maps",
  if_all_lost: "It starts empty.",
})

const atlas_ids = List.filled_by(atlas.levels.size, number => MapId.atlas(number))

pub live own_maps = @shelf.value.maps
pub live ids = atlas_ids + @own_maps.keys().map(id => MapId.own(id))
pub live is_shelf_unsaved = @shelf.has_failed

pub fn is_shelf_damaged() -> Bool { @shelf_guard.finds_damage() }

pub fn work_for(map: MapId) -> Work {
  match map {
    :atlas(number) => @album.value.work(atlas.levels[number].title)
    :own(id) => @shelf.value.work(id)
  }
}

pub fn stamps_for(map: MapId) -> List<Stamp> {
  match map {
    :atlas(number) => @album.value.stamps(atlas.levels[number].title)
    :own(id) => @shelf.value.stamps(id)
  }
}

pub fn keep_work(map: MapId, work: Work) {
  match map {
    :atlas(number) => @album_guard.change(it => it.keep_work(atlas.levels[number].title, work))
    :own(id) => @shelf_guard.change(it => it.keep_work(id, work))
  }
}

pub fn add_stamps(map: MapId, earned: [Stamp]) {
  match map {
    :atlas(number) => @album_guard.change(it => it.add_stamps(atlas.levels[number].title, earned))
    :own(id) => @shelf_guard.change(it => it.add_stamps(id, earned))
  }
}

pub fn is_toured(map: MapId) -> Bool { map is :own(id) and @shelf.value.is_toured(id) }

pub fn note_tour(map: MapId) {
  work = work_for(map)
  if map is :own(id) { @shelf_guard.change(it => it.note_tour(id, work)) }
}

// Fails if My maps is full.
pub fn add(source: Source) -> MapId {
  new_id = page.uuid()
  id = @shelf_guard.change(it => it.add(new_id, source))
  game.follow_save()
  :own(id)
}

pub fn remove(id: Str) {
  @shelf_guard.change(it => it.remove(id))
  game.follow_save()
}

fn readable_album(text: Str) -> Album? { salvage.read_album(text).kept }

fn readable_shelf(text: Str) -> Shelf? { salvage.read_shelf(text).kept }
