// Adds to My maps, and deletes from it.
import widgets/dialog
import widgets/toasts
import ./game
import ./links
import ./saves { MapId }
import ../rules/shelf { Source, most_maps }

// Every map comes into My maps this way. It fails if there's no room.
pub fn add(source: Source, should_open: Bool = true) -> MapId {
  map = saves.add(source)
  if should_open { game.open(map) }
  map
}

// Adds a map and opens it, or tells the player that there's no room and gives none.
pub fn add_or_refuse(source: Source) -> MapId? {
  add(source) catch _ {
    refuse("My maps is full, at {most_maps} maps. Delete one to make room.")
    none
  }
}

pub fn refuse(reason: Str) { toasts.show(reason, kind: :error, duration: 10s) }

pub action ask_to_delete(id: Text, title: Text) {
  skip if running

  is_sure = await dialog.confirm(
    "Delete “{title}”?",
    detail: "The map goes for good, with its track and any stamps.",
    accept: "Delete",
    is_destructive: true,
  )
  if not is_sure { return }

  // The receipt goes first, or a link's tab could find it once the map has gone, and put that back.
  if saves.own_maps.get(id) is some(own) { links.drop_receipt(own.source) }
  saves.remove(id)
}
