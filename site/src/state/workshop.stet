// Adds to My maps, and deletes from it.
import widgets/dialog
import widgets/toasts
import ./game
import ./links
import ./saves { MapId }
import ../rules/puzzle { Flaw, NoShorter, Puzzle, most_rails, recipe_for }
import ../rules/shelf { Source, most_maps }

const too_long_notice = "This tour is too long. A finished map's has at most {most_rails.with_commas()} rails, which is about 12 km."

pub live can_finish = game.is_draft and saves.is_toured(game.id)
pub live can_tighten = game.finished is not none and saves.is_toured(game.id)

pub fn finish() {
  draft = game.chart else return
  finished = Puzzle(recipe_for(draft, game.plan)) catch flaw {
    return refuse(match flaw {
      :too_many_rails => too_long_notice
      :breaks_limit | :unsolved => "This track isn't a grand tour any more."
    })
  }

  _ = add_or_refuse(:finished(finished))
}

pub fn tighten() {
  loose = game.finished else return
  tight = loose.tightened(game.plan) catch error {
    return refuse(match error {
      Flaw(:too_many_rails) => too_long_notice
      Flaw(:unsolved) => "To tighten this map, your tour has to earn Special delivery too, since the new map keeps that goal."
      Flaw(:breaks_limit) | NoShorter(_) => "This track isn't a shorter grand tour any more."
    })
  }

  _ = add_or_refuse(:finished(tight))
}

// Every map comes into My maps this way. It fails if there's no room.
pub fn add(source: Source, should_open: Bool = true) -> MapId {
  map = saves.add(source)
  if should_open { game.open(map) }
  map
}

// Adds a map and opens it, or tells the player that there's no room and gives none.
pub fn add_or_refuse(source: Source) -> MapId? {
  add(source) catch _ {
    refuse("My maps is full, at {most_maps} maps. Delete one to make room.")
    none
  }
}

fn refuse(reason: Str) { toasts.show(reason, kind: :error, duration: 10s) }

pub action ask_to_delete(id: Text, title: Text) {
  skip if running

  is_sure = await dialog.confirm(
    "Delete “{title}”?",
    detail: "The map goes for good, with its track and any stamps.",
    accept: "Delete",
    is_destructive: true,
  )
  if not is_sure { return }

  // The receipt goes first, or a link's tab could find it once the map has gone, and put that back.
  if saves.own_maps.get(id) is some(own) { links.drop_receipt(own.source) }
  saves.remove(id)
}
