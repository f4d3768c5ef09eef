// Adds to My maps, and deletes from it.
import widgets/dialog
import widgets/toasts
import ./album
import ./game
import ../rules/puzzle { Puzzle, recipe_for }
import ../rules/shelf { Source, most_maps }

pub live can_finish = album.is_toured(game.id)

pub fn finish() {
  draft = game.chart else return
  finished = Puzzle(recipe_for(draft, game.plan)) catch _ {
    return toasts.show("This track isn't a grand tour any more.", kind: :error)
  }

  _ = add_and_open(:finished(finished))
}

// Returns false if there was no room.
pub fn add_and_open(source: Source) -> Bool {
  map = album.add(source) catch _ {
    notice = "My maps is full, at {most_maps} maps. Delete one to make room."
    toasts.show(notice, kind: :error, duration: 10s)
    return false
  }

  game.follow_save()
  game.open(map)
  true
}

pub action ask_to_delete(id: Text, title: Text) {
  skip if running

  is_sure = await dialog.confirm(
    "Delete “{title}”?",
    detail: "The map goes for good, with its track and any stamps.",
    accept: "Delete",
    is_destructive: true,
  )
  if not is_sure { return }
  album.remove(id)
  game.follow_save()
}
