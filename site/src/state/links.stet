// Makes the link to a finished map, and opens one that the page is given.
import browser
import router
import widgets/toasts
import ./album { MapId }
import ./game
import ./workshop
import ../rules/link
import ../rules/puzzle { Flaw, Puzzle, most_rails }
import ../rules/shelf { Source }

// The maps that links have opened in this tab.
var arrivals = Map<MapId, Source>()

pub fn link_to(puzzle: Puzzle) -> Text {
  "{window.origin}{window.location.pathname}#{link.share(puzzle)}"
}

task open_link {
  restart on router.fragment()

  code = router.fragment()
  if code.is_empty() { return }

  // Left in the address, it would be opened at each reload, and following it again would do
  // nothing.
  router.replace("./")
  puzzle = link.open(code) catch error {
    reason = match error {
      link.Damaged(_) => "It's damaged, or part of it is missing."
      Flaw(:breaks_limit) => "Its map breaks a limit."
      Flaw(:too_many_rails) => "Its tour has over {most_rails.with_commas()} rails."
      Flaw(:unsolved) => "Its tour doesn't earn all three stamps."
    }

    return toasts.show("That link can't be opened. {reason}", kind: :error, duration: 0s)
  }

  source = Source.finished(puzzle)
  if workshop.add_and_open(source) { watch_over(game.id, source) }
}

fn watch_over(map: MapId, source: Source) {
  if album.is_shelf_unsaved { return offer_retry(source, "this browser couldn't save it.") }
  album.keep_receipt(source)
  @arrivals[map] = source
}

// This has to come before the game follows the save, which would leave a map that has gone.
pub fn restore_overwritten() {
  for map, source in copy @arrivals {
    if album.ids.has(map) { continue }
    _ = @arrivals.swap_remove(map)
    if album.was_overwritten(source) { add_again(source, game.chosen == map) }
  }
}

fn add_again(source: Source, should_open: Bool) {
  map = album.add(source) catch _ {
    return offer_retry(source, "My maps is full. Delete a map to make room.")
  }

  if should_open {
    game.follow_save()
    game.open(map)
  }

  watch_over(map, source)
}

action offer_retry(source: Source, reason: Text) {
  overlap if running

  notice = "“{source.title()}” wasn't added, since {reason}"
  if await toasts.show_with_button(notice, "Try again", kind: :error, duration: 0s) {
    add_again(source, true)
  }
}
