// Makes the link to a finished map, and sees one that the page is given safely into My maps.
//
// Tabs that save at the same moment don't see each other's saves, and only one of those is kept. So
// a tab watches over its links' maps, and puts back any that goes without being deleted.
import browser
import crc
import json
import router
import widgets/toasts
import ./saves { MapId }
import ./workshop
import ../rules/link
import ../rules/puzzle { Flaw, Puzzle, most_tour_rails }
import ../rules/shelf { Source }

// The maps that links have opened in this tab.
var arrivals = Map<MapId, Source>()

pub fn link_to(puzzle: Puzzle) -> Text {
  "{window.origin}{window.location.pathname}#{link.share(puzzle)}"
}

task open_link {
  restart on router.fragment()

  code = router.fragment()
  if code.is_empty() { return }

  // Left in the address, it would be opened at each reload, and following it again would do
  // nothing.
  router.replace("./")
  puzzle = link.open(code) catch error {
    reason = match error {
      link.Damaged(_) => "It's damaged, or part of it is missing."
      Flaw(:breaks_limit) => "Its map breaks a limit."
      Flaw(:too_many_rails) => "Its tour has over {most_tour_rails.with_commas()} rails."
      Flaw(:unsolved) => "Its tour doesn't earn all three stamps."
    }

    return toasts.show("That link can't be opened. {reason}", kind: :error, duration: 0s)
  }

  source = Source.finished(puzzle)
  if workshop.add_or_refuse(source) is some(map) { watch_over(map, source) }
}

// A receipt tells an overwritten map from a deleted one. It has a key to itself, so no other save
// can take it away.
fn receipt_key(source: Source) -> Text { "caboose.receipt/{crc.crc32(0, json.encode(source))}" }

fn watch_over(map: MapId, source: Source) {
  if saves.is_shelf_unsaved { return offer_retry(source, "this browser couldn't save it.") }
  _ = Storage.set(:local, receipt_key(source), "")
  @arrivals[map] = source
}

pub fn drop_receipt(source: Source) { _ = Storage.set(:local, receipt_key(source), none) }

// `closed` is the map that was open until another tab's save took it, if one did.
pub fn put_back_overwritten(closed: MapId?) {
  for map, source in copy @arrivals {
    if saves.ids.has(map) { continue }
    _ = @arrivals.swap_remove(map)
    has_receipt = Storage.get(:local, receipt_key(source)) is not none
    if has_receipt and not saves.is_shelf_damaged() { put_back(source, closed == map) }
  }
}

fn put_back(source: Source, should_open: Bool) {
  map = workshop.add(source, should_open: should_open) catch _ {
    return offer_retry(source, "My maps is full. Delete a map to make room.")
  }

  watch_over(map, source)
}

action offer_retry(source: Source, reason: Text) {
  overlap if running

  notice = "“{source.title()}” wasn't added, since {reason}"
  if await toasts.show_with_button(notice, "Try again", kind: :error, duration: 0s) {
    put_back(source, true)
  }
}
