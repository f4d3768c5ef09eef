import json
import test_tabs { css, open_tab }
import ../helpers {
  all_stamps, branch, delete_own_map, draw, earned_stamps, finish_straight, full_notice, my_maps,
  new_map, open_map, open_own_map, open_saved, shown_map, supplies, take_trip, toasts_in,
  too_long_notice, track_laid, verdict,
}
import ../rules/charts { charted, chopped_line, loose_puzzle, straight_line, two_villages }
import ../rules/design { level_of }
import ../rules/journal { Work }
import ../rules/plans { every_setting, planned }
import ../rules/puzzle { Puzzle, recipe_for }
import ../rules/shelf { Shelf }

with test_tabs

test "a new map is a draft on bare grass, which plays like any other but has no stamps or hint" {
  set_time_limit(120s)
  tab = open_tab("/")
  expect my_maps(tab).is_empty()
  new_map(tab)
  expect shown_map(tab) == "Untitled" and tab.texts(css(".name")) == ["Millbrook"]
  expect supplies(tab) == ["2", "1", "0 m"]
    and tab.is_disabled("Hint")
    and tab.count(css(".goal")) == 0
  draw(tab, straight_line)
  expect take_trip(tab) == ["Millbrook"] and not tab.is_visible("Next map")
  expect verdict(tab)
    == ["A grand tour!", "Every village seen, and safe in the shed with 1 postcard."]
  tab.reload()
  expect track_laid(tab) == "720 m" and my_maps(tab) == ["Untitled: Draft"]
  expect tab.stored(:local, "caboose.album") is none
}

test "the keys can still reach the seven while one of My maps is open" {
  tab = open_tab("/")
  new_map(tab)
  tab.press_in("My maps", "shift+tab")
  tab.press("enter")
  expect shown_map(tab) == "Once Around"
}

test "a twenty-first map is refused, and deleting one asks first" {
  set_time_limit(120s)
  tab = open_tab("/")
  for _ in 0..21 { new_map(tab) }
  expect toasts_in(tab) == [full_notice]
  tab.click("Close")
  delete_own_map(tab, 3, answer: "Cancel")
  expect my_maps(tab).size == 20
  delete_own_map(tab, 3)
  expect my_maps(tab).size == 19 and shown_map(tab) == "Untitled"
  delete_own_map(tab, 19)
  expect my_maps(tab).size == 18 and shown_map(tab) == "Once Around"
}

test "two tabs can each make a map, and one's deletion closes it in the other" {
  set_time_limit(120s)
  (first, second) = (open_tab("/"), open_tab("/"))
  new_map(first)
  new_map(second)
  draw(first, straight_line)
  draw(second, "300,30 400,30")
  expect track_laid(first) == "720 m" and first.is_enabled("Undo") and my_maps(first).size == 2
  first.click("Release the caboose")
  delete_own_map(second, 1)
  expect shown_map(first) == "Once Around" and first.is_visible("Release the caboose")
  open_own_map(first, 1)
  expect track_laid(first) == "100 m" and first.is_disabled("Undo") and second.is_enabled("Undo")
}

test "a line that's drawn just after another tab deleted its map goes on no other" {
  set_time_limit(120s)
  tab = open_tab("/")
  new_map(tab)
  tab.store(:local, "caboose.shelf", `{"maps":{}}`, is_heard: false)
  draw(tab, "300,30 400,30")
  expect shown_map(tab) == "Once Around" and my_maps(tab).is_empty()
  expect track_laid(tab) == "0 m" and tab.is_disabled("Undo")
}

test "damage to My maps is reported and kept aside, and costs the seven nothing" {
  set_time_limit(120s)
  is_cut = each(false, true)
  tab = open_tab("/")
  draw(tab, "500,60 800,60")
  new_map(tab)
  draw(tab, straight_line)
  sound = tab.stored(:local, "caboose.shelf") else panic("the draft was saved")
  damaged = if is_cut { Text(sound.first_bytes(100)) } else { sound.replace(`"millbrook"`, "7") }
  tab.store(:local, "caboose.shelf", damaged)
  if each(false, true) { tab.reload() }
  if is_cut {
    expect toasts_in(tab)
      == ["Your save of My maps is damaged, and nothing could be read. It starts empty."]
  } else {
    expect toasts_in(tab) == ["Your save of My maps is damaged. Something was lost from Untitled."]
    expect track_laid(tab) == "720 m"
  }

  new_map(tab)
  tab.reload()
  expect toasts_in(tab).is_empty() and tab.stored(:local, "caboose.shelf.unread") == damaged
  open_map(tab, 1)
  expect track_laid(tab) == "300 m"
}

test "when only the seven's save can't be read, the notice says so, and My maps are intact" {
  set_time_limit(120s)
  tab = open_tab("/")
  new_map(tab)
  finish_straight(tab)
  tab.store(:local, "caboose.album", "\{", is_heard: false)
  tab.reload()
  expect toasts_in(tab)
    == ["Your save is damaged, and nothing could be read. The seven maps start empty."]
  expect my_maps(tab) == ["Untitled: Draft", "Untitled: Finished, 0 stamps. Thrifty: 740 m"]
}

test "a shorter tour that misses Special delivery can't tighten a map, and the page says why" {
  set_time_limit(120s)
  chart = charted(two_villages)
  with_spur = planned(level_of(chart), [straight_line, "480,300 540,345"])
  puzzle = Puzzle(recipe_for(chart, every_setting(level_of(chart), with_spur)[1]))
  tab = open_saved(:finished(puzzle), planned(puzzle.level(), [straight_line]))
  expect take_trip(tab) == ["Millbrook", "Pippin"] and puzzle.recipe.wish.size == 4
  before = tab.stored(:local, "caboose.shelf")
  tab.click("Tighten")
  expect toasts_in(tab) == [
    "To tighten this map, your tour has to earn Special delivery too, since the new map keeps that goal.",
  ]
  expect verdict(tab).last() == "Stamps: Grand tour, Thrifty."
  expect tab.stored(:local, "caboose.shelf") == before
}

test "Tighten refuses a tour of over 1,000 rails, and says why" {
  set_time_limit(120s)
  tab = open_saved(:finished(loose_puzzle()), chopped_line(1001))
  _ = take_trip(tab)
  tab.click("Tighten")
  expect toasts_in(tab) == [too_long_notice] and my_maps(tab).size == 1
}

test "a grand tour of one of the seven doesn't offer Tighten" {
  set_time_limit(120s)
  tab = open_tab("/")
  draw(tab, branch)
  _ = take_trip(tab)
  expect tab.is_visible("A grand tour!") and not tab.is_visible("Tighten")
}

test "two tabs that tighten a map by the same tour add just one" {
  set_time_limit(120s)
  first = open_saved(:finished(loose_puzzle()), chopped_line(60))
  second = open_tab("/")
  _ = take_trip(first)
  for tab in [second, first] {
    tab.click("Tighten")
    expect track_laid(tab) == "0 m" and my_maps(tab).size == 2
  }
}

test "a trip that ends just after another tab changed the track doesn't vouch for the new track" {
  set_time_limit(120s)
  tab = open_saved(:finished(loose_puzzle()), chopped_line(60))
  tab.click("Release the caboose")
  var shelf = json.decode<Shelf>(tab.stored(:local, "caboose.shelf") else "")
  shelf.keep_work("saved", Work { plan: planned(loose_puzzle().level(), ["120,300 600,300"]) })
  tab.store(:local, "caboose.shelf", json.encode(shelf), is_heard: false)
  tab.click("Skip")
  expect track_laid(tab) == "480 m" and not tab.is_visible("Tighten")
  expect earned_stamps(tab) == all_stamps
}
