import test_tabs { css, open_tab }
import ../helpers {
  delete_own_map, draw, full_notice, my_maps, new_map, open_own_map, shown_map, supplies, take_trip,
  toasts_in, track_laid, verdict,
}
import ../rules/charts { straight_line }

with test_tabs

test "a new map is a draft on bare grass, which plays like any other but has no stamps or hint" {
  set_time_limit(120s)
  tab = open_tab("/")
  expect my_maps(tab).is_empty()
  new_map(tab)
  expect shown_map(tab) == "Untitled" and tab.texts(css(".name")) == ["Millbrook"]
  expect supplies(tab) == ["2", "1", "0 m"]
    and tab.is_disabled("Hint")
    and tab.count(css(".goal")) == 0
  draw(tab, straight_line)
  expect take_trip(tab) == ["Millbrook"] and not tab.is_visible("Next map")
  expect verdict(tab)
    == ["A grand tour!", "Every village seen, and safe in the shed with 1 postcard."]
  tab.reload()
  expect track_laid(tab) == "720 m" and my_maps(tab) == ["Untitled: Draft"]
  expect tab.stored(:local, "caboose.album") is none
}

test "the keys can still reach the seven while one of My maps is open" {
  tab = open_tab("/")
  new_map(tab)
  tab.press_in("My maps", "shift+tab")
  tab.press("enter")
  expect shown_map(tab) == "Once Around"
}

test "a twenty-first map is refused, and deleting one asks first" {
  set_time_limit(120s)
  tab = open_tab("/")
  for _ in 0..21 { new_map(tab) }
  expect toasts_in(tab) == [full_notice]
  tab.click("Close")
  delete_own_map(tab, 3, answer: "Cancel")
  expect my_maps(tab).size == 20
  delete_own_map(tab, 3)
  expect my_maps(tab).size == 19 and shown_map(tab) == "Untitled"
  delete_own_map(tab, 19)
  expect my_maps(tab).size == 18 and shown_map(tab) == "Once Around"
}

test "two tabs can each make a map, and one's deletion closes it in the other" {
  set_time_limit(120s)
  (first, second) = (open_tab("/"), open_tab("/"))
  new_map(first)
  new_map(second)
  draw(first, straight_line)
  draw(second, "300,30 400,30")
  expect track_laid(first) == "720 m" and first.is_enabled("Undo") and my_maps(first).size == 2
  first.click("Release the caboose")
  delete_own_map(second, 1)
  expect shown_map(first) == "Once Around" and first.is_visible("Release the caboose")
  open_own_map(first, 1)
  expect track_laid(first) == "100 m" and first.is_disabled("Undo") and second.is_enabled("Undo")
}

test "a line that's drawn just after another tab deleted its map goes on no other" {
  set_time_limit(120s)
  tab = open_tab("/")
  new_map(tab)
  tab.store(:local, "caboose.shelf", `{"maps":{}}`, is_heard: false)
  draw(tab, "300,30 400,30")
  expect shown_map(tab) == "Once Around" and my_maps(tab).is_empty()
  expect track_laid(tab) == "0 m" and tab.is_disabled("Undo")
}
