import test_tabs { css, open_tab }
import ../helpers {
  delete_own_map, draw, my_maps, open_map, open_own_map, new_map, supplies, take_trip, toasts_in,
  track_laid, verdict,
}
import ../rules/charts { straight_line }

with test_tabs

const full_notice = "My maps is full, at 20 maps. Delete one to make room."

test "a new map is a draft on bare grass, which plays like any other but has no stamps or hint" {
  set_time_limit(120s)
  tab = open_tab("/")
  expect my_maps(tab).is_empty()
  new_map(tab)
  expect tab.texts(css("h2")) == ["Untitled"] and tab.texts(css(".name")) == ["Millbrook"]
  expect supplies(tab) == ["2", "1", "0 m"]
    and tab.is_disabled("Hint")
    and tab.count(css(".goal")) == 0
  draw(tab, straight_line)
  expect take_trip(tab) == ["Millbrook"] and not tab.is_visible("Next map")
  expect verdict(tab)
    == ["A grand tour!", "Every village seen, and safe in the shed with 1 postcard."]
  tab.reload()
  expect track_laid(tab) == "720 m" and my_maps(tab) == ["Untitled: Draft"]
  expect tab.stored(:local, "caboose.album") is none
}

test "the keys can still reach the seven while one of My maps is open" {
  tab = open_tab("/")
  new_map(tab)
  tab.press_in("My maps", "shift+tab")
  tab.press("enter")
  expect tab.texts(css("h2")) == ["Once Around"]
}

test "a twenty-first map is refused, and deleting one asks first" {
  set_time_limit(120s)
  tab = open_tab("/")
  for _ in 0..21 { new_map(tab) }
  expect toasts_in(tab) == [full_notice]
  tab.click("Close")
  delete_own_map(tab, 3, answer: "Cancel")
  expect my_maps(tab).size == 20
  delete_own_map(tab, 3)
  expect my_maps(tab).size == 19 and tab.texts(css("h2")) == ["Untitled"]
  delete_own_map(tab, 19)
  expect my_maps(tab).size == 18 and tab.texts(css("h2")) == ["Once Around"]
}

test "two tabs can each make a map, and one's deletion closes it in the other" {
  set_time_limit(120s)
  (first, second) = (open_tab("/"), open_tab("/"))
  new_map(first)
  new_map(second)
  draw(first, straight_line)
  draw(second, "300,30 400,30")
  expect track_laid(first) == "720 m" and first.is_enabled("Undo") and my_maps(first).size == 2
  first.click("Release the caboose")
  delete_own_map(second, 1)
  expect first.texts(css("h2")) == ["Once Around"] and first.is_visible("Release the caboose")
  open_own_map(first, 1)
  expect track_laid(first) == "100 m" and first.is_disabled("Undo") and second.is_enabled("Undo")
}

test "a line that's drawn just after another tab deleted its map goes on no other" {
  set_time_limit(120s)
  tab = open_tab("/")
  new_map(tab)
  tab.store(:local, "caboose.shelf", `{"maps":{}}`, is_heard: false)
  draw(tab, "300,30 400,30")
  expect tab.texts(css("h2")) == ["Once Around"] and my_maps(tab).is_empty()
  expect track_laid(tab) == "0 m" and tab.is_disabled("Undo")
}

test "damage to My maps is reported and kept aside, and costs the seven nothing" {
  set_time_limit(120s)
  is_cut = each(false, true)
  tab = open_tab("/")
  draw(tab, "500,60 800,60")
  new_map(tab)
  draw(tab, straight_line)
  sound = tab.stored(:local, "caboose.shelf") else panic("the draft was saved")
  damaged = if is_cut { Text(sound.first_bytes(100)) } else { sound.replace(`"millbrook"`, "7") }
  tab.store(:local, "caboose.shelf", damaged)
  if each(false, true) { tab.reload() }
  if is_cut {
    expect toasts_in(tab)
      == ["Your save of My maps is damaged, and nothing could be read. It starts empty."]
  } else {
    expect toasts_in(tab) == ["Your save of My maps is damaged. Something was lost from Untitled."]
    expect track_laid(tab) == "720 m"
  }

  new_map(tab)
  tab.reload()
  expect toasts_in(tab).is_empty() and tab.stored(:local, "caboose.shelf.unread") == damaged
  open_map(tab, 1)
  expect track_laid(tab) == "300 m"
}
