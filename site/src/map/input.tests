import test_tabs { BrowserTab, css, open_tab }
import ../helpers { draw, line_count, map, open_map, track_laid }

with test_tabs

// The pen starts in the middle of the map, at 480,300.
fn press_keys(tab: BrowserTab, presses: [(Str, Int)]) {
  tab.focus(map)
  for (key, times) in presses {
    for _ in 0..times { tab.press(key) }
  }
}

test "track can be drawn with the keys" {
  tab = open_tab("/")
  press_keys(tab, [("up", 15), ("enter", 1), ("right", 10), ("enter", 1)])
  expect track_laid(tab) == "150 m" and not tab.is_disabled("Undo")
  expect tab.attribute(css(".nib"), "transform") == "translate(630.0,75.0)"
}

test "lowering and lifting the pen on a switch sets it" {
  tab = open_tab("/")
  press_keys(tab, [("down", 13), ("left", 12), ("space", 2)])
  expect tab.count(css("[data-setting=side]")) == 1
}

test "a stroke that's left half typed is dropped" {
  tab = open_tab("/")
  press_keys(tab, [("up", 15), ("enter", 1), ("right", 10)])
  expect line_count(tab) == 4
  tab.focus("Hint")
  expect line_count(tab) == 3
}

test "the pointer takes the pen from the keys" {
  tab = open_tab("/")
  press_keys(tab, [("up", 13), ("enter", 1), ("right", 10)])
  draw(tab, "500,60 800,60")
  expect track_laid(tab) == "300 m"
}

test "the keys can bridge a channel on a slant, as the pointer can" {
  tab = open_tab("/")
  open_map(tab, 4)
  press_keys(tab, [("right", 6), ("up", 2), ("enter", 1)])
  for _ in 0..11 { press_keys(tab, [("right", 1), ("up", 1)]) }
  tab.press("enter")
  expect tab.texts(css(".complaint")).is_empty() and tab.count(css(".bridge")) == 1
}
