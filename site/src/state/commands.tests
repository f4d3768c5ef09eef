import test_tabs { css, open_tab }
import ../helpers {
  branch, click_at, draw, line_count, map, open_map, supplies, take_trip, trace_pegs, track_laid,
}

with test_tabs

test "undo and redo go through lines and a clearing, one at a time" {
  tab = open_tab("/")
  expect ["Undo", "Redo", "Erase", "Clear"].all(tool => tab.is_disabled(tool))
  draw(tab, "500,60 800,60")
  draw(tab, "500,100 600,100")
  tab.click("Clear")
  expect track_laid(tab) == "0 m"
  tab.click("Undo")
  expect track_laid(tab) == "400 m"
  tab.press("ctrl+z")
  expect track_laid(tab) == "300 m"
  tab.click("Redo")
  expect track_laid(tab) == "400 m"
}

test "the eraser takes the nearest of the player's lines, and never the map's own" {
  tab = open_tab("/")
  draw(tab, "500,60 800,60")
  draw(tab, "500,100 600,100")
  tab.click("Erase")
  click_at(tab, 180.0, 502.0)
  expect line_count(tab) == 5
  tab.point_at(map, 550.0, 84.0)
  expect tab.count(css(".erasable + .doomed")) == 1
  click_at(tab, 550.0, 84.0)
  expect track_laid(tab) == "300 m" and tab.count(css(".erasable")) == 0
}

test "erasing a branch gives its fork back, and forgets how it was set" {
  tab = open_tab("/")
  draw(tab, branch)
  click_at(tab, 395.0, 466.0)
  tab.press("e")
  click_at(tab, 590.0, 290.0)
  expect supplies(tab) == ["1", "1", "0 m"] and tab.is_disabled("Clear")
  draw(tab, branch)
  expect take_trip(tab).size == 4
}

test "erasing one line loses no other, even one that then needs a bridge too many" {
  tab = open_tab("/")

  // One bridge spans all three of these. Without the middle one, it would take two.
  for pegs in ["600,48 700,48", "600,76 700,76", "540,62 760,62"] { draw(tab, pegs) }
  draw(tab, "650,10 650,130")
  expect supplies(tab) == ["1", "0", "540 m"]
  tab.click("Erase")
  click_at(tab, 550.0, 62.0)
  expect supplies(tab) == ["1", "1", "200 m"] and tab.count(css(".unlaid, .caution")) == 2

  tab.reload()
  tab.click("Erase")
  click_at(tab, 690.0, 76.0)
  expect supplies(tab) == ["1", "0", "220 m"] and tab.count(css(".unlaid, .caution")) == 0
}

test "Escape or a release drops a stroke that's half drawn" {
  tab = open_tab("/")
  trace_pegs(tab, "500,60 800,60")
  tab.press(each("escape", "r"))
  tab.point_at(map, 850.0, 60.0)
  tab.pointer_up()
  expect line_count(tab) == 3
}

test "track can't be pulled from under a rolling caboose" {
  tab = open_tab("/")
  draw(tab, branch)
  tab.press("r")
  tab.press("ctrl+z")
  expect line_count(tab) == 4 and ["Undo", "Erase", "Clear"].all(tool => tab.is_disabled(tool))
}

test "the hint comes and goes, and only the first map's shows unasked" {
  tab = open_tab("/")
  expect tab.count(css(".hint")) == 1
  open_map(tab, 2)
  expect tab.count(css(".hint")) == 0
  tab.click("Hint")
  expect tab.count(css(".hint")) == 2
  tab.press("h")
  expect tab.count(css(".hint")) == 0
}
