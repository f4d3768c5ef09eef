import test_tabs { open_tab }
import ../helpers { branch, click_at, draw, line_count, open_map, supplies, take_trip, track_laid }

with test_tabs

test "a Clear can be undone after a look at another map" {
  tab = open_tab("/")
  draw(tab, "500,60 800,60")
  tab.click("Clear")
  for number in [7, 1] { open_map(tab, number) }
  expect tab.is_enabled("Undo")
  for (tool, left) in [("Undo", "300 m"), ("Undo", "0 m"), ("Redo", "300 m")] {
    tab.click(tool)
    expect track_laid(tab) == left
  }
}

test "a Clear, or a Redo of one, can be undone after a reload, with each fork as it was set" {
  tab = open_tab("/")
  draw(tab, branch)
  click_at(tab, 395.0, 466.0)
  tab.click("Clear")
  for _ in 0..2 {
    tab.reload()
    expect tab.is_enabled("Undo")
    tab.click("Undo")
    expect take_trip(tab) == ["Pippin", "Merry End"]
    tab.click("Redo")
    expect line_count(tab) == 3 and supplies(tab) == ["1", "1", "0 m"]
  }
}
