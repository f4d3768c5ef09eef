import test_tabs { css, open_tab }
import ./helpers { draw, line_count, open_map, supplies }
import ./rules/atlas

with test_tabs

test "the first map shows its villages" {
  tab = open_tab("/")
  expect tab.texts(css("h2")) == ["Once Around"]
  expect tab.texts(css(".name")) == ["Millbrook", "St Agnes", "Pippin", "Merry End"]
}

test "each map keeps its own track, and a trip or an undo doesn't follow to the next" {
  tab = open_tab("/")
  draw(tab, "500,60 800,60")
  tab.click("Release the caboose")
  open_map(tab, 2)
  expect tab.texts(css("h2")) == ["There and Back"] and supplies(tab) == ["1", "1", "0 m"]
  expect tab.is_visible("Release the caboose") and tab.is_disabled("Undo")
  open_map(tab, 1)
  expect supplies(tab)[2] == "300 m"
}

test "every map's hint can be traced by hand" {
  set_time_limit(120s)
  number = each(0..atlas.levels.size)
  tab = open_tab("/")
  open_map(tab, number + 1)
  for pegs in atlas.levels[number].hint {
    before = line_count(tab)
    draw(tab, pegs)
    expect line_count(tab) == before + 1
  }
}

test "the rules open and close" {
  tab = open_tab("/")
  tab.click("How to play")
  expect tab.is_visible("The rules of the line")
  tab.click("All aboard")
  expect not tab.is_visible("The rules of the line")
}
