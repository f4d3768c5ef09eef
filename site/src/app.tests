import test_tabs { css, open_tab }
import ./helpers { branch, draw, line_count, map, open_map, supplies, take_trip }
import ./rules/atlas
import ./rules/vector { positions }

with test_tabs

test "the first map shows its villages" {
  tab = open_tab("/")
  expect tab.texts(css("h2")) == ["Once Around"]
  expect tab.texts(css(".name")) == ["Millbrook", "St Agnes", "Pippin", "Merry End"]
}

test "each map keeps its own track, and a trip or an undo doesn't follow to the next" {
  tab = open_tab("/")
  draw(tab, "500,60 800,60")
  tab.click("Release the caboose")
  open_map(tab, 2)
  expect tab.texts(css("h2")) == ["There and Back"] and supplies(tab) == ["1", "1", "0 m"]
  expect tab.is_visible("Release the caboose") and tab.is_disabled("Undo")
  open_map(tab, 1)
  expect supplies(tab)[2] == "300 m"
}

test "every map's hint can be traced by hand" {
  set_time_limit(120s)
  number = each(0..atlas.levels.size)
  tab = open_tab("/")
  open_map(tab, number + 1)
  for pegs in atlas.levels[number].hint {
    before = line_count(tab)
    draw(tab, pegs)
    expect line_count(tab) == before + 1
  }
}

test "the rules open and close" {
  tab = open_tab("/")
  tab.click("How to play")
  expect tab.is_visible("The rules of the line")
  tab.click("All aboard")
  expect not tab.is_visible("The rules of the line")
}

test "on a phone, a finger can win the first map without scrolling" {
  tab = open_tab("/")
  tab.resize(390, 800)
  release = tab.bounding_box("Release the caboose")
  expect release.y + release.height < 800.0
  tab.finger_down(map, 390.0, 468.0)
  for peg in positions(branch)[1..] { tab.finger_move(map, peg.x, peg.y) }
  tab.finger_up()
  expect take_trip(tab).size == 4 and tab.is_visible("A grand tour!")
  expect not tab.overflows_horizontally(css("html"))
}
