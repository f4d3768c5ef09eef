import test_tabs { css, open_tab }
import ../helpers { add_round, add_village, map, new_map }
import ../rules/vector { positions }

with test_tabs

test "a village at the edge keeps its name and its buildings on the map, on a desk or a phone" {
  tab = open_tab("/")
  new_map(tab)
  add_village(tab, "Gull Point", 910, 550)
  add_village(tab, "St Agnes", 50, 50)
  if each(false, true) { tab.resize(390, 800) }
  frame = tab.bounding_box(map)
  expect tab.count(css(".name")) == 3 and not tab.overflows_horizontally(css("html"))
  for part in tab.bounding_boxes(css(".name, .building")) {
    expect part.x >= frame.x and part.x + part.width <= frame.x + frame.width
    expect part.y >= frame.y and part.y + part.height <= frame.y + frame.height
  }
}

test "lakes that overlap have one shore, and an island has one only where it's in water" {
  tab = open_tab("/")
  new_map(tab)
  for x in [280, 320] { add_round(tab, "lake", 50, x, 100) }
  add_round(tab, "island", 50, 700, 100)
  shore = positions((tab.attribute(css(".shallows"), "d") else "").replace("M", " "))
  for at in shore {
    expect min(at.distance(Vector(280, 100)), at.distance(Vector(320, 100))).is_near(50.0, 0.5)
  }

  for end in [Vector(230, 100), Vector(370, 100)] { expect shore.any(at => at.distance(end) < 3.0) }
}
