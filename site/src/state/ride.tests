import test_tabs { BrowserTab, css, open_tab, wait }
import ../helpers { branch, click_at, draw, line_count, open_map }
import ../rules/atlas
import ../rules/plans { hint_pegs }
import ../rules/vector { Vector, positions }

with test_tabs

fn place_of(tab: BrowserTab, selector: Str) -> Vector {
  transform = tab.attribute(css(selector), "transform") else panic("it has no transform")
  positions((transform.cut('(').1 else "").cut(')').0)[0]
}

test "the caboose rolls about 216 m a second, and waits while it's paused" {
  tab = open_tab("/")
  expect place_of(tab, ".caboose") == Vector(84, 500)
  tab.click("Release the caboose")
  wait(1s)
  tab.click("Pause")
  paused_at = place_of(tab, ".caboose")
  expect paused_at.distance(Vector(300, 500)) < 10.0
  wait(1s)
  expect place_of(tab, ".caboose") == paused_at
  tab.click("Roll on")
  wait(200ms)
  expect place_of(tab, ".caboose").x > paused_at.x + 20.0
  tab.click("Back to the yard")
  expect place_of(tab, ".caboose") == Vector(84, 500)
}

test "at three times the speed, it gets as far in a third of the time" {
  tab = open_tab("/")
  tab.click("3×")
  tab.click("Release the caboose")
  wait(350ms)
  expect place_of(tab, ".caboose").distance(Vector(300, 500)) < 20.0
}

test "a switch's arrow flips as the caboose leaves it, and again on the next lap" {
  tab = open_tab("/")
  tab.set_frame_rate(10)
  draw(tab, branch)
  tip = ".switch + .switch path"
  on_ring = place_of(tab, tip)
  tab.click("Release the caboose")
  wait(1200ms)
  expect tab.count(css("[data-setting=side]")) == 0
  wait(2s)
  expect tab.count(css("[data-setting=side]")) == 1 and place_of(tab, tip).y > on_ring.y + 10.0
  tab.click("Skip")
  expect place_of(tab, tip) == on_ring and place_of(tab, ".caboose") == Vector(860, 520)
}

test "an endless trip is marked just past the ring's fork, and the caboose rolls on" {
  tab = open_tab("/")
  tab.click("Release the caboose")
  tab.click("Skip")
  wait(1s)
  mark = place_of(tab, ".repeat")
  expect mark.distance(place_of(tab, ".switch circle") + Vector(12, 0)) < 4.0
  expect mark.distance(place_of(tab, ".caboose")) > 150.0
}

test "a click sets a switch, and a trip doesn't change how it starts" {
  tab = open_tab("/")
  draw(tab, branch)
  click_at(tab, 395.0, 466.0)
  expect tab.count(css("[data-setting=side]")) == 1
  tab.click("Release the caboose")
  tab.click("Skip")
  expect tab.count(css("[data-setting=side]")) == 0
  tab.click("Back to the yard")
  expect tab.count(css("[data-setting=side]")) == 1
}

test "a click on an arrow's head sets its own fork, though another is nearer" {
  tab = open_tab("/")
  open_map(tab, 6)
  for pegs in hint_pegs(atlas.levels[5])[..3] { draw(tab, pegs) }
  click_at(tab, 300.0, 300.0)
  expect tab.count(css("[data-setting=side]")) == 1
  head = place_of(tab, "[data-setting=side] path") + Vector(5, -4)
  click_at(tab, head.x, head.y)
  expect tab.count(css("[data-setting=side]")) == 0
}

test "the caboose can't be steered, but drawing after its trip sends it back to the yard" {
  tab = open_tab("/")
  draw(tab, branch)
  tab.click("Release the caboose")
  click_at(tab, 395.0, 466.0)
  draw(tab, "500,60 800,60")
  expect line_count(tab) == 4 and tab.count(css("[data-setting=side]")) == 0
  tab.click("Skip")
  draw(tab, "500,60 800,60")
  expect line_count(tab) == 5 and place_of(tab, ".caboose") == Vector(84, 500)
}

test "the caboose passes under a bridge that crosses its line" {
  tab = open_tab("/")
  draw(tab, "160,440 160,580")
  expect tab.count(css(".overhead")) == 0
  tab.click("Release the caboose")
  wait(350ms)
  expect tab.count(css(".overhead")) == 1
}

test "on the upper of two bridges, the caboose isn't hidden by the lower" {
  tab = open_tab("/")
  open_map(tab, 7)
  draw(tab, "300,245 300,400")
  draw(tab, "230,230 345,345")
  draw(tab, "105,300 500,300")
  expect tab.count(css(".bridge")) == 2
  tab.click("Release the caboose")
  wait(1100ms)
  expect place_of(tab, ".caboose").distance(Vector(300, 300)) < 15.0
  expect tab.count(css(".overhead")) == 0
}

test "long after its first repeat, the caboose is still going round the ring that's drawn" {
  tab = open_tab("/")
  tab.set_frame_rate(10)
  ring = positions(tab.attribute(css(".railway .steel polyline:last-child"), "points") else "")
  tab.click("Release the caboose")
  tab.click("Skip")
  var seen = List<Vector>()
  for _ in 0..60 {
    wait(200ms)
    at = place_of(tab, ".caboose")
    expect ring.any(joint => joint.distance(at) < 7.0)
    if seen.last() is some(before) { expect 20.0 < before.distance(at) < 70.0 }
    seen.push(at)
  }

  for village in positions("478,270 215,215") {
    expect seen[30..].any(at => at.distance(village) < 42.0)
  }

  expect tab.texts(css(".postcard strong")) == ["Millbrook", "St Agnes"]
}
