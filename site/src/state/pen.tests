import test_tabs { BrowserTab, css, open_tab, wait }
import ../helpers {
  all_stamps, branch, click_at, drag, draw, earned_stamps, finish_straight, line_count, map,
  new_map, open_map, supplies, take_trip, trace_pegs, track_laid, verdict,
}
import ../rules/charts { straight_line }
import ../rules/vector { positions }

with test_tabs

test "a line is laid where it's drawn, and its length is counted" {
  tab = open_tab("/")
  expect supplies(tab) == ["1", "1", "0 m"] and tab.count(css(".buffer")) == 2
  draw(tab, "500,60 800,60")
  expect supplies(tab) == ["1", "1", "300 m"] and tab.count(css(".buffer")) == 4

  drawn = positions(tab.attribute(css(".railway .steel polyline:last-child"), "points") else "")
  expect drawn.size == 26
  for i, at in drawn { expect at.distance(Vector(500.0 + 12.0 * F64(i), 60)) < 1.0 }
}

test "a branch spends a fork and a crossing spends a bridge, until there are none" {
  tab = open_tab("/")
  draw(tab, branch)
  expect supplies(tab)[..2] == ["0", "1"]
  draw(tab, "340,80 340,205")
  expect supplies(tab)[..2] == ["0", "0"] and tab.count(css(".bridge")) == 1

  draw(tab, "100,380 230,380")
  expect tab.texts(css(".complaint")) == ["You have no bridges left."]
  draw(tab, "178,300 130,400")
  expect tab.texts(css(".complaint")) == ["You have no forks left."] and line_count(tab) == 5
}

test "a square join is refused, costs nothing, and is explained for a while" {
  tab = open_tab("/")
  before = supplies(tab)
  draw(tab, "180,590 180,502")
  expect tab.is_visible("Too sharp! Bend and join at a gentle slant.")
  expect supplies(tab) == before and line_count(tab) == 3 and tab.count(css(".refused")) == 1
  wait(5s)
  expect tab.count(css(".complaint, .refused")) == 0
}

test "a stroke shows as track before it's let go" {
  tab = open_tab("/")
  trace_pegs(tab, branch)
  expect line_count(tab) == 4 and supplies(tab)[0] == "0"
}

test "a stroke that has run into a crag can be backed out of it" {
  tab = open_tab("/")
  trace_pegs(tab, "400,90 100,90")
  expect tab.is_visible("Something's in the way here.")
  for x in [120.0, 150.0, 180.0, 200.0] { tab.point_at(map, x, 90.0) }
  tab.pointer_up()
  expect track_laid(tab) == "200 m" and tab.count(css(".complaint")) == 0
}

test "a second finger doesn't disturb the first" {
  tab = open_tab("/")
  tab.finger_down(map, 500.0, 60.0)
  tab.finger_down(map, 600.0, 400.0, finger: 2)
  tab.finger_move(map, 600.0, 300.0, finger: 2)
  tab.finger_up(finger: 2)
  tab.finger_move(map, 800.0, 60.0)
  tab.finger_up()
  expect track_laid(tab) == "300 m" and line_count(tab) == 4
}

test "a touch that's interrupted lays nothing" {
  tab = open_tab("/")
  tab.finger_down(map, 500.0, 60.0)
  tab.finger_move(map, 800.0, 60.0)
  tab.cancel_touch()
  expect line_count(tab) == 3
}

test "a stroke that's backed all the way up isn't a click on the switch beside it" {
  tab = open_tab("/")
  trace_pegs(tab, "300,530 300,590")
  for y in [570.0, 550.0, 532.0] { tab.point_at(map, 300.0, y) }
  tab.pointer_up()
  expect line_count(tab) == 3 and tab.is_disabled("Undo")
}

test "a flick out and back lays nothing, and leaves an undone line to be redone" {
  tab = open_tab("/")
  draw(tab, "500,60 800,60")
  tab.click("Undo")
  tab.point_at(map, 600.0, 100.0)
  tab.pointer_down()
  for (x, y) in [(each(670.0, 680.0), 100.0), (602.0, 102.0)] { tab.point_at(map, x, y) }
  tab.pointer_up()
  expect line_count(tab) == 3 and not tab.is_disabled("Redo")
}

test "a stroke may start on the caboose and end on the shed's roof" {
  tab = open_tab("/")
  open_map(tab, 7)
  draw(tab, "68,292 300,300 700,300 " + each("905,300", "905,278", "925,290"))
  expect take_trip(tab) == ["Millbrook", "Gull Point"] and tab.is_visible("In the shed too soon")
}

test "a stroke may start on a buffer's red bar, or just beyond it" {
  tab = open_tab("/")
  open_map(tab, 7)
  draw(tab, each("115,306", "122,296") + " 300,300")
  expect take_trip(tab) == ["Millbrook"]
}

const on_top: List<Text> = ["That runs on top of other track."]

test "a drag along the yard's stub lays nothing and says why, and the hint can still be traced" {
  tab = open_tab("/")
  trace_pegs(tab, "60,500 120,500")

  // It may yet turn off the track, so there's nothing to complain of until it's let go.
  expect tab.count(css(".complaint")) == 0 and supplies(tab) == ["1", "1", "0 m"]
  tab.pointer_up()
  expect tab.texts(css(".complaint")) == on_top
  expect supplies(tab) == ["1", "1", "0 m"] and tab.is_disabled("Undo")
  draw(tab, branch)
  expect line_count(tab) == 4 and supplies(tab)[0] == "0"
}

test "drawing over a line spends nothing and is no step, until the stroke turns off it" {
  set_time_limit(120s)
  tab = open_tab("/")
  new_map(tab)
  draw(tab, straight_line)
  for pegs in [straight_line, "200,300 500,300", "500,300 200,300", "300,300 360,300"] {
    draw(tab, pegs)
    expect supplies(tab) == ["2", "1", "720 m"] and tab.texts(css(".complaint")) == on_top
  }

  tab.click("Undo")
  expect track_laid(tab) == "0 m"
  tab.click("Redo")
  draw(tab, "300,300 500,300 560,270 600,220")
  expect line_count(tab) == 4 and supplies(tab)[0] == "1"
}

test "a stroke along a line and on past its end extends it" {
  tab = open_tab("/")
  new_map(tab)
  for pegs in ["120,300 300,300", "60,300 480,300"] { draw(tab, pegs) }
  expect supplies(tab) == ["2", "1", "360 m"]
}

// This was shared before a hint could be traced. Its tour is the straight line, and a spur that was
// drawn from 400,300 to 450,240.
const old_link = "/#h_EkbC3fMOFULXrYx2HNoQKLrfiyGfAPGbgLSFVudGl0bGVk6gNWSwEAdgIAAKYNAQAZMwOCq3pr7wIBogL0YQGdGrgmt1h4eAB4AHgAeAB4AHgAeAB4AHgAeAB4AHgAeAB4AHgAeAB4AHgAeAB4AHgAeAB4AHgAeAB4AHgAeAB4AHgAeAB4AHgAeAB4AHgAeAB4AHgAeAB4AHgAeAB4AHgAeAB4AHgAeAB4AHgAeAB4AHgAeAB4AHgAeAB4AHgAG7iabgLsDnThX8g5oCGWG5MkljigYcAAvYCZTfQ"

test "the spur of a friend's hint can be traced from either end, though the hint isn't showing" {
  set_time_limit(120s)
  spur = positions(
    "408,300 419.6,296.9 429.1,291.3 434.8,281.7 438.1,271.1 440.8,260.2 444.4,249.6 450,240"
  )
  tab = open_tab(old_link)
  expect tab.is_visible("Make a tour with no more than 819 m of track.")
  for path in [spur, spur.reversed()] {
    draw(tab, straight_line)
    drag(tab, path)
    expect tab.texts(css(".complaint")).is_empty() and track_laid(tab) == "799 m"
    click_at(tab, 408.0, 300.0)
    _ = take_trip(tab)
    expect verdict(tab).last() == "Stamps: Grand tour, Thrifty, Special delivery."
    tab.click("Clear")
  }
}

test "each line that a finished map's hint shows can be traced" {
  set_time_limit(120s)
  tab = open_tab("/")
  new_map(tab)
  for pegs in [straight_line, "430,300 478,361"] { draw(tab, pegs) }
  _ = take_trip(tab)
  tab.click("Finish")
  tab.click("Hint")
  for n in [1, 2] {
    drag(tab, positions(tab.attribute(css(".hint:nth-of-type({n})"), "points") else ""))
    expect line_count(tab) == 2 + n
  }

  _ = take_trip(tab)
  tab.click("Back to the yard")
  expect earned_stamps(tab) == all_stamps
}

// How far down the map the middle of the newest line is.
fn middle_of_last_line(tab: BrowserTab) -> F64 {
  joints = positions(tab.attribute(css(".railway .steel polyline:last-child"), "points") else "")
  joints[joints.size / 2].y
}

test "a stroke beside a hint lays the hint's own line only on a finished map, and within 8 m" {
  set_time_limit(120s)
  tab = open_tab("/")
  new_map(tab)
  draw(tab, "120,306 840,306")
  expect middle_of_last_line(tab) == 306.0
  tab.click("Clear")
  finish_straight(tab)
  draw(tab, "120,306 840,306")
  expect middle_of_last_line(tab) == 300.0 and track_laid(tab) == "720 m"
  tab.click("Undo")
  draw(tab, "120,312 840,312")
  expect middle_of_last_line(tab) == 312.0
  open_map(tab, 6)
  draw(tab, "130,305 855,305")
  expect middle_of_last_line(tab) == 305.0
}

test "a square join is refused on a new map too" {
  tab = open_tab("/")
  new_map(tab)
  for pegs in [straight_line, "400,300 400,180"] { draw(tab, pegs) }
  expect tab.is_visible("Too sharp! Bend and join at a gentle slant.")
  expect track_laid(tab) == "720 m"
}
