import test_tabs { BrowserTab, css, open_tab }
import ../helpers {
  add_round, add_village, click_at, drag, draw, map, move_piece, new_map, open_map, open_own_map,
  open_saved, remove_piece, retitle, shown_map, supplies, take_trip, track_laid,
}
import ../rules/charts { charted, round, straight_line }
import ../rules/design { Amendment }
import ../rules/level { Plan }
import ../rules/vector { Vector, positions }

with test_tabs

fn open_draft() -> BrowserTab {
  tab = open_tab("/")
  new_map(tab)
  tab
}

// All that's on the draft.
fn listed(tab: BrowserTab) -> List<Text> {
  List.filled_by(tab.count(css("[aria-label=Piece] option")) - 1, i => {
    tab.name_of(css("[aria-label=Piece] option:nth-child({i + 2})"))
  })
}

fn why_refused(tab: BrowserTab) -> Text { tab.texts(css(".objection")).join("") }

fn held_label(tab: BrowserTab) -> List<Text> { tab.texts(css(".held text")) }

fn is_dashed(tab: BrowserTab) -> Bool {
  tab.count(css(".unlaid")) == 1 and track_laid(tab) == "0 m"
}

const bare: List<Text> = ["Yard at 60,300", "Shed at 900,300", "Millbrook at 480,300"]

test "an edit dashes a line that no longer fits, and shares Undo with the track, but not Clear" {
  set_time_limit(120s)
  tab = open_draft()
  draw(tab, straight_line)
  add_round(tab, "lake", 50, 300, 300)
  expect supplies(tab) == ["2", "0", "720 m"]
  add_round(tab, "lake", 50, 660, 300)
  expect is_dashed(tab)
  tab.type("Bridges", "2")
  expect supplies(tab) == ["2", "0", "720 m"]
  tab.click("Undo")
  expect is_dashed(tab) and tab.value("Bridges") == "1"
  tab.click("Redo")
  expect track_laid(tab) == "720 m"
  tab.click("Clear")
  tab.reload()
  lakes: List<Text> = ["Lake at 300,300, radius 50", "Lake at 660,300, radius 50"]
  expect listed(tab) == bare + lakes and supplies(tab) == ["2", "2", "0 m"]
  tab.click("Undo")
  expect listed(tab) == bare + lakes and track_laid(tab) == "720 m"
}

test "lakes that overlap take one bridge, unless they're too wide, and an island splits it" {
  set_time_limit(120s)
  tab = open_draft()
  for x in [280, 320] { add_round(tab, "lake", 50, x, 300) }
  tab.click("Draw track")
  draw(tab, straight_line)
  expect track_laid(tab) == "720 m" and tab.count(css(".bridge")) == 1
  move_piece(tab, "Lake at 320,300, radius 50", 370, 300)
  tab.type("Bridges", "2")
  expect is_dashed(tab)
  add_round(tab, "island", 30, 320, 300)
  expect track_laid(tab) == "720 m" and tab.count(css(".bridge")) == 2
}

test "an edit that breaks a limit is refused with its reason, and changes nothing" {
  set_time_limit(120s)
  tab = open_draft()
  before = tab.stored(:local, "caboose.shelf")
  in_water = "A village, the yard or the shed would be in water."
  remove_piece(tab, "Millbrook at 480,300")
  expect why_refused(tab) == "A map needs at least one village."
  add_village(tab, "Pippin", 630, 300)
  expect why_refused(tab) == "Villages, the yard and the shed stay 160 m apart."
  add_round(tab, "lake", 50, 480, 220)
  expect why_refused(tab) == in_water
  add_round(tab, "crag", 30, 130, 300)
  expect why_refused(tab) == "A crag can't touch a village, the yard or the shed."
  add_round(tab, "crag", 20, 130, 100)
  expect why_refused(tab) == "A radius is from 30 to 300 m."
  add_round(tab, "lake", 50, 99_999_999_999, -40)
  expect why_refused(tab) == "That has to stay on the map."
  retitle(tab, "a".repeat(31))
  expect why_refused(tab) == "A title has 1 to 30 characters." and tab.value("Title") == "Untitled"
  expect tab.stored(:local, "caboose.shelf") == before and tab.is_disabled("Undo")

  add_village(tab, "Pippin", 640, 300)
  add_round(tab, "lake", 50, 480, 200)
  add_round(tab, "island", 60, 480, 300)
  move_piece(tab, "Lake at 480,200, radius 50", 480, 220)
  expect why_refused(tab) == ""
  remove_piece(tab, "Island at 480,300, radius 60")
  expect why_refused(tab) == in_water
  expect listed(tab)[3..]
    == ["Pippin at 640,300", "Lake at 480,220, radius 50", "Island at 480,300, radius 60"]
}

test "the pointer places, moves and resizes a piece, which snaps and shows its place, a step each" {
  set_time_limit(120s)
  tab = open_draft()
  tab.click("Add lake")
  click_at(tab, 303.0, 116.0)
  expect held_label(tab) == ["Lake at 300,120, radius 50"]
  drag(tab, positions("280,110 224,132"))
  drag(tab, positions("290,140 322,140"))
  drag(tab, positions("60,300 90,500"))
  tab.click("Face north")
  expect listed(tab) == [Text("Yard at 90,500")] + bare[1..] + ["Lake at 240,140, radius 80"]
  expect tab.attribute(css(".railway .ballast polyline:first-child"), "points")
      ?.ends_with("90.0,440.0")
    == true

  // Neither a click nor a refused drag is a step.
  click_at(tab, 482.0, 302.0)
  drag(tab, positions("480,300 800,300"))
  expect held_label(tab) == ["Millbrook at 480,300"] and tab.has_text(css(".complaint"), "160 m")
  for _ in 0..5 { tab.click("Undo") }
  expect listed(tab) == bare and tab.is_disabled("Undo")
}

test "the keys add, move, resize and remove a piece, and Escape drops one" {
  tab = open_draft()
  tab.press_in("Add crag", "enter")
  for key in ["left", "up", "up", "=", "=", "-"] { tab.press(key) }
  expect held_label(tab) == ["Crag at 470,450, radius 60"] and listed(tab) == bare
  for key in ["enter", "space", "down", "enter", "space", "up", "escape", "enter"] {
    tab.press(key)
  }

  expect listed(tab) == [Text("Yard at 60,310")] + bare[1..] + ["Crag at 470,450, radius 60"]
  for key in ["space", "space", "space", "space", "delete"] { tab.press(key) }
  expect listed(tab).size == 3 and held_label(tab).is_empty()
}

test "the eraser's key drops a new piece, and ends the editing" {
  set_time_limit(120s)
  tab = open_draft()
  draw(tab, straight_line)
  tab.click("Add lake")
  tab.press("e")
  expect held_label(tab).is_empty() and tab.attribute("Draw track", "aria-pressed") == "true"
  click_at(tab, 300.0, 300.0)
  expect track_laid(tab) == "0 m" and listed(tab) == bare
}

test "each new village takes the next name that's free, and a seventh is refused" {
  set_time_limit(120s)
  tab = open_draft()
  for x in [100.0, 280.0, 460.0, 640.0, 820.0] {
    tab.click("Add village")
    click_at(tab, x, 80.0)
  }

  tab.click("Add village")
  click_at(tab, 480.0, 500.0)
  expect why_refused(tab) == "A map has at most six villages."
  expect listed(tab)[3..] == [
    "Gull Point at 100,80",
    "St Agnes at 280,80",
    "High Keep at 460,80",
    "Pippin at 640,80",
    "Merry End at 820,80",
  ]
}

test "Space reaches a piece that was added between two that are alike" {
  tab = open_draft()
  for terrain in ["lake", "island", "lake"] { add_round(tab, terrain, 50, 300, 100) }
  tab.press_in(map, "space")
  expect held_label(tab) == ["Island at 300,100, radius 50"]
}

test "a finger can place a piece and move it, on a phone" {
  set_time_limit(120s)
  tab = open_draft()
  tab.resize(390, 800)
  tab.click("Add village")
  for (from, to) in [(300.0, 300.0), (310.0, 510.0)] {
    tab.finger_down(map, from, 100.0)
    tab.finger_move(map, to, 100.0)
    tab.finger_up()
  }

  expect listed(tab) == bare + ["Gull Point at 500,100"]
}

fn open_phone_draft() -> BrowserTab {
  tab = open_draft()
  tab.resize(390, 800)
  tab
}

// A swipe from a place to itself is a tap.
fn swipe(tab: BrowserTab, from: Vector, to: Vector) {
  tab.finger_down(map, from.x, from.y)
  if to != from { tab.finger_move(map, to.x, to.y) }
  tab.finger_up()
}

test "by touch, a title that's typed before a line is drawn is the earlier step" {
  set_time_limit(120s)
  tab = open_phone_draft()
  tab.type("Title", "Phone")
  swipe(tab, Vector(120, 300), Vector(840, 300))
  expect track_laid(tab) == "720 m"
  tab.tap("Undo")
  expect track_laid(tab) == "0 m" and shown_map(tab) == "Phone"
}

test "by touch, a new lake has the radius that was typed" {
  set_time_limit(120s)
  tab = open_phone_draft()
  tab.tap("Add lake")
  tab.type("Radius", "100")
  swipe(tab, Vector(700, 120), Vector(700, 120))
  tab.tap("Draw track")
  expect listed(tab) == bare + ["Lake at 700,120, radius 100"]
}

test "by touch, a radius that's typed for one lake doesn't go to another" {
  set_time_limit(120s)
  tab = open_phone_draft()
  for x in [300, 700] { add_round(tab, "lake", 50, x, 120) }
  swipe(tab, Vector(300, 120), Vector(300, 120))
  tab.type("Radius", "90")
  swipe(tab, Vector(700, 120), Vector(700, 120))
  tab.tap("Apply")
  expect listed(tab) == bare + ["Lake at 300,120, radius 50", "Lake at 700,120, radius 50"]
}

// What's in hand while a field is typed in: the pen, a new lake, or the first of two old ones.
table Typing | field: Str | text: Str {
  pen_title  | "Title"    | "Phone"
  new_title  | "Title"    | "Phone"
  new_radius | "Radius"   | "100"
  old_title  | "Title"    | "Phone"
  old_across | "Across"   | "200"
  old_down   | "Down"     | "480"
  old_radius | "Radius"   | "90"
}

// All that the draft shows after the typing and a gesture on the map, and then after an Undo.
fn shown_after(typing: Typing, to: Vector, is_touch: Bool) -> List<Text> {
  lakes = [300, 700].map(x => Amendment.add(round(:lake, 50, x, 120)))
  browser = if is_touch { "phone" } else { "desk" }
  tab = open_saved(:draft(charted(lakes)), Plan {}, browser: browser)
  match typing {
    :pen_title => {}
    :new_title | :new_radius => tab.click("Add lake")
    else => tab.type("Piece", "Lake at 300,120, radius 50")
  }

  tab.type(typing.field, typing.text)
  from = Vector(700, 120)
  if is_touch { swipe(tab, from, to) } else { drag(tab, [from, to]) }
  if tab.is_visible("Apply") { tab.click("Apply") }
  shown = [tab.screen(), tab.value("Title")] + listed(tab)
  if tab.is_enabled("Undo") { tab.click("Undo") }
  shown + [tab.screen()] + listed(tab)
}

test "a finger does just what the mouse does, whichever field was being typed in" {
  set_time_limit(120s)
  (typing, to) = (each(Typing.all), each(Vector(700, 120), Vector(840, 100)))
  expect shown_after(typing, to, true) == shown_after(typing, to, false)
}

test "a release ends the editing, so that track can be drawn after the trip" {
  set_time_limit(120s)
  tab = open_draft()
  tab.click("Edit the map")
  _ = take_trip(tab)
  for pegs in ["300,30 400,30", "300,90 400,90"] { draw(tab, pegs) }
  expect track_laid(tab) == "200 m"
}

test "an edit ends the Undo of a Clear across a reload, as any change does" {
  set_time_limit(120s)
  tab = open_draft()
  draw(tab, straight_line)
  tab.click("Clear")
  retitle(tab, " Pond ")
  tab.reload()
  expect shown_map(tab) == "Pond" and tab.is_disabled("Undo")
}

test "another tab's edit calls the caboose back or drops the piece in hand, and ends that map's Undo" {
  is_rolling = each(false, true)
  first = open_draft()
  retitle(first, "Pond")
  first.click(if is_rolling { "Release the caboose" } else { "Add lake" })
  second = open_tab("/")
  second.type("Forks", "4")
  expect supplies(first)[0] == "4" and first.is_disabled("Undo") and second.is_enabled("Undo")
  expect first.is_visible("Release the caboose") and held_label(first).is_empty()
}

test "a draft keeps its Undo through a look at another map, which can't be edited" {
  tab = open_draft()
  add_round(tab, "lake", 50, 300, 100)
  open_map(tab, 7)
  expect tab.count(css(".bench, .piece")) == 0 and tab.is_disabled("Undo")
  open_own_map(tab, 1)
  tab.click("Undo")
  expect listed(tab) == bare
}

test "random clicks and keys on a draft break nothing" {
  set_time_limit(120s)
  tab = open_draft()
  tab.click("Add lake")
  tab.run_random_steps(80)
}
