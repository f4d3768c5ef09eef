import test_tabs { BrowserTab, css, open_tab }
import ../helpers {
  branch, click_at, draw, earned_stamps, line_count, map, open_map, shown_map, supplies, take_trip,
  track_laid,
}

with test_tabs

test "the open map, the track, the switches and the stamps all outlast a reload" {
  tab = open_tab("/")
  draw(tab, branch)
  _ = take_trip(tab)
  click_at(tab, 395.0, 466.0)
  open_map(tab, 3)
  tab.reload()
  expect shown_map(tab) == "The Far Shore"
  open_map(tab, 1)
  expect earned_stamps(tab) == ["Grand tour"]
  expect take_trip(tab) == ["Pippin", "Merry End"]
}

test "another tab's change calls the caboose back, and can be undone from here only if it's Clear" {
  tool = each("Clear", "Erase")
  first = open_tab("/")
  draw(first, branch)
  first.click("Release the caboose")
  second = open_tab("/")
  second.click(tool)
  if tool == "Erase" { click_at(second, 590.0, 290.0) }
  expect line_count(first) == 3 and first.is_visible("Release the caboose")
  expect first.is_disabled("Undo") == (tool != "Clear")
}

test "track that was cleared can be brought back, though another tab has drawn on another map" {
  first = open_tab("/")
  draw(first, "500,60 800,60")
  first.click("Clear")
  second = open_tab("/")
  open_map(second, 7)
  draw(second, "300,30 400,30")
  expect not first.is_disabled("Undo")
  first.click("Undo")
  expect track_laid(first) == "300 m" and track_laid(second) == "100 m"
}

test "another tab's stamp leaves a trip alone, on a map that was saved earlier or just opened" {
  tab = open_tab("/")
  tab.store(:local, "caboose.album", album_after(:other_plan))
  if each(true, false) {
    tab.reload()
  } else {
    for number in [2, 1] { open_map(tab, number) }
  }

  tab.click("Release the caboose")
  tab.store(:local, "caboose.album", album_after(:other_stamp))
  expect tab.is_visible("Back to the yard")
}

type Save = own_stamp | other_stamp | other_plan | own_plan
type Activity = undo | stroke | trip

fn album_after(outside: Save?) -> Text {
  plan = `"plan":{"lines":[[{"x":5000,"y":600},{"x":5120,"y":600}]]}`
  (own, other) = match outside {
    none => (plan, "")
    some(:own_stamp) => (plan + `,"stamps":["tour"]`, "")
    some(:other_stamp) => (plan, `"stamps":["tour"]`)
    some(:other_plan) => (plan, plan)
    some(:own_plan) => ("", "")
  }

  `{"leaves":{"Once Around":{` + own + `},"Open Country":{` + other + "}}}"
}

test "a save from elsewhere drops this tab's work just when it changes the open map's plan" {
  (outside, activity) = (each(Save.all), each(Activity.all))
  tab = open_tab("/")
  tab.store(:local, "caboose.album", album_after(none))
  tab.click("Clear")
  tab.click("Undo")
  if activity == :trip { tab.click("Release the caboose") }
  if activity == :stroke {
    for key in ["enter", "right", "right", "right"] { tab.press_in(map, key) }
  }

  tab.store(:local, "caboose.album", album_after(outside))
  is_kept = match activity {
    :undo => not tab.is_disabled("Redo")
    :stroke => tab.count(css(".nib.down")) == 1
    :trip => tab.is_visible("Back to the yard")
  }

  expect is_kept == (outside != :own_plan)
}

test "a saved rail that leaps across Archipelago isn't laid, and can't be ridden" {
  tab = open_tab("/")
  leap = `[{"x":1300,"y":3000},{"x":8550,"y":3000}]`
  tab.store(:local, "caboose.album", `{"leaves":{"Archipelago":{"plan":{"lines":[` + leap + `]}}}}`)
  open_map(tab, 6)
  expect line_count(tab) == 2 and supplies(tab) == ["4", "7", "0 m"]
  expect take_trip(tab).is_empty() and tab.is_visible("∞ An endless loop")
}

// An older version of the page let this line graze the crag at 90,90.
const grazing = `[{"x":800,"y":1359},{"x":1000,"y":1359}]`

fn open_with_grazing_line() -> BrowserTab {
  tab = open_tab("/")
  tab.store(
    :local,
    "caboose.album",
    `{"leaves":{"Once Around":{"plan":{"lines":[` + grazing + `]}}}}`,
  )
  tab
}

test "a saved line that breaks a rule is still saved after the next one is drawn" {
  tab = open_with_grazing_line()
  draw(tab, "500,60 800,60")
  expect track_laid(tab) == "300 m"
  expect (tab.stored(:local, "caboose.album") else "").contains(grazing)
}

test "a saved line that breaks a rule is shown and explained, and can be erased" {
  tab = open_with_grazing_line()
  expect tab.attribute(css(".unlaid"), "points") == "80.0,135.9 100.0,135.9"
  expect tab.has_text(css(".caution"), "breaks a rule") and line_count(tab) == 3
  tab.click("Erase")
  click_at(tab, 90.0, 140.0)
  expect tab.count(css(".unlaid, .caution")) == 0 and tab.is_disabled("Clear")
}
