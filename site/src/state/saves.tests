import json
import test_tabs { BrowserTab, css, open_tab, wait }
import ../helpers {
  branch, click_at, draw, earned_stamps, line_count, map, new_map, open_map, shown_map, supplies,
  take_trip, toasts_in, track_laid,
}

with test_tabs

test "the open map, the track, the switches and the stamps all outlast a reload" {
  tab = open_tab("/")
  draw(tab, branch)
  _ = take_trip(tab)
  click_at(tab, 395.0, 466.0)
  open_map(tab, 3)
  tab.reload()
  expect shown_map(tab) == "The Far Shore"
  open_map(tab, 1)
  expect earned_stamps(tab) == ["Grand tour"]
  expect take_trip(tab) == ["Pippin", "Merry End"]
}

test "another tab's change calls the caboose back, and can be undone from here only if it's Clear" {
  tool = each("Clear", "Erase")
  first = open_tab("/")
  draw(first, branch)
  first.click("Release the caboose")
  second = open_tab("/")
  second.click(tool)
  if tool == "Erase" { click_at(second, 590.0, 290.0) }
  expect line_count(first) == 3 and first.is_visible("Release the caboose")
  expect first.is_disabled("Undo") == (tool != "Clear")
}

test "track that was cleared can be brought back, though another tab has drawn on another map" {
  first = open_tab("/")
  draw(first, "500,60 800,60")
  first.click("Clear")
  second = open_tab("/")
  open_map(second, 7)
  draw(second, "300,30 400,30")
  expect not first.is_disabled("Undo")
  first.click("Undo")
  expect track_laid(first) == "300 m" and track_laid(second) == "100 m"
}

test "another tab's stamp leaves a trip alone, on a map that was saved earlier or just opened" {
  tab = open_tab("/")
  tab.store(:local, "caboose.album", album_after(:other_plan))
  if each(true, false) {
    tab.reload()
  } else {
    for number in [2, 1] { open_map(tab, number) }
  }

  tab.click("Release the caboose")
  tab.store(:local, "caboose.album", album_after(:other_stamp))
  expect tab.is_visible("Back to the yard")
}

type Save = own_stamp | other_stamp | other_plan | own_plan
type Activity = undo | stroke | trip

fn album_after(outside: Save?) -> Text {
  plan = `"plan":{"lines":[[{"x":5000,"y":600},{"x":5120,"y":600}]]}`
  (own, other) = match outside {
    none => (plan, "")
    some(:own_stamp) => (plan + `,"stamps":["tour"]`, "")
    some(:other_stamp) => (plan, `"stamps":["tour"]`)
    some(:other_plan) => (plan, plan)
    some(:own_plan) => ("", "")
  }

  `{"leaves":{"Once Around":{` + own + `},"Open Country":{` + other + "}}}"
}

test "a save from elsewhere drops this tab's work just when it changes the open map's plan" {
  (outside, activity) = (each(Save.all), each(Activity.all))
  tab = open_tab("/")
  tab.store(:local, "caboose.album", album_after(none))
  tab.click("Clear")
  tab.click("Undo")
  if activity == :trip { tab.click("Release the caboose") }
  if activity == :stroke {
    for key in ["enter", "right", "right", "right"] { tab.press_in(map, key) }
  }

  tab.store(:local, "caboose.album", album_after(outside))
  is_kept = match activity {
    :undo => not tab.is_disabled("Redo")
    :stroke => tab.count(css(".nib.down")) == 1
    :trip => tab.is_visible("Back to the yard")
  }

  expect is_kept == (outside != :own_plan)
}

test "a save that's damaged or breaks the rules leaves a map that can be played" {
  tab = open_tab("/")
  corner = `[{"x":5000,"y":500},{"x":5120,"y":500},{"x":5120,"y":620}]`
  lines = each("oops", "[]", `[{"x":5000,"y":500}]`, corner)
  tab.store(
    :local,
    "caboose.album",
    `{"leaves":{"Once Around":{"plan":{"lines":[` + lines + `]}}}}`,
  )
  tab.reload()
  expect line_count(tab) == 3 and take_trip(tab) == ["Millbrook", "St Agnes"]
}

test "a saved rail that leaps across Archipelago isn't laid, and can't be ridden" {
  tab = open_tab("/")
  leap = `[{"x":1300,"y":3000},{"x":8550,"y":3000}]`
  tab.store(:local, "caboose.album", `{"leaves":{"Archipelago":{"plan":{"lines":[` + leap + `]}}}}`)
  open_map(tab, 6)
  expect line_count(tab) == 2 and supplies(tab) == ["4", "7", "0 m"]
  expect take_trip(tab).is_empty() and tab.is_visible("∞ An endless loop")
}

// An older version of the page let this line graze the crag at 90,90.
const grazing = `[{"x":800,"y":1359},{"x":1000,"y":1359}]`

fn open_with_grazing_line() -> BrowserTab {
  tab = open_tab("/")
  tab.store(
    :local,
    "caboose.album",
    `{"leaves":{"Once Around":{"plan":{"lines":[` + grazing + `]}}}}`,
  )
  tab
}

test "a saved line that breaks a rule is still saved after the next one is drawn" {
  tab = open_with_grazing_line()
  draw(tab, "500,60 800,60")
  expect track_laid(tab) == "300 m"
  expect (tab.stored(:local, "caboose.album") else "").contains(grazing)
}

test "a saved line that breaks a rule is shown and explained, and can be erased" {
  tab = open_with_grazing_line()
  expect tab.attribute(css(".unlaid"), "points") == "80.0,135.9 100.0,135.9"
  expect tab.has_text(css(".caution"), "breaks a rule") and line_count(tab) == 3
  tab.click("Erase")
  click_at(tab, 90.0, 140.0)
  expect tab.count(css(".unlaid, .caution")) == 0 and tab.is_disabled("Clear")
}

const sound = `{"leaves":{"Once Around":{"plan":{"lines":[[{"x":5000,"y":600},{"x":5120,"y":600}]]},"stamps":["tour"]},"Open Country":{"plan":{"lines":[[{"x":4500,"y":3600},{"x":5000,"y":3600}]]},"stamps":["tour"]}}}`
const damaged = sound.replace("4500", `"oops"`)

const open_country_notice = "Your save is damaged. Something was lost from Open Country."

fn open_with(text: Str) -> BrowserTab {
  tab = open_tab("/")
  tab.store(:local, "caboose.album", text, is_heard: false)
  tab.reload()
  tab
}

// Opens a map, and gives the length of its track and then its stamps.
fn holdings(tab: BrowserTab, number: Int) -> List<Text> {
  open_map(tab, number)
  [track_laid(tab)] + earned_stamps(tab)
}

test "one bad number costs just its map's track, and is reported until the page saves afresh" {
  tab = open_with(damaged)
  expect holdings(tab, 1) == ["12 m", "Grand tour"] and holdings(tab, 7) == ["0 m", "Grand tour"]
  draw(tab, "300,30 400,30")
  expect toasts_in(tab, kind: "warning") == [open_country_notice]
  tab.reload()
  expect holdings(tab, 1) == ["12 m", "Grand tour"] and holdings(tab, 7) == ["100 m", "Grand tour"]
  expect toasts_in(tab).is_empty() and tab.stored(:local, "caboose.album.unread") == damaged
}

test "a sound save gets no notice, and an unknown stamp is dropped alone" {
  tab = open_with(sound)
  expect holdings(tab, 7) == ["50 m", "Grand tour"] and toasts_in(tab).is_empty()
  tab.store(:local, "caboose.album", sound.replace(`["tour"]}}}`, `["gold","tour"]}}}`))
  if each(true, false) { tab.reload() }
  expect holdings(tab, 7) == ["50 m", "Grand tour"] and toasts_in(tab) == [open_country_notice]
}

test "a save that's cut short leaves the seven empty, and says so" {
  tab = open_with(sound)
  tab.store(:local, "caboose.album", damaged.first_bytes(100))
  if each(true, false) { tab.reload() }
  for number in 1..=7 { expect holdings(tab, number) == ["0 m"] }
  expect toasts_in(tab)
    == ["Your save is damaged, and nothing could be read. The seven maps start empty."]
}

// Each part of a map's leaf, and what the map has left once that part is damaged.
table Part | path: Str                  | left: Str {
  leaf     | "Open Country"             | "0 m"
  plan     | "Open Country/plan"        | "0 m, Grand tour, Thrifty"
  lines    | "Open Country/plan/lines"  | "0 m, Grand tour, Thrifty"
  forks    | "Open Country/plan/thrown" | "0 m, Grand tour, Thrifty"
  stamps   | "Open Country/stamps"      | "50 m"
  stamp    | "Open Country/stamps/0"    | "50 m, Thrifty"
  cleared  | "Open Country/cleared"     | "50 m, Grand tour, Thrifty"
}

test "damage to any part of a map costs just that part, whenever it arrives, and is reported" {
  (part, is_open) = (each(Part.all), each(false, true))
  stamped = sound.replace(`["tour"]}}}`, `["tour","thrift"]}}}`)
  var tree = json.parse(stamped).tree()
  expect tree.put_at("leaves/{part.path}".split('/').list(), :text("oops"))
  tab = open_with(if is_open { stamped } else { tree.json() })
  if is_open { tab.store(:local, "caboose.album", tree.json()) }
  expect toasts_in(tab) == [open_country_notice]

  // These two save afresh.
  for tool in ["Clear", "Undo"] { tab.click(tool) }
  tab.reload()
  expect holdings(tab, 1) == ["12 m", "Grand tour"] and holdings(tab, 7).join(", ") == part.left
  expect toasts_in(tab).is_empty() and tab.stored(:local, "caboose.album.unread") == tree.json()
}

test "a notice stays until it's dismissed, and comes back only with new damage" {
  tab = open_tab("/")
  expect toasts_in(tab).is_empty()
  for _ in 0..2 {
    tab.store(:local, "caboose.album", damaged)
    wait(10m)
    expect toasts_in(tab) == [open_country_notice]
    tab.click("Dismiss")
    tab.click("Clear")
    wait(1s)
    expect toasts_in(tab).is_empty()
  }
}

test "each open tab is told once of every map that lost something, whichever then saves" {
  tabs = [open_tab("/"), open_tab("/")]
  tabs[0].store(:local, "caboose.album", damaged.replace("tour", "gold"))
  tabs[1].click("Clear")
  for tab in tabs {
    expect toasts_in(tab)
      == ["Your save is damaged. Something was lost from Once Around, Open Country."]
  }
}

test "damage is reported and kept aside though it's found only by a save, or the first save fails" {
  is_full = each(false, true)
  tab = open_with(sound)
  tab.store(:local, "caboose.album", damaged, is_heard: false)
  tab.set_storage_full(is_full)
  tab.click("Clear")
  tab.set_storage_full(false)
  tab.click("Undo")
  expect toasts_in(tab, kind: "warning") == [open_country_notice]
  expect tab.stored(:local, "caboose.album.unread") == damaged
  expect holdings(tab, 1) == ["12 m", "Grand tour"] and holdings(tab, 7) == ["0 m", "Grand tour"]
}

test "cleared track that can't be read costs only that Undo" {
  tab = open_with(sound)
  for number in [1, 7] {
    open_map(tab, number)
    tab.click("Clear")
  }

  text = tab.stored(:local, "caboose.album") else panic("Clear saves")
  tab.store(:local, "caboose.album", text.replace("4500", `"oops"`))
  if each(true, false) { tab.reload() }
  expect toasts_in(tab) == [open_country_notice]
  expect holdings(tab, 7) == ["0 m", "Grand tour"] and tab.is_disabled("Undo")
  open_map(tab, 1)
  tab.click("Undo")
  expect holdings(tab, 1) == ["12 m", "Grand tour"]
}

test "each damaged save has its own notice, and is kept aside only when it's saved afresh" {
  set_time_limit(120s)
  tab = open_tab("/")
  tab.store(:local, "caboose.album", "\{", is_heard: false)
  tab.store(:local, "caboose.shelf", "[", is_heard: false)
  tab.reload()
  about_my_maps = "Your save of My maps is damaged, and nothing could be read. It starts empty."
  expect toasts_in(tab) == [
    about_my_maps,
    "Your save is damaged, and nothing could be read. The seven maps start empty.",
  ]
  draw(tab, "500,60 800,60")
  tab.reload()
  expect track_laid(tab) == "300 m" and toasts_in(tab) == [about_my_maps]
  expect tab.stored(:local, "caboose.album.unread") == "\{"
  expect tab.stored(:local, "caboose.shelf.unread") is none
  new_map(tab)
  tab.reload()
  expect toasts_in(tab).is_empty() and tab.stored(:local, "caboose.shelf.unread") == "["
}

test "a notice covers neither the map nor its controls, on a desk or a phone" {
  tab = open_with(damaged)
  if each(false, true) { tab.resize(390, 800) }
  covered = tab.bounding_box(css("[data-kind=warning]"))
  for target in [map, css(".tools"), "Release the caboose"] {
    expect not tab.bounding_box(target).overlaps(covered)
  }
}
