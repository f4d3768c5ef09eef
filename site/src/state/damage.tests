import json
import test_tabs { BrowserTab, css, open_tab, wait }
import ../helpers {
  draw, earned_stamps, finish_straight, line_count, map, my_maps, new_map, open_map, take_trip,
  toasts_in, track_laid,
}
import ../rules/charts { straight_line }

with test_tabs

const sound = `{"leaves":{"Once Around":{"plan":{"lines":[[{"x":5000,"y":600},{"x":5120,"y":600}]]},"stamps":["tour"]},"Open Country":{"plan":{"lines":[[{"x":4500,"y":3600},{"x":5000,"y":3600}]]},"stamps":["tour"]}}}`
const damaged = sound.replace("4500", `"oops"`)

const open_country_notice = "Your save is damaged. Something was lost from Open Country."

const album_lost_notice =
  "Your save is damaged, and nothing could be read. The seven maps start empty."

const shelf_lost_notice =
  "Your save of My maps is damaged, and nothing could be read. It starts empty."

fn open_with(text: Str) -> BrowserTab {
  tab = open_tab("/")
  tab.store(:local, "caboose.album", text, is_heard: false)
  tab.reload()
  tab
}

// Opens a map, and gives the length of its track and then its stamps.
fn holdings(tab: BrowserTab, number: Int) -> List<Text> {
  open_map(tab, number)
  [track_laid(tab)] + earned_stamps(tab)
}

test "a save that's damaged or breaks the rules leaves a map that can be played" {
  tab = open_tab("/")
  corner = `[{"x":5000,"y":500},{"x":5120,"y":500},{"x":5120,"y":620}]`
  lines = each("oops", "[]", `[{"x":5000,"y":500}]`, corner)
  tab.store(
    :local,
    "caboose.album",
    `{"leaves":{"Once Around":{"plan":{"lines":[` + lines + `]}}}}`,
  )
  tab.reload()
  expect line_count(tab) == 3 and take_trip(tab) == ["Millbrook", "St Agnes"]
}

test "one bad number costs just its map's track, and is reported until the page saves afresh" {
  tab = open_with(damaged)
  expect holdings(tab, 1) == ["12 m", "Grand tour"] and holdings(tab, 7) == ["0 m", "Grand tour"]
  draw(tab, "300,30 400,30")
  expect toasts_in(tab, kind: "warning") == [open_country_notice]
  tab.reload()
  expect holdings(tab, 1) == ["12 m", "Grand tour"] and holdings(tab, 7) == ["100 m", "Grand tour"]
  expect toasts_in(tab).is_empty() and tab.stored(:local, "caboose.album.unread") == damaged
}

test "a sound save gets no notice, and an unknown stamp is dropped alone" {
  tab = open_with(sound)
  expect holdings(tab, 7) == ["50 m", "Grand tour"] and toasts_in(tab).is_empty()
  tab.store(:local, "caboose.album", sound.replace(`["tour"]}}}`, `["gold","tour"]}}}`))
  if each(true, false) { tab.reload() }
  expect holdings(tab, 7) == ["50 m", "Grand tour"] and toasts_in(tab) == [open_country_notice]
}

test "a save that's cut short leaves the seven empty, and says so" {
  tab = open_with(sound)
  tab.store(:local, "caboose.album", damaged.first_bytes(100))
  if each(true, false) { tab.reload() }
  for number in 1..=7 { expect holdings(tab, number) == ["0 m"] }
  expect toasts_in(tab) == [album_lost_notice]
}

// Each part of a map's leaf, and what the map has left once that part is damaged.
table Part | path: Str                  | left: Str {
  leaf     | "Open Country"             | "0 m"
  plan     | "Open Country/plan"        | "0 m, Grand tour, Thrifty"
  lines    | "Open Country/plan/lines"  | "0 m, Grand tour, Thrifty"
  forks    | "Open Country/plan/thrown" | "0 m, Grand tour, Thrifty"
  stamps   | "Open Country/stamps"      | "50 m"
  stamp    | "Open Country/stamps/0"    | "50 m, Thrifty"
  cleared  | "Open Country/cleared"     | "50 m, Grand tour, Thrifty"
}

test "damage to any part of a map costs just that part, whenever it arrives, and is reported" {
  (part, is_open) = (each(Part.all), each(false, true))
  stamped = sound.replace(`["tour"]}}}`, `["tour","thrift"]}}}`)
  var tree = json.parse(stamped).tree()
  expect tree.put_at("leaves/{part.path}".split('/').list(), :text("oops"))
  tab = open_with(if is_open { stamped } else { tree.json() })
  if is_open { tab.store(:local, "caboose.album", tree.json()) }
  expect toasts_in(tab) == [open_country_notice]

  // These two save afresh.
  for tool in ["Clear", "Undo"] { tab.click(tool) }
  tab.reload()
  expect holdings(tab, 1) == ["12 m", "Grand tour"] and holdings(tab, 7).join(", ") == part.left
  expect toasts_in(tab).is_empty() and tab.stored(:local, "caboose.album.unread") == tree.json()
}

test "a notice stays until it's dismissed, and comes back only with new damage" {
  tab = open_tab("/")
  expect toasts_in(tab).is_empty()
  for _ in 0..2 {
    tab.store(:local, "caboose.album", damaged)
    wait(10m)
    expect toasts_in(tab) == [open_country_notice]
    tab.click("Dismiss")
    tab.click("Clear")
    wait(1s)
    expect toasts_in(tab).is_empty()
  }
}

test "each open tab is told once of every map that lost something, whichever then saves" {
  tabs = [open_tab("/"), open_tab("/")]
  tabs[0].store(:local, "caboose.album", damaged.replace("tour", "gold"))
  tabs[1].click("Clear")
  for tab in tabs {
    expect toasts_in(tab)
      == ["Your save is damaged. Something was lost from Once Around, Open Country."]
  }
}

test "damage is reported and kept aside though it's found only by a save, or the first save fails" {
  is_full = each(false, true)
  tab = open_with(sound)
  tab.store(:local, "caboose.album", damaged, is_heard: false)
  tab.set_storage_full(is_full)
  tab.click("Clear")
  tab.set_storage_full(false)
  tab.click("Undo")
  expect toasts_in(tab, kind: "warning") == [open_country_notice]
  expect tab.stored(:local, "caboose.album.unread") == damaged
  expect holdings(tab, 1) == ["12 m", "Grand tour"] and holdings(tab, 7) == ["0 m", "Grand tour"]
}

test "cleared track that can't be read costs only that Undo" {
  tab = open_with(sound)
  for number in [1, 7] {
    open_map(tab, number)
    tab.click("Clear")
  }

  text = tab.stored(:local, "caboose.album") else panic("Clear saves")
  tab.store(:local, "caboose.album", text.replace("4500", `"oops"`))
  if each(true, false) { tab.reload() }
  expect toasts_in(tab) == [open_country_notice]
  expect holdings(tab, 7) == ["0 m", "Grand tour"] and tab.is_disabled("Undo")
  open_map(tab, 1)
  tab.click("Undo")
  expect holdings(tab, 1) == ["12 m", "Grand tour"]
}

test "damage to My maps is reported and kept aside, and costs the seven nothing" {
  set_time_limit(120s)
  is_cut = each(false, true)
  tab = open_tab("/")
  draw(tab, "500,60 800,60")
  new_map(tab)
  draw(tab, straight_line)
  saved = tab.stored(:local, "caboose.shelf") else panic("the draft was saved")
  spoiled = if is_cut { Text(saved.first_bytes(100)) } else { saved.replace(`"millbrook"`, "7") }
  tab.store(:local, "caboose.shelf", spoiled)
  if each(false, true) { tab.reload() }
  if is_cut {
    expect toasts_in(tab) == [shelf_lost_notice]
  } else {
    expect toasts_in(tab) == ["Your save of My maps is damaged. Something was lost from Untitled."]
    expect track_laid(tab) == "720 m"
  }

  new_map(tab)
  tab.reload()
  expect toasts_in(tab).is_empty() and tab.stored(:local, "caboose.shelf.unread") == spoiled
  open_map(tab, 1)
  expect track_laid(tab) == "300 m"
}

test "when only the seven's save can't be read, the notice says so, and My maps are intact" {
  set_time_limit(120s)
  tab = open_tab("/")
  new_map(tab)
  finish_straight(tab)
  tab.store(:local, "caboose.album", "\{", is_heard: false)
  tab.reload()
  expect toasts_in(tab) == [album_lost_notice]
  expect my_maps(tab) == ["Untitled: Draft", "Untitled: Finished, 0 stamps. Thrifty: 740 m"]
}

test "each damaged save has its own notice, and is kept aside only when it's saved afresh" {
  set_time_limit(120s)
  tab = open_tab("/")
  tab.store(:local, "caboose.album", "\{", is_heard: false)
  tab.store(:local, "caboose.shelf", "[", is_heard: false)
  tab.reload()
  expect toasts_in(tab) == [shelf_lost_notice, album_lost_notice]
  draw(tab, "500,60 800,60")
  tab.reload()
  expect track_laid(tab) == "300 m" and toasts_in(tab) == [shelf_lost_notice]
  expect tab.stored(:local, "caboose.album.unread") == "\{"
  expect tab.stored(:local, "caboose.shelf.unread") is none
  new_map(tab)
  tab.reload()
  expect toasts_in(tab).is_empty() and tab.stored(:local, "caboose.shelf.unread") == "["
}

test "a notice covers neither the map nor its controls, on a desk or a phone" {
  tab = open_with(damaged)
  if each(false, true) { tab.resize(390, 800) }
  covered = tab.bounding_box(css("[data-kind=warning]"))
  for target in [map, css(".tools"), "Release the caboose"] {
    expect not tab.bounding_box(target).overlaps(covered)
  }
}
