// Steps that the page tests share.
import json
import test_tabs { BrowserTab, css, open_tab }
import ./rules/album { Leaf }
import ./rules/charts { straight_line }
import ./rules/curve
import ./rules/level { Plan }
import ./rules/shelf { OwnMap, Shelf, Source }
import ./rules/vector { Vector }

pub const map = css("#map")

// A branch that completes the first map.
pub const branch = "390,468 500,425 590,290 670,175 780,175 850,290 860,460"

// Drags straight from each position to the next, and keeps the button down.
fn press_along(tab: BrowserTab, path: [Vector]) {
  for i, at in path {
    tab.point_at(map, at.x, at.y)
    if i == 0 { tab.pointer_down() }
  }
}

pub fn drag(tab: BrowserTab, path: [Vector]) {
  press_along(tab, path)
  tab.pointer_up()
}

pub fn click_at(tab: BrowserTab, x: F64, y: F64) { drag(tab, [Vector(x, y)]) }

// Drags along a curve through the pegs, and keeps the button down.
pub fn trace_pegs(tab: BrowserTab, pegs: Str) {
  press_along(tab, curve.evenly_spaced(curve.from_pegs(pegs), 30.0))
}

pub fn draw(tab: BrowserTab, pegs: Str) {
  trace_pegs(tab, pegs)
  tab.pointer_up()
}

pub fn shown_map(tab: BrowserTab) -> Text { tab.texts(css("h2")).join(", ") }

// The forks left, the bridges left and the length of the track.
pub fn supplies(tab: BrowserTab) -> List<Text> { tab.texts(css(".supplies dd")) }

pub fn track_laid(tab: BrowserTab) -> Text { supplies(tab)[2] }

pub fn line_count(tab: BrowserTab) -> Int { tab.count(css(".railway .ballast polyline")) }

// Runs a whole trip, and gives the villages on its postcards.
pub fn take_trip(tab: BrowserTab) -> List<Text> {
  tab.click("Release the caboose")
  tab.click("Skip")
  tab.texts(css(".postcard strong"))
}

pub fn verdict(tab: BrowserTab) -> List<Text> { tab.texts(css(".verdict h3, .verdict p")) }

pub fn open_map(tab: BrowserTab, number: Int) { tab.click(css("[role=tab]:nth-child({number})")) }

pub fn new_map(tab: BrowserTab) {
  tab.click("My maps")
  tab.click("New map")
}

// The title of each of My maps, and what it is.
pub fn my_maps(tab: BrowserTab) -> List<Text> {
  tab.click("My maps")
  (titles, kinds) = (tab.texts(css(".open strong")), tab.texts(css(".open small")))
  tab.click("Close")
  List.filled_by(titles.size, i => "{titles[i]}: {kinds[i]}")
}

pub fn open_own_map(tab: BrowserTab, number: Int) {
  tab.click("My maps")
  tab.click(css(".my-maps li:nth-child({number}) .open"))
}

pub fn delete_own_map(tab: BrowserTab, number: Int, answer: Str = "Delete") {
  tab.click("My maps")
  tab.click(css(".my-maps li:nth-child({number}) .icon"))
  tab.click(answer)
  tab.click("Close")
}

// Fills in the fields of the piece that's held, and puts it down.
fn put_at(tab: BrowserTab, x: Int, y: Int) {
  tab.type("Across", "{x}")
  tab.type("Down", "{y}")
  tab.press("enter")
}

pub fn add_round(tab: BrowserTab, terrain: Str, radius: Int, x: Int, y: Int) {
  tab.click("Add {terrain}")
  tab.type("Radius", "{radius}")
  put_at(tab, x, y)
}

pub fn add_village(tab: BrowserTab, name: Str, x: Int, y: Int) {
  tab.click("Add village")
  tab.type("Name", name)
  put_at(tab, x, y)
}

pub fn move_piece(tab: BrowserTab, description: Str, x: Int, y: Int) {
  tab.type("Piece", description)
  put_at(tab, x, y)
}

pub fn remove_piece(tab: BrowserTab, description: Str) {
  tab.type("Piece", description)
  tab.click("Remove")
}

pub fn retitle(tab: BrowserTab, title: Str) {
  tab.type("Title", title)
  tab.press("enter")
}

// Makes the straight line the tour of the open draft, and finishes it.
pub fn finish_straight(tab: BrowserTab) {
  tab.click("Draw track")
  draw(tab, straight_line)
  _ = take_trip(tab)
  tab.click("Finish")
}

pub fn earned_stamps(tab: BrowserTab) -> List<Text> { tab.texts(css(".earned h3")) }

pub const all_stamps: List<Text> = ["Grand tour", "Thrifty", "Special delivery"]

pub fn win_straight(tab: BrowserTab) {
  draw(tab, straight_line)
  _ = take_trip(tab)
  tab.click("Back to the yard")
}

// The words of each toast, or of each of one kind, without its button.
pub fn toasts_in(tab: BrowserTab, kind: Str? = none) -> List<Text> {
  selector = if kind is some(name) { ".toast[data-kind={name}]" } else { ".toast" }
  tab.texts(css(selector)).map(text => text.replace(" ×", ""))
}

// The address in the link that Share shows and copies.
pub fn shared_address(tab: BrowserTab) -> Text {
  tab.click("Share")
  shown = tab.value("Link")
  tab.click("Copy the link")
  expect shown.starts_with("http") and tab.copied() == shown and tab.is_visible("Copied.")
  tab.click("Close")
  (_, code) = shown.cut_text("/#")
  "/#{code else panic("a link has a code")}"
}

pub const full_notice = "My maps is full, at 20 maps. Delete one to make room."

// Opens a page whose only one of My maps is this, with this track on it.
pub fn open_saved(source: Source, plan: Plan, browser: Str = "tab") -> BrowserTab {
  var shelf = Shelf {}
  shelf.maps["saved"] = OwnMap { source, leaf: Leaf { plan } }
  tab = open_tab("/", browser: browser)
  tab.store(:local, "caboose.shelf", json.encode(shelf))
  open_own_map(tab, 1)
  tab
}
