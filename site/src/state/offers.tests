import json
import test_tabs { BrowserTab, css, open_tab, wait }
import ../helpers {
  add_round, add_village, all_stamps, branch, click_at, delete_own_map, draw, earned_stamps,
  finish_straight, full_notice, move_piece, my_maps, new_map, open_map, open_own_map, open_saved,
  remove_piece, retitle, shared_address, take_trip, toasts_in, track_laid, verdict, win_straight,
}
import ../rules/charts {
  charted, chopped_line, hill_branch, loose_puzzle, spare_line, straight_line, two_villages,
}
import ../rules/design { bare_grass, level_of }
import ../rules/journal { Work }
import ../rules/plans { every_setting, planned }
import ../rules/shelf { Shelf }
import ../rules/vector { positions }

with test_tabs

const over_1000_rails =
  "This tour is too long. A finished map's has at most 1,000 rails, which is about 12 km."

test "a grand tour finishes a draft, and sets the goals of a map that starts afresh" {
  set_time_limit(120s)
  tab = open_tab("/")
  new_map(tab)
  draw(tab, straight_line)
  expect track_laid(tab) == "720 m" and not tab.is_visible("Finish")
  expect tab.has_text(css(".outlet"), "To finish this map, make a grand tour")
  tab.click("Release the caboose")
  expect not tab.is_visible("Finish")
  tab.click("Skip")
  expect tab.texts(css(".postcard strong")) == ["Millbrook"] and tab.count(css(".stamps")) == 0
  tab.click("Finish")

  expect track_laid(tab) == "0 m" and earned_stamps(tab).is_empty() and tab.is_disabled("Undo")
  expect tab.is_visible("Make a tour with no more than 740 m of track.")
  expect tab.texts(css(".goal ol li")) == ["Millbrook"]
  expect not tab.is_visible("Edit the map") and not tab.is_visible("Finish")
  win_straight(tab)
  expect earned_stamps(tab) == all_stamps

  // Finishing it again only opens it.
  open_own_map(tab, 1)
  expect track_laid(tab) == "720 m"
  tab.reload()
  tab.click("Finish")
  expect track_laid(tab) == "720 m" and earned_stamps(tab) == all_stamps
  expect my_maps(tab) == ["Untitled: Draft", "Untitled: Finished, 3 stamps. Thrifty: 740 m"]
}

test "Finish is offered only for the draft as it stood for a grand tour" {
  set_time_limit(120s)
  tab = open_tab("/")
  new_map(tab)
  add_village(tab, "Pippin", 480, 100)
  tab.click("Draw track")
  draw(tab, straight_line)
  _ = take_trip(tab)
  expect verdict(tab).last() == "Missed: Pippin." and not tab.is_visible("Finish")
  tab.click("Edit the map")
  remove_piece(tab, "Pippin at 480,100")
  expect not tab.is_visible("Finish")
  _ = take_trip(tab)
  tab.click("Back to the yard")
  expect tab.is_visible("Finish")
  add_round(tab, "crag", 30, 700, 100)
  expect not tab.is_visible("Finish")
  tab.click("Undo")
  expect tab.is_visible("Finish")
  tab.click("Draw track")
  draw(tab, "300,30 400,30")
  expect not tab.is_visible("Finish")
}

test "a grand tour with over 20 postcards doesn't finish a draft, and the page says so" {
  set_time_limit(120s)
  tab = open_tab("/")
  new_map(tab)
  move_piece(tab, "Millbrook at 480,300", 220, 300)
  add_village(tab, "Pippin", 380, 300)
  tab.type("Forks", "4")
  tab.click("Draw track")
  draw(tab, straight_line)
  for x in [480, 560, 640, 720] {
    draw(tab, "{x},300 {x + 60},345")
    click_at(tab, F64(x), 300.0)
  }

  expect take_trip(tab).size == 32 and tab.is_visible("A grand tour!")
  expect tab.has_text(css(".outlet"), "That tour sent 32 postcards")
    and not tab.is_visible("Finish")
}

test "Finish refuses a tour of over 1,000 rails, and says why" {
  set_time_limit(120s)
  tab = open_saved(:draft(bare_grass), chopped_line(1001))
  _ = take_trip(tab)
  tab.click("Finish")
  expect toasts_in(tab) == [over_1000_rails] and my_maps(tab) == ["Untitled: Draft"]
}

test "with My maps full, Finish opens a map that's there, and is refused for a new one" {
  set_time_limit(120s)
  tab = open_tab("/")
  new_map(tab)
  finish_straight(tab)
  for _ in 2..20 { new_map(tab) }
  open_own_map(tab, 1)
  tab.click("Finish")
  expect tab.is_visible("Share") and toasts_in(tab).is_empty()
  open_own_map(tab, 1)
  tab.type("Forks", "3")
  _ = take_trip(tab)
  tab.click("Finish")
  expect toasts_in(tab) == [full_notice]
  expect tab.is_visible("Edit the map") and tab.is_visible("Finish") and my_maps(tab).size == 20
}

test "Finish outlasts a title that changes nothing, and comes back with the Undo of a Clear" {
  set_time_limit(120s)
  tab = open_tab("/")
  new_map(tab)
  win_straight(tab)
  retitle(tab, " Untitled ")
  expect tab.is_visible("Finish")
  tab.click("Undo")
  expect track_laid(tab) == "0 m"
  for tool in ["Redo", "Clear"] { tab.click(tool) }
  tab.reload()
  expect not tab.is_visible("Finish")
  tab.click("Undo")
  expect track_laid(tab) == "720 m" and tab.is_visible("Finish")
}

test "maps that share a title share nothing else, and deleting one leaves the rest" {
  set_time_limit(120s)
  tab = open_tab("/")
  new_map(tab)
  retitle(tab, "Open Country")
  finish_straight(tab)
  win_straight(tab)
  open_map(tab, 7)
  expect track_laid(tab) == "0 m" and earned_stamps(tab).is_empty()
  open_own_map(tab, 1)
  tab.type("Forks", "3")
  _ = take_trip(tab)
  tab.click("Finish")
  kept: List<Text> = ["Open Country: Draft", "Open Country: Finished, 3 stamps. Thrifty: 740 m"]
  expect my_maps(tab) == kept + ["Open Country: Finished, 0 stamps. Thrifty: 740 m"]
    and track_laid(tab) == "0 m"
  delete_own_map(tab, 3)
  tab.reload()
  expect my_maps(tab) == kept
  open_own_map(tab, 2)
  tab.reload()
  expect track_laid(tab) == "720 m" and earned_stamps(tab) == all_stamps
}

// Finishes a new map whose tour is 820 m, and leaves it open.
fn open_loose_map() -> BrowserTab {
  tab = open_tab("/")
  new_map(tab)
  draw(tab, spare_line)
  finish_straight(tab)
  tab
}

fn allows(tab: BrowserTab, meters: Int) -> Bool {
  tab.is_visible("Make a tour with no more than {meters.with_commas()} m of track.")
}

fn listed(meters: Int, stamps: Int) -> Text {
  "Untitled: Finished, {stamps} stamps. Thrifty: {meters} m"
}

test "a shorter tour tightens a map into a new one, and leaves the first as it was" {
  set_time_limit(120s)
  tab = open_loose_map()
  address = shared_address(tab)
  draw(tab, straight_line)
  line = tab.attribute(css(".railway .ballast :nth-child(3)"), "points")
  expect allows(tab, 840) and not tab.is_visible("Tighten")
  tab.click("Release the caboose")
  wait(1s)
  tab.press("r")
  expect tab.is_visible("Release the caboose") and not tab.is_visible("Tighten")
  _ = take_trip(tab)
  expect tab.has_text(css(".outlet"), "Your tour is 100 m shorter") and not tab.is_visible("Finish")
  tab.click("Tighten")

  expect track_laid(tab) == "0 m" and earned_stamps(tab).is_empty() and allows(tab, 740)
  expect tab.texts(css(".goal ol li")) == ["Millbrook"] and not tab.is_visible("Tighten")
  tab.click("Hint")
  expect tab.count(css(".hint")) == 1 and tab.attribute(css(".hint"), "points") == line
  expect my_maps(tab) == ["Untitled: Draft", listed(840, 3), listed(740, 0)]
  open_own_map(tab, 2)
  expect track_laid(tab) == "720 m" and earned_stamps(tab) == all_stamps and allows(tab, 840)
  expect shared_address(tab) == address

  // A draft's tour offers only Finish.
  open_own_map(tab, 1)
  expect tab.is_visible("Finish") and not tab.is_visible("Tighten")
}

test "a tour as long as the map's own can't tighten it, and a tightened map can be tightened" {
  set_time_limit(120s)
  tab = open_loose_map()
  draw(tab, spare_line)
  win_straight(tab)
  expect track_laid(tab) == "820 m" and earned_stamps(tab) == all_stamps
  expect not tab.is_visible("Tighten")
  tab.click("Clear")
  draw(tab, "300,100 390,100")
  win_straight(tab)
  expect track_laid(tab) == "810 m"
  tab.click("Tighten")
  expect allows(tab, 830)
  win_straight(tab)
  tab.click("Tighten")
  expect my_maps(tab) == ["Untitled: Draft", listed(840, 3), listed(830, 3), listed(740, 0)]
}

test "Tighten is offered only while the track is as it was for the shorter tour" {
  set_time_limit(120s)
  tab = open_loose_map()
  win_straight(tab)
  tab.reload()
  expect tab.is_visible("Tighten")
  draw(tab, "300,500 340,500")
  expect not tab.is_visible("Tighten")
  tab.click("Undo")
  expect tab.is_visible("Tighten")

  // A longer tour doesn't take the shorter one's place.
  draw(tab, spare_line)
  _ = take_trip(tab)
  expect tab.is_visible("A grand tour!") and not tab.is_visible("Tighten")
  tab.click("Undo")
  expect tab.is_visible("Tighten")

  tab.click("Clear")
  draw(tab, "120,300 600,300")
  _ = take_trip(tab)
  expect track_laid(tab) == "480 m" and tab.is_visible("∞ An endless loop")
  expect not tab.is_visible("Tighten")
}

test "tightening again only opens the map that it made, which can be shared" {
  set_time_limit(120s)
  tab = open_loose_map()
  win_straight(tab)
  tab.click("Tighten")
  win_straight(tab)
  expect not tab.is_visible("Tighten")
  open_own_map(tab, 2)
  tab.click("Tighten")
  expect allows(tab, 740) and track_laid(tab) == "720 m" and earned_stamps(tab) == all_stamps
  expect my_maps(tab).size == 3
  expect allows(open_tab(shared_address(tab), browser: "friend"), 740)
}

test "a tightened map's hint shows the new tour's lines, and the way that its fork starts" {
  set_time_limit(120s)
  tab = open_tab("/")
  new_map(tab)
  move_piece(tab, "Millbrook at 480,300", 480, 150)
  tab.click("Draw track")
  for pegs in [straight_line, hill_branch, "700,100 800,100"] { draw(tab, pegs) }
  click_at(tab, 252.0, 300.0)
  _ = take_trip(tab)
  meters = track_laid(tab).replace(",", "").replace(" m", "").to_int() else panic("it's a length")
  tab.click("Finish")
  expect allows(tab, meters + 20)
  for pegs in [straight_line, hill_branch] { draw(tab, pegs) }
  click_at(tab, 252.0, 300.0)
  _ = take_trip(tab)
  lines = [3, 4].map(n => tab.attribute(css(".railway .ballast :nth-child({n})"), "points"))

  // The offer goes with the fork's setting too.
  click_at(tab, 252.0, 300.0)
  expect not tab.is_visible("Tighten")
  click_at(tab, 252.0, 300.0)
  tab.click("Tighten")

  expect allows(tab, meters + 20 - 100)
  tab.click("Hint")
  expect tab.count(css(".hint")) == 2
  expect [1, 2].map(n => tab.attribute(css(".hint:nth-of-type({n})"), "points")) == lines
  arrow = positions(tab.attribute(css(".hinted .shaft"), "points") else "")
  expect arrow.size > 1 and positions(lines[1] else "").first_items(arrow.size) == arrow
}

test "Tighten is refused while My maps is full, and works once there's room" {
  set_time_limit(120s)
  tab = open_loose_map()
  for _ in 2..20 { new_map(tab) }
  open_own_map(tab, 2)
  win_straight(tab)
  before = tab.stored(:local, "caboose.shelf")
  tab.click("Tighten")
  expect toasts_in(tab) == [full_notice]
  expect allows(tab, 840) and track_laid(tab) == "720 m" and earned_stamps(tab) == all_stamps
  expect tab.stored(:local, "caboose.shelf") == before
  delete_own_map(tab, 3)
  tab.click("Tighten")
  expect allows(tab, 740) and my_maps(tab).size == 20
}

test "Finish and Tighten come back when a fork is set as it was, whichever was set first" {
  set_time_limit(120s)
  tab = open_tab("/")
  new_map(tab)
  for offer in ["Finish", "Tighten"] {
    for pegs in [straight_line, "300,300 360,345", "600,300 660,345"] { draw(tab, pegs) }
    if offer == "Finish" { draw(tab, spare_line) }
    for x in [300.0, 600.0] { click_at(tab, x, 300.0) }
    _ = take_trip(tab)
    expect tab.is_visible(offer)
    click_at(tab, 300.0, 300.0)
    expect not tab.is_visible(offer)
    click_at(tab, 300.0, 300.0)
    expect tab.is_visible(offer)
    tab.reload()
    tab.click(offer)
  }

  expect my_maps(tab).size == 3
}

test "Finish comes back when a lake is put back as it was, though a crag was added after it" {
  set_time_limit(120s)
  tab = open_tab("/")
  new_map(tab)
  add_round(tab, "lake", 50, 300, 120)
  add_round(tab, "crag", 50, 700, 120)
  tab.click("Draw track")
  win_straight(tab)
  remove_piece(tab, "Lake at 300,120, radius 50")
  expect not tab.is_visible("Finish")
  add_round(tab, "lake", 50, 300, 120)
  expect tab.is_visible("Finish")
}

test "a shorter tour that misses Special delivery can't tighten a map, and the page says why" {
  set_time_limit(120s)
  chart = charted(two_villages)
  with_spur = planned(level_of(chart), [straight_line, "480,300 540,345"])
  puzzle = Puzzle(recipe_for(chart, every_setting(level_of(chart), with_spur)[1]))
  tab = open_saved(:finished(puzzle), planned(puzzle.level(), [straight_line]))
  expect take_trip(tab) == ["Millbrook", "Pippin"] and puzzle.recipe.wish.size == 4
  before = tab.stored(:local, "caboose.shelf")
  tab.click("Tighten")
  expect toasts_in(tab) == [
    "To tighten this map, your tour has to earn Special delivery too, since the new map keeps that goal.",
  ]
  expect verdict(tab).last() == "Stamps: Grand tour, Thrifty."
  expect tab.stored(:local, "caboose.shelf") == before
}

test "Tighten refuses a tour of over 1,000 rails, and says why" {
  set_time_limit(120s)
  tab = open_saved(:finished(loose_puzzle()), chopped_line(1001))
  _ = take_trip(tab)
  tab.click("Tighten")
  expect toasts_in(tab) == [over_1000_rails] and my_maps(tab).size == 1
}

test "a grand tour of one of the seven doesn't offer Tighten" {
  set_time_limit(120s)
  tab = open_tab("/")
  draw(tab, branch)
  _ = take_trip(tab)
  expect tab.is_visible("A grand tour!") and not tab.is_visible("Tighten")
}

test "two tabs that tighten a map by the same tour add just one" {
  set_time_limit(120s)
  first = open_saved(:finished(loose_puzzle()), chopped_line(60))
  second = open_tab("/")
  _ = take_trip(first)
  for tab in [second, first] {
    tab.click("Tighten")
    expect track_laid(tab) == "0 m" and my_maps(tab).size == 2
  }
}

test "a trip that ends just after another tab changed the track doesn't vouch for the new track" {
  set_time_limit(120s)
  tab = open_saved(:finished(loose_puzzle()), chopped_line(60))
  tab.click("Release the caboose")
  var shelf = json.decode<Shelf>(tab.stored(:local, "caboose.shelf") else "")
  shelf.keep_work("saved", Work { plan: planned(loose_puzzle().level(), ["120,300 600,300"]) })
  tab.store(:local, "caboose.shelf", json.encode(shelf), is_heard: false)
  tab.click("Skip")
  expect track_laid(tab) == "480 m" and not tab.is_visible("Tighten")
  expect earned_stamps(tab) == all_stamps
}
