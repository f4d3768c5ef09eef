import json
import test_tabs { BrowserTab, css, open_tab }
import ../helpers {
  add_round, add_village, all_stamps, click_at, delete_own_map, draw, earned_stamps,
  finish_straight, move_piece, my_maps, new_map, open_map, open_own_map, remove_piece, retitle,
  take_trip, toasts_in, track_laid, verdict, win_straight,
}
import ../rules/charts { chopped_line, straight_line }
import ../rules/design { bare_grass }
import ../rules/level { Plan }
import ../rules/save { Leaf }
import ../rules/shelf { OwnMap, Shelf, Source }

with test_tabs

const too_long_notice =
  "This tour is too long. A finished map's has at most 1,000 rails, which is about 12 km."

// Opens a page whose only one of My maps is this, with this track on it.
fn open_saved(source: Source, plan: Plan) -> BrowserTab {
  var shelf = Shelf {}
  shelf.maps["saved"] = OwnMap { source, leaf: Leaf { plan } }
  tab = open_tab("/")
  tab.store(:local, "caboose.shelf", json.encode(shelf))
  open_own_map(tab, 1)
  tab
}

test "a grand tour finishes a draft, and sets the goals of a map that starts afresh" {
  set_time_limit(120s)
  tab = open_tab("/")
  new_map(tab)
  draw(tab, straight_line)
  expect track_laid(tab) == "720 m" and not tab.is_visible("Finish")
  expect tab.has_text(css(".outlet"), "To finish this map, make a grand tour")
  tab.click("Release the caboose")
  expect not tab.is_visible("Finish")
  tab.click("Skip")
  expect tab.texts(css(".postcard strong")) == ["Millbrook"] and tab.count(css(".stamps")) == 0
  tab.click("Finish")

  expect track_laid(tab) == "0 m" and earned_stamps(tab).is_empty() and tab.is_disabled("Undo")
  expect tab.is_visible("Make a tour with no more than 740 m of track.")
  expect tab.texts(css(".goal ol li")) == ["Millbrook"]
  expect not tab.is_visible("Edit the map") and not tab.is_visible("Finish")
  win_straight(tab)
  expect earned_stamps(tab) == all_stamps

  // Finishing it again only opens it.
  open_own_map(tab, 1)
  expect track_laid(tab) == "720 m"
  tab.reload()
  tab.click("Finish")
  expect track_laid(tab) == "720 m" and earned_stamps(tab) == all_stamps
  expect my_maps(tab) == ["Untitled: Draft", "Untitled: Finished, Thrifty 740 m, 3 stamps"]
}

test "Finish is offered only for the draft as it stood for a grand tour" {
  set_time_limit(120s)
  tab = open_tab("/")
  new_map(tab)
  add_village(tab, "Pippin", 480, 100)
  tab.click("Draw track")
  draw(tab, straight_line)
  _ = take_trip(tab)
  expect verdict(tab).last() == "Missed: Pippin." and not tab.is_visible("Finish")
  tab.click("Edit the map")
  remove_piece(tab, "Pippin at 480,100")
  expect not tab.is_visible("Finish")
  _ = take_trip(tab)
  tab.click("Back to the yard")
  expect tab.is_visible("Finish")
  add_round(tab, "crag", 30, 700, 100)
  expect not tab.is_visible("Finish")
  tab.click("Undo")
  expect tab.is_visible("Finish")
  tab.click("Draw track")
  draw(tab, "300,30 400,30")
  expect not tab.is_visible("Finish")
}

test "a grand tour with over 20 postcards doesn't finish a draft, and the page says so" {
  set_time_limit(120s)
  tab = open_tab("/")
  new_map(tab)
  move_piece(tab, "Millbrook at 480,300", 220, 300)
  add_village(tab, "Pippin", 380, 300)
  tab.type("Forks", "4")
  tab.click("Draw track")
  draw(tab, straight_line)
  for x in [480, 560, 640, 720] {
    draw(tab, "{x},300 {x + 60},345")
    click_at(tab, F64(x), 300.0)
  }

  expect take_trip(tab).size == 32 and tab.is_visible("A grand tour!")
  expect tab.has_text(css(".outlet"), "That tour sent 32 postcards")
    and not tab.is_visible("Finish")
}

test "Finish refuses a tour of over 1,000 rails, and says why" {
  set_time_limit(120s)
  tab = open_saved(:draft(bare_grass), chopped_line(1001))
  _ = take_trip(tab)
  tab.click("Finish")
  expect toasts_in(tab) == [too_long_notice] and my_maps(tab) == ["Untitled: Draft"]
}

test "maps that share a title share nothing else, and deleting one leaves the rest" {
  set_time_limit(120s)
  tab = open_tab("/")
  new_map(tab)
  retitle(tab, "Open Country")
  finish_straight(tab)
  win_straight(tab)
  open_map(tab, 7)
  expect track_laid(tab) == "0 m" and earned_stamps(tab).is_empty()
  open_own_map(tab, 1)
  tab.type("Forks", "3")
  _ = take_trip(tab)
  tab.click("Finish")
  kept: List<Text> = ["Open Country: Draft", "Open Country: Finished, Thrifty 740 m, 3 stamps"]
  expect my_maps(tab) == kept + ["Open Country: Finished, Thrifty 740 m, 0 stamps"]
    and track_laid(tab) == "0 m"
  delete_own_map(tab, 3)
  tab.reload()
  expect my_maps(tab) == kept
  open_own_map(tab, 2)
  tab.reload()
  expect track_laid(tab) == "720 m" and earned_stamps(tab) == all_stamps
}
