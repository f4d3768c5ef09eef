import json
import random
import test_tabs { BrowserTab, css, open_blank_tab, open_tab, wait }
import ../helpers {
  all_stamps, click_at, delete_own_map, draw, earned_stamps, finish_straight, full_notice, map,
  move_piece, my_maps, new_map, open_map, retitle, shared_address, shown_map, take_trip, toasts_in,
  track_laid, verdict, win_straight,
}
import ../rules/charts {
  chopped_recipe, hill_branch, recipe_with, round, straight_line, straight_puzzle,
}
import ../rules/puzzle { Recipe }
import ../rules/shelf { Shelf }
import ../rules/vector { positions }

with test_tabs

fn address_of(title: Str) -> Text { "/#{link.share(straight_puzzle(title))}" }

test "a friend's hint shows the tour's lines, and the way that its fork starts" {
  set_time_limit(120s)
  tab = open_tab("/")
  new_map(tab)
  move_piece(tab, "Millbrook at 480,300", 480, 150)
  tab.click("Draw track")
  for pegs in [straight_line, hill_branch] { draw(tab, pegs) }
  _ = take_trip(tab)
  expect verdict(tab).last() == "Missed: Millbrook."
  click_at(tab, 252.0, 300.0)
  expect take_trip(tab) == ["Millbrook"] and tab.is_visible("A grand tour!")
  lines = [3, 4].map(n => tab.attribute(css(".railway .ballast :nth-child({n})"), "points"))
  tab.click("Finish")

  friend = open_tab(shared_address(tab), browser: "friend")
  expect friend.count(css(".hint, .hinted")) == 0 and track_laid(friend) == "0 m"
  friend.click("Hint")
  expect [1, 2].map(n => friend.attribute(css(".hint:nth-of-type({n})"), "points")) == lines
  arrow = positions(friend.attribute(css(".hinted .shaft"), "points") else "")
  expect arrow.size > 1 and positions(lines[1] else "").first_items(arrow.size) == arrow
}

test "a link opens its map afresh, and then only opens it again, and a bad one changes nothing" {
  set_time_limit(120s)
  maker = open_tab("/")
  new_map(maker)
  finish_straight(maker)
  win_straight(maker)
  address = shared_address(maker)

  tab = open_tab(address, browser: "friend")
  expect track_laid(tab) == "0 m" and earned_stamps(tab).is_empty()
  expect shared_address(tab) == address
  win_straight(tab)
  open_map(tab, 2)
  tab.visit(address)
  expect my_maps(tab) == ["Untitled: Finished, 3 stamps. Thrifty: 740 m"]
    and toasts_in(tab).is_empty()
  expect track_laid(tab) == "720 m" and earned_stamps(tab) == all_stamps

  before = tab.stored(:local, "caboose.shelf")
  good = straight_puzzle("Untitled").recipe
  too_large = Recipe { ..good, design: good.design.with_change(:add(round(:lake, 310, 0, 0))) }
  for (bad, reason) in [
    (Text(address[..address.size - 5]), "It's damaged, or part of it is missing."),
    (
      "/#{link.write(recipe_with([], ["120,300 600,300"]))}",
      "Its tour doesn't earn all three stamps.",
    ),
    ("/#%zz%e9%", "It's damaged, or part of it is missing."),
    ("/#{link.write(too_large)}", "Its map breaks a limit."),
  ] {
    tab.visit(bad)
    expect toasts_in(tab) == ["That link can't be opened. {reason}"]
    tab.click("Dismiss")
    wait(1s)
    expect track_laid(tab) == "720 m" and earned_stamps(tab) == all_stamps
    expect tab.stored(:local, "caboose.shelf") == before
  }
}

test "the straight line's link under the title A is the one that test/links_at_once.py has" {
  set_time_limit(120s)
  tab = open_tab("/")
  new_map(tab)
  retitle(tab, "A")
  finish_straight(tab)
  expect shared_address(tab)
    == "/#h_EkbC3fMOFULXrYx2HNYEFB6gN2AgAAXksBAKYNAQAZ5AKCq3pr7wIBoQL0YQGdGrgmt1h4eAB4AHgAeAB4AHgAeAB4AHgAeAB4AHgAeAB4AHgAeAB4AHgAeAB4AHgAeAB4AHgAeAB4AHgAeAB4AHgAeAB4AHgAeAB4AHgAeAB4AHgAeAB4AHgAeAB4AHgAeAB4AHgAeAB4AHgAeAB4AHgAeAB4AHgAeAB4AHgAYcAAvXAOaEY"
}

test "deleting a link's map takes its receipt, and the link then opens it afresh" {
  set_time_limit(120s)
  tab = open_tab(address_of("A"))
  win_straight(tab)
  expect earned_stamps(tab) == all_stamps and receipt_count(tab) == 1
  delete_own_map(tab, 1)
  expect shown_map(tab) == "Once Around" and receipt_count(tab) == 0
  tab.visit(address_of("A"))
  expect shown_map(tab) == "A" and track_laid(tab) == "0 m" and earned_stamps(tab).is_empty()
  expect my_maps(tab).size == 1
}

fn receipt_count(tab: BrowserTab) -> Int {
  tab.stored_keys(:local).count(key => key.starts_with("caboose.receipt/"))
}

test "a link that's followed in an open page opens its map each time, but a reload doesn't" {
  set_time_limit(120s)
  tab = open_tab("/")
  draw(tab, "500,60 800,60")
  for _ in 0..2 {
    tab.visit(address_of("Plain"))
    expect shown_map(tab) == "Plain" and tab.address() == "/"
    open_map(tab, 1)

    // The page wasn't loaded afresh, or this would have gone.
    expect tab.is_enabled("Undo") and track_laid(tab) == "300 m"
  }

  delete_own_map(tab, 1)
  tab.reload()
  expect my_maps(tab).is_empty()
}

test "with My maps full, a link to a new map is refused, and one to a map that's there opens it" {
  set_time_limit(120s)
  tab = open_tab("/")
  for i in 1..=21 { tab.visit(address_of("Map {i}")) }
  expect toasts_in(tab) == [full_notice]
  expect shown_map(tab) == "Map 20"
  tab.visit(address_of("Map 3"))
  expect shown_map(tab) == "Map 3" and my_maps(tab).size == 20
}

test "a link whose tour has 1,000 rails opens, and one with more changes nothing" {
  set_time_limit(120s)
  tab = open_tab("/#{link.write(chopped_recipe(1000))}")
  expect toasts_in(tab).is_empty()
    and tab.is_visible("Make a tour with no more than 740 m of track.")
  before = tab.stored(:local, "caboose.shelf")
  for rails in [1001, 7000] {
    tab.visit("/#{link.write(chopped_recipe(rails))}")
    expect toasts_in(tab) == ["That link can't be opened. Its tour has over 1,000 rails."]
    tab.click("Dismiss")
    wait(1s)
    expect shown_map(tab) == "Untitled" and tab.stored(:local, "caboose.shelf") == before
  }
}

fn shelf_text(tab: BrowserTab) -> Text? { tab.stored(:local, "caboose.shelf") }

// Opens a link in a tab that still has this earlier save of My maps, as one that loads while
// another is saving does. A test's tabs always see the latest, so this writes that tab's save for
// it.
fn open_unaware(title: Str, earlier: Text?) -> BrowserTab {
  tab = open_blank_tab()
  var shelf = json.decode<Shelf>(earlier else `{"maps":{}}`)
  _ = shelf.add("tab {tab.number}", :finished(straight_puzzle(title)))
  tab.store(:local, "caboose.shelf", json.encode(shelf))
  tab.visit(address_of(title))
  tab
}

// The titles of the finished maps in My maps, sorted.
fn finished_titles(tab: BrowserTab) -> List<Text> {
  my_maps(tab).filter(row => row.contains("Finished")).map(row => Text(row.cut(':').0)).sorted()
}

test "two links that are opened at once are both kept, until one is deleted" {
  set_time_limit(120s)
  tabs = [open_tab(address_of("A")), open_unaware("B", none)]
  expect tabs.map(shown_map) == ["A", "B"]
  for tab in tabs {
    expect finished_titles(tab) == ["A", "B"] and toasts_in(tab).is_empty()
  }

  deleter = tabs[each(0, 1)]
  deleter.click("My maps")
  for button in ["Delete A", "Delete", "Close"] { deleter.click(button) }
  wait(1m)
  expect tabs.map(shown_map) == ["Once Around", "B"]
  for tab in tabs {
    expect finished_titles(tab) == ["B"]
    tab.reload()
    expect finished_titles(tab) == ["B"] and toasts_in(tab).is_empty()
  }
}

test "of two links opened at once with room for one, the other says so until it's tried again" {
  set_time_limit(120s)
  first = open_tab("/")
  for _ in 0..19 { new_map(first) }
  earlier = shelf_text(first)
  first.visit(address_of("A"))
  second = open_unaware("B", earlier)
  for _ in 0..2 {
    wait(10m)
    expect toasts_in(first)
      == ["“A” wasn't added, since My maps is full. Delete a map to make room. Try again"]
    first.click("Try again")
  }

  delete_own_map(second, 1)
  wait(1s)
  first.click("Try again")
  wait(1s)
  expect [first, second].map(shown_map) == ["A", "B"] and toasts_in(first).is_empty()
  expect finished_titles(second) == ["A", "B"]
}

test "a link whose map can't be saved says so until it's tried again" {
  tab = open_tab("/")
  tab.set_storage_full(true)
  tab.visit(address_of("A"))
  wait(10m)
  expect toasts_in(tab) == ["“A” wasn't added, since this browser couldn't save it. Try again"]
  tab.set_storage_full(false)
  tab.click("Try again")
  tab.reload()
  expect finished_titles(tab) == ["A"]
}

test "however tabs overwrite each other, a link's map is kept just until it's deleted" {
  set_time_limit(120s)
  var dice = random.new(each(0..12)), wanted = Set<Text>()
  var tabs: List<BrowserTab> = [open_tab("/")], shown: List<Text> = ["Once Around"]

  // The saves that a tab which is loading may have read. None is from before a deletion.
  var recent: List<Text?> = [none]
  for _ in 0..6 {
    title = Text(["A", "B", "C"][dice.below(3)])
    if wanted.has(title) and dice.below(2) == 0 {
      deleter = tabs[dice.below(tabs.size)]
      for button in ["My maps", "Delete {title}", "Delete", "Close"] { deleter.click(button) }
      _ = wanted.swap_remove(title)
      shown = shown.map(other => if other == title { "Once Around" } else { other })
      recent = []
    } else {
      tabs.push(open_unaware(title, recent[dice.below(recent.size)]))
      wanted.add(title)
      shown.push(title)
    }

    wait(1s)
    recent.push(shelf_text(tabs[0]))
    expect tabs.map(shown_map) == shown and finished_titles(tabs[0]) == wanted.keys().sorted()
  }
}

test "a map that's put back isn't opened over another, even if a save is the first to miss it" {
  tab = open_tab(address_of("A"))
  open_map(tab, 2)
  is_heard = each(true, false)
  tab.store(:local, "caboose.shelf", `{"maps":{}}`, is_heard: is_heard)
  if not is_heard { new_map(tab) }
  expect shown_map(tab) == (if is_heard { "There and Back" } else { "Untitled" })
  tab.reload()
  expect finished_titles(tab) == ["A"] and my_maps(tab).size == (if is_heard { 1 } else { 2 })
}

test "of two links' maps that are overwritten together, the one that was open is open again" {
  set_time_limit(120s)
  tab = open_tab(address_of("A"))
  tab.visit(address_of("B"))
  title = each("A", "B")
  tab.visit(address_of(title))
  tab.store(:local, "caboose.shelf", `{"maps":{}}`)
  expect shown_map(tab) == title and finished_titles(tab) == ["A", "B"]
  tab.reload()
  expect shown_map(tab) == title
}

test "damage costs a link's map as it does any other" {
  tab = open_tab(address_of("A"))
  tab.store(:local, "caboose.shelf", "\{")
  expect my_maps(tab).is_empty() and shelf_text(tab) == "\{" and toasts_in(tab).size == 1
}
