import test_tabs { css, open_tab }
import ../helpers { branch, click_at, draw, earned_stamps, open_map, shown_map, take_trip, verdict }
import ../rules/atlas
import ../rules/plans { hint_pegs }

with test_tabs

test "a short tour earns two stamps, which a longer one doesn't take away" {
  tab = open_tab("/")
  expect tab.is_visible("Make a tour with no more than 600 m of track.")
  draw(tab, "478,290 510,235 650,205 810,280 855,380 860,460")
  _ = take_trip(tab)
  expect verdict(tab).last() == "Stamps: Grand tour, Thrifty."
  tab.click("Clear")
  draw(tab, branch)
  _ = take_trip(tab)
  tab.click("Back to the yard")
  expect earned_stamps(tab) == ["Grand tour", "Thrifty"] and tab.count(css(".lit")) == 2
}

test "a trip that's called back early earns nothing" {
  tab = open_tab("/")
  draw(tab, branch)
  tab.click("Release the caboose")
  tab.click("Back to the yard")
  expect tab.count(css(".earned, .lit")) == 0
}

test "a win leads on to the next map, which has its own stamps" {
  tab = open_tab("/")
  draw(tab, branch)
  _ = take_trip(tab)
  tab.click("Next map")
  expect shown_map(tab) == "There and Back" and tab.count(css(".earned")) == 0
  expect tab.count(css("[role=tab]:first-child .lit")) == 1
}

test "three switches in a row count in binary, as Clockwork's special delivery asks" {
  tab = open_tab("/")
  open_map(tab, 5)
  count: List<Text> = [
    "Gull Point", "Millbrook", "Gull Point", "High Keep", "Gull Point", "Millbrook", "Gull Point",
  ]
  expect tab.texts(css(".goal ol li")) == count
  for pegs in hint_pegs(atlas.levels[4]) { draw(tab, pegs) }
  for x in [135.0, 400.0, 690.0] { click_at(tab, x, 455.0) }
  expect take_trip(tab) == count and verdict(tab).last() == "Stamps: Grand tour, Special delivery."
}
