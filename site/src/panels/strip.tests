import test_tabs { becomes_true, css, open_tab }
import ../helpers { branch, click_at, draw, take_trip, verdict }

with test_tabs

test "a full tour's postcards are numbered in visiting order" {
  tab = open_tab("/")
  draw(tab, branch)
  expect take_trip(tab) == ["Millbrook", "St Agnes", "Pippin", "Merry End"]
  expect tab.texts(css(".postage")) == ["1", "2", "3", "4"]
  expect tab.texts(css(".postcard small"))[0] == "Couldn't stop. Literally."
  expect verdict(tab) == [
    "A grand tour!",
    "Every village seen, and safe in the shed with 4 postcards.",
    "Stamps: Grand tour.",
  ]
}

test "with the switch set the other way, the caboose skips the ring" {
  tab = open_tab("/")
  draw(tab, branch)
  click_at(tab, 395.0, 466.0)
  expect take_trip(tab) == ["Pippin", "Merry End"]
  expect verdict(tab) == ["In the shed too soon", "Missed: Millbrook, St Agnes."]
  expect tab.texts(css(".name")) == ["Millbrook", "St Agnes", "✓ Pippin", "✓ Merry End"]
}

test "the bare ring is endless, and going back to the yard clears the strip" {
  tab = open_tab("/")
  expect take_trip(tab) == ["Millbrook", "St Agnes"]
  expect verdict(tab)[0] == "∞ An endless loop" and verdict(tab)[2] == "Missed: Pippin, Merry End."
  expect tab.count(css(".repeat")) == 1
  tab.click("Back to the yard")
  expect tab.count(css(".postcard, .verdict, .repeat, .visited")) == 0
}

test "postcards arrive one by one, and the ending isn't given away" {
  tab = open_tab("/")
  tab.set_frame_rate(10)
  tab.click("Release the caboose")
  expect tab.count(css(".postcard")) == 0
  expect becomes_true(4s, () => tab.texts(css(".postcard strong")) == ["Millbrook"])
  expect verdict(tab).is_empty()
  expect becomes_true(6s, () => tab.is_visible("∞ An endless loop"))
}
