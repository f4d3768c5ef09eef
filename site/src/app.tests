import test_tabs { css, open_tab }
import ./helpers {
  branch, draw, line_count, map, open_map, shown_map, supplies, take_trip, track_laid, verdict,
}
import ./rules/atlas
import ./rules/plans { hint_pegs }
import ./rules/vector { positions }

with test_tabs

test "the first map shows its villages" {
  tab = open_tab("/")
  expect shown_map(tab) == "Once Around"
  expect tab.texts(css(".name")) == ["Millbrook", "St Agnes", "Pippin", "Merry End"]
}

// README.md gives this as its example.
test "the first map is won by tracing its hint, which then shows only when it's asked for" {
  tab = open_tab("/")
  expect tab.count(css(".hint")) == 1
  draw(tab, hint_pegs(atlas.levels[0])[0])
  expect take_trip(tab) == ["Millbrook", "St Agnes", "Pippin", "Merry End"]
  expect verdict(tab).last() == "Stamps: Grand tour."
  tab.reload()
  expect tab.count(css(".hint")) == 0
  tab.press("h")
  expect tab.count(css(".hint")) == 1
  for number in [2, 1] { open_map(tab, number) }
  expect tab.count(css(".hint")) == 0
}

test "each map keeps its own track, and a trip or an undo doesn't follow to the next" {
  tab = open_tab("/")
  draw(tab, "500,60 800,60")
  tab.click("Release the caboose")
  open_map(tab, 2)
  expect shown_map(tab) == "There and Back" and supplies(tab) == ["1", "1", "0 m"]
  expect tab.is_visible("Release the caboose") and tab.is_disabled("Undo")
  open_map(tab, 1)
  expect track_laid(tab) == "300 m"
}

test "every map's hint can be traced by hand" {
  set_time_limit(120s)
  number = each(0..atlas.levels.size)
  tab = open_tab("/")
  open_map(tab, number + 1)
  for pegs in hint_pegs(atlas.levels[number]) {
    before = line_count(tab)
    draw(tab, pegs)
    expect line_count(tab) == before + 1
  }
}

test "the rules open and close" {
  tab = open_tab("/")
  tab.click("How to play")
  expect tab.is_visible("The rules of the line")
  tab.click("All aboard")
  expect not tab.is_visible("The rules of the line")
}

test "on a phone, a finger can win the first map without scrolling" {
  tab = open_tab("/")
  tab.resize(390, 800)
  release = tab.bounding_box("Release the caboose")
  expect release.y + release.height < 800.0
  tab.finger_down(map, 390.0, 468.0)
  for peg in positions(branch)[1..] { tab.finger_move(map, peg.x, peg.y) }
  tab.finger_up()
  expect take_trip(tab).size == 4 and tab.is_visible("A grand tour!")
  expect not tab.overflows_horizontally(css("html"))
}

test "five forks in a row send thirty-two laps' worth of postcards" {
  set_time_limit(120s)
  tab = open_tab("/")
  open_map(tab, 7)
  draw(tab, "105,300 800,300")
  for x in [330, 400, 470, 540, 610] { draw(tab, "{x},300 {x + 60},345") }
  draw(tab, "390,345 450,410 520,500")

  // Every lap passes Millbrook. The first goes on to Gull Point, and every second to Merry End.
  cards = take_trip(tab)
  expect cards[..5] == ["Millbrook", "Gull Point", "Millbrook", "Merry End", "Millbrook"]
  expect cards.count(card => card == "Merry End") == 16 and cards.size == 35
  expect tab.is_visible("∞ An endless loop")
}

test "random clicks and keys break nothing" {
  set_time_limit(120s)
  tab = open_tab("/")
  draw(tab, branch)
  tab.run_random_steps(60)
}
