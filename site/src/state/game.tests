import random
import test_tabs { BrowserTab, css, open_tab }
import ../helpers {
  branch, click_at, draw, line_count, new_map, open_map, open_own_map, supplies, take_trip,
  track_laid,
}

with test_tabs

test "a Clear can be undone after a look at another map" {
  tab = open_tab("/")
  draw(tab, "500,60 800,60")
  tab.click("Clear")
  for number in [7, 1] { open_map(tab, number) }
  expect tab.is_enabled("Undo")
  for (tool, left) in [("Undo", "300 m"), ("Undo", "0 m"), ("Redo", "300 m")] {
    tab.click(tool)
    expect track_laid(tab) == left
  }
}

fn draw_on_two_maps(tab: BrowserTab) {
  draw(tab, "500,60 800,60")
  open_map(tab, 7)
  draw(tab, "300,30 400,30")
}

test "each map has its own Undo and Redo" {
  tab = open_tab("/")
  draw_on_two_maps(tab)
  open_map(tab, 1)
  tab.click("Undo")
  expect track_laid(tab) == "0 m"
  open_map(tab, 7)
  expect track_laid(tab) == "100 m"
  tab.click("Undo")
  expect track_laid(tab) == "0 m"
  open_map(tab, 1)
  tab.click("Redo")
  expect track_laid(tab) == "300 m"
  open_map(tab, 7)
  expect track_laid(tab) == "0 m"
}

test "another tab's change drops Undo for that map alone, even if it isn't open" {
  first = open_tab("/")
  draw_on_two_maps(first)
  second = open_tab("/")
  open_map(second, 1)
  draw(second, "500,30 600,30")
  expect first.is_enabled("Undo")
  open_map(first, 1)
  expect track_laid(first) == "400 m" and first.is_disabled("Undo")
  second.click("Clear")
  first.click("Undo")
  expect track_laid(first) == "400 m" and first.is_disabled("Undo")
}

test "a Clear, or a Redo of one, can be undone after a reload, with each fork as it was set" {
  tab = open_tab("/")
  draw(tab, branch)
  click_at(tab, 395.0, 466.0)
  tab.click("Clear")
  for _ in 0..2 {
    tab.reload()
    expect tab.is_enabled("Undo")
    tab.click("Undo")
    expect take_trip(tab) == ["Pippin", "Merry End"]
    tab.click("Redo")
    expect line_count(tab) == 3 and supplies(tab) == ["1", "1", "0 m"]
  }
}

test "the Undo of a Clear brings back the lines in their order, dashed ones too" {
  tab = open_tab("/")
  open_map(tab, 2)
  for pegs in ["330,226 450,226", "330,254 450,254", "290,240 490,240", "400,170 400,326"] {
    draw(tab, pegs)
  }

  tab.click("Erase")
  click_at(tab, 295.0, 240.0)
  before = tab.stored(:local, "caboose.album")
  tab.click("Clear")
  tab.reload()
  tab.click("Undo")
  expect track_laid(tab) == "240 m" and tab.count(css(".unlaid")) == 1
  expect tab.stored(:local, "caboose.album") == before
}

test "after a later change, even one that's undone, a Clear doesn't outlast a reload" {
  is_undone = each(false, true)
  tab = open_tab("/")
  draw(tab, "500,60 800,60")
  tab.click("Clear")
  draw(tab, "500,60 600,60")
  if is_undone { tab.click("Undo") }
  tab.reload()
  expect track_laid(tab) == (if is_undone { "0 m" } else { "100 m" }) and tab.is_disabled("Undo")
}

test "a Clear can be undone though another tab saved another map a moment before it" {
  tab = open_tab("/")
  draw(tab, "500,60 800,60")
  other = `"leaves":{"Open Country":{"plan":{"lines":[[{"x":4500,"y":3600},{"x":5000,"y":3600}]]}},`
  saved = tab.stored(:local, "caboose.album") else panic("the line was saved")
  tab.store(:local, "caboose.album", saved.replace(`"leaves":{`, other), is_heard: false)
  tab.click("Clear")
  for (tool, left) in [("Undo", "300 m"), ("Undo", "0 m")] {
    tab.click(tool)
    expect track_laid(tab) == left
  }

  open_map(tab, 7)
  draw(tab, "300,30 400,30")
  expect track_laid(tab) == "150 m"
}

// A slow model of Undo and Redo on one map. A track is the lengths of its lines, and
// `bridges` stands for a draft's ground.
data Version { track: List<Int> = [], bridges: Int = 1 }
data Change { before: Version, after: Version, is_clear: Bool = false }
data Memory { done: List<Change> = [], undone: List<Change> = [] }

// Each of two tabs has its own memory. `last_clear` is the map's last change, if that was a Clear.
data Model {
  now: Version = Version {},
  last_clear: Change? = none,
  tabs: List<Memory> = [Memory {}, Memory {}],
}

fn Model.forget(edit self, who: Int) {
  @tabs[who] = Memory { done: if @last_clear is some(clear) { [clear] } else { [] } }
}

fn Model.make(edit self, who: Int, change: Change) {
  @tabs[who].undone = [change]
  @redo(who)
}

fn Model.redo(edit self, who: Int) {
  change = @tabs[who].undone.pop() else return
  @tabs[who].done.push(change)
  @now = change.after
  @last_clear = if change.is_clear { change } else { none }
  @forget(1 - who)
}

fn Model.undo(edit self, who: Int) {
  change = @tabs[who].done.pop() else return
  @tabs[who].undone.push(change)
  @now = change.before
  @last_clear = none
  @forget(1 - who)
}

type Step = draw | clear | undo | redo | other_map | other_tab | reload | edit_ground

const steps: List<Step> =
  Step.all.filter(step => step != :edit_ground) + [Step.draw, :clear, :undo, :undo, :redo, :redo]

test "Undo and Redo agree with a model, through changes of map, reloads and a second tab" {
  set_time_limit(120s)
  seed = each(0..6)
  var rng = random.new(seed)
  tabs = [open_tab("/"), open_tab("/")]

  // In the last two runs, the first of the two maps is a draft.
  has_draft = seed >= 4
  choices = steps + List.filled(if has_draft { 3 } else { 0 }, Step.edit_ground)
  if has_draft { new_map(tabs[0]) }
  var models = [Model {}, Model {}], who = 0, side = 0
  for _ in 0..70 {
    edit model = models[side]
    tab = tabs[who]
    step = rng.choice(choices) else panic("there are steps")
    match step {
      :draw => if model.now.track.size < 3 {
        // Both maps have room for three rows here.
        (meters, y) = (40 + rng.below(60), 20 + 25 * model.now.track.size)
        draw(tab, "300,{y} {300 + meters},{y}")
        after = Version { ..model.now, track: model.now.track + [meters] }
        model.make(who, Change { before: model.now, after })
      }
      :clear => if not model.now.track.is_empty() {
        tab.click("Clear")
        after = Version { ..model.now, track: [] }
        model.make(who, Change { before: model.now, after, is_clear: true })
      }
      :edit_ground => if side == 0 {
        after = Version { ..model.now, bridges: (model.now.bridges + 1) % 8 }
        tab.type("Bridges", "{after.bridges}")
        model.make(who, Change { before: model.now, after })
      }
      :undo => {
        tab.press("ctrl+z")
        model.undo(who)
      }
      :redo => {
        tab.press("ctrl+shift+z")
        model.redo(who)
      }
      :other_map => side = 1 - side
      :other_tab => who = 1 - who
      :reload => {
        tab.reload()
        for edit each_model in models { each_model.forget(who) }
      }
    }

    (shown, expected) = (tabs[who], models[side])
    shows_draft = has_draft and side == 0
    if step is :other_map | :other_tab | :reload {
      if shows_draft { open_own_map(shown, 1) } else { open_map(shown, [1, 7][side]) }
    }

    if shows_draft { expect supplies(shown)[1] == "{expected.now.bridges}" }
    expect track_laid(shown) == "{expected.now.track.sum()} m"
    expect shown.is_disabled("Undo") == expected.tabs[who].done.is_empty()
    expect shown.is_disabled("Redo") == expected.tabs[who].undone.is_empty()
  }
}
