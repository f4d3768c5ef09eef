// The map that's open, and the player's plan for it.
import ./album
import ./pen
import ./ride
import ../rules/atlas
import ../rules/journal { Journal }
import ../rules/level { Edit }

const last_opened_key = "caboose.map"

pub var number = last_opened()

// Each map has its own Undo and Redo.
var journals = atlas.levels.map(each_level => Journal(album.work_for(each_level)))

// This is none until the player has asked to see the hint, or to hide it.
var wants_hint: Bool? = none

pub live level = atlas.levels[@number]
pub live plan = album.work_for(@level).plan
pub live land = @level.land()
pub live layout = @level.build(@plan)
pub live unlaid_lines = @level.unlaid_lines(@layout, @plan)
pub live own_lines = @level.drawn_lines(@layout) + @unlaid_lines
pub live start = @level.start(@layout, @plan)
pub live can_undo = @journals[@number].can_undo()
pub live can_redo = @journals[@number].can_redo()

// The first map is the tutorial, so its hint shows by itself until it has been won.
pub live shows_hint = @wants_hint else (@number == 0 and album.stamps_for(@level).is_empty())

pub fn open(chosen: Int) {
  if chosen == @number { return }
  @number = chosen
  @wants_hint = none
  interrupt()
  _ = Storage.set(:local, last_opened_key, @level.title)
}

fn last_opened() -> Int {
  title = Storage.get(:local, last_opened_key)
  atlas.levels.find_where(other => other.title == title) else 0
}

// All of the maps are saved together, so another tab's save may have changed any of them, or none.
pub fn follow_other_tab() {
  if @plan != @journals[@number].work().plan { interrupt() }
  for i, each_level in atlas.levels {
    saved = album.work_for(each_level)
    if saved != @journals[i].work() { @journals[i] = Journal(saved) }
  }
}

// A trip and a stroke belong to the plan that they began on.
fn interrupt() {
  ride.recall()
  pen.cancel()
}

pub fn make(change: Edit) {
  var changed = @journals[@number]
  changed.make(@level, change)
  adopt(changed)
}

pub fn step_back() {
  var changed = @journals[@number]
  changed.step_back()
  adopt(changed)
}

pub fn step_forward() {
  var changed = @journals[@number]
  changed.step_forward()
  adopt(changed)
}

pub fn toggle_hint() { @wants_hint = not @shows_hint }

// The journal is replaced last, since a save first follows any of another tab's that it finds.
fn adopt(take changed: Journal) {
  interrupt()
  album.keep_work(@level, changed.work())
  @journals[@number] = changed
}
