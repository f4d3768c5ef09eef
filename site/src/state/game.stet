// The map that's open, and the player's plan for it.
import extra/undo { History }
import ./album
import ./pen
import ./ride
import ../rules/atlas
import ../rules/level { Edit, Plan }

const last_opened_key = "caboose.map"

pub var number = last_opened()
pub var history = History<Plan>.new(100)

// The plan that the history, the stroke and the trip belong to.
var known_plan = album.plan_for(atlas.levels[@number])

// This is none until the player has asked to see the hint, or to hide it.
var wants_hint: Bool? = none

pub live level = atlas.levels[@number]
pub live plan = album.plan_for(@level)
pub live land = @level.land()
pub live layout = @level.build(@plan)
pub live unlaid_lines = @level.unlaid_lines(@layout, @plan)
pub live own_lines = @level.drawn_lines(@layout) + @unlaid_lines
pub live start = @level.start(@layout, @plan)

// The first map is the tutorial, so its hint shows by itself until it has been won.
pub live shows_hint = @wants_hint else (@number == 0 and album.stamps_for(@level).is_empty())

pub fn open(chosen: Int) {
  if chosen == @number { return }
  @number = chosen
  @wants_hint = none
  start_afresh()
  _ = Storage.set(:local, last_opened_key, @level.title)
}

fn last_opened() -> Int {
  title = Storage.get(:local, last_opened_key)
  atlas.levels.find_where(other => other.title == title) else 0
}

// All of the maps are saved together, so another tab's save may have nothing to do with this plan.
pub fn follow_other_tab() {
  if @plan != @known_plan { start_afresh() }
}

// Drops all that belonged to the last plan.
fn start_afresh() {
  ride.recall()
  pen.cancel()
  @history.clear()
  @known_plan = @plan
}

pub fn make(change: Edit) {
  @history.record(@plan)
  adopt(@level.edited(@plan, change))
}

pub fn step_back() {
  var restored = copy @plan
  if @history.undo(edit restored) { adopt(restored) }
}

pub fn step_forward() {
  var restored = copy @plan
  if @history.redo(edit restored) { adopt(restored) }
}

pub fn toggle_hint() { @wants_hint = not @shows_hint }

// A trip belongs to the plan that it was released on, so any change sends the caboose back.
fn adopt(changed: Plan) {
  ride.recall()
  pen.cancel()
  @known_plan = changed
  album.keep_plan(@level, changed)
}
