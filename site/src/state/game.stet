// The map that's open, and the player's plan for it.
import ./editor
import ./pen
import ./ride
import ./saves { MapId }
import ../rules/atlas
import ../rules/design { Chart }
import ../rules/journal { Journal }
import ../rules/level { Edit }

const last_opened_key = "caboose.map"
const first_map = MapId.atlas(0)

var chosen = last_opened()

// Each map has its own Undo and Redo.
var journals = Map.of(saves.ids, map => (map, Journal(saves.work_for(map))))

// This is none until the player has asked to see the hint, or to hide it.
var wants_hint: Bool? = none

// Another tab may delete the chosen map at any time.
pub live id = if saves.ids.has(@chosen) { @chosen } else { first_map }

// This is none on one of the seven.
pub live source = if @id is :own(own) { saves.own_maps.get(own)?.source } else { none }

pub live level = match @id {
  :atlas(number) => atlas.levels[number]
  :own(_) => @source?.level() else panic("the open map is one of My maps")
}

// This is none unless the open map is a draft.
pub live chart = saves.work_for(@id).chart

// This is none unless the open map is a finished one.
pub live finished = if @source is some(:finished(puzzle)) { some(puzzle) } else { none }

pub live plan = saves.work_for(@id).plan
pub live layout = @level.build(@plan)
pub live unlaid_lines = @level.unlaid_lines(@layout, @plan)
pub live own_lines = @level.drawn_lines(@layout) + @unlaid_lines
pub live meters_laid = @level.meters_drawn(@layout)
pub live start = @level.start(@layout, @plan)
pub live can_undo = @journals[@id].can_undo()
pub live can_redo = @journals[@id].can_redo()
pub live is_draft = @chart is not none

// The first map is the tutorial, so its hint shows by itself until it has been won.
pub live shows_hint = @wants_hint else (@id == first_map and saves.stamps_for(@id).is_empty())

pub fn open(map: MapId) {
  if map == @chosen { return }
  @chosen = map
  @wants_hint = none
  editor.set_on(false)
  interrupt()
  _ = Storage.set(:local, last_opened_key, remembered_as(map))
}

fn remembered_as(map: MapId) -> Text {
  match map {
    :atlas(number) => atlas.levels[number].title
    :own(own) => "own/{own}"
  }
}

fn last_opened() -> MapId {
  name = Storage.get(:local, last_opened_key)
  saves.ids.first_where(map => remembered_as(map) == name) else first_map
}

// The maps are saved together, so a save may have changed, added or deleted any of them, or none.
// If the open map has gone, this closes it and says which it was.
pub fn follow_save() -> ignorable MapId? {
  closed = if @id != @chosen { some(copy @chosen) } else { none }
  open(@id)
  known = @journals[@id].work()
  if @plan != known.plan or @chart != known.chart { interrupt() }
  @journals = Map.of(saves.ids, map => {
    saved = saves.work_for(map)
    (
      map,
      if @journals.get(map) is some(kept) and kept.work() == saved { kept } else { Journal(saved) },
    )
  })

  closed
}

// A trip, a stroke and a held piece belong to the plan that they began on.
fn interrupt() {
  ride.recall()
  pen.cancel()
  editor.let_go()
}

pub fn make(change: Edit) {
  var changed = @journals[@id]
  changed.make(@level, change)
  adopt(changed)
}

pub fn reshape(ground: Chart) {
  var changed = @journals[@id]
  changed.reshape(ground)
  adopt(changed)
}

pub fn step_back() {
  var changed = @journals[@id]
  changed.step_back()
  adopt(changed)
}

pub fn step_forward() {
  var changed = @journals[@id]
  changed.step_forward()
  adopt(changed)
}

pub fn toggle_hint() { @wants_hint = not @shows_hint }

// The journal is replaced last, since a save first follows any of another tab's that it finds. That
// can even close this map.
fn adopt(take changed: Journal) {
  map = @id
  interrupt()
  saves.keep_work(map, changed.work())
  @journals[map] = changed
}
