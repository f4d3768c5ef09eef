// The row of maps to choose from.
import widgets/tabs
import ../rules/atlas
import ../rules/stamps { Stamp }
import ../state/game
import ../state/saves

pub view Picker() {
  <tabs.Tabs
    id="maps"
    class="picker"
    aria-label="Maps"
    items={List.filled_by(atlas.levels.size, number => number)}
    selected={if game.id is :atlas(number) { number } else { -1 }}
    on.select={game.open(:atlas(value))}
  >
    view label(number) {
      <span class="number">{number + 1}</span>
      earned = saves.stamps_for(:atlas(number))
      <span class="pips">
        for stamp in Stamp.all { <i class.lit={earned.has(stamp)}></i> }
      </span>
      <span class="sr-only">
        ": {atlas.levels[number].title}, {earned.size.with_noun("stamp", "stamps")}"
      </span>
    }
  </tabs.Tabs>
}
