// The row of maps to choose from.
import widgets/tabs
import ../rules/atlas
import ../state/game

pub view Picker() {
  <tabs.Tabs
    id="maps"
    class="picker"
    aria-label="Maps"
    items={List.filled_by(atlas.levels.size, number => number)}
    selected={game.number}
    on.select={game.open(value)}
  >
    view label(number) {
      <span class="number">{number + 1}</span>
      <span class="sr-only">": {atlas.levels[number].title}"</span>
    }
  </tabs.Tabs>
}
