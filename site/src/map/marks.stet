// Pencil marks on the map.
import ./svg
import ../rules/level
import ../state/game
import ../state/pen

pub view Hint() {
  if game.shows_hint {
    for pegs in game.level.hint {
      <polyline class="hint" points={svg.outline(level.stroke(pegs))}/>
    }
  }
}

// Shows which lines can be erased, and more strongly the one that a click would take.
pub view Erasable() {
  if pen.is_erasing {
    for i, line in game.drawn_lines key i {
      <polyline class="erasable" class.doomed={pen.doomed_line == line} points={svg.points(line)}/>
    }
  }
}
