// Pencil marks on the map.
import ./svg
import ../state/game
import ../state/pen

pub view Hint() {
  if game.shows_hint {
    for i, path in game.level.hint.paths() key i {
      <polyline class="hint" points={svg.outline(path)}/>
    }
  }
}

pub view Unlaid() {
  for i, line in game.unlaid_lines key i { <polyline class="unlaid" points={svg.points(line)}/> }
}

// Stands in for the pointer while the arrow keys move the pen.
pub view Nib() {
  <g class="nib" class.down={pen.is_down} transform={svg.moved(pen.position)}>
    <circle r="7"/>
    <path d="M-15 0h8M7 0h8M0-15v8M0 7v8"/>
  </g>
}

// Shows which lines can be erased, and more strongly the one that a click would take.
pub view Erasable() {
  if pen.is_erasing {
    for i, line in game.own_lines key i {
      <polyline class="erasable" class.doomed={pen.doomed_line == line} points={svg.points(line)}/>
    }
  }
}
