// What the toolbar's buttons and the shortcut keys can do, and when.
import widgets/shortcuts { Keys }
import ./editor
import ./game
import ./pen
import ./ride
import ../rules/level { Plan }

pub table Command | label: Str                             | keys: Str {
  release         | "Release the caboose, or send it back" | "r"
  erase           | "Erase"                                | "e"
  undo            | "Undo"                                 | "mod+z"
  redo            | "Redo"                                 | "mod+shift+z"
  clear           | "Clear"                                | ""
  hint            | "Hint"                                 | "h"
  drop_stroke     | "Drop the line or the piece in hand"   | "escape"
}

// As a constant, this would stop the proof of the claim in app.stet.
pub live with_keys = Command.all.map(id => shortcuts.Command { id, label: id.label, keys: id.keys })

live can_edit = not ride.is_underway and not pen.is_down and not editor.is_dragging

pub fn is_available(command: Command) -> Bool {
  match command {
    :release | :drop_stroke => true
    :hint => not game.is_draft
    :erase => @can_edit and not game.own_lines.is_empty()
    :undo => @can_edit and game.can_undo
    :redo => @can_edit and game.can_redo
    :clear => @can_edit and game.plan != Plan {}
  }
}

pub fn run(command: Command) {
  if not is_available(command) { return }
  match command {
    :release => if ride.is_out { ride.recall() } else { ride.release() }
    :erase => {
      if editor.is_on { editor.set_on(false) }
      pen.toggle_eraser()
    }
    :undo => game.step_back()
    :redo => game.step_forward()
    :clear => game.make(:clear)
    :hint => game.toggle_hint()
    :drop_stroke => {
      pen.cancel()
      editor.let_go()
    }
  }
}
