// The tools for changing a plan.
import icons { Icon }
import ../state/commands { Command }
import ../state/game
import ../state/pen

pub view Toolbar() {
  <div class="tools" role="group" aria-label="Tools">
    <Tool command={:undo}><Icon name={icons.undo_2}/></Tool>
    <Tool command={:redo}><Icon name={icons.redo_2}/></Tool>
    <Tool command={:erase} aria-pressed={pen.is_erasing}><Icon name={icons.eraser}/></Tool>
    <Tool command={:clear}><Icon name={icons.trash_2}/></Tool>
    <Tool command={:hint} aria-pressed={game.shows_hint}><Icon name={icons.lightbulb}/></Tool>
  </div>
}

view Tool(command: Command, children: view(), ...button) {
  <button disabled={not commands.is_available(command)} on.click={commands.run(command)} ...>
    children()
    {command.label}
  </button>
}
