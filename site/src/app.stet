import widgets/dialog
import widgets/shortcuts
import widgets/tabs
import widgets/toasts
import ./map/board { Board }
import ./panels/bench { Modes }
import ./panels/controls { Controls }
import ./panels/legend { Legend }
import ./panels/masthead { Masthead }
import ./panels/outlet { Finish, Share, Tighten }
import ./panels/strip { Strip }
import ./panels/supplies { Supplies }
import ./panels/toolbar { Toolbar }
import ./state/commands
import ./state/game
import ./state/offers
import ./state/ride
import ./state/saves

// A trip belongs to one plan, so no handler may change the plan without calling the caboose back.
claim before saves.keep_work(_, _) { ride.recall called }

// No map is deleted without asking.
claim before saves.remove(_) { dialog.confirm returned true }

view Page() {
  var listener = shortcuts.Listener()

  <div
    class="page light"
    on.keydown={
      if @listener.press(event, commands.with_keys) is some(command) { commands.run(command) }
    }
  >
    <Masthead/>
    <main>
      <tabs.Panel id="maps" class="table">
        <hgroup class="briefing">
          <h2>{game.level.title}</h2>
          <p>{game.level.brief}</p>
        </hgroup>
        <div class="frame"><Board/></div>
        <div class="desk">
          if game.is_draft { <Modes/> }
          <Supplies/>
          <Toolbar/>
          <Controls/>
          if game.finished is some(puzzle) {
            if offers.can_tighten { <Tighten puzzle={puzzle}/> }
            <Share key={game.id} puzzle={puzzle}/>
          }
          if game.is_draft { <Finish/> } else { <Legend/> }
        </div>
        <Strip/>
      </tabs.Panel>
    </main>
    <dialog.ConfirmDialog/>
    <toasts.ToastList/>
  </div>
}
