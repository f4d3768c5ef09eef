import ./map/board { Board }
import ./panels/controls { Controls }
import ./panels/strip { Strip }
import ./panels/supplies { Supplies }
import ./state/game

view Page() {
  <div class="page light">
    <header>
      <h1>"The Caboose " <em>"Takes a Tour"</em></h1>
    </header>
    <main class="table">
      <hgroup class="briefing">
        <h2>{game.level.title}</h2>
        <p>{game.level.brief}</p>
      </hgroup>
      <div class="frame"><Board/></div>
      <div class="desk">
        <Supplies/>
        <Controls/>
      </div>
      <Strip/>
    </main>
  </div>
}
