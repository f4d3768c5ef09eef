// The bar along the top of the page.
import icons { Icon }
import ./help { Help }
import ./my_maps { MyMaps }
import ./picker { Picker }
import ../state/game
import ../state/sound

pub view Masthead() {
  var shows_help = false
  var shows_my_maps = false

  <header>
    <h1>"The Caboose " <em>"Takes a Tour"</em></h1>
    <div class="maps">
      <Picker/>
      <button class="mine" aria-current={game.id is :own(_)} on.click={@shows_my_maps = true}>
        "My maps"
      </button>
    </div>
    <button class="icon" aria-label="Sound" aria-pressed={sound.is_on} on.click={sound.toggle()}>
      <Icon name={if sound.is_on { icons.volume_2 } else { icons.volume_x }}/>
    </button>
    <button class="icon" aria-label="How to play" on.click={@shows_help = true}>
      <Icon name={icons.circle_help}/>
    </button>
  </header>
  if @shows_my_maps { <MyMaps on.close={@shows_my_maps = false}/> }
  if @shows_help { <Help on.close={@shows_help = false}/> }
}
