// The stamps that this map offers, and which of them have been earned.
import icons { Icon }
import ../rules/stamps { Stamp }
import ../state/game
import ../state/saves

pub view Goals() {
  <ul class="goals" aria-label="Stamps to earn">
    for stamp in Stamp.all {
      <Goal stamp={stamp} is_earned={saves.stamps_for(game.id).has(stamp)}/>
    }
  </ul>
}

view Goal(stamp: Stamp, is_earned: Bool) {
  <li class="goal" class.earned={is_earned}>
    <span
      class="stamp {stamp.name}"
      role="img"
      aria-label={if is_earned { "Earned" } else { "Not earned yet" }}
    >
      match stamp {
        :tour => <Icon name={icons.route}/>
        :thrift => <Icon name={icons.piggy_bank}/>
        :wish => <Icon name={icons.mail}/>
      }
    </span>
    <div>
      <h3>{stamp.title}</h3>
      match stamp {
        :tour => <p>"Visit every village, and then roll into the shed."</p>
        :thrift => <p>
          "Make a tour with no more than {game.level.par_meters.with_commas()} m of track."
        </p>
        :wish => <Wish/>
      }
    </div>
  </li>
}

view Wish() {
  <p>"Make a tour that sends just these postcards, in order."</p>
  <ol>
    for i, village in game.level.wish key i {
      <li style.border-color={village.color}>{village.title}</li>
    }
  </ol>
}
