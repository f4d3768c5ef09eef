// One postcard. The day wears on with each return to the same village.
import ../map/landmarks { House, Landmark, Tree }
import ../rules/village { Village }

table Hour | sky: Literal | sun: Literal | sun_y: Int | hills: Literal | field: Literal {
  noon     | "#b5e0ee"    | "#ffe27a"    | 18         | "#a9cd8a"      | "#8fbc6c"
  dusk     | "#f8bf8c"    | "#f2724e"    | 44         | "#b59a78"      | "#8f9a5c"
  night    | "#33416e"    | "#f6f1d5"    | 20         | "#41597a"      | "#3f6660"
}

table greeting(village: Village, hour: Hour) -> Str {
  :millbrook  | :noon  => "Couldn't stop. Literally."
  :millbrook  | :dusk  => "Covered in flour again."
  :millbrook  | :night => "Woke the miller. Sorry!"
  :gull_point | :noon  => "Lovely view, briefly."
  :gull_point | :dusk  => "A gull has moved in."
  :gull_point | :night => "They left a light on."
  :st_agnes   | :noon  => "Gatecrashed a wedding."
  :st_agnes   | :dusk  => "Back for the cake."
  :st_agnes   | :night => "Praying for brakes."
  :high_keep  | :noon  => "Stormed the castle."
  :high_keep  | :dusk  => "“Halt!” they said. Ha."
  :high_keep  | :night => "Mistaken for the ghost."
  :pippin     | :noon  => "Made cider by accident."
  :pippin     | :dusk  => "Second pressing."
  :pippin     | :night => "No apples left to upset."
  :merry_end  | :noon  => "Fastest ride at the fair."
  :merry_end  | :dusk  => "There's a queue for me."
  :merry_end  | :night => "Won a goldfish."
}

pub view Postcard(village: Village, number: Int, earlier_visits: Int) {
  hour = Hour.all[earlier_visits % Hour.all.size]

  <li class="postcard">
    <svg viewBox="0 0 140 76" aria-hidden="true">
      <rect width="140" height="76" fill={hour.sky}/>
      <circle cx="24" cy={hour.sun_y} r="10" fill={hour.sun}/>
      <path d="M0 54Q25 40 55 52T140 44V76H0Z" fill={hour.hills}/>
      <path d="M0 68Q70 54 140 66V76H0Z" fill={hour.field}/>
      <g transform="translate(68,68) scale(1.4)"><Landmark village={village}/></g>
      <g transform="translate(30,71) scale(1.2)"><House roof={village.color}/></g>
      <g transform="translate(106,69)"><House roof={village.color}/></g>
      <g transform="translate(126,72)"><Tree is_pine={true}/></g>
    </svg>
    <span class="postage" style.background-color={village.color}>{number}</span>
    <strong>{village.title}</strong>
    <small>{greeting(village, hour)}</small>
  </li>
}
