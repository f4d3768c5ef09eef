// Small drawings that both the map and the postcards use. Each one stands on the origin.
import ../rules/village { Village }

pub view Landmark(village: Village) {
  match village {
    :millbrook => <Windmill/>
    :gull_point => <Lighthouse/>
    :st_agnes => <Chapel/>
    :high_keep => <Castle/>
    :pippin => <AppleTree/>
    :merry_end => <BigWheel/>
  }
}

pub view House(roof: Literal) {
  <path d="M-6 0V-8H6V0Z" fill="#fffaf0" stroke="#cdbf9f" stroke-width="0.5"/>
  <path d="M-8-7L-4-14H4L8-7Z" fill={roof}/>
  <path d="M-3.5 0V-5H-.5V0ZM1.5-5H4V-2.5H1.5Z" fill="#6b5340"/>
}

pub view Tree(is_pine: Bool) {
  <ellipse cx="2" rx="8" ry="2.5" fill="#2f4a2420"/>
  <path d="M-1.2 0V-7H1.2V0Z" fill="#7a5a3a"/>
  if is_pine {
    <path d="M0-25L6-14H3.5L8-5H-8L-3.5-14H-6Z" fill="#4a8158"/>
    <path d="M0-25L6-14H3.5L8-5H0Z" fill="#3c6f4b"/>
  } else {
    <circle cy="-12" r="8" fill="#6fa355"/>
    <circle cx="-2" cy="-14" r="5" fill="#88b765"/>
  }
}

view Windmill() {
  <path d="M-9 0L-5-26H5L9 0Z" fill="#fff4dc" stroke="#cdbf9f" stroke-width="0.5"/>
  <path d="M-7-25Q0-38 7-25ZM-2.5 0V-6Q0-9 2.5-6V0Z" fill="#8a5a2b"/>
  <g transform="translate(0,-27) rotate(25)">
    for sail in 0..4 {
      <path d="M0 0V-19H6V-5H0" transform="rotate({sail * 90})" fill="#f0c15c" stroke="#6b4a26"/>
    }
  </g>
}

view Lighthouse() {
  <path d="M0-35L-22-41V-29ZM0-35L22-41V-29Z" fill="#fff3a8" opacity="0.8"/>
  <path d="M-8 0L-4.5-31H4.5L8 0Z" fill="#fffdf7"/>
  <path d="M-7.4-5L-6.6-12H6.6L7.4-5ZM-5.9-19L-5.1-26H5.1L5.9-19Z" fill="#2471a3"/>
  <path d="M-3.5-31V-38H3.5V-31Z" fill="#ffd84d"/>
  <path d="M-5.5-38L0-44L5.5-38ZM-7-30V-32H7V-30Z" fill="#27394a"/>
}

view Chapel() {
  <path d="M-12 0V-25H-2V-12H14V0Z" fill="#fff7e8" stroke="#cdbf9f" stroke-width="0.5"/>
  <path d="M-14-24L-7-44L0-24ZM-2-19H11L16-11H-2Z" fill="#7d4fa3"/>
  <path d="M-9.5 0V-7Q-7-11-4.5-7V0ZM2-3V-8H5V-3ZM8-3V-8H11V-3Z" fill="#6b5340"/>
  <circle cx="-7" cy="-18" r="2.6" fill="#f0c15c"/>
}

view Castle() {
  <path d="M0-28V-44" stroke="#4a4038"/>
  <path d="M0-44L11-40.5L0-37Z" fill="#c8372d"/>
  <path d="M-7 0V-32H-4V-29H-1.5V-32H1.5V-29H4V-32H7V0Z" fill="#8b969e"/>
  <path d="M-15 0V-20H-12V-17H-10V-20H-7V-13H7V-20H10V-17H12V-20H15V0Z" fill="#aeb7bb"/>
  <path d="M-3.5 0V-6Q0-12 3.5-6V0ZM-1-19V-25H1V-19Z" fill="#414b53"/>
}

view AppleTree() {
  <path d="M-3.5 0L-2-16H2L3.5 0Z" fill="#7a5a3a"/>
  <path d="M-8-12A9 9 0 0 1-11-29A11 11 0 0 1 11-29A9 9 0 0 1 8-12Z" fill="#3c8031"/>
  <path
    d="M-10-20h0M-4-31h0M0-22h0M6-30h0M10-19h0"
    stroke="#f0604d"
    stroke-width="4.5"
    stroke-linecap="round"
  />
}

view BigWheel() {
  <path d="M-9 0L0-23L9 0" fill="none" stroke="#6b5340" stroke-width="2"/>
  <g transform="translate(0,-23)">
    <circle r="15" fill="none" stroke="#fffdf7" stroke-width="2"/>
    for car in 0..8 {
      <g transform="rotate({car * 45})">
        <path d="M0 0H15" stroke="#fffdf7"/>
        <circle cx="15" r="3.4" fill={if car % 2 == 0 { "#c2407a" } else { "#f0b13c" }}/>
      </g>
    }
    <circle r="2.5" fill="#c2407a"/>
  </g>
}
