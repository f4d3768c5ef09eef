// The key to the map.

pub view Legend() {
  <ul class="legend" aria-label="Key to the map">
    <Entry text="A fork flips each time the caboose leaves by a branch. Click to set it.">
      <path d="M8 15Q24 15 42 3" fill="none" stroke="#9a7550" stroke-width="5"/>
      <path d="M8 12.5H30V9L42 15L30 21V17.5H8Z" fill="#ffd23f" stroke="#3a3128"/>
      <circle cx="8" cy="15" r="5.5" fill="#ffd23f" stroke="#3a3128"/>
    </Entry>
    <Entry text="A loose end bounces it back.">
      <path d="M32 8V22" stroke="#4a4038" stroke-width="3"/>
      <rect x="38" y="6" width="6" height="18" rx="1.5" fill="#c8372d"/>
    </Entry>
    <Entry text="Bridges cross water or track.">
      <path d="M7 8H37M7 22H37" stroke="#a8523b" stroke-width="4"/>
    </Entry>
  </ul>
}

view Entry(text: Str, children: view()) {
  <li>
    <svg viewBox="0 0 44 30" aria-hidden="true">
      <path d="M2 15H42" stroke="#9a7550" stroke-width="5"/>
      children()
    </svg>
    {text}
  </li>
}
