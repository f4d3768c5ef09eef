// The caboose and its shed. Each is a pile of flat slices, which looks solid from any side.
import ./svg
import ../rules/level { Terminus }
import ../rules/vector { Vector }

// Draws its children at each height from `bottom` up to `top`.
view Slices(heading: F64, bottom: Int, top: Int, children: view()) {
  for height in bottom..=top {
    <g transform={svg.placed(Vector(0, F64(-height)), heading)}>children()</g>
  }
}

pub view Caboose(at: Vector, heading: F64) {
  <g class="caboose" transform={svg.moved(at)}>
    <Slices heading={heading} bottom={-2} top={0}>
      <path d="M-14-8h7v16h-7zM7-8h7v16h-7z" fill="#2b2624"/>
    </Slices>
    <Slices heading={heading} bottom={1} top={2}>
      <path d="M-20-8h40v16h-40z" fill="#4a4038"/>
    </Slices>
    <Slices heading={heading} bottom={3} top={6}>
      <path d="M-15-8h30v16h-30z" fill="#c9352a"/>
      <path d="M-19-7v14M19-7v14" stroke="#f0c15c" stroke-width="1.2"/>
    </Slices>
    <Slices heading={heading} bottom={7} top={10}>
      <path d="M-15-8h30v16h-30z" fill="#d93d30"/>
      <path d="M-11-8h5v16h-5zM-2.5-8h5v16h-5zM6-8h5v16h-5zM-15-2h30v4h-30z" fill="#fff0b8"/>
    </Slices>
    <Slices heading={heading} bottom={11} top={13}>
      <path d="M-15-8h30v16h-30z" fill="#d93d30"/>
    </Slices>
    <Slices heading={heading} bottom={14} top={14}>
      <rect x="-17" y="-8.5" width="34" height="17" rx="2.5" fill="#8c241e"/>
    </Slices>
    <Slices heading={heading} bottom={15} top={18}>
      <path d="M-5-5h10v10h-10z" fill="#ea5443"/>
      <path d="M-2-5h4v10h-4zM-5-2h10v4h-10z" fill="#fff0b8"/>
    </Slices>
    <Slices heading={heading} bottom={19} top={19}>
      <rect x="-6" y="-5.5" width="12" height="11" rx="1.5" fill="#3d3430"/>
    </Slices>
  </g>
}

pub view Shed(shed: Terminus) {
  <g transform={svg.moved(Vector.at(shed.at))}>
    <Slices heading={shed.heading} bottom={-2} top={12}>
      <path d="M-25-19h48v38h-48z" fill="#e9d3a4"/>
      <path d="M20-11h3.5v22h-3.5z" fill="#2b2624"/>
      <path d="M-17-19h7v38h-7zM-4-19h7v38h-7zM9-19h7v38h-7z" fill="#d3b57c"/>
    </Slices>
    <Slices heading={shed.heading} bottom={13} top={13}>
      <path d="M-27-20h51v20h-51z" fill="#37705d"/>
      <path d="M-27 0h51v20h-51z" fill="#214a3d"/>
    </Slices>
    <rect x="-18" y="-21" width="36" height="15" rx="3" fill="#fbf3dc"/>
    <text y="-10" font-size="10" font-weight="700" text-anchor="middle" fill="#214a3d">"SHED"</text>
  </g>
}
