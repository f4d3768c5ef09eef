// The caboose and its shed. Each is a pile of flat slices, which looks solid from any side.
import ./svg
import ../rules/level { Terminus }
import ../rules/vector { Vector }

// Draws its children at each height from `bottom` up to `top`.
view Slices(heading: F64, bottom: Int, top: Int, children: view()) {
  for height in bottom..=top {
    <g transform={svg.placed(Vector(0, F64(-height)), heading)}>children()</g>
  }
}

pub view Caboose(at: Vector, heading: F64) {
  <g class="caboose" transform={svg.moved(at)}>
    <Slices heading={heading} bottom={-2} top={0}>
      <path d="M-14-8h7v16h-7zM7-8h7v16h-7z" fill="#2b2624"/>
    </Slices>
    <Slices heading={heading} bottom={1} top={2}>
      <path d="M-20-8h40v16h-40z" fill="#4a4038"/>
    </Slices>
    <Slices heading={heading} bottom={3} top={6}>
      <path d="M-15-8h30v16h-30z" fill="#c9352a"/>
      <path d="M-19-7v14M19-7v14" stroke="#f0c15c" stroke-width="1.2"/>
    </Slices>
    <Slices heading={heading} bottom={7} top={10}>
      <path d="M-15-8h30v16h-30z" fill="#d93d30"/>
      <path d="M-11-8h5v16h-5zM-2.5-8h5v16h-5zM6-8h5v16h-5zM-15-2h30v4h-30z" fill="#fff0b8"/>
    </Slices>
    <Slices heading={heading} bottom={11} top={13}>
      <path d="M-15-8h30v16h-30z" fill="#d93d30"/>
    </Slices>
    <Slices heading={heading} bottom={14} top={14}>
      <rect x="-17" y="-8.5" width="34" height="17" rx="2.5" fill="#8c241e"/>
    </Slices>
    <Slices heading={heading} bottom={15} top={18}>
      <path d="M-5-5h10v10h-10z" fill="#ea5443"/>
      <path d="M-2-5h4v10h-4zM-5-2h10v4h-10z" fill="#fff0b8"/>
    </Slices>
    <Slices heading={heading} bottom={19} top={19}>
      <rect x="-6" y="-5.5" width="12" height="11" rx="1.5" fill="#3d3430"/>
    </Slices>
  </g>
}

pub view Shed(shed: Terminus) {
  <g transform={svg.moved(Vector.at(shed.at))}>
    <Slices heading={shed.heading} bottom={-3} top={-3}>
      <rect x="-31" y="-26" width="62" height="52" rx="6" fill="#dccfae" fill-opacity="0.6"/>
    </Slices>
    <Slices heading={shed.heading} bottom={-2} top={2}><Walls/></Slices>
    <Slices heading={shed.heading} bottom={3} top={9}>
      <Walls/>
      <path d="M-19-20h8v40h-8zM-4-20h8v40h-8zM11-20h8v40h-8zM-26-5h9v10h-9z" fill="#fff0b8"/>
    </Slices>
    <Slices heading={shed.heading} bottom={10} top={14}><Walls/></Slices>
    for rise in 0..10 {
      half = 22 - rise * 2
      <Slices heading={shed.heading} bottom={15 + rise} top={15 + rise}>
        <rect
          x="-28"
          y={-half}
          width="56"
          height={half * 2}
          fill={if rise % 2 == 0 { "#214a3d" } else { "#37705d" }}
        />
      </Slices>
    }
    <rect x="-19" y="-29" width="38" height="15" rx="3" fill="#fbf3dc"/>
    <text y="-18" font-size="10" font-weight="700" text-anchor="middle" fill="#214a3d">"SHED"</text>
  </g>
}

view Walls() {
  <path d="M-26-20h52v40h-52z" fill="#b5654a"/>
  <path d="M23-11h3.5v22h-3.5z" fill="#2b2624"/>
}
