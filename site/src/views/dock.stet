// The drawings of a bay's walls, its door and its stock.

// The walls begin to blush at this temperature, and are at their reddest ten degrees above it.
const coldest_tint = -21.0

pub view Room(air: F64) {
  warmth = ((air - coldest_tint) / 10.0).clamp(0.0, 1.0)

  <rect class="wall" width="360" height="340"/>
  <rect class="warmth" width="360" height="340" opacity={(warmth * 0.45).round_to(2)}/>
  for seam in 0..6 { <path class="seam" d="M{seam * 60} 0 V322"/> }
  <rect class="floor" y="322" width="360" height="18"/>
}

pub view Door(name: Str, is_open: Bool, has_truck: Bool) {
  <g class="door" class.open={is_open} transform="translate(38 206)">
    <rect class="frame" x="-5" y="-5" width="122" height="121" rx="3"/>
    <rect class="daylight" width="112" height="116"/>
    <rect class="yard" y="84" width="112" height="32"/>
    if has_truck { <Trailer/> }
    <g class="shutter">
      <rect width="112" height="116"/>
      for slat in 1..8 { <path d="M0 {slat * 15} h112"/> }
      <text x="56" y="74">{name}</text>
    </g>
    <path class="bumper" d="M-9 76 v40 M121 76 v40"/>
    if is_open { <Fog/> }
  </g>
}

view Trailer() {
  <g class="trailer">
    <path class="tires" d="M16 108 h20 M76 108 h20"/>
    <rect class="body" x="11" y="12" width="90" height="88" rx="3"/>
    <Carton x={19} y={72}/>
    <Carton x={57} y={72}/>
    <Carton x={19} y={47}/>
    <path class="lamps" d="M13 102 h12 M87 102 h12"/>
  </g>
}

view Fog() {
  <g class="fog">
    for puff in 0..6 {
      <circle
        cx={16 + puff * 37 % 84}
        cy="30"
        r="38"
        fill="url(#fog)"
        style.animation-delay="{-puff * 500}ms"
      />
    }
  </g>
}

// The bays share this, so it's drawn once.
pub view FogGradient() {
  <svg class="definitions" aria-hidden="true">
    <radialGradient id="fog">
      <stop offset="0" stop-color="white" stop-opacity="0.5"/>
      <stop offset="1" stop-color="white" stop-opacity="0"/>
    </radialGradient>
  </svg>
}

// `pattern` chooses which places are empty, so that the bays don't look alike.
pub view Rack(pattern: Int) {
  <g class="rack" transform="translate(200 212)">
    for place in 0..9 {
      if (place + pattern * 2) % 5 != 1 { <Carton x={7 + place % 3 * 42} y={8 + place / 3 * 36}/> }
    }
    <path class="beams" d="M0 34 h132 M0 70 h132 M0 106 h132"/>
    <path class="posts" d="M0 0 v110 M132 0 v110"/>
  </g>
}

view Carton(x: Int, y: Int) {
  <rect class="carton" x={x} y={y} width="35" height="24" rx="2"/>
  <rect class="tape" x={x + 14} y={y} width="7" height="10"/>
}
