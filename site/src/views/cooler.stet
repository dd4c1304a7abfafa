// The drawing of one coil in its casing, with its fans, its frost and its pipe to the gas line.
import ../rules/coil { Coil }
import ../rules/cycle { Cycle }

const width = 148.0
const height = 66.0

// The frost, in kg, at which a coil is drawn as a solid block.
const buried = 100.0

// Uneven sizes make the frost look as if it had grown there.
const lumps = [0.6, 1.0, 0.45, 0.8, 0.55, 0.95, 0.4, 0.7, 1.0, 0.5, 0.85, 0.6]

pub view Cooler(coil: Coil, cycle: Cycle, is_lending: Bool, x: Int) {
  <g
    class="cooler stage-{cycle.stage.name}"
    class.blowing={cycle.is_fan_on()}
    class.heated={coil.flow == :hot_gas}
    class.lending={is_lending}
    transform="translate({x} 58)"
  >
    <path class="pipe" d="M74 -34 V0"/>
    <path class="gas" d="M74 -36 V0"/>
    if cycle.is_fan_on() and coil.flow == :refrigerant { <Breeze frost={coil.frost}/> }
    if is_dripping(coil, cycle) { <Drips/> }
    <rect class="casing" width={width} height={height} rx="8"/>
    for fin in 1..24 { <path class="fin" d="M{fin * 6 + 2} 6 v54"/> }
    <Frost amount={min(coil.frost / buried, 1.0)}/>
    <Fan x={40}/>
    <Fan x={108}/>
    if cycle.is_isolated() { <ShutOff/> }
  </g>
}

// A closed hand valve on the pipe, and a taped cover over the casing.
view ShutOff() {
  <g class="shut-off">
    <path class="hand-valve" d="M64 -28 h20 l-20 20 h20 z"/>
    <rect class="cover" width={width} height={height} rx="8"/>
    <path class="tape" d="M0 33 H{width}"/>
    <path class="tape stripes" d="M0 33 H{width}"/>
  </g>
}

fn is_dripping(coil: Coil, cycle: Cycle) -> Bool {
  coil.metal > -0.5 and (coil.frost > 0.0 or (cycle.stage == :draining and coil.flow == :still))
}

view Fan(x: Int) {
  <g transform="translate({x} 33)">
    <circle class="shroud" r="23"/>
    <g class="blades">
      for blade in 0..4 {
        <path d="M0 0 C-9 -8 -7 -20 2 -20 C10 -19 8 -7 0 0" transform="rotate({blade * 90})"/>
      }
    </g>
    <circle class="hub" r="4"/>
  </g>
}

view Frost(amount: F64) {
  <g class="frost">
    <rect
      x="2"
      y="2"
      width={width - 4.0}
      height={height - 4.0}
      rx="6"
      opacity={amount.round_to(2)}
    />
    for i, lump in lumps key i {
      x = 8 + i * 12
      <circle cx={x} cy="1" r={(amount * (7.0 + 7.0 * lump)).round_to(1)}/>
      <path d="M{x - 4} {height} l4 {(amount * 42.0 * lump).round_to(1)} L{x + 4} {height} z"/>
    }
  </g>
}

view Breeze(frost: F64) {
  <g class="breeze" opacity={max(0.7 - frost / 160.0, 0.1).round_to(2)}>
    for stream in 0..5 {
      <path d="M{22 + stream * 26} 72 q{stream * 2 - 4} 40 {stream * 6 - 12} 72"/>
    }
  </g>
}

view Drips() {
  <g class="drips">
    for i, lump in lumps key i {
      <ellipse cx={8 + i * 12} cy="70" rx="1.6" ry="3" style.animation-delay="{-lump * 3.0}s"/>
    }
  </g>
}

// The line that runs the length of the warehouse, and carries hot gas to the coils that draw it.
pub view GasLine(is_flowing: Bool) {
  <g class="gas-line" class.flowing={is_flowing}>
    <path class="pipe" d="M0 22 H360"/>
    <path class="glow" d="M0 22 H360"/>
  </g>
}
