// The surroundings that every level has: the banks, the tower, the wire and the water.
import ./backdrop { reach }
import ./level { Level, tower_edge }
import ./spot { Spot, column, row }

// The grass is drawn this far above a bank's row, which makes it level with the footpath.
pub const turf = 22.0

// The stage draws these once, and the thumbnails share them.
pub view Patterns() {
  <defs>
    <pattern id="stones" width="120" height="64" patternUnits="userSpaceOnUse">
      <rect class="pale-stone" x="60" width="60" height="32"/>
      <path
        class="mortar"
        d="M 0 0 H 120 M 0 32 H 120 M 0 64 H 120 M 0 0 v 32 M 60 0 v 32 M 120 0 v 32 M 30 32 v 32 M 90 32 v 32"
      />
    </pattern>
    <pattern id="bunting" width="150" height="30" patternUnits="userSpaceOnUse">
      <path fill="#ef6a4c" d="M 12 0 h 26 l -13 24 Z"/>
      <path fill="#fdf6e3" d="M 62 0 h 26 l -13 24 Z"/>
      <path fill="#ffd45e" d="M 112 0 h 26 l -13 24 Z"/>
    </pattern>
  </defs>
}

pub view Banks(level: Level) {
  far_edge = Spot { x: column(level.landing.x + 1), y: row(level.landing.y) }

  <g aria-hidden="true">
    <Wire height={row(level.wire_row)}/>
    <Tower top={row(level.wire_row)}/>
    <path class="trestle" d="M -100 0 L -108 70 M -100 0 L -62 70 M 0 0 L -50 80 M -104 40 H -26"/>
    <Bank
      height={row(level.water_row) - row(-1)}
      transform="translate({column(-1)} {row(-1)}) scale(-1 1)"
    />
    <PostOffice transform="translate({far_edge.x + 125.0} {far_edge.y - turf})"/>
    <Bank height={row(level.water_row) - far_edge.y} transform={far_edge.placed()}/>
  </g>
}

// Its corner is at the origin, and it runs off to the right.
view Bank(height: F64, ...g) {
  arch_top = max(height * 0.42, 70.0)

  <g ...>
    <rect class="wall" x="-6" y="-10" width={reach} height={reach}/>
    <rect fill="url(#stones)" x="-6" y="-10" width={reach} height={reach}/>
    <rect class="shade" x="-6" y="-10" width="22" height={reach}/>
    if height > 150.0 {
      for arch in 0..5 {
        <path
          class="arch"
          d="M {80 + 250 * arch} {height + 40.0} V {arch_top + 70.0} a 70 70 0 0 1 140 0 V {height + 40.0}"
        />
      }
    }
    <path
      class="ivy"
      d="M 36 0 q 10 30 -2 62 M 58 0 q -6 16 2 34 M 262 0 q -10 40 4 84 M 284 0 v 40 M 520 0 q 8 30 0 58"
    />
    <rect class="grass" x="-12" y={-turf} width={reach} height="26" rx="12"/>
  </g>
}

view Tower(top: F64) {
  <g class="building" transform="translate({column(tower_edge)} 0)">
    <rect class="plaster" x="-86" y={top - 12.0} width="92" height={row(-1) - top}/>
    for floor in 0..(-top / 130.0).to_int_clamped() {
      <path
        class="window"
        d="M -52 {top + 80.0 + 130.0 * F64(floor)} v -28 a 12 12 0 0 1 24 0 v 28 Z"
      />
    }
    <path class="door" d="M -60 66 v -38 a 20 20 0 0 1 40 0 v 38 Z"/>
    <path class="roof" d="M -96 {top - 10.0} l 56 -54 l 56 54 Z"/>
  </g>
}

view PostOffice(...g) {
  <g class="building" ...>
    <rect class="plaster" x="-55" y="-84" width="110" height="86"/>
    <path class="roof" d="M -66 -82 l 22 -40 h 88 l 22 40 Z"/>
    <path class="door" d="M -40 0 v -32 a 15 15 0 0 1 30 0 v 32 Z"/>
    <rect class="window" x="8" y="-46" width="32" height="26" rx="3"/>
    <text y="-58">"POST"</text>
  </g>
}

view Wire(height: F64) {
  <g transform="translate({column(tower_edge)} {height})">
    <rect fill="url(#bunting)" width={reach} height="28"/>
    <path class="wire" d="M 0 0 H {reach}"/>
  </g>
}

pub view Water(level: Level) {
  <g aria-hidden="true" transform="translate({-reach} {row(level.water_row) - 6.0})">
    <path class="water" d={waves}/>
    <g transform="translate(30 34)"><path class="water deep" d={waves}/></g>
  </g>
}

const waves = "M 0 0" + " q 20 -9 40 0 t 40 0".repeat(100) + " V {reach} H 0 Z"
