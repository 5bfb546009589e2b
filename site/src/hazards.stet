// The obstacles that differ from level to level. Each is drawn a little larger than the rectangle
// that the rules use, so that a contact is always on something that can be seen.
import ./level { Level }
import ./span { Point }
import ./spot { row, spot_of }

pub view Hazards(level: Level) {
  (wire, water) = (row(level.wire_row), row(level.water_row))

  for i, hazard in level.hazards key i {
    top = spot_of(Point { x: hazard.left, y: hazard.top })
    bottom = spot_of(Point { x: hazard.left, y: hazard.bottom })
    match hazard.kind {
      :mast => <Boat height={water - top.y} transform={top.placed()}/>
      :rock => <Rock height={water - top.y} transform={top.placed()}/>
      :lantern => <Lantern drop={bottom.y - wire} transform={bottom.placed()}/>
      :airship => <Airship transform={top.placed()}/>
      // A Level's type keeps these out of its hazards.
      :water | :bank | :tower | :wire => {}
    }
  }
}

// The top of its mast is at the origin.
view Boat(height: F64, ...g) {
  deck = height - 34.0
  sails = max(1, (deck / 105.0).round().to_int_clamped())
  sail_height = (deck - 44.0) / F64(sails)

  <g class="hazard boat" role="img" aria-label="A mast" ...>
    <path class="rigging" d="M -48 {deck} L 0 10 L 52 {deck}"/>
    <path class="pennant" d="M 2 -12 l 32 9 l -32 9 Z"/>
    <rect class="timber" x="-5" y="-14" width="10" height={height} rx="5"/>
    // A mast that's one row tall has no room for a sail.
    for sail in 0..sails if sail_height > 12.0 {
      <Sail height={sail_height - 12.0} transform="translate(0 {34.0 + sail_height * F64(sail)})"/>
    }
    <path
      class="hull"
      d="M -66 {deck - 4.0} q 66 12 138 -6 q -10 40 -34 54 h -84 q -16 -14 -20 -48 Z"
    />
    <path class="portholes" d="M -28 {deck + 15.0} h 60"/>
  </g>
}

view Sail(height: F64, ...g) {
  <g ...>
    <path
      class="sail"
      d="M -23 0 h 46 q 10 {height / 2.0} 2 {height} q -24 -12 -50 0 q 8 {-height / 2.0} 2 {-height} Z"
    />
    <path d="M -27 0 h 54"/>
  </g>
}

// It's one segment wide, and its top left corner is at the origin.
view Rock(height: F64, ...g) {
  <g class="hazard" role="img" aria-label="A rock" ...>
    <path
      class="crag"
      d="M -22 {height + 40.0} L -10 {height * 0.5} L -15 {height * 0.3} L -8 -4 L 20 -14 L 84 -12 L 108 -2 L 114 {height * 0.4} L 109 {height * 0.6} L 122 {height + 40.0} Z"
    />
    <path
      class="cracks"
      d="M 20 40 l 16 26 l -8 30 M 84 {height * 0.45} l -14 24 l 10 34 M 6 {height * 0.75} l 30 8"
    />
    <path
      class="moss"
      d="M -9 -4 L 20 -14 L 84 -12 L 108 -2 q -6 24 -26 12 q -16 20 -34 2 q -14 14 -28 0 q -22 10 -29 -16 Z"
    />
  </g>
}

// The bottom of the lantern is at the origin.
view Lantern(drop: F64, ...g) {
  <g class="hazard" role="img" aria-label="A lantern" ...>
    <circle class="glow" cy="-20" r="78"/>
    <circle class="glow" cy="-20" r="50"/>
    <path class="cord" d="M 0 {-drop} V -46"/>
    <rect class="timber" x="-11" y="-52" width="22" height="62" rx="3"/>
    <ellipse class="paper" cy="-21" rx="28" ry="26"/>
    <ellipse class="ribs" cy="-21" rx="13" ry="26"/>
  </g>
}

// It's a segment and a half long, and its tail is at the origin.
view Airship(...g) {
  <g class="hazard" role="img" aria-label="An airship" ...>
    <path class="pennant" d="M 50 0 L 16 -35 h -22 l 8 35 l -8 35 h 22 Z"/>
    <rect class="hull" x="52" y="24" width="50" height="22" rx="8"/>
    <ellipse class="sail" cx="75" rx="88" ry="32"/>
    <path class="seams" d="M -12 0 q 87 -30 174 0 q -87 30 -174 0"/>
    <path class="portholes" d="M 63 38 h 30"/>
  </g>
}
