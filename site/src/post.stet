// The parcels, and the landing that they're bound for.
import ./span { Point }
import ./spot { spot_of }

// It hangs from a balloon, which floats away once it's been collected.
pub view WaitingParcel(at: Point, is_collected: Bool) {
  <g class="waiting" class.collected={is_collected} transform={spot_of(at).placed()}>
    <g class="balloon">
      <path class="string" d="M 0 -14 q -5 -12 0 -26"/>
      <path class="rubber" d="M -4 -38 l 4 -5 c -30 -12 -26 -46 0 -46 s 30 34 0 46 l 4 5 Z"/>
      <path class="shine" d="M -11 -70 q 1 -9 8 -11"/>
    </g>
    <g class="load"><Parcel/></g>
  </g>
}

pub view Parcel(...g) {
  <g class="parcel" ...>
    <rect x="-20" y="-16" width="40" height="32" rx="4"/>
    <path d="M 0 -15 v 30 M -19 0 h 38"/>
  </g>
}

// The ring shows where the tip has to rest, and lights up when nothing is left to collect.
pub view Landing(at: Point, is_open: Bool) {
  <g class="landing" class.open={is_open} transform={spot_of(at).placed()}>
    <path class="jetty" d="M -24 33 H 44 M -8 35 L 44 74"/>
    <circle class="ring" r="25"/>
    <path class="pole" d="M 60 -22 v -72"/>
    <path class="flag" d="M 60 -94 h 42 l -10 13 l 10 13 h -42 Z"/>
  </g>
}
