// A bend is drawn as a colored bead with an arrow on it, on the bridge and in the controls.
import ./span { Bend }

table arrow(bend: Bend) -> Literal {
  :up       => "M -8 4 L 0 -5 L 8 4"
  :straight => "M -8 0 H 8"
  :down     => "M -8 -4 L 0 5 L 8 -4"
}

pub view Bead(bend: Bend, ...g) {
  <g class="bead bend-{bend.name}" data-bend={bend.name} ...>
    <circle r="17"/>
    <path d={arrow(bend)}/>
  </g>
}

// A bead for use outside the picture.
pub view BeadIcon(bend: Bend) {
  <svg viewBox="-20 -20 40 40" aria-hidden="true"><Bead bend={bend}/></svg>
}
