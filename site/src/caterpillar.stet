// The bridge itself.
import ./bead { Bead }
import ./spot { Spot, along, polyline }
import ./swing { Pose }

// A ramp slopes up from the near bank to the tail. It's a short segment, which begins here.
pub const ramp_foot = Spot { x: -138.0, y: 66.0 }

pub view Caterpillar(pose: Pose) {
  joints = pose.joints()
  (neck, tip) = (joints[joints.size - 2], joints[joints.size - 1])

  <g class="caterpillar">
    <Segment transform="{ramp_foot.turned(-60.0)} scale(0.76 1)"/>
    for i in 0..joints.size - 1 {
      <Segment transform={joints[i].turned(joints[i].degrees_to(joints[i + 1]))}/>
    }
    <polyline class="spine" points={polyline(joints)}/>
    for i, bend in pose.beads key i {
      <Bead bend={bend} transform={along(joints, F64(i) + pose.shift).placed()}/>
    }
    <Hopper transform={joints[0].placed()}/>
    <Head transform={tip.turned(neck.degrees_to(tip))}/>
  </g>
}

// It's drawn from the origin to the right, with a footpath on its back.
view Segment(...g) {
  <g ...>
    <path class="legs" d="M 36 12 v 15 h 5 M 62 12 v 15 h 5"/>
    <path
      class="railing"
      d="M 24 -18 v -17 M 50 -18 v -17 M 76 -18 v -17 M 24 -33 q 13 7 26 0 q 13 7 26 0"
    />
    <rect class="skin" x="-17" y="-17" width="134" height="34" rx="17"/>
    <ellipse class="skin" cx="72" rx="17" ry="20"/>
    <ellipse class="skin" cx="28" rx="17" ry="20"/>
    <ellipse class="skin pale" cx="50" rx="16" ry="21"/>
    <rect class="deck" x="12" y="-23" width="76" height="7" rx="3"/>
  </g>
}

// New beads come out from under it.
view Hopper(...g) {
  <g ...>
    <circle class="hopper" r="21"/>
    <circle class="spokes" r="11"/>
  </g>
}

view Head(...g) {
  <g class="head" ...>
    <path class="hook" d="M 22 10 h 12 a 9 9 0 1 1 -9 11"/>
    <path class="feelers" d="M -6 -24 q -4 -14 -13 -19 M 8 -24 q 3 -14 11 -20"/>
    <circle class="feeler-tip" cx="-19" cy="-43" r="5"/>
    <circle class="feeler-tip" cx="19" cy="-44" r="5"/>
    <circle class="face" r="27"/>
    <circle class="cheek" cx="-9" cy="8" r="6"/>
    <g class="eyes">
      <circle class="eye" cx="-2" cy="-7" r="7.5"/>
      <circle class="eye" cx="14" cy="-7" r="7"/>
      <circle class="pupil" cx="0.5" cy="-7" r="3.5"/>
      <circle class="pupil" cx="16" cy="-7" r="3.5"/>
    </g>
    <path class="mouth" d="M 0 9 q 8 9 16 -1"/>
  </g>
}
