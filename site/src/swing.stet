// How the span looks between two resting shapes. The rules never depend on any of this.
import ./span { Bend, Span, anchor, base }
import ./spot { Spot, segment_length, spot_of }

// `angles` has each hinge's angle in degrees. The first bead is `shift` segments from the anchor,
// and the rest follow one segment apart.
pub data Pose { angles: List<F64>, beads: List<Bend>, shift: F64 = 1.0 }

pub fn resting(span: Span) -> Pose {
  Pose { angles: span.bends.map(bend => 60.0 * F64(bend.turn)), beads: span.bends }
}

pub fn Pose.joints(self) -> List<Spot> {
  var joints: List<Spot> = [spot_of(anchor), spot_of(base)]
  var heading = 0.0
  for i, angle in @angles {
    heading += angle.to_radians()
    joints.push(joints[i + 1] + Spot { x: heading.cos(), y: -heading.sin() } * segment_length)
  }

  joints
}

// Both poses have the same beads, and the same number of hinges.
pub data Swing { from: Pose, to: Pose, milliseconds: F64 }

// A new bead comes along the tail, and the last one slides under the head.
pub fn feeding(shown: Pose, before: Span, bend: Bend) -> Swing {
  beads = [bend] + before.bends
  to = Pose { ..resting(before.fed(bend)), beads }
  Swing { from: Pose { angles: shown.angles, beads, shift: 0.0 }, to, milliseconds: 520.0 }
}

// The reverse of feeding `bend` to `before`.
pub fn withdrawing(shown: Pose, before: Span, bend: Bend) -> Swing {
  beads = [bend] + before.bends
  to = Pose { ..resting(before), beads, shift: 0.0 }
  Swing { from: Pose { angles: shown.angles, beads }, to, milliseconds: 380.0 }
}

pub fn Swing.pose_at(self, elapsed: F64) -> Pose {
  time = (elapsed / @milliseconds).clamp(0.0, 1.0)
  eased = 1.0 - (1.0 - time).powi(3) * (1.0 + 3.0 * time)
  angles = List.filled_by(@to.angles.size, i => mix(@from.angles[i], @to.angles[i], eased))
  Pose { angles, beads: @to.beads, shift: mix(@from.shift, @to.shift, eased) }
}

fn mix(from: F64, to: F64, part: F64) -> F64 { from + (to - from) * part }
