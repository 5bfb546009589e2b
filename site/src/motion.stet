// The pose that's on the screen, which trails the game while the span swings.
//
// A move takes effect at once, and a new swing starts from wherever the last one had got to. So no
// press has to wait for the picture, and none is lost.
import ./span { Bend, Span }
import ./swing { Pose, Swing, feeding, resting, withdrawing }

// This is none while the span is at rest.
var moving: Pose? = none

pub live is_at_rest = @moving is none

pub fn shown(span: Span) -> Pose { @moving else resting(span) }

pub fn is_reduced() -> Bool { Window.matches_media("(prefers-reduced-motion: reduce)") }

pub fn feed(before: Span, bend: Bend) { perform([feeding(shown(before), before, bend)]) }

// The span swings as far as the shape that was refused, and comes back.
pub fn recoil(span: Span, bend: Bend) {
  out = Swing { ..feeding(shown(span), span, bend), milliseconds: 380.0 }
  perform([out, withdrawing(out.to, span, bend)])
}

pub fn withdraw(from: Span, to: Span, bend: Bend) { perform([withdrawing(shown(from), to, bend)]) }

pub fn reshape(from: Span, to: Span) {
  start = Pose { angles: shown(from).angles, beads: to.bends }
  perform([Swing { from: start, to: resting(to), milliseconds: 600.0 }])
}

pub fn stop() { perform([]) }

action perform(swings: List<Swing>) {
  restart if running

  if not is_reduced() {
    for swing in swings { await follow(swing) }
  }

  @moving = none
}

fn follow(swing: Swing) {
  @moving = swing.from
  began = await Window.next_frame()
  var elapsed = 0.0
  while elapsed < swing.milliseconds {
    elapsed = (await Window.next_frame()) - began
    @moving = swing.pose_at(elapsed)
  }
}
