// Outlines of shapes that the span isn't in.
import ./bead { Bead }
import ./game { Game }
import ./session { Refusal }
import ./span { Bend, Point, Span }
import ./spot { Spot, polyline, spot_of, spots_of }

// An outline leaves out the tail, which never moves.
pub fn outline(span: Span) -> Text { polyline(spots_of(span)[1..]) }

// Where each move that's allowed would leave the span.
pub view Previews(game: Game) {
  <g class="previews" aria-hidden="true">
    for bend in Bend.all {
      next = game.after(bend) else continue
      <g class="preview bend-{bend.name}">
        <polyline class="casing" points={outline(next.span)}/>
        <polyline class="route" points={outline(next.span)}/>
      </g>
    }
  </g>
}

// These go over the caterpillar. One that's on a joint moves aside, so as not to hide that in turn.
pub view PreviewEnds(game: Game) {
  <g class="previews" aria-hidden="true">
    for bend in Bend.all {
      tip = (game.after(bend) else continue).span.tip()
      aside = if game.span.joints.has(tip) {
        Spot { x: -20.0, y: -20.0 }
      } else {
        Spot { x: 0.0, y: 0.0 }
      }
      <g class="preview-end bend-{bend.name}">
        <Bead bend={bend} transform="{(spot_of(tip) + aside).placed()} scale(0.75)"/>
      </g>
    }
  </g>
}

pub view RefusedShape(span: Span, refusal: Refusal) {
  <polyline class="refused-shape" points={outline(span.fed(refusal.bend))}/>
}

pub view ContactMark(at: Point) {
  <g class="contact" role="img" aria-label="The contact" transform={spot_of(at).placed()}>
    <g class="burst">
      <path
        class="flash"
        d="M 0 -36 l 8 17 l 17 -7 l -6 18 l 17 8 l -17 8 l 6 18 l -17 -7 l -8 17 l -8 -17 l -17 7 l 6 -18 l -17 -8 l 17 -8 l -6 -18 l 17 7 Z"
      />
      <path class="cross" d="M -8 -8 L 8 8 M 8 -8 L -8 8"/>
    </g>
  </g>
}
