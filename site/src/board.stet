// The picture of the draft.
import ./backdrop { Backdrop }
import ./caterpillar { Caterpillar }
import ./design { Design, unsolved }
import ./draft
import ./ghosts { ContactMark }
import ./gorge { Banks, Patterns, Water }
import ./hazards { Hazards }
import ./level { Level }
import ./post { Landing, WaitingParcel }
import ./span { Point, Span }
import ./spot { spot_of }
import ./stage { Frame, frame_of }
import ./swing { resting }

// It has room for the furthest landing, so it holds still while the landing moves.
fn frame_for(level: Level) -> Frame { frame_of(Level { ..level, landing: Point { x: 14, y: 0 } }) }

pub view Board(design: Design) {
  level = unsolved(design)

  <svg
    class="board {level.chapter.name}"
    viewBox={frame_for(level).view_box()}
    role="group"
    aria-label="The draft"
  >
    <Patterns/>
    <Backdrop level={level}/>
    <Landing at={level.landing} is_open={false}/>
    <Banks level={level}/>
    <Hazards level={level}/>
    <Water level={level}/>
    <Caterpillar pose={resting(Span(level.start))}/>
    for i, parcel in level.parcels key i { <WaitingParcel at={parcel} is_collected={false}/> }
    <Faults/>
  </svg>
}

view Faults() {
  match draft.verdict {
    some(:touching(contact)) => <ContactMark at={contact.at}/>
    some(:out_of_reach(targets)) => for i, target in targets key i {
      <g
        class="missed"
        role="img"
        aria-label="Out of reach at {target.label()}"
        transform={spot_of(target).placed()}
      >
        <path class="casing" d={no_entry}/>
        <path d={no_entry}/>
      </g>
    }
    else => {}
  }
}

const no_entry = "M -30 30 L 30 -30 A 42.4 42.4 0 0 0 -30 30 A 42.4 42.4 0 0 0 30 -30"
