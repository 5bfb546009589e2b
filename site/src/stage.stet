// The picture of the level that's being played.
import ./backdrop { Backdrop }
import ./caterpillar { Caterpillar }
import ./chalk
import ./ghosts { ContactMark, PreviewEnds, Previews, RefusedShape }
import ./gorge { Banks, Patterns, Water }
import ./hazards { Hazards }
import ./level { Level, tower_edge }
import ./motion
import ./plan { Numbers, Outline, Target }
import ./post { Landing, WaitingParcel }
import ./replay
import ./session
import ./snail { Postie }
import ./span { Point, Span }
import ./spot { Spot, column, row }
import ./swing { resting }

pub data Frame { left: F64, top: F64, width: F64, height: F64 }

pub fn Frame.view_box(self) -> Text { "{@left} {@top} {@width} {@height}" }

// Where a pointer is in the picture, which is centered in its element and as large as will fit.
pub fn Frame.spot_under(self, event: PointerEvent) -> Spot {
  scale = min(event.width / @width, event.height / @height)
  Spot {
    x: @left + @width / 2.0 + (event.x - event.width / 2.0) / scale,
    y: @top + @height / 2.0 + (event.y - event.height / 2.0) / scale,
  }
}

// It holds every shape that the span can rest in. The scenery runs on outside it.
pub fn frame_of(level: Level) -> Frame {
  left = column(tower_edge) - 115.0

  // A long span can lie over a near landing, and out past the post office.
  right = max(column(level.landing.x) + 255.0, column(2 * level.start.size) + 45.0)
  (top, bottom) = (row(level.wire_row) - 70.0, row(level.water_row) + 70.0)
  Frame { left, top: top.round(), width: right - left, height: (bottom - top).round() }
}

pub view Stage() {
  live shows_previews = motion.is_at_rest and not replay.is_on

  (level, game) = (session.level, session.game)
  hinges = game.span.bends.map(bend => bend.label).join(", ")

  <svg
    class="stage {level.chapter.name}"
    viewBox={frame_of(level).view_box()}
    role="group"
    aria-label="The bridge. From the base, its hinges are: {hinges}"
  >
    <Patterns/>
    <Backdrop level={level}/>
    <Landing at={level.landing} is_open={game.waiting.is_empty()}/>
    <Banks level={level}/>
    <Hazards level={level}/>
    <Water level={level}/>
    for i, parcel in level.parcels key i {
      <WaitingParcel at={parcel} is_collected={not game.waiting.has(parcel)}/>
    }
    if session.refusal is some(refusal) { <RefusedShape span={game.span} refusal={refusal}/> }
    if @shows_previews { <Previews game={game}/> }
    if chalk.sketch is some(sketch) { <Outline shape={sketch.shape()}/> }
    <MovingParts/>
    <Postie game={game} load={level.parcels.size - game.waiting.size}/>
    if @shows_previews { <PreviewEnds game={game}/> }
    if chalk.sketch is some(sketch) { <Numbers shape={sketch.shape()}/> }
    if not game.is_won() and not replay.is_on { <Targets level={level} waiting={game.waiting}/> }
    if session.refusal is some(refusal) {
      <ContactMark at={refusal.contact.at} key={refusal.bend}/>
    }
  </svg>
}

view Targets(level: Level, waiting: [Point]) {
  for i, parcel in level.parcels if waiting.has(parcel) key i {
    <Target at={parcel} label="Parcel {i + 1}"/>
  }
  <Target at={level.landing} label="The landing"/>
}

// Only this is drawn again on each frame of a swing.
view MovingParts() { <Caterpillar pose={motion.shown(session.game.span)}/> }

// A level as it begins, without the fine detail.
pub view Thumbnail(level: Level) {
  <svg
    class="thumbnail {level.chapter.name}"
    viewBox={frame_of(level).view_box()}
    aria-hidden="true"
  >
    <Banks level={level}/>
    <Hazards level={level}/>
    <Water level={level}/>
    for i, parcel in level.parcels key i { <WaitingParcel at={parcel} is_collected={false}/> }
    <Caterpillar pose={resting(Span(level.start))}/>
  </svg>
}
