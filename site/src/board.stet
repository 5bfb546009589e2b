// The picture of the draft.
import ./backdrop { Backdrop }
import ./carry
import ./caterpillar { Caterpillar }
import ./changes { Piece, label_of, place_of }
import ./design { Design, Layout, Thing, is_on_grid, landing_columns, leftmost_column, unsolved }
import ./draft
import ./ghosts { ContactMark }
import ./gorge { Banks, Patterns, Water }
import ./hazards { Hazards }
import ./level { Level }
import ./picking
import ./post { Landing, WaitingParcel }
import ./span { Point, Span, signed }
import ./spot { column, row, spot_of }
import ./stage { Frame, frame_of }
import ./swing { resting }
import ./undoing

// It has room for the furthest landing, so it holds still while the landing moves.
fn frame_for(level: Level) -> Frame {
  frame_of(Level { ..level, landing: Point { x: landing_columns.high, y: 0 } })
}

pub view Board(design: Design) {
  // The piece that a press landed on, until the picture hears that press too.
  var pressed: Piece? = none

  (level, frame) = (unsolved(design), frame_for(unsolved(design)))

  <picking.FocusKeeper/>
  <svg
    id="board"
    tabindex="-1"
    autofocus
    class="board {level.chapter.name}"
    viewBox={frame.view_box()}
    role="group"
    aria-label="The draft"
    on.pointerdown={
      piece = @pressed.take()
      if event.button == 0 { carry.take_up(piece, event.id, frame.spot_under(event)) }
    }
    on.pointermove={carry.follow(event.id, frame.spot_under(event))}
    on.pointerup={
      carry.put_down(event.id)

      // Any sooner, the focus might scroll the picture from under the pointer.
      picking.focus_pick()
    }
    on.pointercancel={
      carry.release(event.id)
      picking.focus_pick()
    }
  >
    <Patterns/>
    <Backdrop level={level}/>
    <Landing at={level.landing} is_open={false}/>
    <Banks level={level}/>
    <Hazards level={level}/>
    <Water level={level}/>
    <Grid layout={design.layout}/>
    <Caterpillar pose={resting(Span(level.start))}/>
    for i, parcel in level.parcels key i { <WaitingParcel at={parcel} is_collected={false}/> }
    <Faults/>
    if carry.held is some(carried) and carried.to != place_of(carried.piece, design.layout) {
      <Barred at={carried.to} label="Not allowed at {carried.to.label()}"/>
    }

    // The hazards are large, so they go underneath.
    for i, thing in design.layout.things if thing.sort != :parcel key i {
      <Handle piece={:thing(i)} layout={design.layout} on.grab={@pressed = :thing(i)}/>
    }
    <Handle piece={:landing} layout={design.layout} on.grab={@pressed = :landing}/>
    for i, thing in design.layout.things if thing.sort == :parcel key i {
      <Handle piece={:thing(i)} layout={design.layout} on.grab={@pressed = :thing(i)}/>
    }
  </svg>
}

// The points that a parcel or the landing can be on, with the numbers of the columns and rows.
view Grid(layout: Layout) {
  last_column = if picking.picked == :landing { landing_columns.high } else { layout.landing.x }
  points = grid_path(layout, last_column)

  <g class="grid" aria-hidden="true">
    <path class="casing" d={points}/>
    <path d={points}/>
    for x in leftmost_column + 1..=landing_columns.high by 2 {
      <text x={column(x)} y={row(layout.water_row) + 50.0}>{signed(x)}</text>
    }
    for y in layout.water_row..=layout.wire_row {
      <text x={column(leftmost_column - 2)} y={row(y) + 10.0}>{signed(y)}</text>
    }
  </g>
}

fn grid_path(layout: Layout, last_column: Int) -> Text {
  var path = ""
  for y in layout.water_row + 1..layout.wire_row {
    for x in leftmost_column..=last_column {
      if is_on_grid(Point { x, y }) { path.add("M {spot_of(Point { x, y }).pair()} h 0.1 ") }
    }
  }

  path
}

// What a piece's drawing covers, measured from its place.
fn extent_of(piece: Piece, layout: Layout) -> Frame {
  :thing(index) = piece else return Frame { left: -48.0, top: -48.0, width: 96.0, height: 96.0 }
  Thing { sort, at } = layout.things[index]
  (depth, drop) = (row(layout.water_row) - row(at.y), row(at.y) - row(layout.wire_row))
  match sort {
    :parcel => Frame { left: -48.0, top: -90.0, width: 96.0, height: 134.0 }
    :mast => Frame { left: -45.0, top: -40.0, width: 90.0, height: depth + 55.0 }
    :rock => Frame { left: -30.0, top: -40.0, width: 160.0, height: depth + 55.0 }
    :lantern => Frame { left: -45.0, top: -drop, width: 90.0, height: drop + 40.0 }
    :airship => Frame { left: -30.0, top: -48.0, width: 205.0, height: 100.0 }
  }
}

// A button over a piece, which shows its place.
view Handle(piece: Piece, layout: Layout, on.grab) {
  (at, extent) = (place_of(piece, layout), extent_of(piece, layout))

  // Tab passes over a piece without selecting it, on its way to the buttons.
  fn hear(event: KeyEvent) {
    // A finger may be holding another, which doesn't yet have the focus.
    if carry.held is not none { return }
    if event.key is "Enter" | " " {
      event.prevent_default()
      picking.pick(piece)
      undoing.end_streak()
    } else if event.key.starts_with("Arrow") or event.key is "Delete" | "Backspace" {
      picking.pick(piece)
    }
  }

  <g
    id={picking.id_of(piece)}
    class="handle"
    transform={spot_of(at).placed()}
    role="button"
    tabindex="0"
    aria-label={label_of(piece, layout)}
    aria-pressed={picking.picked == piece}
    on.pointerdown={on.grab()}
    on.mousedown={picking.hear_mouse_down(piece, event)}
    // A screen reader's click comes with no press.
    on.click={if event.click_count == 0 { picking.pick(piece) }}
    on.focus={picking.hear_focus(piece)}
    on.keydown={hear(event)}
  >
    <rect x={extent.left} y={extent.top} width={extent.width} height={extent.height} rx="24"/>
    <circle r="8"/>
    <text y="62">{at.label()}</text>
  </g>
}

view Faults() {
  match draft.verdict {
    some(:touching(contact)) => <ContactMark at={contact.at}/>
    some(:out_of_reach(targets)) => for i, target in targets key i {
      <Barred at={target} label="Out of reach at {target.label()}"/>
    }
    else => {}
  }
}

view Barred(at: Point, label: Str) {
  <g class="barred" role="img" aria-label={label} transform={spot_of(at).placed()}>
    <path class="casing" d={no_entry}/>
    <path d={no_entry}/>
  </g>
}

const no_entry = "M -30 30 L 30 -30 A 42.4 42.4 0 0 0 -30 30 A 42.4 42.4 0 0 0 30 -30"
