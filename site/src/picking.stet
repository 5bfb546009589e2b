// The piece that's picked in the workshop, and the focus, which is kept with it.
//
// A key picks the piece that has the focus. So only Tab may take the focus to any other piece, or
// a key would act on one that the page doesn't show as picked.
import ./changes { Piece }
import ./complaints
import ./undoing

pub var picked: Piece? = none

pub fn pick(piece: Piece?) {
  if piece == @picked { return }
  @picked = piece
  undoing.end_streak()
  complaints.set_refusal(none)
}

pub fn id_of(piece: Piece) -> HtmlName {
  if piece is :thing(index) { "thing-{index}" } else { "landing" }
}

// Whether the focus was last put on a piece along with the pick, and not by Tab.
var is_focus_with_pick = false

pub fn focus_pick() {
  @is_focus_with_pick = true
  if @picked is some(piece) { Window.focus(id_of(piece)) }
}

pub fn focus_board() { Window.focus("board") }

pub fn hear_focus(piece: Piece) {
  if @picked != piece { @is_focus_with_pick = false }
}

// The browser would give the piece the focus, even if the press is placing another thing.
pub fn hear_mouse_down(piece: Piece, event: PointerEvent) {
  if @picked != piece { event.prevent_default() }
}

// While this is on the page, a piece that loses the pick loses the focus that came with it.
pub view FocusKeeper() {
  task give_up_focus {
    run while @is_focus_with_pick and @picked is none

    if Window.find(".handle", "id").any(((_, has_focus)) => has_focus) { focus_board() }
  }
}
