// A piece that a mouse or a finger is carrying. The draft changes only when it's put down.
import ./changes { Piece, keeps_to_grid, place_of, try_change }
import ./design { Design }
import ./draft
import ./editor
import ./picking
import ./span { Point }
import ./spot { Spot, nearest_corner, nearest_point, spot_of }
import ./undoing

// `grip` is how far from its place the piece was taken hold of.
pub data Carry { piece: Piece, pointer: Int, grip: Spot, to: Point }

var carry: Carry? = none

// A key, or another tab, may take the piece out of the hand.
pub live held = if @carry?.piece == picking.picked { @carry } else { none }

task forget_carry {
  run while @carry is not none and @held is none

  @carry = none
}

// The draft as it would be if the piece were put down now, or as it is if that would be refused.
pub fn preview(design: Design) -> Design {
  carried = @held else return design
  :made(moved) = try_change(design, :move(carried.piece, carried.to)) else return design
  moved
}

// A thing that has just been added goes to the press, whatever else is there.
pub fn take_up(pressed: Piece?, pointer: Int, at: Spot) {
  if @held is some(carried) and carried.pointer != pointer { return }
  if not undoing.is_placing {
    picking.pick(pressed)
    undoing.end_streak()
  }

  @carry = none
  (piece, design) = (picking.picked else return, draft.shown else return)
  to = place_of(piece, design.layout)
  grip = if undoing.is_placing { Spot { x: 0.0, y: 0.0 } } else { at - spot_of(to) }
  @carry = Carry { piece, pointer, grip, to }
  follow(pointer, at)
}

pub fn follow(pointer: Int, at: Spot) {
  (carried, design) = (@held else return, draft.shown else return)
  if carried.pointer != pointer { return }
  spot = at - carried.grip
  is_on_grid = keeps_to_grid(carried.piece, design.layout)
  @carry = Carry {
    ..carried,
    to: if is_on_grid { nearest_corner(spot) } else { nearest_point(spot) },
  }
}

pub fn put_down(pointer: Int) {
  if @held is some(carried) and carried.pointer == pointer { editor.put(carried.to) }
  release(pointer)
}

// The piece stays where the draft has it.
pub fn release(pointer: Int) {
  if @carry?.pointer == pointer { @carry = none }
}
