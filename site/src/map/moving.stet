// Moving a candidate or a member, by a drag or by the arrow keys.
import ../rules/club { MemberNumber }
import ../rules/election { Name }
import ../rules/point { Point }
import ./placing { percent_across, percent_down }

pub type Piece = candidate(Name) | member(MemberNumber)

pub data Move { piece: Piece, to: Point }

// A press on a piece. It's a tap until it first slips too far, and a drag from then on.
data Grip {
  piece: Piece,
  start: Point,
  pointer: Int,
  // Where the press began, in pixels from the window's corner.
  pressed_x: F64,
  pressed_y: F64,
  // From the piece's middle to the pointer, in pixels.
  offset_x: F64,
  offset_y: F64,
  is_drag: Bool = false,
}

fn Grip.is_still_a_tap(self, event: PointerEvent) -> Bool {
  most_pixels = if event.touch or event.pen { 8.0 } else { 4.0 }
  not @is_drag and (event.client_x - @pressed_x).hypot(event.client_y - @pressed_y) <= most_pixels
}

// Turns one map's presses and keys into moves. `on.pick_up` hears each press, even if it stays a
// tap.
pub helper mover(on.pick_up: Piece, on.move: Move) {
  var grip: Grip? = none
  pub live held = @grip?.piece

  pub fn pick_up(piece: Piece, start: Point, event: PointerEvent) {
    if event.button != 0 or @grip is not none { return }
    on.pick_up(piece)
    @grip = Grip {
      piece,
      start,
      pointer: event.id,
      pressed_x: event.client_x,
      pressed_y: event.client_y,
      offset_x: event.x - event.width / 2.0,
      offset_y: event.y - event.height / 2.0,
    }
  }

  pub fn drag(event: PointerEvent) {
    press = @grip else return
    if press.pointer != event.id or press.is_still_a_tap(event) { return }
    @grip = Grip { ..press, is_drag: true }
    scale = F64(point.width) / event.width
    to = point.nearest((event.x - press.offset_x) * scale, (event.y - press.offset_y) * scale)
    on.move(Move { piece: press.piece, to })
  }

  pub fn is_held_by(event: PointerEvent) -> Bool { @grip?.pointer == event.id }

  pub fn let_go() { @grip = none }

  pub fn put_back() {
    press = @grip.take() else return
    on.move(Move { piece: press.piece, to: press.start })
  }

  pub fn nudge(piece: Piece, from: Point, event: KeyEvent) {
    if event.alt or event.ctrl or event.meta { return }
    (across, down) = direction_of(event.key) else return
    event.prevent_default()
    paces = if event.shift { 5 } else { 1 }
    to = point.nearest(F64(from.x + across * paces), F64(from.y + down * paces))
    on.move(Move { piece, to })
  }
}

table direction_of(key: Str) -> (Int, Int)? {
  "ArrowLeft"  => (-1, 0)
  "ArrowRight" => (1, 0)
  "ArrowUp"    => (0, -1)
  "ArrowDown"  => (0, 1)
  else         => none
}

// The box that pieces are dragged across. A drag is measured against it, so it has to be just the
// size of the map.
pub view DragArea(moves: mover, children: view(), ...div) {
  <div
    ...
    on.pointermove={moves.drag(event)}
    on.pointerup={if moves.is_held_by(event) { moves.let_go() }}
    on.pointercancel={if moves.is_held_by(event) { moves.put_back() }}
    on.keydown.escape={moves.put_back()}
  >
    children()
  </div>
}

// A piece's button, inside a DragArea. Its empty `on.pointermove` is needed, since only an element
// that has both that and `on.pointerdown` keeps the pointer. Its moves then bubble up to the
// DragArea even from beyond the map's edge.
pub view Movable(moves: mover, piece: Piece, at: Point, children: view(), ...button) {
  <button
    ...
    style.left="{percent_across(at)}%"
    style.top="{percent_down(at)}%"
    on.pointerdown={moves.pick_up(piece, at, event)}
    on.pointermove={}
    on.keydown={moves.nudge(piece, at, event)}
  >
    children()
  </button>
}
