// Tells a drag from a swipe that scrolls the page. The browser cancels a pointer once it has taken
// it for scrolling, but only after the page has heard it go down, and perhaps move.

// Chromium has decided by the time that a finger has gone 15 pixels.
const slop = 16.0

// A pointer that's held down. Until `is_sure`, it may be scrolling, so only lifting it may do
// anything.
pub type Press { pub readonly pointer: Int, pub readonly is_sure: Bool, x: F64, y: F64 }

pub fn Press.new(event: PointerEvent) -> Press {
  can_scroll = event.touch or event.pen
  Press { pointer: event.id, is_sure: not can_scroll, x: event.client_x, y: event.client_y }
}

// Returns whether this move is part of a drag by the same pointer.
pub fn Press.follow(edit self, event: PointerEvent) -> Bool {
  if event.id != @pointer { return false }
  if (event.client_x - @x).abs() > max((event.client_y - @y).abs(), slop) { @is_sure = true }
  @is_sure
}
