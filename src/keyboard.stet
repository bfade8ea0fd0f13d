// Reads the key that was just pressed.
import extra/term_ui as ui
import extra/tui { Key }
import ./grid { Direction }
import ./walk { Move }

// Letters work in either case, so that Caps Lock makes no difference.
pub fn is_pressed(key: Key) -> Bool {
  ui.is_pressed(key) or (key is :char(letter) and ui.is_pressed(:char(letter.upper_ascii())))
}

pub fn pressed_arrow() -> Direction? {
  if is_pressed(:up) { return :north }
  if is_pressed(:right) { return :east }
  if is_pressed(:down) { return :south }
  if is_pressed(:left) { return :west }
  none
}

pub fn pressed_move() -> Move? {
  if pressed_arrow() is some(direction) { return :step(direction) }
  if is_pressed(:char('z')) { return :turn_left }
  if is_pressed(:char('x')) { return :turn_right }
  if is_pressed(:char('c')) { return :duck_or_stand }
  if is_pressed(:char(' ')) { return :wait }
  none
}
