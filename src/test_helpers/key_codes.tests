// Turns the marks that tests write into key presses.

// What a terminal sends for a route's moves. Any other character stands for itself.
pub fn keys_for(route: Str) -> Text {
  arrows = route
    .replace("^", "\x1b[A")
    .replace("v", "\x1b[B")
    .replace(">", "\x1b[C")
    .replace("<", "\x1b[D")
  arrows.replace(".", " ")
}
