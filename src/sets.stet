// What std's sets lack.

// Adds the position if it's missing, and otherwise takes it out.
pub fn toggle(edit positions: Set<Size>, position: Size) {
  if not positions.add(position) { positions.swap_remove(position) }
}
