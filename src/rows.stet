// Where a face's rows end. A place along its wiring order is given as the number of panels before
// it.
import ./geometry { Rect }

// The panels are in wiring order, which finishes each row before it starts the next.
pub fn is_row_end(panels: [Rect], place: Int) -> Bool {
  require 0 < place <= panels.size

  place == panels.size or panels[place - 1].bottom != panels[place].bottom
}
