// Shapes on a roof face, in millimeters.

pub data Point { x: Int, y: Int }
pub data Span { left: Int, right: Int }
pub data Rect { left: Int, bottom: Int, right: Int, top: Int }

pub fn Span.width(self) -> Int { @right - @left }
pub fn Span.middle(self) -> Int { @left + @width() / 2 }
pub fn Rect.width(self) -> Int { @right - @left }
pub fn Rect.height(self) -> Int { @top - @bottom }

// Rectangles that only touch don't overlap.
pub fn Rect.overlaps(self, other: Rect) -> Bool {
  claim if not result {
    every x: Int {
      every y: Int { not (@covers(x, y) and other.covers(x, y)) }
    }
  }

  @left < other.right and other.left < @right and @bottom < other.top and other.bottom < @top
}

// Whether it covers the square millimeter whose lower left corner is at x and y.
pub spec fn Rect.covers(self, x: Int, y: Int) -> Bool {
  @left <= x < @right and @bottom <= y < @top
}
