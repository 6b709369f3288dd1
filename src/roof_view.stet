// Draws a bare roof face to scale: its outline, rafters, clear paths, obstacles and dimensions.
import markup
import ./clearance
import ./geometry { Point, Rect }
import ./roof { Face, footprint }
import ./sheet { Font, label, line }

// The most room that a face takes on its sheet, in pixels.
const max_width = 900
const max_height = 560

pub const path_fill = "#fbe3b3"
pub const obstacle_fill = "#52606d"

// Where a face is on its sheet. `scale` is in pixels per millimeter.
pub type View { bounds: Rect, left: Int, top: Int, scale: F64 }

pub fn View.new(face: Face, top: Int) -> View {
  bounds = face.bounds()
  scale = min(F64(max_width) / F64(bounds.width()), F64(max_height) / F64(bounds.height()))
  View { bounds, left: (sheet.width - whole(F64(bounds.width()) * scale)) / 2, top, scale }
}

fn whole(number: F64) -> Int {
  number.round().to_int() else panic("a face's figures are finite")
}

pub fn View.pixels(self, millimeters: Int) -> Int { whole(F64(millimeters) * @scale) }
pub fn View.millimeters(self, pixels: Int) -> Int { whole((F64(pixels) / @scale).ceil()) }
pub fn View.x(self, x: Int) -> Int { @left + @pixels(x - @bounds.left) }
pub fn View.y(self, y: Int) -> Int { @top + @pixels(@bounds.top - y) }

// Places shapes whose coordinates are the face's own millimeters, so that nothing is rounded.
pub fn View.to_scale(self, shapes: [Html]) -> Html {
  scale = @scale.to_fixed(8)
  transform = "translate({@x(0)} {@y(0)}) scale({scale} -{scale})"
  """
    <g transform="{transform}" stroke-width="{@millimeters(1)}">
    {shapes}</g>

    """
}

pub fn rect(kind: Str, area: Rect, fill: Str, stroke: Str = "none", radius: Int = 0) -> Html {
  """
    <rect class="{kind}" x="{area.left}" y="{area.bottom}" width="{area.width()}" height="{area.height()}" rx="{radius}" fill="{fill}" stroke="{stroke}"/>

    """
}

fn polygon(corners: [(Int, Int)], fill: Str, stroke: Str = "none") -> Html {
  points = corners.map(((x, y)) => "{x},{y}").join(" ")
  "<polygon points='{points}' fill='{fill}' stroke='{stroke}'/>\n"
}

fn outline(face: Face, fill: Str) -> Html {
  top = face.slope_mm
  polygon(
    [(0, 0), (face.eave_mm, 0), (face.ridge_right(), top), (face.ridge_left(), top)],
    fill,
    sheet.ink,
  )
}

// These may reach beyond the face, and have to be clipped to it.
fn clear_paths(face: Face) -> List<Html> {
  (bounds, clear, top) = (face.bounds(), face.clear_edges_mm, face.slope_mm)
  low = clearance.side_limits(face, 0, 0)
  high = clearance.side_limits(face, top, top)
  along_edges: List<Html> = [
    rect("path", Rect { ..bounds, top: clear.eave }, path_fill),
    rect("path", Rect { ..bounds, bottom: top - clear.ridge }, path_fill),
    polygon([(0, 0), (low.left, 0), (high.left, top), (face.ridge_left(), top)], path_fill),
    polygon(
      [(face.eave_mm, 0), (low.right, 0), (high.right, top), (face.ridge_right(), top)],
      path_fill,
    ),
  ]

  along_edges + face.keep_outs().map(area => rect("path", area, path_fill))
}

// `pixel` is the size of one, in the same units as the rest.
pub fn rafter(x: Int, bottom: Int, top: Int, pixel: Int) -> Html {
  """
    <line x1="{x}" y1="{bottom}" x2="{x}" y2="{top}" stroke="#a9886a" stroke-dasharray="{6 * pixel} {4 * pixel}"/>

    """
}

fn View.rafters(self, face: Face) -> List<Html> {
  var lines = List<Html>()
  for number in face.rafters.at_or_after(@bounds.left)..=face.rafters.at_or_before(@bounds.right) {
    lines.push(rafter(face.rafters.x(number), 0, face.slope_mm, @millimeters(1)))
  }

  lines
}

// `number` has to differ between sheets, since all.html has them all.
pub fn View.bare_face(self, face: Face, number: Int) -> Html {
  obstacles = face.obstacles.map(zone => rect("obstacle", footprint(zone), obstacle_fill))
  @to_scale([
    "<clipPath id='face{number}'>{outline(face, "none")}</clipPath>\n",
    outline(face, "#f7f8fa"),
    "<g clip-path='url(#face{number})'>{clear_paths(face)}{@rafters(face)}{obstacles}</g>\n",
    outline(face, "none"),
  ])
}

fn View.width_mark(self, name: Str, left: Int, right: Int, y: Int, baseline: Int) -> List<Html> {
  if left == right { return [] }
  (x1, x2) = (@x(left), @x(right))
  [
    line(x1, y, x2, y, sheet.gray),
    line(x1, y - 4, x1, y + 4, sheet.gray),
    line(x2, y - 4, x2, y + 4, sheet.gray),
    label((x1 + x2) / 2, baseline, "{name} {(right - left).with_commas()} mm", Font {
      anchor: :middle,
    }),
  ]
}

// These take 36 pixels above and below the face.
pub fn View.dimensions(self, face: Face) -> List<Html> {
  (x, top, bottom) = (@left - 16, @top, @y(0))
  slope = label(0, 0, "Slope {face.slope_mm.with_commas()} mm", Font { anchor: :middle })
  turned = "translate({x - 7} {(top + bottom) / 2}) rotate(-90)"
  up_the_slope: List<Html> = [
    line(x, top, x, bottom, sheet.gray),
    line(x - 4, top, x + 4, top, sheet.gray),
    line(x - 4, bottom, x + 4, bottom, sheet.gray),
    "<g transform='{turned}'>{slope}</g>\n",
  ]

  up_the_slope
    + @width_mark("Eave", 0, face.eave_mm, bottom + 14, bottom + 31)
    + @width_mark("Ridge", face.ridge_left(), face.ridge_right(), top - 14, top - 21)
}

// Returns the pixel in the middle of the part of an area that's in view.
fn View.middle(self, area: Rect) -> Point {
  Point {
    x: @x((max(area.left, @bounds.left) + min(area.right, @bounds.right)) / 2),
    y: @y((max(area.bottom, @bounds.bottom) + min(area.top, @bounds.top)) / 2),
  }
}

pub fn View.link(self, from: Rect, to: Rect, color: Str) -> Html {
  (start, end) = (@middle(from), @middle(to))
  line(start.x, start.y, end.x, end.y, color, 2)
}

pub fn View.tag(self, area: Rect, text: Str, color: Str) -> Html {
  middle = @middle(area)
  half = 4 + 7 * text.size / 2
  name =
    label(middle.x, middle.y + 4, text, Font { size: 11, is_bold: true, color, anchor: :middle })
  "<rect x='{middle.x - half}' y='{middle.y - 8}' width='{2 * half}' height='16' rx='8' fill='#fff' stroke='{color}'/>{name}"
}
