// Inputs that several modules' tests start from. In every test file, a helper that's named for a
// house returns a Design, one that ends in _json returns a design's text, and `play` runs a scene.
import json
import ./design { Design }
import ./rendering { Document }
import ./roof { ClearEdges, ClearPath, Face, Rafters, Zone }
import ./units { Volts }
import ./voltage { ChainLengths }
import ./wiring { Limits }

pub const house_json: Str = embed "../examples/house.json"

pub fn house() -> Design {
  design.parse(house_json) catch e { panic("the example is valid, but: {e.message}") }
}

// The example, with a yearly figure for each of its two faces.
pub fn house_with_figures(
  target_kwh: Int? = none,
  south: Int? = 1_400,
  west: Int? = 1_100,
) -> Design {
  var given = Design { ..house(), target_kwh }
  given.faces[0].yearly_kwh_per_kw = south
  given.faces[1].yearly_kwh_per_kw = west
  given
}

// A rectangle with nothing on it, no clear paths, and a rafter every 600 mm.
pub fn bare_face(eave_mm: Int, slope_mm: Int) -> Face {
  Face {
    name: "Bare",
    eave_mm,
    slope_mm,
    ridge_mm: none,
    ridge_start_mm: none,
    rafters: Rafters { first_mm: 300, spacing_mm: 600 },
    clear_edges_mm: ClearEdges { eave: 0, ridge: 0, left: 0, right: 0 },
  }
}

// One face has a row of five panels on four spliced rails, and the other has two rows of three.
pub fn bare_house() -> Design {
  Design { ..house(), faces: [bare_face(6_000, 1_800), bare_face(3_600, 3_464)] }
}

pub fn zone(x_mm: Int, y_mm: Int, width_mm: Int, height_mm: Int, clearance_mm: Int = 0) -> Zone {
  Zone { name: "Vent", x_mm, y_mm, width_mm, height_mm, clearance_mm }
}

pub fn path(
  x_mm: Int,
  y_mm: Int,
  width_mm: Int,
  height_mm: Int,
  clearance_mm: Int = 0,
) -> ClearPath {
  ClearPath { name: "Walkway", x_mm, y_mm, width_mm, height_mm, clearance_mm }
}

// Generated faces are built from these, so that they're the size of a house and things collide.
pub type Across = Int where 0 <= it <= 12_000
pub type Up = Int where 1 <= it <= 6_000
pub type Small = Int where 0 <= it <= 900
pub type Edge = Int where it == 0 or 100 <= it <= 900
pub data SampleZone { x: Across, y: Up, width: Small, height: Small, clearance: Small }

pub data SampleFace {
  shorter_eave: Across,
  shorter_ridge: Across,
  shorter_slope: Small,
  lean: Small?,
  first_rafter: Small,
  rafter_spacing: Small,
  edges: [Edge; 4],
  obstacles: [SampleZone?; 3],
  path: SampleZone?,
}

fn SampleZone.zone(self) -> Zone { zone(@x, @y, @width + 1, @height + 1, @clearance / 2) }

fn SampleZone.path(self) -> ClearPath { path(@x, @y, @width + 100, @height + 100, @clearance / 2) }

pub fn SampleFace.face(self) -> Face {
  Face {
    name: "Sample",
    eave_mm: 12_001 - @shorter_eave,
    slope_mm: 6_000 - 4 * @shorter_slope,
    ridge_mm: 12_000 - @shorter_ridge,
    ridge_start_mm: @lean.map(lean => 5 * lean - 2_000),
    rafters: Rafters { first_mm: @first_rafter - 300, spacing_mm: 300 + @rafter_spacing },
    clear_edges_mm: ClearEdges {
      eave: @edges[0],
      ridge: @edges[1],
      left: @edges[2],
      right: @edges[3],
    },
    obstacles: @obstacles.filter_map(sample => sample.map(each => each.zone())),
    paths: if @path is some(sample) { [sample.path()] } else { [] },
  }
}

pub fn face_with_clear_edges(name: Str, eave_mm: Int, slope_mm: Int) -> Face {
  clear_edges_mm = ClearEdges { eave: 300, ridge: 460, left: 460, right: 460 }
  Face { ..bare_face(eave_mm, slope_mm), name, clear_edges_mm }
}

// A small face has room for 10 panels, and a large one for 21.
pub fn small_face(name: Str) -> Face { face_with_clear_edges(name, 7_000, 4_300) }
pub fn large_face(name: Str) -> Face { face_with_clear_edges(name, 11_400, 5_600) }

pub fn house_with_faces(
  faces: List<Face>,
  watts: Int,
  inputs: Int = 4,
  min_volts: Volts = 120,
) -> Design {
  var given = house()
  given.faces = faces
  given.inverter.max_panel_watts = watts
  given.inverter.inputs = inputs
  given.inverter.tracking_min_volts = min_volts
  given
}

pub type FaceCount = Int where 1 <= it <= 12

pub fn small_faces_json(count: FaceCount) -> Text {
  json.encode(house_with_faces(List.filled(count, small_face("South")), watts: 4_100))
}

// A face with room for these rows of upright panels.
pub fn grid(
  name: Str,
  rows: Int,
  columns: Int,
  yearly_kwh_per_kw: Int? = none,
  whole_rows: Bool = false,
) -> Face {
  rafters = Rafters { first_mm: 100, spacing_mm: 400 }
  face = bare_face(700 + 1_154 * columns, 100 + 1_742 * rows)
  Face { ..face, name, rafters, yearly_kwh_per_kw, whole_rows }
}

// The example's equipment, whose chains have 5 to 13 panels, with six inputs and no landscape rows.
pub fn grid_house(title: Str, faces: List<Face>, target_kwh: Int? = none) -> Design {
  var given = Design { ..house(), title, faces, target_kwh }
  given.panel.allows_landscape = false
  given.inverter.inputs = 6
  given.inverter.max_panel_watts = 25_000
  given
}

pub fn limits(shortest: Size, longest: Size, chains: Size = 9, panels: Size = 999) -> Limits {
  Limits { lengths: ChainLengths { shortest, longest }, chains, panels }
}

// The texts on a sheet that are warnings, as a reader sees them.
pub fn warnings_on(svg: Str) -> List<Text> {
  svg.split('>')
    .filter(piece => piece.starts_with("Check the "))
    .map(piece => piece.trim_suffix("</text").replace("&#39;", "'"))
}

pub fn contents(all: [Document], name: Str) -> Text {
  (all.first_where(document => document.name == name) else panic("the set lacks a file")).contents
}
