// All that the homeowner supplies, and how it's read.
import json { Json }
import scan
import ./equipment { Coefficient, Inverter, Mounting, Panel }
import ./roof { EdgeWidth, Face, PathSide, keep_out }
import ./units { Celsius, Name }

// The hot extreme is the panel's own temperature, which is well above the air's.
pub data Temperatures { coldest_c: Celsius, hottest_panel_c: Celsius }
  where coldest_c <= hottest_panel_c, "coldest_c can't be above hottest_panel_c"

pub type Faces = List<Face> where it.size > 0, "must have at least one face"

pub type TargetKwh = Int where 1 <= it <= 1_000_000

pub data Design {
  title: Name,
  temperatures: Temperatures,
  panel: Panel,
  inverter: Inverter,
  mounting: Mounting,
  faces: Faces,
  target_kwh: TargetKwh? = none,  // what the household uses in a year
}

Design is Json

// Whether the faces say what panels would make there.
pub fn Design.has_figures(self) -> Bool { @faces.all(face => face.yearly_kwh_per_kw is not none) }

// The number of panels that the inverter's power covers.
pub fn Design.most_panels(self) -> Size { @inverter.max_panel_watts / @panel.watts }

const max_faces_with_figures = 20
const max_panels_with_figures = 200

pub data InvalidDesign { message: Text }

// The message of a type whose range leaves out 1. A `where` can't name a constant, so this asks the
// reader for the words, and they needn't be written twice.
fn rule_of<T: Json + Owned>() -> Text {
  _ = json.decode<T>("1") catch e { return "{e.reason}" }
  panic("the type's range leaves out 1")
}

// An error only says where it is as text. This turns faces[1].paths[0].x_mm into the fields
// faces[], paths[] and x_mm.
fn fields_in(path: Str) -> List<Text> {
  path.split('.').map(field => if field.has('[') { "{field.cut('[').0}[]" } else { copy field })
}

// The range and the unit of a field that's easily given in another unit.
fn rule_for(path: Str) -> Text? {
  fields = fields_in(path)
  match fields {
    ["panel", "voc_percent_per_c" | "vmp_percent_per_c"] => rule_of<Coefficient>()
    [_, .., "clear_edges_mm", "eave" | "ridge" | "left" | "right"] => rule_of<EdgeWidth>()
    [_, .., "width_mm" | "height_mm"] if fields[1..].has("paths[]") => rule_of<PathSide>()
    else => none
  }
}

// Unknown names are refused, since a misspelled "obstacles" would put panels over every vent.
fn decode(source: Str) -> Design {
  json.decode_strict<Design>(source) catch e {
    var message = "{e.reason}"

    // A fraction such as -0.00275 or 17.5 is refused for its digits, before its range is looked at.
    if rule_for(e.path) is some(rule) and e.cause is :invalid and not e.has_own_message() {
      message.add(", and {rule}")
    }

    // Some of the reader's reasons give the line themselves.
    if e.offset is some(at) and not message.contains("line ") {
      message = "line {scan.position(source, at).line}: {message}"
    }

    fail InvalidDesign { message: if e.path.is_empty() { message } else { "{e.path}: {message}" } }
  }
}

fn check_figures(design: Design) {
  if design.faces.find_where(face => face.yearly_kwh_per_kw is none) is some(index) {
    missing = "faces[{index}]: {design.faces[index].name} needs yearly_kwh_per_kw"
    if design.target_kwh is not none {
      fail InvalidDesign { message: "{missing}, as there's a target_kwh" }
    }

    if design.faces.any(face => face.yearly_kwh_per_kw is not none) {
      fail InvalidDesign { message: "{missing}, as another face has it" }
    }

    return
  }

  if design.faces.size > max_faces_with_figures {
    fail InvalidDesign {
      message: "faces: a design with yearly_kwh_per_kw can have up to {max_faces_with_figures} faces",
    }
  }

  if design.most_panels() > max_panels_with_figures {
    fail InvalidDesign {
      message: "inverter.max_panel_watts: in a design with yearly_kwh_per_kw, it can cover up to {max_panels_with_figures} panels",
    }
  }
}

pub fn parse(source: Str) -> Design {
  // A figure or a target is never ignored for want of another figure.
  claim if succeeds and not result.has_figures() {
    result.target_kwh is none and result.faces.all(face => face.yearly_kwh_per_kw is none)
  }

  claim if succeeds {
    every face in result.faces {
      every zone in face.zones() { face.shares_area(keep_out(zone)) }
    }
  }

  design = decode(source)
  for index, face in design.faces {
    if face.stray_zone() is some(zone) {
      fail InvalidDesign { message: "faces[{index}]: {zone.name} is outside this face" }
    }

    if face.rafters.spacing_mm > design.mounting.max_span_mm {
      fail InvalidDesign {
        message: "faces[{index}]: its rafters are too far apart for max_span_mm",
      }
    }
  }

  check_figures(design)
  design
}
