// Figures from the data sheets of the panel, the inverter and the mounting system.
import ./geometry { Rect }
import ./units { Amps, Length, Margin, Name, Volts, Watts }

// The lower bound catches a size in inches.
pub type PanelSide = Int where 100 <= it <= 5_000

// Voltage falls as a panel warms. A missing minus sign would hide the peak on a cold morning, and
// so would a fraction or a figure in volts per degree.
pub type Coefficient = Decimal(4)
  where -1 <= it <= -0.15, "must be from -1 to -0.15, in percent per degree, such as -0.27"

// The electrical figures are for standard test conditions, at 25 °C.
pub data Panel {
  model: Name,
  length_mm: PanelSide,
  width_mm: PanelSide,
  watts: Watts,
  voc: Volts,  // open-circuit voltage
  vmp: Volts,  // working voltage, at maximum power
  isc: Amps,   // short-circuit current
  voc_percent_per_c: Coefficient,
  vmp_percent_per_c: Coefficient,
  allows_landscape: Bool = true,
}
  where width_mm <= length_mm, "width_mm can't be more than length_mm",
    vmp < voc, "vmp must be less than voc"

// Whether this panel can lie on a roof at that size, either upright or, if it's allowed, sideways.
pub spec fn Panel.lies_as(self, width: Int, height: Int) -> Bool {
  (width == @width_mm and height == @length_mm)
    or (@allows_landscape and width == @length_mm and height == @width_mm)
}

pub spec fn Panel.fills(self, area: Rect) -> Bool {
  @lies_as(area.right - area.left, area.top - area.bottom)
}

pub type InputCount = Int where 1 <= it <= 1_000

pub data Inverter {
  model: Name,
  max_volts: Volts,
  tracking_min_volts: Volts,
  tracking_max_volts: Volts,
  inputs: InputCount,  // Each has its own tracker, and takes one chain.
  max_isc: Amps,       // for one input
  max_panel_watts: Watts,
}
  where tracking_min_volts < tracking_max_volts, "tracking_min_volts must be below the maximum",
    tracking_max_volts <= max_volts, "tracking_max_volts can't be more than max_volts"

// The lower bound catches a length in inches or feet.
pub type RailLength = Int where 500 <= it <= 100_000

pub data Mounting {
  rail_length_mm: RailLength,  // the longest rail that's sold
  rail_end_mm: Length,         // how far a rail reaches past its last panel and its last foot
  max_span_mm: Length,         // between two feet
  max_overhang_mm: Length,     // from the last foot to the end of the rail
  panel_gap_mm: Margin,
  row_gap_mm: Margin,
} where rail_end_mm <= max_overhang_mm, "rail_end_mm can't be more than max_overhang_mm"
