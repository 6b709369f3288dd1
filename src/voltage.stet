// The voltage of panels in series, and how many a chain may have. The arithmetic is exact, so a
// chain that's right on a limit is allowed, and one that's over by any amount isn't.
import ./design { Design }
import ./equipment { Coefficient }
import ./units { Celsius, Hundredths, Volts }

// The data sheet's formula, rated × (1 + percent / 100 × (°C - 25)), in units of 10^-8 V.
spec fn volts_at(rated: Volts, percent: Coefficient, celsius: Int) -> Int {
  rated.units * 1_000_000 + rated.units * percent.units * (celsius - 25)
}

spec fn is_within_limits_at(design: Design, count: Int, celsius: Int) -> Bool {
  panel = design.panel
  inverter = design.inverter
  open = count * volts_at(panel.voc, panel.voc_percent_per_c, celsius)
  working = count * volts_at(panel.vmp, panel.vmp_percent_per_c, celsius)
  open <= inverter.max_volts.units * 1_000_000
    and working >= inverter.tracking_min_volts.units * 1_000_000
    and working <= inverter.tracking_max_volts.units * 1_000_000
}

// The rule for a chain of `count` panels.
pub spec fn is_within_limits(design: Design, count: Int) -> Bool {
  is_within_limits_at(design, count, design.temperatures.coldest_c)
    and is_within_limits_at(design, count, design.temperatures.hottest_panel_c)
}

// No weather between the extremes can take a chain that follows the rule past a limit.
pub proof fn safe_all_year(design: Design, count: Size, celsius: Celsius) {
  require is_within_limits(design, count)
  require design.temperatures.coldest_c <= celsius <= design.temperatures.hottest_panel_c
  claim is_within_limits_at(design, count, celsius)
}

// Exact voltages count millionths of a hundredth of a volt.
const scale = 1_000_000

fn exact_volts(rated: Volts, percent: Coefficient, celsius: Celsius) -> Int {
  claim result == volts_at(rated, percent, celsius) and result > 0

  rated.units * (scale + percent.units * (celsius - 25))
}

fn cold_open(design: Design) -> Int {
  exact_volts(design.panel.voc, design.panel.voc_percent_per_c, design.temperatures.coldest_c)
}

fn working(design: Design, celsius: Celsius) -> Int {
  exact_volts(design.panel.vmp, design.panel.vmp_percent_per_c, celsius)
}

// No chain is possible if `shortest` is more than `longest`.
pub data ChainLengths { shortest: Size, longest: Size } where shortest >= 1

pub fn chain_lengths(design: Design) -> ChainLengths {
  claim every count: Size {
    (result.shortest <= count <= result.longest) == is_within_limits(design, count)
  }

  inverter = design.inverter
  cold = design.temperatures.coldest_c
  hot = design.temperatures.hottest_panel_c

  // Voltage falls with heat, so each limit only has to be tried at one extreme.
  proof falls_with_heat(design.panel.voc, design.panel.voc_percent_per_c, cold, hot)
  proof falls_with_heat(design.panel.vmp, design.panel.vmp_percent_per_c, cold, hot)
  ChainLengths {
    shortest: fewest_to_reach(inverter.tracking_min_volts, working(design, hot)),
    longest: min(
      most_within(inverter.max_volts, cold_open(design)),
      most_within(inverter.tracking_max_volts, working(design, cold)),
    ),
  }
}

fn fewest_to_reach(limit: Volts, per_panel: Int) -> Size {
  require per_panel > 0
  claim every count: Size {
    (count >= result) == (count * per_panel >= limit.units * scale)
  }

  (limit.units * scale).ceil_div(per_panel)
}

fn most_within(limit: Volts, per_panel: Int) -> Size {
  require per_panel > 0
  claim every count: Size {
    (count <= result) == (count * per_panel <= limit.units * scale)
  }

  limit.units * scale / per_panel
}

proof fn falls_with_heat(rated: Volts, percent: Coefficient, cold: Celsius, hot: Celsius) {
  require cold <= hot
  claim every count: Size {
    count * volts_at(rated, percent, hot) <= count * volts_at(rated, percent, cold)
  }
}

// A chain's extremes, for people to read. Each is rounded toward the limit that it has to meet.
pub data ChainVolts { cold_open: Hundredths, cold_working: Hundredths, hot_working: Hundredths }

// Whether `shown` is `exact` rounded up, or down, to a hundredth of a volt.
spec fn is_rounded_up(shown: Hundredths, exact: Int) -> Bool {
  0 <= shown.units * 1_000_000 - exact < 1_000_000
}

spec fn is_rounded_down(shown: Hundredths, exact: Int) -> Bool {
  0 <= exact - shown.units * 1_000_000 < 1_000_000
}

pub fn chain_volts(design: Design, count: Size) -> ChainVolts {
  spec panel = design.panel
  spec cold = design.temperatures.coldest_c
  spec hot = design.temperatures.hottest_panel_c
  claim is_rounded_up(result.cold_open, count * volts_at(panel.voc, panel.voc_percent_per_c, cold))
  claim is_rounded_up(
    result.cold_working,
    count * volts_at(panel.vmp, panel.vmp_percent_per_c, cold),
  )
  claim is_rounded_down(
    result.hot_working,
    count * volts_at(panel.vmp, panel.vmp_percent_per_c, hot),
  )

  // An installer who holds these against the data sheet never passes a bad chain or fails a good
  // one.
  claim is_within_limits(design, count)
    == (result.cold_open <= design.inverter.max_volts
      and result.cold_working <= design.inverter.tracking_max_volts
      and result.hot_working >= design.inverter.tracking_min_volts)

  // The open-circuit voltage needn't be shown hot, as it's lower then.
  proof falls_with_heat(panel.voc, panel.voc_percent_per_c, cold, hot)

  // The two working voltages are the ends of its range.
  proof falls_with_heat(panel.vmp, panel.vmp_percent_per_c, cold, hot)

  cold_working = working(design, design.temperatures.coldest_c)
  hot_working = working(design, design.temperatures.hottest_panel_c)
  ChainVolts {
    cold_open: Hundredths.units((count * cold_open(design)).ceil_div(scale)),
    cold_working: Hundredths.units((count * cold_working).ceil_div(scale)),
    hot_working: Hundredths.units(count * hot_working / scale),
  }
}
