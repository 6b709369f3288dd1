// The kinds of figure that a design has. The ranges are wider than any house needs. They catch
// figures in the wrong unit, and keep the arithmetic exact.

// Distances are whole millimeters, up to 100 m.
pub type Length = Int where 1 <= it <= 100_000
pub type Margin = Int where 0 <= it <= 100_000
pub type Position = Int where -100_000 <= it <= 100_000

pub type Hundredths = Decimal(2)
pub type Volts = Hundredths where 1 <= it <= 2_000
pub type Amps = Hundredths where 0 < it <= 1_000
pub type Watts = Int where 1 <= it <= 10_000_000
pub type Celsius = Int where -90 <= it <= 120

pub type Name = Text where not it.is_blank(), "can't be blank"

pub fn panel_count(count: Int) -> Text { count.with_noun("panel", "panels") }
