// Inputs that several modules' tests start from.
import ./design { Design }

pub const house_json: Str = embed "../examples/house.json"

pub fn house() -> Design {
  design.parse(house_json) catch e { panic("the example is valid, but: {e.message}") }
}
