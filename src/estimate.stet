// What a choice of chains would make in a year, and how that's shown.
import ./design { Design }
import ./wiring { Limits, Share, is_allowed, panels_in }

// The outputs that are shown, each rounded down from its exact value.
pub data Estimate { kwh: Int, kwh_by_face: List<Int>, target: Target? }

pub data Target { kwh: Int, outcome: Outcome }

// The most possible is what would be chosen with no target.
pub type Outcome = met(most_kwh: Int, most_panels: Size) | short(kwh: Int)

pub fn Estimate.meets_target(self) -> Bool { @target is some(Target { outcome: :met(_, _), .. }) }

// What each face makes with its share, in thousandths of a kWh.
pub spec fn wh_by_face(shares: [Share], design: Design) -> [Int] {
  range_list(0, min(shares.size, design.faces.size))
    .map(i => shares[i].panels * (design.panel.watts * (design.faces[i].yearly_kwh_per_kw else 0)))
}

pub spec fn wh_of(shares: [Share], design: Design) -> Int { wh_by_face(shares, design).sum() }

pub spec fn meets_target(shares: [Share], design: Design) -> Bool {
  design.target_kwh is some(kwh) and wh_of(shares, design) >= 1_000 * kwh
}

// `other` makes no more than `chosen`, and needs as many panels to make as much.
pub spec fn makes_no_more(other: [Share], chosen: [Share], design: Design) -> Bool {
  wh_of(other, design) <= wh_of(chosen, design)
    and if wh_of(other, design) == wh_of(chosen, design) { panels_in(other) >= panels_in(chosen) }
}

spec fn is_rounded_down(kwh: Int, wh: Int) -> Bool { 0 <= wh - 1_000 * kwh < 1_000 }

// The outputs are those of the shares, and the target is said to be met just if it is.
pub spec fn Estimate.describes(self, shares: [Share], design: Design) -> Bool {
  is_rounded_down(@kwh, wh_of(shares, design))
    and @kwh_by_face.size == wh_by_face(shares, design).size
    and every i, kwh in @kwh_by_face { is_rounded_down(kwh, wh_by_face(shares, design)[i]) }
    and match @target {
      none => design.target_kwh is none
      some(target) => design.target_kwh == target.kwh and match target.outcome {
        :met(_, _) => meets_target(shares, design)
        :short(kwh) => not meets_target(shares, design) and kwh == target.kwh - @kwh
      }
    }
}

pub spec fn is_the_most(most: [Share], design: Design, capacities: [Size], limits: Limits) -> Bool {
  is_allowed(most, capacities, limits) and every other: [Share] {
    if is_allowed(other, capacities, limits) { makes_no_more(other, most, design) }
  }
}

// What's given as the most possible is the output and the size of a choice that nothing beats.
pub spec fn Estimate.gives_the_most(
  self,
  design: Design,
  capacities: [Size],
  limits: Limits,
) -> Bool {
  if @target is some(Target { outcome: :met(kwh, panels), .. }) {
    any most: [Share] {
      is_the_most(most, design, capacities, limits)
        and is_rounded_down(kwh, wh_of(most, design))
        and panels == panels_in(most)
    }
  }
}
