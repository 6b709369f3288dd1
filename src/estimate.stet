// Sizes the system for a design with yearly figures, and says what it would make.
import ./design { Design, TargetKwh }
import ./roof { Face }
import ./sizing { Choice, Site }
import ./wiring { Limits, Share, chains_in, panels_in }

// The outputs that are shown, each rounded down from its exact value.
pub data Estimate { kwh: Int, kwh_by_face: List<Int>, target: Target? }

pub data Target { kwh: Int, outcome: Outcome }

// The most possible is what would be chosen with no target.
pub type Outcome = met(most_kwh: Int, most_panels: Size) | short(kwh: Int)

pub fn Estimate.meets_target(self) -> Bool { @target is some(Target { outcome: :met(_, _), .. }) }

// What each face makes with its share, in thousandths of a kWh.
spec fn wh_by_face(shares: [Share], design: Design) -> [Int] {
  range_list(0, min(shares.size, design.faces.size))
    .map(i => shares[i].panels * (design.panel.watts * (design.faces[i].yearly_kwh_per_kw else 0)))
}

pub spec fn wh_of(shares: [Share], design: Design) -> Int { wh_by_face(shares, design).sum() }

pub spec fn meets_target(shares: [Share], design: Design) -> Bool {
  design.target_kwh is some(kwh) and wh_of(shares, design) >= 1_000 * kwh
}

// `other` makes no more than `chosen`, and needs as many panels to make as much.
spec fn makes_no_more(other: [Share], chosen: [Share], design: Design) -> Bool {
  wh_of(other, design) <= wh_of(chosen, design)
    and if wh_of(other, design) == wh_of(chosen, design) { panels_in(other) >= panels_in(chosen) }
}

// The rule for choosing, which `chosen` has to follow against every other choice.
pub spec fn is_no_better(other: [Share], chosen: [Share], design: Design) -> Bool {
  (if meets_target(other, design) {
    meets_target(chosen, design) and panels_in(chosen) <= panels_in(other)
  })
    and (meets_target(chosen, design) or makes_no_more(other, chosen, design))
    and if panels_in(other) == panels_in(chosen) {
      wh_of(other, design) <= wh_of(chosen, design)
        and if wh_of(other, design) == wh_of(chosen, design) { wiring.loses_ties_to(other, chosen) }
    }
}

spec fn is_rounded_down(kwh: Int, wh: Int) -> Bool { 0 <= wh - 1_000 * kwh < 1_000 }

// The outputs are those of the shares, and the target is said to be met just if it is.
pub spec fn Estimate.describes(self, shares: [Share], design: Design) -> Bool {
  is_rounded_down(@kwh, wh_of(shares, design))
    and @kwh_by_face.size == wh_by_face(shares, design).size
    and every i, kwh in @kwh_by_face { is_rounded_down(kwh, wh_by_face(shares, design)[i]) }
    and match @target {
      none => design.target_kwh is none
      some(target) => design.target_kwh == target.kwh and match target.outcome {
        :met(_, _) => meets_target(shares, design)
        :short(kwh) => not meets_target(shares, design) and kwh == target.kwh - @kwh
      }
    }
}

spec fn is_the_most(most: [Share], design: Design, capacities: [Size], limits: Limits) -> Bool {
  wiring.is_allowed(most, capacities, limits) and every other: [Share] {
    if wiring.is_allowed(other, capacities, limits) { makes_no_more(other, most, design) }
  }
}

// What's given as the most possible is the output and the size of a choice that nothing beats.
pub spec fn Estimate.gives_the_most(
  self,
  design: Design,
  capacities: [Size],
  limits: Limits,
) -> Bool {
  if @target is some(Target { outcome: :met(kwh, panels), .. }) {
    any most: [Share] {
      is_the_most(most, design, capacities, limits)
        and is_rounded_down(kwh, wh_of(most, design))
        and panels == panels_in(most)
    }
  }
}

// Watts times kWh per kW are watt-hours.
fn panel_wh(design: Design, face: Face) -> Size { design.panel.watts * face.figure() }

fn whole_kwh(wh: Int) -> Int { wh / 1_000 }

fn choose(choices: [Choice], target_kwh: TargetKwh?) -> (Choice, Target?) {
  most = sizing.most_output(choices)
  kwh = target_kwh else return (most, none)
  if sizing.fewest_to_reach(choices, kwh * 1_000) is some(enough) {
    return (enough, Target { kwh, outcome: :met(whole_kwh(most.wh), most.panels) })
  }

  (most, Target { kwh, outcome: :short(kwh - whole_kwh(most.wh)) })
}

// Returns a share for each face, given how many panels fit there, and what those would make.
pub fn share_out(design: Design, capacities: [Size], limits: Limits) -> (List<Share>, Estimate) {
  require design.has_figures() and capacities.size == design.faces.size
  claim wiring.is_allowed(result.0, capacities, limits)
  claim sizing.are_in_fewest_chains(result.0, limits.lengths)
  claim every other: [Share] {
    if wiring.is_allowed(other, capacities, limits) { is_no_better(other, result.0, design) }
  }

  claim result.1.describes(result.0, design) and result.1.gives_the_most(design, capacities, limits)

  // If there's room and power for one chain, something is wired.
  claim every capacity in capacities {
    if limits.chains > 0 and limits.lengths.shortest <= min(capacity, limits.panels) {
      chains_in(result.0) > 0
    }
  }

  sites = List.filled_by(capacities.size, i => {
    Site { capacity: capacities[i], panel_wh: panel_wh(design, design.faces[i]) }
  })

  prove sites.map(site => site.capacity) == capacities
  prove every shares: [Share] {
    sizing.wh_by_site(shares, sites) == wh_by_face(shares, design)
  }

  choices = sizing.best_choices(sites, limits)
  (chosen, target) = choose(choices, design.target_kwh)
  spec most = sizing.most_output(choices)
  prove is_the_most(most.shares, design, capacities, limits)
  prove every other: [Share] {
    if wiring.is_allowed(other, capacities, limits) { is_no_better(other, chosen.shares, design) }
  }

  prove every i, capacity in capacities {
    if limits.chains > 0 and limits.lengths.shortest <= min(capacity, limits.panels) {
      chains_in(chosen.shares) > 0
    }
  } by {
    wiring.one_chain_is_allowed(capacities, limits, i)
    makes_something(wiring.one_chain(capacities.size, i, limits.lengths), design)
    makes_something(chosen.shares, design)
    wiring.no_panels_without_chains(chosen.shares, limits.lengths)
  }

  kwh_by_face =
    List.filled_by(sites.size, i => whole_kwh(chosen.shares[i].panels * sites[i].panel_wh))
  (chosen.shares, Estimate { kwh: whole_kwh(chosen.wh), kwh_by_face, target })
}

proof fn makes_something(shares: [Share], design: Design) {
  require design.has_figures() and shares.size == design.faces.size
  claim (wh_of(shares, design) > 0) == (panels_in(shares) > 0)
}
