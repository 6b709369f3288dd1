// Chooses the chains for a design with yearly figures, by what they'd make in a year.
import ./by_output_tables as tables { Choice, Site }
import ./design { Design, TargetKwh }
import ./estimate { Estimate, Target, is_the_most, makes_no_more, meets_target, wh_by_face, wh_of }
import ./roof { Face }
import ./wiring {
  Limits, Share, are_in_fewest_chains, chains_in, is_allowed, loses_ties_to, panels_in,
}

// The rule for choosing, which `chosen` has to follow against every other choice.
pub spec fn is_no_better_by_output(other: [Share], chosen: [Share], design: Design) -> Bool {
  (if meets_target(other, design) {
    meets_target(chosen, design) and panels_in(chosen) <= panels_in(other)
  })
    and (meets_target(chosen, design) or makes_no_more(other, chosen, design))
    and if panels_in(other) == panels_in(chosen) {
      wh_of(other, design) <= wh_of(chosen, design)
        and if wh_of(other, design) == wh_of(chosen, design) { loses_ties_to(other, chosen) }
    }
}

// Watts times kWh per kW are watt-hours.
fn panel_wh(design: Design, face: Face) -> Size { design.panel.watts * face.figure() }

fn whole_kwh(wh: Int) -> Int { wh / 1_000 }

// The fewest panels that meet the target. If there's none or it's out of reach, the most output.
fn pick_for_target(choices: [Choice], target_kwh: TargetKwh?) -> (Choice, Target?) {
  most = tables.most_output(choices)
  kwh = target_kwh else return (most, none)
  if tables.fewest_to_reach(choices, kwh * 1_000) is some(enough) {
    return (enough, Target { kwh, outcome: :met(whole_kwh(most.wh), most.panels) })
  }

  (most, Target { kwh, outcome: :short(kwh - whole_kwh(most.wh)) })
}

// Returns a share for each face, given how many panels fit there, and what those would make.
pub fn share_by_output(
  design: Design,
  capacities: [Size],
  limits: Limits,
) -> (List<Share>, Estimate) {
  require design.has_figures() and capacities.size == design.faces.size
  claim is_allowed(result.0, capacities, limits)
  claim are_in_fewest_chains(result.0, limits.lengths)
  claim every other: [Share] {
    if is_allowed(other, capacities, limits) { is_no_better_by_output(other, result.0, design) }
  }

  claim result.1.describes(result.0, design) and result.1.gives_the_most(design, capacities, limits)

  // If there's room and power for one chain, something is wired.
  claim every capacity in capacities {
    if limits.chains > 0 and limits.lengths.shortest <= min(capacity, limits.panels) {
      chains_in(result.0) > 0
    }
  }

  sites = List.filled_by(capacities.size, i => {
    Site { capacity: capacities[i], panel_wh: panel_wh(design, design.faces[i]) }
  })

  prove tables.capacities_of(sites) == capacities
  prove every shares: [Share] {
    tables.wh_by_site(shares, sites) == wh_by_face(shares, design)
  }

  choices = tables.best_choices(sites, limits)
  (chosen, target) = pick_for_target(choices, design.target_kwh)
  spec most = tables.most_output(choices)
  prove is_the_most(most.shares, design, capacities, limits)
  prove every other: [Share] {
    if is_allowed(other, capacities, limits) {
      is_no_better_by_output(other, chosen.shares, design)
    }
  }

  prove every i, capacity in capacities {
    if limits.chains > 0 and limits.lengths.shortest <= min(capacity, limits.panels) {
      chains_in(chosen.shares) > 0
    }
  } by {
    wiring.one_chain_is_allowed(capacities, limits, i)
    makes_something(wiring.one_chain(capacities.size, i, limits.lengths), design)
    makes_something(chosen.shares, design)
    wiring.no_panels_without_chains(chosen.shares, limits.lengths)
  }

  kwh_by_face =
    List.filled_by(sites.size, i => whole_kwh(chosen.shares[i].panels * sites[i].panel_wh))
  (chosen.shares, Estimate { kwh: whole_kwh(chosen.wh), kwh_by_face, target })
}

proof fn makes_something(shares: [Share], design: Design) {
  require design.has_figures() and shares.size == design.faces.size
  claim (wh_of(shares, design) > 0) == (panels_in(shares) > 0)
}
