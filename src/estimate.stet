// Sizes the system for a design with yearly figures, and says what it would make.
import ./design { Design, TargetKwh }
import ./roof { Face }
import ./sizing { Choice, Site }
import ./wiring { Limits, Share }

// The outputs that are shown, each rounded down from its exact value.
pub data Estimate { kwh: Int, kwh_by_face: List<Int>, target: Target? }

pub data Target { kwh: Int, outcome: Outcome }

// The most possible is what would be chosen with no target.
pub type Outcome = met(most_kwh: Int, most_panels: Size) | short(kwh: Int)

pub fn Estimate.meets_target(self) -> Bool { @target is some(Target { outcome: :met(_, _), .. }) }

// Watts times kWh per kW are watt-hours.
fn panel_wh(design: Design, face: Face) -> Size { design.panel.watts * face.figure() }

fn whole_kwh(wh: Int) -> Int { wh / 1_000 }

fn choose(choices: [Choice], target_kwh: TargetKwh?) -> (Choice, Target?) {
  most = sizing.most_output(choices)
  kwh = target_kwh else return (most, none)
  if sizing.fewest_to_reach(choices, kwh * 1_000) is some(enough) {
    return (enough, Target { kwh, outcome: :met(whole_kwh(most.wh), most.panels) })
  }

  (most, Target { kwh, outcome: :short(kwh - whole_kwh(most.wh)) })
}

// Returns a share for each face, given how many panels fit there, and what those would make.
pub fn share_out(design: Design, capacities: [Size], limits: Limits) -> (List<Share>, Estimate) {
  require design.has_figures() and capacities.size == design.faces.size

  sites = List.filled_by(capacities.size, i => {
    Site { capacity: capacities[i], panel_wh: panel_wh(design, design.faces[i]) }
  })

  (chosen, target) = choose(sizing.best_choices(sites, limits), design.target_kwh)
  kwh_by_face =
    List.filled_by(sites.size, i => whole_kwh(chosen.shares[i].panels * sites[i].panel_wh))
  (chosen.shares, Estimate { kwh: whole_kwh(chosen.wh), kwh_by_face, target })
}
