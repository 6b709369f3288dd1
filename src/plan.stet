// Puts the layout, the wiring and the racking together. Only this module can make a Plan, so
// whatever is drawn or listed meets the claims below.
import ./by_output { is_no_better_by_output, share_by_output }
import ./by_panels { is_no_better_by_panels, share_by_panels }
import ./chains { Chain, are_end_to_end, are_even, are_within, has_each_panel_once, split }
import ./clearance { are_clear, covers_only_free_roof }
import ./design { Design }
import ./equipment { Mounting }
import ./estimate { Estimate }
import ./geometry { Rect }
import ./layout { Layout, Style }
import ./racking { Hardware, Run }
import ./roof { Face }
import ./rows { align, are_aligned, go_upward }
import ./shortfall { Shortfall }
import ./units { Amps, panel_count }
import ./voltage { ChainLengths }
import ./wiring { Limits, Share, can_split, chains_in, is_allowed, is_in_fewest_chains, panels_in }

pub type FacePlan {
  pub readonly face: Face,
  pub readonly tried: List<Layout>,
  pub readonly style: Style,
  pub readonly runs: List<Run>,
  pub readonly panels: List<Rect>,  // in wiring order
  pub readonly chains: List<Chain>,
  first_input: Int,  // The chains go to this input and those after it.
  pub readonly hardware: Hardware,
  pub readonly shortfall: Shortfall?,
}
  claim every panel in @panels { covers_only_free_roof(@face, panel) }
  claim every rail in @hardware.rails { covers_only_free_roof(@face, rail) }
  claim every i in 0..@panels.size {
    every j in 0..i { not @panels[i].overlaps(@panels[j]) }
  }
  claim is_permutation(@panels, @runs.flat_map(run => run.panels))
  claim has_each_panel_once(@chains, @panels.size)
  claim go_upward(@panels) and are_end_to_end(@chains, @panels.size)
  claim @face.whole_rows or are_even(@chains)

spec fn FacePlan.is_mounted(self, mounting: Mounting) -> Bool {
  @hardware.stands_on(@face.rafters, mounting)
    and every panel in @panels { @hardware.carries(panel) }
    and @hardware.has_clamps_for(@panels.size)
}

spec fn FacePlan.keeps_whole_rows(self, lengths: ChainLengths) -> Bool {
  if @face.whole_rows {
    can_split(@share(), lengths)
      and are_aligned(@chains, split(@share(), lengths), @panels, lengths)
  }
}

// The inverter's input for one of the chains, which is also that chain's number on every sheet.
pub fn FacePlan.input(self, chain: Size) -> Int { @first_input + chain }

// How many panels would fit, if they didn't have to be wired.
pub fn FacePlan.capacity(self) -> Size { best_capacity(@tried) }

pub type Plan {
  pub readonly design: Design,
  pub readonly faces: List<FacePlan>,
  pub readonly estimate: Estimate?,  // if the design has yearly figures
}
  claim @faces.size == @design.faces.size
    and every i, each in @faces { each.face == @design.faces[i] }
  claim every each in @faces {
    every area in each.panels { @design.panel.fills(area) }
  }
  claim every each in @faces { each.is_mounted(@design.mounting) }
  claim every each in @faces {
    every chain in each.chains { voltage.is_within_limits(@design, chain.size) }
  }
  claim 1 <= @faces.sum(each => each.chains.size) <= @design.inverter.inputs
  claim @faces.sum(each => each.panels.size) * @design.panel.watts
    <= @design.inverter.max_panel_watts
  claim @design.panel.isc <= @design.inverter.max_isc
  claim inputs_count_on(@faces)
  claim (@estimate is not none) == @design.has_figures()
  claim if @estimate is some(shown) { shown.describes(@faces.map(each => each.share()), @design) }

  // The voltages come from figures that a panel could have, in percent per degree.
  claim -1 <= @design.panel.voc_percent_per_c <= -0.15
    and -1 <= @design.panel.vmp_percent_per_c <= -0.15

  // No clear path is so narrow that its figure could be in inches.
  claim every face in @design.faces {
    clear = face.clear_edges_mm
    [clear.eave, clear.ridge, clear.left, clear.right].all(width => width == 0 or width >= 100)
      and face.paths.all(path => path.width_mm >= 100 and path.height_mm >= 100)
  }

spec fn inputs_count_on(faces: [FacePlan]) -> Bool {
  every i, each in faces {
    each.first_input == 1 + faces[..i].sum(earlier => earlier.chains.size)
  }
}

// Every chain goes to an input that the inverter has, and no other chain goes there.
pub proof fn has_own_input(planned: Plan, face: Size, chain: Size) {
  spec faces = planned.faces

  require face < faces.size and chain < faces[face].chains.size

  claim 1 <= faces[face].input(chain) <= planned.design.inverter.inputs
  claim every i, each in faces {
    every j in 0..each.chains.size {
      if each.input(j) == faces[face].input(chain) { i == face and j == chain }
    }
  }
}

pub type NoPlan =
  | too_much_current(isc: Amps, limit: Amps)
  | no_chain_length(ChainLengths)
  | too_much_power(shortest: Size)
  | too_little_room(most: Size, shortest: Size)

pub fn NoPlan.reason(self) -> Text {
  match self {
    :too_much_current(isc, limit) =>
      "the panel's isc of {isc} A is more than the inverter's max_isc of {limit} A"
    :no_chain_length(lengths) => "a chain needs {panel_count(lengths.shortest)} to start when hot, but more than {lengths.longest} would be over the voltage limit when cold"
    :too_much_power(shortest) =>
      "the shortest chain, of {panel_count(shortest)}, is more than the inverter's max_panel_watts"
    :too_little_room(most, shortest) =>
      "a chain needs {panel_count(shortest)} on one face, but no face has room for more than {most}"
  }
}

// A system is possible, but one of its rails would have no foot. `face` is the first with such a
// rail.
pub data ShortRails { face: Size }

pub fn ShortRails.message(self, design: Design) -> Text {
  "faces[{@face}]: {design.faces[@face].name} would have a rail with no foot, as rail_length_mm is too short for its rafters and overhang"
}

fn best_capacity(tried: [Layout]) -> Size { tried.map(each => each.capacity()).max() else 0 }

fn inverter_limits(design: Design) -> Limits {
  (panel, inverter) = (design.panel, design.inverter)
  if panel.isc > inverter.max_isc { fail NoPlan.too_much_current(panel.isc, inverter.max_isc) }

  lengths = voltage.chain_lengths(design)
  if lengths.shortest > lengths.longest { fail NoPlan.no_chain_length(lengths) }

  most_panels = design.most_panels()
  if most_panels < lengths.shortest { fail NoPlan.too_much_power(lengths.shortest) }

  Limits { lengths, chains: inverter.inputs, panels: most_panels }
}

// Yearly figures decide the shares if there are any. Otherwise the most panels are wired.
fn choose_shares(design: Design, capacities: [Size], limits: Limits) -> (List<Share>, Estimate?) {
  if not design.has_figures() { return (share_by_panels(capacities, limits), none) }
  (shares, estimated) = share_by_output(design, capacities, limits)
  (shares, estimated)
}

// The wire snakes up the face, so that it turns at the end of a row and doesn't cross back.
fn in_wiring_order(runs: [Run]) -> List<Rect> {
  claim is_permutation(result, runs.flat_map(run => run.panels))

  var ordered = List<Rect>(), is_leftward = false
  rows = runs.chunks_by(run => run.panels[0].bottom)
  for at, row in rows {
    invariant is_permutation(ordered, rows[..at].flat_map(done => done).flat_map(run => run.panels))

    across = row.flat_map(run => run.panels)
    ordered.append(if is_leftward { across.reversed() } else { across })
    is_leftward = not is_leftward
  }

  ordered
}

// This needs the rows in order, so that each panel is only compared with those that are level.
fn are_apart(areas: [Rect]) -> Bool {
  claim if result {
    every i in 0..areas.size {
      every j in 0..i { not areas[i].overlaps(areas[j]) }
    }
  }

  claim if result { go_upward(areas) }

  var level_from = 0
  for i, area in areas {
    invariant every j in 0..level_from { areas[j].top <= areas[i - 1].bottom }

    if i > 0 and area.bottom < areas[i - 1].bottom { return false }
    while level_from < i and areas[level_from].top <= area.bottom { level_from += 1 }
    for j in level_from..i {
      if area.overlaps(areas[j]) { return false }
    }
  }

  true
}

fn plan_face(
  design: Design,
  face: Face,
  tried: [Layout],
  share: Share,
  lengths: ChainLengths,
  first_input: Int,
  shortfall: Shortfall?,
) -> FacePlan {
  proved require can_split(share, lengths)
  proved require every each in tried { each.is_for(design.panel) }
  claim if succeeds {
    every area in result.panels { design.panel.fills(area) }
  }

  claim if succeeds { result.is_mounted(design.mounting) }
  claim if succeeds {
    result.face == face and result.tried == tried and result.first_input == first_input
  }

  claim if succeeds {
    result.panels.size == share.panels and result.chains.size == share.chains
  }

  claim if succeeds { are_within(result.chains, lengths) }
  claim if succeeds { result.keeps_whole_rows(lengths) }
  claim if fails { racking.may_miss_rafters(face.rafters, design.mounting) }

  chosen = tried.first_where(each => each.capacity() >= share.panels)
    else panic("a share is no more than the best layout holds")
  runs = chosen.place(share.panels, design.mounting)
  placed = in_wiring_order(runs)
  hardware = racking.mount_all(runs, face.rafters, design.mounting)

  // The search isn't proved, so what it proposes is checked.
  is_sound = placed.size == share.panels
    and are_clear(face, placed)
    and are_clear(face, hardware.rails)
    and are_apart(placed)
  if not is_sound {
    panic("the layout search proposed a layout that breaks the rules")
  }

  even = split(share, lengths)
  FacePlan {
    face,
    tried: copy tried,
    style: chosen.style,
    runs,
    panels: placed,
    chains: if face.whole_rows { align(even, placed, lengths) } else { even },
    first_input,
    hardware,
    shortfall,
  }
}

spec fn FacePlan.share(self) -> Share { Share { panels: @panels.size, chains: @chains.size } }

spec fn limits_of(design: Design) -> Limits {
  Limits {
    lengths: voltage.chain_lengths(design),
    chains: design.inverter.inputs,
    panels: design.inverter.max_panel_watts / design.panel.watts,
  }
}

// Whether a single chain of `size` panels, in these rows, would work.
spec fn is_a_system(design: Design, face: Face, rows: [layout.Row], size: Size) -> Bool {
  (panel, inverter) = (design.panel, design.inverter)
  layout.can_lay(rows, face, panel, design.mounting)
    and size <= rows.sum(row => row.panels)
    and voltage.is_within_limits(design, size)
    and size * panel.watts <= inverter.max_panel_watts
    and panel.isc <= inverter.max_isc
}

pub fn Plan.new(design: Design) -> Plan {
  claim if succeeds { result.design == design }

  // The chains are chosen from as many panels as any rows could hold.
  claim if succeeds {
    every each in result.faces {
      layout.holds_the_most(each.capacity(), each.face, design.panel, design.mounting)
    }
  }

  // Without yearly figures, no other choice of chains wires more panels, or as many with more on an
  // earlier face.
  claim if succeeds and not design.has_figures() {
    every other: [Share] {
      if is_allowed(other, result.faces.map(each => each.capacity()), limits_of(design)) {
        is_no_better_by_panels(other, result.faces.map(each => each.share()))
      }
    }
  }

  // With them, no other choice is better for the target, or for the output.
  claim if succeeds and design.has_figures() {
    every other: [Share] {
      if is_allowed(other, result.faces.map(each => each.capacity()), limits_of(design)) {
        is_no_better_by_output(other, result.faces.map(each => each.share()), design)
      }
    }
  }

  claim if succeeds and result.estimate is some(shown) {
    shown.gives_the_most(design, result.faces.map(each => each.capacity()), limits_of(design))
  }

  claim if succeeds {
    every each in result.faces { is_in_fewest_chains(each.share(), limits_of(design).lengths) }
  }

  // A face with whole_rows has its even chains, with their breaks moved to the ends of its rows.
  claim if succeeds {
    every each in result.faces { each.keeps_whole_rows(limits_of(design).lengths) }
  }

  // Rails are only refused for a face where they're short beside its rafters or the overhang.
  claim if fails ShortRails { face } {
    face < design.faces.size
      and racking.may_miss_rafters(design.faces[face].rafters, design.mounting)
  }

  // Otherwise a design is only refused if no face has room for a chain that the inverter can take.
  claim if fails and not fails ShortRails { .. } {
    every face in design.faces {
      every rows: [layout.Row] {
        every size: Size { not is_a_system(design, face, rows, size) }
      }
    }
  }

  limits = inverter_limits(design)
  tried = design.faces.map(face => layout.try_layouts(face, design.panel, design.mounting))
  capacities = tried.map(layouts => best_capacity(layouts))
  prove every i, face in design.faces {
    layout.holds_the_most(capacities[i], face, design.panel, design.mounting)
  }

  (shares, estimated) = choose_shares(design, capacities, limits)
  chains_in_all = shares.sum(share => share.chains)
  if chains_in_all == 0 {
    most = capacities.max() else panic("a design has a face")
    fail NoPlan.too_little_room(most, limits.lengths.shortest)
  }

  is_target_met = estimated?.meets_target() == true
  var faces = List<FacePlan>(), first_input = 1
  for i, share in shares {
    invariant inputs_count_on(faces) and first_input == 1 + faces.sum(each => each.chains.size)
    invariant faces.size == i and every j, each in faces { each.share() == shares[j] }
    invariant first_input == 1 + chains_in(shares[..i])
    invariant faces.sum(each => each.panels.size) == panels_in(shares[..i])

    shortfall = Shortfall.of(capacities[i], share, chains_in_all, limits, is_target_met)
    faces.push(
      plan_face(design, design.faces[i], tried[i], share, limits.lengths, first_input, shortfall)
    ) catch racking.NoFoot {} {
      fail ShortRails { face: i }
    }

    first_input += share.chains
  }

  prove faces.map(each => each.capacity()) == capacities
  prove faces.map(each => each.share()) == shares
  prove limits == limits_of(design)
  Plan { design, faces, estimate: estimated }
}
