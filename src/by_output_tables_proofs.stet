// Why the tables hold the best choices. Each entry has tried every number of panels on its first
// site, so by induction over the sites, no choice makes more than it does.
part of by_output_tables

// What the sites make if the first has `first` panels and the later ones do their best, or none if
// that can't be wired.
spec fn wh_with(
  first: Size,
  site: Site,
  later: [List<Best?>],
  lengths: ChainLengths,
  chains: Int,
  panels: Int,
) -> Int? {
  if lengths.longest == 0 or first > min(site.capacity, panels) { return none }
  used = first.ceil_div(lengths.longest)
  if used > chains or used * lengths.shortest > first { return none }
  rest = try entry(later, chains - used, panels - first)
  first * site.panel_wh + rest.wh
}

spec fn entry(table: [List<Best?>], chains: Int, panels: Int) -> Best? {
  if 0 <= chains < table.size and 0 <= panels < table[chains].size {
    table[chains][panels]
  } else {
    none
  }
}

// The entry makes what it says, and no number of panels below `tried` does better.
spec fn is_settled(
  best: Best?,
  tried: Int,
  site: Site,
  later: [List<Best?>],
  lengths: ChainLengths,
  chains: Int,
  panels: Int,
) -> Bool {
  (if best is some(found) {
    found.first < tried and wh_with(found.first, site, later, lengths, chains, panels) == found.wh
  })
    and every first: Size {
      if first < tried and wh_with(first, site, later, lengths, chains, panels) is some(wh) {
        best is some(found) and (wh < found.wh or (wh == found.wh and first <= found.first))
      }
    }
}

spec fn builds_on(table: [List<Best?>], site: Site, later: [List<Best?>], limits: Limits) -> Bool {
  every chains in 0..=limits.chains {
    every panels in 0..=limits.panels {
      is_settled(
        entry(table, chains, panels),
        panels + 1,
        site,
        later,
        limits.lengths,
        chains,
        panels,
      )
    }
  }
}

spec fn is_for_no_sites(table: [List<Best?>], limits: Limits) -> Bool {
  every chains in 0..=limits.chains {
    every panels in 0..=limits.panels {
      if entry(table, chains, panels) is some(best) {
        panels == 0 and best.wh == 0
      } else {
        panels > 0
      }
    }
  }
}

spec fn are_tables(tables: [Table], sites: [Site], limits: Limits) -> Bool {
  tables.size == sites.size + 1
    and is_for_no_sites(tables[sites.size], limits)
    and every i, site in sites { builds_on(tables[i], site, tables[i + 1], limits) }
}

// Each share fits on its site, in chains of an allowed length.
spec fn all_fit(shares: [Share], sites: [Site], lengths: ChainLengths) -> Bool {
  shares.size == sites.size and every i, share in shares { fits(share, sites[i].capacity, lengths) }
}

proof fn first_and_rest(shares: [Share], sites: [Site]) {
  require 0 < shares.size == sites.size
  claim wh_on_sites(shares, sites)
    == shares[0].panels * sites[0].panel_wh + wh_on_sites(shares[1..], sites[1..])

  prove wh_by_site(shares, sites)[1..] == wh_by_site(shares[1..], sites[1..])
}

// The tables have an entry for any choice, and it makes at least as much.
proof fn within_tables(
  other: [Share],
  sites: [Site],
  tables: [Table],
  limits: Limits,
  chains: Int,
) {
  require limits.lengths.shortest <= limits.lengths.longest and are_tables(tables, sites, limits)
  require all_fit(other, sites, limits.lengths)
  require chains_in(other) <= chains <= limits.chains and panels_in(other) <= limits.panels
  claim entry(tables[0], chains, panels_in(other)) is some(best)
    and wh_on_sites(other, sites) <= best.wh
  decreases other.size

  if other.size > 0 {
    used = other[0].panels.ceil_div(limits.lengths.longest)
    prove used <= other[0].chains
    prove panels_in(other) == other[0].panels + panels_in(other[1..])
    first_and_rest(other, sites)
    within_tables(other[1..], sites[1..], tables[1..], limits, chains - used)
    prove wh_with(other[0].panels, sites[0], tables[1], limits.lengths, chains, panels_in(other))
        is some(wh)
      and wh_on_sites(other, sites) <= wh
  }
}

// The shares are the ones that the tables give for this many chains and panels.
spec fn follows(
  shares: [Share],
  tables: [Table],
  lengths: ChainLengths,
  chains: Int,
  panels: Int,
) -> Bool {
  decreases shares.size

  if shares.size == 0 { return true }
  tables.size > 0
    and lengths.longest > 0
    and entry(tables[0], chains, panels) is some(best)
    and shares[0].panels == best.first
    and shares[0].chains == best.first.ceil_div(lengths.longest)
    and follows(shares[1..], tables[1..], lengths, chains - shares[0].chains, panels - best.first)
}

proof fn makes_its_entry(
  shares: [Share],
  sites: [Site],
  tables: [Table],
  limits: Limits,
  chains: Int,
  panels: Int,
) {
  require limits.lengths.shortest <= limits.lengths.longest and are_tables(tables, sites, limits)
  require 0 <= chains <= limits.chains and 0 <= panels <= limits.panels
  require shares.size == sites.size and follows(shares, tables, limits.lengths, chains, panels)
  require entry(tables[0], chains, panels) is not none
  claim all_fit(shares, sites, limits.lengths) and are_in_fewest_chains(shares, limits.lengths)
  claim chains_in(shares) <= chains and panels_in(shares) == panels
  claim entry(tables[0], chains, panels) is some(best) and wh_on_sites(shares, sites) == best.wh
  decreases shares.size

  if shares.size > 0 {
    first_and_rest(shares, sites)
    makes_its_entry(
      shares[1..],
      sites[1..],
      tables[1..],
      limits,
      chains - shares[0].chains,
      panels - shares[0].panels,
    )
  }
}

// A choice that makes as much, and hasn't fallen behind before `face`, can't get ahead there.
proof fn stays_behind(
  other: [Share],
  shares: [Share],
  sites: [Site],
  tables: [Table],
  limits: Limits,
  chains: Int,
  face: Int,
) {
  require limits.lengths.shortest <= limits.lengths.longest and are_tables(tables, sites, limits)
  require all_fit(other, sites, limits.lengths)
  require chains_in(other) <= chains <= limits.chains and panels_in(other) <= limits.panels
  require shares.size == sites.size
    and follows(shares, tables, limits.lengths, chains, panels_in(other))
  require entry(tables[0], chains, panels_in(other)) is some(best)
    and wh_on_sites(other, sites) == best.wh
  require 0 <= face < shares.size and every j in 0..face { other[j].panels >= shares[j].panels }
  claim other[face].panels <= shares[face].panels
  decreases face

  used = other[0].panels.ceil_div(limits.lengths.longest)
  prove panels_in(other) == other[0].panels + panels_in(other[1..])
  first_and_rest(other, sites)
  within_tables(other[1..], sites[1..], tables[1..], limits, chains - used)
  prove wh_with(other[0].panels, sites[0], tables[1], limits.lengths, chains, panels_in(other))
      is some(wh)
    and wh_on_sites(other, sites) <= wh
  prove other[0].panels <= shares[0].panels
  if face > 0 {
    stays_behind(other[1..], shares[1..], sites[1..], tables[1..], limits, chains - used, face - 1)
  }
}

// Any allowed choice is within the tables, though they leave out inputs that can't have a panel.
proof fn is_in_tables(
  other: [Share],
  sites: [Site],
  tables: [Table],
  given: Limits,
  limits: Limits,
) {
  require limits == Limits { ..given, chains: min(given.chains, given.panels) }
  require limits.lengths.shortest <= limits.lengths.longest and are_tables(tables, sites, limits)
  require is_allowed(other, capacities_of(sites), given)
  claim chains_in(other) <= limits.chains
  claim entry(tables[0], limits.chains, panels_in(other)) is some(best)
    and wh_on_sites(other, sites) <= best.wh

  within_tables(other, sites, tables, limits, limits.chains)
}

proof fn is_best_of_its_size(
  shares: [Share],
  sites: [Site],
  tables: [Table],
  given: Limits,
  limits: Limits,
  panels: Int,
) {
  require limits == Limits { ..given, chains: min(given.chains, given.panels) }
  require limits.lengths.shortest <= limits.lengths.longest and are_tables(tables, sites, limits)
  require 0 <= panels <= limits.panels and entry(tables[0], limits.chains, panels) is not none
  require shares.size == sites.size
    and follows(shares, tables, limits.lengths, limits.chains, panels)
  claim is_best_for_size(shares, sites, given) and panels_in(shares) == panels
  claim entry(tables[0], limits.chains, panels) is some(best)
    and wh_on_sites(shares, sites) == best.wh

  makes_its_entry(shares, sites, tables, limits, limits.chains, panels)
  prove every other: [Share] {
    if is_allowed(other, capacities_of(sites), given) and panels_in(other) == panels {
      wh_on_sites(other, sites) <= wh_on_sites(shares, sites) and chains_in(other) <= limits.chains
    }
  } by {
    is_in_tables(other, sites, tables, given, limits)
  }

  prove every other: [Share] {
    every i in 0..shares.size {
      if is_allowed(other, capacities_of(sites), given)
          and panels_in(other) == panels
          and wh_on_sites(other, sites) == wh_on_sites(shares, sites)
          and every j in 0..i { other[j].panels >= shares[j].panels } {
        other[i].panels <= shares[i].panels
      }
    }
  } by {
    stays_behind(other, shares, sites, tables, limits, limits.chains, i)
  }
}
