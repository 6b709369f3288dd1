// The search behind by_output, which finds the choice that makes the most for each number of
// panels. Outputs are in watt-hours, which keeps them exact.
part by_output_tables_proofs

import ./voltage { ChainLengths }
import ./wiring {
  Limits, Share, are_in_fewest_chains, chains_in, fits, is_allowed, loses_ties_to, panels_in,
}

// A face, with the number of panels that fit there and what each of them would make.
pub data Site { capacity: Size, panel_wh: Size }

// A share for each site, and their totals.
pub data Choice { shares: List<Share>, panels: Size, wh: Int }

pub spec fn capacities_of(sites: [Site]) -> [Size] { sites.map(site => site.capacity) }

pub spec fn wh_by_site(shares: [Share], sites: [Site]) -> [Int] {
  range_list(0, min(shares.size, sites.size)).map(i => shares[i].panels * sites[i].panel_wh)
}

pub spec fn wh_on_sites(shares: [Share], sites: [Site]) -> Int { wh_by_site(shares, sites).sum() }

// No choice with as many panels makes more, and a tie goes to the sites in their listed order.
pub spec fn is_best_for_size(shares: [Share], sites: [Site], limits: Limits) -> Bool {
  is_allowed(shares, capacities_of(sites), limits)
    and are_in_fewest_chains(shares, limits.lengths)
    and every other: [Share] {
      if is_allowed(other, capacities_of(sites), limits) and panels_in(other) == panels_in(shares) {
        wh_on_sites(other, sites) <= wh_on_sites(shares, sites)
          and if wh_on_sites(other, sites) == wh_on_sites(shares, sites) {
            loses_ties_to(other, shares)
          }
      }
    }
}

pub spec fn Choice.is_sound(self, sites: [Site], limits: Limits) -> Bool {
  is_best_for_size(@shares, sites, limits)
    and @panels == panels_in(@shares)
    and @wh == wh_on_sites(@shares, sites)
}

// The most that some sites can make, and the most panels that the first can have while they do.
data Best { wh: Int, first: Size }

// `table[c][p]` is the best for some sites with exactly p panels in up to c chains, or none if they
// can't be wired that way.
type Table = List<List<Best?>>

// Tries each number of panels on a site, with the best that the later sites can do with the rest.
fn best_with(site: Site, later: Table, lengths: ChainLengths, chains: Size, panels: Size) -> Best? {
  claim is_settled(result, panels + 1, site, later, lengths, chains, panels)

  var best: Best? = none
  for first in 0..min(site.capacity, panels) + 1 {
    // The counts go up, and a tie goes to the later one, which favors this site over the rest.
    invariant is_settled(best, first, site, later, lengths, chains, panels)

    share = Share.in_fewest_chains(first, lengths)
    if share.chains > chains or share.chains * lengths.shortest > first { continue }
    rest = later[chains - share.chains][panels - first] else continue
    wh = first * site.panel_wh + rest.wh
    if best is some(so_far) and so_far.wh > wh { continue }
    best = Best { wh, first }
  }

  best
}

fn with_site(site: Site, later: Table, limits: Limits) -> Table {
  claim builds_on(result, site, later, limits)

  List.filled_by(limits.chains + 1, chains => {
    List.filled_by(limits.panels + 1, panels => {
      best_with(site, later, limits.lengths, chains, panels)
    })
  })
}

// Item i is the table for site i and those after it. The last item is that for no sites at all.
fn tables_from(sites: [Site], limits: Limits) -> List<Table> {
  claim are_tables(result, sites, limits)

  var no_sites = List<Best?>.filled(limits.panels + 1, none)
  no_sites[0] = Best { wh: 0, first: 0 }

  var tables = List.filled(sites.size + 1, List.filled(limits.chains + 1, no_sites))
  for i in reverse 0..sites.size { tables[i] = with_site(sites[i], tables[i + 1], limits) }

  tables
}

// Reads off the shares that the tables have for their sites.
fn best_shares(tables: [Table], lengths: ChainLengths, chains: Size, panels: Size) -> List<Share> {
  claim result.size == tables.size - 1 and follows(result, tables, lengths, chains, panels)

  if tables.size == 1 { return [] }
  best = tables[0][chains][panels] else panic("the later sites can wire the rest")
  share = Share.in_fewest_chains(best.first, lengths)
  [share] + best_shares(tables[1..], lengths, chains - share.chains, panels - share.panels)
}

// Returns the best choice for each number of panels that can be wired, including none.
pub fn best_choices(sites: [Site], given: Limits) -> List<Choice> {
  require given.lengths.shortest <= given.lengths.longest
  claim every choice in result { choice.is_sound(sites, given) }
  claim every other: [Share] {
    if is_allowed(other, capacities_of(sites), given) {
      any choice in result { choice.panels == panels_in(other) }
    }
  }

  // Every chain has a panel, so any inputs beyond that would only make the tables larger.
  limits = Limits { ..given, chains: min(given.chains, given.panels) }
  tables = tables_from(sites, limits)
  var choices = List<Choice>()
  for panels in 0..limits.panels + 1 {
    invariant every count in 0..panels {
      if entry(tables[0], limits.chains, count) is not none {
        any choice in choices { choice.panels == count }
      }
    }

    best = tables[0][limits.chains][panels] else continue
    shares = best_shares(tables, limits.lengths, limits.chains, panels)
    proof is_best_of_its_size(shares, sites, tables, given, limits, panels)
    choices.push(Choice { shares, panels, wh: best.wh })
  }

  prove every other: [Share] {
    if is_allowed(other, capacities_of(sites), given) {
      entry(tables[0], limits.chains, panels_in(other)) is not none
    }
  } by {
    is_in_tables(other, sites, tables, given, limits)
  }

  choices
}

// The most output, from the fewest panels that make it.
pub fn most_output(choices: [Choice]) -> Choice {
  choices.max_by(choice => (choice.wh, -choice.panels)) else panic("one choice is to wire nothing")
}

// The fewest panels that reach the target, or none if it's out of reach.
pub fn fewest_to_reach(choices: [Choice], target_wh: Int) -> Choice? {
  choices.filter(choice => choice.wh >= target_wh).min_by(choice => choice.panels)
}
