// Chooses the chains by what they'd make in a year. Outputs are in watt-hours, which keeps them
// exact.
import ./voltage { ChainLengths }
import ./wiring { Limits, Share }

// A face, with the number of panels that fit there and what each of them would make.
pub data Site { capacity: Size, panel_wh: Size }

// A share for each site, and their totals.
pub data Choice { shares: List<Share>, panels: Size, wh: Int }

// The most that some sites can make, and the most panels that the first can have while they do.
data Best { wh: Int, first: Size }

// `table[c][p]` is the best for some sites with exactly p panels in up to c chains, or none if they
// can't be wired that way.
type Table = List<List<Best?>>

fn in_fewest_chains(panels: Size, lengths: ChainLengths) -> Share {
  Share { panels, chains: panels.ceil_div(lengths.longest) }
}

// Tries each number of panels on a site, with the best that the later sites can do with the rest.
fn best_with(site: Site, later: Table, lengths: ChainLengths, chains: Size, panels: Size) -> Best? {
  var best: Best? = none
  for first in 0..min(site.capacity, panels) + 1 {
    share = in_fewest_chains(first, lengths)
    if share.chains > chains or share.chains * lengths.shortest > first { continue }
    rest = later[chains - share.chains][panels - first] else continue
    wh = first * site.panel_wh + rest.wh
    if best is some(so_far) and so_far.wh > wh { continue }
    best = Best { wh, first }
  }

  best
}

fn with_site(site: Site, later: Table, limits: Limits) -> Table {
  List.filled_by(limits.chains + 1, chains => {
    List.filled_by(limits.panels + 1, panels => {
      best_with(site, later, limits.lengths, chains, panels)
    })
  })
}

// Item i is the table for site i and those after it. The last item is that for no sites at all.
fn tables_from(sites: [Site], limits: Limits) -> List<Table> {
  var no_sites = List<Best?>.filled(limits.panels + 1, none)
  no_sites[0] = Best { wh: 0, first: 0 }

  var tables = List.filled(sites.size + 1, List.filled(limits.chains + 1, no_sites))
  for i in reverse 0..sites.size { tables[i] = with_site(sites[i], tables[i + 1], limits) }
  tables
}

// Reads off the shares that the tables have for the sites from `from` on.
fn best_shares(
  tables: [Table],
  from: Size,
  lengths: ChainLengths,
  chains: Size,
  panels: Size,
) -> List<Share> {
  if from == tables.size - 1 { return [] }
  best = tables[from][chains][panels] else panic("the later sites can wire the rest")
  share = in_fewest_chains(best.first, lengths)
  [share] + best_shares(tables, from + 1, lengths, chains - share.chains, panels - share.panels)
}

// Returns the best choice for each number of panels that can be wired, including none.
pub fn best_choices(sites: [Site], given: Limits) -> List<Choice> {
  require given.lengths.shortest <= given.lengths.longest

  // Every chain has a panel, so any inputs beyond that would only make the tables larger.
  limits = Limits { ..given, chains: min(given.chains, given.panels) }
  tables = tables_from(sites, limits)
  var choices = List<Choice>()
  for panels in 0..limits.panels + 1 {
    best = tables[0][limits.chains][panels] else continue
    shares = best_shares(tables, 0, limits.lengths, limits.chains, panels)
    choices.push(Choice { shares, panels, wh: best.wh })
  }

  choices
}

// The most output, from the fewest panels that make it.
pub fn most_output(choices: [Choice]) -> Choice {
  choices.max_by(choice => (choice.wh, -choice.panels)) else panic("one choice is to wire nothing")
}

// The fewest panels that reach the target, or none if it's out of reach.
pub fn fewest_to_reach(choices: [Choice], target_wh: Int) -> Choice? {
  choices.filter(choice => choice.wh >= target_wh).min_by(choice => choice.panels)
}
