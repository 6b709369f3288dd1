// Decides how many of the panels that fit are wired, and divides them into series chains. A chain
// stays on one face, so that all its panels get the same sun, and has an input to itself.
import ./voltage { ChainLengths }

// What the inverter can take.
pub data Limits { lengths: ChainLengths, chains: Size, panels: Size }

// One face's part of the system.
pub data Share { panels: Size, chains: Size }

pub spec fn can_split(share: Share, lengths: ChainLengths) -> Bool {
  share.chains * lengths.shortest <= share.panels <= share.chains * lengths.longest
}

// Whether the shares fit on their faces, and the inverter can take them all.
pub spec fn is_allowed(shares: [Share], capacities: [Size], limits: Limits) -> Bool {
  shares.size == capacities.size
    and every i, share in shares {
      share.panels <= capacities[i] and can_split(share, limits.lengths)
    }
    and shares.sum(share => share.chains) <= limits.chains
    and shares.sum(share => share.panels) <= limits.panels
}

// `other` wires no more panels than `chosen`. If it wires as many, it only puts more on a face by
// taking some from an earlier one.
pub spec fn is_no_better(other: [Share], chosen: [Share]) -> Bool {
  extra = other.sum(share => share.panels) - chosen.sum(share => share.panels)
  other.size == chosen.size
    and extra <= 0
    and if extra == 0 {
      every i in 0..chosen.size {
        if other[i].panels > chosen[i].panels {
          any j in 0..i { other[j].panels < chosen[j].panels }
        }
      }
    }
}

// Returns how many more panels one more chain would bring in, on a face with room for `capacity`.
fn gain(capacity: Size, chains: Size, lengths: ChainLengths) -> Int {
  if (chains + 1) * lengths.shortest > capacity or lengths.shortest > lengths.longest { return 0 }
  min(capacity - chains * lengths.longest, lengths.longest)
}

// Gives each input to the face that gains most from it. That finds the best total, because no chain
// on a face gains more than the one before it.
fn chain_counts(capacities: [Size], limits: Limits) -> List<Size> {
  claim result.size == capacities.size
  claim result.sum() <= limits.chains and result.sum() * limits.lengths.shortest <= limits.panels
  claim every i, chains in result {
    chains * limits.lengths.shortest <= min(capacities[i], chains * limits.lengths.longest)
  }

  faces = List.filled_by(capacities.size, i => i)
  var counts = List.filled(capacities.size, Size(0)), reached = 0
  for _ in 0..min(limits.chains, limits.panels / limits.lengths.shortest) {
    face = faces.min_by(i => -gain(capacities[i], counts[i], limits.lengths)) else break
    gained = gain(capacities[face], counts[face], limits.lengths)
    if gained <= 0 or reached >= limits.panels { break }
    counts[face] += 1
    reached += gained
  }

  counts
}

// Returns a share for each face, given how many panels fit there, so that the most are wired.
pub fn share_out(capacities: [Size], limits: Limits) -> List<Share> {
  claim is_allowed(result, capacities, limits)
  claim every other: [Share] {
    if is_allowed(other, capacities, limits) { is_no_better(other, result) }
  }

  // No face's panels would go in fewer chains.
  claim every share in result {
    share.chains == 0 or (share.chains - 1) * limits.lengths.longest < share.panels
  }

  // Every chain starts at its shortest, and grows while the inverter has power to spare.
  counts = chain_counts(capacities, limits)
  var shares = List<Share>(), spare = limits.panels - counts.sum() * limits.lengths.shortest
  for i, chains in counts {
    invariant spare >= 0
    invariant shares.sum(share => share.panels) + spare
      == limits.panels - (counts.sum() - counts[..i].sum()) * limits.lengths.shortest

    least = chains * limits.lengths.shortest
    extra = min(min(capacities[i], chains * limits.lengths.longest) - least, spare)
    shares.push(Share { panels: least + extra, chains })
    spare -= extra
  }

  shares
}

// The panels of a face are listed in wiring order, and a chain is `size` of them in a row.
pub data Chain { first: Size, size: Size }

pub spec fn has_each_panel_once(chains: [Chain], panels: Int) -> Bool {
  chains.all(chain => chain.first + chain.size <= panels) and every panel in 0..panels {
    chains.count(chain => chain.first <= panel < chain.first + chain.size) == 1
  }
}

// Divides a share into chains that are as even as they can be.
pub fn split(share: Share, lengths: ChainLengths) -> List<Chain> {
  proved require can_split(share, lengths)
  claim result.size == share.chains and has_each_panel_once(result, share.panels)
  claim every chain in result { lengths.shortest <= chain.size <= lengths.longest }

  var chains = List<Chain>(), first = 0
  for made in 0..share.chains {
    invariant can_split(
      Share { panels: share.panels - first, chains: share.chains - made },
      lengths,
    )
    invariant has_each_panel_once(chains, first)

    size = (share.panels - first).ceil_div(share.chains - made)
    chains.push(Chain { first, size })
    first += size
  }

  chains
}

// Why a face gets fewer panels than fit on it.
pub table Shortfall | reason: Str {
  voltage           | "chains within the voltage limits can't take more"
  inputs            | "the inverter has no free input"
  power             | "the inverter can't take more power"
}

pub fn shortfall(capacity: Size, share: Share, chains_in_all: Int, limits: Limits) -> Shortfall? {
  if share.panels == capacity { return none }
  if share.panels < share.chains * limits.lengths.longest { return :power }
  if gain(capacity, share.chains, limits.lengths) <= 0 { return :voltage }
  if chains_in_all == limits.chains { :inputs } else { :power }
}
