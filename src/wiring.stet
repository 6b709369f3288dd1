// What any choice of chains has to be. A choice has a share for each face, and is made by
// by_panels, or by by_output if there are yearly figures. A chain stays on one face, so that all
// its panels get the same sun, and has an input to itself.
import ./voltage { ChainLengths }

// What the inverter can take.
pub data Limits { lengths: ChainLengths, chains: Size, panels: Size }

// One face's part of the system.
pub data Share { panels: Size, chains: Size }

pub spec fn panels_in(shares: [Share]) -> Int { shares.sum(share => share.panels) }
pub spec fn chains_in(shares: [Share]) -> Int { shares.sum(share => share.chains) }

pub spec fn can_split(share: Share, lengths: ChainLengths) -> Bool {
  share.chains * lengths.shortest <= share.panels <= share.chains * lengths.longest
}

pub spec fn fits(share: Share, capacity: Int, lengths: ChainLengths) -> Bool {
  share.panels <= capacity and can_split(share, lengths)
}

// Whether the shares fit on their faces, and the inverter can take them all.
pub spec fn is_allowed(shares: [Share], capacities: [Size], limits: Limits) -> Bool {
  shares.size == capacities.size
    and every i, share in shares { fits(share, capacities[i], limits.lengths) }
    and chains_in(shares) <= limits.chains
    and panels_in(shares) <= limits.panels
}

// Its panels wouldn't go in one chain fewer.
pub spec fn is_in_fewest_chains(share: Share, lengths: ChainLengths) -> Bool {
  share.chains == 0 or (share.chains - 1) * lengths.longest < share.panels
}

pub spec fn are_in_fewest_chains(shares: [Share], lengths: ChainLengths) -> Bool {
  every share in shares { is_in_fewest_chains(share, lengths) }
}

// Its chains may still be too short.
pub fn Share.in_fewest_chains(panels: Size, lengths: ChainLengths) -> Share {
  Share { panels, chains: panels.ceil_div(lengths.longest) }
}

// A tie goes to the faces in their listed order: `other` only puts more on a face than `chosen`
// does by taking some from an earlier one.
pub spec fn loses_ties_to(other: [Share], chosen: [Share]) -> Bool {
  other.size == chosen.size and every i in 0..chosen.size {
    if other[i].panels > chosen[i].panels {
      any j in 0..i { other[j].panels < chosen[j].panels }
    }
  }
}

// A choice with just one chain, of the shortest length, on this face.
pub spec fn one_chain(faces: Int, face: Int, lengths: ChainLengths) -> List<Share> {
  range_list(0, faces).map(i => if i == face {
    Share { panels: lengths.shortest, chains: 1 }
  } else {
    Share { panels: 0, chains: 0 }
  })
}

pub proof fn one_chain_is_allowed(capacities: [Size], limits: Limits, face: Int) {
  spec lengths = limits.lengths
  spec shares = one_chain(capacities.size, face, lengths)

  require 0 <= face < capacities.size and limits.chains > 0
  require lengths.shortest <= min(lengths.longest, min(capacities[face], limits.panels))

  claim is_allowed(shares, capacities, limits) and panels_in(shares) > 0
}

pub proof fn no_panels_without_chains(shares: [Share], lengths: ChainLengths) {
  require every share in shares { can_split(share, lengths) }
  claim if panels_in(shares) > 0 { chains_in(shares) > 0 }
}
