// Divides the panels that are wired on a face into series chains.
import ./voltage { ChainLengths }
import ./wiring { Share, can_split }

// The panels of a face are listed in wiring order, and a chain is `size` of them in a row.
pub data Chain { first: Size, size: Size }

// The number of panels up to and including its last.
pub fn Chain.end(self) -> Int { @first + @size }

pub spec fn has_each_panel_once(chains: [Chain], panels: Int) -> Bool {
  chains.all(chain => chain.first + chain.size <= panels) and every panel in 0..panels {
    chains.count(chain => chain.first <= panel < chain.first + chain.size) == 1
  }
}

// Each chain has panels and starts where the one before it stops, and together they have them all.
pub spec fn are_end_to_end(chains: [Chain], panels: Int) -> Bool {
  if chains.is_empty() { return panels == 0 }
  last = chains[chains.size - 1]
  chains[0].first == 0
    and last.first + last.size == panels
    and every chain in chains { chain.size > 0 }
    and every i in 1..chains.size { chains[i].first == chains[i - 1].first + chains[i - 1].size }
}

pub spec fn are_within(chains: [Chain], lengths: ChainLengths) -> Bool {
  every chain in chains { lengths.shortest <= chain.size <= lengths.longest }
}

pub spec fn are_even(chains: [Chain]) -> Bool {
  every chain in chains {
    every other in chains { chain.size <= other.size + 1 }
  }
}

// Divides a share into chains that are as even as they can be.
pub fn split(share: Share, lengths: ChainLengths) -> List<Chain> {
  proved require can_split(share, lengths)
  claim result.size == share.chains and has_each_panel_once(result, share.panels)
  claim are_within(result, lengths)
  claim are_even(result) and are_end_to_end(result, share.panels)

  spec least = share.panels / max(share.chains, 1)
  var chains = List<Chain>(), first = 0
  for made in 0..share.chains {
    invariant can_split(
      Share { panels: share.panels - first, chains: share.chains - made },
      lengths,
    )
    invariant has_each_panel_once(chains, first) and are_end_to_end(chains, first)
    invariant (share.chains - made) * least
      <= share.panels - first
      <= (share.chains - made) * (least + 1)
    invariant every chain in chains { least <= chain.size <= least + 1 }

    size = (share.panels - first).ceil_div(share.chains - made)
    chains.push(Chain { first, size })
    first += size
  }

  chains
}
