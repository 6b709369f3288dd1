// Why share_by_panels always arrives at a choice. Some choice really gets to each reach, so if a
// group of faces can wire what's left, its first face has a share that leaves the others able to
// wire the rest.
part of by_panels

// A face gets to `total` with `own` chains, if the later faces do their best with the others.
spec fn reaches_by(
  total: Int,
  own: Int,
  capacity: Int,
  later: [Int],
  chains: Int,
  lengths: ChainLengths,
) -> Bool {
  0 <= own <= chains < later.size
    and own * lengths.shortest
      <= total - later[chains - own]
      <= min(capacity, own * lengths.longest)
}

spec fn can_reach(
  total: Int,
  capacity: Int,
  later: [Int],
  chains: Int,
  lengths: ChainLengths,
) -> Bool {
  any own in 0..=chains { reaches_by(total, own, capacity, later, chains, lengths) }
}

spec fn is_reached(reach: [Int], capacity: Int, later: [Int], lengths: ChainLengths) -> Bool {
  every n in 0..reach.size { can_reach(reach[n], capacity, later, n, lengths) }
}

spec fn can_wire(reach: [Int], left: Limits) -> Bool {
  left.chains < reach.size
    and left.panels <= reach[min(left.chains, left.panels / left.lengths.shortest)]
}

// If one more chain brings in more panels, then all of the chains are in use.
spec fn uses_its_chains(reach: [Int], lengths: ChainLengths) -> Bool {
  every n in 1..reach.size {
    if reach[n] > reach[n - 1] { reach[n] >= n * lengths.shortest }
  }
}

proof fn keeps_chains_busy(
  reach: [Int],
  capacity: Int,
  later: [Int],
  lengths: ChainLengths,
  n: Int,
  own: Int,
) {
  require rises_gently(later, lengths) and uses_its_chains(later, lengths) and capacity <= 1 << 56
  require covers(reach, capacity, later, lengths)
  require 1 <= n < reach.size and reaches_by(reach[n], own, capacity, later, n, lengths)
  claim if reach[n] > reach[n - 1] { reach[n] >= n * lengths.shortest }

  if own < n {
    // If the later faces didn't need their last chain, this share would do as well without it.
    share = Share { panels: reach[n] - later[n - own], chains: own }
    prove fits(share, capacity, lengths)
    prove share.panels + later[n - 1 - share.chains] <= reach[n - 1]
  }
}

proof fn has_no_idle_chains(reaches: [List<Int>], capacities: [Size], limits: Limits, from: Int) {
  require are_reaches(reaches, capacities, limits) and 0 <= from <= capacities.size
  require every i, capacity in capacities {
    is_reached(reaches[i], capacity, reaches[i + 1], limits.lengths)
  }

  claim uses_its_chains(reaches[from], limits.lengths)
  decreases capacities.size - from

  if from < capacities.size {
    has_no_idle_chains(reaches, capacities, limits, from + 1)
    (reach, later) = (reaches[from], reaches[from + 1])
    prove every n in 1..reach.size {
      every own in 0..=n {
        if reaches_by(reach[n], own, capacities[from], later, n, limits.lengths)
            and reach[n] > reach[n - 1] {
          reach[n] >= n * limits.lengths.shortest
        }
      }
    } by {
      keeps_chains_busy(reach, capacities[from], later, limits.lengths, n, own)
    }
  }
}

// The panels of a reach never need more chains than they can fill.
proof fn needs_no_more_chains(reach: [Int], lengths: ChainLengths, n: Int, chains: Int) {
  require rises_gently(reach, lengths) and uses_its_chains(reach, lengths)
  require 0 <= n <= chains < reach.size
  claim 0 <= reach[n] and reach[n] <= reach[min(chains, reach[n] / lengths.shortest)]
  decreases n

  if n > 0 and reach[n] == reach[n - 1] { needs_no_more_chains(reach, lengths, n - 1, chains) }
}

// The face takes what the later faces can't wire, or else just enough to fill its own chains.
proof fn takes_the_rest(total: Int, capacity: Int, later: [Int], left: Limits, n: Int, own: Int) {
  spec lengths = left.lengths

  require lengths.shortest <= lengths.longest and left.chains < later.size
  require rises_gently(later, lengths) and uses_its_chains(later, lengths)
  require n <= left.chains and n * lengths.shortest <= left.panels <= total
  require reaches_by(total, own, capacity, later, n, lengths)

  claim any taken in 0..=capacity { can_take(taken, later, lengths, left.chains, left.panels) }

  rest = later[n - own]
  taken = max(own * lengths.shortest, left.panels - rest)
  used = taken.ceil_div(lengths.longest)
  needs_no_more_chains(later, lengths, n - own, left.chains - used)
  if taken != left.panels - rest { prove n - own <= (left.panels - taken) / lengths.shortest }

  // So largest_share stops here, if not before.
  prove can_take(taken, later, lengths, left.chains, left.panels)
}

proof fn some_share_will_do(reach: [Int], capacity: Int, later: [Int], left: Limits) {
  spec lengths = left.lengths

  require lengths.shortest <= lengths.longest and left.chains < later.size
  require rises_gently(later, lengths) and uses_its_chains(later, lengths)
  require is_reached(reach, capacity, later, lengths) and can_wire(reach, left)

  claim any taken in 0..=capacity { can_take(taken, later, lengths, left.chains, left.panels) }

  n = min(left.chains, left.panels / lengths.shortest)
  prove every own in 0..=n {
    if reaches_by(reach[n], own, capacity, later, n, lengths) {
      any taken in 0..=capacity { can_take(taken, later, lengths, left.chains, left.panels) }
    }
  } by {
    takes_the_rest(reach[n], capacity, later, left, n, own)
  }
}
