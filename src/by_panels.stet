// Chooses the chains for a design without yearly figures, so that the most panels are wired.
part by_panels_best_proofs, by_panels_progress_proofs

import ./voltage { ChainLengths }
import ./wiring {
  Limits, Share, are_in_fewest_chains, chains_in, fits, is_allowed, is_in_fewest_chains,
  loses_ties_to, panels_in,
}

// The rule for choosing, which `chosen` has to follow against every other choice.
pub spec fn is_no_better_by_panels(other: [Share], chosen: [Share]) -> Bool {
  other.size == chosen.size
    and panels_in(other) <= panels_in(chosen)
    and if panels_in(other) == panels_in(chosen) { loses_ties_to(other, chosen) }
}

// What's left of the inverter once it has taken a share.
fn left_after(limits: Limits, share: Share) -> Limits {
  Limits { ..limits, chains: limits.chains - share.chains, panels: limits.panels - share.panels }
}

// A group of faces has a reach: `reach[n]` is the most panels that they can hold in up to n chains,
// if power is no limit. This gives that number with one more face in the group.
fn reach_with(capacity: Size, reach: [Int], chains: Size, lengths: ChainLengths) -> Int {
  proved require lengths.shortest <= lengths.longest
  proved require rises_gently(reach, lengths) and chains < reach.size
  claim every share: Share {
    if share.chains <= chains and fits(share, capacity, lengths) {
      share.panels + reach[chains - share.chains] <= result
    }
  } by {
    full_chains_are_best(capacity, reach, chains, lengths, share)
  }

  claim can_reach(result, capacity, reach, chains, lengths)

  // No chain beats a full one, so the face gets all of those that it can, and perhaps one more.
  full = min(chains, capacity / lengths.longest)
  most = full * lengths.longest + reach[chains - full]
  if full == chains or (full + 1) * lengths.shortest > capacity { return most }
  max(most, capacity + reach[chains - full - 1])
}

// Returns a group's whole reach once a face has joined it.
fn with_face(capacity: Size, reach: [Int], lengths: ChainLengths) -> List<Int> {
  proved require lengths.shortest <= lengths.longest and rises_gently(reach, lengths)
  claim rises_gently(result, lengths) and covers(result, capacity, reach, lengths)
  claim is_reached(result, capacity, reach, lengths)

  List.filled_by(reach.size, chains => reach_with(capacity, reach, chains, lengths))
}

// Item i is the reach of face i and those after it. The last item is that of no faces at all.
fn reaches_from(capacities: [Size], limits: Limits) -> List<List<Int>> {
  proved require limits.lengths.shortest <= limits.lengths.longest
  claim are_reaches(result, capacities, limits)
  claim every i, capacity in capacities {
    is_reached(result[i], capacity, result[i + 1], limits.lengths)
  }

  var reaches = List.filled(capacities.size + 1, List.filled(limits.chains + 1, 0))
  for i in reverse 0..capacities.size {
    // Each reach has a figure for every number of chains.
    invariant every reach in reaches {
      reach.size == limits.chains + 1 and rises_gently(reach, limits.lengths)
    }

    // No choice gets beyond a reach.
    invariant every j in i..capacities.size {
      covers(reaches[j], capacities[j], reaches[j + 1], limits.lengths)
    }

    // Some choice gets to it.
    invariant every j in i..capacities.size {
      is_reached(reaches[j], capacities[j], reaches[j + 1], limits.lengths)
    }

    reaches[i] = with_face(capacities[i], reaches[i + 1], limits.lengths)
  }

  reaches
}

// The most panels that a group of faces can wire. The power has to cover every chain at its
// shortest, and from there the chains can grow a panel at a time.
fn most_wired(reach: [Int], limits: Limits) -> Int {
  min(limits.panels, reach[min(limits.chains, limits.panels / limits.lengths.shortest)])
}

// Returns the most that a face can take of `left.panels`, if the later faces have to wire the rest.
fn largest_share(capacity: Size, later: [Int], left: Limits) -> Share {
  proved require left.lengths.shortest <= left.lengths.longest and left.chains < later.size
  proved require any taken in 0..=capacity {
    can_take(taken, later, left.lengths, left.chains, left.panels)
  }

  claim never panics
  claim is_largest(result, capacity, later, left.lengths, left.chains, left.panels)

  for panels in reverse 0..min(capacity, left.panels) + 1 {
    invariant every more in panels..=min(capacity, left.panels) {
      not can_take(more, later, left.lengths, left.chains, left.panels)
    }

    share = Share.in_fewest_chains(panels, left.lengths)
    if share.chains > left.chains or share.chains * left.lengths.shortest > panels { continue }
    if panels + most_wired(later, left_after(left, share)) == left.panels { return share }
  }

  panic("the earlier faces left no more than the others can wire")
}

// Returns a share for each face, given how many panels fit there, so that the most are wired.
// Of the ways to wire that many, it takes the one with the most on the first face, and so on.
pub fn share_by_panels(capacities: [Size], limits: Limits) -> List<Share> {
  claim is_allowed(result, capacities, limits)
  claim are_in_fewest_chains(result, limits.lengths)
  claim every other: [Share] {
    if is_allowed(other, capacities, limits) { is_no_better_by_panels(other, result) }
  }

  // If there's room and power for one chain, something is wired.
  claim if limits.chains > 0
      and limits.lengths.shortest <= min(limits.lengths.longest, limits.panels)
      and any capacity in capacities { limits.lengths.shortest <= capacity } {
    chains_in(result) > 0
  }

  if limits.lengths.shortest > limits.lengths.longest {
    return List.filled(capacities.size, Share { panels: 0, chains: 0 })
  }

  // The total is settled first, and then each face in turn takes all that it can of it.
  reaches = reaches_from(capacities, limits)
  goal = Limits { ..limits, panels: most_wired(reaches[0], limits) }
  proof has_no_idle_chains(reaches, capacities, limits, 0)
  proof needs_no_more_chains(
    reaches[0],
    limits.lengths,
    min(limits.chains, limits.panels / limits.lengths.shortest),
    limits.chains,
  )
  var shares = List<Share>(), left = goal
  for i, capacity in capacities {
    invariant shares.size == i and are_largest(shares, capacities, reaches, goal)
    invariant left.chains == goal.chains - chains_in(shares)
    invariant left.panels == goal.panels - panels_in(shares)

    // This face and the later ones can still wire all that's left.
    invariant can_wire(reaches[i], left)

    proof some_share_will_do(reaches[i], capacity, reaches[i + 1], left)
    share = largest_share(capacity, reaches[i + 1], left)
    shares.push(share)
    left = left_after(left, share)
  }

  prove every other: [Share] {
    if is_allowed(other, capacities, limits) { is_no_better_by_panels(other, shares) }
  } by {
    none_is_better(other, shares, capacities, limits, reaches, goal)
  }

  prove every i, capacity in capacities {
    if limits.chains > 0 and limits.lengths.shortest <= min(capacity, limits.panels) {
      chains_in(shares) > 0
    }
  } by {
    wiring.one_chain_is_allowed(capacities, limits, i)
    wiring.no_panels_without_chains(shares, limits.lengths)
  }

  shares
}
