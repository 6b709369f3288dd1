// Why no choice of chains is better than the one that share_by_panels makes. No choice gets beyond
// the reaches, so none has a larger total. One with the same total and more on a face would have
// passed largest_share's test there, and been taken.
part of by_panels

// One more chain never loses a panel, and never adds more than a full chain's.
spec fn rises_gently(reach: [Int], lengths: ChainLengths) -> Bool {
  reach.size > 0
    and reach[0] == 0
    and every n in 1..reach.size { reach[n - 1] <= reach[n] <= reach[n - 1] + lengths.longest }
}

proof fn rises_between(reach: [Int], lengths: ChainLengths, low: Int, high: Int) {
  require rises_gently(reach, lengths) and 0 <= low <= high < reach.size
  claim reach[low] <= reach[high] <= reach[low] + (high - low) * lengths.longest
}

// `reach` allows for any share on a face, together with the best that the later faces can do.
spec fn covers(reach: [Int], capacity: Int, later: [Int], lengths: ChainLengths) -> Bool {
  reach.size == later.size and every n in 0..reach.size {
    every share: Share {
      if share.chains <= n and fits(share, capacity, lengths) {
        share.panels + later[n - share.chains] <= reach[n]
      }
    }
  }
}

// No share does better than all the full chains that a face can have, or those and one more.
proof fn full_chains_are_best(
  capacity: Size,
  reach: [Int],
  chains: Size,
  lengths: ChainLengths,
  share: Share,
) {
  require lengths.longest > 0 and rises_gently(reach, lengths)
  require share.chains <= chains < reach.size and fits(share, capacity, lengths)

  spec full = min(chains, capacity / lengths.longest)
  claim share.panels + reach[chains - share.chains]
    <= if share.chains <= full {
      full * lengths.longest + reach[chains - full]
    } else {
      capacity + reach[chains - full - 1]
    }

  if share.chains <= full {
    // Each chain that's passed on brings in no more than it would have here.
    rises_between(reach, lengths, chains - full, chains - share.chains)
  } else {
    // One more chain fills the face, so any after that are only lost to the later faces.
    rises_between(reach, lengths, chains - share.chains, chains - full - 1)
  }
}

spec fn are_reaches(reaches: [List<Int>], capacities: [Size], limits: Limits) -> Bool {
  reaches.size == capacities.size + 1
    and every reach in reaches {
      reach.size == limits.chains + 1 and rises_gently(reach, limits.lengths)
    }
    and every n in 0..=limits.chains { reaches[capacities.size][n] == 0 }
    and every i, capacity in capacities {
      covers(reaches[i], capacity, reaches[i + 1], limits.lengths)
    }
}

// No choice gets beyond the reach of the faces from `from` on.
proof fn within_reach(
  other: [Share],
  capacities: [Size],
  limits: Limits,
  reaches: [List<Int>],
  from: Int,
  chains: Int,
) {
  require is_allowed(other, capacities, limits) and are_reaches(reaches, capacities, limits)
  require 0 <= from <= other.size and chains_in(other[from..]) <= chains <= limits.chains
  claim panels_in(other[from..]) <= reaches[from][chains]
  claim chains_in(other[from..]) * limits.lengths.shortest <= panels_in(other[from..])
  decreases other.size - from

  if from < other.size {
    within_reach(other, capacities, limits, reaches, from + 1, chains - other[from].chains)
  }
}

// If a face takes `taken` of the panels, in the fewest chains, the later ones can wire the rest.
spec fn can_take(
  taken: Int,
  later: [Int],
  lengths: ChainLengths,
  chains: Int,
  panels: Int,
) -> Bool {
  if lengths.longest == 0 or chains >= later.size or taken < 0 { return false }
  used = taken.ceil_div(lengths.longest)
  used <= chains
    and used * lengths.shortest <= taken <= panels
    and taken + later[min(chains - used, (panels - taken) / lengths.shortest)] >= panels
}

// The share is the most that a face can take, out of this many chains and panels.
spec fn is_largest(
  share: Share,
  capacity: Int,
  later: [Int],
  lengths: ChainLengths,
  chains: Int,
  panels: Int,
) -> Bool {
  fits(share, capacity, lengths)
    and is_in_fewest_chains(share, lengths)
    and can_take(share.panels, later, lengths, chains, panels)
    and every more in share.panels + 1..=capacity {
      not can_take(more, later, lengths, chains, panels)
    }
}

// Each face so far has taken the most that it could of what the earlier ones left of `goal`.
spec fn are_largest(
  shares: [Share],
  capacities: [Size],
  reaches: [List<Int>],
  goal: Limits,
) -> Bool {
  shares.size <= capacities.size < reaches.size and every i, share in shares {
    is_largest(
      share,
      capacities[i],
      reaches[i + 1],
      goal.lengths,
      goal.chains - chains_in(shares[..i]),
      goal.panels - panels_in(shares[..i]),
    )
  }
}

// A choice that wires as many, and hasn't fallen behind before `face`, is level with `chosen`
// there, has used at least as many chains, and so can't get ahead on it.
proof fn stays_level(
  other: [Share],
  chosen: [Share],
  capacities: [Size],
  reaches: [List<Int>],
  goal: Limits,
  face: Int,
) {
  require goal.lengths.shortest <= goal.lengths.longest
  require is_allowed(other, capacities, goal) and panels_in(other) == goal.panels
  require are_reaches(reaches, capacities, goal) and are_largest(chosen, capacities, reaches, goal)
  require 0 <= face < chosen.size and every j in 0..face { other[j].panels >= chosen[j].panels }
  claim panels_in(other[..face]) == panels_in(chosen[..face])
  claim chains_in(other[..face]) >= chains_in(chosen[..face])
  claim other[face].panels <= chosen[face].panels
  decreases face

  lengths = goal.lengths
  if face > 0 {
    stays_level(other, chosen, capacities, reaches, goal, face - 1)
  }

  chains = goal.chains - chains_in(chosen[..face])
  panels = goal.panels - panels_in(chosen[..face])
  share = other[face]
  rest = other[face + 1..]
  prove share.panels + panels_in(rest) == panels
  used = share.panels.ceil_div(lengths.longest)
  within_reach(other, capacities, goal, reaches, face + 1, goal.chains)
  within_reach(
    other,
    capacities,
    goal,
    reaches,
    face + 1,
    min(chains - used, (panels - share.panels) / lengths.shortest),
  )

  // So largest_share could have taken this many.
  prove can_take(share.panels, reaches[face + 1], lengths, chains, panels)
}

proof fn none_is_better(
  other: [Share],
  chosen: [Share],
  capacities: [Size],
  limits: Limits,
  reaches: [List<Int>],
  goal: Limits,
) {
  require limits.lengths.shortest <= limits.lengths.longest
  require is_allowed(other, capacities, limits) and are_reaches(reaches, capacities, limits)
  require goal == Limits { ..limits, panels: goal.panels }
    and goal.panels == most_wired(reaches[0], limits)
  require are_largest(chosen, capacities, reaches, goal)
  require chosen.size == other.size and panels_in(chosen) == goal.panels
  claim is_no_better_by_panels(other, chosen)

  within_reach(other, capacities, limits, reaches, 0, limits.chains)
  within_reach(
    other,
    capacities,
    limits,
    reaches,
    0,
    min(limits.chains, limits.panels / limits.lengths.shortest),
  )
  if panels_in(other) == goal.panels {
    prove every i in 0..chosen.size {
      if every j in 0..i { other[j].panels >= chosen[j].panels } {
        other[i].panels <= chosen[i].panels
      }
    } by {
      stays_level(other, chosen, capacities, reaches, goal, i)
    }
  }
}
