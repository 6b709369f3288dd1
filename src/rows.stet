// Moves the breaks between a face's chains to the ends of its rows. A place along the wiring order
// is given as the number of panels before it.
import ./chains { Chain, are_end_to_end, are_within, has_each_panel_once }
import ./geometry { Rect }
import ./voltage { ChainLengths }

// Wiring order finishes each row before it starts the next one up.
pub spec fn go_upward(panels: [Rect]) -> Bool {
  every i in 0..panels.size {
    every j in 0..i { panels[j].bottom <= panels[i].bottom }
  }
}

// No panel after this place is at the height of the one just before it.
pub spec fn ends_a_row(panels: [Rect], place: Int) -> Bool {
  0 < place <= panels.size
    and every later in place..panels.size { panels[later].bottom != panels[place - 1].bottom }
}

pub fn is_row_end(panels: [Rect], place: Int) -> Bool {
  require 0 < place <= panels.size
  claim if go_upward(panels) { result == ends_a_row(panels, place) }

  place == panels.size or panels[place - 1].bottom != panels[place].bottom
}

fn row_ends(panels: [Rect]) -> List<Int> {
  proved require go_upward(panels)
  claim every place: Int { result.has(place) == ends_a_row(panels, place) }

  places = List.filled_by(panels.size, i => i + 1)
  prove every place in 1..=panels.size { places.has(place) } by { prove places[place - 1] == place }
  places.filter(place => is_row_end(panels, place))
}

// A row end that the break between `before` and `after` may move to. With no `lengths`, that's any
// that's strictly between them.
spec fn is_usable(
  end: Int,
  before: Int,
  after: Int,
  panels: [Rect],
  lengths: ChainLengths?,
) -> Bool {
  before < end < after
    and ends_a_row(panels, end)
    and if lengths is some(safe) {
      safe.shortest <= end - before <= safe.longest and safe.shortest <= after - end <= safe.longest
    }
}

// The break after `chain` has gone to `to`: the nearest usable row end or the earlier of two, or
// where it was if there's none.
spec fn is_moved(
  to: Int,
  before: Int,
  chain: Chain,
  next: Chain,
  panels: [Rect],
  lengths: ChainLengths?,
) -> Bool {
  (at, after) = (chain.first + chain.size, next.first + next.size)
  is_taken = is_usable(to, before, after, panels, lengths)
  (is_taken or to == at) and every end in before..after {
    if is_usable(end, before, after, panels, lengths) {
      is_taken and ((to - at).abs(), to) <= ((end - at).abs(), end)
    }
  }
}

// Each break is judged between the one before it, which has moved, and the next, which hasn't.
spec fn are_moved(moved: [Chain], chains: [Chain], panels: [Rect], lengths: ChainLengths?) -> Bool {
  moved.size == chains.size
    and are_end_to_end(moved, panels.size)
    and every i in 0..chains.size - 1 {
      (first, size) = (moved[i].first, moved[i].size)
      is_moved(first + size, first, chains[i], chains[i + 1], panels, lengths)
    }
}

// The rule for `whole_rows`. The nearest row ends are taken whenever the chains that they give are
// safe, and otherwise the nearest safe ones.
pub spec fn are_aligned(
  moved: [Chain],
  chains: [Chain],
  panels: [Rect],
  lengths: ChainLengths,
) -> Bool {
  any nearest: [Chain] {
    are_moved(nearest, chains, panels, none)
      and if are_within(nearest, lengths) {
        moved == nearest
      } else {
        are_moved(moved, chains, panels, lengths)
      }
  }
}

fn allows(lengths: ChainLengths?, size: Int) -> Bool {
  if lengths is some(safe) { safe.shortest <= size <= safe.longest } else { size > 0 }
}

// Returns where the break after `chain` goes, if that chain now starts at `first`.
fn moved_break(first: Int, chain: Chain, next: Chain, ends: [Int], lengths: ChainLengths?) -> Int {
  claim every panels: [Rect] {
    if every place: Int { ends.has(place) == ends_a_row(panels, place) } {
      is_moved(result, first, chain, next, panels, lengths)
    }
  }

  usable = ends.filter(end => allows(lengths, end - first) and allows(lengths, next.end() - end))
  usable.min_by(end => ((end - chain.end()).abs(), end)) else chain.end()
}

// Takes the breaks in order. Given `lengths`, one only moves if that keeps both its chains in them.
fn move_breaks(chains: [Chain], panels: [Rect], lengths: ChainLengths?) -> List<Chain> {
  proved require go_upward(panels) and are_end_to_end(chains, panels.size)
  claim are_moved(result, chains, panels, lengths)
  claim has_each_panel_once(result, panels.size)
  claim if lengths is some(safe) and are_within(chains, safe) { are_within(result, safe) }

  ends = row_ends(panels)
  var moved = List<Chain>(), first = 0
  for i, chain in chains {
    invariant moved.size == i and are_end_to_end(moved, first)
    invariant has_each_panel_once(moved, first)
    invariant if i < chains.size { first < chains[i].end() } else { first == panels.size }
    invariant every j in 0..min(i, chains.size - 1) {
      is_moved(moved[j].end(), moved[j].first, chains[j], chains[j + 1], panels, lengths)
    }

    // A move leaves the next chain safe too, so its break can always stay where it is.
    invariant if lengths is some(safe) and are_within(chains, safe) {
      are_within(moved, safe) and (i == chains.size or allows(lengths, chains[i].end() - first))
    }

    is_last = i + 1 == chains.size
    end = if is_last {
      chain.end()
    } else {
      moved_break(first, chain, chains[i + 1], ends, lengths)
    }

    moved.push(Chain { first, size: end - first })
    first = end
  }

  moved
}

// Moves each break to the nearest row end. The voltage limits only come into it if the finished
// chains would break them, since one move can mend a chain that the move before it spoiled.
pub fn align(chains: [Chain], panels: [Rect], lengths: ChainLengths) -> List<Chain> {
  proved require go_upward(panels) and are_end_to_end(chains, panels.size)
  proved require are_within(chains, lengths)
  claim are_aligned(result, chains, panels, lengths)

  // Whatever the rows, no chain is put past a voltage limit, and no chain or panel is lost.
  claim are_within(result, lengths)
  claim result.size == chains.size and has_each_panel_once(result, panels.size)

  nearest = move_breaks(chains, panels, none)
  if nearest.all(chain => allows(lengths, chain.size)) { return nearest }
  move_breaks(chains, panels, lengths)
}
