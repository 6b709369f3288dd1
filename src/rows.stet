// Moves the breaks between a face's chains to the ends of its rows. A place along the wiring order
// is given as the number of panels before it.
import ./geometry { Rect }
import ./voltage { ChainLengths }
import ./wiring { Chain }

// The panels are in wiring order, which finishes each row before it starts the next.
pub fn is_row_end(panels: [Rect], place: Int) -> Bool {
  require 0 < place <= panels.size

  place == panels.size or panels[place - 1].bottom != panels[place].bottom
}

fn row_ends(panels: [Rect]) -> List<Int> {
  List.filled_by(panels.size, i => i + 1).filter(place => is_row_end(panels, place))
}

fn allows(lengths: ChainLengths, size: Int) -> Bool { lengths.shortest <= size <= lengths.longest }

// Returns where the break after `chain` goes, if that chain now starts at `first`. The ends are in
// order, so a tie goes to the earlier one.
fn moved_break(first: Int, chain: Chain, next: Chain, ends: [Int], lengths: ChainLengths) -> Int {
  usable = ends.filter(end => allows(lengths, end - first) and allows(lengths, next.end() - end))
  usable.min_by(end => (end - chain.end()).abs()) else chain.end()
}

// Takes the breaks in order. One only moves if that gives both its chains one of these lengths.
fn move_breaks(chains: [Chain], ends: [Int], lengths: ChainLengths) -> List<Chain> {
  var moved = List<Chain>(), first = 0
  for i, chain in chains {
    is_last = i + 1 == chains.size
    end = if is_last {
      chain.end()
    } else {
      moved_break(first, chain, chains[i + 1], ends, lengths)
    }

    moved.push(Chain { first, size: end - first })
    first = end
  }

  moved
}

// Moves each break to the nearest row end. The voltage limits only come into it if the finished
// chains would break them, since one move can mend a chain that the move before it spoiled.
pub fn align(chains: [Chain], panels: [Rect], lengths: ChainLengths) -> List<Chain> {
  ends = row_ends(panels)
  nearest = move_breaks(chains, ends, ChainLengths { shortest: 1, longest: panels.size })
  if nearest.all(chain => allows(lengths, chain.size)) { return nearest }
  move_breaks(chains, ends, lengths)
}
