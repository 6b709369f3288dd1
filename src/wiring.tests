import ./chains { split }
import ./samples { limits }
import ./shortfall { Shortfall }

// Gives the sizes of each face's chains, and why it's short of panels.
fn wired(capacities: [Size], given: Limits) -> List<(List<Int>, Shortfall?)> {
  shares = share_out(capacities, given)
  in_all = shares.sum(share => share.chains)
  List.filled_by(shares.size, i => {
    sizes = split(shares[i], given.lengths).map(chain => Int(chain.size))
    (sizes, Shortfall.of(capacities[i], shares[i], in_all, given, is_target_met: false))
  })
}

test "a face is wired in as few chains as it can be, and evenly" {
  expect wired([27, 13, 0], limits(5, 13)) == [([9, 9, 9], none), ([13], none), ([], none)]
  expect wired([15], limits(5, 13)) == [([8, 7], none)]
}

test "panels that make no chain are left off" {
  expect wired([4, 14], limits(8, 12)) == [([], :voltage), ([12], :voltage)]
  expect wired([40], limits(12, 11)) == [([], :voltage)]
}

test "scarce inputs go to the longest chains, and a tie to the first face" {
  expect wired([6, 20, 9], limits(5, 13, chains: 2))
    == [([], :inputs), ([13], :inputs), ([9], none)]
  expect wired([9, 9], limits(5, 13, chains: 1)) == [([9], none), ([], :inputs)]
}

test "the power limit shortens chains, but never below the voltage limit" {
  expect wired([13, 13], limits(5, 13, panels: 15)) == [([10], :power), ([5], :power)]
  expect wired([13, 13], limits(8, 13, panels: 15)) == [([13], none), ([], :power)]
}

// More panels in all come first, then more on each face in turn, and then fewer chains.
fn merit(shares: [Share]) -> (Int, List<Size>, Int) {
  panels = shares.map(share => share.panels)
  (panels.sum(), panels, -shares.sum(share => share.chains))
}

// Tries every way to take one more chain from a face, or to go on to the next face.
fn best_by_trial(capacities: [Size], given: Limits) -> List<Share> {
  if capacities.is_empty() { return [] }
  var best: List<Share> = [Share { panels: 0, chains: 0 }]
  best.append(best_by_trial(capacities[1..], given))
  if given.chains == 0 { return best }

  for size in given.lengths.shortest..=min(
    given.lengths.longest,
    min(capacities[0], given.panels),
  ) {
    var rest = copy capacities
    rest[0] -= size
    left = Limits { ..given, chains: given.chains - 1, panels: given.panels - size }
    var tried = best_by_trial(rest, left)
    tried[0].panels += size
    tried[0].chains += 1
    if merit(tried) > merit(best) { best = tried }
  }

  best
}

type Few = Int where 0 <= it <= 5
type Several = Int where 0 <= it <= 20
type UpToForty = Int where 0 <= it <= 40

test "no other set of chains has more panels, or favors an earlier face more" (
  faces: [Several; 3],
  shortest: Few,
  spread: Few,
  chains: Few,
  fewer: UpToForty,
) {
  given = limits(shortest + 1, shortest + spread, chains, 40 - fewer)
  capacities = faces.map(count => Size(count))
  expect share_out(capacities, given) == best_by_trial(capacities, given)
}

test "every small roof gets the best set of chains" {
  for (shortest, longest) in [(1, 1), (1, 3), (2, 2), (2, 3), (3, 4), (2, 5)] {
    for roof in 0..8 * 8 * 8 {
      capacities: [Size; 3] = [roof / 64, roof / 8 % 8, roof % 8]
      for chains in 1..=4 {
        for panels in 1..=min(capacities.sum(), chains * longest) {
          given = limits(shortest, longest, chains, panels)
          expect share_out(capacities, given) == best_by_trial(capacities, given)
        }
      }
    }
  }
}
