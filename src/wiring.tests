fn limits(shortest: Size, longest: Size, chains: Size = 9, panels: Size = 999) -> Limits {
  Limits { lengths: ChainLengths { shortest, longest }, chains, panels }
}

// Gives the sizes of each face's chains, and why it's short of panels.
fn wired(capacities: [Size], given: Limits) -> List<(List<Int>, Shortfall?)> {
  shares = share_out(capacities, given)
  in_all = shares.sum(share => share.chains)
  List.filled_by(shares.size, i => {
    sizes = split(shares[i], given.lengths).map(chain => Int(chain.size))
    (sizes, shortfall(capacities[i], shares[i], in_all, given))
  })
}

test "a face is wired in as few chains as it can be, and evenly" {
  expect wired([27, 13, 0], limits(5, 13)) == [([9, 9, 9], none), ([13], none), ([], none)]
  expect wired([15], limits(5, 13)) == [([8, 7], none)]
}

test "panels that make no chain are left off" {
  expect wired([4, 14], limits(8, 12)) == [([], :voltage), ([12], :voltage)]
  expect wired([40], limits(12, 11)) == [([], :voltage)]
}

test "scarce inputs go to the longest chains, and a tie to the first face" {
  expect wired([6, 20, 9], limits(5, 13, chains: 2))
    == [([], :inputs), ([13], :inputs), ([9], none)]
  expect wired([9, 9], limits(5, 13, chains: 1)) == [([9], none), ([], :inputs)]
}

test "the power limit shortens chains, but never below the voltage limit" {
  expect wired([13, 13], limits(5, 13, panels: 15)) == [([10], :power), ([5], :power)]
  expect wired([13, 13], limits(8, 13, panels: 15)) == [([13], none), ([], :power)]
}

// Tries every way to take one more chain from a face, or to go on to the next face.
fn most_by_trial(capacities: [Int], lengths: ChainLengths, chains: Int, panels: Int) -> Int {
  if capacities.is_empty() or chains == 0 { return 0 }
  var most = most_by_trial(capacities[1..], lengths, chains, panels)
  for size in lengths.shortest..=min(lengths.longest, min(capacities[0], panels)) {
    var rest = copy capacities
    rest[0] -= size
    most = max(most, size + most_by_trial(rest, lengths, chains - 1, panels - size))
  }

  most
}

type Few = Int where 0 <= it <= 5
type Several = Int where 0 <= it <= 20

test "no other set of chains has more panels" (
  faces: [Several; 3],
  shortest: Few,
  spread: Few,
  chains: Few,
  fewer: Several,
) {
  given = limits(shortest + 1, shortest + spread, chains, 40 - 2 * fewer)
  shares = share_out(faces.map(count => Size(count)), given)
  expect shares.sum(share => share.panels)
    == most_by_trial(faces.map(count => Int(count)), given.lengths, chains, given.panels)
}
