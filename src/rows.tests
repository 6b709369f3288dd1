import ./wiring { Share }

fn panels_in_rows(rows: [Int]) -> List<Rect> {
  var panels = List<Rect>()
  for y, count in rows {
    for x in 0..count {
      panels.push(Rect { left: x, bottom: y, right: x + 1, top: y + 1 })
    }
  }

  panels
}

// Gives the sizes of `count` chains over these rows, once their breaks have moved.
fn aligned(rows: [Int], count: Size, shortest: Size = 1, longest: Size = 99) -> List<Int> {
  lengths = ChainLengths { shortest, longest }
  even = wiring.split(Share { panels: rows.sum(), chains: count }, lengths)
  align(even, panels_in_rows(rows), lengths).map(chain => Int(chain.size))
}

test "a break moves to the nearest row end, or the earlier of two" {
  expect aligned([5, 5, 4, 2], 2) == [10, 6]
  expect aligned([7, 5, 4], 2) == [7, 9]
  expect aligned([6, 6, 6], 2) == [6, 12]
  expect aligned([8, 1, 7], 2) == [8, 8]
}

test "a break stays if no row ends strictly between its neighbors, as they then stand" {
  expect aligned([16], 2) == [8, 8]
  expect aligned([20, 20], 4) == [10, 10, 10, 10]
  expect aligned([15, 15], 3) == [15, 5, 10]
  expect aligned([7, 2, 21], 3) == [9, 11, 10]
  expect aligned([25, 5], 3) == [10, 15, 5]
}

test "a face with one chain or none has no break to move" {
  expect aligned([3, 4], 1) == [7]
  expect aligned([], 0) == []
}

test "a break stays if moving it would make either chain too long or too short" {
  expect aligned([7, 7, 7], 2, 5, 13) == [11, 10]
  expect aligned([14, 7], 2, 5, 13) == [11, 10]
  expect aligned([4, 10], 2, 5, 13) == [7, 7]
  expect aligned([10, 4], 2, 5, 13) == [7, 7]
}

test "a chain may be just as long or as short as the limits allow" {
  expect aligned([13, 5], 2, 5, 13) == [13, 5]
  expect aligned([5, 13], 2, 5, 13) == [5, 13]
}

test "the breaks that can move safely still do, if need be to a row end that's further off" {
  expect aligned([7, 7, 7, 7], 3, 5, 13) == [7, 12, 9]
  expect aligned([5, 9, 5, 8], 3, 5, 13) == [5, 9, 13]  // The nearest ends give 5, 14 and 8.
}

test "a chain may be past a limit between two moves" {
  // The second chain has 14 panels until its end moves, or in the other case 4.
  expect aligned([8, 12, 12], 3, 5, 13) == [8, 12, 12]
  expect aligned([12, 7, 5], 3, 5, 13) == [12, 7, 5]
}
