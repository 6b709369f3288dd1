import json
import server/scenarios
import ./main { expect_summary, house_summary }
import ./roof { Face }
import ./samples { grid, grid_house, house_with_figures }
import ./wiring { Share }

fn panels_in_rows(rows: [Int]) -> List<Rect> {
  var panels = List<Rect>()
  for y, count in rows {
    for x in 0..count {
      panels.push(Rect { left: x, bottom: y, right: x + 1, top: y + 1 })
    }
  }

  panels
}

// Gives the sizes of `count` chains over these rows, once their breaks have moved.
fn aligned(rows: [Int], count: Size, shortest: Size = 1, longest: Size = 99) -> List<Int> {
  lengths = ChainLengths { shortest, longest }
  even = chains.split(Share { panels: rows.sum(), chains: count }, lengths)
  align(even, panels_in_rows(rows), lengths).map(chain => Int(chain.size))
}

test "a break moves to the nearest row end, or the earlier of two" {
  expect aligned([5, 5, 4, 2], 2) == [10, 6]
  expect aligned([7, 5, 4], 2) == [7, 9]
  expect aligned([6, 6, 6], 2) == [6, 12]
  expect aligned([8, 1, 7], 2) == [8, 8]
}

test "a break stays if no row ends strictly between its neighbors, as they then stand" {
  expect aligned([16], 2) == [8, 8]
  expect aligned([20, 20], 4) == [10, 10, 10, 10]
  expect aligned([15, 15], 3) == [15, 5, 10]
  expect aligned([7, 2, 21], 3) == [9, 11, 10]
  expect aligned([25, 5], 3) == [10, 15, 5]
}

test "a face with one chain or none has no break to move" {
  expect aligned([3, 4], 1) == [7]
  expect aligned([], 0) == []
}

test "a break stays if moving it would make either chain too long or too short" {
  expect aligned([7, 7, 7], 2, 5, 13) == [11, 10]
  expect aligned([14, 7], 2, 5, 13) == [11, 10]
  expect aligned([4, 10], 2, 5, 13) == [7, 7]
  expect aligned([10, 4], 2, 5, 13) == [7, 7]
}

test "a chain may be just as long or as short as the limits allow" {
  expect aligned([13, 5], 2, 5, 13) == [13, 5]
  expect aligned([5, 13], 2, 5, 13) == [5, 13]
}

test "the breaks that can move safely still do, if need be to a row end that's further off" {
  expect aligned([7, 7, 7, 7], 3, 5, 13) == [7, 12, 9]
  expect aligned([5, 9, 5, 8], 3, 5, 13) == [5, 9, 13]  // The nearest ends give 5, 14 and 8.
}

test "a chain may be past a limit between two moves" {
  // The second chain has 14 panels until its end moves, or in the other case 4.
  expect aligned([8, 12, 12], 3, 5, 13) == [8, 12, 12]
  expect aligned([12, 7, 5], 3, 5, 13) == [12, 7, 5]
}

test "chains that end in mid-row are named, on a face with whole_rows" with scenarios {
  given = grid_house("Rows", [grid("Porch", 1, 16), grid("Barn", 2, 20, whole_rows: true)])
  expect_summary(json.encode(given), """
    FOR INSTALLER REVIEW - NOT FOR CONSTRUCTION
    Rows: 56 panels in 6 chains, 22,680 W

    Porch: 16 panels in portrait rows
      Panels that fit in each row layout: portrait 16.
      Chain 1: 8 panels, from 210.28 V hot to 332.16 V cold.
      Chain 2: 8 panels, from 210.28 V hot to 332.16 V cold.

    Barn: 40 panels in portrait rows
      Panels that fit in each row layout: portrait 40.
      Chain 3 ends partway along a row.
      Chain 5 ends partway along a row.
      Chain 3: 10 panels, from 262.86 V hot to 415.19 V cold.
      Chain 4: 10 panels, from 262.86 V hot to 415.19 V cold.
      Chain 5: 10 panels, from 262.86 V hot to 415.19 V cold.
      Chain 6: 10 panels, from 262.86 V hot to 415.19 V cold.

    Wrote roof-1.svg, roof-2.svg, wiring.svg, parts.svg, parts.csv, all.html.

    """)
}

test "with whole_rows, rows of 5, 5, 4 and 2 are wired as 10 and 6" with scenarios {
  var given = house_with_figures(11_000)
  given.faces[0].whole_rows = true
  expect_summary(json.encode(given), """
    FOR INSTALLER REVIEW - NOT FOR CONSTRUCTION
    14 Alder Lane: 21 panels in 3 chains, 8,505 W
    Estimated output: 11,299 kWh a year.
    Target of 11,000 kWh: met. The most possible is 13,446 kWh, from 25 panels.

    South: 16 panels in landscape rows
      Estimated output: 9,072 kWh a year.
      Panels that fit in each row layout: portrait 15, landscape 19, mixed 19.
      3 panels left off, as the target is met.
      Chain 1: 10 panels, from 262.86 V hot to 415.19 V cold.
      Chain 2: 6 panels, from 157.71 V hot to 249.12 V cold.

    West hip: 5 panels in portrait rows
      Estimated output: 2,227 kWh a year.
      Panels that fit in each row layout: portrait 6, landscape 4, mixed 6.
      1 panel left off, as the target is met.
      Chain 3: 5 panels, from 131.43 V hot to 207.60 V cold.

    Wrote roof-1.svg, roof-2.svg, wiring.svg, parts.svg, parts.csv, all.html.

    """)
}

test "chains that already end where a row ends stay as they are" with scenarios {
  var given = samples.house()
  for edit face in given.faces { face.whole_rows = true }
  expect_summary(json.encode(given), house_summary)
}

test "only a face with whole_rows has its breaks moved" with scenarios {
  given = grid_house("Rows", [grid("East", 3, 6), grid("West", 3, 6, whole_rows: true)])
  expect_summary(json.encode(given), """
    FOR INSTALLER REVIEW - NOT FOR CONSTRUCTION
    Rows: 36 panels in 4 chains, 14,580 W

    East: 18 panels in portrait rows
      Panels that fit in each row layout: portrait 18.
      Chain 1: 9 panels, from 236.57 V hot to 373.68 V cold.
      Chain 2: 9 panels, from 236.57 V hot to 373.68 V cold.

    West: 18 panels in portrait rows
      Panels that fit in each row layout: portrait 18.
      Chain 3: 6 panels, from 157.71 V hot to 249.12 V cold.
      Chain 4: 12 panels, from 315.43 V hot to 498.23 V cold.

    Wrote roof-1.svg, roof-2.svg, wiring.svg, parts.svg, parts.csv, all.html.

    """)
}

test "each break on a face moves in turn" with scenarios {
  given = grid_house("Rows", [grid("South", 5, 6, whole_rows: true)])
  expect_summary(json.encode(given), """
    FOR INSTALLER REVIEW - NOT FOR CONSTRUCTION
    Rows: 30 panels in 3 chains, 12,150 W

    South: 30 panels in portrait rows
      Panels that fit in each row layout: portrait 30.
      Chain 1: 12 panels, from 315.43 V hot to 498.23 V cold.
      Chain 2: 6 panels, from 157.71 V hot to 249.12 V cold.
      Chain 3: 12 panels, from 315.43 V hot to 498.23 V cold.

    Wrote roof-1.svg, wiring.svg, parts.svg, parts.csv, all.html.

    """)
}

test "a row that a path splits is still one row" with scenarios {
  var given = grid_house("Rows", [Face { ..grid("South", 3, 6, whole_rows: true), eave_mm: 8_700 }])
  given.faces[0].paths = [samples.path(3_900, 0, 900, 5_326)]
  expect_summary(json.encode(given), """
    FOR INSTALLER REVIEW - NOT FOR CONSTRUCTION
    Rows: 18 panels in 2 chains, 7,290 W

    South: 18 panels in portrait rows
      Panels that fit in each row layout: portrait 18.
      Chain 1: 6 panels, from 157.71 V hot to 249.12 V cold.
      Chain 2: 12 panels, from 315.43 V hot to 498.23 V cold.

    Wrote roof-1.svg, wiring.svg, parts.svg, parts.csv, all.html.

    """)
}

test "a chain ends in mid-row rather than go over the voltage limit" with scenarios {
  given = grid_house("Rows", [grid("South", 3, 7, whole_rows: true)])
  expect_summary(json.encode(given), """
    FOR INSTALLER REVIEW - NOT FOR CONSTRUCTION
    Rows: 21 panels in 2 chains, 8,505 W

    South: 21 panels in portrait rows
      Panels that fit in each row layout: portrait 21.
      Chain 1 ends partway along a row.
      Chain 1: 11 panels, from 289.14 V hot to 456.71 V cold.
      Chain 2: 10 panels, from 262.86 V hot to 415.19 V cold.

    Wrote roof-1.svg, wiring.svg, parts.svg, parts.csv, all.html.

    """)
}
