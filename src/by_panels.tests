import json
import server/scenarios
import ./chains { split }
import ./main { expect_summary }
import ./samples { house_with_faces, large_face, limits, small_face }
import ./shortfall { Shortfall }

// Gives the sizes of each face's chains, and why it's short of panels.
fn wired(capacities: [Size], given: Limits) -> List<(List<Int>, Shortfall?)> {
  shares = share_by_panels(capacities, given)
  in_all = shares.sum(share => share.chains)
  List.filled_by(shares.size, i => {
    sizes = split(shares[i], given.lengths).map(chain => Int(chain.size))
    (sizes, Shortfall.of(capacities[i], shares[i], in_all, given, is_target_met: false))
  })
}

test "a face is wired in as few chains as it can be, and evenly" {
  expect wired([27, 13, 0], limits(5, 13)) == [([9, 9, 9], none), ([13], none), ([], none)]
  expect wired([15], limits(5, 13)) == [([8, 7], none)]
}

test "panels that make no chain are left off" {
  expect wired([4, 14], limits(8, 12)) == [([], :voltage), ([12], :voltage)]
  expect wired([40], limits(12, 11)) == [([], :voltage)]
}

test "scarce inputs go to the longest chains, and a tie to the first face" {
  expect wired([6, 20, 9], limits(5, 13, chains: 2))
    == [([], :inputs), ([13], :inputs), ([9], none)]
  expect wired([9, 9], limits(5, 13, chains: 1)) == [([9], none), ([], :inputs)]
}

test "the power limit shortens chains, but never below the voltage limit" {
  expect wired([13, 13], limits(5, 13, panels: 15)) == [([10], :power), ([5], :power)]
  expect wired([13, 13], limits(8, 13, panels: 15)) == [([13], none), ([], :power)]
}

// More panels in all come first, then more on each face in turn, and then fewer chains.
fn merit(shares: [Share]) -> (Int, List<Size>, Int) {
  panels = shares.map(share => share.panels)
  (panels.sum(), panels, -shares.sum(share => share.chains))
}

// Tries every way to take one more chain from a face, or to go on to the next face.
fn best_by_trial(capacities: [Size], given: Limits) -> List<Share> {
  if capacities.is_empty() { return [] }
  var best: List<Share> = [Share { panels: 0, chains: 0 }]
  best.append(best_by_trial(capacities[1..], given))
  if given.chains == 0 { return best }

  for size in given.lengths.shortest..=min(
    given.lengths.longest,
    min(capacities[0], given.panels),
  ) {
    var rest = copy capacities
    rest[0] -= size
    left = Limits { ..given, chains: given.chains - 1, panels: given.panels - size }
    var tried = best_by_trial(rest, left)
    tried[0].panels += size
    tried[0].chains += 1
    if merit(tried) > merit(best) { best = tried }
  }

  best
}

type Few = Int where 0 <= it <= 5
type Several = Int where 0 <= it <= 20
type UpToForty = Int where 0 <= it <= 40

test "no other set of chains has more panels, or favors an earlier face more" (
  faces: [Several; 3],
  shortest: Few,
  spread: Few,
  chains: Few,
  fewer: UpToForty,
) {
  given = limits(shortest + 1, shortest + spread, chains, 40 - fewer)
  capacities = faces.map(count => Size(count))
  expect share_by_panels(capacities, given) == best_by_trial(capacities, given)
}

test "every small roof gets the best set of chains" {
  for (shortest, longest) in [(1, 1), (1, 3), (2, 2), (2, 3), (3, 4), (2, 5)] {
    for roof in 0..8 * 8 * 8 {
      capacities: [Size; 3] = [roof / 64, roof / 8 % 8, roof % 8]
      for chains in 1..=4 {
        for panels in 1..=min(capacities.sum(), chains * longest) {
          given = limits(shortest, longest, chains, panels)
          expect share_by_panels(capacities, given) == best_by_trial(capacities, given)
        }
      }
    }
  }
}

test "the first face takes all the power if it has the room" with scenarios {
  given = house_with_faces([small_face("South"), large_face("North")], watts: 4_100)
  expect_summary(json.encode(given), """
    FOR INSTALLER REVIEW - NOT FOR CONSTRUCTION
    14 Alder Lane: 10 panels in 1 chain, 4,050 W

    South: 10 panels in portrait rows
      Panels that fit in each row layout: portrait 10, landscape 9, mixed 10.
      Chain 1: 10 panels, from 262.86 V hot to 415.19 V cold.

    North: 0 panels
      Panels that fit in each row layout: portrait 16, landscape 20, mixed 21.
      21 panels left off, as the inverter can't take more power.

    Wrote roof-1.svg, roof-2.svg, wiring.svg, parts.svg, parts.csv, all.html.

    """)
}

test "the first face gets more, though that takes a second chain there" with scenarios {
  given = house_with_faces([large_face("South"), large_face("North")], watts: 7_500)
  expect_summary(json.encode(given), """
    FOR INSTALLER REVIEW - NOT FOR CONSTRUCTION
    14 Alder Lane: 18 panels in 2 chains, 7,290 W

    South: 18 panels in landscape rows
      Panels that fit in each row layout: portrait 16, landscape 20, mixed 21.
      3 panels left off, as the inverter can't take more power.
      Chain 1: 9 panels, from 236.57 V hot to 373.68 V cold.
      Chain 2: 9 panels, from 236.57 V hot to 373.68 V cold.

    North: 0 panels
      Panels that fit in each row layout: portrait 16, landscape 20, mixed 21.
      21 panels left off, as the inverter can't take more power.

    Wrote roof-1.svg, roof-2.svg, wiring.svg, parts.svg, parts.csv, all.html.

    """)
}

test "the first face gives up just enough for a chain that raises the total" with scenarios {
  given = house_with_faces([large_face("South"), large_face("North")], watts: 9_000)
  expect_summary(json.encode(given), """
    FOR INSTALLER REVIEW - NOT FOR CONSTRUCTION
    14 Alder Lane: 22 panels in 3 chains, 8,910 W

    South: 17 panels in landscape rows
      Panels that fit in each row layout: portrait 16, landscape 20, mixed 21.
      4 panels left off, as the inverter can't take more power.
      Chain 1: 9 panels, from 236.57 V hot to 373.68 V cold.
      Chain 2: 8 panels, from 210.28 V hot to 332.16 V cold.

    North: 5 panels in portrait rows
      Panels that fit in each row layout: portrait 16, landscape 20, mixed 21.
      16 panels left off, as the inverter can't take more power.
      Chain 3: 5 panels, from 131.43 V hot to 207.60 V cold.

    Wrote roof-1.svg, roof-2.svg, wiring.svg, parts.svg, parts.csv, all.html.

    """)
}

test "what the first face can't hold goes to the second before the third" with scenarios {
  given =
    house_with_faces([large_face("South"), small_face("West"), large_face("North")], watts: 11_400)
  expect_summary(json.encode(given), """
    FOR INSTALLER REVIEW - NOT FOR CONSTRUCTION
    14 Alder Lane: 28 panels in 3 chains, 11,340 W

    South: 21 panels in mixed rows
      Panels that fit in each row layout: portrait 16, landscape 20, mixed 21.
      Chain 1: 11 panels, from 289.14 V hot to 456.71 V cold.
      Chain 2: 10 panels, from 262.86 V hot to 415.19 V cold.

    West: 7 panels in portrait rows
      Panels that fit in each row layout: portrait 10, landscape 9, mixed 10.
      3 panels left off, as the inverter can't take more power.
      Chain 3: 7 panels, from 184.00 V hot to 290.64 V cold.

    North: 0 panels
      Panels that fit in each row layout: portrait 16, landscape 20, mixed 21.
      21 panels left off, as the inverter can't take more power.

    Wrote roof-1.svg, roof-2.svg, roof-3.svg, wiring.svg, parts.svg, parts.csv, all.html.

    """)
}

test "the first face gets the chains when they have to be long" with scenarios {
  given = house_with_faces([large_face("South"), large_face("North")], watts: 8_100, min_volts: 220)
  expect_summary(json.encode(given), """
    FOR INSTALLER REVIEW - NOT FOR CONSTRUCTION
    14 Alder Lane: 20 panels in 2 chains, 8,100 W

    South: 20 panels in landscape rows
      Panels that fit in each row layout: portrait 16, landscape 20, mixed 21.
      1 panel left off, as the inverter can't take more power.
      Chain 1: 10 panels, from 262.86 V hot to 415.19 V cold.
      Chain 2: 10 panels, from 262.86 V hot to 415.19 V cold.

    North: 0 panels
      Panels that fit in each row layout: portrait 16, landscape 20, mixed 21.
      21 panels left off, as the inverter can't take more power.

    Wrote roof-1.svg, roof-2.svg, wiring.svg, parts.svg, parts.csv, all.html.

    """)
}

test "the first face gives up panels when power and inputs are both short" with scenarios {
  given = house_with_faces([small_face("South"), large_face("North")], watts: 5_400, inputs: 2)
  expect_summary(json.encode(given), """
    FOR INSTALLER REVIEW - NOT FOR CONSTRUCTION
    14 Alder Lane: 13 panels in 2 chains, 5,265 W

    South: 8 panels in portrait rows
      Panels that fit in each row layout: portrait 10, landscape 9, mixed 10.
      2 panels left off, as the inverter can't take more power.
      Chain 1: 8 panels, from 210.28 V hot to 332.16 V cold.

    North: 5 panels in portrait rows
      Panels that fit in each row layout: portrait 16, landscape 20, mixed 21.
      16 panels left off, as the inverter can't take more power.
      Chain 2: 5 panels, from 131.43 V hot to 207.60 V cold.

    Wrote roof-1.svg, roof-2.svg, wiring.svg, parts.svg, parts.csv, all.html.

    """)
}

test "the only input goes to a later face if that wires more" with scenarios {
  given = house_with_faces([small_face("South"), large_face("North")], watts: 5_400, inputs: 1)
  expect_summary(json.encode(given), """
    FOR INSTALLER REVIEW - NOT FOR CONSTRUCTION
    14 Alder Lane: 13 panels in 1 chain, 5,265 W

    South: 0 panels
      Panels that fit in each row layout: portrait 10, landscape 9, mixed 10.
      10 panels left off, as the inverter has no free input.

    North: 13 panels in portrait rows
      Panels that fit in each row layout: portrait 16, landscape 20, mixed 21.
      8 panels left off, as the inverter has no free input.
      Chain 1: 13 panels, from 341.71 V hot to 539.75 V cold.

    Wrote roof-1.svg, roof-2.svg, wiring.svg, parts.svg, parts.csv, all.html.

    """)
}

test "scarce inputs go to the earlier faces if that wires as many" with scenarios {
  given = house_with_faces(
    [small_face("South"), small_face("West"), large_face("North")],
    watts: 8_100,
    inputs: 2,
  )
  expect_summary(json.encode(given), """
    FOR INSTALLER REVIEW - NOT FOR CONSTRUCTION
    14 Alder Lane: 20 panels in 2 chains, 8,100 W

    South: 10 panels in portrait rows
      Panels that fit in each row layout: portrait 10, landscape 9, mixed 10.
      Chain 1: 10 panels, from 262.86 V hot to 415.19 V cold.

    West: 10 panels in portrait rows
      Panels that fit in each row layout: portrait 10, landscape 9, mixed 10.
      Chain 2: 10 panels, from 262.86 V hot to 415.19 V cold.

    North: 0 panels
      Panels that fit in each row layout: portrait 16, landscape 20, mixed 21.
      21 panels left off, as the inverter has no free input.

    Wrote roof-1.svg, roof-2.svg, roof-3.svg, wiring.svg, parts.svg, parts.csv, all.html.

    """)
}
