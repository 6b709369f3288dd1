import ./samples { limits }

fn site(capacity: Size, panel_wh: Size) -> Site { Site { capacity, panel_wh } }
fn counts(choice: Choice) -> List<Size> { choice.shares.map(share => share.panels) }

fn most(sites: [Site], given: Limits) -> List<Size> {
  counts(most_output(best_choices(sites, given)))
}

fn fewest(sites: [Site], given: Limits, target_wh: Int) -> List<Size>? {
  fewest_to_reach(best_choices(sites, given), target_wh).map(choice => counts(choice))
}

test "fewer panels are wired if they make more, or as much" {
  expect most([site(11, 8), site(10, 14)], limits(5, 13, chains: 1)) == [0, 10]
  expect most([site(12, 10), site(10, 12)], limits(5, 13, chains: 1)) == [0, 10]
  expect most([site(12, 10), site(9, 13)], limits(5, 13, chains: 1)) == [12, 0]
}

test "a target takes the fewest panels that reach it, and then the most output" {
  sites = [site(6, 11), site(19, 14)]
  expect fewest(sites, limits(5, 13), 1) == [0, 5]
  expect fewest(sites, limits(5, 13), 19 * 14) == [0, 19]
  expect fewest(sites, limits(5, 13), 19 * 14 + 1) == [5, 16]
  expect fewest(sites, limits(5, 13), 19 * 14 + 6 * 11) == [6, 19]
  expect fewest(sites, limits(5, 13), 19 * 14 + 6 * 11 + 1) is none
}

test "a tie goes to the faces in their listed order" {
  sites = [site(8, 9), site(8, 10), site(8, 10)]
  expect most(sites, limits(5, 13, panels: 14)) == [0, 8, 6]
  expect fewest(sites, limits(5, 13), 110) == [0, 6, 5]
}

// Every choice that the rules allow, with any number of chains on each site.
fn every_choice(sites: [Site], given: Limits) -> List<Choice> {
  if sites.is_empty() { return [Choice { shares: [], panels: 0, wh: 0 }] }
  var all = List<Choice>()
  for chains in 0..=given.chains {
    room = min(min(sites[0].capacity, given.panels), chains * given.lengths.longest)
    for panels in chains * given.lengths.shortest..=room {
      left = Limits { ..given, chains: given.chains - chains, panels: given.panels - panels }
      for rest in every_choice(sites[1..], left) {
        all.push(Choice {
          shares: [Share { panels, chains }] + rest.shares,
          panels: panels + rest.panels,
          wh: panels * sites[0].panel_wh + rest.wh,
        })
      }
    }
  }

  all
}

// More on each site in turn comes first, and then fewer chains.
fn tie_break(choice: Choice) -> (List<Size>, Int) {
  (counts(choice), -choice.shares.sum(share => share.chains))
}

// The answer can only change where the target passes an output, so this tries all that matter.
fn expect_best_by_trial(sites: [Site], given: Limits) {
  all = every_choice(sites, given)
  choices = best_choices(sites, given)
  expect most_output(choices) == all.max_by(each => (each.wh, -each.panels, tie_break(each)))
  for target_wh in Set.of(all.flat_map(each => [each.wh, each.wh + 1])) {
    enough = all.filter(each => each.wh >= target_wh)
    expect fewest_to_reach(choices, target_wh)
      == enough.max_by(each => (-each.panels, each.wh, tie_break(each)))
  }
}

type Few = Int where 0 <= it <= 4
type Several = Int where 0 <= it <= 12

test "the choice is the best of all that are allowed" (
  faces: [(Several, Few); 3],
  shortest: Few,
  spread: Few,
  chains: Few,
  fewer: Several,
) {
  sites = faces.map(((taken, panel_wh)) => site(12 - taken, panel_wh + 1))
  given = limits(shortest + 1, shortest + 1 + spread, 5 - chains, 25 - 2 * fewer)
  expect_best_by_trial(sites, given)
}

test "every small roof gets the best choice" {
  for (shortest, longest) in [(1, 1), (2, 2), (2, 3), (3, 4)] {
    for roof in 0..6 * 6 * 6 {
      for (first, second, third) in [(2, 2, 2), (2, 3, 4), (3, 2, 3)] {
        sites = [site(roof / 36, first), site(roof / 6 % 6, second), site(roof % 6, third)]
        for (chains, panels) in [(1, 9), (2, 5), (3, 7), (9, 4)] {
          expect_best_by_trial(sites, limits(shortest, longest, chains, panels))
        }
      }
    }
  }
}
