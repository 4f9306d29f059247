fn whole(cost: Cost, points: Points) -> Candidate { Candidate { full: Offer { cost, points } } }

expect choose([], 100).is_empty()

test "two messages beat one that has more points for each byte" {
  expect choose([whole(60, 70), whole(50, 50), whole(50, 50)], 100) == [:skip, :full, :full]
}

test "a short version is picked when that leaves room for more" {
  letter = Candidate { full: Offer { cost: 90, points: 20 }, short: Offer { cost: 10, points: 10 } }
  expect choose([letter, whole(50, 12)], 59) == [:skip, :full]
  expect choose([letter, whole(50, 12)], 100) == [:short, :full]
  expect choose([letter, whole(50, 12)], 140) == [:full, :full]
}

test "a tie goes to the cheaper message, and then to the older" {
  expect choose([whole(60, 10), whole(55, 10), whole(55, 10)], 100) == [:skip, :full, :skip]
}

// Tries every combination.
fn most_points(candidates: [Candidate], capacity: Int) -> Int {
  first = candidates.first() else return 0
  var best = most_points(candidates[1..], capacity)
  offers: [Offer?] = [first.full, first.short]
  for version in offers {
    if version is some(offer) and offer.cost <= capacity {
      best = max(best, offer.points + most_points(candidates[1..], capacity - offer.cost))
    }
  }

  best
}

data SmallOffer { cost: u8, points: Points }
type Few = List<(SmallOffer, SmallOffer?)> where it.size <= 7

test "no combination that fits has more points" (few: Few, quarter: u8) {
  capacity = 4 * Int(quarter)
  candidates = few.map(((full, short)) => Candidate {
    full: Offer { cost: full.cost, points: full.points },
    short: short.map(it => Offer { cost: it.cost, points: it.points }),
  })

  var cost = 0, points = 0
  for i, pick in choose(candidates, capacity) {
    if pick is :skip { continue }
    offer = if pick is :full {
      candidates[i].full
    } else {
      candidates[i].short else panic("it has none")
    }

    cost += offer.cost
    points += offer.points
  }

  expect cost <= capacity and points == most_points(candidates, capacity)
}
