// Chooses at most one version of each message, to get the most points for a number of bytes.
//
// The table is indexed by points and not by bytes, since points are few. So the answer is exact
// however large the budget is.

pub type Cost = Int where 0 <= it <= 1 << 32
pub type Points = Int where 0 <= it <= max_points

const max_points = 200

pub data Offer { cost: Cost, points: Points }
pub data Candidate { full: Offer, short: Offer? = none }
pub type Pick = skip | short | full

// `costs[p]` is the least that exactly p points cost, or more than the capacity if they don't fit.
// `picks[p]` is what that takes of the latest candidate.
data Row { costs: List<Int>, picks: List<Pick> }

// Returns a pick for each candidate. A tie goes to the cheaper choice, and then to the earlier
// candidates.
pub fn choose(candidates: [Candidate], capacity: Cost) -> List<Pick> {
  var costs: List<Int> = [0], picks = List<List<Pick>>()
  for candidate in candidates {
    row = next_row(costs, candidate, capacity)
    costs = row.costs
    picks.push(row.picks)
  }

  var chosen = List.filled(candidates.size, Pick.skip), points = costs.size - 1
  for i in reverse 0..candidates.size {
    chosen[i] = picks[i][points]
    points -= candidates[i].offer(chosen[i]).points
  }

  chosen
}

pub fn Candidate.offer(self, pick: Pick) -> Offer {
  match pick {
    :skip => Offer { cost: 0, points: 0 }
    :short => @short else Offer { cost: 0, points: 0 }
    :full => @full
  }
}

// Adds one candidate to the table. The row ends at the most points that fit.
fn next_row(costs: [Int], candidate: Candidate, capacity: Cost) -> Row {
  short = candidate.offer(:short)
  full = candidate.full
  var row = Row { costs: [], picks: [] }
  for points in 0..costs.size + max(short.points, full.points) {
    without = cost_of(costs, points, capacity)
    with_short = cost_of(costs, points - short.points, capacity) + short.cost
    with_full = cost_of(costs, points - full.points, capacity) + full.cost
    least = min(without, min(with_short, with_full))
    row.costs.push(least)
    row.picks.push(
      if least == without { :skip } else if least == with_full { :full } else { :short }
    )
  }

  while row.costs.last() is some(last) and last > capacity { _ = row.costs.pop() }

  row
}

fn cost_of(costs: [Int], points: Int, capacity: Cost) -> Int {
  if 0 <= points < costs.size { costs[points] } else { capacity + 1 }
}
