// Chooses at most one version of each message, to get the most points for a number of bytes.
//
// The table is indexed by points and not by bytes, since points are few. So the answer is exact
// however large the budget is.
part proofs/knapsack

pub type Cost = Int where 0 <= it <= 1 << 32
pub type Points = Int where 0 <= it <= max_points

const max_points = 200

pub data Offer { cost: Cost, points: Points }
pub data Candidate { full: Offer, short: Offer? = none }
pub type Pick = skip | short | full

// `costs[p]` is the least that exactly p points cost, or more than the capacity if they don't fit.
// `picks[p]` is what that takes of the latest candidate.
data Row { costs: List<Int>, picks: List<Pick> }

pub spec fn pick_cost(candidate: Candidate, pick: Pick) -> Int {
  match pick {
    :skip => 0
    :short => candidate.short?.cost else 0
    :full => candidate.full.cost
  }
}

pub spec fn pick_points(candidate: Candidate, pick: Pick) -> Int {
  match pick {
    :skip => 0
    :short => candidate.short?.points else 0
    :full => candidate.full.points
  }
}

// The totals of the candidates whose positions are in from..to.
pub spec fn total_cost(candidates: [Candidate], picks: [Pick], from: Int, to: Int) -> Int {
  range_list(from, to).sum(i => pick_cost(candidates[i], picks[i]))
}

pub spec fn total_points(candidates: [Candidate], picks: [Pick], from: Int, to: Int) -> Int {
  range_list(from, to).sum(i => pick_points(candidates[i], picks[i]))
}

// Returns a pick for each candidate. A tie goes to the cheaper choice, and then to the earlier
// candidates.
pub fn choose(candidates: [Candidate], capacity: Cost) -> List<Pick> {
  spec n = candidates.size
  claim result.size == n
  claim every i in 0..n {
    if result[i] is :short { candidates[i].short is not none }
  }

  claim total_cost(candidates, result, 0, n) <= capacity
  claim every other: List<Pick> {
    if other.size == n and total_cost(candidates, other, 0, n) <= capacity {
      total_points(candidates, other, 0, n) <= total_points(candidates, result, 0, n)
    }
  } by {
    least_is_least(candidates, other, n, capacity)
  }

  var costs: List<Int> = [0], picks = List<List<Pick>>()
  for done, candidate in candidates {
    // `costs` has the cheapest way to each number of points, with the candidates so far.
    invariant is_row(costs, candidates, done, capacity)
    invariant picks.size == done
    invariant every i in 0..done { are_picks(picks[i], candidates, i, capacity) }

    row = next_row(costs, candidate, capacity)
    proof row_follows(costs, row.costs, row.picks, candidates, done, capacity)
    costs = row.costs
    picks.push(row.picks)
  }

  var chosen = List.filled(candidates.size, Pick.skip), points = costs.size - 1
  for i in reverse 0..candidates.size {
    invariant least(candidates, i, points, capacity) + total_cost(candidates, chosen, i, n)
      <= capacity
    invariant least(candidates, i, points, capacity) <= capacity
    invariant points + total_points(candidates, chosen, i, n) == costs.size - 1

    spec before = chosen
    chosen[i] = picks[i][points]
    proof totals_grow(candidates, before, chosen, i)
    points -= candidates[i].offer(chosen[i]).points
  }

  chosen
}

pub fn Candidate.offer(self, pick: Pick) -> Offer {
  match pick {
    :skip => Offer { cost: 0, points: 0 }
    :short => @short else Offer { cost: 0, points: 0 }
    :full => @full
  }
}

// Adds one candidate to the table. The row ends at the most points that fit.
fn next_row(costs: [Int], candidate: Candidate, capacity: Cost) -> Row {
  proved require is_trimmed(costs, capacity)
  claim is_trimmed(result.costs, capacity)
  claim is_next_row(costs, candidate, result.costs, result.picks, capacity)

  short = candidate.offer(:short)
  full = candidate.full
  var row = Row { costs: [], picks: [] }
  for points in 0..costs.size + max(short.points, full.points) {
    without = cost_of(costs, points, capacity)
    with_short = cost_of(costs, points - short.points, capacity) + short.cost
    with_full = cost_of(costs, points - full.points, capacity) + full.cost
    least = min(without, min(with_short, with_full))
    row.costs.push(least)
    row.picks.push(
      if least == without { :skip } else if least == with_full { :full } else { :short }
    )
  }

  while row.costs.last() is some(last) and last > capacity { _ = row.costs.pop() }

  row
}

fn cost_of(costs: [Int], points: Int, capacity: Cost) -> Int {
  if 0 <= points < costs.size { costs[points] } else { capacity + 1 }
}
