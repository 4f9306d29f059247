// Why `choose` finds the best picks.
part of knapsack

// The least that exactly `points` cost with the first `count` candidates, or capacity + 1 if they
// don't fit.
spec fn least(candidates: [Candidate], count: Int, points: Int, capacity: Int) -> Int {
  claim if capacity >= 0 { 0 <= result <= capacity + 1 }
  claim if count >= 0 and not (0 <= points <= max_points * count) { result == capacity + 1 }

  if count <= 0 or count > candidates.size {
    return if points == 0 { 0 } else { capacity + 1 }
  }

  last = candidates[count - 1]
  without = least(candidates, count - 1, points, capacity)
  with_short = least(candidates, count - 1, points - pick_points(last, :short), capacity)
  with_full = least(candidates, count - 1, points - pick_points(last, :full), capacity)
  min(without, min(with_short + pick_cost(last, :short), with_full + pick_cost(last, :full)))
}

// No picks get their points for less than `least` says.
proof fn least_is_least(candidates: [Candidate], picks: [Pick], count: Int, capacity: Int) {
  require 0 <= count <= candidates.size, picks.size == candidates.size, capacity >= 0
  claim least(candidates, count, total_points(candidates, picks, 0, count), capacity)
    <= total_cost(candidates, picks, 0, count)

  if count > 0 { least_is_least(candidates, picks, count - 1, capacity) }
}

spec fn cell(costs: [Int], points: Int, capacity: Int) -> Int {
  if 0 <= points < costs.size { costs[points] } else { capacity + 1 }
}

spec fn cost_with(
  costs: [Int],
  candidate: Candidate,
  pick: Pick,
  points: Int,
  capacity: Int,
) -> Int {
  cell(costs, points - pick_points(candidate, pick), capacity) + pick_cost(candidate, pick)
}

spec fn least_with(costs: [Int], candidate: Candidate, points: Int, capacity: Int) -> Int {
  min(
    cost_with(costs, candidate, :skip, points, capacity),
    min(
      cost_with(costs, candidate, :short, points, capacity),
      cost_with(costs, candidate, :full, points, capacity),
    ),
  )
}

spec fn is_trimmed(costs: [Int], capacity: Int) -> Bool {
  costs.size > 0
    and costs[0] == 0
    and costs[costs.size - 1] <= capacity
    and every cost in costs { 0 <= cost <= capacity + 1 }
}

spec fn is_row(costs: [Int], candidates: [Candidate], count: Int, capacity: Int) -> Bool {
  is_trimmed(costs, capacity) and every points: Int {
    cell(costs, points, capacity) == least(candidates, count, points, capacity)
  }
}

// `picks[points]` is what the cheapest way to get those points takes of candidate i.
spec fn is_pick(
  picks: [Pick],
  candidates: [Candidate],
  i: Int,
  points: Int,
  capacity: Int,
) -> Bool {
  0 <= points < picks.size
    and (picks[points] is not :short or candidates[i].short is not none)
    and least(candidates, i + 1, points, capacity)
      == least(candidates, i, points - pick_points(candidates[i], picks[points]), capacity)
        + pick_cost(candidates[i], picks[points])
}

spec fn are_picks(picks: [Pick], candidates: [Candidate], i: Int, capacity: Int) -> Bool {
  every points: Int {
    if least(candidates, i + 1, points, capacity) <= capacity {
      is_pick(picks, candidates, i, points, capacity)
    }
  }
}

spec fn is_next_row(
  costs: [Int],
  candidate: Candidate,
  next: [Int],
  picks: [Pick],
  capacity: Int,
) -> Bool {
  picks.size >= next.size
    and (every points: Int {
      cell(next, points, capacity) == least_with(costs, candidate, points, capacity)
    })
    and every points in 0..next.size {
      next[points] == cost_with(costs, candidate, picks[points], points, capacity)
        and (picks[points] is not :short or candidate.short is not none)
    }
}

proof fn row_follows(
  costs: [Int],
  next: [Int],
  picks: [Pick],
  candidates: [Candidate],
  i: Int,
  capacity: Int,
) {
  require 0 <= i < candidates.size, is_row(costs, candidates, i, capacity)
  require is_next_row(costs, candidates[i], next, picks, capacity), is_trimmed(next, capacity)
  claim is_row(next, candidates, i + 1, capacity) and are_picks(picks, candidates, i, capacity)
}

proof fn totals_grow(candidates: [Candidate], before: [Pick], after: [Pick], i: Int) {
  spec n = candidates.size

  require 0 <= i < n,
    before.size == n,
    after.size == n,
    every j in i + 1..n { before[j] == after[j] }

  claim total_cost(candidates, after, i, n)
    == pick_cost(candidates[i], after[i]) + total_cost(candidates, before, i + 1, n)
  claim total_points(candidates, after, i, n)
    == pick_points(candidates[i], after[i]) + total_points(candidates, before, i + 1, n)

  prove range_list(i, n) == [i] + range_list(i + 1, n)
  prove total_cost(candidates, after, i + 1, n) == total_cost(candidates, before, i + 1, n)
}
