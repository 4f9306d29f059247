// Why the solver's choice is the best use of the budget, and why a burst follows it.
part of burst

// The burst fits, is true of the mail, and has more than one reply only if they're all parts.
spec fn is_sound(mail: [Mail], ask: Ask, capacity: Int, burst: [Content]) -> Bool {
  burst.sum(content => content.cost(ask.network)) <= capacity
    and (every content in burst { is_from(mail, content) })
    and (burst.size <= 1 or (burst.size <= 8 and every content in burst { content is :part(_) }))
}

spec fn is_by_index(parts: [Content]) -> Bool {
  every j in 0..parts.size {
    every i in 0..j {
      parts[i] is :part(a) and parts[j] is :part(b) and a.index < b.index
    }
  }
}

// ## From the mail to the solver

spec fn stands_for(candidate: Candidate, mail: Mail, ask: Ask) -> Bool {
  candidate.full.cost == price(mail, :full, ask)
    and candidate.full.points == pick_worth(mail.1, :full)
    and (candidate.short?.cost else 0) == price(mail, :short, ask)
    and (candidate.short?.points else 0) == pick_worth(mail.1, :short)
}

spec fn all_stand_for(candidates: [Candidate], mail: [Mail], ask: Ask) -> Bool {
  candidates.size == mail.size
    and every i in 0..mail.size { stands_for(candidates[i], mail[i], ask) }
}

proof fn totals_agree(mail: [Mail], ask: Ask, candidates: [Candidate], picks: [Pick]) {
  require all_stand_for(candidates, mail, ask), picks.size == mail.size
  claim knapsack.total_cost(candidates, picks, 0, mail.size) == total_price(mail, ask, picks)
  claim knapsack.total_points(candidates, picks, 0, mail.size) == total_worth(mail, picks)

  prove every i in 0..mail.size {
    knapsack.pick_cost(candidates[i], picks[i]) == pick_price(mail[i], picks[i], ask)
  }

  prove every i in 0..mail.size {
    knapsack.pick_points(candidates[i], picks[i]) == pick_worth(mail[i].1, picks[i])
  }
}

proof fn solved_is_best(
  mail: [Mail],
  ask: Ask,
  candidates: [Candidate],
  picks: [Pick],
  capacity: Int,
) {
  spec n = mail.size

  require all_stand_for(candidates, mail, ask), picks.size == n
  require knapsack.total_cost(candidates, picks, 0, n) <= capacity
  require every other: List<Pick> {
    if other.size == n and knapsack.total_cost(candidates, other, 0, n) <= capacity {
      knapsack.total_points(candidates, other, 0, n)
        <= knapsack.total_points(candidates, picks, 0, n)
    }
  }

  claim is_best(mail, ask, picks, capacity) and total_price(mail, ask, picks) <= capacity

  totals_agree(mail, ask, candidates, picks)
  prove every other: List<Pick> {
    if other.size == n and total_price(mail, ask, other) <= capacity {
      total_worth(mail, other) <= total_worth(mail, picks)
    }
  } by {
    totals_agree(mail, ask, candidates, other)
  }
}

proof fn each_pick_fits(mail: [Mail], ask: Ask, picks: [Pick], capacity: Int) {
  require picks.size == mail.size, total_price(mail, ask, picks) <= capacity
  claim every at in 0..mail.size { pick_price(mail[at], picks[at], ask) <= capacity }
}

// If the best picks cost nothing, adding a message that's within reach would make better ones.
proof fn none_is_within_reach(mail: [Mail], ask: Ask, picks: List<Pick>, capacity: Int, at: Int) {
  require 0 <= at < mail.size, picks.size == mail.size, picks.size <= 1 << 48
  require is_best(mail, ask, picks, capacity), total_price(mail, ask, picks) == 0
  claim not is_within_reach(mail[at], ask, capacity)

  if is_within_reach(mail[at], ask, capacity) {
    pick: Pick = if price(mail[at], :full, ask) <= capacity { :full } else { :short }
    better = picks.with_item_at(at, pick)
    one_pick_changes(mail, ask, picks, better, at, mail.size)
    each_pick_fits(mail, ask, picks, 0)

    // So these picks fit and are worth more, which can't be.
    prove total_price(mail, ask, better) <= capacity
      and total_worth(mail, better) > total_worth(mail, picks)
  }
}

proof fn one_pick_changes(
  mail: [Mail],
  ask: Ask,
  before: [Pick],
  after: [Pick],
  at: Int,
  count: Int,
) {
  require 0 <= at < mail.size,
    0 <= count <= mail.size,
    before.size == mail.size,
    after.size == mail.size
  require every i in 0..mail.size { i == at or before[i] == after[i] }
  claim range_list(0, count).sum(i => pick_price(mail[i], after[i], ask))
    == range_list(0, count).sum(i => pick_price(mail[i], before[i], ask))
      + if at < count {
        pick_price(mail[at], after[at], ask) - pick_price(mail[at], before[at], ask)
      } else {
        0
      }

  claim range_list(0, count).sum(i => pick_worth(mail[i].1, after[i]))
    == range_list(0, count).sum(i => pick_worth(mail[i].1, before[i]))
      + if at < count {
        pick_worth(mail[at].1, after[at]) - pick_worth(mail[at].1, before[at])
      } else {
        0
      }

  if count > 0 { one_pick_changes(mail, ask, before, after, at, count - 1) }
}

// ## From the solver to the burst

// The plan has the first `count` picks that aren't skips, and nothing else.
spec fn lists_picks(plan: [Planned], candidates: [Candidate], picks: [Pick], count: Int) -> Bool {
  (every planned in plan {
    planned.at < count
      and picks[planned.at] is not :skip
      and planned.version == version_of(picks[planned.at])
      and planned.offer.points == knapsack.pick_points(candidates[planned.at], picks[planned.at])
  })
    and every at in 0..count {
      picks[at] is :skip or any planned in plan { planned.at == at }
    }
}

spec fn is_by_points(plan: [Planned]) -> Bool {
  every j in 0..plan.size {
    every i in 0..j { plan[i].offer.points >= plan[j].offer.points }
  }
}

// The burst finishes the plan's versions before `turn`, and has nothing of those after it.
spec fn has_reached(mail: [Mail], ask: Ask, plan: [Planned], burst: [Content], turn: Int) -> Bool {
  (every i in 0..turn { covers(burst, mail[plan[i].at], plan[i].version, ask) })
    and every content in burst {
      any i in 0..plan.size {
        i <= turn and is_missing(mail[plan[i].at], plan[i].version, ask, content)
      }
    }
}

spec fn starts_plan(mail: [Mail], ask: Ask, plan: [Planned], burst: [Content]) -> Bool {
  any turn in 0..=plan.size { has_reached(mail, ask, plan, burst, turn) }
}

proof fn nothing_is_picked(
  mail: [Mail],
  ask: Ask,
  candidates: [Candidate],
  picks: [Pick],
  plan: [Planned],
) {
  require candidates.size == mail.size,
    picks.size == mail.size,
    lists_picks(plan, candidates, picks, picks.size)
  require every planned in plan { price(mail[planned.at], planned.version, ask) == 0 }
  claim total_price(mail, ask, picks) == 0
}

proof fn start_follows(
  mail: [Mail],
  ask: Ask,
  candidates: [Candidate],
  picks: [Pick],
  plan: [Planned],
  burst: [Content],
) {
  require all_stand_for(candidates, mail, ask), picks.size == mail.size
  require lists_picks(plan, candidates, picks, picks.size), is_by_points(plan)
  require 1 <= burst.size <= 8, starts_plan(mail, ask, plan, burst)
  claim follows(mail, ask, picks, burst)

  prove every turn in 0..=plan.size {
    if has_reached(mail, ask, plan, burst, turn) { follows(mail, ask, picks, burst) }
  } by {
    prove every i in 0..plan.size {
      if i <= turn { covers_better(mail, ask, picks, burst, plan[i].offer.points) }
    }

    prove burst[0] is :part(_)
  }
}

// ## Named messages

// The first part that's due and isn't in the burst may join it.
proof fn next_is_in_turn(
  mail: [Mail],
  ask: Ask,
  ids: [MessageId],
  capacity: Int,
  burst: [Content],
  turn: Int,
  named: Mail,
  parts: [Content],
  done: Int,
) {
  require 0 <= turn < ids.size, 0 <= done < parts.size
  require mail.first_where(one => one.0 == ids[turn]) == some(named)
  require are_missing_parts(parts, named, ask)
  require every i in 0..turn { has_due_parts(mail, ask, capacity, burst, ids[i], all_parts) }
  require every i in 0..done {
    if parts[i].cost(ask.network) <= capacity { burst.has(parts[i]) }
  }

  require are_in_turn(mail, ask, ids, capacity, burst)
  claim are_in_turn(mail, ask, ids, capacity, burst + [parts[done]])

  grown = burst + [parts[done]]
  prove every id: MessageId {
    every end: Int {
      if has_due_parts(mail, ask, capacity, burst, id, end) {
        has_due_parts(mail, ask, capacity, grown, id, end)
      }
    }
  }

  prove parts[done] is :part(part)
    and has_due_parts(mail, ask, capacity, burst, ids[turn], part.index)
}

spec fn are_missing_parts(parts: [Content], mail: Mail, ask: Ask) -> Bool {
  (every content in parts { is_missing(mail, :full, ask, content) })
    and covers(parts, mail, :full, ask)
    and is_by_index(parts)
}
