// Decides what to send next. Each burst is the start of a fresh plan for the bytes that are left,
// so a loss needs no handling of its own: a lost part is simply one that the cabin still lacks.
part burst_rules, listing, proofs/burst

import /share/calling {
  Content, Entry, Item, Network, Page, Part, Partial, Rank, Request, Waiting, part_bit, part_size,
}
import /share/posting { Importance, MessageId, Version }
import ./knapsack { Candidate, Cost, Offer, Pick }
import ./message { Message }

const max_burst_size = 8  // A slow link's modem has to queue all of these.

pub type Mail = (MessageId, Message)

// What one poll asks for, with the parts that it says are held, and the network that it came by.
pub data Ask {
  request: Request,
  min_importance: Importance,
  partial: List<Partial>,
  network: Network,
}

// A version that the plan includes. `at` is its message's position in the mail.
data Planned { at: Size, version: Version, offer: Offer }

// Returns the datagrams to send now, when `room` bytes of the budget are left.
pub fn next_burst(mail: [Mail], ask: Ask, room: u32) -> List<Content> {
  claim result.sum(content => content.cost(ask.network)) <= room
  claim every content in result { is_from(mail, content) }
  claim every content in result { is_asked_for(mail, ask, content) }
  claim is_best_burst(mail, ask, room, result)

  // Unless it asked for a list, the cabin is never told "done" while it could pay for a version of
  // a message that meets its minimum, or else its poll lists every part of one of that message's
  // versions as held.
  claim every at in 0..mail.size {
    if mail[at].1.importance >= ask.min_importance
        and is_within_reach(mail[at], ask, room - ask.done_price()) {
      match ask.request {
        :best => result.first() is some(:part(_))
        :named(_) => result.first() is some(:part(_) | :gone(_))
        :list(_) => true
      }
    }
  }

  claim if ask.request is :list(_) {
    every content in result { content is not :part(_) }
  }

  // Only a done uses the bytes that are kept for one, and only parts share a burst.
  claim result.first() is some(:done(_))
    or result.sum(content => content.cost(ask.network)) <= max(0, room - ask.done_price())
  claim result.size <= 1 or (result.size <= 8 and every content in result { content is :part(_) })

  // Parts always leave room for this, so that the cabin hears that its last ones are confirmed.
  capacity = Cost.of(room - calling.done_cost(ask.network)) else return []
  requested = match ask.request {
    :best => best_meeting_minimum(mail, ask, capacity)
    :named(ids) => named_then_best(mail, ask, ids, capacity)
    :list(page) => next_entries(mail, ask, page, capacity)
  }

  if not requested.is_empty() { return requested }

  // The bytes that are spare go to telling the cabin which of its parts it can drop.
  held = ask.partial.map(partial => partial.item.id)
  [gone_notice(mail, ask, held, capacity) else :done(waiting_in(mail))]
}

// Answers a poll that names messages: with their parts, or else with those that are gone, or else
// with the best of the rest. Other mail never shares a burst with a named message, so that it can't
// take the bytes which the repeat of a lost part would need.
fn named_then_best(mail: [Mail], ask: Ask, ids: [MessageId], capacity: Cost) -> List<Content> {
  claim is_sound(mail, ask, capacity, result)
  claim puts_named_first(mail, ask, ids, capacity, result)
  claim result.is_empty() or result[0] is :part(_) | :gone(_)
  claim if ask.request is :named(given) and given == ids {
    every content in result { is_asked_for(mail, ask, content) }
  }

  claim if result.is_empty() {
    every one in important(mail, ask) { not is_within_reach(one, ask, capacity) }
  }

  parts = named_parts(mail, ask, ids, capacity)
  if not parts.is_empty() { return parts }
  if gone_notice(mail, ask, ids, capacity) is some(notice) { return [notice] }
  best_meeting_minimum(mail, ask, capacity)
}

// Returns the first of the missing parts that fit, even of a message that can't be finished.
fn named_parts(mail: [Mail], ask: Ask, ids: [MessageId], capacity: Cost) -> List<Content> {
  claim is_sound(mail, ask, capacity, result)
  claim are_in_turn(mail, ask, ids, capacity, result)
  claim result.is_empty() == not any_is_due(mail, ask, ids, capacity)

  var burst = List<Content>()
  for turn, id in ids {
    invariant are_in_turn(mail, ask, ids, capacity, burst)
    invariant every i in 0..turn { has_due_parts(mail, ask, capacity, burst, ids[i], all_parts) }
    invariant burst.is_empty() or any_is_due(mail, ask, ids, capacity)

    named = mail.first_where(one => one.0 == id) else continue
    parts = missing_parts(named, :full, ask)
    for done, part in parts {
      invariant are_in_turn(mail, ask, ids, capacity, burst)
      invariant every i in 0..turn { has_due_parts(mail, ask, capacity, burst, ids[i], all_parts) }
      invariant burst.is_empty() or any_is_due(mail, ask, ids, capacity)
      invariant every i in 0..done {
        if parts[i].cost(ask.network) <= capacity { burst.has(parts[i]) }
      }

      if part.cost(ask.network) > capacity { continue }
      if not can_add(burst, part, ask, capacity) { return burst }
      prove part is :part(due) and is_due(named, ask, capacity, due.index)
      prove not has_due_parts(mail, ask, capacity, [], id, all_parts)
      proof next_is_in_turn(mail, ask, ids, capacity, burst, turn, named, parts, done)
      burst.push(part)
    }
  }

  burst
}

// Whether this part may join the burst. Keeping half back leaves the means to repeat a valuable
// part, in place of a lesser one.
fn can_add(burst: [Content], part: Content, ask: Ask, capacity: Cost) -> Bool {
  cost = burst.sum(content => content.cost(ask.network)) + part.cost(ask.network)
  limit = if burst.is_empty() { capacity } else { capacity / 2 }
  cost <= limit and burst.size < max_burst_size
}

// Says which of these messages aren't in the mailbox, or as many of them as fit.
fn gone_notice(mail: [Mail], ask: Ask, ids: [MessageId], capacity: Cost) -> Content? {
  claim (result is not none) == can_tell(mail, ask, ids, capacity)
  claim if result is some(notice) {
    tells(mail, ask, ids, capacity, notice) and notice.cost(ask.network) <= capacity
  }

  space = min(capacity - Content.gone([]).cost(ask.network), part_size)
  var gone = List<MessageId>()
  for id in ids {
    if (gone.size + 1) * calling.id_size > space { break }
    if not mail.any(one => one.0 == id) { gone.push_unique(id) }
  }

  if gone.is_empty() { none } else { :gone(gone) }
}

// The mailbox's own choice, which is all that the minimum narrows. A message that's below it is
// still waiting, so it can be named, it's counted in a done, and it isn't gone.
fn best_meeting_minimum(mail: [Mail], ask: Ask, capacity: Cost) -> List<Content> {
  claim is_sound(mail, ask, capacity, result)
  claim starts_best(important(mail, ask), ask, capacity, result)
  claim every content in result { content is :part(_) and is_asked_for(mail, ask, content) }
  claim if result.is_empty() {
    every one in important(mail, ask) { not is_within_reach(one, ask, capacity) }
  }

  // Every message meets a minimum of 1, so there's no need to copy them.
  if ask.min_importance == 1 { return start_of_best_plan(mail, ask, capacity) }
  start_of_best_plan(mail.filter(one => one.1.importance >= ask.min_importance), ask, capacity)
}

// Solves the knapsack for all of this mail, and returns the start of that plan.
fn start_of_best_plan(mail: [Mail], ask: Ask, capacity: Cost) -> List<Content> {
  claim is_sound(mail, ask, capacity, result)
  claim starts_best(mail, ask, capacity, result)
  claim every content in result { content is :part(_) }
  claim if result.is_empty() {
    every one in mail { not is_within_reach(one, ask, capacity) }
  }

  candidates = mail.map(one => candidate_of(one, ask))
  picks = knapsack.choose(candidates, capacity)
  proof solved_is_best(mail, ask, candidates, picks, capacity)
  proof each_pick_fits(mail, ask, picks, capacity)

  plan = in_order(candidates, picks)
  parts = start_of_plan(mail, ask, plan, capacity)
  if parts.is_empty() {
    proof nothing_is_picked(mail, ask, candidates, picks, plan)
    prove every at in 0..mail.size { not is_within_reach(mail[at], ask, capacity) } by {
      none_is_within_reach(mail, ask, picks, capacity, at)
    }

    return []
  }

  proof start_follows(mail, ask, candidates, picks, plan, parts)
  parts
}

fn waiting_in(mail: [Mail]) -> Waiting {
  claim sums_up(result, mail)

  Waiting {
    count: u16.of(mail.size) else panic("a mailbox has far fewer messages"),
    highest: mail.map(one => one.1.importance).max(),
  }
}

fn candidate_of(mail: Mail, ask: Ask) -> Candidate {
  claim stands_for(result, mail, ask)

  Candidate {
    full: offer(mail, :full, ask),
    short: if mail.1.short is :waiting(_) { offer(mail, :short, ask) } else { none },
  }
}

// Parts that have arrived are already paid for, so only the others count.
fn offer(mail: Mail, version: Version, ask: Ask) -> Offer {
  cost = missing_parts(mail, version, ask).sum(part => part.cost(ask.network))
  Offer { cost, points: mail.1.points(version) }
}

// The most valuable version is first, as the link may drop at any time.
fn in_order(candidates: [Candidate], picks: [Pick]) -> List<Planned> {
  proved require picks.size == candidates.size
  claim lists_picks(result, candidates, picks, picks.size)
  claim is_by_points(result)

  var chosen = List<Planned>()
  for at, pick in picks {
    version: Version = match pick {
      :skip => continue
      :short => :short
      :full => :full
    }

    chosen.push(Planned { at, version, offer: candidates[at].offer(pick) })
  }

  chosen.sorted_by(planned => (-planned.offer.points, planned.offer.cost))
}

// Returns as many of the plan's missing parts as one burst may have, in the plan's order.
fn start_of_plan(mail: [Mail], ask: Ask, plan: [Planned], capacity: Cost) -> List<Content> {
  proved require every planned in plan { planned.at < mail.size }
  proved require every planned in plan { price(mail[planned.at], planned.version, ask) <= capacity }

  claim result.sum(content => content.cost(ask.network)) <= capacity
  claim result.size <= 8
  claim every content in result { is_from(mail, content) }
  claim starts_plan(mail, ask, plan, result)
  claim if result.is_empty() {
    every planned in plan { price(mail[planned.at], planned.version, ask) == 0 }
  }

  var burst = List<Content>()
  for turn, planned in plan {
    invariant has_reached(mail, ask, plan, burst, turn)
    invariant if burst.is_empty() {
      every i in 0..turn { price(mail[plan[i].at], plan[i].version, ask) == 0 }
    }

    parts = missing_parts(mail[planned.at], planned.version, ask)
    for part in parts {
      invariant has_reached(mail, ask, plan, burst, turn)

      if not can_add(burst, part, ask, capacity) { return burst }
      burst.push(part)
    }
  }

  burst
}

fn missing_parts(mail: Mail, version: Version, ask: Ask) -> List<Content> {
  claim every content in result { is_missing(mail, version, ask, content) }
  claim covers(result, mail, version, ask)
  claim is_by_index(result)
  claim result.sum(content => content.cost(ask.network)) == price(mail, version, ask)

  (id, message) = mail
  item = Item { id, version }
  held = ask.partial.first_where(partial => partial.item == item)?.parts else 0
  document = message.document(version) else return []
  count = document.size.ceil_div(part_size)

  var parts = List<Content>()
  for index in 0..count {
    invariant every i in 0..index {
      if ask.lacks(item, i) { has_part(parts, item, i) }
    }

    invariant parts.sum(content => content.cost(ask.network))
      == range_list(0, index).sum(i => ask.part_price(item, document.size, i))

    if (held & part_bit(index)) != 0 { continue }
    bytes = copy document[index * part_size..].first_items(part_size)
    parts.push(:part(Part { item, index, count, bytes }))
  }

  parts
}
