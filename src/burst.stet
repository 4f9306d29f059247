// Decides what to send next. Each burst is the start of a fresh plan for the bytes that are left,
// so a loss needs no handling of its own: a lost part is simply one that the cabin still lacks.
part burst_rules, listing, proofs/burst

import /share/calling {
  Content, Entry, Item, Network, Page, Part, Partial, Rank, Request, Waiting, part_bit, part_size,
}
import /share/posting { Importance, MessageId, Version }
import ./knapsack { Candidate, Cost, Offer, Pick }
import ./message { Message }

const max_burst_size = 8  // A slow link's modem has to queue all of these.

pub type Mail = (MessageId, Message)

// What the cabin has asked for, what it has said that it holds, and how it's connected.
pub data Cabin {
  request: Request,
  min_importance: Importance,
  partial: List<Partial>,
  network: Network,
}

// A version that the plan includes. `at` is its message's position in the mail.
data Planned { at: Size, version: Version, offer: Offer }

// Returns the datagrams to send now, when `room` bytes of the budget are left.
pub fn next_burst(mail: [Mail], cabin: Cabin, room: u32) -> List<Content> {
  claim result.sum(content => content.cost(cabin.network)) <= room
  claim every content in result { is_from(mail, content) }
  claim every content in result { is_asked_for(mail, cabin, content) }
  claim is_best_burst(mail, cabin, room, result)

  // Unless it asked for a list, the cabin is never told "done" while it could pay for a version of
  // a message that meets its minimum, or else its poll lists every part of one of that message's
  // versions as held.
  claim every at in 0..mail.size {
    if mail[at].1.importance >= cabin.min_importance
        and is_within_reach(mail[at], cabin, room - cabin.done_price()) {
      match cabin.request {
        :best => result.first() is some(:part(_))
        :named(_) => result.first() is some(:part(_) | :gone(_))
        :list(_) => true
      }
    }
  }

  claim if cabin.request is :list(_) {
    every content in result { content is not :part(_) }
  }

  // Only a done uses the bytes that are kept for one, and only parts share a burst.
  claim result.first() is some(:done(_))
    or result.sum(content => content.cost(cabin.network)) <= max(0, room - cabin.done_price())
  claim result.size <= 1 or (result.size <= 8 and every content in result { content is :part(_) })

  // Parts always leave room for this, so that the cabin hears that its last ones are confirmed.
  done = Content.done(waiting_in(mail))
  capacity = Cost.of(room - done.cost(cabin.network)) else return []
  requested = match cabin.request {
    :best => chosen_parts(mail, cabin, capacity)
    :named(ids) => named_first(mail, cabin, ids, capacity)
    :list(page) => next_entries(mail, cabin, page, capacity)
  }

  if not requested.is_empty() { return requested }

  // The bytes that are spare go to telling the cabin which of its parts it can drop.
  held = cabin.partial.map(partial => partial.item.id)
  [gone_notice(mail, cabin, held, capacity) else done]
}

// Other mail never shares a burst with a named message, so that it can't take the bytes which the
// repeat of a lost part would need.
fn named_first(mail: [Mail], cabin: Cabin, ids: [MessageId], capacity: Cost) -> List<Content> {
  claim is_sound(mail, cabin, capacity, result)
  claim puts_named_first(mail, cabin, ids, capacity, result)
  claim result.is_empty() or result[0] is :part(_) | :gone(_)
  claim if cabin.request is :named(given) and given == ids {
    every content in result { is_asked_for(mail, cabin, content) }
  }

  claim if result.is_empty() {
    every one in important(mail, cabin) { not is_within_reach(one, cabin, capacity) }
  }

  parts = named_parts(mail, cabin, ids, capacity)
  if not parts.is_empty() { return parts }
  if gone_notice(mail, cabin, ids, capacity) is some(notice) { return [notice] }
  chosen_parts(mail, cabin, capacity)
}

// Returns the first of the missing parts that fit, even of a message that can't be finished.
fn named_parts(mail: [Mail], cabin: Cabin, ids: [MessageId], capacity: Cost) -> List<Content> {
  claim is_sound(mail, cabin, capacity, result)
  claim are_in_turn(mail, cabin, ids, capacity, result)
  claim result.is_empty() == not any_is_due(mail, cabin, ids, capacity)

  var burst = List<Content>(), cost = 0
  for turn, id in ids {
    invariant cost == burst.sum(content => content.cost(cabin.network))
    invariant are_in_turn(mail, cabin, ids, capacity, burst)
    invariant every i in 0..turn { has_due_parts(mail, cabin, capacity, burst, ids[i], 32) }
    invariant burst.is_empty() or any_is_due(mail, cabin, ids, capacity)

    named = mail.first_where(one => one.0 == id) else continue
    parts = missing_parts(named, :full, cabin)
    for done, part in parts {
      invariant cost == burst.sum(content => content.cost(cabin.network))
      invariant are_in_turn(mail, cabin, ids, capacity, burst)
      invariant every i in 0..turn { has_due_parts(mail, cabin, capacity, burst, ids[i], 32) }
      invariant burst.is_empty() or any_is_due(mail, cabin, ids, capacity)
      invariant every i in 0..done {
        if parts[i].cost(cabin.network) <= capacity { burst.has(parts[i]) }
      }

      if part.cost(cabin.network) > capacity { continue }
      cost += part.cost(cabin.network)
      if not can_grow(burst, cost, capacity) { return burst }
      prove part is :part(due) and is_due(named, cabin, capacity, due.index)
      prove not has_due_parts(mail, cabin, capacity, [], id, 32)
      proof next_is_in_turn(mail, cabin, ids, capacity, burst, turn, named, parts, done)
      burst.push(part)
    }
  }

  burst
}

// Whether a burst may have one more part, which would bring its cost to `cost`. Keeping half back
// leaves the means to repeat a valuable part, in place of a lesser one.
fn can_grow(burst: [Content], cost: Int, capacity: Cost) -> Bool {
  limit = if burst.is_empty() { capacity } else { capacity / 2 }
  cost <= limit and burst.size < max_burst_size
}

// Says which of these messages aren't in the mailbox, or as many of them as fit.
fn gone_notice(mail: [Mail], cabin: Cabin, ids: [MessageId], capacity: Cost) -> Content? {
  claim (result is not none) == can_tell(mail, cabin, ids, capacity)
  claim if result is some(notice) {
    tells(mail, cabin, ids, capacity, notice) and notice.cost(cabin.network) <= capacity
  }

  space = min(capacity - Content.gone([]).cost(cabin.network), part_size)
  var gone = List<MessageId>()
  for id in ids {
    if (gone.size + 1) * calling.id_size > space { break }
    if not mail.any(one => one.0 == id) { gone.push_unique(id) }
  }

  if gone.is_empty() { none } else { :gone(gone) }
}

// The minimum narrows only the mailbox's own choice. A message that's below it is still waiting, so
// it can be named, it's counted in a done, and it isn't gone.
fn chosen_parts(mail: [Mail], cabin: Cabin, capacity: Cost) -> List<Content> {
  claim is_sound(mail, cabin, capacity, result)
  claim starts_best(important(mail, cabin), cabin, capacity, result)
  claim every content in result { content is :part(_) and is_asked_for(mail, cabin, content) }
  claim if result.is_empty() {
    every one in important(mail, cabin) { not is_within_reach(one, cabin, capacity) }
  }

  if cabin.min_importance == 1 { return best_parts(mail, cabin, capacity) }  // This saves a copy.
  best_parts(mail.filter(one => one.1.importance >= cabin.min_importance), cabin, capacity)
}

// Returns the start of the most valuable plan that fits.
fn best_parts(mail: [Mail], cabin: Cabin, capacity: Cost) -> List<Content> {
  claim is_sound(mail, cabin, capacity, result)
  claim starts_best(mail, cabin, capacity, result)
  claim every content in result { content is :part(_) }
  claim if result.is_empty() {
    every one in mail { not is_within_reach(one, cabin, capacity) }
  }

  candidates = mail.map(one => candidate_of(one, cabin))
  picks = knapsack.choose(candidates, capacity)
  proof solved_is_best(mail, cabin, candidates, picks, capacity)
  proof each_pick_fits(mail, cabin, picks, capacity)

  plan = in_order(candidates, picks)
  parts = first_parts(mail, cabin, plan, capacity)
  if parts.is_empty() {
    proof nothing_is_picked(mail, cabin, candidates, picks, plan)
    prove every at in 0..mail.size { not is_within_reach(mail[at], cabin, capacity) } by {
      none_is_within_reach(mail, cabin, picks, capacity, at)
    }

    return []
  }

  proof start_follows(mail, cabin, candidates, picks, plan, parts)
  parts
}

fn waiting_in(mail: [Mail]) -> Waiting {
  claim sums_up(result, mail)

  Waiting {
    count: u16.of(mail.size) else panic("a mailbox has far fewer messages"),
    highest: mail.map(one => one.1.importance).max(),
  }
}

fn candidate_of(mail: Mail, cabin: Cabin) -> Candidate {
  claim stands_for(result, mail, cabin)

  Candidate {
    full: offer(mail, :full, cabin),
    short: if mail.1.short is :waiting(_) { offer(mail, :short, cabin) } else { none },
  }
}

// Parts that have arrived are already paid for, so only the others count.
fn offer(mail: Mail, version: Version, cabin: Cabin) -> Offer {
  cost = missing_parts(mail, version, cabin).sum(part => part.cost(cabin.network))
  Offer { cost, points: mail.1.points(version) }
}

// The most valuable version is first, as the link may drop at any time.
fn in_order(candidates: [Candidate], picks: [Pick]) -> List<Planned> {
  proved require picks.size == candidates.size
  claim lists_picks(result, candidates, picks, picks.size)
  claim is_by_points(result)

  var chosen = List<Planned>()
  for at, pick in picks {
    version: Version = match pick {
      :skip => continue
      :short => :short
      :full => :full
    }

    chosen.push(Planned { at, version, offer: candidates[at].offer(pick) })
  }

  chosen.sorted_by(planned => (-planned.offer.points, planned.offer.cost))
}

fn first_parts(mail: [Mail], cabin: Cabin, plan: [Planned], capacity: Cost) -> List<Content> {
  proved require every planned in plan { planned.at < mail.size }
  proved require every planned in plan {
    price(mail[planned.at], planned.version, cabin) <= capacity
  }

  claim result.sum(content => content.cost(cabin.network)) <= capacity
  claim result.size <= 8
  claim every content in result { is_from(mail, content) }
  claim starts_plan(mail, cabin, plan, result)
  claim if result.is_empty() {
    every planned in plan { price(mail[planned.at], planned.version, cabin) == 0 }
  }

  var burst = List<Content>(), cost = 0
  for turn, planned in plan {
    invariant cost == burst.sum(content => content.cost(cabin.network))
    invariant has_reached(mail, cabin, plan, burst, turn)
    invariant if burst.is_empty() {
      every i in 0..turn { price(mail[plan[i].at], plan[i].version, cabin) == 0 }
    }

    parts = missing_parts(mail[planned.at], planned.version, cabin)
    for part in parts {
      invariant cost == burst.sum(content => content.cost(cabin.network))
      invariant has_reached(mail, cabin, plan, burst, turn)

      cost += part.cost(cabin.network)
      if not can_grow(burst, cost, capacity) { return burst }
      burst.push(part)
    }
  }

  burst
}

fn missing_parts(mail: Mail, version: Version, cabin: Cabin) -> List<Content> {
  claim every content in result { is_missing(mail, version, cabin, content) }
  claim covers(result, mail, version, cabin)
  claim is_by_index(result)
  claim result.sum(content => content.cost(cabin.network)) == price(mail, version, cabin)

  (id, message) = mail
  item = Item { id, version }
  held = cabin.partial.first_where(partial => partial.item == item)?.parts else 0
  document = message.document(version) else return []
  count = document.size.ceil_div(part_size)

  var parts = List<Content>()
  for index in 0..count {
    invariant every i in 0..index {
      if cabin.lacks(item, i) { has_part(parts, item, i) }
    }

    invariant parts.sum(content => content.cost(cabin.network))
      == range_list(0, index).sum(i => cabin.part_price(item, document.size, i))

    if (held & part_bit(index)) != 0 { continue }
    bytes = copy document[index * part_size..].first_items(part_size)
    parts.push(:part(Part { item, index, count, bytes }))
  }

  parts
}
