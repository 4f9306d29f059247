// What the cabin's poll does to the mailbox, and how it's answered.
part of state

spec fn confirms(items: [Item], id: MessageId, version: Version) -> Bool {
  any item in items { item.id == id and item.version == version }
}

// Whether `kept` is `message`, except that a short version which was waiting is now confirmed if
// `has_short` says so.
spec fn is_kept(kept: Message, message: Message, has_short: Bool) -> Bool {
  (kept.sender, kept.topic, kept.expires) == (message.sender, message.topic, message.expires)
    and kept.importance == message.importance
    and kept.full == message.full
    and if has_short and message.short is :waiting(_) {
      kept.short is :confirmed
    } else {
      kept.short == message.short
    }
}

// Takes a poll's confirmations, and returns the replies to it, which are charged to its session.
pub fn State.receive_poll(edit self, poll: Poll, network: Network, now: Moment) -> List<Reply> {
  spec was = old @session
  spec is_ignored = poll.session < max(was.number, 1)
    or (poll.session == was.number and (poll.round <= was.round or poll.budget < was.budget))
  spec cost = result.sum(reply => reply.content.cost(network))

  // A session's replies add up to no more than the budget that it was opened with.
  claim @session.spent <= @session.budget
  claim if poll.session > was.number {
    @session.number == poll.session and @session.budget == poll.budget and @session.spent == cost
  } else {
    @session.number == was.number
      and @session.budget == was.budget
      and @session.spent == was.spent + cost
  }

  // Whoever opened the session, no answer takes it over the budget of the poll that asked.
  claim if cost > 0 { @session.spent <= poll.budget }

  // A poll from session 0, from an earlier session or round, or with less than its session's
  // budget, costs nothing and changes nothing. Any other is from an earlier round once it has been
  // answered.
  claim if is_ignored { result.is_empty() and identical(self, old self) }
  claim if not is_ignored {
    @session.number == poll.session and @session.round == poll.round
  }

  // A live message is removed if its full version is confirmed. Otherwise it stays as it was, apart
  // from a short version that's confirmed.
  claim every id: MessageId {
    if not is_ignored and (old self).messages.row(id) is some(message) and now < message.expires {
      if confirms(poll.confirmed, id, :full) {
        @messages.row(id) is none
      } else {
        @messages.row(id) is some(kept)
          and is_kept(kept, message, confirms(poll.confirmed, id, :short))
      }
    }
  }

  // However many posts are remembered, they add nothing to the change that the cabin waits for.
  claim identical(@receipts, old @receipts) and identical(@refusals, old @refusals)

  // Every part is of a message that's in the mailbox and hasn't expired, and has the bytes of the
  // version that it names.
  claim every reply in result {
    if reply.content is :part(part) {
      @messages.row(part.item.id) is some(message)
        and now < message.expires
        and burst.carries(part, message)
    }
  }

  // That message is as important as the poll asked for, or else the poll names that very version.
  claim every reply in result {
    if reply.content is :part(part) and not burst.is_named(part.item, poll.request) {
      @messages.row(part.item.id) is some(message) and message.importance >= poll.min_importance
    }
  }

  // A list shows only live messages, and one that the cabin is told is gone isn't in the mailbox.
  claim every reply in result {
    if reply.content is :entries(entries) {
      every entry in entries { @has_live(entry.id, now) }
    }
  }

  claim every reply in result {
    if reply.content is :gone(gone) {
      every id in gone { @messages.row(id) is none }
    }
  }

  // The replies are the best burst for all that's in the mailbox, and all that's left of the
  // budget.
  claim if not is_ignored {
    burst.is_best_burst(
      @messages.entries(),
      Ask {
        request: poll.request,
        min_importance: poll.min_importance,
        partial: poll.partial,
        network,
      },
      @session.budget - @session.spent + cost,
      result.map(reply => reply.content),
    )
  }

  claim every reply in result {
    reply.round == poll.round and reply.burst_size == result.size
  }

  if not @session.advance(poll) { return [] }
  @confirm_all(poll.confirmed)
  @drop_expired(now)

  ask = Ask {
    request: poll.request,
    min_importance: poll.min_importance,
    partial: poll.partial,
    network,
  }

  contents = burst.next_burst(@messages.all().to_list(), ask, @session.room())
  @session.spend(contents.sum(content => content.cost(network)))
  contents.map(content => Reply { round: poll.round, burst_size: u8(contents.size), content })
}

fn State.confirm_all(edit self, items: [Item]) {
  claim @is_after_confirming(old self, items)

  for done, item in items {
    invariant @is_after_confirming(old self, items[..done])

    @confirm(item.id, item.version)
  }
}

spec fn State.is_after_confirming(self, before: State, items: [Item]) -> Bool {
  every id: MessageId {
    if before.messages.row(id) is some(message) and not confirms(items, id, :full) {
      @messages.row(id) is some(kept) and is_kept(kept, message, confirms(items, id, :short))
    } else {
      @messages.row(id) is none
    }
  }
}

// Records that the cabin has a version of a message. It may say so more than once.
fn State.confirm(edit self, id: MessageId, version: Version) {
  match version {
    :full => @messages.remove(id)
    :short => _ = @messages.update(id, message => message.confirm_short())
  }
}
