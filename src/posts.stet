// What a sender's post does to the mailbox.
part of state

pub const max_messages_per_sender = 250
pub const max_receipts_per_sender = 100_000
pub const max_refusals_per_sender = 100_000
pub const max_topics_per_sender = 10_000

// A forecast that was dated far ahead would shut out all the real ones until then. So it's refused,
// and one that a wrong clock let in doesn't count as newer.
fn is_too_far_ahead(issued: Moment, now: Moment) -> Bool { issued > now + 5m }

// Whether a message says all that a post did.
spec fn is_as_posted(message: Message, post: Post) -> Bool {
  (message.sender, message.topic, message.expires) == (post.sender, post.topic, post.expires)
    and message.importance == post.importance
    and message.full == post.full
    and match post.short {
      some(body) => message.short is :waiting(kept) and kept == body
      none => message.short is :absent
    }
}

// Whether the mailbox is within each quota in README.md and NOTES.md, for one more post from this
// sender.
spec fn State.is_under_quotas(self, sender: Name) -> Bool {
  @messages.count_in(:all) < 1_000
    and @messages.rows_with(it => it.sender, sender).size() < 250
    and @receipts.count_in(:under(sender)) < 100_000
    and @topics.count_in(:under(sender)) < 10_000
}

// Stores a post or refuses it, and gives each copy of it the same answer. Fails if there's no room
// to remember a refusal, and then the sender mustn't be told of it.
pub fn State.judge(edit self, post: Post, now: Moment) -> Outcome fails error.Error {
  spec key = (post.sender, post.fingerprint())
  spec earlier = (old self).refusals.row(key)
  spec is_full = (old self).refusals.count_in(:under(post.sender)) >= 100_000

  // A refusal is remembered, and changes nothing else.
  claim if succeeds and result is :refused(reason) {
    @refusals.row(key)?.reason == reason
      and identical(self, State { ..old self, refusals: @refusals })
  }

  // So a copy of a refused post is refused, whatever has changed since.
  claim if earlier is some(first) { succeeds and result == :refused(first.reason) }

  // Until a sender has used up its quota of refusals, none is forgotten and each post is answered.
  claim if not is_full {
    succeeds and every other: PostKey {
      if (old self).refusals.row(other) is some(kept) { @refusals.row(other) == some(kept) }
    }
  }

  // Any other post gets the answer that `leave` gives, and one that's accepted is kept.
  claim if succeeds and earlier is none {
    match result {
      :stored(id) => any State.leave(_, asked, at) returned given {
        (asked, at, given) == (post, now, id)
      }
      :refused(reason) => any State.leave(_, asked, at) failed given {
        (asked, at, given) == (post, now, reason)
      }
    }
  }

  claim if succeeds and result is :stored(id) and (old self).receipts.row(key) is none {
    @messages.row(id) is some(stored) and is_as_posted(stored, post)
  }

  post_key = (post.sender, post.fingerprint())
  if @refusals.get(post_key) is some(first) { return :refused(first.reason) }

  var changed = copy self
  id = changed.leave(post, now) catch reason {
    @make_room_for_refusal(post.sender, now)
    @refusals.insert(post_key, Refused { reason, expires: post.expires })
    return :refused(reason)
  }

  self = changed
  :stored(id)
}

fn State.make_room_for_refusal(edit self, sender: Name, now: Moment) fails error.Error {
  if @refusals.count_under(sender) < max_refusals_per_sender { return }
  forgotten = @refusals.remove_range_by(it => it.expires, :between(sender, (sender, now)))
  if forgotten.is_empty() { fail error.other("{sender} has had too many posts refused") }
}

// Stores a message, and returns its id. If it fails, the caller has to discard its edits.
pub fn State.leave(edit self, post: Post, now: Moment) -> MessageId fails Refusal {
  spec receipt = (old self).receipts.row((post.sender, post.fingerprint()))

  // A new post that's accepted is stored as it was written, and becomes its topic's newest.
  claim if succeeds and receipt is none {
    @messages.row(result) is some(stored)
      and is_as_posted(stored, post)
      and if post.topic is some(topic) { @topics.row((post.sender, topic))?.issued == post.issued }
  }

  // Its id has never been used, so no confirmation or part of another message is taken for its.
  claim if succeeds and receipt is none { result > old @last_id and @last_id == result }
  claim if succeeds and receipt is none { ids.next_id(old @last_id, now) == result }

  // A copy of a post gets the first one's id, and stores nothing.
  claim if succeeds {
    @receipts.row((post.sender, post.fingerprint()))?.id == result
  }

  claim if succeeds and receipt is some(first) { result == first.id and identical(self, old self) }

  // A post is refused only for a reason that's true of it.
  claim never (fails :malformed)
  claim if receipt is not none { succeeds }
  claim (fails :expired) == (receipt is none and post.expires <= now)
  claim if fails :future { post.topic is not none and post.issued > now + 5m }
  claim if fails :superseded {
    post.topic is some(topic)
      and (old self).topics.row((post.sender, topic)) is some(newest)
      and post.issued < newest.issued <= now + 5m
  }

  // Whatever the clock once read, no topic is closed for longer than five minutes.
  claim if fails :superseded { post.issued < now + 5m }

  claim if fails :full {
    not @is_under_quotas(post.sender)
      or max(old @last_id / 1_000_000_000 + 1, now.seconds()) >= 1 << 32
  }

  // The messages that fill those quotas were already there, and haven't expired.
  claim if fails :full {
    every id: MessageId {
      if @messages.row(id) is some(message) {
        (old self).messages.row(id) == some(message) and now < message.expires
      }
    }
  }

  // The only live message that a post can change or remove is the forecast that it supersedes.
  claim every id: MessageId {
    if (old self).messages.row(id) is some(message) and now < message.expires {
      @messages.row(id) == some(message)
        or (post.topic is some(topic)
          and (old self).topics.row((post.sender, topic)) is some(older)
          and older.id == id
          and (older.issued <= post.issued or older.issued > now + 5m))
    }
  }

  receipt_key = (post.sender, post.fingerprint())
  if @receipts.get(receipt_key) is some(first) { return first.id }
  if post.expires <= now { fail :expired }

  @drop_expired(now)
  @drop_expired_receipts(post.sender, now)

  id = ids.next_id(@last_id, now) else fail :full
  if post.topic is some(topic) {
    if is_too_far_ahead(post.issued, now) { fail :future }
    @supersede(post.sender, topic, Newest { id, issued: post.issued }, now)
  }

  if not @has_room_for(post.sender) { fail :full }
  @last_id = id
  @receipts.insert(receipt_key, Receipt { id, expires: post.expires })
  @messages.insert(id, Message.of(post))

  id
}

// Of two forecasts that were issued at the same time, the second to arrive is taken as a
// correction.
fn State.supersede(edit self, sender: Name, topic: Name, newest: Newest, now: Moment)
    fails Refusal {
  if @topics.get((sender, topic)) is some(previous) {
    if newest.issued < previous.issued and not is_too_far_ahead(previous.issued, now) {
      fail :superseded
    }

    @messages.remove(previous.id)
  } else if @topics.count_under(sender) >= max_topics_per_sender {
    fail :full
  }

  @topics.put((sender, topic), newest)
}

fn State.has_room_for(self, sender: Name) -> Bool {
  @messages.size() < max_messages
    and @messages.count_by(it => it.sender, sender) < max_messages_per_sender
    and @receipts.count_under(sender) < max_receipts_per_sender
}

// A sender's quota bounds this. All the senders' together could be more than one change may write.
fn State.drop_expired_receipts(edit self, sender: Name, now: Moment) {
  _ = @receipts.remove_range_by(it => it.expires, :between(sender, (sender, now)))
}
