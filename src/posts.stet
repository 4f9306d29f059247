// What a sender's post does to the mailbox. `receive_post` is the way in. A new post is judged
// before anything is edited, so a refusal has nothing to undo.
part of state

pub const max_messages_per_sender = 250
pub const max_receipts_per_sender = 100_000
pub const max_refusals_per_sender = 100_000
pub const max_topics_per_sender = 10_000

// A forecast that was dated far ahead would shut out all the real ones until then. So it's refused,
// and one that a wrong clock let in doesn't count as newer.
fn is_too_far_ahead(issued: Moment, now: Moment) -> Bool { issued > now + 5m }

// Whether a message says all that a post did.
spec fn is_as_posted(message: Message, post: Post) -> Bool {
  (message.sender, message.topic, message.expires) == (post.sender, post.topic, post.expires)
    and message.importance == post.importance
    and message.full == post.full
    and match post.short {
      some(body) => message.short is :waiting(kept) and kept == body
      none => message.short is :absent
    }
}

// Whether this sender has met a quota in README.md or NOTES.md. Expired messages fill none.
spec fn State.is_at_quota(self, sender: Name, now: Moment) -> Bool {
  @count_live(@messages.all().keys(), now) >= 1_000
    or @count_live(@messages.all_with_key(it => it.sender, sender).keys(), now) >= 250
    or @receipts.count_in(:under(sender)) >= 100_000
    or @topics.count_in(:under(sender)) >= 10_000
}

spec fn State.count_live(self, among: [MessageId], now: Moment) -> Int {
  among.count(id => @has_live(id, now))
}

// Stores a post or refuses it, and gives each copy of it the same answer. Fails if there's no room
// to remember a refusal, and then the sender mustn't be told of it.
pub fn State.receive_post(edit self, post: Post, now: Moment) -> Outcome fails error.Error {
  spec refusal = (old self).refusals.row(key_of(post))
  spec receipt = (old self).receipts.row(key_of(post))
  spec is_new = refusal is none and receipt is none

  // A refusal is remembered, and changes nothing else.
  claim if succeeds and result is :refused(reason) {
    @refusals.row(key_of(post))?.reason == reason
      and identical(self, State { ..old self, refusals: @refusals })
  }

  // So a copy of a refused post is refused, whatever has changed since.
  claim if refusal is some(first) { succeeds and result == :refused(first.reason) }

  // Until a sender has used up its quota of refusals, none is forgotten and each post is answered.
  claim if (old self).refusals.count_in(:under(post.sender)) < 100_000 {
    succeeds and every other: PostKey {
      if (old self).refusals.row(other) is some(kept) { @refusals.row(other) == some(kept) }
    }
  }

  // A stored post is remembered too. A copy of it gets the first one's id, and stores nothing.
  claim if succeeds and result is :stored(id) { @receipts.row(key_of(post))?.id == id }
  claim if refusal is none and receipt is some(first) {
    succeeds and result == :stored(first.id) and identical(self, old self)
  }

  // A new post gets the answer that `judge` gives.
  claim if succeeds and is_new { result == (old self).judge(post, now) }

  // One that's accepted is stored as it was written, and becomes its topic's newest.
  claim if succeeds and is_new and result is :stored(id) {
    @messages.row(id) is some(stored)
      and is_as_posted(stored, post)
      and if post.topic is some(topic) { @topics.row((post.sender, topic))?.issued == post.issued }
  }

  // Its id has never been used, so no confirmation or part of another message is taken for its.
  claim if succeeds and is_new and result is :stored(id) {
    id > old @last_id and @last_id == id and ids.next_id(old @last_id, now) == id
  }

  // The only live message that a post can change or remove is the forecast that it supersedes.
  claim every id: MessageId {
    if (old self).messages.row(id) is some(message) and now < message.expires {
      @messages.row(id) == some(message)
        or (post.topic is some(topic)
          and (old self).topics.row((post.sender, topic)) is some(older)
          and older.id == id
          and (older.issued <= post.issued or older.issued > now + 5m))
    }
  }

  key = key_of(post)
  if @refusals.get(key) is some(first) { return :refused(first.reason) }
  if @receipts.get(key) is some(first) { return :stored(first.id) }

  outcome = @judge(post, now)
  match outcome {
    :stored(id) => @store_post(key, post, id, now)
    :refused(reason) => @remember_refusal(key, Refused { reason, expires: post.expires }, now)
  }

  outcome
}

fn key_of(post: Post) -> PostKey {
  claim result == (post.sender, post.fingerprint())

  (post.sender, post.fingerprint())
}

// ## Judging a new post

fn State.judge(self, post: Post, now: Moment) -> Outcome {
  // A post is refused only for a reason that's true of it.
  claim result != :refused(:malformed)
  claim (result == :refused(:expired)) == (post.expires <= now)
  claim if result == :refused(:future) { post.topic is not none and post.issued > now + 5m }
  claim if result == :refused(:full) {
    @is_at_quota(post.sender, now) or max(@last_id / 1_000_000_000 + 1, now.seconds()) >= 1 << 32
  }

  // This means that no topic is closed for over five minutes, whatever the clock once read.
  claim if result == :refused(:superseded) {
    post.topic is some(topic)
      and @topics.row((post.sender, topic)) is some(newest)
      and post.issued < newest.issued <= now + 5m
  }

  if post.expires <= now { return :refused(:expired) }
  id = ids.next_id(@last_id, now) else return :refused(:full)
  if @topic_refusal(post, now) is some(reason) { return :refused(reason) }
  has_room = @has_room_for_message(post, now) and @has_room_for_receipt(post.sender, now)
  if has_room { :stored(id) } else { :refused(:full) }
}

// Why a forecast can't become its topic's newest, if it can't. Of two that were issued at the same
// time, the second to arrive is taken as a correction.
fn State.topic_refusal(self, post: Post, now: Moment) -> Refusal? {
  if post.topic is none { return none }
  if is_too_far_ahead(post.issued, now) { return :future }
  if @newest_on_topic_of(post) is some(newest) {
    if post.issued < newest.issued and not is_too_far_ahead(newest.issued, now) {
      return :superseded
    }
  } else if @topics.count_under(post.sender) >= max_topics_per_sender {
    return :full
  }

  none
}

fn State.newest_on_topic_of(self, post: Post) -> Newest? {
  @topics.get((post.sender, try post.topic))
}

// The messages that `store_post` would remove take no room. Finding them takes a look at each
// message, so that's done only once a quota is met.
fn State.has_room_for_message(self, post: Post, now: Moment) -> Bool {
  claim result or @is_at_quota(post.sender, now)

  replaced = @newest_on_topic_of(post)?.id
  if @messages.size() >= max_messages {
    if @count_staying(@messages.all().keys(), replaced, now) >= max_messages { return false }
  }

  if @messages.count_by(it => it.sender, post.sender) < max_messages_per_sender { return true }
  own = @messages.all_with_key(it => it.sender, post.sender).keys()
  @count_staying(own, replaced, now) < max_messages_per_sender
}

fn State.count_staying(self, among: [MessageId], replaced: MessageId?, now: Moment) -> Size {
  claim result <= @count_live(among, now)

  among.count(id => id != replaced and @is_current(id, now))
}

// The receipts that `store_post` would remove take no room either.
fn State.has_room_for_receipt(self, sender: Name, now: Moment) -> Bool {
  count = @receipts.count_under(sender)
  if count < max_receipts_per_sender { return true }
  expired = @receipts.keys_in_by(it => it.expires, expired_posts(sender, now))
  count - expired.size < max_receipts_per_sender
}

// Posts are forgotten for one sender at a time, so that its quota bounds their number. All the
// senders' together could be more than one change may write.
fn expired_posts(sender: Name, now: Moment) -> store.Range<(Name, Moment)> {
  :between(sender, (sender, now))
}

// ## Saving the outcome

fn State.store_post(edit self, key: PostKey, post: Post, id: MessageId, now: Moment) {
  @drop_expired(now)
  _ = @receipts.remove_range_by(it => it.expires, expired_posts(post.sender, now))
  if post.topic is some(topic) {
    if @newest_on_topic_of(post) is some(older) { @messages.remove(older.id) }
    @topics.put((post.sender, topic), Newest { id, issued: post.issued })
  }

  @last_id = id
  @receipts.insert(key, Receipt { id, expires: post.expires })
  @messages.insert(id, Message.of(post))
}

fn State.remember_refusal(edit self, key: PostKey, refused: Refused, now: Moment)
    fails error.Error {
  sender = key.0
  if @refusals.count_under(sender) >= max_refusals_per_sender {
    forgotten = @refusals.remove_range_by(it => it.expires, expired_posts(sender, now))
    if forgotten.is_empty() { fail error.other("{sender} has had too many posts refused") }
  }

  @refusals.insert(key, refused)
}
