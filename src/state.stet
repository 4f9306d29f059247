// The mailbox as it's saved, and the changes that can be made to it.
import error
import server/saved_state
import server/store
import /share/posting { MessageId, Name, Outcome, Post, Refusal, Version }
import /share/calling { Item, Network, Poll, Reply }
import ./burst { Cabin }
import ./ids
import ./message { Message }
import ./session { Session }

pub const max_messages = 1_000
pub const max_messages_per_sender = 250
pub const max_receipts_per_sender = 100_000
pub const max_refusals_per_sender = 100_000
pub const max_topics_per_sender = 10_000

// A forecast that was dated far ahead would shut out all the real ones until then. So it's refused,
// and one that a wrong clock let in doesn't count as newer.
fn is_too_far_ahead(issued: Moment, now: Moment) -> Bool { issued > now + 5m }

pub data MessageIndexes { sender: store.Index<Name> }

pub MessageIndexes is store.Indexes<MessageId, Message> {
  fn add_keys(edit self, _id: MessageId, message: Message) { @sender.add(message.sender) }
}

type PostKey = (Name, [u8; 32])  // its sender and its fingerprint

// A post is remembered until it expires, even once it's delivered, so that a late copy of its
// datagram doesn't make the cabin pay twice.
data Receipt { id: MessageId, expires: Moment }
data ReceiptIndexes { expires: store.Index<(Name, Moment)> }

ReceiptIndexes is store.Indexes<PostKey, Receipt> {
  fn add_keys(edit self, key: PostKey, receipt: Receipt) { @expires.add((key.0, receipt.expires)) }
}

// A refusal is remembered even once its post has expired, since the clock may yet go back.
data Refused { reason: Refusal, expires: Moment }
data RefusedIndexes { expires: store.Index<(Name, Moment)> }

RefusedIndexes is store.Indexes<PostKey, Refused> {
  fn add_keys(edit self, key: PostKey, refused: Refused) { @expires.add((key.0, refused.expires)) }
}

// The newest forecast on one of a sender's topics. It outlasts that forecast, so that an older one
// which was held up on the way is still known to be superseded.
data Newest { id: MessageId, issued: Moment }

pub type State {
  pub readonly messages: store.Table<MessageId, Message, store.InMemory, MessageIndexes> =
    store.Table(max_rows: max_messages),
  receipts: store.Table<PostKey, Receipt, store.InMemory, ReceiptIndexes> = store.Table(),
  refusals: store.Table<PostKey, Refused, store.InMemory, RefusedIndexes> = store.Table(),
  topics: store.Table<(Name, Name), Newest> = store.Table(),
  last_id: MessageId = 0,
  pub readonly session: Session = Session.new(),
}

pub State is store.Tables { messages as store.key_version(2, by: widened) }

// Ids once had four bytes. Those keep their numbers, which the cabin may know them by.
fn widened(id: u32) -> MessageId? { MessageId(id) }

pub fn State.new() -> State { State {} }

pub const database = saved_state.Database<State>.new()

pub State is saved_state.Stored {
  // This runs after every change, and nothing is saved if a rule is broken.
  fn rules(before: State, after: State, edit tx: saved_state.Tx) {
    only_newest_is_added = after.messages.all_changes(before.messages, (id, was, now) => {
      if was is none and now is some(message) and message.topic is some(topic) {
        after.topics.get((message.sender, topic))?.id == id
      } else {
        true
      }
    })

    kept_newest = tx.keeps_rule("a new forecast is the newest on its topic", only_newest_is_added)
    proved require kept_newest

    older_is_gone = after.topics.all_changes(before.topics, (_, was, now) => {
      older = was else return true
      now is some(newer)
        and (newer.issued >= older.issued or is_too_far_ahead(older.issued, tx.now))
        and not after.messages.has(older.id)
    })

    tx.guard_rule("only a newer forecast supersedes one, which is then removed", older_is_gone)

    refused_stays_out = after.receipts.all_changes(before.receipts, (key, _, now) => {
      now is none or not (before.refusals.has(key) or after.refusals.has(key))
    })

    kept_out = tx.keeps_rule("a refused post is never stored", refused_stays_out)
    proved require kept_out

    session = after.session
    bill_only_grows = session.number > before.session.number
      or (session.number == before.session.number
        and session.round >= before.session.round
        and session.budget == before.session.budget
        and session.spent >= before.session.spent)

    kept_bill = tx.keeps_rule("only a new session renews the budget", bill_only_grows)
    proved require kept_bill

    // The cabin joins parts from different sessions, and confirms them by their id alone.
    ids_are_fixed = after.last_id >= before.last_id
      and after.messages.all_changes(before.messages, (id, was, now) => {
        edited = now else return true
        original = was else return before.last_id < id <= after.last_id
        edited == original or edited == Message { ..original, short: :confirmed }
      })

    tx.guard_rule("an id always stands for the same message", ids_are_fixed)

    if not tx.skips_proof {
      proved require if before.has_only_newest() { after.has_only_newest() and older_is_gone }
      proved require if before.has_only_given_ids() { after.has_only_given_ids() and ids_are_fixed }
    }
  }
}

// No forecast in the mailbox has been superseded, and the next id isn't any topic's newest.
spec fn State.has_only_newest(self) -> Bool {
  (every id: MessageId {
    if @messages.row(id) is some(message) and message.topic is some(topic) {
      @topics.row((message.sender, topic))?.id == id
    }
  })
    and every key: (Name, Name) {
      if @topics.row(key) is some(newest) { newest.id <= @last_id }
    }
}

pub proof fn new_state_has_only_newest() { claim State {}.has_only_newest() }

spec fn State.has_only_given_ids(self) -> Bool {
  every id: MessageId { @messages.row(id) is none or id <= @last_id }
}

pub proof fn new_state_has_only_given_ids() { claim State {}.has_only_given_ids() }

// ## Senders

// Whether a message says all that a post did.
spec fn is_as_posted(message: Message, post: Post) -> Bool {
  (message.sender, message.topic, message.expires) == (post.sender, post.topic, post.expires)
    and message.importance == post.importance
    and message.full == post.full
    and match post.short {
      some(body) => message.short is :waiting(kept) and kept == body
      none => message.short is :absent
    }
}

// Whether the mailbox is within each quota in README.md and NOTES.md, for one more post from this
// sender.
spec fn State.is_under_quotas(self, sender: Name) -> Bool {
  @messages.count_in(:all) < 1_000
    and @messages.rows_with(it => it.sender, sender).size() < 250
    and @receipts.count_in(:under(sender)) < 100_000
    and @topics.count_in(:under(sender)) < 10_000
}

// Stores a post or refuses it, and gives each copy of it the same answer. Fails if there's no room
// to remember a refusal, and then the sender mustn't be told of it.
pub fn State.judge(edit self, post: Post, now: Moment) -> Outcome fails error.Error {
  spec key = (post.sender, post.fingerprint())
  spec earlier = (old self).refusals.row(key)
  spec is_full = (old self).refusals.count_in(:under(post.sender)) >= 100_000

  // A refusal is remembered, and changes nothing else.
  claim if succeeds and result is :refused(reason) {
    @refusals.row(key)?.reason == reason
      and identical(self, State { ..old self, refusals: @refusals })
  }

  // So a copy of a refused post is refused, whatever has changed since.
  claim if earlier is some(first) { succeeds and result == :refused(first.reason) }

  // Until a sender has used up its quota of refusals, none is forgotten and each post is answered.
  claim if not is_full {
    succeeds and every other: PostKey {
      if (old self).refusals.row(other) is some(kept) { @refusals.row(other) == some(kept) }
    }
  }

  // Any other post gets the answer that `leave` gives, and one that's accepted is kept.
  claim if succeeds and earlier is none {
    match result {
      :stored(id) => any State.leave(_, asked, at) returned given {
        (asked, at, given) == (post, now, id)
      }
      :refused(reason) => any State.leave(_, asked, at) failed given {
        (asked, at, given) == (post, now, reason)
      }
    }
  }

  claim if succeeds and result is :stored(id) and (old self).receipts.row(key) is none {
    @messages.row(id) is some(stored) and is_as_posted(stored, post)
  }

  post_key = (post.sender, post.fingerprint())
  if @refusals.get(post_key) is some(first) { return :refused(first.reason) }

  var changed = copy self
  id = changed.leave(post, now) catch reason {
    @make_room_for_refusal(post.sender, now)
    @refusals.insert(post_key, Refused { reason, expires: post.expires })
    return :refused(reason)
  }

  self = changed
  :stored(id)
}

fn State.make_room_for_refusal(edit self, sender: Name, now: Moment) fails error.Error {
  if @refusals.count_under(sender) < max_refusals_per_sender { return }
  forgotten = @refusals.remove_range_by(it => it.expires, :between(sender, (sender, now)))
  if forgotten.is_empty() { fail error.other("{sender} has had too many posts refused") }
}

// Stores a message, and returns its id. If it fails, the caller has to discard its edits.
pub fn State.leave(edit self, post: Post, now: Moment) -> MessageId fails Refusal {
  spec receipt = (old self).receipts.row((post.sender, post.fingerprint()))

  // A new post that's accepted is stored as it was written, and becomes its topic's newest.
  claim if succeeds and receipt is none {
    @messages.row(result) is some(stored)
      and is_as_posted(stored, post)
      and if post.topic is some(topic) { @topics.row((post.sender, topic))?.issued == post.issued }
  }

  // Its id has never been used, so no confirmation or part of another message is taken for its.
  claim if succeeds and receipt is none { result > old @last_id and @last_id == result }
  claim if succeeds and receipt is none { ids.next_id(old @last_id, now) == result }

  // A copy of a post gets the first one's id, and stores nothing.
  claim if succeeds {
    @receipts.row((post.sender, post.fingerprint()))?.id == result
  }

  claim if succeeds and receipt is some(first) { result == first.id and identical(self, old self) }

  // A post is refused only for a reason that's true of it.
  claim never (fails :malformed)
  claim if receipt is not none { succeeds }
  claim (fails :expired) == (receipt is none and post.expires <= now)
  claim if fails :future { post.topic is not none and post.issued > now + 5m }
  claim if fails :superseded {
    post.topic is some(topic)
      and (old self).topics.row((post.sender, topic)) is some(newest)
      and post.issued < newest.issued <= now + 5m
  }

  // Whatever the clock once read, no topic is closed for longer than five minutes.
  claim if fails :superseded { post.issued < now + 5m }

  claim if fails :full {
    not @is_under_quotas(post.sender)
      or max(old @last_id / 1_000_000_000 + 1, now.seconds()) >= 1 << 32
  }

  // The messages that fill those quotas were already there, and haven't expired.
  claim if fails :full {
    every id: MessageId {
      if @messages.row(id) is some(message) {
        (old self).messages.row(id) == some(message) and now < message.expires
      }
    }
  }

  // The only live message that a post can change or remove is the forecast that it supersedes.
  claim every id: MessageId {
    if (old self).messages.row(id) is some(message) and now < message.expires {
      @messages.row(id) == some(message)
        or (post.topic is some(topic)
          and (old self).topics.row((post.sender, topic)) is some(older)
          and older.id == id
          and (older.issued <= post.issued or older.issued > now + 5m))
    }
  }

  receipt_key = (post.sender, post.fingerprint())
  if @receipts.get(receipt_key) is some(first) { return first.id }
  if post.expires <= now { fail :expired }

  @drop_expired(now)
  @drop_expired_receipts(post.sender, now)

  id = ids.next_id(@last_id, now) else fail :full
  if post.topic is some(topic) {
    if is_too_far_ahead(post.issued, now) { fail :future }
    @supersede(post.sender, topic, Newest { id, issued: post.issued }, now)
  }

  if not @has_room_for(post.sender) { fail :full }
  @last_id = id
  @receipts.insert(receipt_key, Receipt { id, expires: post.expires })
  @messages.insert(id, Message.of(post))

  id
}

// Of two forecasts that were issued at the same time, the second to arrive is taken as a
// correction.
fn State.supersede(edit self, sender: Name, topic: Name, newest: Newest, now: Moment)
    fails Refusal {
  if @topics.get((sender, topic)) is some(previous) {
    if newest.issued < previous.issued and not is_too_far_ahead(previous.issued, now) {
      fail :superseded
    }

    @messages.remove(previous.id)
  } else if @topics.count_under(sender) >= max_topics_per_sender {
    fail :full
  }

  @topics.put((sender, topic), newest)
}

fn State.has_room_for(self, sender: Name) -> Bool {
  @messages.size() < max_messages
    and @messages.count_by(it => it.sender, sender) < max_messages_per_sender
    and @receipts.count_under(sender) < max_receipts_per_sender
}

// ## The cabin

spec fn confirms(items: [Item], id: MessageId, version: Version) -> Bool {
  any item in items { item.id == id and item.version == version }
}

// Whether `kept` is `message`, except that a short version which was waiting is now confirmed if
// `has_short` says so.
spec fn is_kept(kept: Message, message: Message, has_short: Bool) -> Bool {
  (kept.sender, kept.topic, kept.expires) == (message.sender, message.topic, message.expires)
    and kept.importance == message.importance
    and kept.full == message.full
    and if has_short and message.short is :waiting(_) {
      kept.short is :confirmed
    } else {
      kept.short == message.short
    }
}

// Takes a poll's confirmations, and returns the replies to it, which are charged to its session.
pub fn State.answer(edit self, poll: Poll, network: Network, now: Moment) -> List<Reply> {
  spec was = old @session
  spec is_ignored = poll.session < max(was.number, 1)
    or (poll.session == was.number and (poll.round <= was.round or poll.budget < was.budget))
  spec cost = result.sum(reply => reply.content.cost(network))

  // A session's replies add up to no more than the budget that it was opened with.
  claim @session.spent <= @session.budget
  claim if poll.session > was.number {
    @session.number == poll.session and @session.budget == poll.budget and @session.spent == cost
  } else {
    @session.number == was.number
      and @session.budget == was.budget
      and @session.spent == was.spent + cost
  }

  // Whoever opened the session, no answer takes it over the budget of the poll that asked.
  claim if cost > 0 { @session.spent <= poll.budget }

  // A poll from session 0, from an earlier session or round, or with less than its session's
  // budget, costs nothing and changes nothing. Any other is from an earlier round once it has been
  // answered.
  claim if is_ignored { result.is_empty() and identical(self, old self) }
  claim if not is_ignored {
    @session.number == poll.session and @session.round == poll.round
  }

  // A live message is removed if its full version is confirmed. Otherwise it stays as it was, apart
  // from a short version that's confirmed.
  claim every id: MessageId {
    if not is_ignored and (old self).messages.row(id) is some(message) and now < message.expires {
      if confirms(poll.confirmed, id, :full) {
        @messages.row(id) is none
      } else {
        @messages.row(id) is some(kept)
          and is_kept(kept, message, confirms(poll.confirmed, id, :short))
      }
    }
  }

  // However many posts are remembered, they add nothing to the change that the cabin waits for.
  claim identical(@receipts, old @receipts) and identical(@refusals, old @refusals)

  // Every part is of a message that's in the mailbox and hasn't expired, and has the bytes of the
  // version that it names.
  claim every reply in result {
    if reply.content is :part(part) {
      @messages.row(part.item.id) is some(message)
        and now < message.expires
        and burst.carries(part, message)
    }
  }

  // That message is as important as the poll asked for, or else the poll names that very version.
  claim every reply in result {
    if reply.content is :part(part) and not burst.is_named(part.item, poll.request) {
      @messages.row(part.item.id) is some(message) and message.importance >= poll.min_importance
    }
  }

  // A list shows only live messages, and one that the cabin is told is gone isn't in the mailbox.
  claim every reply in result {
    if reply.content is :entries(entries) {
      every entry in entries { @has_live(entry.id, now) }
    }
  }

  claim every reply in result {
    if reply.content is :gone(gone) {
      every id in gone { @messages.row(id) is none }
    }
  }

  // The replies are the best burst for all that's in the mailbox, and all that's left of the
  // budget.
  claim if not is_ignored {
    burst.is_best_burst(
      @messages.entries(),
      Cabin {
        request: poll.request,
        min_importance: poll.min_importance,
        partial: poll.partial,
        network,
      },
      @session.budget - @session.spent + cost,
      result.map(reply => reply.content),
    )
  }

  claim every reply in result {
    reply.round == poll.round and reply.burst_size == result.size
  }

  if not @session.advance(poll) { return [] }
  @confirm_all(poll.confirmed)
  @drop_expired(now)

  cabin = Cabin {
    request: poll.request,
    min_importance: poll.min_importance,
    partial: poll.partial,
    network,
  }

  contents = burst.next_burst(@messages.all().to_list(), cabin, @session.room())
  @session.spend(contents.sum(content => content.cost(network)))
  contents.map(content => Reply { round: poll.round, burst_size: u8(contents.size), content })
}

pub spec fn State.has_live(self, id: MessageId, now: Moment) -> Bool {
  @messages.row(id) is some(message) and now < message.expires
}

pub fn State.is_current(self, id: MessageId, now: Moment) -> Bool {
  @messages.get(id) is some(message) and now < message.expires
}

fn State.confirm_all(edit self, items: [Item]) {
  claim @is_after_confirming(old self, items)

  for done, item in items {
    invariant @is_after_confirming(old self, items[..done])

    @confirm(item.id, item.version)
  }
}

spec fn State.is_after_confirming(self, before: State, items: [Item]) -> Bool {
  every id: MessageId {
    if before.messages.row(id) is some(message) and not confirms(items, id, :full) {
      @messages.row(id) is some(kept) and is_kept(kept, message, confirms(items, id, :short))
    } else {
      @messages.row(id) is none
    }
  }
}

// Records that the cabin has a version of a message. It may say so more than once.
fn State.confirm(edit self, id: MessageId, version: Version) {
  match version {
    :full => @messages.remove(id)
    :short => _ = @messages.update(id, message => message.confirm_short())
  }
}

fn State.drop_expired(edit self, now: Moment) {
  claim every id: MessageId {
    @messages.row(id)
      == if (old self).messages.row(id) is some(message) and now < message.expires {
        some(message)
      } else {
        none
      }
  }

  for id in @messages.all().keys() {
    if @messages.get(id) is some(message) and message.expires <= now { @messages.remove(id) }
  }
}

// A sender's quota bounds this. All the senders' together could be more than one change may write.
fn State.drop_expired_receipts(edit self, sender: Name, now: Moment) {
  _ = @receipts.remove_range_by(it => it.expires, :between(sender, (sender, now)))
}
