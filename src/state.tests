const noon = Moment.from_seconds(1_800_000_000)

fn letter(text: Str, sender: Name = "mum") -> Post {
  Post { sender, issued: noon, expires: noon + 1h, importance: 10, full: copy text.bytes }
}

fn forecast(text: Str, issued: Moment, topic: Name = "wind", sender: Name = "met") -> Post {
  Post { ..letter(text, sender), topic, issued }
}

// Receives a post that has to be stored, and returns its id.
fn State.accept(edit self, post: Post, now: Moment) -> MessageId {
  :stored(id) = @receive_post(post, now) else panic("the post was refused")
  id
}

fn State.texts(self) -> List<Text> { @messages.all().values().map(it => it.full.utf8_lossy()) }

// ## Posts

test "a post that arrives twice is stored once" {
  var state = State {}
  id = state.accept(letter("hello"), noon)
  expect state.accept(letter("hello"), noon + 1m) == id
  expect state.accept(Post { ..letter("hello"), issued: noon + 1ms }, noon + 1m) > id
  expect state.texts() == ["hello", "hello"]
}

test "a message expires at the very moment that it names" {
  var state = State {}
  _ = state.accept(letter("first"), noon + 1h - 1ms)
  expect state.receive_post(letter("second"), noon + 1h) == :refused(:expired)
  _ = state.accept(Post { ..letter("third"), expires: noon + 2h }, noon + 1h)
  expect state.texts() == ["third"]
}

test "a post is forgotten once it has expired" {
  var state = State {}
  _ = state.accept(letter("first"), noon)
  _ = state.accept(Post { ..letter("second"), expires: noon + 3h }, noon + 2h)
  expect state.receipts.size() == 1
}

test "ids rise even if the clock goes back" {
  var state = State {}
  first = state.accept(letter("first"), noon)
  expect state.accept(letter("second"), noon - 24h) / 1_000_000_000 == first / 1_000_000_000 + 1
}

test "one sender can't fill the mailbox, and expiry makes room" {
  var state = State {}
  senders: [Name] = ["a", "b", "c", "d"]
  for sender in senders {
    for i in 0..250 { _ = state.accept(letter("{i}", sender), noon) }
    expect state.receive_post(letter("more", sender), noon) == :refused(:full)
  }

  late = Post { ..letter("late"), expires: noon + 2h }
  expect state.receive_post(late, noon) == :refused(:full)
  _ = state.accept(Post { ..late, issued: noon + 1h }, noon + 1h)  // A copy would be refused again.
  expect state.texts() == ["late"]
}

test "a forecast supersedes only its own sender's, on its own topic" {
  var state = State {}
  _ = state.accept(forecast("calm", noon - 1h), noon)
  _ = state.accept(forecast("snow", noon - 1h, topic: "sky"), noon)
  _ = state.accept(forecast("breeze", noon - 1h, sender: "mum"), noon)
  _ = state.accept(forecast("gale", noon), noon)
  expect state.texts() == ["snow", "breeze", "gale"]
}

test "an older forecast that arrives late is refused, even once the newer one has expired" {
  var state = State {}
  _ = state.accept(forecast("gale", noon), noon)
  older = Post { ..forecast("calm", noon - 1ms), expires: noon + 24h }
  expect state.receive_post(older, each(noon, noon + 2h)) == :refused(:superseded)
}

test "a correction replaces a forecast of the same time, and a copy of the first doesn't undo it" {
  var state = State {}
  for text in ["calm", "gale", "calm"] { _ = state.accept(forecast(text, noon), noon) }
  expect state.texts() == ["gale"]
}

test "a forecast from the future is refused" {
  var state = State {}
  _ = state.accept(forecast("calm", noon + 5m), noon)
  expect state.receive_post(forecast("gale", noon + 5m + 1ms), noon) == :refused(:future)
}

test "a topic's newest forecast counts as newer until it's over five minutes ahead of the clock" {
  var state = State {}
  _ = state.accept(forecast("calm", noon), noon)
  gale = forecast("gale", noon - 10m)
  expect state.receive_post(gale, noon - 5m) == :refused(:superseded)
  _ = state.accept(Post { ..gale, importance: 100 }, noon - 5m - 1ms)
  expect state.texts() == ["gale"]
}

type Offset = Int where -12 <= it <= 12  // in minutes from noon
data Issue { clock: Offset, issued: Offset }

test "whatever the clock does, the mailbox has the forecast that counts as newest" (
  issues: List<Issue>,
) {
  var state = State {}, newest: Int? = none, expected = List<Text>()
  for i, one in issues {
    outcome = state.receive_post(forecast("{i}", noon + 1m * one.issued), noon + 1m * one.clock)
    if one.issued > one.clock + 5 {
      expect outcome == :refused(:future)
    } else if newest is some(dated) and one.issued < dated <= one.clock + 5 {
      expect outcome == :refused(:superseded)
    } else {
      expect outcome is :stored(_)
      newest = one.issued
      expected = ["{i}"]
    }

    expect state.texts() == expected
  }
}

test "a sender with no room left can still replace a forecast" {
  var state = State {}
  for i in 0..250 {
    _ = state.accept(forecast("calm", noon, topic: "bay{i}"), noon)
  }

  _ = state.accept(forecast("gale", noon + 1s, topic: "bay0"), noon)
  expect state.texts().size == 250 and state.texts().last() == "gale"
}

test "a forecast that replaces one which has expired needs room of its own" {
  var state = State {}
  _ = state.accept(Post { ..forecast("calm", noon), expires: noon + 1m }, noon)
  for i in 0..250 { _ = state.accept(letter("{i}", "met"), noon + 1m) }
  expect state.receive_post(forecast("gale", noon + 1m), noon + 1m) == :refused(:full)
}

test "a sender's topics are limited" {
  var state = State {}
  for i in 0..10_000 {
    state.topics.put(("met", "bay{i}"), Newest { id: 0, issued: noon })
  }

  _ = state.accept(forecast("gale", noon, topic: "bay0"), noon)
  expect state.receive_post(forecast("gale", noon), noon) == :refused(:full)
}

fn fingerprint(number: Int) -> [u8; 32] {
  var bytes = [u8(0); 32]
  for at, byte in u32(number).be_bytes() { bytes[at] = byte }
  bytes
}

// Records posts that have been delivered, and that expire an hour after noon.
fn State.add_receipts(edit self, sender: Name, count: Int) {
  for i in 0..count {
    @receipts.put((sender, fingerprint(i)), Receipt { id: 0, expires: noon + 1h })
  }
}

test "a sender's posts are limited, even once they're delivered" {
  var state = State {}
  state.add_receipts("mum", 99_999)
  _ = state.accept(letter("last"), noon)
  expect state.receive_post(letter("one more"), noon) == :refused(:full)
  _ = state.accept(letter("one more", "dad"), noon)
}

test "a sender's expired posts make room for its next" {
  var state = State {}
  state.add_receipts("mum", 100_000)
  late = Post { ..letter("late"), expires: noon + 2h }
  expect state.receive_post(late, noon + 1h) == :refused(:full)
  _ = state.accept(Post { ..late, issued: noon + 1h }, noon + 1h + 1ms)
  expect state.receipts.size() == 1
}

// Records posts that have been refused, and that expire an hour after noon.
fn State.add_refusals(edit self, sender: Name, count: Int) {
  for i in 0..count {
    @refusals.put((sender, fingerprint(i)), Refused { reason: :full, expires: noon + 1h })
  }
}

test "a sender's refusals are limited, and only those of expired posts make room" {
  var state = State {}
  state.add_refusals("met", 99_998)
  state.add_refusals("mum", 1)
  early = Post { ..forecast("calm", noon + 1h), expires: noon + 24h }
  stale = Post { ..forecast("breeze", noon), expires: noon + 1h }
  expect state.receive_post(early, noon) == :refused(:future)
  expect state.receive_post(stale, noon + 1h) == :refused(:expired)

  // One more can't be remembered, so it gets no answer. That shuts out no other post.
  next = Post { ..early, issued: noon + 3h }
  expect state.receive_post(next, noon) fails _
  expect state.receive_post(early, noon) == :refused(:future)
  expect state.receive_post(Post { ..next, sender: "mum" }, noon) == :refused(:future)
  expect state.receive_post(forecast("gale", noon), noon) is :stored(_)

  expect state.receive_post(next, noon + 2h) == :refused(:future)
  expect state.refusals.count_under("met") == 2 and state.refusals.count_under("mum") == 2
  expect state.receive_post(early, noon + 2h) == :refused(:future)
}

test "a forecast that's refused for lack of room doesn't replace the one on its topic" {
  var state = State {}
  _ = state.receive_post(forecast("gale", noon), noon)
  state.add_receipts("met", 99_999)
  expect state.receive_post(forecast("calm", noon + 1s), noon) == :refused(:full)
  expect state.texts() == ["gale"]
}

// The store refuses a change of over 64 MiB, and there's no limit on the number of senders.
test "no change has more to forget than one sender's quota, however many posts have expired" {
  var state = State {}
  for i in 0..3 { state.add_receipts("sender{i}", 34_000) }
  _ = state.receive_poll(Poll { session: 1, round: 0, budget: 100 }, :ipv4, noon + 2h)
  _ = state.accept(Post { ..letter("hello", "sender1"), expires: noon + 3h }, noon + 2h)
  expect 3 * 34_000 + 1 - state.receipts.size() <= 100_000
}

type Sender = m | mu | mum
type Minutes = Int where 0 <= it <= 5
data Posting { sender: Sender, after: Minutes, life: Minutes }

test "a post forgets just its own sender's posts that have expired" (postings: List<Posting>) {
  var state = State {}, now = noon, remembered = List<(Text, Moment)>()
  for i, one in postings {
    now += 1m * one.after
    post = Post { ..letter("{i}", Name(one.sender.name)), expires: now + 1m * (one.life + 1) }
    id = state.accept(post, now)
    state.confirm(id, :full)  // It's delivered, so the mailbox doesn't fill up.
    remembered.retain(((sender, expires)) => sender != post.sender or now <= expires)
    remembered.push((post.sender, post.expires))
    found: List<(Text, Moment)> =
      state.receipts.all().map(row => (Text(row.key().0), row.value().expires))
    expect found.sorted() == remembered.sorted()
  }
}

// ## Polls

fn State.points(self, id: MessageId) -> Int? { @messages.get(id)?.points(:full) }

test "confirming a short version keeps the full one, at half its worth" {
  var state = State {}
  id = state.accept(
    Post { ..letter("It's a girl, and all are well"), short: copy "A girl".bytes },
    noon,
  )
  expect state.points(id) == 20
  for _ in 0..2 {
    state.confirm(id, :short)
    expect state.texts() == ["It's a girl, and all are well"] and state.points(id) == 10
  }

  state.confirm(id, :full)
  expect state.texts().is_empty()
}

test "confirming a short version that never existed changes nothing" {
  var state = State {}
  id = state.accept(letter("hello"), noon)
  state.confirm(id, :short)
  state.confirm(id + 1, :short)
  expect state.texts() == ["hello"] and state.points(id) == 20
}

test "a late copy of a post doesn't bring back a message that was confirmed" {
  var state = State {}
  id = state.accept(letter("hello"), noon)
  state.confirm(id, :full)
  expect state.accept(letter("hello"), noon) == id and state.texts().is_empty()
}

fn State.poll(edit self, session: u32, round: u16, budget: u32, now: Moment = noon) -> Int {
  replies = @receive_poll(Poll { session, round, budget }, :ipv4, now)
  replies.sum(reply => reply.content.cost(:ipv4))
}

test "repeats come out of the budget, which only a new session renews" {
  var state = State {}
  _ = state.accept(letter("x".repeat(45)), noon)
  costs = List.filled_by(6, round => state.poll(1, u16(round), 300))
  expect costs == [100, 100, 42, 42, 0, 0]
  expect state.poll(1, 6, 9_000) == 0
  expect state.poll(2, 0, 300) == 100
}

test "a copy of a poll, or one that was overtaken, costs nothing" {
  var state = State {}
  expect state.poll(5, 3, 1_000) == 42
  expect state.poll(5, each(2, 3), 1_000) == 0
  expect state.poll(4, 9, 1_000) == 0
  expect state.session.spent == 42
}

test "a poll for session 0 is ignored, even before the first session" {
  var state = State {}
  item = calling.Item { id: state.accept(letter("hello"), noon), version: :full }
  poll = Poll { session: 0, round: u16(each(0, 1)), budget: 1_000, confirmed: [item] }
  expect state.receive_poll(poll, :ipv4, noon).is_empty()
  expect state.texts() == ["hello"]
}

test "a poll with less than its session's budget is ignored, until it opens the next session" {
  var state = State {}
  expect state.poll(5, 0, 1_000) == 42
  expect state.poll(5, 1, 999) == 0
  expect state.poll(5, 1, 1_000) == 42
  expect state.poll(6, 0, 999) == 42
}

test "a confirmation counts even when the budget is gone" {
  var state = State {}
  id = state.accept(letter("hello"), noon)
  poll = Poll { session: 1, round: 0, budget: 0, confirmed: [calling.Item { id, version: :full }] }
  expect state.receive_poll(poll, :ipv4, noon).is_empty() and state.texts().is_empty()
}

test "a message that expires during a session isn't repeated, even if the clock then goes back" {
  var state = State {}
  _ = state.accept(letter("x".repeat(45)), noon)
  expect state.poll(1, 0, 1_000, noon + 1h - 1ms) == 100
  expect state.poll(1, 1, 1_000, noon + 1h) == 42
  expect state.poll(1, 2, 1_000, noon) == 42
}

// ## The store's rules

test "the store refuses a change that keeps a superseded forecast, or adds one" {
  var before = State {}
  id = before.accept(forecast("calm", noon), noon)
  var after = copy before, tx = saved_state.fake_tx("", noon)
  if each(true, false) {
    after.topics.put(("met", "wind"), Newest { id: id + 1, issued: noon + 1s })
  } else {
    after.messages.insert(id + 1, Message.of(forecast("gale", noon - 1s)))
    after.last_id = id + 1
  }

  saved_state.run_rules(before, after, edit tx)
  expect tx.broken_rule is not none
}

test "the store lets an older forecast replace only one that's over five minutes ahead" {
  var before = State {}
  _ = before.accept(forecast("calm", noon), noon)
  var after = copy before
  _ = after.accept(forecast("gale", noon - 1h), noon - 1h)
  lead = each(5m, 5m + 1ms)
  var tx = saved_state.fake_tx("", noon - lead)
  saved_state.run_rules(before, after, edit tx)
  expect (tx.broken_rule is none) == (lead > 5m)
}

test "the store refuses a change that stores a refused post" {
  var before = State {}
  expect before.receive_post(letter("hello"), noon + 1h) == :refused(:expired)
  var after = copy before, tx = saved_state.fake_tx("", noon)
  after.store_post(key_of(letter("hello")), letter("hello"), 1, noon)
  saved_state.run_rules(before, after, edit tx)
  expect tx.broken_rule is not none
}

test "the store refuses a change that rewrites a message, or uses an id again" {
  var before = State {}
  id = before.accept(letter("hello"), noon)
  var after = copy before, tx = saved_state.fake_tx("", noon)
  match each(0..3) {
    0 => after.messages.put(id, Message.of(letter("goodbye")))
    1 => after.messages.put(id - 1, Message.of(letter("goodbye")))
    else => after.last_id = id - 1
  }

  saved_state.run_rules(before, after, edit tx)
  expect tx.broken_rule is not none
}

test "the store refuses a change that refunds a session, raises its budget or reopens an old one" {
  var before = State {}
  _ = before.poll(5, 1, 1_000)
  (session, round, budget, spent) =
    each((5, 1, 1_000, 41), (5, 1, 1_001, 42), (5, 0, 1_000, 42), (4, 1, 1_000, 42))
  var after = State {}, tx = saved_state.fake_tx("", noon)
  _ = after.session.advance(Poll { session: u32(session), round: u16(round), budget: u32(budget) })
  after.session.spend(spent)
  saved_state.run_rules(before, after, edit tx)
  expect tx.broken_rule is not none
}
