// Runs the mailbox against the cabin's collector over a link that loses, repeats and delays
// datagrams, and checks the rules in NOTES.md against a plain record of what happened.
import /share/calling { Item, Poll, Reply }
import /share/posting { Importance, MessageId, Name, Post }
import /share/seal { Key }
import ./cabin/collector { Collector }
import ./state { State }

type Topic = none_at_all | wind | sky
type Minutes = Int where 1 <= it <= 20
type BodySize = Int where 1 <= it <= 2_000
type Budget = Int where 0 <= it <= 5_000

data Draft {
  topic: Topic,
  age: Minutes,
  life: Minutes,
  importance: Importance,
  size: BodySize,
  has_short: Bool,
}

// Two bits of `fates` say what becomes of each datagram in a round.
type Step = leave(Draft) | call(Budget) | round(fates: u32) | perfect_round | wait(Minutes)
type Fate = arrives | lost | repeated | delayed

type World {
  state: State = State.new(),
  collector: Collector = Collector(),
  now: Moment = Moment.from_seconds(1_800_000_000),
  posts: Map<MessageId, Post> = Map(),
  received: List<Item> = [],
  budgets: Map<u32, u32> = Map(),
  billed: Map<u32, Int> = Map(),
  late_polls: List<Poll> = [],
  late_replies: List<List<u8>> = [],
}

fn key() -> Key {
  Key.from_text("the cabin's secret key") else panic("it's long enough")
}

fn World.is_current(self, id: MessageId) -> Bool {
  post = @posts.get(id) else panic("nobody left that message")
  @now < post.expires and not @posts.any((other_id, other) => {
    post.topic is not none
      and other.topic == post.topic
      and (other.issued, other_id) > (post.issued, id)
  })
}

fn World.leave(edit self, draft: Draft) {
  post = Post {
    sender: "met",
    issued: @now - 1m * draft.age,
    expires: @now + 1m * draft.life,
    importance: draft.importance,
    topic: if draft.topic is :none_at_all { none } else { Name(draft.topic.name) },
    short: if draft.has_short { copy "short {@posts.size}".bytes } else { none },
    full: List.filled_by(draft.size, i => u8((i + @posts.size) % 251)),
  }

  var changed = copy @state
  id = changed.leave(post, @now) catch :superseded { return }
  @state = changed
  @posts[id] = post
}

fn World.call(edit self, budget: u32) {
  @collector.begin_session(@now)
  @budgets[@collector.session] = budget
}

fn World.reach_server(edit self, poll: Poll) -> List<List<u8>> {
  replies = @state.answer(poll, :ipv4, @now)
  expect replies.all(reply => reply.content is not :part(part) or @is_current(part.item.id))
  datagrams = replies.map(reply => reply.seal(key(), poll.session))
  @billed.get_or_insert(poll.session, 0) += datagrams.sum(datagram => datagram.size + 28)
  expect @billed.get(poll.session) is some(bytes) and bytes <= poll.budget
  datagrams
}

fn World.reach_cabin(edit self, datagram: [u8]) {
  reply = Reply.open(key(), @collector.session, datagram) else return
  document = @collector.receive(reply) else return
  post = @posts.get(document.item.id) else panic("nobody left that message")
  body = if document.item.version is :full {
    post.full
  } else {
    post.short else panic("it has none")
  }

  expect document.bytes.cut('\n').1 == body[..]
  expect not @received.has(document.item)
  @received.push(document.item)
  @collector.confirm(document.item)
}

fn fate(fates: u32, position: Int) -> Fate { Fate.all[Int(fates >> (2 * (position % 16))) & 3] }

// What was delayed in the last round arrives at the end of this one.
fn World.round(edit self, fates: u32) {
  budget = @budgets.get(@collector.session) else return
  poll = @collector.next_poll(budget)
  var replies = List<List<u8>>()
  if fate(fates, 0) is :arrives | :repeated { replies = @reach_server(poll) }
  for late in replace(edit @late_polls, []) { replies.append(@reach_server(late)) }
  if fate(fates, 0) is :repeated | :delayed { @late_polls.push(poll) }

  late_replies = replace(edit @late_replies, [])
  for i, reply in replies {
    if fate(fates, i + 1) is :arrives | :repeated { @reach_cabin(reply) }
    if fate(fates, i + 1) is :repeated | :delayed { @late_replies.push(reply) }
  }

  for reply in late_replies { @reach_cabin(reply) }
}

fn World.has_arrived(self, id: MessageId) -> Bool { @received.has(Item { id, version: :full }) }

test "the rules hold over a bad link, and a good session then brings the rest" (steps: List<Step>) {
  var world = World {}
  world.call(3_000)
  for step in steps {
    match step {
      :leave(draft) => world.leave(draft)
      :call(budget) => world.call(u32(budget))
      :round(fates) => world.round(fates)
      :perfect_round => world.round(0)
      :wait(minutes) => world.now += 1m * minutes
    }

    expect world.posts.all((id, _) => {
      world.state.messages.has(id) or world.has_arrived(id) or not world.is_current(id)
    })
  }

  world.call(1_000_000)
  for _ in 0..=world.posts.size { world.round(0) }
  expect world.posts.all((id, _) => world.has_arrived(id) or not world.is_current(id))
  expect world.state.messages.size() == 0
}
