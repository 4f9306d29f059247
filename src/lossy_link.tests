// Runs the mailbox against the cabin's collector over a link that loses, repeats and delays
// datagrams, and checks the rules in NOTES.md against a plain record of what happened.
import /share/calling { Content, Item, Page, Poll, Reply, Request }
import /share/posting { Importance, MessageId, Name, Post }
import /share/seal { Key }
import ./cabin/collector { Collector }
import ./cabin/errand { Errand }
import ./state { State }

type Topic = none_at_all | wind | sky
type Minutes = Int where 1 <= it <= 20
type BodySize = Int where 1 <= it <= 2_000
type Budget = Int where 0 <= it <= 5_000

data Draft {
  topic: Topic,
  age: Minutes,
  life: Minutes,
  importance: Importance,
  size: BodySize,
  has_short: Bool,
}

// Each is a message's place among those that were left, or else stands for an id that none has.
type Place = Int where 0 <= it <= 5
type ListSize = u16 where 1 <= it <= 6

// Two bits of `fates` say what becomes of each datagram in a round.
type Step =
  | leave(Draft)
  | call(Budget)
  | get(Budget, List<Place>)
  | list(Budget, ListSize)
  | set_minimum(Importance)  // for the calls that follow
  | round(fates: u32)
  | perfect_round
  | wait(Minutes)

type Fate = arrives | lost | repeated | delayed

type World {
  state: State = State.new(),
  collector: Collector = Collector(),
  errand: Errand = Errand(budget: 0),
  next_minimum: Importance = 1,
  printed: List<Text> = [],
  paid_for: Set<(Item, Int)> = Set(),
  now: Moment = Moment.from_seconds(1_800_000_000),
  posts: Map<MessageId, Post> = Map(),
  received: List<Item> = [],
  billed: Map<u32, Int> = Map(),
  late_polls: List<Poll> = [],
  late_replies: List<List<u8>> = [],
}

fn key() -> Key {
  Key.from_text("the cabin's secret key") else panic("it's long enough")
}

fn World.is_current(self, id: MessageId) -> Bool {
  post = @posts.get(id) else panic("nobody left that message")
  @now < post.expires and not @posts.any((other_id, other) => {
    post.topic is not none
      and other.topic == post.topic
      and (other.issued, other_id) > (post.issued, id)
  })
}

fn World.leave(edit self, draft: Draft) {
  post = Post {
    sender: "met",
    issued: @now - 1m * draft.age,
    expires: @now + 1m * draft.life,
    importance: draft.importance,
    topic: if draft.topic is :none_at_all { none } else { Name(draft.topic.name) },
    short: if draft.has_short { copy "short {@posts.size}".bytes } else { none },
    full: List.filled_by(draft.size, i => u8((i + @posts.size) % 251)),
  }

  match @state.receive_post(post, @now) {
    :stored(id) => @posts[id] = post
    :refused(reason) => expect reason is :superseded
  }
}

fn World.call(edit self, budget: u32, request: Request = :best) {
  @errand = Errand(budget, request, @next_minimum)
  @printed.clear()
  @collector.begin_session(@now)
}

fn World.ids_at(self, places: [Place]) -> List<MessageId> {
  Set.of(places.map(place => @posts.keys().get(place) else MessageId(place))).keys()
}

fn holds(poll: Poll, item: Item, index: Int) -> Bool {
  poll.partial.any(partial => partial.item == item and ((partial.parts >> index) & 1) == 1)
}

// The cost of each part of a message's full version that the poll lacks.
fn World.missing_costs(self, poll: Poll, id: MessageId) -> List<Int> {
  post = @posts.get(id) else panic("nobody left that message")
  size = "met\n".size + (post.topic.map(topic => 1 + topic.size) else 0) + post.full.size
  var costs = List<Int>()
  for index in 0..size.ceil_div(512) {
    if not holds(poll, Item { id, version: :full }, index) {
      costs.push(51 + min(512, size - 512 * index))
    }
  }

  costs
}

fn World.expect_named_first(self, poll: Poll, replies: [Reply]) {
  named = poll.request.named_ids().filter(id => @state.messages.has(id))
  room = poll.budget - (@billed.get(poll.session) else 0) - 42
  if named.any(id => @missing_costs(poll, id).any(cost => cost <= room)) {
    expect replies.all(reply => {
      reply.content is :part(part) and part.item.version is :full and named.has(part.item.id)
    })
  }
}

fn World.importance_of(self, id: MessageId) -> Importance {
  @posts.get(id)?.importance else panic("nobody left that message")
}

fn World.expect_important_or_named(self, poll: Poll, content: Content) {
  is_named = content is :part(part)
    and part.item.version is :full
    and poll.request.named_ids().has(part.item.id)
  expect is_named or content.message_ids().all(id => @importance_of(id) >= poll.min_importance)
}

fn World.reach_server(edit self, poll: Poll) -> List<List<u8>> {
  replies = @state.receive_poll(poll, :ipv4, @now)
  expect replies.all(reply => reply.content.message_ids().all(id => @is_current(id)))
  expect poll.request is not :list(_) or replies.all(reply => reply.content is not :part(_))
  @expect_named_first(poll, replies)
  for reply in replies { @expect_important_or_named(poll, reply.content) }
  datagrams = replies.map(reply => reply.seal(key(), poll.session))
  @billed.get_or_insert(poll.session, 0) += datagrams.sum(datagram => datagram.size + 28)
  expect @billed.get(poll.session) is some(bytes) and bytes <= poll.budget
  datagrams
}

fn World.reach_cabin(edit self, datagram: [u8]) {
  reply = Reply.open(key(), @collector.session, datagram) else return
  @printed.append(@errand.hear(reply.content))
  if reply.content is :part(part) { @paid_for.add((part.item, part.index)) }
  document = @collector.receive(reply) else return
  post = @posts.get(document.item.id) else panic("nobody left that message")
  body = if document.item.version is :full {
    post.full
  } else {
    post.short else panic("it has none")
  }

  expect document.bytes.cut('\n').1 == body[..]
  expect not @received.has(document.item)
  @received.push(document.item)
  @collector.confirm(document.item)
  @errand.note_saved(document.item)
}

fn fate(fates: u32, position: Int) -> Fate { Fate.all[Int(fates >> (2 * (position % 16))) & 3] }

// What was delayed in the last round arrives at the end of this one.
fn World.round(edit self, fates: u32) {
  poll = @errand.next_poll(edit @collector)
  var replies = List<List<u8>>()
  if fate(fates, 0) is :arrives | :repeated { replies = @reach_server(poll) }
  for late in replace(edit @late_polls, []) { replies.append(@reach_server(late)) }
  if fate(fates, 0) is :repeated | :delayed { @late_polls.push(poll) }

  late_replies = replace(edit @late_replies, [])
  for i, reply in replies {
    if fate(fates, i + 1) is :arrives | :repeated { @reach_cabin(reply) }
    if fate(fates, i + 1) is :repeated | :delayed { @late_replies.push(reply) }
  }

  for reply in late_replies { @reach_cabin(reply) }
}

fn World.has_arrived(self, id: MessageId) -> Bool { @received.has(Item { id, version: :full }) }

// What the cabin would say next.
fn World.peek(self) -> Poll {
  var collector = copy @collector
  collector.next_poll(0)
}

fn World.take_step(edit self, step: Step) {
  match step {
    :leave(draft) => @leave(draft)
    :call(budget) => @call(u32(budget))
    :get(budget, places) => @call(u32(budget), :named(@ids_at(places)))
    :list(budget, count) => @call(u32(budget), :list(Page { count, after: calling.start_of_list }))
    :set_minimum(minimum) => @next_minimum = minimum
    :round(fates) => @round(fates)
    :perfect_round => @round(0)
    :wait(minutes) => @now += 1m * minutes
  }

  expect @posts.all((id, _) => @state.messages.has(id) or @has_arrived(id) or not @is_current(id))

  poll = @peek()
  expect @paid_for.all(((item, index)) => {
    holds(poll, item, index) or @received.has(item) or not @state.messages.has(item.id)
  })
}

fn world_after(steps: [Step]) -> World {
  var world = World {}
  world.call(3_000)
  for step in steps { world.take_step(step) }
  world.next_minimum = 1
  world
}

test "the rules hold over a bad link, and a good session then brings the rest" (steps: List<Step>) {
  var world = world_after(steps)
  world.call(1_000_000)
  for _ in 0..=world.posts.size { world.round(0) }
  expect world.posts.all((id, _) => world.has_arrived(id) or not world.is_current(id))
  expect world.state.messages.size() == 0

  for _ in 0..2 { world.round(0) }
  expect world.peek().partial.is_empty()
}

// The messages that a list has to show, in order.
fn World.waiting(self) -> List<MessageId> {
  @posts.entry_list()
    .filter(post => @is_current(post.key) and not @has_arrived(post.key))
    .sorted_by(post => (100 - post.value.importance, post.key))
    .map(post => post.key)
}

test "whatever came before, a good call with a minimum brings all that meets it, and nothing else" (
  steps: List<Step>,
  minimum: Importance,
) {
  var world = world_after(steps)
  passed_over = world.waiting().filter(id => world.importance_of(id) < minimum)
  world.next_minimum = minimum
  world.call(1_000_000)
  for _ in 0..=world.posts.size { world.round(0) }
  expect world.waiting() == passed_over and world.state.messages.size() == passed_over.size
}

test "whatever came before, the budget that a list gives is just enough for a message named first" (
  steps: List<Step>,
  place: Place,
  others: List<Place>,
  minimum: Importance,
) {
  var world = world_after(steps)
  if world.waiting().is_empty() { return }
  id = world.waiting()[place % world.waiting().size]
  world.call(1_000_000, :list(Page { count: 1_000, after: calling.start_of_list }))
  for _ in 0..=world.posts.size { world.round(0) }
  line = world.printed.first_where(it => it.starts_with("{id} ")) else panic("it isn't listed")
  needs = line.words().list()[3].trim_prefix("needs=").to_int() else panic("a bad line")

  request = Request.named([id] + world.ids_at(others).filter(other => other != id))
  for budget in [needs - 1, needs] {
    var tried = copy world
    tried.next_minimum = minimum
    tried.call(u32(budget), request)
    for _ in 0..5 { tried.round(0) }
    expect tried.has_arrived(id) == (budget == needs)
  }
}

type Count = u16 where 1 <= it <= 70

test "over a bad link, the cabin prints the start of the list, without gaps or repeats" (
  importances: List<Importance>,
  count: Count,
  budget: Budget,
  rounds: List<u32>,
  minimum: Importance?,
) {
  var world = World { next_minimum: minimum else 1 }
  for i in 0..60 {
    importance = importances.get(i % 7) else 10
    world.leave(Draft {
      topic: :none_at_all,
      age: 1,
      life: 1,
      importance,
      size: 1,
      has_short: true,
    })
  }

  world.call(u32(budget), :list(Page { count, after: calling.start_of_list }))
  for fates in rounds + [0, 0, 0] { world.round(fates) }
  listed = world.printed.map(line => Text(line.cut(' ').0))
  important = world.waiting().filter(id => world.importance_of(id) >= (minimum else 1))
  expected = important.first_items(count).map(id => "{id}")
  expect listed == expected.first_items(listed.size)

  // It's cut short only if the budget can't pay for another entry and a done.
  billed = world.billed.get(world.collector.session) else 0
  expect listed == expected or budget - billed < 39 + 23 + 42
  expect world.received.is_empty() and world.state.messages.size() == 60
}
