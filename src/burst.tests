import /share/posting { Importance }

const done_cost = 42

// With its heading and its headers, a version of up to 563 bytes costs exactly what's asked for.
fn message(importance: Importance, cost: Int, short_cost: Int? = none) -> Message {
  Message {
    sender: "mum",
    topic: none,
    expires: Moment.epoch(),
    importance,
    short: if short_cost is some(size) {
      :waiting(List.filled(size - 55, u8('s')))
    } else {
      :absent
    },
    full: List.filled(cost - 55, u8('f')),
  }
}

fn long_message(importance: Importance, parts: Int) -> Message {
  Message { ..message(importance, 100), full: List.filled(parts * 512 - 4, u8('f')) }
}

// Messages are numbered from 1.
fn burst_of(
  messages: [Message],
  room: u32,
  partial: List<Partial> = [],
  network: Network = :ipv4,
  request: Request = :best,
  minimum: Importance = 1,
) -> List<Text> {
  mail = List.filled_by(messages.size, i => (MessageId(i + 1), copy messages[i]))
  ask = Ask { request, min_importance: minimum, partial, network }
  next_burst(mail, ask, room).map(content => match content {
    :part(part) => "{part.item.id} {part.item.version.name} {part.index + 1}/{part.count}"
    :entries(entries) => entries.map(entry => "{entry.id} needs {entry.needs}").join(", ")
    :gone(ids) => "gone {ids}"
    :done(waiting) => "done {waiting.count}"
  })
}

fn holding(id: MessageId, parts: u32) -> List<Partial> {
  [Partial { item: Item { id, version: :full }, parts }]
}

test "a message needs room for its headers and for the done that follows it" {
  mail = [message(10, 200)]
  expect burst_of(mail, 200 + done_cost) == ["1 full 1/1"]
  expect burst_of(mail, 199 + done_cost) == ["done 1"]
  expect burst_of(mail, done_cost) == ["done 1"]
  expect burst_of(mail, done_cost - 1).is_empty()
  expect burst_of([], 1000) == ["done 0"]
}

test "the short version goes only when the full one doesn't fit" {
  mail = [message(10, 400, short_cost: 80)]
  expect burst_of(mail, 400 + done_cost) == ["1 full 1/1"]
  expect burst_of(mail, 399 + done_cost) == ["1 short 1/1"]
  expect burst_of([Message { ..mail[0], short: :confirmed }], 399 + done_cost) == ["done 1"]
}

test "the most valuable goes first, and half of the room is kept for repeats" {
  mail = [message(1, 100), message(90, 200), message(5, 100)]
  expect burst_of(mail, 800 + done_cost) == ["2 full 1/1", "3 full 1/1", "1 full 1/1"]
  expect burst_of(mail, 799 + done_cost) == ["2 full 1/1", "3 full 1/1"]
  expect burst_of(mail, 400 + done_cost) == ["2 full 1/1"]
}

test "only the parts that the cabin lacks are sent, eight at a time" {
  mail = [long_message(10, parts: 12)]
  expect burst_of(mail, 100_000) == List.filled_by(8, i => "1 full {i + 1}/12")
  expect burst_of(mail, 100_000, holding(1, 0b0111_1111_1101)) == ["1 full 2/12", "1 full 12/12"]
}

test "a message that has nearly arrived is finished, but one that can't be is given up" {
  mail = [long_message(50, parts: 4), message(10, 300)]
  expect burst_of(mail, 563 + done_cost, holding(1, 0b1011)) == ["1 full 3/4"]
  expect burst_of(mail, 563 + done_cost, holding(1, 0b0011)) == ["2 full 1/1"]
}

test "the cabin is told which of its parts to drop, with bytes that no mail can use" {
  mail = [message(10, 200)]
  partial = holding(7, 1) + holding(1, 0) + holding(8, 1)
  expect burst_of(mail, 200 + done_cost, partial) == ["1 full 1/1"]
  expect burst_of(mail, 199 + done_cost, partial) == ["gone [7, 8]"]
  expect burst_of(mail, 55 + done_cost, partial) == ["gone [7, 8]"]
  expect burst_of(mail, 54 + done_cost, partial) == ["gone [7]"]
  expect burst_of(mail, 46 + done_cost, partial) == ["done 1"]
}

test "no more ids are in a gone than bytes are in a part" {
  ids = List.filled_by(64, i => MessageId(i))
  partial = (ids + [64]).flat_map(id => holding(id, 1))
  expect burst_of([], 100_000, partial) == ["gone {ids}"]
}

test "the parts of the largest message join up to its heading and its body" {
  name = "n".repeat(32)
  largest = Message {
    ..message(1, 100),
    sender: name,
    topic: name,
    full: List.filled_by(16_000, i => u8(i % 251)),
  }

  var joined = List<u8>()
  ask = Ask { request: :best, min_importance: 1, partial: [], network: :ipv4 }
  for content in missing_parts((1, largest), :full, ask) {
    if content is :part(part) { joined.extend(part.bytes) }
  }

  expect joined == concat(["{name}-{name}\n", largest.full])
}

// ## Named messages

test "named messages go in the cabin's order, and share no burst with other mail" {
  mail = [message(100, 100), message(50, 100), message(1, 100, short_cost: 60)]
  expect burst_of(mail, 9_000, request: :named([3, 2])) == ["3 full 1/1", "2 full 1/1"]
}

test "a named message starts even if it can't finish, and a part that's too large is passed over" {
  mail = [message(100, 60), message(1, 55 + 1_040)]  // Its parts cost 563, 563 and 71.
  expect burst_of(mail, 563 + done_cost, request: :named([2])) == ["2 full 1/3"]
  expect burst_of(mail, 562 + done_cost, request: :named([2])) == ["2 full 3/3"]
  expect burst_of(mail, 70 + done_cost, request: :named([2])) == ["1 full 1/1"]
}

test "the cabin is told of a named message that's gone after the named parts, and before the rest" {
  mail = [message(100, 60), message(1, 200)]
  request = Request.named([7, 2])
  expect burst_of(mail, 200 + done_cost, request: request) == ["2 full 1/1"]
  expect burst_of(mail, 199 + done_cost, holding(8, 1), request: request) == ["gone [7]"]
  expect burst_of(mail, 46 + done_cost, request: request) == ["done 2"]
}

// ## Lists

fn list(count: u16, after: Rank = calling.start_of_list) -> Request { :list(Page { count, after }) }

test "a list has the most important first, and then the lower id, from where it had got to" {
  mail = [message(5, 100), Message { ..message(9, 200), short: :confirmed }, message(5, 300)]
  expect burst_of(mail, 900, request: list(9)) == ["2 needs 242, 1 needs 142, 3 needs 342"]
  expect burst_of(mail, 900, request: list(1)) == ["2 needs 242"]
  expect burst_of(mail, 900, request: list(9, Rank { importance: 5, id: 1 })) == ["3 needs 342"]
  expect burst_of(mail, 900, request: list(9, Rank { importance: 5, id: 3 })) == ["done 3"]
  expect burst_of(mail, 900, request: list(0)) == ["done 3"]
}

test "a list stops at the first entry that doesn't fit" {
  mail = [message(9, 100), Message { ..message(5, 100), topic: "wind" }, message(1, 100)]
  expect burst_of(mail, 39 + 23 + 28 + done_cost, request: list(9)) == ["1 needs 142, 2 needs 147"]
  expect burst_of(mail, 39 + 23 + 27 + done_cost, request: list(9)) == ["1 needs 142"]
  expect burst_of(mail, 39 + 22 + done_cost, request: list(9)) == ["done 3"]
}

test "what a message needs allows for the parts that are held, and for the network" {
  mail = [long_message(10, parts: 4)]
  expect burst_of(mail, 900, holding(1, 0b1001), :ipv4, list(9)) == ["1 needs {2 * 563 + 42}"]
  expect burst_of(mail, 900, holding(1, 0b1001), :ipv6, list(9)) == ["1 needs {2 * 583 + 62}"]
}

test "a list's spare bytes say which parts to drop" {
  mail = [message(10, 100)]
  expect burst_of(mail, 900, holding(7, 1), request: list(1)) == ["1 needs 142"]
  expect burst_of(mail, 900, holding(7, 1), request: list(0)) == ["gone [7]"]
}

// ## A minimum importance

test "a message at the minimum is sent, and one below it is only counted" {
  mail = [message(49, 100, short_cost: 60), message(50, 100), message(51, 100)]
  expect burst_of(mail, 9_000, minimum: 50) == ["3 full 1/1", "2 full 1/1"]
  expect burst_of(mail, 9_000, minimum: 52) == ["done 3"]
}

test "mail that's below the minimum doesn't take the place of mail that isn't" {
  mail = [message(40, 100), message(40, 100), message(50, 200)]
  expect burst_of(mail, 200 + done_cost) == ["1 full 1/1"]
  expect burst_of(mail, 200 + done_cost, minimum: 50) == ["3 full 1/1"]
}

test "the minimum goes by the sender's importance, even for a version that's worth half" {
  letter = message(60, 400, short_cost: 80)
  expect burst_of([letter], 300, minimum: 60) == ["1 short 1/1"]
  expect burst_of([Message { ..letter, short: :confirmed }], 500, minimum: 60) == ["1 full 1/1"]
}

test "a partly held message that's below the minimum isn't finished, and isn't gone" {
  mail = [long_message(10, parts: 4)]
  request = each(Request.best, :named([]), list(9))
  expect burst_of(mail, 9_000, holding(1, 0b0111), :ipv4, request, 11) == ["done 1"]
  expect burst_of(mail, 9_000, holding(1, 1) + holding(7, 1), :ipv4, request, 11) == ["gone [7]"]
}

test "a named message that's below the minimum is sent, but its short version isn't" {
  mail = [message(10, 400, short_cost: 80), message(50, 100)]
  request = Request.named([1])
  expect burst_of(mail, 400 + done_cost, request: request, minimum: 50) == ["1 full 1/1"]
  expect burst_of(mail, 399 + done_cost, request: request, minimum: 50) == ["2 full 1/1"]
  expect burst_of(mail, 399 + done_cost, request: request, minimum: 51) == ["done 2"]
}

test "a list ends before the first message that's below the minimum" {
  mail = [message(4, 100), message(5, 200), message(9, 300)]
  expect burst_of(mail, 900, request: list(9), minimum: 5) == ["3 needs 342, 2 needs 242"]
  expect burst_of(mail, 900, request: list(9, Rank { importance: 5, id: 2 }), minimum: 5)
    == ["done 3"]
}

// ## Against a plain version of PROTOCOL.md's "What a burst holds"

type BodySize = Int where 1 <= it <= 3_000
type Room = Int where 0 <= it <= 12_000
data Draft { size: BodySize, short_size: BodySize?, is_short_confirmed: Bool, held: u8 }
type Drafts = List<Draft> where it.size <= 4

// A part that's missing, as `burst_of` describes it, and its cost.
data Piece { text: Text, cost: Int }
data Choice { worth: Int = 0, pieces: List<Piece> = [] }

fn pieces_of(id: Int, version: Str, body_size: Int, held: u8, overhead: Int) -> List<Piece> {
  sizes = List.filled("mum\n".size + body_size, 0).chunks(512).map(chunk => chunk.size)
  var pieces = List<Piece>()
  for i, size in sizes {
    if ((held >> i) & 1) == 1 { continue }
    pieces.push(Piece { text: "{id} {version} {i + 1}/{sizes.size}", cost: size + overhead })
  }

  pieces
}

// Each message is three times as important as the one before it, so no two choices tie.
fn importance_of(id: Int) -> Importance { Int(3).pow(id - 1) }

// Returns every way to choose among the drafts, with the most valuable pieces first.
fn choices_of(drafts: [Draft], minimum: Int, overhead: Int) -> List<Choice> {
  draft = drafts.last() else return [Choice {}]
  id = drafts.size
  others = choices_of(drafts[..id - 1], minimum, overhead)
  if importance_of(id) < minimum { return others }
  halves = if draft.is_short_confirmed { 1 } else { 2 }
  full = pieces_of(id, "full", draft.size, draft.held, overhead)
  var own: List<Choice> = [Choice {}, Choice { worth: halves * importance_of(id), pieces: full }]
  if not draft.is_short_confirmed and draft.short_size is some(size) {
    own.push(Choice { worth: importance_of(id), pieces: pieces_of(id, "short", size, 0, overhead) })
  }

  others.flat_map(rest => {
    own.map(first => Choice { worth: first.worth + rest.worth, pieces: first.pieces + rest.pieces })
  })
}

fn plain_burst(
  drafts: [Draft],
  named: [MessageId],
  minimum: Int,
  room: Int,
  extra_header: Int,
) -> List<Text> {
  capacity = room - 42 - extra_header
  fitting = choices_of(drafts, minimum, 51 + extra_header)
    .filter(choice => choice.pieces.sum(piece => piece.cost) <= capacity)
  best = fitting.max_by(choice => choice.worth) else return []
  wanted = named
    .filter(id => id <= drafts.size)
    .flat_map(id => {
      draft = drafts[Int(id) - 1]
      pieces_of(Int(id), "full", draft.size, draft.held, 51 + extra_header)
    })
    .filter(piece => piece.cost <= capacity)
  var gone = named.filter(id => id > drafts.size)
  while not gone.is_empty() and 39 + extra_header + 8 * gone.size > capacity { _ = gone.pop() }
  if wanted.is_empty() and not gone.is_empty() { return ["gone {gone}"] }

  var burst = if wanted.is_empty() { copy best.pieces } else { wanted }
  burst.truncate(8)
  while burst.size > 1 and 2 * burst.sum(piece => piece.cost) > capacity { _ = burst.pop() }
  if burst.is_empty() { ["done {drafts.size}"] } else { burst.map(piece => piece.text) }
}

fn expect_plain_burst(
  drafts: [Draft],
  room: Room,
  network: Network,
  request: Request,
  minimum: Importance = 1,
) {
  var messages = List<Message>(), partial = List<Partial>()
  for i, draft in drafts {
    var one =
      message(importance_of(i + 1), draft.size + 55, draft.short_size.map(size => size + 55))
    if draft.is_short_confirmed { one.short = :confirmed }
    messages.push(one)
    partial.append(holding(MessageId(i + 1), draft.held))
  }

  extra_header = if network is :ipv6 { 20 } else { 0 }
  expect burst_of(messages, u32(room), partial, network, request, minimum)
    == plain_burst(drafts, request.named_ids(), minimum, room, extra_header)
}

test "a burst is just what trying every choice gives" (
  drafts: Drafts,
  room: Room,
  network: Network,
) {
  expect_plain_burst(drafts, room, network, :best)
}

type SmallId = MessageId where 1 <= it <= 6

test "a burst for named messages is just what the plain version gives" (
  drafts: Drafts,
  ids: List<SmallId>,
  room: Room,
  network: Network,
) {
  named = Set.of(ids.map(id => MessageId(id))).keys()
  expect_plain_burst(drafts, room, network, :named(named))
}

test "a burst with a minimum is just what the plain version gives" (
  drafts: Drafts,
  ids: List<SmallId>?,
  room: Room,
  network: Network,
) {
  request: Request = if ids is some(given) {
    :named(Set.of(given.map(id => MessageId(id))).keys())
  } else {
    :best
  }

  // These are at the drafts' importances, and just above them.
  for minimum in [2, 3, 4, 9, 10, 27, 28] {
    expect_plain_burst(drafts, room, network, request, minimum)
  }
}
