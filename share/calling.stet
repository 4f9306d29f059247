// The datagrams that the cabin and the server exchange in a session. PROTOCOL.md has their layout.
part calling_layout

import cursor
import ./posting { Importance, MessageId, Version }
import ./seal { Key }

const best_kind: u8 = 3
const part_kind: u8 = 4
const done_kind: u8 = 5
const gone_kind: u8 = 6
const named_kind: u8 = 7
const list_kind: u8 = 8
const entries_kind: u8 = 9
const minimum_kind: u8 = 10

pub const poll_kinds = [best_kind, named_kind, list_kind, minimum_kind]

pub const part_size = 512
pub const max_parts = 32
pub const id_size = 8
pub const max_named = 10
const done_size = 6

pub type PartIndex = Int where 0 <= it < max_parts
pub type PartCount = Int where 1 <= it <= max_parts
pub type PartBytes = List<u8> where 1 <= it.size <= part_size

// One version of one message.
pub data Item { id: MessageId, version: Version }

// Bit i of `parts` is set if the cabin has part i.
pub data Partial { item: Item, parts: u32 }

pub fn part_bit(index: PartIndex) -> u32 { u32(1) << index }

pub type Named = List<MessageId> where it.size <= max_named

// A message's place in a list, which has the most important first, and then the lower id.
pub data Rank { importance: u8, id: MessageId }

pub const start_of_list = Rank { importance: 255, id: 0 }

pub fn Rank.is_before(self, other: Rank) -> Bool {
  @importance > other.importance or (@importance == other.importance and @id < other.id)
}

// Up to `count` more entries of a list.
pub data Page { count: u16, after: Rank }

pub type Request =
  | best          // the most valuable mail that fits
  | named(Named)  // these messages, in this order, and then the best of the rest
  | list(Page)    // no mail, but what's waiting

pub fn Request.named_ids(self) -> [MessageId] {
  if self is :named(ids) { ids } else { [] }
}

// The cabin says what it has, and asks for more.
pub data Poll {
  session: u32,
  round: u16,
  budget: u32,
  request: Request = :best,
  min_importance: Importance = 1,
  confirmed: List<Item> = [],
  partial: List<Partial> = [],
}

pub data Part { item: Item, index: PartIndex, count: PartCount, bytes: PartBytes }
  where index < count

// Whether `document` has `count` pieces, and `bytes` is the one at `index`.
pub spec fn is_piece(document: [u8], index: Int, count: Int, bytes: [u8]) -> Bool {
  count == (document.size + 511) / 512
    and 0 <= 512 * index < document.size
    and bytes == document[512 * index..min(512 * (index + 1), document.size)]
}

pub spec fn Part.is_piece_of(self, document: [u8]) -> Bool {
  is_piece(document, @index, @count, @bytes)
}

pub type Heading = List<u8> where it.size <= 2 * posting.max_name_size + 1

// Any Moment, in whole seconds since 1970.
pub type UnixTime = Int where -576_460_752_304 <= it <= 576_460_752_303

// A message in a list. `needs` is the smallest budget that would finish it, if it were named.
pub data Entry {
  id: MessageId,
  importance: Importance,
  needs: u16,
  expires: UnixTime,
  heading: Heading,
}

pub fn Entry.size(self) -> Size { 20 + @heading.size }

pub fn Entry.rank(self) -> Rank { Rank { importance: u8(@importance), id: @id } }

// How many messages are left for another session, and the highest importance among them.
pub data Waiting { count: u16, highest: Importance? }

pub type Content =
  | part(Part)
  | entries(List<Entry>)
  | gone(List<MessageId>)  // These messages aren't in the mailbox.
  | done(Waiting)          // Nothing more fits.

// One of the `burst_size` datagrams that answer a poll.
pub data Reply { round: u16, burst_size: u8, content: Content }
  where content is :part(_) or burst_size == 1

// What the link charges for each datagram beyond its payload, which is the IP and UDP headers.
pub table Network | header_size: u8 {
  ipv4            | 20 + 8
  ipv6            | 40 + 8
}

// The bytes that a reply takes from the budget.
pub fn Content.cost(self, network: Network) -> Size {
  body_size = match self {
    :part(part) => 15 + part.bytes.size
    :entries(entries) => 3 + entries.sum(entry => entry.size())
    :gone(ids) => 3 + id_size * ids.size
    :done(_) => done_size
  }

  datagram_cost(body_size, network)
}

// Every done costs the same, whatever it says.
pub fn done_cost(network: Network) -> Size { datagram_cost(done_size, network) }

fn datagram_cost(body_size: Size, network: Network) -> Size {
  body_size + seal.tag_size + network.header_size
}

// The messages that a reply carries or lists.
pub fn Content.message_ids(self) -> List<MessageId> {
  match self {
    :part(part) => [part.item.id]
    :entries(entries) => entries.map(entry => entry.id)
    :gone(_) | :done(_) => []
  }
}

fn Content.kind(self) -> u8 {
  match self {
    :part(_) => part_kind
    :entries(_) => entries_kind
    :gone(_) => gone_kind
    :done(_) => done_kind
  }
}

fn put_item(edit out: List<u8>, item: Item) {
  claim out == old out + item_bytes(item)

  out.put_be64(item.id)
  out.push(if item.version is :short { 1 } else { 0 })
}

fn read_item(edit input: cursor.Cursor) -> Item? {
  claim every item: Item {
    if (old input.rest).starts_with(item_bytes(item)) {
      succeeds and result == some(item) and old input.rest == item_bytes(item) + input.rest
    }
  }

  id = input.be64()
  match input.u8() {
    0 => Item { id, version: :full }
    1 => Item { id, version: :short }
    else => none
  }
}

fn put_ids(edit out: List<u8>, ids: [MessageId]) {
  claim out == old out + ids.flat_map(id_bytes)
  claim out.size == old out.size + 8 * ids.size

  for id in ids { out.put_be64(id) }
}

fn read_ids(edit input: cursor.Cursor, count: Size) -> List<MessageId> {
  claim every ids: List<MessageId> {
    if ids.size == count and (old input.rest).starts_with(ids.flat_map(id_bytes)) {
      succeeds and result == ids and old input.rest == ids.flat_map(id_bytes) + input.rest
    }
  }

  var found = List<MessageId>()
  for done in 0..count {
    invariant every ids: List<MessageId> {
      if ids.size == count and (old input.rest).starts_with(ids.flat_map(id_bytes)) {
        found == ids[..done] and old input.rest == ids[..done].flat_map(id_bytes) + input.rest
      }
    }

    found.push(input.be64())
  }

  found
}

pub fn Poll.seal(self, key: Key) -> List<u8> {
  claim result == key.sealed(poll_bytes(self), [])

  var out = List<u8>()
  put_minimum(edit out, @min_importance)
  put_request(edit out, @request)
  out.put_be32(@session)
  out.put_be16(@round)
  out.put_be32(@budget)
  put_confirmed(edit out, @confirmed)
  put_partials(edit out, @partial)
  key.seal(out)
}

// Every message meets a minimum of 1, so a poll spends no bytes on saying that.
fn put_minimum(edit out: List<u8>, minimum: Importance) {
  claim out == old out + minimum_bytes(minimum)

  if minimum > 1 { out.extend([minimum_kind, u8(minimum)]) }
}

fn put_request(edit out: List<u8>, request: Request) {
  claim out == old out + request_bytes(request)

  match request {
    :best => out.push(best_kind)
    :named(ids) => {
      out.push(named_kind)
      out.push(u8(ids.size))
      put_ids(edit out, ids)
    }
    :list(page) => {
      out.push(list_kind)
      out.put_be16(page.count)
      out.push(page.after.importance)
      out.put_be64(page.after.id)
    }
  }
}

fn put_confirmed(edit out: List<u8>, items: [Item]) {
  claim out == old out + confirmed_bytes(items)

  out.put_be16(u16.of(items.size) else panic("a mailbox has far fewer messages"))
  for done, item in items {
    invariant out == old out + big_endian_bytes(items.size, 2) + items[..done].flat_map(item_bytes)

    put_item(edit out, item)
  }
}

fn put_partials(edit out: List<u8>, partials: [Partial]) {
  claim out == old out + partials.flat_map(partial_bytes)

  for partial in partials {
    put_item(edit out, partial.item)
    out.put_be32(partial.parts)
  }
}

pub fn Poll.open(key: Key, datagram: [u8]) -> Poll? {
  // It's read as it was written, so a confirmation can't turn into another on the way.
  claim every poll: Poll {
    if poll.confirmed.size < 1 << 16 and datagram == key.sealed(poll_bytes(poll), []) {
      result == some(poll)
    }
  }

  read_poll(try key.open(datagram)) catch _ { none }
}

fn read_poll(body: [u8]) -> Poll? {
  claim every poll: Poll {
    if poll.confirmed.size < 1 << 16 and body == poll_bytes(poll) {
      succeeds and result == some(poll)
    }
  }

  var input = cursor.new(body)
  Poll {
    min_importance: try read_minimum(edit input),
    request: try read_request(edit input),
    session: input.be32(),
    round: input.be16(),
    budget: input.be32(),
    confirmed: try read_confirmed(edit input),
    partial: try read_partials(edit input),
  }
}

fn read_minimum(edit input: cursor.Cursor) -> Importance? {
  claim every minimum: Importance {
    every request: Request {
      if (old input.rest).starts_with(minimum_bytes(minimum) + request_bytes(request)) {
        succeeds
          and result == some(minimum)
          and old input.rest == minimum_bytes(minimum) + input.rest
      }
    }
  }

  if input.rest.first() != minimum_kind { return 1 }
  _ = input.u8()
  minimum = try Importance.of(input.u8())
  if minimum > 1 { minimum } else { none }
}

fn read_request(edit input: cursor.Cursor) -> Request? {
  claim every request: Request {
    if (old input.rest).starts_with(request_bytes(request)) {
      succeeds and result == some(request) and old input.rest == request_bytes(request) + input.rest
    }
  }

  match input.u8() {
    calling.best_kind => :best
    calling.named_kind => {
      count = input.u8()
      :named(try Named.of(read_ids(edit input, count)))
    }
    calling.list_kind =>
      :list(Page { count: input.be16(), after: Rank { importance: input.u8(), id: input.be64() } })
    else => none
  }
}

fn read_confirmed(edit input: cursor.Cursor) -> List<Item>? {
  claim every items: List<Item> {
    if items.size < 1 << 16 and (old input.rest).starts_with(confirmed_bytes(items)) {
      succeeds and result == some(items) and old input.rest == confirmed_bytes(items) + input.rest
    }
  }

  count = Int(input.be16())
  var found = List<Item>()
  for done in 0..count {
    invariant every items: List<Item> {
      if items.size < 1 << 16 and (old input.rest).starts_with(confirmed_bytes(items)) {
        count == items.size
          and found == items[..done]
          and old input.rest
            == big_endian_bytes(count, 2) + items[..done].flat_map(item_bytes) + input.rest
      }
    }

    found.push(try read_item(edit input))
  }

  found
}

fn read_partial(edit input: cursor.Cursor) -> Partial? {
  claim every partial: Partial {
    if (old input.rest).starts_with(partial_bytes(partial)) {
      succeeds and result == some(partial) and old input.rest == partial_bytes(partial) + input.rest
    }
  }

  Partial { item: try read_item(edit input), parts: input.be32() }
}

fn read_partials(edit input: cursor.Cursor) -> List<Partial>? {
  claim every partials: List<Partial> {
    if old input.rest == partials.flat_map(partial_bytes) { succeeds and result == some(partials) }
  }

  var found = List<Partial>()
  while not input.is_at_end() {
    invariant every partials: List<Partial> {
      if old input.rest == partials.flat_map(partial_bytes) {
        found.size <= partials.size
          and found == partials[..found.size]
          and input.rest == partials[found.size..].flat_map(partial_bytes)
      }
    }

    found.push(try read_partial(edit input))
  }

  found
}

// The session's number is the tag's context, which saves sending it in each reply.
pub fn Reply.seal(self, key: Key, session: u32) -> List<u8> {
  claim result == key.sealed(reply_bytes(self), big_endian_bytes(Int(session), 4))

  // A reply is charged for every byte that the link carries.
  claim @content.cost(:ipv4) == result.size + 28 and @content.cost(:ipv6) == result.size + 48

  var out: List<u8> = [@content.kind()]
  out.put_be16(@round)
  match @content {
    :part(part) => {
      out.push(@burst_size)
      put_item(edit out, part.item)
      out.push(u8(part.index))
      out.push(u8(part.count))
      out.extend(part.bytes)
    }
    :entries(entries) => put_entries(edit out, entries)
    :gone(ids) => put_ids(edit out, ids)
    :done(waiting) => {
      out.push(u8(waiting.highest else 0))
      out.put_be16(waiting.count)
    }
  }

  key.seal(out, context: session.be_bytes())
}

fn put_entries(edit out: List<u8>, entries: [Entry]) {
  claim out == old out + entries.flat_map(entry_bytes)
  claim out.size == old out.size + entries.sum(entry => entry.size())

  for entry in entries { put_entry(edit out, entry) }
}

fn put_entry(edit out: List<u8>, entry: Entry) {
  claim out == old out + entry_bytes(entry)
  claim out.size == old out.size + entry.size()

  out.put_be64(entry.id)
  out.push(u8(entry.importance))
  out.put_be16(entry.needs)
  out.put_be64(u64.wrap(entry.expires))
  out.push(u8(entry.heading.size))
  out.extend(entry.heading)
}

pub fn Reply.open(key: Key, session: u32, datagram: [u8]) -> Reply? {
  // It's read as it was written, so a part reaches the cabin with its own item, place and bytes.
  claim every reply: Reply {
    if datagram == key.sealed(reply_bytes(reply), big_endian_bytes(Int(session), 4)) {
      result == some(reply)
    }
  }

  // Nothing is read unless it was sealed with this key, for this session.
  claim if result is not none {
    datagram.size >= 8
      and datagram == key.sealed(datagram[..datagram.size - 8], big_endian_bytes(Int(session), 4))
  }

  read_reply(try key.open(datagram, context: session.be_bytes())) catch _ { none }
}

fn read_reply(body: [u8]) -> Reply? {
  claim every reply: Reply {
    if body == reply_bytes(reply) { succeeds and result == some(reply) }
  }

  var input = cursor.new(body)
  kind = input.u8()
  round = input.be16()
  match kind {
    calling.part_kind => Reply {
      round,
      burst_size: input.u8(),
      content: :part(try read_part(edit input)),
    }
    calling.entries_kind => Reply {
      round,
      burst_size: 1,
      content: :entries(try read_entries(edit input)),
    }
    calling.gone_kind => Reply { round, burst_size: 1, content: :gone(read_gone(edit input)) }
    calling.done_kind => Reply {
      round,
      burst_size: 1,
      content: :done(try read_waiting(edit input)),
    }
    else => none
  }
}

fn read_part(edit input: cursor.Cursor) -> Part? {
  item = try read_item(edit input)
  index = try PartIndex.of(input.u8())
  count = try PartCount.of(input.u8())
  bytes = try PartBytes.of(copy input.rest)
  if index >= count { return none }
  Part { item, index, count, bytes }
}

fn read_entry(edit input: cursor.Cursor) -> Entry? {
  claim every entry: Entry {
    if (old input.rest).starts_with(entry_bytes(entry)) {
      succeeds and result == some(entry) and old input.rest == entry_bytes(entry) + input.rest
    }
  }

  Entry {
    id: input.be64(),
    importance: try Importance.of(input.u8()),
    needs: input.be16(),
    expires: try UnixTime.of(Int.wrap(input.be64())),
    heading: try Heading.of(copy input.bytes(input.u8())),
  }
}

fn read_entries(edit input: cursor.Cursor) -> List<Entry>? {
  claim every entries: List<Entry> {
    if old input.rest == entries.flat_map(entry_bytes) { succeeds and result == some(entries) }
  }

  var found = List<Entry>()
  while not input.is_at_end() {
    invariant every entries: List<Entry> {
      if old input.rest == entries.flat_map(entry_bytes) {
        found.size <= entries.size
          and found == entries[..found.size]
          and input.rest == entries[found.size..].flat_map(entry_bytes)
      }
    }

    found.push(try read_entry(edit input))
  }

  found
}

fn read_gone(edit input: cursor.Cursor) -> List<MessageId> {
  claim every ids: List<MessageId> {
    if old input.rest == ids.flat_map(id_bytes) { succeeds and result == ids }
  } by {
    ids_take_eight_bytes(ids)
  }

  count = input.rest.size.ceil_div(id_size)
  read_ids(edit input, count)
}

fn read_waiting(edit input: cursor.Cursor) -> Waiting? {
  byte = input.u8()
  highest: Importance? = if byte == 0 { none } else { try Importance.of(byte) }
  Waiting { count: input.be16(), highest }
}
