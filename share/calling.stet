// The datagrams that the cabin and the server exchange in a session. PROTOCOL.md has their layout.
import cursor
import ./posting { MessageId, Version }
import ./seal { Key }

pub const poll_kind: u8 = 3
const part_kind: u8 = 4
const done_kind: u8 = 5

pub const part_size = 512
pub const max_parts = 32

pub type PartIndex = Int where 0 <= it < max_parts
pub type PartCount = Int where 1 <= it <= max_parts
pub type PartBytes = List<u8> where 1 <= it.size <= part_size

// One version of one message.
pub data Item { id: MessageId, version: Version }

// Bit i of `parts` is set if the cabin has part i.
pub data Partial { item: Item, parts: u32 }

pub fn part_bit(index: PartIndex) -> u32 { u32(1) << index }

// The cabin says what it has, and asks for more.
pub data Poll {
  session: u32,
  round: u16,
  budget: u32,
  confirmed: List<Item> = [],
  partial: List<Partial> = [],
}

pub data Part { item: Item, index: PartIndex, count: PartCount, bytes: PartBytes }
  where index < count

// Whether `document` has `count` pieces, and `bytes` is the one at `index`.
pub spec fn is_piece(document: [u8], index: Int, count: Int, bytes: [u8]) -> Bool {
  count == (document.size + 511) / 512
    and 0 <= 512 * index < document.size
    and bytes == document[512 * index..min(512 * (index + 1), document.size)]
}

pub spec fn Part.is_piece_of(self, document: [u8]) -> Bool {
  is_piece(document, @index, @count, @bytes)
}

// `done` says that nothing more fits, and how many messages are left for another session.
pub type Content = part(Part) | done(waiting: u16)

// One of the `burst_size` datagrams that answer a poll.
pub data Reply { round: u16, burst_size: u8, content: Content }

// What the link charges for each datagram beyond its payload, which is the IP and UDP headers.
pub table Network | header_size: u8 {
  ipv4            | 20 + 8
  ipv6            | 40 + 8
}

// The bytes that a reply takes from the budget.
pub fn Content.cost(self, network: Network) -> Size {
  body_size = match self {
    :part(part) => 11 + part.bytes.size
    :done(_) => 6
  }

  body_size + seal.tag_size + network.header_size
}

fn put_item(edit out: List<u8>, item: Item) {
  out.put_be32(item.id)
  out.push(if item.version is :short { 1 } else { 0 })
}

fn read_item(edit input: cursor.Cursor) -> Item? {
  id = input.be32()
  match input.u8() {
    0 => Item { id, version: :full }
    1 => Item { id, version: :short }
    else => none
  }
}

pub fn Poll.seal(self, key: Key) -> List<u8> {
  var out: List<u8> = [poll_kind]
  out.put_be32(@session)
  out.put_be16(@round)
  out.put_be32(@budget)
  out.put_be16(u16.of(@confirmed.size) else panic("a mailbox has far fewer messages"))
  for item in @confirmed { put_item(edit out, item) }
  for partial in @partial {
    put_item(edit out, partial.item)
    out.put_be32(partial.parts)
  }

  key.seal(out)
}

pub fn Poll.open(key: Key, datagram: [u8]) -> Poll? {
  read_poll(try key.open(datagram)) catch _ { none }
}

fn read_poll(body: [u8]) -> Poll? {
  var input = cursor.new(body)
  if input.u8() != poll_kind { return none }
  var poll = Poll { session: input.be32(), round: input.be16(), budget: input.be32() }
  for _ in 0..input.be16() { poll.confirmed.push(try read_item(edit input)) }
  while not input.is_at_end() {
    poll.partial.push(Partial { item: try read_item(edit input), parts: input.be32() })
  }

  poll
}

// The session's number is the tag's context, which saves sending it in each reply.
pub fn Reply.seal(self, key: Key, session: u32) -> List<u8> {
  // A reply is charged for every byte that the link carries.
  claim @content.cost(:ipv4) == result.size + 28 and @content.cost(:ipv6) == result.size + 48

  var out: List<u8> = [if @content is :part(_) { part_kind } else { done_kind }]
  out.put_be16(@round)
  out.push(@burst_size)
  match @content {
    :part(part) => {
      put_item(edit out, part.item)
      out.push(u8(part.index))
      out.push(u8(part.count))
      out.extend(part.bytes)
    }
    :done(waiting) => out.put_be16(waiting)
  }

  key.seal(out, context: session.be_bytes())
}

pub fn Reply.open(key: Key, session: u32, datagram: [u8]) -> Reply? {
  read_reply(try key.open(datagram, context: session.be_bytes())) catch _ { none }
}

fn read_reply(body: [u8]) -> Reply? {
  var input = cursor.new(body)
  kind = input.u8()
  round = input.be16()
  burst_size = input.u8()
  if kind == done_kind {
    return Reply { round, burst_size, content: :done(input.be16()) }
  }

  if kind != part_kind { return none }
  item = try read_item(edit input)
  index = try PartIndex.of(input.u8())
  count = try PartCount.of(input.u8())
  bytes = try PartBytes.of(copy input.rest)
  if index >= count { return none }
  Reply { round, burst_size, content: :part(Part { item, index, count, bytes }) }
}
