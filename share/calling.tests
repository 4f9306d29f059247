import codec

fn key() -> Key {
  Key.from_text("the cabin's secret key") else panic("it's long enough")
}

fn body_in_hex(datagram: [u8]) -> Text { codec.hex(datagram[..datagram.size - seal.tag_size]) }

test "the datagrams are laid out as PROTOCOL.md says" {
  item = Item { id: 0x11223344AABBCCDD, version: :short }
  poll = Poll {
    session: 1,
    round: 2,
    budget: 3,
    confirmed: [item],
    partial: [Partial { item, parts: 5 }],
  }

  fields = "03 00000001 0002 00000003 0001 11223344aabbccdd 01 11223344aabbccdd 01 00000005"
  expect body_in_hex(poll.seal(key())) == fields.replace(" ", "")

  named = Poll { session: 1, round: 2, budget: 3, request: :named([item.id, 9]) }
  expect body_in_hex(named.seal(key()))
    == "07 02 11223344aabbccdd 0000000000000009 00000001 0002 00000003 0000".replace(" ", "")

  part = Reply {
    round: 2,
    burst_size: 3,
    content: :part(Part { item, index: 4, count: 5, bytes: [6] }),
  }

  expect body_in_hex(part.seal(key(), 1))
    == "04 0002 03 11223344aabbccdd 01 04 05 06".replace(" ", "")

  done = Reply { round: 2, burst_size: 1, content: :done(Waiting { count: 7, highest: 100 }) }
  expect body_in_hex(done.seal(key(), 1)) == "05 0002 64 0007".replace(" ", "")

  gone = Reply { round: 2, burst_size: 1, content: :gone([item.id, 9]) }
  expect body_in_hex(gone.seal(key(), 1))
    == "06 0002 11223344aabbccdd 0000000000000009".replace(" ", "")
}

test "a list's datagrams are laid out as PROTOCOL.md says" {
  page = Page { count: 1_000, after: Rank { importance: 10, id: 9 } }
  expect body_in_hex(Poll { session: 1, round: 2, budget: 3, request: :list(page) }.seal(key()))
    == "08 03e8 0a 0000000000000009 00000001 0002 00000003 0000".replace(" ", "")

  entry = Entry { id: 9, importance: 10, needs: 256, expires: 5, heading: copy "a-b".bytes }
  expect body_in_hex(Reply { round: 2, burst_size: 1, content: :entries([entry]) }.seal(key(), 1))
    == "09 0002 0000000000000009 0a 0100 0000000000000005 03 612d62".replace(" ", "")
}

test "a minimum goes before any request, and one of 1 takes no bytes" {
  request = each(Request.best, :named([9]), :list(Page { count: 1, after: start_of_list }))
  poll = Poll { session: 1, round: 2, budget: 3, request }
  (minimum, field) = each((1, ""), (2, "0a02"), (100, "0a64"))
  expect body_in_hex(Poll { ..poll, min_importance: minimum }.seal(key()))
    == field + body_in_hex(poll.seal(key()))
}

test "a poll is refused if it spells out a minimum that isn't from 2 to 100" {
  body = key().open(Poll { session: 1, round: 2, budget: 3 }.seal(key())) else panic("it's sealed")
  minimum = u8(each(0, 1, 101, 255))
  expect Poll.open(key(), key().seal(concat([[10, minimum], body]))) is none
}

test "a poll reads back" (poll: Poll) { expect Poll.open(key(), poll.seal(key())) == poll }

test "a reply reads back, but only in its own session" (reply: Reply) {
  expect Reply.open(key(), 7, reply.seal(key(), 7)) == reply
  expect Reply.open(key(), 8, reply.seal(key(), 7)) is none
}

test "a reply costs its whole datagram, and the IP and UDP headers" (reply: Reply) {
  expect reply.content.cost(:ipv4) == reply.seal(key(), 7).size + 28
  expect reply.content.cost(:ipv6) == reply.seal(key(), 7).size + 48
}

test "a damaged poll is refused, or else read exactly" (poll: Poll, at: u8, byte: u8) {
  var body = key().open(poll.seal(key())) else panic("it was just sealed")
  body[Int(at) % body.size] = byte
  for datagram in [key().seal(body), key().seal(body.first_items(at))] {
    if Poll.open(key(), datagram) is some(found) { expect found.seal(key()) == datagram }
  }
}
