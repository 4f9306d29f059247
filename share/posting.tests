import codec

test "the datagrams are laid out as PROTOCOL.md says" {
  post = Post {
    sender: "a",
    issued: Moment.from_ms(-1),
    expires: Moment.from_ms(2),
    importance: 3,
    topic: "bc",
    short: [4],
    full: [5, 6],
  }

  expect codec.hex(post.encode())
    == "01 0161 ffffffffffffffff 0000000000000002 03 026263 000104 0506".replace(" ", "")
  expect codec.hex(Outcome.stored(0x11223344AABBCCDD).encode()) == "020011223344aabbccdd"

  refusals: [Refusal] = [:malformed, :full, :expired, :superseded, :future]
  expect refusals.map(refusal => codec.hex(Outcome.refused(refusal).encode()))
    == ["0201", "0202", "0203", "0204", "0205"]
}

test "a post reads back, with its times in whole milliseconds" (given: Post) {
  post = Post {
    ..given,
    issued: Moment.from_ms(given.issued.ms()),
    expires: Moment.from_ms(given.expires.ms()),
  }

  expect Post.decode(given.encode()) == post
  expect claimed_sender(given.encode()) == given.sender
}

test "an outcome reads back" (outcome: Outcome) {
  expect Outcome.decode(outcome.encode()) == outcome
}

test "a damaged post is refused, or else read exactly" (post: Post, at: u8, byte: u8) {
  var bytes = post.encode()
  bytes[Int(at) % bytes.size] = byte
  if Post.decode(bytes) is some(found) { expect found.encode() == bytes }
  if Post.decode(bytes.first_items(at)) is some(found) {
    expect found.encode() == bytes.first_items(at)
  }
}

expect ["", "Mum", "../mum", "a-b", "a".repeat(33)].all(name => parse_name(name) is none)
