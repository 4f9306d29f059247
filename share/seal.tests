import codec

fn key(letter: Str) -> Key {
  Key.from_text(letter.repeat(20)) else panic("it's long enough")
}

expect Key.from_text("fifteen letters") is none

test "a tag is the start of the HMAC in RFC 4231's first case" {
  expect codec.hex(key("\u{b}").seal("Hi ", context: "There")[3..]) == "b0344c61d8db3853"
}

test "only the same key and context open a datagram" (body: List<u8>) {
  datagram = key("a").seal(body, context: "1")
  expect key("a").open(datagram, context: "1") == body
  expect key("a").open(datagram, context: "2") is none
  expect key("b").open(datagram, context: "1") is none
}

test "a datagram that's changed or cut short doesn't open" {
  datagram = key("a").seal("snow")
  at = each(0..datagram.size)
  var changed = copy datagram
  changed[at] ^= 1
  expect key("a").open(changed) is none
  expect key("a").open(datagram[..at]) is none
}
