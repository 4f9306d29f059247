// Every datagram ends with a tag, which only someone who has the key can make.
import settings
import sha256

pub const tag_size = 8  // Each byte is paid for, and a forger can only guess by asking us.
const min_key_size = 16

pub type Key { bytes: List<u8> } where bytes.size >= min_key_size

// Returns none if the text is short enough to be guessed.
pub fn Key.from_text(text: Str) -> Key? {
  if text.size < min_key_size { none } else { Key { bytes: copy text.bytes } }
}

// Reads a key from the value of the environment variable `name`.
pub fn Key.from_setting(name: Literal, secret: settings.Secret?) -> Key {
  given = secret else fail settings.invalid(name, "isn't set")
  Key.from_text(given.expose())
    else fail settings.invalid(name, "needs at least {min_key_size} bytes")
}

fn Key.tag(self, body: [u8], context: [u8]) -> List<u8> {
  copy sha256.hmac(@bytes, body + context).to_send()[..tag_size]
}

// A datagram, as PROTOCOL.md defines it.
pub spec fn Key.sealed(self, body: [u8], context: [u8]) -> [u8] {
  body + sha256.hmac_of(@bytes, body + context)[..8]
}

// Whether this is a request that ends with this key's tag.
pub spec fn Key.has_sealed(self, datagram: [u8]) -> Bool {
  datagram.size >= 8 and datagram == @sealed(datagram[..datagram.size - 8], [])
}

// `context` isn't sent, but the reader has to give the same one. It ties a reply to its request.
pub fn Key.seal(self, body: [u8], context: [u8] = []) -> List<u8> {
  claim result == @sealed(body, context)

  body + @tag(body, context)
}

// Returns the datagram's body, or none if it wasn't sealed with this key and context.
pub fn Key.open(self, datagram: [u8], context: [u8] = []) -> List<u8>? {
  claim if result is some(opened) { datagram == @sealed(opened, context) }
  claim every sent: List<u8> {
    if datagram == @sealed(sent, context) { result == some(sent) }
  }

  if datagram.size < tag_size { return none }
  body = datagram[..datagram.size - tag_size]
  if not sha256.constant_time_eq(@tag(body, context), datagram[body.size..]) { return none }
  copy body
}
