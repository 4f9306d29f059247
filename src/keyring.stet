// The keys that the server was started with.
import settings
import /share/posting { Name }
import /share/seal { Key }

pub data Keyring { cabin: Key, senders: Map<Text, Key> }

// Whether the datagram was sealed with the cabin's key, or with that of the sender whom it names.
pub spec fn Keyring.knows(self, datagram: [u8]) -> Bool {
  @cabin.has_sealed(datagram) or any sender: Name {
    posting.names_sender(datagram, sender) and @is_from(sender, datagram)
  }
}

pub spec fn Keyring.is_from(self, sender: Name, datagram: [u8]) -> Bool {
  @senders.get(sender) is some(key) and key.has_sealed(datagram)
}

pub fn from_environment() -> Keyring {
  cabin = Key.from_setting("CABIN_KEY", settings.secret("CABIN_KEY"))
  pairs = settings.secret("SENDER_KEYS") else fail settings.invalid("SENDER_KEYS", "isn't set")
  senders = parse_senders(pairs.expose()) else fail settings.invalid(
    "SENDER_KEYS",
    "must be NAME:KEY,… with each name once, in lower case, and keys of at least 16 bytes",
  )
  Keyring { cabin, senders }
}

fn parse_senders(pairs: Str) -> Map<Text, Key>? {
  var senders = Map<Text, Key>()
  for pair in pairs.split(',') {
    (name, key) = pair.cut(':')
    if Name.of(name) is none or senders.has(name) { return none }
    senders[name] = try Key.from_text(try key)
  }

  senders
}

expect parse_senders("mum:0123456789abcdef,met:0123456789:abcdef")?.keys() == ["mum", "met"]
expect parse_senders("mum:0123456789abcdef,mum:fedcba9876543210") is none
expect ["", "mum", "mum:short", "Mum:0123456789abcdef"].all(text => parse_senders(text) is none)
