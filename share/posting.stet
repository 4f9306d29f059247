// The datagrams that a sender and the server exchange. PROTOCOL.md has their layout.
import cursor
import sha256

pub const post_kind: u8 = 1
const outcome_kind: u8 = 2

pub const max_name_size = 32
pub const max_body_size = 16_000

const name_letters = ascii_set_where(c => c is 'a'..='z' | '0'..='9' | '_')

// Names end up in the cabin's file names, so they're kept plain.
pub type Name = Text
  where 1 <= it.size <= max_name_size and it.bytes.all(c => name_letters.has(c)),
    "must be 1 to 32 of a-z, 0-9 and _"

pub type Importance = Int where 1 <= it <= 100
pub type Body = List<u8> where 1 <= it.size <= max_body_size
pub type MessageId = u64
pub type Version = full | short

// A post that has a topic is a forecast, and supersedes its sender's earlier ones on that topic.
pub data Post {
  sender: Name,
  issued: Moment,
  expires: Moment,
  importance: Importance,
  topic: Name? = none,
  short: Body? = none,
  full: Body,
}

pub table Refusal | code: u8 | message: Str {
  malformed       | 1        | "the server couldn't read the message"
  full            | 2        | "the mailbox has no room for it"
  expired         | 3        | "it has already expired"
  superseded      | 4        | "there's a newer forecast on that topic"
  future          | 5        | "the forecast was issued in the future"
}

pub type Outcome = stored(MessageId) | refused(Refusal)

pub fn parse_name(bytes: [u8]) -> Name? { Name.of(try bytes.utf8()) }

pub fn Post.encode(self) -> List<u8> {
  var out: List<u8> = [post_kind, u8(@sender.size)]
  out.extend(@sender)
  out.put_be64(u64.wrap(@issued.ms()))
  out.put_be64(u64.wrap(@expires.ms()))
  out.push(u8(@importance))
  topic: Str = @topic else ""
  out.push(u8(topic.size))
  out.extend(topic)
  short: [u8] = @short else []
  out.put_be16(u16(short.size))
  out.extend(short)
  out.extend(@full)
  out
}

// Identifies a post by all that it says, so a copy of one has the same fingerprint.
pub fn Post.fingerprint(self) -> [u8; 32] { sha256.sha256(@encode()) }

// Whether these bytes begin as a post from this sender does.
pub spec fn names_sender(bytes: [u8], sender: Name) -> Bool {
  bytes.size >= 2 + sender.size
    and bytes[1] == sender.size
    and bytes[2..2 + sender.size] == sender.bytes
}

// Returns who a post says it's from, which tells the server whose key to check it with.
pub fn claimed_sender(datagram: [u8]) -> Name? {
  claim if result is some(sender) { names_sender(datagram, sender) }

  parse_name(try datagram.slice(2, 2 + Int(try datagram.get(1))))
}

pub fn Post.decode(body: [u8]) -> Post? {
  claim if result is some(post) { names_sender(body, post.sender) }

  read_post(body) catch _ { none }
}

fn read_post(body: [u8]) -> Post? {
  claim if succeeds and result is some(post) { names_sender(body, post.sender) }

  var input = cursor.new(body)
  if input.u8() != post_kind { return none }
  sender = try parse_name(input.bytes(input.u8()))
  issued = try Moment.checked_from_ms(Int.wrap(input.be64()))
  expires = try Moment.checked_from_ms(Int.wrap(input.be64()))
  importance = try Importance.of(input.u8())
  topic_bytes = input.bytes(input.u8())
  topic: Name? = if topic_bytes.is_empty() { none } else { try parse_name(topic_bytes) }
  short_bytes = input.bytes(input.be16())
  short: Body? = if short_bytes.is_empty() { none } else { try Body.of(copy short_bytes) }
  Post { sender, issued, expires, importance, topic, short, full: try Body.of(copy input.rest) }
}

// An outcome is sealed with this context, so that it can't be passed off as another post's.
pub fn outcome_context(post_body: [u8]) -> [u8; 32] { sha256.sha256(post_body) }

pub fn Outcome.encode(self) -> List<u8> {
  match self {
    :stored(id) => concat([[outcome_kind, 0], id.be_bytes()])
    :refused(refusal) => [outcome_kind, refusal.code]
  }
}

pub fn Outcome.decode(body: [u8]) -> Outcome? {
  if body.first() != outcome_kind { return none }
  match body[1..] {
    [0, _, _, _, _, _, _, _, _] => :stored(try body.be64(2))
    [code] => :refused(try Refusal.all.first_where(refusal => refusal.code == code))
    else => none
  }
}
