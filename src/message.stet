// A message that's waiting for the cabin, and what each version of it is worth.
import /share/calling { Heading }
import /share/posting { Body, Importance, Name, Post, Version }
import ./knapsack { Points }

pub type Short = absent | waiting(Body) | confirmed

pub data Message {
  sender: Name,
  topic: Name?,
  expires: Moment,
  importance: Importance,
  short: Short,
  full: Body,
}

pub fn Message.of(post: Post) -> Message {
  Message {
    sender: post.sender,
    topic: post.topic,
    expires: post.expires,
    importance: post.importance,
    short: if post.short is some(body) { :waiting(body) } else { :absent },
    full: post.full,
  }
}

// A short version is worth half of the message, and leaves the other half to the full one.
pub fn Message.points(self, version: Version) -> Points {
  if version is :full and @short is not :confirmed { 2 * @importance } else { @importance }
}

// Whether the cabin can still be sent this version.
pub spec fn Message.offers(self, version: Version) -> Bool {
  version is :full or @short is :waiting(_)
}

// Who it's from, and a version's document, as PROTOCOL.md defines them.
pub spec fn Message.names(self) -> [u8] {
  @sender.bytes + if @topic is some(name) { ['-'] + name.bytes } else { [] }
}

pub spec fn Message.text_of(self, version: Version) -> [u8] {
  body: [u8] = if version is :full { @full } else if @short is :waiting(short) { short } else { [] }
  @names() + ['\n'] + body
}

pub fn Message.heading(self) -> Heading {
  claim result == @names()

  if @topic is some(topic) { concat([@sender, "-", topic]) } else { copy @sender.bytes }
}

// What the cabin is sent, which is a line that says who it's from and then the body. Returns none
// for a short version that isn't waiting.
pub fn Message.document(self, version: Version) -> List<u8>? {
  claim (result is not none) == @offers(version)
  claim if result is some(bytes) { bytes == @text_of(version) }

  match (version, @short) {
    (:full, _) => concat([@heading(), "\n", @full])
    (:short, :waiting(body)) => concat([@heading(), "\n", body])
    (:short, :absent | :confirmed) => none
  }
}

pub fn Message.confirm_short(edit self) {
  if @short is :waiting(_) { @short = :confirmed }
}
