// The mailbox as it's saved. It's changed only by posts (posts.stet) and polls (polls.stet), and
// the store checks each change against state_rules.stet.
part state_rules, posts, polls

import error
import server/saved_state
import server/store
import /share/posting { MessageId, Name, Outcome, Post, Refusal, Version }
import /share/calling { Item, Network, Poll, Reply }
import ./burst { Ask }
import ./ids
import ./message { Message }
import ./session { Session }

pub const max_messages = 1_000

pub data MessageIndexes { sender: store.Index<Name> }

pub MessageIndexes is store.Indexes<MessageId, Message> {
  fn add_keys(edit self, _id: MessageId, message: Message) { @sender.add(message.sender) }
}

type PostKey = (Name, [u8; 32])  // its sender and its fingerprint

// A post is remembered until it expires, even once it's delivered, so that a late copy of its
// datagram doesn't make the cabin pay twice.
data Receipt { id: MessageId, expires: Moment }

// A refusal is remembered even once its post has expired, since the clock may yet go back.
data Refused { reason: Refusal, expires: Moment }

// Receipts and refusals are both found by their sender, and then by when their post expires.
data PostIndexes { expires: store.Index<(Name, Moment)> }

fn PostIndexes.add(edit self, key: PostKey, expires: Moment) { @expires.add((key.0, expires)) }

PostIndexes is store.Indexes<PostKey, Receipt> {
  fn add_keys(edit self, key: PostKey, receipt: Receipt) { @add(key, receipt.expires) }
}

PostIndexes is store.Indexes<PostKey, Refused> {
  fn add_keys(edit self, key: PostKey, refused: Refused) { @add(key, refused.expires) }
}

// The newest forecast on one of a sender's topics. It outlasts that forecast, so that an older one
// which was held up on the way is still known to be superseded.
data Newest { id: MessageId, issued: Moment }

pub type State {
  pub readonly messages: store.Table<MessageId, Message, store.InMemory, MessageIndexes> =
    store.Table(max_rows: max_messages),
  receipts: store.Table<PostKey, Receipt, store.InMemory, PostIndexes> = store.Table(),
  refusals: store.Table<PostKey, Refused, store.InMemory, PostIndexes> = store.Table(),
  topics: store.Table<(Name, Name), Newest> = store.Table(),
  last_id: MessageId = 0,
  pub readonly session: Session = Session.new(),
}

pub State is store.Tables { messages as store.key_version(2, by: widened) }

// Ids once had four bytes. Those keep their numbers, which the cabin may know them by.
fn widened(id: u32) -> MessageId? { MessageId(id) }

pub fn State.new() -> State { State {} }

pub const database = saved_state.Database<State>.new()

pub spec fn State.has_live(self, id: MessageId, now: Moment) -> Bool {
  @messages.row(id) is some(message) and now < message.expires
}

pub fn State.is_current(self, id: MessageId, now: Moment) -> Bool {
  @messages.read(id, message => now < message.expires) == true
}

fn State.drop_expired(edit self, now: Moment) {
  claim every id: MessageId {
    @messages.row(id)
      == if (old self).messages.row(id) is some(message) and now < message.expires {
        some(message)
      } else {
        none
      }
  }

  for id in @messages.all().keys() {
    if @messages.read(id, message => message.expires <= now) == true { @messages.remove(id) }
  }
}
