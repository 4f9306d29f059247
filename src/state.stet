// The mailbox as it's saved, and the changes that can be made to it.
import server/saved_state
import server/store
import /share/posting { Body, Importance, MessageId, Name, Post, Refusal }

pub const max_messages = 1_000
pub const max_messages_per_sender = 250
pub const max_receipts_per_sender = 100_000

pub data Message { sender: Name, expires: Moment, importance: Importance, full: Body }

pub data MessageIndexes { sender: store.Index<Name> }

pub MessageIndexes is store.Indexes<MessageId, Message> {
  fn add_keys(edit self, _id: MessageId, message: Message) { @sender.add(message.sender) }
}

// A post is remembered until it expires, even once it's delivered, so that a late copy of its
// datagram doesn't make the cabin pay twice. The key is the sender and the post's fingerprint.
type ReceiptKey = (Name, [u8; 32])
data Receipt { id: MessageId, expires: Moment }
data ReceiptIndexes { expires: store.Index<Moment> }

ReceiptIndexes is store.Indexes<ReceiptKey, Receipt> {
  fn add_keys(edit self, _key: ReceiptKey, receipt: Receipt) { @expires.add(receipt.expires) }
}

pub type State {
  pub readonly messages: store.Table<MessageId, Message, store.InMemory, MessageIndexes> =
    store.Table(max_rows: max_messages),
  receipts: store.Table<ReceiptKey, Receipt, store.InMemory, ReceiptIndexes> = store.Table(),
  last_id: MessageId = 0,
}

pub State is store.Tables

pub const database = saved_state.Database<State>.new()

pub State is saved_state.Stored {
  fn rules(_before: State, _after: State, edit _tx: saved_state.Tx) {}
}

// Stores a message, and returns its id. If it fails, the caller has to discard its edits.
pub fn State.leave(edit self, post: Post, now: Moment) -> MessageId fails Refusal {
  if post.expires <= now { fail :expired }
  receipt_key = (post.sender, post.fingerprint())
  if @receipts.get(receipt_key) is some(receipt) { return receipt.id }

  @drop_expired(now)
  if not @has_room_for(post.sender) { fail :full }

  // Ids keep up with the clock, so that a mailbox which was wiped or restored from a backup doesn't
  // give out one that the cabin already knows.
  id = MessageId.of(max(Int(@last_id) + 1, now.seconds())) else fail :full
  @last_id = id
  @receipts.insert(receipt_key, Receipt { id, expires: post.expires })
  @messages.insert(id, Message {
    sender: post.sender,
    expires: post.expires,
    importance: post.importance,
    full: post.full,
  })

  id
}

fn State.has_room_for(self, sender: Name) -> Bool {
  @messages.size() < max_messages
    and @messages.count_by(it => it.sender, sender) < max_messages_per_sender
    and @receipts.count_under(sender) < max_receipts_per_sender
}

fn State.drop_expired(edit self, now: Moment) {
  for id in @messages.all().keys() {
    if @messages.get(id) is some(message) and message.expires <= now { @messages.remove(id) }
  }

  _ = @receipts.remove_range_by(it => it.expires, :before(now))
}
