// The mailbox as it's saved, and the changes that can be made to it.
import server/saved_state
import server/store
import /share/posting { Body, Importance, MessageId, Name, Post, Refusal }

pub const max_messages = 1_000

pub data Message { sender: Name, expires: Moment, importance: Importance, full: Body }

pub type State {
  pub readonly messages: store.Table<MessageId, Message> = store.Table(max_rows: max_messages),
  last_id: MessageId = 0,
}

pub State is store.Tables

pub const database = saved_state.Database<State>.new()

pub State is saved_state.Stored {
  fn rules(_before: State, _after: State, edit _tx: saved_state.Tx) {}
}

// Stores a message, and returns its id.
pub fn State.leave(edit self, post: Post, now: Moment) -> MessageId fails Refusal {
  if @messages.size() >= max_messages { fail :full }

  // Ids keep up with the clock, so that a mailbox which was wiped or restored from a backup doesn't
  // give out one that the cabin already knows.
  id = MessageId.of(max(Int(@last_id) + 1, now.seconds())) else fail :full
  @last_id = id
  @messages.insert(id, Message {
    sender: post.sender,
    expires: post.expires,
    importance: post.importance,
    full: post.full,
  })

  id
}
