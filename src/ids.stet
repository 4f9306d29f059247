// How messages are numbered. The cabin confirms a message and joins its parts by the id alone, and
// it remembers ids that a restored or wiped mailbox has forgotten.
import /share/posting { MessageId }

// Returns none if the ids have run out.
pub fn next_id(last: MessageId, now: Moment) -> MessageId? {
  MessageId.of(max(Int(last) + 1, now.seconds()))
}

// Whatever a mailbox has forgotten, it doesn't repeat an id that it gave up to 11 days before.
pub proof fn no_restore_repeats_an_id(
  last: MessageId,
  then: Moment,
  restored_last: MessageId,
  now: Moment,
) {
  require 0 < now.ms() - then.ms() <= 11 * 86_400_000
  claim if next_id(last, then) is some(id) { next_id(restored_last, now) != id }
}
