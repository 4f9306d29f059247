// How messages are numbered. The cabin confirms a message and joins its parts by the id alone, and
// it remembers ids that a restored or wiped mailbox has forgotten.
import /share/posting { MessageId }

const billion = 1_000_000_000

// An id is a serial number, followed by the last nine digits of the clock's milliseconds. The
// serial keeps ids rising, but a rush of posts puts it ahead of the clock, and a restore then
// repeats it. The digits tell those messages apart. Returns none if the serials have run out.
pub fn next_id(last: MessageId, now: Moment) -> MessageId? {
  serial = try u32.of(max(Int(last / billion) + 1, now.seconds()))
  MessageId(Int(serial) * billion + now.ms().floor_mod(billion))
}

// Whatever a mailbox has forgotten, and whichever way its clock has moved, two messages get the
// same id only if the clock read the same millisecond, or a multiple of a billion (11.6 days)
// apart. In that case, the earlier one's serial was also that far ahead of the clock.
pub proof fn no_restore_repeats_an_id(
  last: MessageId,
  then: Moment,
  restored_last: MessageId,
  now: Moment,
) {
  claim if next_id(last, then) is some(id) and next_id(restored_last, now) == id {
    (now.ms() - then.ms()) % 1_000_000_000 == 0 and id / 1_000_000_000 >= now.seconds()
  }
}

pub proof fn no_four_byte_id_is_repeated(last: MessageId, now: Moment) {
  require now.seconds() >= 5
  claim if next_id(last, now) is some(id) { id >= 1 << 32 }
}
