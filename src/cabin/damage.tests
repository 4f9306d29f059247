// The ways in which the tests damage the cabin's record.

pub type Field = session | next_round | arrivals | id | version | count | parts | owed | finished
pub type DroppedSize = u8 where it > 0

// `at` wraps around the record's size.
pub type Damage =
  | flipped(at: u16, bit: u8)
  | overwritten(at: u16, byte: u8)
  | zeroed(at: u16)
  | inserted(at: u16, byte: u8)
  | dropped(at: u16, size: DroppedSize)
  | cut(at: u16)
  | mistyped(Field)

// Each kind changes any record that was saved with all of those fields.
pub fn Damage.done_to(self, record: [u8]) -> List<u8> {
  var damaged = copy record
  size = record.size
  if size == 0 { return damaged }
  match self {
    :flipped(at, bit) => damaged[Int(at) % size] ^= u8(1) << (bit % 8)
    :overwritten(at, byte) => damaged[Int(at) % size] = if record[Int(at) % size] == byte {
      ~byte
    } else {
      byte
    }
    :zeroed(at) => damaged[Int(at) % size] = 0
    :inserted(at, byte) => damaged.insert(Int(at) % size, byte)
    :dropped(at, count) => damaged.remove_range(Int(at) % size, min(Int(at) % size + count, size))
    :cut(at) => damaged.truncate(Int(at) % size)
    :mistyped(field) =>
      damaged = record.replace("\"{field.name}\":", "\"{field.name}\":true,\"was\":")
  }

  damaged
}
