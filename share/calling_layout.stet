// PROTOCOL.md's tables for a session. Each writer claims to write these bytes, and each reader to
// read them back.
part of calling

spec fn id_bytes(id: MessageId) -> List<u8> { big_endian_bytes(id, 8) }

proof fn ids_take_eight_bytes(ids: [MessageId]) {
  claim ids.flat_map(id_bytes).size == 8 * ids.size

  if ids.size > 0 { ids_take_eight_bytes(ids[..ids.size - 1]) }
}

spec fn item_bytes(item: Item) -> List<u8> {
  version: u8 = if item.version is :full { 0 } else { 1 }
  big_endian_bytes(item.id, 8) + [version]
}

spec fn confirmed_bytes(items: [Item]) -> List<u8> {
  big_endian_bytes(items.size, 2) + items.flat_map(item_bytes)
}

spec fn partial_bytes(partial: Partial) -> List<u8> {
  item_bytes(partial.item) + big_endian_bytes(Int(partial.parts), 4)
}

spec fn minimum_bytes(minimum: Importance) -> List<u8> {
  if minimum == 1 { [] } else { [u8(10), u8(minimum)] }
}

spec fn request_bytes(request: Request) -> List<u8> {
  match request {
    :best => [u8(3)]
    :named(ids) => [u8(7), u8(ids.size)] + ids.flat_map(id_bytes)
    :list(page) => [u8(8)]
      + big_endian_bytes(Int(page.count), 2)
      + [page.after.importance]
      + id_bytes(page.after.id)
  }
}

spec fn poll_bytes(poll: Poll) -> List<u8> {
  minimum_bytes(poll.min_importance)
    + request_bytes(poll.request)
    + big_endian_bytes(Int(poll.session), 4)
    + big_endian_bytes(Int(poll.round), 2)
    + big_endian_bytes(Int(poll.budget), 4)
    + confirmed_bytes(poll.confirmed)
    + poll.partial.flat_map(partial_bytes)
}

spec fn reply_bytes(reply: Reply) -> List<u8> {
  round = big_endian_bytes(Int(reply.round), 2)
  match reply.content {
    :part(part) => [u8(4)] + round + [reply.burst_size] + part_bytes(part)
    :entries(entries) => [u8(9)] + round + entries.flat_map(entry_bytes)
    :gone(ids) => [u8(6)] + round + ids.flat_map(id_bytes)
    :done(waiting) =>
      [u8(5)] + round + [u8(waiting.highest else 0)] + big_endian_bytes(Int(waiting.count), 2)
  }
}

spec fn part_bytes(part: Part) -> List<u8> {
  item_bytes(part.item) + [u8(part.index), u8(part.count)] + part.bytes
}

spec fn entry_bytes(entry: Entry) -> List<u8> {
  id_bytes(entry.id)
    + [u8(entry.importance)]
    + big_endian_bytes(Int(entry.needs), 2)
    + big_endian_bytes(if entry.expires < 0 { entry.expires + (1 << 64) } else { entry.expires }, 8)
    + [u8(entry.heading.size)]
    + entry.heading
}
