// What a burst has to be. The numbers are taken from PROTOCOL.md, and not from the code's
// constants. The rules' numbers are those in NOTES.md.
part of burst

// ## Parts

// Whether a part has the bytes of the version that it names.
pub spec fn carries(part: Part, message: Message) -> Bool {
  message.offers(part.item.version) and part.is_piece_of(message.text_of(part.item.version))
}

// Whether what a reply says of any one message is true of this mail.
pub spec fn is_from(mail: [Mail], content: Content) -> Bool {
  match content {
    :part(part) => any one in mail { one.0 == part.item.id and carries(part, one.1) }
    :entries(entries) => every entry in entries { not has_left(mail, entry.id) }
    :gone(ids) => every id in ids { has_left(mail, id) }
    :done(_) => true
  }
}

pub spec fn has_left(mail: [Mail], id: MessageId) -> Bool {
  every one in mail { one.0 != id }
}

spec fn Ask.lacks(self, item: Item, index: Int) -> Bool {
  held = @partial.first_where(partial => partial.item == item)?.parts else 0
  0 <= index < 32 and (held & (u32(1) << index)) == 0
}

spec fn part_count(mail: Mail, version: Version) -> Int {
  if mail.1.offers(version) { (mail.1.text_of(version).size + 511) / 512 } else { 0 }
}

// Whether this is a part of that version, which the cabin lacks.
spec fn is_missing(mail: Mail, version: Version, ask: Ask, content: Content) -> Bool {
  content is :part(part)
    and part.item == Item { id: mail.0, version }
    and carries(part, mail.1)
    and ask.lacks(part.item, part.index)
}

spec fn has_part(burst: [Content], item: Item, index: Int) -> Bool {
  any content in burst {
    content is :part(part) and part.item == item and part.index == index
  }
}

// Whether the burst has all that the cabin lacks of this version.
spec fn covers(burst: [Content], mail: Mail, version: Version, ask: Ask) -> Bool {
  item = Item { id: mail.0, version }
  every index in 0..part_count(mail, version) {
    if ask.lacks(item, index) { has_part(burst, item, index) }
  }
}

// ## Prices and worths

spec fn Ask.done_price(self) -> Int {
  if @network is :ipv4 { 42 } else { 62 }
}

// The most bytes of ids or entries that a reply can have.
spec fn Ask.space(self, capacity: Int) -> Int {
  min(512, capacity - if @network is :ipv4 { 39 } else { 59 })
}

spec fn Ask.part_price(self, item: Item, document_size: Int, index: Int) -> Int {
  if not @lacks(item, index) { return 0 }
  max(0, min(512, document_size - 512 * index)) + if @network is :ipv4 { 51 } else { 71 }
}

// What it takes from the budget to send each missing part of a version once.
spec fn price(mail: Mail, version: Version, ask: Ask) -> Int {
  opaque

  claim result >= 0

  range_list(0, part_count(mail, version))
    .sum(i => ask.part_price(Item { id: mail.0, version }, mail.1.text_of(version).size, i))
}

spec fn version_of(pick: Pick) -> Version {
  if pick is :short { :short } else { :full }
}

spec fn pick_price(mail: Mail, pick: Pick, ask: Ask) -> Int {
  if pick is :skip { 0 } else { price(mail, version_of(pick), ask) }
}

// A message is two halves, which are each worth its importance. Its short version is one of them.
spec fn pick_worth(message: Message, pick: Pick) -> Int {
  match (pick, message.short) {
    (:full, :absent | :waiting(_)) => 2 * message.importance
    (:full, :confirmed) | (:short, :waiting(_)) => message.importance
    (:short, :absent | :confirmed) | (:skip, _) => 0
  }
}

spec fn total_price(mail: [Mail], ask: Ask, picks: [Pick]) -> Int {
  range_list(0, mail.size).sum(i => pick_price(mail[i], picks[i], ask))
}

spec fn total_worth(mail: [Mail], picks: [Pick]) -> Int {
  range_list(0, mail.size).sum(i => pick_worth(mail[i].1, picks[i]))
}

// Whether the cabin lacks some of each version of this message, and could pay for one of them.
spec fn is_within_reach(mail: Mail, ask: Ask, capacity: Int) -> Bool {
  full = price(mail, :full, ask)
  cheapest = if mail.1.offers(:short) { min(full, price(mail, :short, ask)) } else { full }
  0 < cheapest <= capacity
}

// ## The minimum (rule 4)

// The mail that the mailbox may choose from.
spec fn important(mail: [Mail], ask: Ask) -> [Mail] {
  // A minimum of 1 leaves out nothing.
  claim if ask.min_importance == 1 { result == mail }

  mail.filter(one => one.1.importance >= ask.min_importance)
}

pub spec fn is_named(item: Item, request: Request) -> Bool {
  item.version is :full and request is :named(ids) and ids.has(item.id)
}

// Whether a reply carries and lists nothing that's below the minimum, unless the cabin named it.
spec fn is_asked_for(mail: [Mail], ask: Ask, content: Content) -> Bool {
  match content {
    :part(part) => is_named(part.item, ask.request) or any one in mail {
      one.0 == part.item.id and one.1.importance >= ask.min_importance
    }
    :entries(entries) => every entry in entries { entry.importance >= ask.min_importance }
    :gone(_) | :done(_) => true
  }
}

// ## Messages that have left

spec fn can_tell(mail: [Mail], ask: Ask, ids: [MessageId], capacity: Int) -> Bool {
  ask.space(capacity) >= 8 and any id in ids { has_left(mail, id) }
}

// Whether this is a gone with just those of the ids that have left, or as many of them as fit.
spec fn tells(mail: [Mail], ask: Ask, ids: [MessageId], capacity: Int, content: Content) -> Bool {
  content is :gone(gone)
    and (every id in gone { ids.has(id) and has_left(mail, id) })
    and (8 * (gone.size + 1) > ask.space(capacity) or every id in ids {
      if has_left(mail, id) { gone.has(id) }
    })
}

// ## Named messages (rule 5)

// Whether the cabin lacks this part of the full version, and it fits.
spec fn is_due(mail: Mail, ask: Ask, capacity: Int, index: Int) -> Bool {
  item = Item { id: mail.0, version: :full }
  0 <= index < part_count(mail, :full)
    and ask.lacks(item, index)
    and ask.part_price(item, mail.1.text_of(:full).size, index) <= capacity
}

// No version has more parts than this, so an `end` of `all_parts` leaves none out.
const all_parts = 32

// Whether the burst has each part of this message that's due, below the index `end`.
spec fn has_due_parts(
  mail: [Mail],
  ask: Ask,
  capacity: Int,
  burst: [Content],
  id: MessageId,
  end: Int,
) -> Bool {
  if mail.first_where(one => one.0 == id) is some(named) {
    every index in 0..end {
      if is_due(named, ask, capacity, index) { has_part(burst, Item { id, version: :full }, index) }
    }
  }
}

// Whether an empty burst would pass over a part that's due.
spec fn any_is_due(mail: [Mail], ask: Ask, ids: [MessageId], capacity: Int) -> Bool {
  any id in ids { not has_due_parts(mail, ask, capacity, [], id, all_parts) }
}

// Whether this is a missing part of the message that's named at `turn`, and the burst has all
// that's due before it.
spec fn is_in_turn(
  mail: [Mail],
  ask: Ask,
  ids: [MessageId],
  capacity: Int,
  burst: [Content],
  content: Content,
  turn: Int,
) -> Bool {
  0 <= turn < ids.size
    and content is :part(part)
    and mail.first_where(one => one.0 == ids[turn]) is some(named)
    and is_missing(named, :full, ask, content)
    and has_due_parts(mail, ask, capacity, burst, ids[turn], part.index)
    and every i in 0..turn { has_due_parts(mail, ask, capacity, burst, ids[i], all_parts) }
}

spec fn are_in_turn(
  mail: [Mail],
  ask: Ask,
  ids: [MessageId],
  capacity: Int,
  burst: [Content],
) -> Bool {
  every content in burst {
    any turn in 0..ids.size { is_in_turn(mail, ask, ids, capacity, burst, content, turn) }
  }
}

// ## Lists

spec fn precedes(importance: Int, id: Int, other_importance: Int, other_id: Int) -> Bool {
  if importance == other_importance { id < other_id } else { importance > other_importance }
}

// Whether a list that ends at this minimum has the message after `last`.
spec fn is_after(mail: Mail, last: Rank, minimum: Int) -> Bool {
  precedes(last.importance, last.id, mail.1.importance, mail.0) and mail.1.importance >= minimum
}

spec fn describes(entry: Entry, mail: Mail, ask: Ask) -> Bool {
  entry.id == mail.0
    and entry.importance == mail.1.importance
    and entry.needs == price(mail, :full, ask) + ask.done_price()
    and entry.expires == mail.1.expires.seconds()
    and entry.heading == mail.1.names()
}

// The entries are the ones that follow the cabin's last, in order and without a gap. They stop only
// at the end of the list, at the number that's wanted, or where another wouldn't fit.
spec fn is_page(mail: [Mail], ask: Ask, page: Page, capacity: Int, entries: [Entry]) -> Bool {
  minimum = ask.min_importance
  left = ask.space(capacity) - entries.sum(entry => 20 + entry.heading.size)
  entries.size <= page.count
    and (every entry in entries {
      any one in mail {
        is_after(one, page.after, minimum) and describes(entry, one, ask)
      }
    })
    and (every j in 0..entries.size {
      every i in 0..j {
        not precedes(entries[j].importance, entries[j].id, entries[i].importance, entries[i].id)
      }
    })
    and every one in mail {
      if is_after(one, page.after, minimum) and every entry in entries { entry.id != one.0 } {
        (every entry in entries {
          not precedes(one.1.importance, one.0, entry.importance, entry.id)
        })
          and (entries.size == page.count or any next in mail {
            not precedes(one.1.importance, one.0, next.1.importance, next.0)
              and is_after(next, page.after, minimum)
              and 20 + next.1.names().size > left
          })
      }
    }
}

spec fn lists(mail: [Mail], ask: Ask, page: Page, capacity: Int, burst: [Content]) -> Bool {
  opaque

  if burst.is_empty() { return is_page(mail, ask, page, capacity, []) }
  burst.size == 1
    and burst[0] is :entries(entries)
    and not entries.is_empty()
    and is_page(mail, ask, page, capacity, entries)
}

// ## Ending a call

spec fn sums_up(waiting: Waiting, mail: [Mail]) -> Bool {
  waiting.count == mail.size and match waiting.highest {
    none => mail.is_empty()
    some(highest) => (any one in mail { one.1.importance == highest })
      and every one in mail { one.1.importance <= highest }
  }
}

// The cabin is told of the messages that have left, if it holds parts of any and that fits.
// Otherwise it's told that the call is done.
spec fn closes(mail: [Mail], ask: Ask, capacity: Int, content: Content) -> Bool {
  held = ask.partial.map(partial => partial.item.id)
  if can_tell(mail, ask, held, capacity) {
    tells(mail, ask, held, capacity, content)
  } else {
    content is :done(waiting) and sums_up(waiting, mail)
  }
}

// ## The best use of the budget (rule 4)

// The picks fit, and no others that fit are worth more.
spec fn is_best(mail: [Mail], ask: Ask, picks: [Pick], capacity: Int) -> Bool {
  opaque

  picks.size == mail.size
    and total_price(mail, ask, picks) <= capacity
    and every other: List<Pick> {
      if other.size == mail.size and total_price(mail, ask, other) <= capacity {
        total_worth(mail, other) <= total_worth(mail, picks)
      }
    }
}

// Whether the burst finishes every pick that's worth more than `worth`.
spec fn covers_better(mail: [Mail], ask: Ask, picks: [Pick], burst: [Content], worth: Int) -> Bool {
  every at in 0..mail.size {
    if picks[at] is not :skip and pick_worth(mail[at].1, picks[at]) > worth {
      covers(burst, mail[at], version_of(picks[at]), ask)
    }
  }
}

// A burst is empty only if the picks leave nothing to send. Otherwise it has only missing parts of
// picked versions, and has one of a version only if it finishes those that are worth more.
spec fn follows(mail: [Mail], ask: Ask, picks: [Pick], burst: [Content]) -> Bool {
  opaque

  if burst.is_empty() { return total_price(mail, ask, picks) == 0 }

  burst.size <= 8 and every content in burst {
    any at in 0..mail.size {
      picks[at] is not :skip
        and is_missing(mail[at], version_of(picks[at]), ask, content)
        and covers_better(mail, ask, picks, burst, pick_worth(mail[at].1, picks[at]))
    }
  }
}

spec fn starts_best(mail: [Mail], ask: Ask, capacity: Int, burst: [Content]) -> Bool {
  opaque

  any picks: List<Pick> {
    is_best(mail, ask, picks, capacity) and follows(mail, ask, picks, burst)
  }
}

// ## The whole answer

spec fn puts_named_first(
  mail: [Mail],
  ask: Ask,
  ids: [MessageId],
  capacity: Int,
  burst: [Content],
) -> Bool {
  opaque

  if any_is_due(mail, ask, ids, capacity) {
    1 <= burst.size <= 8 and are_in_turn(mail, ask, ids, capacity, burst)
  } else if can_tell(mail, ask, ids, capacity) {
    burst.size == 1 and tells(mail, ask, ids, capacity, burst[0])
  } else {
    starts_best(important(mail, ask), ask, capacity, burst)
  }
}

spec fn meets_request(mail: [Mail], ask: Ask, capacity: Int, burst: [Content]) -> Bool {
  match ask.request {
    :best => starts_best(important(mail, ask), ask, capacity, burst)
    :named(ids) => puts_named_first(mail, ask, ids, capacity, burst)
    :list(page) => lists(mail, ask, page, capacity, burst)
  }
}

// The cabin is answered for as long as `room` can pay for a done. The rest goes to what it asked
// for, and the call closes only once that leaves nothing to send.
pub spec fn is_best_burst(mail: [Mail], ask: Ask, room: Int, burst: [Content]) -> Bool {
  opaque

  capacity = room - ask.done_price()
  if capacity < 0 { return burst.is_empty() }
  (not burst.is_empty() and meets_request(mail, ask, capacity, burst))
    or (meets_request(mail, ask, capacity, [])
      and burst.size == 1
      and closes(mail, ask, capacity, burst[0]))
}
