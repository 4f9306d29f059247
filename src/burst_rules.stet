// What a burst has to be. The numbers are taken from PROTOCOL.md, and not from the code's
// constants.
part of burst

// ## Parts

// Whether a part has the bytes of the version that it names.
pub spec fn carries(part: Part, message: Message) -> Bool {
  message.offers(part.item.version) and part.is_piece_of(message.text_of(part.item.version))
}

pub spec fn is_from(mail: [Mail], content: Content) -> Bool {
  if content is :part(part) {
    any one in mail { one.0 == part.item.id and carries(part, one.1) }
  }
}

spec fn Cabin.lacks(self, item: Item, index: Int) -> Bool {
  held = @partial.first_where(partial => partial.item == item)?.parts else 0
  0 <= index < 32 and (held & (u32(1) << index)) == 0
}

spec fn part_count(mail: Mail, version: Version) -> Int {
  if mail.1.offers(version) { (mail.1.text_of(version).size + 511) / 512 } else { 0 }
}

// Whether this is a part of that version, which the cabin lacks.
spec fn is_missing(mail: Mail, version: Version, cabin: Cabin, content: Content) -> Bool {
  content is :part(part)
    and part.item == Item { id: mail.0, version }
    and carries(part, mail.1)
    and cabin.lacks(part.item, part.index)
}

spec fn has_part(burst: [Content], item: Item, index: Int) -> Bool {
  any content in burst {
    content is :part(part) and part.item == item and part.index == index
  }
}

// Whether the burst has all that the cabin lacks of this version.
spec fn covers(burst: [Content], mail: Mail, version: Version, cabin: Cabin) -> Bool {
  item = Item { id: mail.0, version }
  every index in 0..part_count(mail, version) {
    if cabin.lacks(item, index) { has_part(burst, item, index) }
  }
}

// ## Prices and worths

spec fn Cabin.done_price(self) -> Int {
  if @network is :ipv4 { 42 } else { 62 }
}

spec fn Cabin.part_price(self, item: Item, document_size: Int, index: Int) -> Int {
  if not @lacks(item, index) { return 0 }
  max(0, min(512, document_size - 512 * index)) + if @network is :ipv4 { 51 } else { 71 }
}

// What it takes from the budget to send each missing part of a version once.
spec fn price(mail: Mail, version: Version, cabin: Cabin) -> Int {
  opaque

  claim result >= 0

  range_list(0, part_count(mail, version))
    .sum(i => cabin.part_price(Item { id: mail.0, version }, mail.1.text_of(version).size, i))
}

spec fn version_of(pick: Pick) -> Version {
  if pick is :short { :short } else { :full }
}

spec fn pick_price(mail: Mail, pick: Pick, cabin: Cabin) -> Int {
  if pick is :skip { 0 } else { price(mail, version_of(pick), cabin) }
}

// A message is two halves, which are each worth its importance. Its short version is one of them.
spec fn pick_worth(message: Message, pick: Pick) -> Int {
  match (pick, message.short) {
    (:full, :absent | :waiting(_)) => 2 * message.importance
    (:full, :confirmed) | (:short, :waiting(_)) => message.importance
    (:short, :absent | :confirmed) | (:skip, _) => 0
  }
}

spec fn total_price(mail: [Mail], cabin: Cabin, picks: [Pick]) -> Int {
  range_list(0, mail.size).sum(i => pick_price(mail[i], picks[i], cabin))
}

spec fn total_worth(mail: [Mail], picks: [Pick]) -> Int {
  range_list(0, mail.size).sum(i => pick_worth(mail[i].1, picks[i]))
}

// Whether the cabin lacks some of each version of this message, and could pay for one of them.
spec fn is_within_reach(mail: Mail, cabin: Cabin, capacity: Int) -> Bool {
  full = price(mail, :full, cabin)
  cheapest = if mail.1.offers(:short) { min(full, price(mail, :short, cabin)) } else { full }
  0 < cheapest <= capacity
}

// ## Ending a call

spec fn sums_up(waiting: Waiting, mail: [Mail]) -> Bool {
  waiting.count == mail.size and match waiting.highest {
    none => mail.is_empty()
    some(highest) => (any one in mail { one.1.importance == highest })
      and every one in mail { one.1.importance <= highest }
  }
}

// ## Rule 5

// The picks fit, and no others that fit are worth more.
spec fn is_best(mail: [Mail], cabin: Cabin, picks: [Pick], capacity: Int) -> Bool {
  opaque

  picks.size == mail.size
    and total_price(mail, cabin, picks) <= capacity
    and every other: List<Pick> {
      if other.size == mail.size and total_price(mail, cabin, other) <= capacity {
        total_worth(mail, other) <= total_worth(mail, picks)
      }
    }
}

// Whether the burst finishes every pick that's worth more than `worth`.
spec fn covers_better(
  mail: [Mail],
  cabin: Cabin,
  picks: [Pick],
  burst: [Content],
  worth: Int,
) -> Bool {
  every at in 0..mail.size {
    if picks[at] is not :skip and pick_worth(mail[at].1, picks[at]) > worth {
      covers(burst, mail[at], version_of(picks[at]), cabin)
    }
  }
}

// A burst is a done only if the picks leave nothing to send. Otherwise it has only missing parts of
// picked versions, and has one of a version only if it finishes those that are worth more.
spec fn follows(mail: [Mail], cabin: Cabin, picks: [Pick], burst: [Content]) -> Bool {
  opaque

  if burst.size == 1 and burst[0] is :done(waiting) {
    return sums_up(waiting, mail) and total_price(mail, cabin, picks) == 0
  }

  1 <= burst.size <= 8 and every content in burst {
    any at in 0..mail.size {
      picks[at] is not :skip
        and is_missing(mail[at], version_of(picks[at]), cabin, content)
        and covers_better(mail, cabin, picks, burst, pick_worth(mail[at].1, picks[at]))
    }
  }
}

// The cabin is answered for as long as `room` can pay for a done, and the answer follows a best use
// of the rest.
pub spec fn is_best_burst(mail: [Mail], cabin: Cabin, room: Int, burst: [Content]) -> Bool {
  opaque

  capacity = room - cabin.done_price()
  if capacity < 0 { return burst.is_empty() }
  any picks: List<Pick> {
    is_best(mail, cabin, picks, capacity) and follows(mail, cabin, picks, burst)
  }
}
