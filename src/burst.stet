// Decides what to send next. Each burst is the start of a fresh plan for the bytes that are left,
// so a loss needs no handling of its own: a lost part is simply one that the cabin still lacks.
import /share/calling { Content, Item, Network, Part, Partial, part_bit, part_size }
import /share/posting { MessageId, Version }
import ./knapsack { Candidate, Cost, Offer }
import ./message { Message }

const max_burst_size = 8  // A slow link's modem has to queue all of these.

pub type Mail = (MessageId, Message)

// What the cabin has said that it holds, and how it's connected.
pub data Cabin { partial: List<Partial>, network: Network }

// A version that the plan includes. `at` is its message's position in the mail.
data Planned { at: Size, version: Version, offer: Offer }

// Whether a part has the bytes of the version that it names.
pub spec fn carries(part: Part, message: Message) -> Bool {
  message.offers(part.item.version) and part.is_piece_of(message.text_of(part.item.version))
}

pub spec fn is_from(mail: [Mail], content: Content) -> Bool {
  if content is :part(part) {
    any one in mail { one.0 == part.item.id and carries(part, one.1) }
  }
}

// Returns the datagrams to send now, when `room` bytes of the budget are left.
pub fn next_burst(mail: [Mail], cabin: Cabin, room: u32) -> List<Content> {
  claim result.sum(content => content.cost(cabin.network)) <= room
  claim every content in result { is_from(mail, content) }

  // The cabin is answered for as long as the budget can pay for a done.
  claim result.is_empty() == (room < Content.done(0).cost(cabin.network))

  // Parts always leave room for this, so that the cabin hears that its last ones are confirmed.
  done = Content.done(u16.of(mail.size) else panic("a mailbox has far fewer messages"))
  capacity = Cost.of(room - done.cost(cabin.network)) else return []
  parts = first_parts(mail, cabin, capacity)
  if parts.is_empty() { [done] } else { parts }
}

fn first_parts(mail: [Mail], cabin: Cabin, capacity: Cost) -> List<Content> {
  claim result.sum(content => content.cost(cabin.network)) <= capacity
  claim every content in result { is_from(mail, content) }

  var burst = List<Content>(), cost = 0
  for planned in plan(mail, cabin, capacity) {
    for part in missing_parts(mail[planned.at], planned.version, cabin) {
      cost += part.cost(cabin.network)

      // Keeping half back leaves the means to repeat a valuable part, in place of a lesser one.
      limit = if burst.is_empty() { capacity } else { capacity / 2 }
      if cost > limit or burst.size == max_burst_size { return burst }
      burst.push(part)
    }
  }

  burst
}

// Returns the best versions that fit. The most valuable is first, as the link may drop at any time.
fn plan(mail: [Mail], cabin: Cabin, capacity: Cost) -> List<Planned> {
  candidates = mail.map(one => Candidate {
    full: offer(one, :full, cabin),
    short: if one.1.short is :waiting(_) { offer(one, :short, cabin) } else { none },
  })

  var chosen = List<Planned>()
  for at, pick in knapsack.choose(candidates, capacity) {
    version: Version = match pick {
      :skip => continue
      :short => :short
      :full => :full
    }

    chosen.push(Planned { at, version, offer: candidates[at].offer(pick) })
  }

  chosen.sorted_by(planned => (-planned.offer.points, planned.offer.cost))
}

// Parts that have arrived are already paid for, so only the others count.
fn offer(mail: Mail, version: Version, cabin: Cabin) -> Offer {
  cost = missing_parts(mail, version, cabin).sum(part => part.cost(cabin.network))
  Offer { cost, points: mail.1.points(version) }
}

fn missing_parts(mail: Mail, version: Version, cabin: Cabin) -> List<Content> {
  claim every content in result {
    content is :part(part) and part.item == Item { id: mail.0, version } and carries(part, mail.1)
  }

  (id, message) = mail
  item = Item { id, version }
  held = cabin.partial.first_where(partial => partial.item == item)?.parts else 0
  document = message.document(version) else return []
  count = document.size.ceil_div(part_size)

  var parts = List<Content>()
  for index in 0..count {
    if (held & part_bit(index)) != 0 { continue }
    bytes = copy document[index * part_size..].first_items(part_size)
    parts.push(:part(Part { item, index, count, bytes }))
  }

  parts
}
