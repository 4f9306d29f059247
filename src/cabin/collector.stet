// The cabin's side of a session. It puts parts together, and works out what each poll should say.
import error
import json { Json }
import /share/calling { Item, Part, PartCount, PartIndex, Partial, Poll, Reply, Request, part_bit }
import /share/posting { Importance }

// An item that has begun to arrive. It's kept until it's whole, or its message has left.
data Arrival { item: Item, count: PartCount, parts: Map<PartIndex, List<u8>> }

// A confirmation that the server may not have had yet. Polls carry it from this round on.
data Owed { item: Item, round: Int }

// This is kept between sessions, so that nothing that has arrived is paid for again.
pub type Collector {
  pub readonly session: u32 = 0,
  next_round: Int = 0,
  arrivals: List<Arrival> = [],
  owed: List<Owed> = [],
  finished: List<Item> = [],  // in this session, so that late copies of their parts are ignored
}
  // Only `confirm` adds to what the polls confirm, and only a reply changes the parts that are
  // held.
  claim every method except [confirm] {
    every item: Item {
      if @owes(item) { (old self).owes(item) }
    }
  }

  claim every method except [receive, add_part] { identical(@arrivals, old @arrivals) }

pub Collector is Json { is_saved = true }

// An arrival once noted the session in which it last grew, so that it could be dropped when it had
// stopped growing. Records from that time still have the field, and it's skipped when they're read.
Arrival is Json { removed = ["session"] }

pub spec fn Collector.owes(self, item: Item) -> Bool {
  any owed in @owed { owed.item == item }
}

spec fn Collector.holds(self, item: Item, index: PartIndex) -> Bool {
  any arrival in @arrivals { arrival.item == item and arrival.parts.has(index) }
}

// Whether every part that's held of this item is a piece of `document`.
pub spec fn Collector.agrees_with(self, item: Item, document: [u8]) -> Bool {
  every arrival in @arrivals {
    if arrival.item == item { arrival.agrees_with(document) }
  }
}

spec fn Arrival.agrees_with(self, document: [u8]) -> Bool {
  every index: PartIndex {
    if @parts.get(index) is some(bytes) { calling.is_piece(document, index, @count, bytes) }
  }
}

pub fn Collector.new() -> Collector {
  claim result.arrivals.is_empty() and result.owed.is_empty()

  Collector {}
}

// The count keeps the numbers rising if the cabin's clock is reset, and the clock does if the
// count is lost. If both fall short of the server's last session, the owner gives `at_least`.
pub fn Collector.begin_session(edit self, now: Moment, at_least: u32 = 0) {
  @session = u32.of(max(max(Int(@session) + 1, now.seconds()), at_least))
    else fail error.other("the session numbers have run out. Is the clock right?")
  @next_round = 0
  @finished = @owed.map(owed => owed.item)
  for edit owed in @owed { owed.round = 0 }
}

pub fn Collector.next_poll(
  edit self,
  budget: u32,
  request: Request = :best,
  min_importance: Importance = 1,
) -> Poll {
  claim if succeeds { result.budget == budget and result.session == @session }
  claim if succeeds {
    result.request == request and result.min_importance == min_importance
  }

  claim if succeeds {
    every item: Item { result.confirmed.has(item) == @owes(item) }
  }

  round = u16.of(@next_round) else fail error.other("the session has no rounds left")
  @next_round += 1
  Poll {
    session: @session,
    round,
    budget,
    request,
    min_importance,
    confirmed: @owed.map(owed => owed.item),
    partial: @arrivals.map(arrival => arrival.summary()),
  }
}

fn Arrival.summary(self) -> Partial {
  var parts = u32(0)
  for index, _ in @parts { parts |= part_bit(index) }

  Partial { item: @item, parts }
}

// Returns how many of an item's parts are held and how many it has, if it has begun to arrive.
pub fn Collector.progress(self, item: Item) -> (Size, PartCount)? {
  arrival = try @arrivals.first_where(it => it.item == item)
  (arrival.parts.size, arrival.count)
}

pub data Document { item: Item, bytes: List<u8> }

// Returns the document that this reply completes, if there is one. Save it, and then `confirm` it.
pub fn Collector.receive(edit self, reply: Reply) -> Document? {
  claim if result is some(whole) { reply.content is :part(part) and part.item == whole.item }

  // While all of an item's parts are pieces of one document, in any order and with any repeats,
  // only the whole of that document is ever returned for it.
  claim every item: Item {
    every document: List<u8> {
      if (old self).agrees_with(item, document)
          and (reply.content is not :part(part)
            or part.item != item
            or part.is_piece_of(document)) {
        @agrees_with(item, document)
          and if result is some(whole) and whole.item == item { whole.bytes == document }
      }
    }
  }

  // Nor is one of those parts dropped, until its item is whole or the server says that it's gone.
  claim every item: Item {
    every index: PartIndex {
      every document: List<u8> {
        if (old self).holds(item, index)
            and (old self).agrees_with(item, document)
            and (reply.content is not :part(part)
              or part.item != item
              or part.is_piece_of(document)) {
          @holds(item, index)
            or result?.item == item
            or (reply.content is :gone(ids) and ids.has(item.id))
        }
      }
    }
  }

  @owed.retain(owed => owed.round > reply.round)
  match reply.content {
    :part(part) => return @add_part(part)
    :gone(ids) => @arrivals.retain(arrival => not ids.has(arrival.item.id))
    :entries(_) | :done(_) => {}
  }

  none
}

fn Collector.add_part(edit self, part: Part) -> Document? {
  claim if result is some(whole) { whole.item == part.item }
  claim every item: Item {
    every document: List<u8> {
      if (old self).agrees_with(item, document)
          and (part.item != item or part.is_piece_of(document)) {
        @agrees_with(item, document)
          and if result is some(whole) and whole.item == item { whole.bytes == document }
      }
    }
  }

  if @finished.has(part.item) { return none }
  var arrival = Arrival { item: part.item, count: part.count, parts: Map() }
  if @arrivals.find_where(it => it.item == part.item) is some(at) {
    earlier = @arrivals.remove(at)
    if earlier.count == part.count { arrival.parts = earlier.parts }
  }

  arrival.parts[part.index] = part.bytes
  if arrival.joined() is some(bytes) { return Document { item: part.item, bytes } }
  @arrivals.push(arrival)
  none
}

// Returns the parts in order, or none if any is missing.
fn Arrival.joined(self) -> List<u8>? {
  claim (result is not none) == every index in 0..@count { @parts.has(index) }
  claim every document: List<u8> {
    if @agrees_with(document) and result is some(whole) { whole == document }
  }

  var bytes = List<u8>()
  for index in 0..@count {
    invariant every earlier in 0..index { @parts.has(earlier) }
    invariant every document: List<u8> {
      if @agrees_with(document) { bytes == document[..min(512 * index, document.size)] }
    }

    bytes.extend(try @parts.get(index))
  }

  prove @parts.get(0) is not none
  bytes
}

pub fn Collector.confirm(edit self, item: Item) {
  claim every other: Item { @owes(other) == (other == item or (old self).owes(other)) }

  @finished.push(item)
  @owed.push(Owed { item, round: @next_round })
}
