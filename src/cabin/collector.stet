// The cabin's side of a session. It puts parts together, and works out what each poll should say.
import error
import json { Json }
import /share/calling { Item, Part, PartCount, PartIndex, Partial, Poll, Reply, part_bit }

// An item that has begun to arrive, and the session in which it last grew.
data Arrival { item: Item, count: PartCount, parts: Map<PartIndex, List<u8>>, session: u32 }

// A confirmation that the server may not have had yet. Polls carry it from this round on.
data Owed { item: Item, round: Int }

// This is kept between sessions, so that nothing that has arrived is paid for again.
pub type Collector {
  pub readonly session: u32 = 0,
  next_round: Int = 0,
  arrivals: List<Arrival> = [],
  owed: List<Owed> = [],
  finished: List<Item> = [],  // in this session, so that late copies of their parts are ignored
}

pub Collector is Json { is_saved = true }

pub fn Collector.new() -> Collector { Collector {} }

// The count keeps the numbers rising if the cabin's clock is reset, and the clock does if the
// count is lost.
pub fn Collector.begin_session(edit self, now: Moment) {
  @session = u32.of(max(Int(@session) + 1, now.seconds()))
    else fail error.other("the session numbers have run out. Is the clock right?")
  @next_round = 0
  @finished = @owed.map(owed => owed.item)
  for edit owed in @owed { owed.round = 0 }
}

pub fn Collector.next_poll(edit self, budget: u32) -> Poll {
  round = u16.of(@next_round) else fail error.other("the session has no rounds left")
  @next_round += 1
  Poll {
    session: @session,
    round,
    budget,
    confirmed: @owed.map(owed => owed.item),
    partial: @arrivals.map(arrival => arrival.summary()),
  }
}

fn Arrival.summary(self) -> Partial {
  var parts = u32(0)
  for index, _ in @parts { parts |= part_bit(index) }

  Partial { item: @item, parts }
}

pub data Document { item: Item, bytes: List<u8> }

// Returns the document that this reply completes, if there is one. Save it, and then `confirm` it.
pub fn Collector.receive(edit self, reply: Reply) -> Document? {
  @owed.retain(owed => owed.round > reply.round)
  match reply.content {
    :part(part) => @add_part(part)
    :done(waiting) => {
      // The cabin isn't told when a message expires, and each poll pays for listing an arrival. So
      // one is dropped after a whole session in which it didn't grow.
      @arrivals.retain(arrival => waiting > 0 and arrival.session == @session)
      none
    }
  }
}

fn Collector.add_part(edit self, part: Part) -> Document? {
  if @finished.has(part.item) { return none }
  var arrival = Arrival { item: part.item, count: part.count, parts: Map(), session: @session }
  if @arrivals.find_where(it => it.item == part.item) is some(at) {
    earlier = @arrivals.remove(at)
    if earlier.count == part.count { arrival.parts = earlier.parts }
  }

  arrival.parts[part.index] = part.bytes
  if arrival.parts.size < arrival.count {
    @arrivals.push(arrival)
    return none
  }

  pieces = arrival.parts.entry_list().sorted_by(entry => entry.key)
  Document { item: part.item, bytes: pieces.flat_map(entry => entry.value) }
}

pub fn Collector.confirm(edit self, item: Item) {
  @finished.push(item)
  @owed.push(Owed { item, round: @next_round })
}
