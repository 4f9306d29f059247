const item = Item { id: 7, version: :full }

fn part(index: PartIndex, text: Str, round: u16 = 0) -> Reply {
  Reply {
    round,
    burst_size: 1,
    content: :part(Part { item, index, count: 2, bytes: copy text.bytes }),
  }
}

fn done(round: u16, waiting: u16) -> Reply {
  Reply { round, burst_size: 1, content: :done(calling.Waiting { count: waiting, highest: none }) }
}

fn after_first_poll() -> Collector {
  var collector = Collector()
  collector.begin_session(Moment.epoch())
  _ = collector.next_poll(1_000)
  collector
}

test "parts are joined in order, and copies are ignored" {
  var collector = after_first_poll()
  for _ in 0..2 { expect collector.receive(part(1, "fall")) is none }
  expect collector.next_poll(1_000).partial == [Partial { item, parts: 0b10 }]
  expect collector.receive(part(0, "snow"))?.bytes == "snowfall".bytes
  collector.confirm(item)
  expect collector.receive(part(1, "fall")) is none
  expect collector.next_poll(1_000).partial.is_empty()
}

test "a stray part in a damaged file doesn't stand in for one that's missing" {
  var collector = after_first_poll()
  parts = Map.of_pairs([(PartIndex(5), copy "stray".bytes)])
  collector.arrivals.push(Arrival { item, count: 2, parts })
  expect collector.receive(part(0, "snow")) is none
  expect collector.receive(part(1, "fall"))?.bytes == "snowfall".bytes
}

test "the parts of a short version aren't mixed with the full one's" {
  var collector = after_first_poll()
  short = Part { item: Item { ..item, version: :short }, index: 1, count: 2, bytes: ['!'] }
  expect collector.receive(part(0, "snow")) is none
  expect collector.receive(Reply { round: 0, burst_size: 1, content: :part(short) }) is none
  expect collector.receive(part(1, "fall"))?.bytes == "snowfall".bytes
}

test "a confirmation is repeated, into the next session, until a poll that had it is answered" {
  var collector = after_first_poll()
  collector.confirm(item)
  expect collector.next_poll(1_000).confirmed == [item]
  _ = collector.receive(done(round: 0, waiting: 1))
  collector.begin_session(Moment.epoch())
  expect collector.next_poll(1_000).confirmed == [item]
  _ = collector.receive(done(round: 0, waiting: 0))
  expect collector.next_poll(1_000).confirmed.is_empty()
}

test "parts are kept through any number of sessions, until their message is gone" {
  var collector = after_first_poll()
  _ = collector.receive(part(0, "snow"))
  for _ in 0..5 {
    _ = collector.receive(Reply { round: 0, burst_size: 1, content: :gone([item.id + 1]) })
    _ = collector.receive(done(round: 0, waiting: 1))
    collector.begin_session(Moment.epoch())
    expect collector.next_poll(1_000).partial == [Partial { item, parts: 0b01 }]
  }

  _ = collector.receive(Reply { round: 0, burst_size: 1, content: :gone([item.id]) })
  expect collector.next_poll(1_000).partial.is_empty()
}

test "a late done from an empty mailbox doesn't drop the parts of a message that was left since" {
  var collector = after_first_poll()
  _ = collector.next_poll(1_000)
  _ = collector.receive(part(0, "snow", round: 1))
  _ = collector.receive(done(round: 0, waiting: 0))
  expect collector.next_poll(1_000).partial == [Partial { item, parts: 0b01 }]
}

test "a record from when each arrival had a session opens with its parts" {
  arrival = `{"item":{"id":7,"version":"full"},"count":2,"parts":[[0,"c25vdw=="]],"session":5}`
  record = `{"session":5,"next_round":1,"owed":[],"finished":[],"arrivals":[` + arrival + "]}"
  var collector = json.decode<Collector>(record)
  expect collector.receive(part(1, "fall"))?.bytes == "snowfall".bytes
}

test "session numbers rise even if the clock is reset" {
  var collector = Collector()
  collector.begin_session(Moment.from_seconds(500))
  collector.begin_session(Moment.epoch())
  expect collector.session == 501
  expect collector.begin_session(Moment.from_seconds(1 << 32)) fails e and "{e}".contains("clock")
}
