// These tests run the real main on a simulated network, disk and clock.
import server/scenarios {
  checkpoint, power_loss, send_sigterm, start, stored_rows, udp_connect_to, write_bytes,
}
import /share/calling { Item, Page, Poll, Reply, Request }
import /share/posting { Name, Outcome, Post }
import /share/seal { Key }

with scenarios

const server_port: net.Port = 8090

fn key_of(name: Str) -> Key {
  Key.from_text("the secret key of {name}") else panic("it's long enough")
}

fn with_server(scene: fn()) {
  scenarios.run(
    main,
    settings: [
      "--listen",
      "127.0.0.1:8090",
      "--data",
      "data",
      "CABIN_KEY=the secret key of cabin",
      "SENDER_KEYS=mum:the secret key of mum,met:the secret key of met",
    ],
    scene,
  )
}

fn now() -> Moment { Moment.from_ms(checkpoint().at) }

// Sends a datagram, unless it's empty, and returns the next one that arrives within a second.
fn send(client: Str, bytes: [u8]) -> List<u8> {
  udp_connect_to(client, server_port)
  write_bytes(client, bytes, 1s).bytes()
}

fn letter(text: Str) -> Post {
  Post { sender: "mum", issued: now(), expires: now() + 24h, importance: 10, full: copy text.bytes }
}

fn leave_bytes(client: Str, sender: Str, body: [u8]) -> Outcome? {
  reply = send(client, key_of(sender).seal(body))
  Outcome.decode(try key_of(sender).open(reply, posting.outcome_context(body)))
}

fn leave(post: Post, client: Str = "sender") -> Outcome? {
  leave_bytes(client, post.sender, post.encode())
}

fn store(post: Post) -> posting.MessageId {
  some(:stored(id)) = leave(post) else panic("the post wasn't stored")
  id
}

fn forecast(text: Str) -> Post { Post { ..letter(text), sender: "met", topic: "wind" } }

// Returns every datagram that answers the poll.
fn send_poll(poll: Poll, client: Str = "cabin") -> List<List<u8>> {
  var datagrams = List<List<u8>>(), next = send(client, poll.seal(key_of("cabin")))
  while not next.is_empty() {
    datagrams.push(next)
    next = send(client, [])
  }

  datagrams
}

fn describe(session: u32, datagram: [u8]) -> Text {
  match (Reply.open(key_of("cabin"), session, datagram) else panic("a bad reply")).content {
    :part(part) => part.bytes.utf8_lossy()
    :entries(entries) => entries.map(entry => entry.heading.utf8_lossy()).join(" ")
    :gone(ids) => "gone {ids}"
    :done(waiting) => "done {waiting.count}"
  }
}

fn ask(session: u32, round: u16, budget: u32 = 5_000, confirmed: List<Item> = []) -> List<Text> {
  send_poll(Poll { session, round, budget, confirmed }).map(it => describe(session, it))
}

fn billed(datagrams: [List<u8>]) -> Int { datagrams.sum(datagram => 20 + 8 + datagram.size) }

// ## Starting and stopping

test "SIGTERM stops the server cleanly" {
  with_server(() => {
    since = checkpoint()
    send_sigterm()
    expect since.exit_codes() == [0]
  })
}

test "a key that's missing or too short is named, and no data folder is made" {
  scenarios.run(main, autostart: false, () => {
    cabin = "CABIN_KEY=0123456789abcdef"
    senders = "SENDER_KEYS=mum:0123456789abcdef"
    (keys, named) = each(
      ("CABIN_KEY=0123456789abcde {senders}", "CABIN_KEY"),
      (senders, "CABIN_KEY"),
      (cabin, "SENDER_KEYS"),
    )

    // A scene's disk already has a folder called data.
    run = scenarios.run_command("{keys} --listen 127.0.0.1:8090 --data mail")
    expect run.exit_code == 2 and run.stderr.contains(named)
    expect scenarios.main_host().edit_disk(disk => not disk.is_folder("mail"))
  })
}

// ## Leaving mail

test "a message that was accepted outlasts a power cut" {
  with_server(() => {
    expect leave(letter("hello")) is some(:stored(_))
    power_loss()
    start([])
    expect stored_rows("messages").size == 1
  })
}

test "copies of a post that arrive together are stored once" {
  with_server(() => {
    post = letter("hello")
    outcomes = simulate(only: [], () => tasks.map_index(3, i => leave(post, "sender-{i}")))
    expect outcomes[0] is some(:stored(_)) and outcomes.all(outcome => outcome == outcomes[0])
    expect stored_rows("messages").size == 1
  })
}

test "a copy of a post isn't answered while the first is still being saved" {
  with_server(() => {
    post = letter("hello")
    scenarios.set_disk_fault(:slow(5s))
    for _ in 0..3 { expect leave(post) is none }
    expect not write_bytes("sender", [], 10s).bytes().is_empty()
  })
}

test "a sender is told that its post can't be read" {
  with_server(() => {
    expect leave_bytes("sender", "mum", letter("hello").encode()[..10])
      is some(:refused(:malformed))
  })
}

test "whatever fails, a post that's sent until it's answered is delivered once" {
  with_server(() => {
    post = letter("hello")
    first = simulate(() => leave(post))
    id = store(post)
    expect first is none or first == Outcome.stored(id)
    expect ask(1, 0) == ["mum\nhello"]
  })
}

// ## Refused posts

type Minutes = Int where -15 <= it <= 15
data Draft { is_forecast: Bool, lead: Minutes, life: Minutes }
data Turn { draft: Draft, clock_moves: Minutes, loses_power: Bool }
type Turns = List<Turn> where it.size <= 5

test "whatever happens next, a refused post stays refused and changes no mail" (turns: Turns) {
  with_server(() => {
    var posts = List<Post>(), refusals = Map<Int, Outcome>()
    for turn in turns {
      posts.push(Post {
        ..forecast("post {posts.size}"),
        topic: if turn.draft.is_forecast { "wind" } else { none },
        issued: now() + 1m * turn.draft.lead,
        expires: now() + 1m * turn.draft.life,
      })

      // The new post is sent, after a copy of each earlier one.
      for i, post in posts {
        mail = stored_rows("messages")
        outcome = leave(post) else panic("there's no answer")
        if refusals.get(i) is some(first) { expect outcome == first }
        if outcome is :refused(_) {
          expect stored_rows("messages") == mail
          refusals[i] = outcome
        }
      }

      scenarios.move_clock(1m * turn.clock_moves)
      if turn.loses_power {
        power_loss()
        start([])
      }
    }
  })
}

test "a refusal isn't told, even to a copy, until it's on disk" {
  with_server(() => {
    post = Post { ..forecast("calm"), issued: now() + 1h }
    scenarios.set_disk_fault(:slow(5s))
    for _ in 0..3 { expect leave(post) is none }
    expect not write_bytes("sender", [], 10s).bytes().is_empty()
  })
}

test "copies of a post that arrive together, as it comes into time, all get the same answer" {
  with_server(() => {
    post = Post { ..forecast("calm"), issued: now() + 5m + 20ms }
    outcomes = simulate(only: [], () => tasks.map_index(3, i => {
      _ = tasks.sleep(15ms * i)
      leave(post, "sender-{i}")
    }))

    expect outcomes[0] is not none and outcomes.all(outcome => outcome == outcomes[0])
    expect stored_rows("messages").is_empty() == (outcomes[0] is some(:refused(_)))
  })
}

test "whatever fails, a post whose sender was told that it's refused isn't stored" {
  with_server(() => {
    post = Post { ..forecast("calm"), issued: now() + 1h }
    first = simulate(() => leave(post))
    power_loss()
    start([])
    scenarios.move_clock(1h)
    if first is not none {
      expect first == Outcome.refused(:future) and leave(post) == first
      expect ask(1, 0) == ["done 0"]
    }
  })
}

// ## Sessions and their budgets

test "a short version comes first, and the full one in a richer session" {
  with_server(() => {
    text = "It's a girl! ".repeat(20)
    id = store(Post { ..letter(text), short: copy "A girl".bytes })
    expect ask(1, 0, budget: 200) == ["mum\nA girl"]
    expect ask(1, 1, confirmed: [Item { id, version: :short }]) == ["done 1"]
    expect ask(2, 0) == ["mum\n{text}"]
    expect ask(2, 1, confirmed: [Item { id, version: :full }]) == ["done 0"]
  })
}

test "a loss makes the server fall back to the short version" {
  with_server(() => {
    text = "Gale from the north. ".repeat(10)
    _ = store(Post { ..forecast(text), short: copy "N8".bytes })
    expect ask(1, 0, budget: 400) == ["met-wind\n{text}"]
    expect ask(1, 1) == ["met-wind\nN8"]
  })
}

test "a session goes on from another socket" {
  with_server(() => {
    _ = store(letter("hello"))
    expect ask(1, 0) == ["mum\nhello"]
    moved = send_poll(Poll { session: 1, round: 1, budget: 5_000 }, "elsewhere")
    expect moved.map(it => describe(1, it)) == ["mum\nhello"]
  })
}

test "polls that arrive together share one budget, and a copy gets no answer" {
  with_server(() => {
    _ = store(letter("x".repeat(45)))
    answers = simulate(only: [], () => tasks.map_index(6, i => {
      send_poll(Poll { session: 1, round: u16(i / 2), budget: 250 }, "cabin-{i}")
    }))

    expect 100 <= answers.sum(answer => billed(answer)) <= 250
    expect [0, 2, 4].all(i => answers[i].is_empty() or answers[i + 1].is_empty())
  })
}

test "whatever fails, the budget holds and unconfirmed mail is kept" {
  with_server(() => {
    text = "x".repeat(45)
    _ = store(letter(text))
    poll = Poll { session: 1, round: 0, budget: 250 }
    simulate(() => {
      for round in 0..2 { _ = send_poll(Poll { ..poll, round: u16(round) }) }
    })

    power_loss()
    start([])
    for round in 0..6 { _ = send_poll(Poll { ..poll, round: u16(round) }) }

    // The network may repeat a datagram too, so count what left the server after the post's
    // outcome.
    expect 42 <= billed(Udp.reply.calls[1..].map(call => call.args.bytes)) <= 250
    expect ask(2, 0) == ["mum\n{text}"]
  })
}

// ## Forecasts

test "a forecast that's superseded during a session isn't repeated" {
  with_server(() => {
    _ = store(forecast("calm"))
    expect ask(1, 0) == ["met-wind\ncalm"]
    _ = store(forecast("gale"))
    expect ask(1, 1) == ["met-wind\ngale"]
  })
}

test "a newer forecast that's refused leaves the older one to be sent" {
  with_server(() => {
    _ = store(forecast("calm"))
    expect leave(Post { ..forecast("gale"), expires: now() }) is some(:refused(:expired))
    expect leave(Post { ..forecast("gale"), issued: now() + 1h }) is some(:refused(:future))
    expect ask(1, 0) == ["met-wind\ncalm"]
  })
}

test "a forecast that's refused for lack of room doesn't shut out an older one" {
  with_server(() => {
    older = forecast("calm")
    for i in 0..250 {
      _ = store(Post { ..letter("{i}"), sender: "met", expires: now() + 5m })
    }

    expect leave(forecast("gale")) is some(:refused(:full))
    scenarios.move_clock(5m)
    _ = store(older)
    expect ask(1, 0) == ["met-wind\ncalm"]
  })
}

test "a sender isn't told that a forecast is refused, when it has replaced another" {
  with_server(() => {
    _ = store(forecast("gale"))
    post = Post { ..forecast("calm"), expires: now() + 1s }
    id = store(post)
    scenarios.wait(2s)  // The reply was lost, so the post is sent again.
    expect leave(post) == Outcome.stored(id)
  })
}

// ## Forecasts that lapse while a poll's charge is being saved

const whole_list = Request.list(Page { count: 1_000, after: calling.start_of_list })

// Sends a poll whose charge takes 3 s to sync, and a second later a newer forecast, whose own sync
// takes `sync_time`. Returns what the server sends, in order.
fn race_poll_with(newer: Post, sync_time: Duration, request: Request = :best) -> List<Text> {
  earlier = Udp.reply.calls.size
  for client in ["cabin", "met"] { udp_connect_to(client, server_port) }
  scenarios.set_disk_fault(:slow(3s))
  poll = Poll { session: 1, round: 0, budget: 150, request }
  _ = write_bytes("cabin", poll.seal(key_of("cabin")), 1s)
  scenarios.set_disk_fault(:slow(sync_time))
  _ = write_bytes("met", key_of("met").seal(newer.encode()), 0s)
  scenarios.wait(10s)
  scenarios.set_disk_fault(:ok)
  Udp.reply.calls[earlier..].map(call => {
    outcome = key_of("met").open(call.args.bytes, posting.outcome_context(newer.encode()))
    if outcome is none { describe(1, call.args.bytes) } else { "outcome" }
  })
}

test "a forecast that expires while the disk is slow isn't sent" {
  with_server(() => {
    _ = store(Post { ..forecast("calm"), expires: now() + 2s })
    scenarios.set_disk_fault(:slow(3s))
    expect ask(1, 0).is_empty()
    expect write_bytes("cabin", [], 10s).bytes().is_empty()
    scenarios.set_disk_fault(:ok)
    expect ask(1, 1) == ["done 0"]
  })
}

test "a forecast that's superseded while its charge is being saved isn't sent" {
  with_server(() => {
    _ = store(forecast("calm"))
    expect race_poll_with(forecast("gale"), sync_time: 1s) == ["outcome"]

    // The old one was chosen and charged for, so the new one no longer fits this session.
    expect ask(1, 1) == ["done 1"]
    expect ask(2, 0) == ["met-wind\ngale"]
  })
}

test "a forecast that's superseded while its charge is being saved isn't sent by name, or listed" {
  with_server(() => {
    _ = store(letter("hello, ".repeat(20)))
    id = store(forecast("calm"))
    request = each(Request.named([id]), whole_list)
    expect race_poll_with(forecast("gale"), sync_time: 1s, request: request) == ["outcome"]
  })
}

test "a list leaves out what has expired, even while the disk is slow" {
  with_server(() => {
    _ = store(letter("hello"))
    _ = store(Post { ..forecast("calm"), expires: now() + 2s })
    poll = Poll { session: 1, round: 0, budget: 5_000, request: whole_list }
    scenarios.set_disk_fault(:slow(3s))
    expect send_poll(poll).is_empty()
    expect write_bytes("cabin", [], 10s).bytes().is_empty()
    scenarios.set_disk_fault(:ok)
    expect send_poll(Poll { ..poll, round: 1 }).map(it => describe(1, it)) == ["mum"]
  })
}

test "a forecast may still be sent until the one that supersedes it is on disk" {
  with_server(() => {
    _ = store(forecast("calm"))
    expect race_poll_with(forecast("gale"), sync_time: 3s) == ["met-wind\ncalm", "outcome"]
  })
}

// ## Keys

test "a post without its sender's key gets no answer" {
  with_server(() => {
    expect send("thief", key_of("met").seal(letter("hello").encode())).is_empty()
    expect send("thief", key_of("eve").seal(Post { ..letter("hi"), sender: "eve" }.encode()))
      .is_empty()
    expect send("thief", letter("hello").encode()).is_empty()
    expect send("thief", [posting.post_kind]).is_empty()
    expect stored_rows("messages").is_empty()
  })
}

test "only the cabin's key opens a session or confirms a message" {
  with_server(() => {
    item = Item { id: store(letter("hello")), version: :full }
    poll = Poll { session: 9, round: 0, budget: 5_000, confirmed: [item] }
    expect send("thief", poll.seal(key_of("mum"))).is_empty()
    expect ask(1, 0) == ["mum\nhello"]
  })
}

test "the cabin's key doesn't leave mail" {
  with_server(() => {
    for sender in [Name("mum"), Name("cabin")] {
      expect send("thief", key_of("cabin").seal(Post { ..letter("hi"), sender }.encode()))
        .is_empty()
    }

    expect stored_rows("messages").is_empty()
  })
}

// With its context spelled out, a reply has a request's tag. Only its first byte gives it away.
test "the server's own replies can't be sent back to it as requests" {
  with_server(() => {
    body = letter("hello").encode()
    outcome = send("sender", key_of("mum").seal(body))
    part = send_poll(Poll { session: 1, round: 0, budget: 5_000 })[0]
    for (name, reply, context) in [
      ("mum", outcome, copy posting.outcome_context(body)[..]),
      ("cabin", part, copy u32(1).be_bytes()[..]),
    ] {
      forged = concat([reply[..reply.size - 8], context, reply.last_items(8)])
      expect key_of(name).open(forged) is not none
      expect send("thief", forged).is_empty()
    }
  })
}
