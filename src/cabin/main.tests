// These tests run the cabin's real main, and play the server themselves.
import server/scenarios { HostProcess, start_command, udp_listen_at, write_bytes }
import /share/calling { Item, Part, Partial }

with scenarios

fn key() -> Key {
  Key.from_text("key-of-the-cabin") else panic("it's long enough")
}

fn with_cabin(scene: fn()) {
  scenarios.run(main, autostart: false, () => {
    udp_listen_at("mailbox", 7400)
    scene()
  })
}

fn next_poll() -> Poll {
  Poll.open(key(), write_bytes("mailbox", [], 10s).bytes()) else panic("there's no poll")
}

const command = "CABIN_KEY=key-of-the-cabin --server 127.0.0.1:7400 --inbox inbox --budget 9000"

// Starts a call, and returns it with its first poll.
fn start_call(options: Str = "") -> (HostProcess, Poll) {
  cabin = start_command("{command} {options}")
  (cabin, next_poll())
}

// Sends one part of a burst of eight, so the cabin goes on waiting for the rest.
fn send_part(poll: Poll, part: Part) {
  reply = Reply { round: poll.round, burst_size: 8, content: :part(part) }
  _ = write_bytes("mailbox", reply.seal(key(), poll.session), 200ms)
}

test "what has arrived isn't paid for again, if the cabin is stopped in the middle of a burst" {
  with_cabin(() => {
    letter = Item { id: 1, version: :full }
    parcel = Item { id: 2, version: :full }
    (cabin, poll) = start_call()
    send_part(poll, Part { item: letter, index: 0, count: 1, bytes: copy "mum\nhello".bytes })
    send_part(poll, Part { item: parcel, index: 1, count: 2, bytes: copy "the end".bytes })
    expect cabin.stdout() == "1-mum.full\n"
    if each(true, false) { cabin.signal(:int) } else { scenarios.power_loss() }
    expect cabin.wait_for_exit(1s) != 0

    (_, next) = start_call()
    expect next.confirmed == [letter]
    expect next.partial == [Partial { item: parcel, parts: 0b10 }]
  })
}

// Makes a call that brings a letter of one part, and returns the name of its file.
fn collect(id: u32, text: Str) -> Text {
  (cabin, poll) = start_call()
  item = Item { id, version: :full }
  send_part(poll, Part { item, index: 0, count: 1, bytes: copy "mum\n{text}".bytes })
  next = next_poll()
  expect next.confirmed == [item]
  done = Reply {
    round: next.round,
    burst_size: 1,
    content: :done(Waiting { count: 0, highest: none }),
  }

  _ = write_bytes("mailbox", done.seal(key(), poll.session), 200ms)
  expect cabin.wait_for_exit(1s) == 0
  cabin.stdout().lines()[0]
}

test "a letter in the inbox isn't replaced by another that a restored mailbox gave the same id" {
  with_cabin(() => {
    texts = ["first", "second", "third", "second"]
    names = texts.map(text => collect(7, text))
    for i, name in names { expect scenarios.read_file("inbox/{name}") == texts[i] }
    expect names == ["7-mum.full", "7-mum.2.full", "7-mum.3.full", "7-mum.2.full"]
  })
}

test "a session number that's out of range is a bad option, and nothing is sent or saved" {
  with_cabin(() => {
    number = each("0", "4200000001", "4294967296", "-1", "1.5", "soon")
    call = scenarios.run_command("{command} --session {number}")
    expect call.exit_code == 2 and call.stderr.contains("--session")
    expect Udp.write never called
    expect scenarios.main_host().edit_disk(disk => not disk.is_folder("inbox"))
  })
}

test "ids that can't be read, or too many of them, are a bad option, and nothing is sent" {
  with_cabin(() => {
    ids = each(
      "x",
      "''",
      "1,",
      "1,,2",
      "1,x",
      "-1",
      "1.5",
      "18446744073709551616",
      "1,2,3,4,5,6,7,8,9,10,11",
    )
    call = scenarios.run_command("{command} --get {ids}")
    expect call.exit_code == 2 and call.stderr.contains("--get")
    expect Udp.write never called
  })
}

test "a list that's out of range, or goes with --get, is a bad option, and nothing is sent" {
  with_cabin(() => {
    call =
      scenarios.run_command("{command} --list {each("0", "1001", "65536", "all", "5 --get 1")}")
    expect call.exit_code == 2 and call.stderr.contains("--list")
    expect Udp.write never called
  })
}

test "a minimum that isn't a whole number from 1 to 100 is a bad option, and nothing is sent" {
  with_cabin(() => {
    minimum = each("0", "101", "2.5", "x", "-1", "257", "''")
    call = scenarios.run_command("{command} --min-importance {minimum}")
    expect call.exit_code == 2 and call.stderr.contains("--min-importance")
    expect Udp.write never called
  })
}

test "the minimum is in every poll of its call, and isn't kept for the next" {
  with_cabin(() => {
    (cabin, poll) = start_call("--min-importance 100 {each("", "--get 1", "--list 9")}")
    expect poll.min_importance == 100
    for _ in 1..5 { expect next_poll().min_importance == 100 }
    expect cabin.wait_for_exit(1m) == 1
    expect start_call().1.min_importance == 1
  })
}

test "a repeated id counts once, where it's first given" {
  with_cabin(() => {
    (_, poll) = start_call("--get 3,2,03,1,4,5,6,7,8,9,2,18446744073709551615")
    expect poll.request.named_ids() == [3, 2, 1, 4, 5, 6, 7, 8, 9, 18_446_744_073_709_551_615]
  })
}

fn send_alone(poll: Poll, content: Content) {
  reply = Reply { round: poll.round, burst_size: 1, content }
  _ = write_bytes("mailbox", reply.seal(key(), poll.session), 200ms)
}

test "a call that fails has said once what's gone, and says what's partly held" {
  with_cabin(() => {
    (cabin, poll) = start_call("--get 4,3,2,1")
    for _ in 0..2 { send_alone(poll, :gone([2, 9])) }
    for item in [Item { id: 1, version: :full }, Item { id: 3, version: :short }] {
      send_part(poll, Part { item, index: 1, count: 3, bytes: copy "middle".bytes })
    }

    expect next_poll().request.named_ids() == [4, 3, 1]
    expect cabin.wait_for_exit(1m) == 1
    expect cabin.stdout() == "2: gone\n1: 1 of 3 parts\n"
  })
}

test "a part that couldn't be saved isn't counted as held" {
  with_cabin(() => {
    (cabin, poll) = start_call("--get 1")
    part = Part { item: Item { id: 1, version: :full }, index: 0, count: 3, bytes: ['!'] }
    send_part(poll, part)
    scenarios.set_disk_fault(:full)
    send_part(poll, Part { ..part, index: 1 })
    expect cabin.wait_for_exit(1s) == 1
    expect cabin.stdout() == "1: 1 of 3 parts\n"
  })
}

test "a call that has had a reply doesn't blame its session's number" {
  with_cabin(() => {
    (cabin, poll) = start_call()
    item = Item { id: 1, version: :full }
    send_part(poll, Part { item, index: 1, count: 2, bytes: copy "the end".bytes })
    expect cabin.wait_for_exit(1m) == 1
    expect cabin.stderr()
      == "error: no answer: the link is down, the budget is spent or the key is wrong\n"
  })
}

type Number = Int where 1 <= it <= 4_200_000_000
type Numbers = List<Number?> where it.size <= 3

test "a call takes the number that it's given or its own, whichever is higher" (given: Numbers) {
  with_cabin(() => {
    var last = 0
    for number in given {
      own = max(last + 1, scenarios.checkpoint().at / 1_000)
      last = max(number else own, own)
      (cabin, poll) = start_call(if number is some(n) { "--session {n}" } else { "" })
      expect poll.session == last
      for _ in 1..5 { expect next_poll().session == last }
      expect cabin.wait_for_exit(1m) == 1
      expect cabin.stderr().contains("session {last}") and cabin.stderr().contains("--session")
    }
  })
}
