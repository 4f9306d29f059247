// These tests run the cabin's real main, and play the server themselves.
import server/scenarios { HostProcess, start_command, udp_listen_at, write_bytes }
import /share/calling { Item, Part, Partial }

with scenarios

fn key() -> Key {
  Key.from_text("key-of-the-cabin") else panic("it's long enough")
}

fn with_cabin(scene: fn()) {
  scenarios.run(main, autostart: false, () => {
    udp_listen_at("mailbox", 7400)
    scene()
  })
}

// Starts a call, and returns it with its first poll.
fn start_call() -> (HostProcess, Poll) {
  cabin =
    start_command("CABIN_KEY=key-of-the-cabin --server 127.0.0.1:7400 --inbox inbox --budget 9000")
  (cabin, Poll.open(key(), write_bytes("mailbox", [], 1s).bytes()) else panic("there's no poll"))
}

// Sends one part of a burst of eight, so the cabin goes on waiting for the rest.
fn send_part(poll: Poll, part: Part) {
  reply = Reply { round: poll.round, burst_size: 8, content: :part(part) }
  _ = write_bytes("mailbox", reply.seal(key(), poll.session), 200ms)
}

test "what has arrived isn't paid for again, if the cabin is stopped in the middle of a burst" {
  with_cabin(() => {
    letter = Item { id: 1, version: :full }
    parcel = Item { id: 2, version: :full }
    (cabin, poll) = start_call()
    send_part(poll, Part { item: letter, index: 0, count: 1, bytes: copy "mum\nhello".bytes })
    send_part(poll, Part { item: parcel, index: 1, count: 2, bytes: copy "the end".bytes })
    expect cabin.stdout() == "1-mum.full\n"
    if each(true, false) { cabin.signal(:int) } else { scenarios.power_loss() }
    expect cabin.wait_for_exit(1s) != 0

    (_, next) = start_call()
    expect next.confirmed == [letter]
    expect next.partial == [Partial { item: parcel, parts: 0b10 }]
  })
}
