// These tests run the real main on a simulated network, disk and clock.
import server/scenarios {
  checkpoint, power_loss, send_sigterm, start, stored_rows, udp_connect_to, write_bytes,
}
import /share/posting { Outcome, Post }
import /share/seal { Key }

with scenarios

const server_port: net.Port = 8090

fn key_of(name: Str) -> Key {
  Key.from_text("the secret key of {name}") else panic("it's long enough")
}

fn with_server(scene: fn()) {
  scenarios.run(
    main,
    settings: [
      "--listen",
      "127.0.0.1:8090",
      "--data",
      "data",
      "SENDER_KEYS=mum:the secret key of mum,met:the secret key of met",
    ],
    scene,
  )
}

fn now() -> Moment { Moment.from_ms(checkpoint().at) }

// Sends a datagram, unless it's empty, and returns the next one that arrives within a second.
fn send(client: Str, bytes: [u8]) -> List<u8> {
  udp_connect_to(client, server_port)
  write_bytes(client, bytes, 1s).bytes()
}

fn letter(text: Str) -> Post {
  Post { sender: "mum", issued: now(), expires: now() + 24h, importance: 10, full: copy text.bytes }
}

fn leave_bytes(client: Str, sender: Str, body: [u8]) -> Outcome? {
  reply = send(client, key_of(sender).seal(body))
  Outcome.decode(try key_of(sender).open(reply, posting.outcome_context(body)))
}

fn leave(post: Post, client: Str = "sender") -> Outcome? {
  leave_bytes(client, post.sender, post.encode())
}

test "a message that was accepted outlasts a power cut" {
  with_server(() => {
    expect leave(letter("hello")) is some(:stored(_))
    power_loss()
    start([])
    expect stored_rows("messages").size == 1
  })
}

test "copies of a post that arrive together are stored once" {
  with_server(() => {
    post = letter("hello")
    outcomes = simulate(only: [], () => tasks.map_index(3, i => leave(post, "sender-{i}")))
    expect outcomes[0] is some(:stored(_)) and outcomes.all(outcome => outcome == outcomes[0])
    expect stored_rows("messages").size == 1
  })
}

test "a post without its sender's key gets no answer" {
  with_server(() => {
    expect send("thief", key_of("met").seal(letter("hello").encode())).is_empty()
    expect send("thief", key_of("eve").seal(Post { ..letter("hi"), sender: "eve" }.encode()))
      .is_empty()
    expect send("thief", letter("hello").encode()).is_empty()
    expect send("thief", [posting.post_kind]).is_empty()
    expect stored_rows("messages").is_empty()
  })
}

test "a sender is told that its post can't be read" {
  with_server(() => {
    expect leave_bytes("sender", "mum", letter("hello").encode()[..10])
      is some(:refused(:malformed))
  })
}

test "SIGTERM stops the server cleanly" {
  with_server(() => {
    since = checkpoint()
    send_sigterm()
    expect since.exit_codes() == [0]
  })
}
