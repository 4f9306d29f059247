// The senders' client.
import cli
import error
import io
import net
import settings
import system
import /share/link
import /share/posting { Body, Importance, Name, Outcome, Post, max_body_size }
import /share/seal { Key }

const max_tries = 5
const reply_timeout = 2s

// Leaves standard input as a message for the cabin. The key is read from SENDER_KEY.
data Options is cli.Cli {
  server: settings.Peer,        // the mailbox
  from: Name,                   // your name, as the mailbox knows it
  importance: Importance = 10,  // how much it matters
  keep: Duration,               // how long until it expires, such as 48h
  short: Text?,                 // a version to send when the full one doesn't fit
  topic: Name?,                 // makes it a forecast, which replaces your last one on this topic
  issued: Moment?,              // when the forecast was made, if that wasn't just now
}

fn body_of(bytes: [u8]) -> Body {
  Body.of(copy bytes) else fail error.other("a message must have 1 to {max_body_size} bytes")
}

fn deliver(socket: net.Socket, key: Key, post: Post) -> Outcome? {
  body = post.encode()
  for _ in 0..max_tries {
    link.send(socket, key.seal(body))
    outcome = link.receive(socket, reply_timeout, reply => {
      Outcome.decode(try key.open(reply, posting.outcome_context(body)))
    })

    if outcome is not none { return outcome }
  }

  none
}

fn main() {
  options = cli.read<Options>("leave", reject_repeats: true)
  key = Key.from_setting("SENDER_KEY", settings.secret("SENDER_KEY"))
  full = body_of(io.read_stdin())
  now = Clock.now()
  post = Post {
    sender: options.from,
    issued: options.issued else now,
    expires: now + options.keep,
    importance: options.importance,
    topic: options.topic,
    short: if options.short is some(text) { body_of(system.raw_name_bytes(text)) } else { none },
    full,
  }

  match deliver(link.connect(options.server), key, post) {
    some(:stored(id)) => Console.print("stored as {id}")
    some(:refused(refusal)) => fail error.other("refused: {refusal.message}")
    none =>
      fail error.other("no answer, so it may or may not be stored. Are the name and key right?")
  }
}
