// Receives datagrams and answers them. One that isn't sealed with a known key gets no answer.
import error
import net
import tasks
import server/rules
import server/saved_state
import /share/calling { Content, Network, Poll, Reply }
import /share/seal { Key }
import /share/posting { Outcome, Post }
import ./keyring { Keyring }
import ./state { State, database }

const max_datagram_size = 40_000  // The largest post is about 32 KB.
const max_datagrams_at_once = 256

data Datagram { sender: net.Peer, bytes: List<u8> }

// Returns once it's canceled, or the socket has failed.
pub fn serve(socket: net.Socket, keys: Keyring) {
  tasks.workers<Datagram>(
    max_tasks: max_datagrams_at_once,
    limits: tasks.request_limits,
    () => next_datagram(socket),
    // Callers repeat a request until it's answered, so silence is the right answer to a bad disk.
    datagram => handle(socket, keys, datagram) catch e { Log.line("can't save a change: {e}") },
  )
}

fn next_datagram(socket: net.Socket) -> tasks.Next<Datagram> {
  var bytes = List<u8>()
  match Udp.receive(socket, edit bytes, max_datagram_size) {
    :ok(_, sender) => :ok(Datagram { sender, bytes })
    :refused | :timed_out => :not_yet
    :closed | :canceled | :malformed => :done
  }
}

fn handle(socket: net.Socket, keys: Keyring, datagram: Datagram) {
  // A stranger gets no answer, so it learns nothing, and it changes nothing.
  claim before Udp.reply(_, _, _) { keys.knows(datagram.bytes) }
  claim before saved_state.Database.change(_, _, _) { keys.knows(datagram.bytes) }

  // Only a poll that the cabin sealed spends its budget or confirms its mail.
  claim before State.receive_poll(_, poll, _, _) {
    keys.cabin.has_sealed(datagram.bytes) and Poll.open(keys.cabin, datagram.bytes) == some(poll)
  }

  // Mail is left only in the name of the sender who sealed it.
  claim before State.receive_post(_, post, _) {
    keys.is_from(post.sender, datagram.bytes)
      and Post.decode(datagram.bytes[..datagram.bytes.size - 8]) == some(post)
  }

  claim never uses Udp except [answer_post, answer_poll]

  kind = datagram.bytes.first() else return
  if kind == posting.post_kind { answer_post(socket, keys, datagram) }
  if calling.poll_kinds.has(kind) { answer_poll(socket, keys.cabin, datagram) }
}

fn answer_post(socket: net.Socket, keys: Keyring, datagram: Datagram) {
  name = posting.claimed_sender(datagram.bytes) else return
  key = keys.senders.get(name) else return
  body = key.open(datagram.bytes) else return
  reply = key.seal(save_post(body).encode(), posting.outcome_context(body))
  _ = Udp.reply(socket, datagram.sender, reply)
}

fn save_post(body: [u8]) -> Outcome fails error.Error {
  // A sender is told that its post is stored, or refused, only once that's on disk.
  claim if succeeds {
    (result is :refused(:malformed) and Post.decode(body) is none)
      or any saved_state.Database<State>.change<Outcome>(_, _, _) returned saved { saved == result }
  }

  post = Post.decode(body) else return :refused(:malformed)
  database.change(rules.no_caller(), (state, tx) => state.receive_post(post, tx.now))
}

fn answer_poll(socket: net.Socket, key: Key, datagram: Datagram) {
  // All that's sent is the burst that was charged for, once, and only after the charge is saved.
  claim before send_replies(_, _, _, _, burst) {
    saved_state.Database.change returned _
      and any State.receive_poll(_, _, _, _) returned charged { identical(charged, burst) }
  }

  claim before send_replies(_, _, _, _, burst) {
    any saved_state.Database<State>.change<List<Reply>>(_, _, _) returned saved {
      identical(saved, burst)
    }
  }

  claim send_replies.calls.size <= 1
  claim never uses Udp except [send_replies]

  poll = Poll.open(key, datagram.bytes) else return
  network = network_of(datagram.sender)
  replies = database.change(rules.no_caller(), (state, tx) => {
    tx.allow_when_full()  // Collecting mail is what makes room.
    state.receive_poll(poll, network, tx.now)
  })

  send_replies(socket, datagram.sender, key, poll.session, replies)
}

fn send_replies(socket: net.Socket, cabin: net.Peer, key: Key, session: u32, replies: [Reply]) {
  // No more goes out than was charged.
  claim Udp.reply.calls.sum(call => call.args.bytes.size + 28)
    <= replies.sum(reply => reply.content.cost(:ipv4))
  claim Udp.reply.calls.sum(call => call.args.bytes.size + 48)
    <= replies.sum(reply => reply.content.cost(:ipv6))

  // Each datagram is one of these replies. Any message that it carries or lists has just been found
  // in the saved mailbox, unexpired.
  claim before Udp.reply(_, to, sent) {
    to == cabin
      and last Reply.seal(sealed, _, _) returned made
      and made == sent
      and replies.has(sealed)
      and last is_still_current(sealed.content) returned true
  }

  for done, reply in replies {
    invariant Udp.reply.calls.sum(call => call.args.bytes.size + 28)
      <= replies[..done].sum(it => it.content.cost(:ipv4))
    invariant Udp.reply.calls.sum(call => call.args.bytes.size + 48)
      <= replies[..done].sum(it => it.content.cost(:ipv6))

    bytes = reply.seal(key, session)

    if not is_still_current(reply.content) { continue }

    // One that fails is like one that's lost. It stays charged, since it may have gone out.
    _ = Udp.reply(socket, cabin, bytes)
  }
}

// A forecast may have expired or been superseded while its charge was being saved.
fn is_still_current(content: Content) -> Bool {
  claim last saved_state.Database<State>.state returned saved
    and last Clock.now returned now
    and result == match content {
      :part(part) => saved.has_live(part.item.id, now)
      :entries(entries) => every entry in entries { saved.has_live(entry.id, now) }
      :gone(_) | :done(_) => true
    }

  latest = database.state()
  time = Clock.now()
  content.message_ids().all(id => latest.is_current(id, time))
}

fn network_of(peer: net.Peer) -> Network {
  if peer.endpoint()?.address is some(:v4(_)) { :ipv4 } else { :ipv6 }
}
