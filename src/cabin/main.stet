// The cabin's client.
import cli
import error
import io
import net
import settings
import /share/calling { Content, Page, Poll, Reply, Request, Waiting }
import /share/link
import /share/posting { Importance }
import /share/seal { Key }
import ./collector { Collector }
import ./errand { Errand, IdList }
import ./inbox

// An item is confirmed only once the collector has returned all of it, and that has been saved.
claim before Collector.confirm(_, item) {
  last Collector.receive returned some(document)
    and document.item == item
    and inbox.save_document(document: document) returned _
}

// The cabin may be switched off while it waits, so all that has arrived is on disk by then.
claim before Udp.receive(_, _, _) {
  after Collector.receive returned _ { inbox.save_collector returned _ }
    and after Collector.confirm returned _ { inbox.save_collector returned _ }
}

// There's no way around the rules in inbox.stet on how mail is saved.
claim never uses files except [
  files.read,
  io.make_folders,
  io.lock,
  inbox.save_collector,
  inbox.save_document,
]

// All that's sent is the collector's latest poll.
claim before Poll.seal(poll, _) {
  last Collector.next_poll returned made and identical(made, poll)
}

claim before Udp.write(_, datagram) { last Poll.seal returned sealed and sealed == datagram }
claim never uses Udp except [link.connect, link.receive, Udp.write]

const max_unanswered_polls = 5

type Budget = u32 where it >= 62, "must be at least 62, which is what an empty answer can cost"
type Wait = Duration where it > 0s, "must be more than 0s"

type ListSize = u16 where 1 <= it <= 1_000

// This leaves numbers for the calls that follow.
type SessionNumber = u32 where 1 <= it <= 4_200_000_000

// Calls the mailbox, and saves the messages that fit the budget. The key is read from CABIN_KEY.
data Options {
  server: settings.Peer,        // the mailbox
  budget: Budget,               // the most bytes that the server may send, with headers and repeats
  inbox: cli.File,              // the folder for the messages
  wait: Wait = 5s,              // how long the link may be quiet before a datagram counts as lost
  session: SessionNumber?,      // the lowest number that this call's session may have
  get: IdList?,                 // up to ten messages to fetch first, even if they don't fit
  list: ListSize?,              // fetch nothing, and print up to this many waiting messages
  min_importance: Importance?,  // leave less important mail waiting, unless --get names it
} where get is none or list is none, "--list and --get can't be used together"

Options is cli.Cli { get as "--get ID,ID" }

fn Options.errand(self) -> Errand { Errand(@budget, @request(), @min_importance else 1) }

fn Options.request(self) -> Request {
  if @list is some(count) { return :list(Page { count, after: calling.start_of_list }) }
  if @get is some(given) { :named(given.ids) } else { :best }
}

type Call {
  socket: net.Socket,
  key: Key,
  folder: Path,
  wait: Duration,
  collector: Collector,
  errand: Errand,
}

type RoundEnd = unanswered | answered | done(Waiting)

// Saves what a reply brings. If that completes a message, returns the name of its file.
fn Call.keep(edit self, reply: Reply) -> Text? {
  var name: Text? = none
  if @collector.receive(reply) is some(document) {
    name = inbox.save_document(@folder, document)
    @collector.confirm(document.item)
    @errand.note_saved(document.item)
  }

  inbox.save_collector(@folder, @collector)
  name
}

// Sends a poll, and takes replies until its whole burst has come or the link goes quiet.
fn Call.run_round(edit self, poll: Poll) -> RoundEnd {
  link.send(@socket, poll.seal(@key))
  var end = RoundEnd.unanswered, burst = List<Content>()
  loop {
    reply = link.receive(@socket, @wait, datagram => Reply.open(@key, poll.session, datagram))
      else return end
    end = :answered
    if @keep(reply) is some(name) { Console.print(name) }
    for line in @errand.hear(reply.content) { Console.print(line) }
    if reply.content is :done(waiting) { return :done(waiting) }
    if reply.round == poll.round { burst.push_unique(reply.content) }
    if reply.round == poll.round and burst.size == reply.burst_size { return end }
  }
}

// Returns what's left in the mailbox.
fn Call.run(edit self, lowest_session: u32) -> Waiting {
  @collector.begin_session(Clock.now(), at_least: lowest_session)
  inbox.save_collector(@folder, @collector)  // The server would ignore a number that's used again.

  var unanswered = 0, has_had_reply = false
  while unanswered < max_unanswered_polls {
    match @run_round(@errand.next_poll(edit @collector)) {
      :unanswered => unanswered += 1
      :answered => {
        unanswered = 0
        has_had_reply = true
      }
      :done(waiting) => return waiting
    }
  }

  var reason: LogLine = "no answer: the link is down, the budget is spent or the key is wrong"
  if not has_had_reply {
    reason.add(". Or the server is past session {@collector.session}, which was this call's")
    reason.add(", and you need to give --session a higher number than the server's last")
  }

  fail error.other(reason)
}

// This goes by the record on disk, which lacks the last reply if that couldn't be saved.
fn Call.print_progress(self) {
  if @errand.request.named_ids().is_empty() { return }
  for line in @errand.progress(inbox.load_collector(@folder)) { Console.print(line) }
}

fn main() {
  options = cli.read<Options>("cabin", reject_repeats: true)
  key = Key.from_setting("CABIN_KEY", settings.secret("CABIN_KEY"))
  folder = options.inbox.path()
  io.make_folders(folder)
  _lock = io.lock("{folder}/.lock", wait: 0s)
  var call = Call {
    socket: link.connect(options.server),
    key,
    folder,
    wait: options.wait,
    collector: inbox.load_collector(folder),
    errand: options.errand(),
  }

  waiting = call.run(options.session else 0) catch e {
    call.print_progress()
    fail e
  }

  call.print_progress()
  if waiting.highest is some(highest) { Console.print("highest importance waiting: {highest}") }
  Console.print("{Int(waiting.count).with_noun("message", "messages")} still waiting")
}
