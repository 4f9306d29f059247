// Helpers for clients.tests, which run the server and its clients on simulated machines.
import server/scenarios { CommandResult, host, write_bytes }
import /share/calling { Poll }
import /share/posting { Outcome }
import /share/seal { Key }
import ./cabin/main as cabin
import ./leave/main as leave
import ./main

with scenarios

const cabin_key = "key-of-the-cabin"
const sender_key = "key-of-the-sender"
const server_port = 8090

// A client that's given this port talks to the test, which passes on what it likes.
pub const relay_port = 7400

// ## The server

pub fn server_command(port: Int = server_port) -> Text {
  senders = ["mum", "dad", "sis", "met"].map(name => "{name}:{sender_key}").join(",")
  "CABIN_KEY={cabin_key} SENDER_KEYS={senders} --listen 0.0.0.0:{port} --data data"
}

pub fn with_server(scene: fn()) {
  scenarios.run(
    main.main,
    settings: server_command().words().list(),
    other_programs: name => {
      if name == "cabin" { return cabin.main() }
      leave.main()
    },
    scene,
  )
}

pub fn time_in(lead: Duration) -> Moment { Moment.from_ms(scenarios.checkpoint().at) + lead }

// Restarts the server, and returns the number in its first line.
pub fn last_session() -> Int {
  scenarios.send_sigterm()
  since = scenarios.checkpoint()
  scenarios.start([])
  [first, second] = since.output().lines() else panic("the server prints two lines")
  expect second.starts_with("listening")
  first.strip_prefix("last session ")?.to_int() else panic("there's no last session")
}

pub type Files = Map<Text, List<u8>>

pub fn files_in(machine: scenarios.TestHost, folder: Str) -> Files {
  var files = Files()
  for path, bytes in machine.edit_disk(disk => copy disk.files) {
    if path.strip_prefix("{folder}/") is some(name) { files[name] = bytes }
  }

  files
}

pub fn back_up() -> Files { files_in(scenarios.main_host(), "data") }

// A backup with no files wipes the mailbox.
pub fn restore(backup: Files) {
  scenarios.send_sigterm()
  for name, _ in back_up() { scenarios.remove_file("data/{name}") }
  for name, bytes in backup { scenarios.write_file("data/{name}", bytes) }
  scenarios.start([])
}

// ## Leaving mail

pub fn leave_command(
  options: Str,
  from: Str = "mum",
  keep: Duration = 48h,
  key: Str = sender_key,
  port: Int = server_port,
) -> Text {
  "SENDER_KEY={key} --server server:{port} --from {from} --keep {keep} {options}"
}

pub fn run_leave(
  text: Str,
  options: Str = "",
  from: Str = "mum",
  keep: Duration = 48h,
  key: Str = sender_key,
) -> CommandResult {
  host("town").run_command(leave_command(options, from, keep, key), input: text, program: "leave")
}

// Runs `leave`, which has to succeed, and returns the message's id.
pub fn leave_mail(text: Str, options: Str = "", from: Str = "mum", keep: Duration = 48h) -> Text {
  run = run_leave(text, options, from, keep)
  expect run.exit_code == 0
  run.stdout.trim().strip_prefix("stored as ") else panic("there's no id")
}

// Met runs `leave` with a forecast on `wind`, which may be refused.
pub fn run_leave_on_wind(text: Str, options: Str = "") -> CommandResult {
  run_leave(text, "--topic wind {options}", from: "met")
}

// Returns the ids of a warning, and of twelve greetings that are worth more together.
pub fn leave_warning_and_greetings() -> (Text, List<Text>) {
  warning = leave_mail("W".repeat(800), "--topic storm --importance 100", from: "met")
  (warning, List.filled_by(12, i => leave_mail("hi{i.zero_pad(2)}", from: "sis")))
}

pub fn leave_a_rush(text: fn(Int) -> Text) {
  for i in 0..30 { _ = leave_mail(text(i), from: "sis") }
}

pub fn last_datagram() -> List<u8> {
  (Udp.write.calls.last() else panic("nothing was sent")).args.bytes
}

// Sends a datagram to the server from another address, and returns the reply.
pub fn resend(datagram: [u8]) -> List<u8> {
  scenarios.udp_connect_to("stranger", server_port)
  write_bytes("stranger", datagram, 1s).bytes()
}

pub fn outcome_of_copy(post: [u8]) -> Outcome? {
  reply = resend(post)
  Outcome.decode(try reply.slice(0, reply.size - 8))
}

// ## Calling

pub fn cabin_command(
  budget: Int,
  options: Str = "",
  inbox: Str = "inbox",
  port: Int = server_port,
) -> Text {
  "CABIN_KEY={cabin_key} --server server:{port} --inbox {inbox} --budget {budget} {options}"
}

// A run of the cabin. `costs` has the size of each datagram that the server sent, with its headers.
pub data Call { exit_code: Int, stdout: Text, stderr: Text, costs: List<Int> }

pub fn run_cabin(budget: Int, options: Str = "", inbox: Str = "inbox") -> Call {
  earlier = Udp.reply.calls.size
  run = host("cabin").run_command(cabin_command(budget, options, inbox), program: "cabin")
  costs = Udp.reply.calls[earlier..].map(reply => 20 + 8 + reply.args.bytes.size)
  Call { exit_code: run.exit_code, stdout: run.stdout, stderr: run.stderr, costs }
}

pub fn Call.bill(self) -> Int { @costs.sum() }

// What the call printed, without a list's expiries. It has to have succeeded.
pub fn Call.lines(self) -> List<Text> {
  expect @exit_code == 0
  @stdout.lines().map(line => Text(line.cut_text(" expires=").0))
}

// The lines that end a call, if any mail is left.
pub fn closing(highest: Int, count: Int) -> List<Text> {
  noun = if count == 1 { "message" } else { "messages" }
  ["highest importance waiting: {highest}", "{count} {noun} still waiting"]
}

// Makes a call of which only the first `count` parts are sent, in bursts of eight, and only those
// that `arrives` picks get through.
pub fn make_cut_call(budget: Int, arrives: fn(Int) -> Bool, count: Int = 8) {
  scenarios.udp_listen_at("near", relay_port)
  scenarios.udp_connect_to("far", server_port)
  call = host("cabin").start_command(cabin_command(budget, port: relay_port), program: "cabin")
  var request = write_bytes("near", [], 1s).bytes()
  for i in 0..count {
    part = write_bytes("far", replace(edit request, []), 1s).bytes()
    expect not part.is_empty()
    if arrives(i) { request = write_bytes("near", part, 10ms).bytes() }
  }

  call.signal(:int)
  expect call.wait_for_exit(1s) != 0
  for name in ["near", "far"] { scenarios.close(name) }
}

// Makes a call that's too small to change anything, and returns its poll.
pub fn next_poll() -> Poll {
  earlier = Udp.write.calls.size
  expect run_cabin(62).exit_code == 0
  key = Key.from_text(cabin_key) else panic("it's long enough")
  Poll.open(key, Udp.write.calls[earlier].args.bytes) else panic("there's no poll")
}

// ## The inbox

pub const record_path = "inbox/.collector.json"

pub fn remove_record() {
  host("cabin").edit_disk(disk => { _ = disk.files.swap_remove(record_path) })
}

pub fn mail_in_inbox() -> Files {
  var files = files_in(host("cabin"), "inbox")
  files.retain((name, _) => not name.starts_with("."))
  files
}

// Makes a call with 1,000 bytes, and returns all that's then in the inbox.
pub fn texts_after_call() -> List<Text> {
  expect run_cabin(1_000).lines().last() == "0 messages still waiting"
  mail_in_inbox().values().map(bytes => bytes.utf8_lossy())
}

// Mum leaves a letter, and the next call has to add just that to the inbox.
pub fn expect_delivery(text: Str, budget: Int) {
  var expected = mail_in_inbox()
  name = "{leave_mail(text)}-mum.full"
  expect run_cabin(budget).stdout == "{name}\n0 messages still waiting\n"
  expected[name] = copy text.bytes
  expect mail_in_inbox() == expected
}
