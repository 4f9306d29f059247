// Helpers for clients.tests, which run the server and its clients on simulated machines.
import server/scenarios { CommandResult, host, write_bytes }
import /share/calling { Poll }
import /share/seal { Key }
import ./cabin/main as cabin
import ./leave/main as leave
import ./main

with scenarios

// ## The server

pub fn with_server(scene: fn()) {
  scenarios.run(
    main.main,
    settings: [
      "--listen", "0.0.0.0:8090", "--data", "data", "CABIN_KEY=key-of-the-cabin",
      "SENDER_KEYS=mum:key-of-the-sender,sis:key-of-the-sender,met:key-of-the-sender",
    ],
    other_programs: name => {
      if name == "cabin" { return cabin.main() }
      leave.main()
    },
    scene,
  )
}

pub fn time_in(lead: Duration) -> Moment { Moment.from_ms(scenarios.checkpoint().at) + lead }

// Restarts the server, and returns the number in its first line.
pub fn last_session() -> Int {
  scenarios.send_sigterm()
  since = scenarios.checkpoint()
  scenarios.start([])
  [first, second] = since.output().lines() else panic("the server prints two lines")
  expect second.starts_with("listening")
  first.strip_prefix("last session ")?.to_int() else panic("there's no last session")
}

pub type Files = Map<Text, List<u8>>

pub fn files_in(machine: scenarios.TestHost, folder: Str) -> Files {
  var files = Files()
  for path, bytes in machine.edit_disk(disk => copy disk.files) {
    if path.strip_prefix("{folder}/") is some(name) { files[name] = bytes }
  }

  files
}

pub fn back_up() -> Files { files_in(scenarios.main_host(), "data") }

// A backup with no files wipes the mailbox.
pub fn restore(backup: Files) {
  scenarios.send_sigterm()
  for name, _ in back_up() { scenarios.remove_file("data/{name}") }
  for name, bytes in backup { scenarios.write_file("data/{name}", bytes) }
  scenarios.start([])
}

// ## Leaving mail

pub fn run_leave(
  text: Str,
  options: Str = "",
  key: Str = "key-of-the-sender",
  from: Str = "mum",
) -> CommandResult {
  host("town").run_command(
    "SENDER_KEY={key} --server server:8090 --from {from} --keep 48h {options}",
    input: text,
    program: "leave",
  )
}

// Returns the message's id.
pub fn store(text: Str, options: Str = "", from: Str = "mum") -> Text {
  run_leave(text, options, from: from).stdout.trim().trim_prefix("stored as ")
}

// Met leaves a forecast on `wind`.
pub fn forecast(text: Str, options: Str = "") -> CommandResult {
  run_leave(text, "--topic wind {options}", from: "met")
}

// Returns the ids of a warning, and of twelve greetings that are worth more together.
pub fn leave_warning_and_greetings() -> (Text, List<Text>) {
  warning = store("W".repeat(800), "--topic storm --importance 100", from: "met")
  (warning, List.filled_by(12, i => store("hi{i.zero_pad(2)}", from: "sis")))
}

pub fn leave_a_rush(text: fn(Int) -> Text) {
  for i in 0..30 { expect run_leave(text(i), from: "sis").exit_code == 0 }
}

pub fn last_datagram() -> List<u8> {
  (Udp.write.calls.last() else panic("nothing was sent")).args.bytes
}

// Sends a datagram to the server from another address, and returns the reply.
pub fn resend(datagram: [u8]) -> List<u8> {
  scenarios.udp_connect_to("stranger", 8090)
  write_bytes("stranger", datagram, 1s).bytes()
}

// ## Calling

pub fn run_cabin(budget: Int, inbox: Str = "inbox", options: Str = "") -> CommandResult {
  host("cabin").run_command(
    "CABIN_KEY=key-of-the-cabin --server server:8090 --inbox {inbox} --budget {budget} {options}",
    program: "cabin",
  )
}

// Makes a call that has to succeed, and returns what it printed.
pub fn lines_of(budget: Int, options: Str = "") -> List<Text> {
  call = run_cabin(budget, options: options)
  expect call.exit_code == 0
  call.stdout.lines().map(line => Text(line))
}

// Returns what a call with --list prints, without the expiries.
pub fn list(budget: Int, count: Int) -> List<Text> {
  lines_of(budget, "--list {count}").map(line => Text(line.cut_text(" expires=").0))
}

// Makes a call that has to succeed. Returns what the server sent, in bytes, and the cabin's lines
// without their expiries.
pub fn bill_and_lines(budget: Int, options: Str) -> (Int, List<Text>) {
  earlier = Udp.reply.calls.size
  lines = lines_of(budget, options).map(line => Text(line.cut_text(" expires=").0))
  (Udp.reply.calls[earlier..].sum(call => 28 + call.args.bytes.size), lines)
}

pub fn closing(highest: Int, count: Int) -> List<Text> {
  noun = if count == 1 { "message" } else { "messages" }
  ["highest importance waiting: {highest}", "{count} {noun} still waiting"]
}

// Makes a call of which only the first `count` parts are sent, in bursts of eight, and only those
// that `arrives` picks get through.
pub fn make_cut_call(budget: Int, arrives: fn(Int) -> Bool, count: Int = 8) {
  scenarios.udp_listen_at("near", 7400)
  scenarios.udp_connect_to("far", 8090)
  call = host("cabin").start_command(
    "CABIN_KEY=key-of-the-cabin --server server:7400 --inbox inbox --budget {budget}",
    program: "cabin",
  )

  var request = write_bytes("near", [], 1s).bytes()
  for i in 0..count {
    part = write_bytes("far", replace(edit request, []), 1s).bytes()
    expect not part.is_empty()
    if arrives(i) { request = write_bytes("near", part, 10ms).bytes() }
  }

  call.signal(:int)
  expect call.wait_for_exit(1s) != 0
  for name in ["near", "far"] { scenarios.close(name) }
}

// Makes a call that's too small to change anything, and returns its poll.
pub fn next_poll() -> Poll {
  earlier = Udp.write.calls.size
  expect run_cabin(62).exit_code == 0
  key = Key.from_text("key-of-the-cabin") else panic("it's long enough")
  Poll.open(key, Udp.write.calls[earlier].args.bytes) else panic("there's no poll")
}

// ## The inbox

pub const record_path = "inbox/.collector.json"

pub fn remove_record() {
  host("cabin").edit_disk(disk => { _ = disk.files.swap_remove(record_path) })
  scenarios.wait(1s)  // The cabin now has only its clock to number a session by.
}

pub fn mail_in_inbox() -> Files {
  var files = files_in(host("cabin"), "inbox")
  files.retain((name, _) => not name.starts_with("."))
  files
}

// Makes a call with 1,000 bytes, and returns all that's then in the inbox.
pub fn texts_after_call() -> List<Text> {
  expect lines_of(1_000).last() == "0 messages still waiting"
  mail_in_inbox().values().map(bytes => bytes.utf8_lossy())
}

// Mum leaves a letter, and the next call has to add just that to the inbox.
pub fn expect_delivery(text: Str, budget: Int) {
  var expected = mail_in_inbox()
  name = "{store(text)}-mum.full"
  expect run_cabin(budget).stdout == "{name}\n0 messages still waiting\n"
  expected[name] = copy text.bytes
  expect mail_in_inbox() == expected
}
