// These tests run the server and its clients together, on simulated machines.
import shlex
import system
import server/scenarios { CommandResult, host, stored_rows, write_bytes }
import /share/calling { Poll }
import /share/seal { Key }
import ./cabin/main as cabin
import ./leave/main as leave
import ./main

with scenarios

fn with_server(scene: fn()) {
  scenarios.run(
    main.main,
    settings: [
      "--listen", "0.0.0.0:8090", "--data", "data", "CABIN_KEY=key-of-the-cabin",
      "SENDER_KEYS=mum:key-of-the-sender,sis:key-of-the-sender,met:key-of-the-sender",
    ],
    other_programs: name => {
      if name == "cabin" { return cabin.main() }
      leave.main()
    },
    scene,
  )
}

fn run_leave(
  text: Str,
  options: Str = "",
  key: Str = "key-of-the-sender",
  from: Str = "mum",
) -> CommandResult {
  host("town").run_command(
    "SENDER_KEY={key} --server server:8090 --from {from} --keep 48h {options}",
    input: text,
    program: "leave",
  )
}

test "leave says whether the message was stored" {
  with_server(() => {
    expect run_leave("gale", "--topic wind").stdout.starts_with("stored as ")

    late = run_leave("calm", "--topic wind --issued 2027-01-01T00:00:00Z")
    expect late.exit_code == 1 and late.stderr.contains("there's a newer forecast")

    stranger = run_leave("hello", key: "not-the-right-key")
    expect stranger.exit_code == 1 and stranger.stderr.contains("no answer")

    expect run_leave("").exit_code == 1
    expect run_leave("hello", "--importance 101").exit_code == 2
    expect stored_rows("messages").size == 1
  })
}

// Returns the message's id.
fn store(text: Str, options: Str = "", from: Str = "mum") -> Text {
  run_leave(text, options, from: from).stdout.trim().trim_prefix("stored as ")
}

fn run_cabin(budget: Int, inbox: Str = "inbox", options: Str = "") -> CommandResult {
  host("cabin").run_command(
    "CABIN_KEY=key-of-the-cabin --server server:8090 --inbox {inbox} --budget {budget} {options}",
    program: "cabin",
  )
}

test "the cabin gets what fits, and the rest another day" {
  with_server(() => {
    news = "All the news from town. ".repeat(100)
    letter = store(news, "--short 'All well'")
    gale = store("Gale from the north", "--topic wind --importance 80")

    ending = "highest importance waiting: 10\n1 message still waiting\n"
    expect run_cabin(500).stdout == "{gale}-mum-wind.full\n{letter}-mum.short\n{ending}"
    expect host("cabin").read_file("inbox/{letter}-mum.short") == "All well"
    expect run_cabin(500).stdout == ending
    expect run_cabin(5_000).stdout == "{letter}-mum.full\n0 messages still waiting\n"
    expect host("cabin").read_file("inbox/{letter}-mum.full") == news
  })
}

test "a cabin that can't hear the server gives up, and loses nothing" {
  with_server(() => {
    id = store("hello")
    scenarios.main_host().block_traffic_to(host("cabin"))
    call = run_cabin(200)
    expect call.exit_code == 1 and call.stderr.contains("no answer")

    scenarios.heal_network()
    expect run_cabin(200).stdout == "{id}-mum.full\n0 messages still waiting\n"
  })
}

test "a call that repeats an earlier one's session number doesn't get its larger budget" {
  with_server(() => {
    began = scenarios.checkpoint().at
    expect run_cabin(50_000, inbox: "old").exit_code == 0
    id = store("Snow. ".repeat(1_000))

    // A new inbox has only the clock to go by, and that's back where it was.
    host("cabin").move_clock(Duration.from_ms(began - scenarios.checkpoint().at))
    earlier = Udp.reply.calls.size
    _ = run_cabin(100)
    expect Udp.reply.calls[earlier..].sum(call => 28 + call.args.bytes.size) <= 100
    expect run_cabin(50_000).stdout == "{id}-mum.full\n0 messages still waiting\n"
  })
}

test "whatever fails at either end, the message ends up in the inbox" {
  with_server(() => {
    text = "Snow. ".repeat(100)
    id = store(text)
    _ = simulate(() => run_cabin(1_000))
    host("cabin").power_loss()
    host("cabin").start()
    expect run_cabin(1_000).stdout.ends_with("0 messages still waiting\n")
    expect host("cabin").read_file("inbox/{id}-mum.full") == text
  })
}

// ## Choosing what to fetch

// Returns the ids of a warning, and of twelve greetings that are worth more together.
fn leave_warning_and_greetings() -> (Text, List<Text>) {
  warning = store("W".repeat(800), "--topic storm --importance 100", from: "met")
  (warning, List.filled_by(12, i => store("hi{i.zero_pad(2)}", from: "sis")))
}

test "a call says how important the mail that it left is" {
  with_server(() => {
    (warning, greetings) = leave_warning_and_greetings()
    saved = greetings.map(id => "{id}-sis.full\n").join("")
    expect run_cabin(1_000).stdout
      == "{saved}highest importance waiting: 100\n1 message still waiting\n"
    expect run_cabin(1_000).stdout == "{warning}-met-storm.full\n0 messages still waiting\n"
  })
}

test "a small call doesn't throw away parts that were paid for" {
  with_server(() => {
    text = "0123456789".repeat(1_000)
    id = store(text)
    make_cut_call(20_000, _ => true, count: 16)
    expect run_cabin(300).stdout == "highest importance waiting: 10\n1 message still waiting\n"
    expect list(300, 1) == ["{id} mum importance=10 needs={2_016 + 42}"] + closing(10, 1)
    expect run_cabin(2_100).stdout == "{id}-mum.full\n0 messages still waiting\n"
    expect host("cabin").read_file("inbox/{id}-mum.full") == text
  })
}

// Makes a call that's too small to change anything, and returns its poll.
fn next_poll() -> Poll {
  earlier = Udp.write.calls.size
  expect run_cabin(62).exit_code == 0
  key = Key.from_text("key-of-the-cabin") else panic("it's long enough")
  Poll.open(key, Udp.write.calls[earlier].args.bytes) else panic("there's no poll")
}

test "the parts of a letter that has expired are dropped by the next call with bytes to spare" {
  with_server(() => {
    _ = store("Snow. ".repeat(1_000))
    make_cut_call(20_000, _ => true)
    scenarios.move_clock(48h)
    for _ in 0..2 { expect next_poll().partial.size == 1 }
    expect run_cabin(47 + 42).stdout == "0 messages still waiting\n"
    expect next_poll().partial.is_empty()
  })
}

// Makes a call that has to succeed, and returns what it printed.
fn lines_of(budget: Int, options: Str = "") -> List<Text> {
  call = run_cabin(budget, options: options)
  expect call.exit_code == 0
  call.stdout.lines().map(line => Text(line))
}

fn closing(highest: Int, count: Int) -> List<Text> {
  noun = if count == 1 { "message" } else { "messages" }
  ["highest importance waiting: {highest}", "{count} {noun} still waiting"]
}

test "a named message comes first, and the best of the rest follows" {
  with_server(() => {
    (warning, greetings) = leave_warning_and_greetings()
    saved = ["{warning}-met-storm.full", "{greetings[0]}-sis.full", "{greetings[1]}-sis.full"]
    expect lines_of(1_100, "--get {warning}") == saved + closing(10, 10)
  })
}

test "named messages go in the order given, whatever their importance" {
  with_server(() => {
    a = store("A".repeat(1_000), "--importance 1")
    b = store("B".repeat(1_000), "--importance 100")
    expect lines_of(1_800, "--get {a},{b},{a}")
      == ["{a}-mum.full", "{b}: 1 of 2 parts"] + closing(100, 1)
  })
}

test "the largest message arrives by calls of 700 bytes" {
  with_server(() => {
    text = "0123456789".repeat(1_600)
    id = store(text)
    for held in 1..32 {
      expect lines_of(700, "--get {id}") == ["{id}: {held} of 32 parts"] + closing(10, 1)
    }

    expect lines_of(700, "--get {id}") == ["{id}-mum.full", "0 messages still waiting"]
    expect host("cabin").read_file("inbox/{id}-mum.full") == text
  })
}

test "a named forecast that has been superseded is gone, and its parts are dropped" {
  with_server(() => {
    letter = store("L".repeat(16_000))
    older = store("F".repeat(3_000), "--topic wind", from: "met")
    expect lines_of(1_200, "--get {older}") == ["{older}: 2 of 6 parts"] + closing(10, 2)

    newer = store("N".repeat(100), "--topic wind", from: "met")
    earlier = Udp.reply.calls.size
    expect lines_of(1_000, "--get {older}")
      == ["{older}: gone", "{newer}-met-wind.full"] + closing(10, 1)
    expect Udp.reply.calls[earlier..].map(call => 28 + call.args.bytes.size) == [47, 160, 42]
    expect next_poll().partial.is_empty()
    expect list(300, 9) == ["{letter} mum importance=10 needs={17_636 + 42}"] + closing(10, 1)
  })
}

test "a named forecast that has expired is gone" {
  with_server(() => {
    id = store("gale", "--topic wind")
    scenarios.move_clock(48h)
    expect lines_of(1_000, "--get {id}") == ["{id}: gone", "0 messages still waiting"]
  })
}

// Returns what a call with --list prints, without the expiries.
fn list(budget: Int, count: Int) -> List<Text> {
  lines_of(budget, "--list {count}").map(line => Text(line.cut_text(" expires=").0))
}

test "a list shows what's waiting, and brings none of it" {
  with_server(() => {
    (warning, greetings) = leave_warning_and_greetings()
    first = "{warning} met-storm importance=100 needs={912 + 42}"
    rest = greetings.map(id => "{id} sis importance=10 needs={59 + 42}")
    expect list(600, 20) == [first] + rest + closing(100, 13)
    expect list(600, 1) == [first] + closing(100, 13)
    expect mail_in_inbox().is_empty()
  })
}

test "a list confirms what the cabin owes, and gives each expiry to the second" {
  with_server(() => {
    for i in 0..8 { _ = store("Note {i}") }
    make_cut_call(5_000, _ => true)

    // It's 2027-03-02T09:00:00.6Z, and the letter is kept for two days.
    host("town").move_clock(Duration.from_ms(1_803_978_000_600 - scenarios.checkpoint().at))
    id = store("hello")
    line = "{id} mum importance=10 needs=102 expires=2027-03-04T09:00:00Z"
    expect lines_of(500, "--list 9") == [line] + closing(10, 1)
  })
}

test "the budget that a list gives finishes a letter, and one byte less doesn't" {
  with_server(() => {
    text = "0123456789".repeat(500)
    id = store(text)
    expect list(300, 1) == ["{id} mum importance=10 needs={5_514 + 42}"] + closing(10, 1)
    expect lines_of(4_000, "--get {id}") == ["{id}: 7 of 10 parts"] + closing(10, 1)
    for _ in 0..2 { expect lines_of(300) == closing(10, 1) }
    scenarios.send_sigterm()
    scenarios.start([])
    expect list(300, 1) == ["{id} mum importance=10 needs={1_573 + 42}"] + closing(10, 1)
    expect mail_in_inbox().is_empty()
    if each(true, false) {
      expect lines_of(1_573 + 42, "--get {id}") == ["{id}-mum.full", "0 messages still waiting"]
      expect host("cabin").read_file("inbox/{id}-mum.full") == text
    } else {
      expect lines_of(1_572 + 42, "--get {id}") == ["{id}: 9 of 10 parts"] + closing(10, 1)
    }
  })
}

// ## Calling for important mail only

// Makes a call that has to succeed. Returns what the server sent, in bytes, and the cabin's lines
// without their expiries.
fn bill_and_lines(budget: Int, options: Str) -> (Int, List<Text>) {
  earlier = Udp.reply.calls.size
  lines = lines_of(budget, options).map(line => Text(line.cut_text(" expires=").0))
  (Udp.reply.calls[earlier..].sum(call => 28 + call.args.bytes.size), lines)
}

test "a minimum brings the warning, and leaves the greetings for a call without one" {
  with_server(() => {
    (warning, greetings) = leave_warning_and_greetings()
    expect bill_and_lines(1_000, "--min-importance 50")
      == (954, ["{warning}-met-storm.full"] + closing(10, 12))
    expect bill_and_lines(1_000, "--min-importance 50") == (42, closing(10, 12))
    expect lines_of(1_000) == greetings.map(id => "{id}-sis.full") + ["0 messages still waiting"]
  })
}

test "a letter of exactly the minimum qualifies, and the rest of the budget isn't spent" {
  with_server(() => {
    ids = [49, 50, 51].map(importance => store("hi{importance}", "--importance {importance}"))
    expect bill_and_lines(5_000, "--min-importance 50")
      == (160, ["{ids[2]}-mum.full", "{ids[1]}-mum.full"] + closing(49, 1))
  })
}

test "both versions of a letter qualify by the importance that its sender gave" {
  with_server(() => {
    id = store("L".repeat(5_000), "--importance 60 --short {"s".repeat(20)}")
    _ = store("hiya", "--importance 40", from: "sis")
    expect lines_of(500, "--min-importance 60") == ["{id}-mum.short"] + closing(60, 2)
    expect lines_of(6_000, "--min-importance 60") == ["{id}-mum.full"] + closing(40, 1)
  })
}

test "a list has, and is charged for, only the entries that meet the minimum" {
  with_server(() => {
    (warning, greetings) = leave_warning_and_greetings()
    first = "{warning} met-storm importance=100 needs=954"
    rest = greetings.map(id => "{id} sis importance=10 needs=101")
    expect bill_and_lines(600, "--list 20 --min-importance 11") == (110, [first] + closing(100, 13))
    expect bill_and_lines(600, "--list 20 --min-importance 10")
      == (110 + 12 * 23, [first] + rest + closing(100, 13))
  })
}

test "no mail that's below the minimum follows a named message" {
  with_server(() => {
    (warning, _) = leave_warning_and_greetings()
    expect bill_and_lines(1_100, "--get {warning} --min-importance 50")
      == (954, ["{warning}-met-storm.full"] + closing(10, 12))
  })
}

test "a named message comes for what a list says that it needs, even if it's below the minimum" {
  with_server(() => {
    (_, greetings) = leave_warning_and_greetings()
    expect bill_and_lines(each(101, 900), "--get {greetings[5]} --min-importance 50")
      == (101, ["{greetings[5]}-sis.full"] + closing(100, 12))
  })
}

test "a minimum of 1 is the same as none, and costs the same in both directions" {
  with_server(() => {
    (_, greetings) = leave_warning_and_greetings()
    earlier = Udp.write.calls.size
    expect bill_and_lines(1_000, each("", "--min-importance 1"))
      == (12 * 59 + 42, greetings.map(id => "{id}-sis.full") + closing(100, 1))
    expect Udp.write.calls[earlier].args.bytes.size == 13 + 8
  })
}

test "a call in which nothing qualifies confirms what the cabin owes, and keeps its parts" {
  with_server(() => {
    _ = store("hello", "--importance 20")
    text = "0123456789".repeat(500)
    id = store(text)
    make_cut_call(20_000, _ => true)
    expect stored_rows("messages").size == 2
    expect bill_and_lines(20_000, "--min-importance 50") == (42, closing(10, 1))
    expect lines_of(1_573 + 42) == ["{id}-mum.full", "0 messages still waiting"]
    expect host("cabin").read_file("inbox/{id}-mum.full") == text
  })
}

// ## Restores

type Files = Map<Text, List<u8>>

fn files_in(machine: scenarios.TestHost, folder: Str) -> Files {
  var files = Files()
  for path, bytes in machine.edit_disk(disk => copy disk.files) {
    if path.strip_prefix("{folder}/") is some(name) { files[name] = bytes }
  }

  files
}

fn mail_in_inbox() -> Files {
  var files = files_in(host("cabin"), "inbox")
  files.retain((name, _) => not name.starts_with("."))
  files
}

fn back_up() -> Files { files_in(scenarios.main_host(), "data") }

// A backup with no files wipes the mailbox.
fn restore(backup: Files) {
  scenarios.send_sigterm()
  for name, _ in back_up() { scenarios.remove_file("data/{name}") }
  for name, bytes in backup { scenarios.write_file("data/{name}", bytes) }
  scenarios.start([])
}

fn leave_a_rush(text: fn(Int) -> Text) {
  for i in 0..30 { expect run_leave(text(i), from: "sis").exit_code == 0 }
}

// Makes a call of which only the first `count` parts are sent, in bursts of eight, and only those
// that `arrives` picks get through.
fn make_cut_call(budget: Int, arrives: fn(Int) -> Bool, count: Int = 8) {
  scenarios.udp_listen_at("near", 7400)
  scenarios.udp_connect_to("far", 8090)
  call = host("cabin").start_command(
    "CABIN_KEY=key-of-the-cabin --server server:7400 --inbox inbox --budget {budget}",
    program: "cabin",
  )

  var request = write_bytes("near", [], 1s).bytes()
  for i in 0..count {
    part = write_bytes("far", replace(edit request, []), 1s).bytes()
    expect not part.is_empty()
    if arrives(i) { request = write_bytes("near", part, 10ms).bytes() }
  }

  call.signal(:int)
  expect call.wait_for_exit(1s) != 0
  for name in ["near", "far"] { scenarios.close(name) }
}

// Mum leaves a letter, and the next call has to add just that to the inbox.
fn expect_delivery(text: Str, budget: Int) {
  var expected = mail_in_inbox()
  name = "{store(text)}-mum.full"
  expect run_cabin(budget).stdout == "{name}\n0 messages still waiting\n"
  expected[name] = copy text.bytes
  expect mail_in_inbox() == expected
}

test "a confirmation from before a restore or a wipe doesn't delete a new letter" {
  with_server(() => {
    (backup, times) = each((back_up(), 1), (Files(), 1), (Files(), 2))
    for _ in 0..times {
      leave_a_rush(i => "Note {i}")
      make_cut_call(5_000, _ => true)
      restore(backup)
    }

    expect mail_in_inbox().size >= 8
    expect_delivery("Ring the doctor", 5_000)
  })
}

test "parts from before a restore aren't joined to a new letter's" {
  with_server(() => {
    backup = back_up()
    leave_a_rush(_ => "A".repeat(900))
    make_cut_call(50_000, i => i % 2 == 0)
    restore(backup)
    expect mail_in_inbox().is_empty()
    expect_delivery("B".repeat(900), 50_000)
  })
}

// ## Session numbers

// Restarts the server, and returns the number in its first line.
fn last_session() -> Int {
  scenarios.send_sigterm()
  since = scenarios.checkpoint()
  scenarios.start([])
  [first, second] = since.output().lines() else panic("the server prints two lines")
  expect second.starts_with("listening")
  first.strip_prefix("last session ")?.to_int() else panic("there's no last session")
}

test "a cabin that's behind the server's last session is told of --session, which lets it in" {
  with_server(() => {
    expect last_session() == 0
    expect run_cabin(500, inbox: "lost", options: "--session 4000000000").exit_code == 0
    expect last_session() == 4_000_000_000
    id = store("hello")

    seconds = scenarios.checkpoint().at / 1_000
    shut_out = run_cabin(500)
    expect shut_out.exit_code == 1
    expect shut_out.stderr.contains("session {seconds}") and shut_out.stderr.contains("--session")

    expect run_cabin(500, options: "--session 4000000001").stdout
      == "{id}-mum.full\n0 messages still waiting\n"
    expect run_cabin(500).exit_code == 0 and last_session() == 4_000_000_002
    expect run_cabin(500, options: "--session 5").exit_code == 0 and last_session() == 4_000_000_003
  })
}

type DaysAhead = Int where -20_000 <= it <= 27_000  // from 1972 to 2101
data EarlierCall { days_ahead: DaysAhead, loses_record: Bool }
type EarlierCalls = List<EarlierCall> where it.size <= 3

test "whatever became of its clock and its record, one more than the last session lets a cabin in" (
  calls: EarlierCalls,
) {
  with_server(() => {
    for call in calls {
      host("cabin").move_clock(24h * call.days_ahead)
      _ = run_cabin(500, options: "--wait 100ms")
      host("cabin").move_clock(-24h * call.days_ahead)
      if call.loses_record {
        host("cabin").edit_disk(disk => { _ = disk.files.swap_remove("inbox/.collector.json") })
      }
    }

    for options in ["--session {last_session() + 1}", ""] {
      id = store("hello")
      expect run_cabin(500, options: options).stdout == "{id}-mum.full\n0 messages still waiting\n"
    }
  })
}

// ## A damaged record

const record_path = "inbox/.collector.json"

// Puts a damaged record in the inbox. A call has to name it, and neither send nor change anything.
fn expect_refusal(damaged: [u8]) {
  host("cabin").write_file(record_path, damaged)
  files = files_in(host("cabin"), "inbox")
  sent = Udp.write.calls.size
  call = run_cabin(50_000)
  expect call.exit_code == 1 and call.stderr.contains(record_path)
  expect call.stderr.contains("Removing it loses no mail, though some may be paid for again")
  expect Udp.write.calls.size == sent and files_in(host("cabin"), "inbox") == files
}

fn remove_record() {
  host("cabin").edit_disk(disk => { _ = disk.files.swap_remove(record_path) })
  scenarios.wait(1s)  // The cabin now has only its clock to number a session by.
}

// Damages the record of a cabin that has a letter and some parts, and then removes it.
fn expect_recovery(damage: fn([u8]) -> List<u8>) {
  _ = store("hello", "--importance 100")
  text = "Snow. ".repeat(1_000)
  waiting = store(text)
  make_cut_call(50_000, _ => true)
  expect_refusal(damage(host("cabin").read_file_bytes(record_path) else panic("there's no record")))

  var expected = mail_in_inbox()
  expect expected.size == 1
  expected["{waiting}-mum.full"] = copy text.bytes
  remove_record()
  expect run_cabin(50_000).stdout.ends_with("0 messages still waiting\n")
  expect mail_in_inbox() == expected
}

test "a record that's cut short is named and left alone, and removing it loses no mail" {
  with_server(() => expect_recovery(_ => copy `{"ses`.bytes))
}

type Field = session | next_round | arrivals | id | version | count | parts | owed | finished
type Damage = cut(at: u16) | zeroed(at: u16) | mistyped(Field)

test "a record is named however it's damaged" (damage: Damage) {
  with_server(() => expect_recovery(record => match damage {
    :cut(at) => copy record[..Int(at) % record.size]
    :zeroed(at) => {
      position = Int(at) % record.size
      concat([record[..position], [0], record[position + 1..]])
    }
    :mistyped(field) => record.replace("\"{field.name}\":", "\"{field.name}\":true,\"was\":")
  }))
}

const prescription = "Take 10 mg a day. " + "x".repeat(1_000)

// Returns the id of a letter from Mum, of which the cabin holds the first of two parts.
fn hold_half_a_prescription() -> Text {
  id = store(prescription)
  expect lines_of(650, "--get {id}") == ["{id}: 1 of 2 parts"] + closing(10, 1)
  id
}

test "a record with one wrong bit is named, and once it's removed the letter arrives right" {
  with_server(() => {
    id = hold_half_a_prescription()
    record = host("cabin").read_file_bytes(record_path) else panic("there's no record")

    // One would make it 90 mg, and the other would leave it with no heading.
    for wrong in ["bXVtClRha2UgOTAg", "bXVtGlRha2UgMTAg"] {
      expect_refusal(record.replace("bXVtClRha2UgMTAg", wrong))
    }

    remove_record()
    expect lines_of(2_000) == ["{id}-mum.full", "0 messages still waiting"]
    expect host("cabin").read_file("inbox/{id}-mum.full") == prescription
  })
}

// ## Refused posts

fn time_in(lead: Duration) -> Moment { Moment.from_ms(scenarios.checkpoint().at) + lead }

// Met leaves a forecast on `wind`.
fn forecast(text: Str, options: Str = "") -> CommandResult {
  run_leave(text, "--topic wind {options}", from: "met")
}

// Makes a call with 1,000 bytes, and returns all that's then in the inbox.
fn texts_after_call() -> List<Text> {
  expect lines_of(1_000).last() == "0 messages still waiting"
  mail_in_inbox().values().map(bytes => bytes.utf8_lossy())
}

fn last_datagram() -> List<u8> {
  (Udp.write.calls.last() else panic("nothing was sent")).args.bytes
}

// Sends a datagram to the server from another address, and returns the reply.
fn resend(datagram: [u8]) -> List<u8> {
  scenarios.udp_connect_to("stranger", 8090)
  write_bytes("stranger", datagram, 1s).bytes()
}

test "a refused forecast isn't stored by leave's own second try" {
  with_server(() => {
    expect forecast("Gale").exit_code == 0
    scenarios.udp_listen_at("near", 7400)
    options = "--from met --keep 48h --topic wind --issued {time_in(5m + 2s)}"
    sender = host("town").start_command(
      "SENDER_KEY=key-of-the-sender --server server:7400 {options}",
      program: "leave",
      piped_input: "Calm".bytes,
    )

    // The first try's reply is held up until the second try has been answered.
    sender.close_input()
    replies = List.filled_by(2, _ => resend(write_bytes("near", [], 3s).bytes()))
    expect replies.all(reply => not reply.is_empty())
    _ = write_bytes("near", replies[0], 10ms)
    expect sender.wait_for_exit(1s) == 1 and sender.stderr().contains("refused")
    expect texts_after_call() == ["Gale"]
  })
}

test "a copy of a refused forecast isn't stored after a restart" {
  with_server(() => {
    expect forecast("Calm", "--issued {time_in(5m + 5s)}").stderr.contains("in the future")
    refused = last_datagram()
    expect forecast("Gale").exit_code == 0
    if each(true, false) { scenarios.kill() } else { scenarios.power_loss() }
    scenarios.start([])
    scenarios.wait(6s)
    expect not resend(refused).is_empty()
    expect forecast("Gale again").exit_code == 0
    expect texts_after_call() == ["Gale again"]
  })
}

test "a letter that was refused for lack of room is stored only if it's left again" {
  with_server(() => {
    for i in 0..250 { expect run_leave("{i}").exit_code == 0 }
    expect run_leave("Hello").stderr.contains("no room")
    refused = last_datagram()
    expect lines_of(50_000).size == 250 + 1
    expect not resend(refused).is_empty()
    expect lines_of(1_000) == ["0 messages still waiting"]
    expect_delivery("Hello", 1_000)
  })
}

test "a post that was refused by a clock that's ahead isn't stored once that's put right" {
  with_server(() => {
    expect forecast("Gale").exit_code == 0
    scenarios.main_host().move_clock(72h)
    expect forecast("Calm").stderr.contains("already expired")
    refused = last_datagram()
    scenarios.main_host().move_clock(-72h)
    expect not resend(refused).is_empty()
    expect texts_after_call() == ["Gale"]
  })
}

// ## A wrong clock

test "a forecast that was left while the clocks were a year ahead doesn't close its topic" {
  with_server(() => {
    machines = [scenarios.main_host(), host("town")]
    for machine in machines { machine.move_clock(24h * 365) }
    expect forecast("Calm").exit_code == 0
    for machine in machines { machine.move_clock(-24h * 365) }

    expect forecast("Gale").exit_code == 0
    breeze = forecast("Breeze", "--issued {time_in(-1h)}")
    expect breeze.stderr.contains("there's a newer forecast on that topic")
    expect texts_after_call() == ["Gale"]

    expect run_leave("Snow", "--topic sky --issued {time_in(4m)}", from: "met").exit_code == 0
    rain = run_leave("Rain", "--topic sky", from: "met")
    expect rain.stderr.contains("there's a newer forecast on that topic")
  })
}

// ## The senders' bytes

// Leaves a long message with this short version, and returns what the cabin saves of that.
fn short_as_saved(short: [u8], budget: Int) -> List<u8>? {
  argument = system.decode_file_name(short)  // as a program is given it
  id = store("L".repeat(900), shlex.join(["--short={argument}"]), from: "met")
  expect lines_of(budget) == ["{id}-met.short"] + closing(10, 1)
  host("cabin").read_file_bytes("inbox/{id}-met.short")
}

test "a short version has its sender's bytes, whether or not they're UTF-8" {
  with_server(() => {
    short = each(
      concat(["Gale, -5", [0xB0], "C"]),  // Latin-1
      concat(["Gale, -5", [0xC2]]),       // cut inside a character
      copy "\u{10FEB0}".bytes,
      copy "Gale, -5°C".bytes,
    )

    expect short_as_saved(short, 130) == short
  })
}

type ArgumentByte = u8 where it != 0
type Argument = List<ArgumentByte> where 1 <= it.size <= 40

test "any short version has its sender's bytes" (argument: Argument) {
  with_server(() => {
    short = argument.map(byte => u8(byte))
    expect short_as_saved(short, 300) == short
  })
}

// ## Options

// Runs a client with all of these options, and then with one of them again. That has to be named,
// and nothing sent.
fn expect_repeat_refused(program: Str, options: Str, repeat: Str) {
  keys = "CABIN_KEY=key-of-the-cabin SENDER_KEY=key-of-the-sender"
  run = host("town").run_command("{keys} {options} {repeat}", input: "hello", program: program)
  name = repeat.replace("=", " ").cut(' ').0
  expect run.exit_code == 2 and run.stderr.contains("{name} was given twice")
  expect Udp.write never called
}

test "the cabin refuses any option that's given twice, even with the same value" {
  with_server(() => {
    options = "--server server:8090 --budget 100 --inbox inbox --wait 1s --session 1"
    (request, repeat) = each(
      ("--get 1", "--get 2"),
      ("--get 1", "--get=1"),
      ("--list 5", "--list 5"),
      ("--min-importance 50", "--min-importance 50"),
      ("", "--budget 9000"),
      ("", "--server server:8090"),
      ("", "--inbox other"),
      ("", "--wait 2s"),
      ("", "--session 2"),
    )

    expect_repeat_refused("cabin", "{options} {request}", repeat)
  })
}

test "leave refuses any option that's given twice, even with the same value" {
  with_server(() => {
    options = "--server server:8090 --from mum --keep 1h --importance 100 --short hi --topic wind"
    repeat = each(
      "--importance 1",
      "--importance=100",
      "--server server:8090",
      "--from met",
      "--keep 2h",
      "--short hi",
      "--topic sky",
      "--issued 2027-01-02T00:00:00Z",
    )

    expect_repeat_refused("leave", "{options} --issued 2027-01-01T00:00:00Z", repeat)
  })
}
