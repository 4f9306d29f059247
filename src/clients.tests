// These tests run the server and its clients together, on simulated machines. A helper that
// only one section uses is at its head, and the rest are in client_helpers.tests.
import shlex
import system
import server/scenarios { host, stored_rows, write_bytes }
import /share/posting { Outcome }
import ./cabin/damage { Damage }
import ./client_helpers {
  Files, back_up, cabin_command, closing, expect_delivery, files_in, last_datagram, last_session,
  leave_a_rush, leave_command, leave_mail, leave_warning_and_greetings, mail_in_inbox,
  make_cut_call, next_poll, outcome_of_copy, record_path, relay_port, remove_record, resend,
  restore, run_cabin, run_leave, run_leave_on_wind, texts_after_call, server_command, time_in,
  with_server,
}

with scenarios

// ## Leaving mail and calling for it

test "leave says whether the message was stored" {
  with_server(() => {
    expect run_leave("gale", "--topic wind").stdout.starts_with("stored as ")

    late = run_leave("calm", "--topic wind --issued 2027-01-01T00:00:00Z")
    expect late.exit_code == 1 and late.stderr.contains("there's a newer forecast")

    stranger = run_leave("hello", key: "not-the-right-key")
    expect stranger.exit_code == 1 and stranger.stderr.contains("no answer")

    expect run_leave("").exit_code == 1
    expect run_leave("hello", "--importance 101").exit_code == 2
    expect stored_rows("messages").size == 1
  })
}

test "the cabin gets what fits, and the rest another day" {
  with_server(() => {
    news = "All the news from town. ".repeat(100)
    letter = leave_mail(news, "--short 'All well'")
    gale = leave_mail("Gale from the north", "--topic wind --importance 80")

    ending = "highest importance waiting: 10\n1 message still waiting\n"
    expect run_cabin(500).stdout == "{gale}-mum-wind.full\n{letter}-mum.short\n{ending}"
    expect host("cabin").read_file("inbox/{letter}-mum.short") == "All well"
    expect run_cabin(500).stdout == ending
    expect run_cabin(5_000).stdout == "{letter}-mum.full\n0 messages still waiting\n"
    expect host("cabin").read_file("inbox/{letter}-mum.full") == news
  })
}

test "a cabin that can't hear the server gives up, and loses nothing" {
  with_server(() => {
    id = leave_mail("hello")
    scenarios.main_host().block_traffic_to(host("cabin"))
    call = run_cabin(200)
    expect call.exit_code == 1 and call.stderr.contains("no answer")

    scenarios.heal_network()
    expect run_cabin(200).stdout == "{id}-mum.full\n0 messages still waiting\n"
  })
}

test "a call that repeats an earlier one's session number doesn't get its larger budget" {
  with_server(() => {
    began = scenarios.checkpoint().at
    expect run_cabin(50_000, inbox: "old").exit_code == 0
    id = leave_mail("Snow. ".repeat(1_000))

    // A new inbox has only the clock to go by, and that's back where it was.
    host("cabin").move_clock(Duration.from_ms(began - scenarios.checkpoint().at))
    expect run_cabin(100).bill() <= 100
    expect run_cabin(50_000).stdout == "{id}-mum.full\n0 messages still waiting\n"
  })
}

test "whatever fails at either end, the message ends up in the inbox" {
  with_server(() => {
    text = "Snow. ".repeat(100)
    id = leave_mail(text)
    _ = simulate(() => run_cabin(1_000))
    host("cabin").power_loss()
    host("cabin").start()
    expect run_cabin(1_000).stdout.ends_with("0 messages still waiting\n")
    expect host("cabin").read_file("inbox/{id}-mum.full") == text
  })
}

test "a second server can't use the same data folder, and the first goes on" {
  with_server(() => {
    id = leave_mail("hello")
    expect scenarios.run_command(server_command(port: 8091)).exit_code == 3
    expect run_cabin(500).lines() == ["{id}-mum.full", "0 messages still waiting"]
  })
}

test "a second call can't use the same inbox, until the first has ended" {
  with_server(() => {
    id = leave_mail("hello")
    scenarios.udp_listen_at("near", relay_port)
    first = host("cabin").start_command(cabin_command(500, port: relay_port), program: "cabin")
    expect not write_bytes("near", [], 1s).bytes().is_empty()

    sent = Udp.write.calls.size
    second = run_cabin(500)
    expect second.exit_code == 1 and second.stderr.contains("inbox/.lock")
    expect Udp.write.calls.size == sent

    first.signal(:kill)
    expect first.wait_for_exit(1s) is not none
    expect run_cabin(500).lines() == ["{id}-mum.full", "0 messages still waiting"]
  })
}

test "each version of a message has 1 to 16,000 bytes, or else nothing is sent" {
  with_server(() => {
    largest = "x".repeat(16_000)
    for run in [
      run_leave("{largest}x"),
      run_leave("hello", "--short {largest}x"),
      run_leave("hello", "--short ''"),
    ] {
      expect run.exit_code == 1 and run.stderr.contains("a message must have 1 to 16000 bytes")
    }

    expect Udp.write never called
    id = leave_mail(largest, "--short {largest}")
    expect run_cabin(500, "--list 1").lines()
      == ["{id} mum importance=10 needs=17678"] + closing(10, 1)
  })
}

test "a stored post is forgotten once it has expired and its own sender leaves another" {
  with_server(() => {
    id = leave_mail("Soon", keep: 2s).to_u64() else panic("an id is a number")
    post = last_datagram()
    scenarios.wait(3s)
    expect outcome_of_copy(post) == Outcome.stored(id)
    _ = leave_mail("x", from: "dad")
    expect outcome_of_copy(post) == Outcome.stored(id)
    _ = leave_mail("Later")
    expect outcome_of_copy(post) == Outcome.refused(:expired)
    expect texts_after_call() == ["x", "Later"]
  })
}

// ## Choosing what to fetch

test "a call says how important the mail that it left is" {
  with_server(() => {
    (warning, greetings) = leave_warning_and_greetings()
    saved = greetings.map(id => "{id}-sis.full\n").join("")
    expect run_cabin(1_000).stdout
      == "{saved}highest importance waiting: 100\n1 message still waiting\n"
    expect run_cabin(1_000).stdout == "{warning}-met-storm.full\n0 messages still waiting\n"
  })
}

test "a small call doesn't throw away parts that were paid for" {
  with_server(() => {
    text = "0123456789".repeat(1_000)
    id = leave_mail(text)
    make_cut_call(20_000, _ => true, count: 16)
    expect run_cabin(300).stdout == "highest importance waiting: 10\n1 message still waiting\n"
    expect run_cabin(300, "--list 1").lines()
      == ["{id} mum importance=10 needs={2_016 + 42}"] + closing(10, 1)
    expect run_cabin(2_100).stdout == "{id}-mum.full\n0 messages still waiting\n"
    expect host("cabin").read_file("inbox/{id}-mum.full") == text
  })
}

test "the parts of a letter that has expired are dropped by the next call with bytes to spare" {
  with_server(() => {
    _ = leave_mail("Snow. ".repeat(1_000))
    make_cut_call(20_000, _ => true)
    scenarios.move_clock(48h)
    for _ in 0..2 { expect next_poll().partial.size == 1 }
    expect run_cabin(47 + 42).stdout == "0 messages still waiting\n"
    expect next_poll().partial.is_empty()
  })
}

test "a named message comes first, and the best of the rest follows" {
  with_server(() => {
    (warning, greetings) = leave_warning_and_greetings()
    saved = ["{warning}-met-storm.full", "{greetings[0]}-sis.full", "{greetings[1]}-sis.full"]
    expect run_cabin(1_100, "--get {warning}").lines() == saved + closing(10, 10)
  })
}

test "named messages go in the order given, whatever their importance" {
  with_server(() => {
    a = leave_mail("A".repeat(1_000), "--importance 1")
    b = leave_mail("B".repeat(1_000), "--importance 100")
    expect run_cabin(1_800, "--get {a},{b},{a}").lines()
      == ["{a}-mum.full", "{b}: 1 of 2 parts"] + closing(100, 1)
  })
}

test "the largest message arrives by calls of 700 bytes" {
  with_server(() => {
    text = "0123456789".repeat(1_600)
    id = leave_mail(text)
    for held in 1..32 {
      expect run_cabin(700, "--get {id}").lines() == ["{id}: {held} of 32 parts"] + closing(10, 1)
    }

    expect run_cabin(700, "--get {id}").lines() == ["{id}-mum.full", "0 messages still waiting"]
    expect host("cabin").read_file("inbox/{id}-mum.full") == text
  })
}

test "a named forecast that has been superseded is gone, and its parts are dropped" {
  with_server(() => {
    letter = leave_mail("L".repeat(16_000))
    older = leave_mail("F".repeat(3_000), "--topic wind", from: "met")
    expect run_cabin(1_200, "--get {older}").lines() == ["{older}: 2 of 6 parts"] + closing(10, 2)

    newer = leave_mail("N".repeat(100), "--topic wind", from: "met")
    call = run_cabin(1_000, "--get {older}")
    expect call.lines() == ["{older}: gone", "{newer}-met-wind.full"] + closing(10, 1)
    expect call.costs == [47, 160, 42]
    expect next_poll().partial.is_empty()
    expect run_cabin(300, "--list 9").lines()
      == ["{letter} mum importance=10 needs={17_636 + 42}"] + closing(10, 1)
  })
}

test "a named forecast that has expired is gone" {
  with_server(() => {
    id = leave_mail("gale", "--topic wind")
    scenarios.move_clock(48h)
    expect run_cabin(1_000, "--get {id}").lines() == ["{id}: gone", "0 messages still waiting"]
  })
}

test "a list shows what's waiting, and brings none of it" {
  with_server(() => {
    (warning, greetings) = leave_warning_and_greetings()
    first = "{warning} met-storm importance=100 needs={912 + 42}"
    rest = greetings.map(id => "{id} sis importance=10 needs={59 + 42}")
    expect run_cabin(600, "--list 20").lines() == [first] + rest + closing(100, 13)
    expect run_cabin(600, "--list 1").lines() == [first] + closing(100, 13)
    expect mail_in_inbox().is_empty()
  })
}

test "a list confirms what the cabin owes, and gives each expiry to the second" {
  with_server(() => {
    for i in 0..8 { _ = leave_mail("Note {i}") }
    make_cut_call(5_000, _ => true)

    // It's 2027-03-02T09:00:00.6Z, and the letter is kept for two days.
    host("town").move_clock(Duration.from_ms(1_803_978_000_600 - scenarios.checkpoint().at))
    id = leave_mail("hello")
    line = "{id} mum importance=10 needs=102 expires=2027-03-04T09:00:00Z"
    call = run_cabin(500, "--list 9")
    expect call.exit_code == 0 and call.stdout == ([line] + closing(10, 1)).join("\n") + "\n"
  })
}

test "the budget that a list gives finishes a letter, and one byte less doesn't" {
  with_server(() => {
    text = "0123456789".repeat(500)
    id = leave_mail(text)
    expect run_cabin(300, "--list 1").lines()
      == ["{id} mum importance=10 needs={5_514 + 42}"] + closing(10, 1)
    expect run_cabin(4_000, "--get {id}").lines() == ["{id}: 7 of 10 parts"] + closing(10, 1)
    for _ in 0..2 { expect run_cabin(300).lines() == closing(10, 1) }
    scenarios.send_sigterm()
    scenarios.start([])
    expect run_cabin(300, "--list 1").lines()
      == ["{id} mum importance=10 needs={1_573 + 42}"] + closing(10, 1)
    expect mail_in_inbox().is_empty()
    if each(true, false) {
      expect run_cabin(1_573 + 42, "--get {id}").lines()
        == ["{id}-mum.full", "0 messages still waiting"]
      expect host("cabin").read_file("inbox/{id}-mum.full") == text
    } else {
      expect run_cabin(1_572 + 42, "--get {id}").lines() == ["{id}: 9 of 10 parts"] + closing(10, 1)
    }
  })
}

// ## Calling for important mail only

test "a minimum brings the warning, and leaves the greetings for a call without one" {
  with_server(() => {
    (warning, greetings) = leave_warning_and_greetings()
    first = run_cabin(1_000, "--min-importance 50")
    expect first.bill() == 954 and first.lines() == ["{warning}-met-storm.full"] + closing(10, 12)
    second = run_cabin(1_000, "--min-importance 50")
    expect second.bill() == 42 and second.lines() == closing(10, 12)
    expect run_cabin(1_000).lines()
      == greetings.map(id => "{id}-sis.full") + ["0 messages still waiting"]
  })
}

test "a letter of exactly the minimum qualifies, and the rest of the budget isn't spent" {
  with_server(() => {
    ids = [49, 50, 51].map(importance => leave_mail("hi{importance}", "--importance {importance}"))
    call = run_cabin(5_000, "--min-importance 50")
    expect call.bill() == 160
    expect call.lines() == ["{ids[2]}-mum.full", "{ids[1]}-mum.full"] + closing(49, 1)
  })
}

test "both versions of a letter qualify by the importance that its sender gave" {
  with_server(() => {
    id = leave_mail("L".repeat(5_000), "--importance 60 --short {"s".repeat(20)}")
    _ = leave_mail("hiya", "--importance 40", from: "sis")
    expect run_cabin(500, "--min-importance 60").lines() == ["{id}-mum.short"] + closing(60, 2)
    expect run_cabin(6_000, "--min-importance 60").lines() == ["{id}-mum.full"] + closing(40, 1)
  })
}

test "a list has, and is charged for, only the entries that meet the minimum" {
  with_server(() => {
    (warning, greetings) = leave_warning_and_greetings()
    first = "{warning} met-storm importance=100 needs=954"
    rest = greetings.map(id => "{id} sis importance=10 needs=101")
    above = run_cabin(600, "--list 20 --min-importance 11")
    expect above.bill() == 110 and above.lines() == [first] + closing(100, 13)
    all = run_cabin(600, "--list 20 --min-importance 10")
    expect all.bill() == 110 + 12 * 23 and all.lines() == [first] + rest + closing(100, 13)
  })
}

test "no mail that's below the minimum follows a named message" {
  with_server(() => {
    (warning, _) = leave_warning_and_greetings()
    call = run_cabin(1_100, "--get {warning} --min-importance 50")
    expect call.bill() == 954
    expect call.lines() == ["{warning}-met-storm.full"] + closing(10, 12)
  })
}

test "a named message comes for what a list says that it needs, even if it's below the minimum" {
  with_server(() => {
    (_, greetings) = leave_warning_and_greetings()
    call = run_cabin(each(101, 900), "--get {greetings[5]} --min-importance 50")
    expect call.bill() == 101
    expect call.lines() == ["{greetings[5]}-sis.full"] + closing(100, 12)
  })
}

test "a minimum of 1 is the same as none, and costs the same in both directions" {
  with_server(() => {
    (_, greetings) = leave_warning_and_greetings()
    earlier = Udp.write.calls.size
    call = run_cabin(1_000, each("", "--min-importance 1"))
    expect call.bill() == 12 * 59 + 42
    expect call.lines() == greetings.map(id => "{id}-sis.full") + closing(100, 1)
    expect Udp.write.calls[earlier].args.bytes.size == 13 + 8
  })
}

test "a call in which nothing qualifies confirms what the cabin owes, and keeps its parts" {
  with_server(() => {
    _ = leave_mail("hello", "--importance 20")
    text = "0123456789".repeat(500)
    id = leave_mail(text)
    make_cut_call(20_000, _ => true)
    expect stored_rows("messages").size == 2
    call = run_cabin(20_000, "--min-importance 50")
    expect call.bill() == 42
    expect call.lines() == closing(10, 1)
    expect run_cabin(1_573 + 42).lines() == ["{id}-mum.full", "0 messages still waiting"]
    expect host("cabin").read_file("inbox/{id}-mum.full") == text
  })
}

// ## Restores

test "a confirmation from before a restore or a wipe doesn't delete a new letter" {
  with_server(() => {
    (backup, times) = each((back_up(), 1), (Files(), 1), (Files(), 2))
    for _ in 0..times {
      leave_a_rush(i => "Note {i}")
      make_cut_call(5_000, _ => true)
      restore(backup)
    }

    expect mail_in_inbox().size >= 8
    expect_delivery("Ring the doctor", 5_000)
  })
}

test "parts from before a restore aren't joined to a new letter's" {
  with_server(() => {
    backup = back_up()
    leave_a_rush(_ => "A".repeat(900))
    make_cut_call(50_000, i => i % 2 == 0)
    restore(backup)
    expect mail_in_inbox().is_empty()
    expect_delivery("B".repeat(900), 50_000)
  })
}

// ## Session numbers

test "a cabin that's behind the server's last session is told of --session, which lets it in" {
  with_server(() => {
    expect last_session() == 0
    expect run_cabin(500, "--session 4000000000", inbox: "lost").exit_code == 0
    expect last_session() == 4_000_000_000
    id = leave_mail("hello")

    seconds = scenarios.checkpoint().at / 1_000
    shut_out = run_cabin(500)
    expect shut_out.exit_code == 1
    expect shut_out.stderr.contains("session {seconds}") and shut_out.stderr.contains("--session")

    expect run_cabin(500, "--session 4000000001").stdout
      == "{id}-mum.full\n0 messages still waiting\n"
    expect run_cabin(500).exit_code == 0 and last_session() == 4_000_000_002
    expect run_cabin(500, "--session 5").exit_code == 0 and last_session() == 4_000_000_003
  })
}

type DaysAhead = Int where -20_000 <= it <= 27_000  // from 1972 to 2101
data EarlierCall { days_ahead: DaysAhead, loses_record: Bool }
type EarlierCalls = List<EarlierCall> where it.size <= 3

test "whatever became of its clock and its record, one more than the last session lets a cabin in" (
  calls: EarlierCalls,
) {
  with_server(() => {
    for call in calls {
      host("cabin").move_clock(24h * call.days_ahead)
      _ = run_cabin(500, "--wait 100ms")
      host("cabin").move_clock(-24h * call.days_ahead)
      if call.loses_record { remove_record() }
    }

    for options in ["--session {last_session() + 1}", ""] {
      id = leave_mail("hello")
      expect run_cabin(500, options).stdout == "{id}-mum.full\n0 messages still waiting\n"
    }
  })
}

// ## A damaged record

// Puts a damaged record in the inbox. A call has to name it, and neither send nor change anything.
fn expect_refusal(damaged: [u8]) {
  host("cabin").write_file(record_path, damaged)
  files = files_in(host("cabin"), "inbox")
  sent = Udp.write.calls.size
  call = run_cabin(50_000)
  expect call.exit_code == 1 and call.stderr.contains(record_path)
  expect call.stderr.contains("Removing it loses no mail, though some may be paid for again")
  expect Udp.write.calls.size == sent and files_in(host("cabin"), "inbox") == files
}

// A cabin that has no record numbers its session by the clock's seconds.
fn wait_for_next_session_number() { scenarios.wait(1s) }

// Damages the record of a cabin that has a letter and some parts, and then removes it.
fn expect_recovery(damage: fn([u8]) -> List<u8>) {
  _ = leave_mail("hello", "--importance 100")
  text = "Snow. ".repeat(1_000)
  waiting = leave_mail(text)
  make_cut_call(50_000, _ => true)
  expect_refusal(damage(host("cabin").read_file_bytes(record_path) else panic("there's no record")))

  var expected = mail_in_inbox()
  expect expected.size == 1
  expected["{waiting}-mum.full"] = copy text.bytes
  remove_record()
  wait_for_next_session_number()
  expect run_cabin(50_000).stdout.ends_with("0 messages still waiting\n")
  expect mail_in_inbox() == expected
}

const prescription = "Take 10 mg a day. " + "x".repeat(1_000)

// Returns the id of a letter from Mum, of which the cabin holds the first of two parts.
fn hold_half_a_prescription() -> Text {
  id = leave_mail(prescription)
  expect run_cabin(650, "--get {id}").lines() == ["{id}: 1 of 2 parts"] + closing(10, 1)
  id
}

test "a record that's cut short is named and left alone, and removing it loses no mail" {
  with_server(() => expect_recovery(_ => copy `{"ses`.bytes))
}

test "a record is named however it's damaged" (damage: Damage) {
  with_server(() => expect_recovery(record => damage.done_to(record)))
}

test "a record with one wrong bit is named, and once it's removed the letter arrives right" {
  with_server(() => {
    id = hold_half_a_prescription()
    record = host("cabin").read_file_bytes(record_path) else panic("there's no record")

    // One would make it 90 mg, and the other would leave it with no heading.
    for wrong in ["bXVtClRha2UgOTAg", "bXVtGlRha2UgMTAg"] {
      expect_refusal(record.replace("bXVtClRha2UgMTAg", wrong))
    }

    remove_record()
    wait_for_next_session_number()
    expect run_cabin(2_000).lines() == ["{id}-mum.full", "0 messages still waiting"]
    expect host("cabin").read_file("inbox/{id}-mum.full") == prescription
  })
}

// ## Refused posts

test "a refused forecast isn't stored by leave's own second try" {
  with_server(() => {
    expect run_leave_on_wind("Gale").exit_code == 0
    scenarios.udp_listen_at("near", relay_port)
    sender = host("town").start_command(
      leave_command("--topic wind --issued {time_in(5m + 2s)}", from: "met", port: relay_port),
      program: "leave",
      piped_input: "Calm".bytes,
    )

    // The first try's reply is held up until the second try has been answered.
    sender.close_input()
    replies = List.filled_by(2, _ => resend(write_bytes("near", [], 3s).bytes()))
    expect replies.all(reply => not reply.is_empty())
    _ = write_bytes("near", replies[0], 10ms)
    expect sender.wait_for_exit(1s) == 1 and sender.stderr().contains("refused")
    expect texts_after_call() == ["Gale"]
  })
}

test "a copy of a refused forecast isn't stored after a restart" {
  with_server(() => {
    expect run_leave_on_wind("Calm", "--issued {time_in(5m + 5s)}").stderr.contains("in the future")
    refused = last_datagram()
    expect run_leave_on_wind("Gale").exit_code == 0
    if each(true, false) { scenarios.kill() } else { scenarios.power_loss() }
    scenarios.start([])
    scenarios.wait(6s)
    expect not resend(refused).is_empty()
    expect run_leave_on_wind("Gale again").exit_code == 0
    expect texts_after_call() == ["Gale again"]
  })
}

test "a letter that was refused for lack of room is stored only if it's left again" {
  with_server(() => {
    for i in 0..250 { expect run_leave("{i}").exit_code == 0 }
    expect run_leave("Hello").stderr.contains("no room")
    refused = last_datagram()
    expect run_cabin(50_000).lines().size == 250 + 1
    expect not resend(refused).is_empty()
    expect run_cabin(1_000).lines() == ["0 messages still waiting"]
    expect_delivery("Hello", 1_000)
  })
}

test "a post that was refused by a clock that's ahead isn't stored once that's put right" {
  with_server(() => {
    expect run_leave_on_wind("Gale").exit_code == 0
    scenarios.main_host().move_clock(72h)
    expect run_leave_on_wind("Calm").stderr.contains("already expired")
    refused = last_datagram()
    scenarios.main_host().move_clock(-72h)
    expect not resend(refused).is_empty()
    expect texts_after_call() == ["Gale"]
  })
}

// ## A wrong clock

test "a forecast that was left while the clocks were a year ahead doesn't close its topic" {
  with_server(() => {
    machines = [scenarios.main_host(), host("town")]
    for machine in machines { machine.move_clock(24h * 365) }
    expect run_leave_on_wind("Calm").exit_code == 0
    for machine in machines { machine.move_clock(-24h * 365) }

    expect run_leave_on_wind("Gale").exit_code == 0
    breeze = run_leave_on_wind("Breeze", "--issued {time_in(-1h)}")
    expect breeze.stderr.contains("there's a newer forecast on that topic")
    expect texts_after_call() == ["Gale"]

    expect run_leave("Snow", "--topic sky --issued {time_in(4m)}", from: "met").exit_code == 0
    rain = run_leave("Rain", "--topic sky", from: "met")
    expect rain.stderr.contains("there's a newer forecast on that topic")
  })
}

// ## The senders' bytes

// Leaves a long message with this short version, and returns what the cabin saves of that.
fn short_as_saved(short: [u8], budget: Int) -> List<u8>? {
  argument = system.decode_file_name(short)  // as a program is given it
  id = leave_mail("L".repeat(900), shlex.join(["--short={argument}"]), from: "met")
  expect run_cabin(budget).lines() == ["{id}-met.short"] + closing(10, 1)
  host("cabin").read_file_bytes("inbox/{id}-met.short")
}

test "a short version has its sender's bytes, whether or not they're UTF-8" {
  with_server(() => {
    short = each(
      concat(["Gale, -5", [0xB0], "C"]),  // Latin-1
      concat(["Gale, -5", [0xC2]]),       // cut inside a character
      copy "\u{10FEB0}".bytes,
      copy "Gale, -5°C".bytes,
    )

    expect short_as_saved(short, 130) == short
  })
}

type ArgumentByte = u8 where it != 0
type Argument = List<ArgumentByte> where 1 <= it.size <= 40

test "any short version has its sender's bytes" (argument: Argument) {
  with_server(() => {
    short = argument.map(byte => u8(byte))
    expect short_as_saved(short, 300) == short
  })
}

// ## Options

// Runs a client's command with one of its options again. That has to be named, and nothing sent.
fn expect_repeat_refused(program: Str, command: Str, repeat: Str) {
  run = host("town").run_command("{command} {repeat}", input: "hello", program: program)
  name = repeat.replace("=", " ").cut(' ').0
  expect run.exit_code == 2 and run.stderr.contains("{name} was given twice")
  expect Udp.write never called
}

test "a budget below 62 or a wait of 0s is a bad option, and a budget of 62 gets its answer" {
  with_server(() => {
    for (call, name) in [(run_cabin(61), "--budget"), (run_cabin(500, "--wait 0s"), "--wait")] {
      expect call.exit_code == 2 and call.stderr.contains(name)
    }

    expect Udp.write never called
    smallest = run_cabin(62)
    expect smallest.bill() == 42 and smallest.lines() == ["0 messages still waiting"]
  })
}

test "the cabin refuses any option that's given twice, even with the same value" {
  with_server(() => {
    (request, repeat) = each(
      ("--get 1", "--get 2"),
      ("--get 1", "--get=1"),
      ("--list 5", "--list 5"),
      ("--min-importance 50", "--min-importance 50"),
      ("", "--budget 9000"),
      ("", "--server server:8090"),
      ("", "--inbox other"),
      ("", "--wait 2s"),
      ("", "--session 2"),
    )

    expect_repeat_refused("cabin", cabin_command(100, "--wait 1s --session 1 {request}"), repeat)
  })
}

test "leave refuses any option that's given twice, even with the same value" {
  with_server(() => {
    options = "--importance 100 --short hi --topic wind --issued 2027-01-01T00:00:00Z"
    repeat = each(
      "--importance 1",
      "--importance=100",
      "--server server:8090",
      "--from met",
      "--keep 2h",
      "--short hi",
      "--topic sky",
      "--issued 2027-01-02T00:00:00Z",
    )

    expect_repeat_refused("leave", leave_command(options), repeat)
  })
}
