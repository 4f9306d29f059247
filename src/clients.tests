// These tests run the server and its clients together, on simulated machines.
import server/scenarios { CommandResult, host, stored_rows }
import ./cabin/main as cabin
import ./leave/main as leave
import ./main

with scenarios

fn with_server(scene: fn()) {
  scenarios.run(
    main.main,
    settings: [
      "--listen", "0.0.0.0:8090", "--data", "data", "CABIN_KEY=key-of-the-cabin",
      "SENDER_KEYS=mum:key-of-the-sender",
    ],
    other_programs: name => {
      if name == "cabin" { return cabin.main() }
      leave.main()
    },
    scene,
  )
}

fn run_leave(text: Str, options: Str = "", key: Str = "key-of-the-sender") -> CommandResult {
  host("town").run_command(
    "SENDER_KEY={key} --server server:8090 --from mum --keep 48h {options}",
    input: text,
    program: "leave",
  )
}

test "leave says whether the message was stored" {
  with_server(() => {
    expect run_leave("gale", "--topic wind").stdout.starts_with("stored as ")

    late = run_leave("calm", "--topic wind --issued 2027-01-01T00:00:00Z")
    expect late.exit_code == 1 and late.stderr.contains("there's a newer forecast")

    stranger = run_leave("hello", key: "not-the-right-key")
    expect stranger.exit_code == 1 and stranger.stderr.contains("no answer")

    expect run_leave("").exit_code == 1
    expect run_leave("hello", "--importance 101").exit_code == 2
    expect stored_rows("messages").size == 1
  })
}

// Returns the message's id.
fn store(text: Str, options: Str = "") -> Text {
  run_leave(text, options).stdout.trim().trim_prefix("stored as ")
}

fn run_cabin(budget: Int, inbox: Str = "inbox") -> CommandResult {
  host("cabin").run_command(
    "CABIN_KEY=key-of-the-cabin --server server:8090 --inbox {inbox} --budget {budget}",
    program: "cabin",
  )
}

test "the cabin gets what fits, and the rest another day" {
  with_server(() => {
    news = "All the news from town. ".repeat(100)
    letter = store(news, "--short 'All well'")
    gale = store("Gale from the north", "--topic wind --importance 80")

    expect run_cabin(500).stdout
      == "{gale}-mum-wind.full\n{letter}-mum.short\n1 message still waiting\n"
    expect host("cabin").read_file("inbox/{letter}-mum.short") == "All well"
    expect run_cabin(500).stdout == "1 message still waiting\n"
    expect run_cabin(5_000).stdout == "{letter}-mum.full\n0 messages still waiting\n"
    expect host("cabin").read_file("inbox/{letter}-mum.full") == news
  })
}

test "a cabin that can't hear the server gives up, and loses nothing" {
  with_server(() => {
    id = store("hello")
    scenarios.main_host().block_traffic_to(host("cabin"))
    call = run_cabin(200)
    expect call.exit_code == 1 and call.stderr.contains("no answer")

    scenarios.heal_network()
    expect run_cabin(200).stdout == "{id}-mum.full\n0 messages still waiting\n"
  })
}

test "a call that repeats an earlier one's session number doesn't get its larger budget" {
  with_server(() => {
    began = scenarios.checkpoint().at
    expect run_cabin(50_000, inbox: "old").exit_code == 0
    id = store("Snow. ".repeat(1_000))

    // A new inbox has only the clock to go by, and that's back where it was.
    host("cabin").move_clock(Duration.from_ms(began - scenarios.checkpoint().at))
    earlier = Udp.reply.calls.size
    _ = run_cabin(100)
    expect Udp.reply.calls[earlier..].sum(call => 28 + call.args.bytes.size) <= 100
    expect run_cabin(50_000).stdout == "{id}-mum.full\n0 messages still waiting\n"
  })
}

test "whatever fails at either end, the message ends up in the inbox" {
  with_server(() => {
    text = "Snow. ".repeat(100)
    id = store(text)
    _ = simulate(() => run_cabin(1_000))
    host("cabin").power_loss()
    host("cabin").start()
    expect run_cabin(1_000).stdout.ends_with("0 messages still waiting\n")
    expect host("cabin").read_file("inbox/{id}-mum.full") == text
  })
}
