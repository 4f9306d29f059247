// These tests run the server and its clients together, on simulated machines.
import server/scenarios { CommandResult, host, stored_rows }
import ./leave/main as leave
import ./main

with scenarios

fn with_server(scene: fn()) {
  scenarios.run(
    main.main,
    settings: [
      "--listen", "0.0.0.0:8090", "--data", "data", "CABIN_KEY=key-of-the-cabin",
      "SENDER_KEYS=mum:key-of-the-sender",
    ],
    other_programs: _ => leave.main(),
    scene,
  )
}

fn run_leave(text: Str, options: Str = "", key: Str = "key-of-the-sender") -> CommandResult {
  host("town").run_command(
    "SENDER_KEY={key} --server server:8090 --from mum --keep 48h {options}",
    input: text,
    program: "leave",
  )
}

test "leave says whether the message was stored" {
  with_server(() => {
    expect run_leave("gale", "--topic wind").stdout.starts_with("stored as ")

    late = run_leave("calm", "--topic wind --issued 2027-01-01T00:00:00Z")
    expect late.exit_code == 1 and late.stderr.contains("there's a newer forecast")

    stranger = run_leave("hello", key: "not-the-right-key")
    expect stranger.exit_code == 1 and stranger.stderr.contains("no answer")

    expect run_leave("").exit_code == 1
    expect run_leave("hello", "--importance 101").exit_code == 2
    expect stored_rows("messages").size == 1
  })
}
