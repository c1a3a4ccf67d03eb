// Tests of the options, and of shutting down. src/scenes/ has a file for each other topic.
import server/scenarios { checkpoint, run_command, send_sigterm, wait }
import ./scenes/clients { accepted, ask }

with scenarios

const addresses = "--snapshots 127.0.0.1:8091 --operators 127.0.0.1:8090"

// Runs the real main on a simulated network and clock, with the default --expiry if none is given.
pub fn with_server(scenario: fn(), expiry: Str? = none) {
  options = if expiry is some(given) { "{addresses} --expiry {given}" } else { "{addresses}" }
  scenarios.run(main, settings: options.words().list(), scenario)
}

test "--expiry says how long a silent service is kept" {
  with_server(expiry: "5s", () => {
    _ = accepted("shop", 1)
    wait(4s)
    expect ask("services").starts_with("shop: ")
    wait(2s)
    expect ask("services") == "end\n"
  })
}

test "an --expiry under 1s is refused, since expiry is only checked once a second" {
  expiry = each("999ms", "0s")
  scenarios.run(main, autostart: false, () => {
    ended = run_command("{addresses} --expiry {expiry}")
    expect ended.exit_code == 2 and ended.stdout == ""
    expect ended.stderr.contains("--expiry must be at least 1s")
  })
}

test "an --expiry of 1s is allowed" {
  with_server(expiry: "1s", () => {
    _ = accepted("shop", 1)
    expect ask("services").starts_with("shop: ")
    wait(2s)
    expect ask("services") == "end\n"
  })
}

test "a shutdown doesn't wait for an idle operator" {
  with_server(() => {
    expect ask("services") == "end\n"
    since = checkpoint()
    send_sigterm()
    expect since.exit_codes() == [0] and checkpoint().at - since.at < 1000
  })
}
