// Runs the real main on a simulated network, disk and clock.
import server/scenarios { Checkpoint, checkpoint, wait }
import /src/main

pub const turbine_port = 2404
pub const token = "0123456789abcdef0123456789abcdef"
const token_variable = "OPERATOR_TOKENS=ann:{token}"

// A scene's HTTP clients call port 8090.
pub const address_flags = "--listen 127.0.0.1:{turbine_port} --http 127.0.0.1:8090"

pub const short_timers: List<Str> = ["--t1", "2s", "--t2", "1s", "--t3", "60s"]

// The server's addresses and its operator's token, followed by these flags and variables.
pub fn settings_with(more: [Str]) -> List<Str> {
  var settings = address_flags.words().list()
  settings.push(token_variable)
  settings.extend(more)
  settings
}

pub fn with_server(flags: [Str], scenario: fn()) {
  scenarios.run(main.main, settings: settings_with(flags), scenario)
}

// The scenario starts the server itself. `run_command` is only given the token, and not the flags.
pub fn before_start(scenario: fn()) {
  scenarios.run(main.main, autostart: false, settings: settings_with([]), scenario)
}

pub fn wait_until(since: Checkpoint, elapsed: Duration) {
  wait(elapsed - 1ms * (checkpoint().at - since.at))
}
