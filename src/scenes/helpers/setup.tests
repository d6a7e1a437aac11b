// Runs the real main on a simulated network, disk and clock.
import server/scenarios { Checkpoint, checkpoint, wait }
import /src/main

pub const token = "0123456789abcdef0123456789abcdef"

pub const short_timers: List<Str> = ["--t1", "2s", "--t2", "1s", "--t3", "60s"]

pub fn with_server(flags: [Str], scenario: fn()) {
  var settings: List<Str> = ["--listen", "127.0.0.1:2404", "--http", "127.0.0.1:8090"]
  variable = "OPERATOR_TOKENS=ann:{token}"
  settings.push(variable)
  settings.extend(flags)
  scenarios.run(main.main, settings: settings, scenario)
}

pub fn wait_until(since: Checkpoint, elapsed: Duration) {
  wait(elapsed - 1ms * (checkpoint().at - since.at))
}
