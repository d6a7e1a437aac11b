// Starts the built server on a large log from before the farm's state was kept, and times what it
// says. The test runner sets PROGRAM and PORT.
import exec
import net
import settings
import /src/asdu { Asdu }
import ./old_log

const entry_count = 600_000
const token = "0123456789abcdef0123456789abcdef"

// 48 floats from turbine 7.
fn floats() -> Asdu {
  var bytes: List<u8> = [13, 0x80 | 48, 3, 0, 7, 0, 0, 0, 0]
  for _ in 0..48 { bytes.extend([0, 0x90, 0xbb, 0x44, 0]) }
  Asdu { bytes }
}

// Starts the server and stops it again. Returns its standard error up to when it listened, with the
// time of each line.
fn start(as_of: Size) -> List<(Duration, Text)> {
  program = Env.get("PROGRAM") else panic("PROGRAM isn't set")
  port = settings.port("PORT") else panic("PORT isn't set")
  command = exec.any_program("env", [
    "OPERATOR_TOKENS=ann:{token}",
    "{program}",
    "--listen",
    "127.0.0.1:{port}",
    "--http",
    "127.0.0.1:{port + 1}",
  ])

  began = Clock.monotonic()
  :started(server) = exec.start(command, exec.Start { error: :pipe }) else panic("it didn't start")
  errors = Exec.stream(server, :error) else panic("it has no pipe")
  var lines = List<(Duration, Text)>()
  while not lines.any(((_, line)) => line.contains("http: listening")) {
    bytes = errors.next() else panic("it exited after {lines}")
    for line in bytes.utf8_lossy().lines() { lines.push((Clock.monotonic() - began, line)) }
  }

  client = net.connect("127.0.0.1", port + 1)
  client.add(
    "GET /state?limit=1 HTTP/1.1\r\nHost: localhost\r\nAuthorization: Bearer {token}\r\n\r\n".bytes
  )
  reply = (client.next() else []).utf8_lossy()
  if not reply.contains("\"as_of\":{as_of},") { panic("it replied {reply}") }
  if exec.stop(server, :term, 60s) is not :exited(0) { panic("it didn't stop cleanly") }
  lines
}

fn main() {
  old_log.write_repeatedly(List.filled(1_000, floats()), times: entry_count / 1_000)
  lines = start(entry_count)
  for (at, line) in lines { Console.print("{at}: {line}") }
  if lines.any(((_, line)) => line.contains("slower")) { panic("it worked a slower way") }

  // Before this, the store checks the index, only because another program wrote it.
  first = lines.find_where(((_, line)) => line.contains("reading an older log"))
    else panic("it didn't say that it's reading")
  var last_at = lines[first].0, last_count = -1
  for (at, line) in lines[first..] {
    if at - last_at > 5s { panic("it said no count from {last_at} to {at}") }
    (before, after) = line.cut_text(" of {entry_count} entries")
    if after is none { continue }
    count = before.words().last()?.to_int() else panic("that's no count: {line}")
    if count <= last_count { panic("the count didn't rise: {line}") }
    (last_at, last_count) = (at, count)
  }

  if last_count != entry_count { panic("the last count was {last_count}") }
  if start(entry_count).any(((_, line)) => line.contains("older log")) { panic("it said so again") }
}
