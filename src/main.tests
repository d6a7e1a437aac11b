// These tests run the real main on a simulated network, disk and clock. They write and read frames
// by hand, so that they share nothing with the server's own code for that.
import codec
import server/scenarios {
  TestClient, anonymous, checkpoint, connect_to, power_loss, send_sigterm, set_disk_fault, start,
  write_bytes,
}
import ./helpers { hex }

with scenarios

const token = "0123456789abcdef0123456789abcdef"

const start_request = "68 04 07 00 00 00"
const start_confirmation = "68 04 0b 00 00 00"
const test_request = "68 04 43 00 00 00"
const test_reply = "68 04 83 00 00 00"
const interrogate_all = "64 01 06 00 ff ff 00 00 00 14"

fn with_server(flags: [Str], scenario: fn()) {
  var settings: List<Str> = ["--listen", "127.0.0.1:2404", "--http", "127.0.0.1:8090"]
  variable = "OPERATOR_TOKENS=ann:{token}"
  settings.push(variable)
  settings.extend(flags)
  scenarios.run(main, settings: settings, scenario)
}

fn operator() -> TestClient { anonymous().with_header("authorization", "Bearer {token}") }

// The ASDUs in the log, in hex.
fn logged() -> List<Text> {
  page = operator().get("/events?limit=1000")
  List.filled_by(page.int_at("entries.size"), i => page.text_at("entries.{i}.asdu"))
}

// ## Playing a turbine

fn spaced(bytes: [u8]) -> Text { bytes.map(byte => codec.hex([byte])).join(" ") }

fn number(count: Int) -> Text { spaced(u16(count % 32_768 * 2).le_bytes()) }

fn acknowledgment(count: Int) -> Text { "68 04 01 00 {number(count)}" }

fn data(sent: Int, received: Int, asdu: Str) -> Text {
  "68 {spaced([u8(4 + hex(asdu).size)])} {number(sent)} {number(received)} {spaced(hex(asdu))}"
}

// The ASDU that says that a turbine's point has turned on.
fn event(turbine: u8, point: Int) -> Text {
  codec.hex([1, 1, 3, 0, turbine, 0, u8(point), 0, 0, 1])
}

// The data frames with the numbers from `first` up to `end`. Each one's point is its number.
fn events(turbine: u8, first: Size, end: Size) -> Text {
  List.filled_by(end - first, i => data(first + i, 1, event(turbine, first + i))).join(" ")
}

// Sends frames on the named link, and returns what arrives first, followed by "closed" if it
// closes.
fn send(name: Str, text: Str, timeout: Duration = 500ms) -> Text {
  reply = write_bytes(name, hex(text), timeout)
  "{spaced(reply.bytes())}{if reply.is_closed() { " closed" } else { "" }}".trim()
}

fn connect(name: Str) {
  connect_to(name, 2404)
  expect send(name, "") == start_request
}

// Starts data transfer, and acknowledges the server's first data frame.
fn open_link(name: Str) {
  connect(name)
  expect send(name, start_confirmation) == data(0, 0, interrogate_all)
  expect send(name, acknowledgment(1)) == ""
}

// ## Logging and acknowledging

test "only an operator can read the log" {
  with_server([], () => {
    expect operator().get("/events").body == `{"entries":[],"next":0}`
    expect operator().get("/events?limit=1001").status() == 400
    expect anonymous().get("/events").status() == 401
    expect anonymous().with_header("authorization", "Bearer wrong").get("/events").status() == 401
  })
}

test "events are logged at once, and acknowledged each time that the window fills" {
  with_server(["-w", "3"], () => {
    open_link("a")
    expect send("a", events(7, 0, 2)) == ""
    expect logged() == [event(7, 0), event(7, 1)]
    expect send("a", events(7, 2, 10)) == [3, 6, 9].map(acknowledgment).join(" ")
    expect logged() == List.filled_by(10, i => event(7, i))
  })
}

test "a frame may arrive a byte at a time" {
  with_server(["-w", "1"], () => {
    open_link("a")
    expect events(7, 0, 1).words().map(byte => send("a", byte)).join("") == acknowledgment(1)
  })
}

test "an acknowledged event survives a power failure" {
  with_server(["-w", "2"], () => {
    open_link("a")
    expect send("a", events(7, 0, 2)) == acknowledgment(2)
    power_loss()
    start([])
    expect logged() == [event(7, 0), event(7, 1)]
  })
}

test "an event that can't be logged isn't acknowledged, and its link closes" {
  with_server(["-w", "2"], () => {
    open_link("a")
    expect send("a", events(7, 0, 1)) == ""
    set_disk_fault(:full)
    expect send("a", events(7, 1, 2)) == "{acknowledgment(1)} closed"

    set_disk_fault(:ok)
    open_link("again")
    expect send("again", events(8, 0, 2)) == acknowledgment(2)
    expect logged() == [event(7, 0), event(8, 0), event(8, 1)]
  })
}

test "a shutdown acknowledges what has been logged" {
  with_server([], () => {
    open_link("a")
    expect send("a", events(7, 0, 2)) == ""
    since = checkpoint()
    send_sigterm()
    expect since.exit_codes() == [0]
    expect send("a", "") == "{acknowledgment(2)} closed"
  })
}

// ## Links that break the protocol

test "a bad frame closes its own link, and nothing from it on is logged" {
  (bad_frame, reason) = each(
    (events(7, 2, 3), "frame 2 arrived in place of frame 1"),
    (events(7, 0, 1), "frame 0 arrived in place of frame 1"),
    (acknowledgment(2), "the acknowledgment 2 was out of sequence"),
    (data(1, 0, event(7, 1)), "the acknowledgment 0 was out of sequence"),
    ("68 01", "a frame was malformed"),
    (start_request, "an unexpected start frame arrived"),
  )

  with_server(["-w", "2"], () => {
    open_link("bad")
    open_link("healthy")
    since = checkpoint()
    expect send("bad", "{events(7, 0, 1)} {bad_frame} {events(7, 1, 2)}")
      == "{acknowledgment(1)} closed"
    expect since.was_logged(reason)

    expect send("healthy", events(8, 0, 2)) == acknowledgment(2)
    expect logged() == [event(7, 0), event(8, 0), event(8, 1)]
  })
}

test "before data transfer starts, a turbine may test the link but not send events" {
  with_server([], () => {
    connect("a")
    expect send("a", "{test_request} {test_request}") == "{test_reply} {test_reply}"
    expect send("a", events(7, 0, 1)) == "closed"
    expect logged() == []
  })
}
