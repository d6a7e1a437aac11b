// Plays turbines, each on a link that the test names.
import server/scenarios { Checkpoint, checkpoint, connect_to, write_bytes, write_bytes_until }
import /src/helpers { hex }
import ./setup { turbine_port }
import ./wire {
  acknowledgment, data, data_frames, interrogate_all, spaced, start_confirmation, start_request,
  test_reply, test_request,
}

// ## Sending and reading

// What the server sent, followed by "closed" if it closed the link.
fn describe(reply: scenarios.Reply) -> Text {
  "{spaced(reply.bytes())}{if reply.is_closed() { " closed" } else { "" }}".trim()
}

// Sends frames on the named link, and returns what arrives first.
pub fn send(name: Str, text: Str, timeout: Duration = 500ms) -> Text {
  describe(write_bytes(name, hex(text), timeout))
}

// Sends ASDUs, numbered from `first`, on a link that has acknowledged one data frame. Returns what
// the server sends.
pub fn report(name: Str, first: Size, asdus: [Text]) -> Text {
  send(name, data_frames(first, 1, asdus))
}

pub fn send_without_reading(name: Str, text: Str) {
  _ = write_bytes_until(name, hex(text), 0s, _ => true)
}

// Returns all that the server sends, until it has sent `ending` or closed the link.
pub fn read_through(name: Str, ending: Str) -> Text {
  describe(write_bytes_until(name, [], 1h, so_far => spaced(so_far.bytes()).contains(ending)))
}

// Expects the link to be silent until this many seconds after a checkpoint, and then to give this.
// A scene's own steps add just over 150 ms, as they do for a reply that comes at once.
pub fn expect_at(since: Checkpoint, seconds: Int, name: Str, expected: Str) {
  expect send(name, "", 1h) == expected
  elapsed_ms = checkpoint().at - since.at
  expect seconds * 1000 <= elapsed_ms <= seconds * 1000 + 155
}

// ## Not reading

// A scene's connection holds this many unread bytes, and the server's sends then wait.
const buffer_size = 65_536

// The replies to this many tests, of six bytes each, leave it no room for another frame.
pub const tests_to_fill = buffer_size / 6

// The replies to this many leave the server waiting for the turbine to read.
pub const tests_to_block = tests_to_fill * 3 / 2

// ## Opening a link

pub fn connect(name: Str) {
  connect_to(name, turbine_port)
  expect send(name, "") == start_request
}

// Starts data transfer, and acknowledges the server's first data frame.
pub fn open_link(name: Str) {
  connect(name)
  expect send(name, start_confirmation) == data(0, 0, interrogate_all)
  expect send(name, acknowledgment(1)) == ""
}

// Opens a link that carries these ASDUs, and waits for their acknowledgment.
pub fn open_link_with(name: Str, asdus: [Text]) {
  open_link(name)
  expect report(name, 0, asdus) == "" and send(name, "", 1h) == acknowledgment(asdus.size)
}

pub type Awaited = acknowledgment | test_reply

// Opens a link whose turbine has just been sent something that it has to reply to. Returns how many
// data frames the turbine has acknowledged.
pub fn open_link_awaiting(name: Str, awaited: Awaited) -> Int {
  connect(name)
  expect send(name, start_confirmation) == data(0, 0, interrogate_all)
  if awaited is :acknowledgment { return 0 }
  expect send(name, acknowledgment(1), 1h) == test_request
  1
}
