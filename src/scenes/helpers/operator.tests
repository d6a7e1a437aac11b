// Plays an operator, and puts the server's replies in a form that's short to compare.
import server/scenarios { TestClient, anonymous }
import /src/helpers { hex }
import ./setup { token }
import ./wire { spaced }

pub fn operator() -> TestClient { anonymous().with_header("authorization", "Bearer {token}") }

// ## The log

// The ASDUs in the log, spelled as those in wire.tests are.
pub fn logged() -> List<Text> {
  page = operator().get("/events?limit=1000")
  List.filled_by(page.int_at("entries.size"), i => spaced(hex(page.text_at("entries.{i}.asdu"))))
}

pub fn logged_from(turbine: Int) -> List<Text> {
  logged().filter(asdu => hex(asdu).le16(4) == u16(turbine))
}

pub fn entry_time(id: Int) -> Text {
  operator().get("/events?after={id - 1}").text_at("entries.0.logged_at")
}

// ## Turbines

pub fn connected() -> List<Int> {
  list = operator().get("/turbines")
  List.filled_by(list.int_at("turbines.size"), i => list.int_at("turbines.{i}.turbine"))
}

pub fn ask(turbine: Int) -> Int {
  operator().post("/turbines/{turbine}/interrogation", "").status()
}

// Returns "connected", or else why the turbine's last link closed.
pub fn standing(turbine: Int) -> Text {
  state = operator().get("/turbines/{turbine}/state")
  is_connected = state.json_at("is_connected") == "true"
  expect is_connected == connected().has(turbine)
  if not state.contains(`"closed"`) {
    return if is_connected { "connected" } else { "not seen" }
  }

  expect not is_connected
  state.text_at("closed.reason")
}

// ## The farm's state

// The turbines in a reply about the whole farm.
pub fn turbines_at(path: Str) -> List<Int> {
  reply = operator().get(path)
  List.filled_by(reply.int_at("turbines.size"), i => reply.int_at("turbines.{i}.turbine"))
}

// The points in a reply, each with its value, its entry and whether it's stale.
pub fn points_at(path: Str, field: Str = "points") -> List<Text> {
  reply = operator().get(path)
  List.filled_by(reply.int_at("{field}.size"), i => {
    parts = ["point", "value", "entry"].map(name => reply.json_at("{field}.{i}.{name}"))
    age = if reply.json_at("{field}.{i}.is_stale") == "true" { "stale" } else { "fresh" }
    "{parts[0]}={parts[1]} #{parts[2]} {age}"
  })
}

pub fn points_of(turbine: Int) -> List<Text> { points_at("/turbines/{turbine}/state") }
