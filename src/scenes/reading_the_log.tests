// What `GET /events` shows, and to whom.
import server/scenarios { anonymous }
import ./helpers/operator { operator, points_of }
import ./helpers/setup { with_server }
import ./helpers/turbine { open_link, report, send }
import ./helpers/wire { acknowledgment, data, reading }

with scenarios

test "only an operator can read the log" {
  with_server([], () => {
    expect operator().get("/events").body == `{"entries":[],"next":0}`
    expect operator().get("/events?limit=1001").status() == 400
    expect anonymous().get("/events").status() == 401
    expect anonymous().with_header("authorization", "Bearer wrong").get("/events").status() == 401
  })
}

test "operators see events decoded, and an ASDU that can't be decoded is logged as it came" {
  with_server(["-w", "3"], () => {
    open_link("a")
    shutdown = data(0, 1, "1e 01 03 00 07 01 01 00 00 01 92 3b 1e 09 66 01 1b")
    unknown = data(1, 1, "7e 01 e9 00 08 00 aa")
    too_short = data(2, 1, "0d 01 01 00 08 00 64 00 00")
    expect send("a", "{shutdown} {unknown} {too_short}") == acknowledgment(3)

    page = operator().get("/events?turbine=263")
    expect page.int_at("entries.size") == 1 and page.text_at("entries.0.peer") == "127.0.0.1"
    expect page.contains(
      `"kind":"single_point","cause":"spontaneous","is_negative":false,"is_test":false`
    )
    expect page.json_at("entries.0.events")
      == `[{"point":1,"value":true,"flags":[],"time":"2027-01-06T09:30:15.250"}]`

    second = operator().get("/events?after=1&limit=1")
    expect second.contains(
      `"kind":"126","cause":"41","is_negative":true,"is_test":true,"asdu":"7e01e9000800aa"}],"next":2`
    )
    expect operator().get("/events?after=2").contains(`"is_test":false,"asdu":"0d0101000800640000"`)
  })
}

// The numbers of the entries on a page of the log, and its `next`.
fn page_at(query: Str) -> (List<Int>, Int) {
  page = operator().get("/events?{query}")
  ids = List.filled_by(page.int_at("entries.size"), i => page.int_at("entries.{i}.id"))
  (ids, page.int_at("next"))
}

test "the log is read by any address and in pages, and a bad value is refused" {
  with_server([], () => {
    open_link("a")
    expect report("a", 0, [7, 0, 65_535, 7].map(address => reading(address, 100, 1.0))) == ""
    expect page_at("turbine=0") == ([2], 2)
    expect page_at("turbine=65535") == ([3], 3)
    expect page_at("turbine=7&after=1&limit=1") == ([4], 4)
    expect page_at("turbine=8&after=1") == ([], 1)
    expect page_at("after=99") == ([], 99)
    for query in ["limit=0", "after=-1", "turbine=65536"] {
      expect operator().get("/events?{query}").status() == 400
    }
  })
}

test "a cause is shown by its name or else its number, and none makes a float a restart" {
  causes = [
    (1, "periodic"),
    (2, "background"),
    (4, "initialized"),
    (5, "requested"),
    (6, "6"),
    (11, "remote_command"),
    (12, "local_command"),
    (44, "unknown_type"),
    (45, "unknown_cause"),
    (46, "unknown_address"),
    (47, "unknown_point"),
    (63, "63"),
  ]

  with_server([], () => {
    open_link("a")
    floats = causes.map(((cause, _)) => reading(7, 100, F32(cause), cause.hex(2)))
    expect report("a", 0, floats) == acknowledgment(8)
    expect send("a", "", 10s) == acknowledgment(12) and send("a", "") == ""

    page = operator().get("/events")
    for i, (_, name) in causes { expect page.text_at("entries.{i}.cause") == name }
    expect points_of(7) == ["100=63 #12 fresh"]
  })
}
