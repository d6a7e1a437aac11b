// What `GET /events` shows, and to whom.
import server/scenarios { anonymous }
import ./helpers/operator { operator }
import ./helpers/setup { with_server }
import ./helpers/turbine { open_link, send }
import ./helpers/wire { acknowledgment, data }

with scenarios

test "only an operator can read the log" {
  with_server([], () => {
    expect operator().get("/events").body == `{"entries":[],"next":0}`
    expect operator().get("/events?limit=1001").status() == 400
    expect anonymous().get("/events").status() == 401
    expect anonymous().with_header("authorization", "Bearer wrong").get("/events").status() == 401
  })
}

test "operators see events decoded, and an ASDU that can't be decoded is logged as it came" {
  with_server(["-w", "3"], () => {
    open_link("a")
    shutdown = data(0, 1, "1e 01 03 00 07 01 01 00 00 01 92 3b 1e 09 66 01 1b")
    unknown = data(1, 1, "7e 01 e9 00 08 00 aa")
    too_short = data(2, 1, "0d 01 01 00 08 00 64 00 00")
    expect send("a", "{shutdown} {unknown} {too_short}") == acknowledgment(3)

    page = operator().get("/events?turbine=263")
    expect page.int_at("entries.size") == 1 and page.text_at("entries.0.peer") == "127.0.0.1"
    expect page.contains(
      `"kind":"single_point","cause":"spontaneous","is_negative":false,"is_test":false`
    )
    expect page.json_at("entries.0.events")
      == `[{"point":1,"value":true,"flags":[],"time":"2027-01-06T09:30:15.250"}]`

    second = operator().get("/events?after=1&limit=1")
    expect second.contains(
      `"kind":"126","cause":"41","is_negative":true,"is_test":true,"asdu":"7e01e9000800aa"}],"next":2`
    )
    expect operator().get("/events?after=2").contains(`"is_test":false,"asdu":"0d0101000800640000"`)
  })
}
