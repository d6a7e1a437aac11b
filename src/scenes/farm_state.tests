// The routes that show each point's last value, which is what the log says up to `as_of`.
import tasks
import server/scenarios { anonymous, power_loss, start, wait }
import ./helpers/operator {
  connected, entry_time, logged, operator, points_at, points_of, turbines_at,
}
import ./helpers/setup { with_server }
import ./helpers/turbine { open_link, report }
import ./helpers/wire {
  acknowledgment, acknowledgments, data, event, float_at, interrogation, reading, restart,
}

with scenarios

// ## A point's value

// 09:00 and 08:00 on 2027-01-06.
const at_nine = "00 00 00 09 66 01 1b"

const at_eight = "00 00 00 08 66 01 1b"

// Turbine 7 sets point 1 in entry 2, and point 100 in entries 1, 3 and 4.
fn play_first_readings() {
  open_link("A")
  expect report("A", 0, [
    reading(7, 100, 1500.5),
    event(7, 1),
    "24 01 03 00 07 00 {float_at(100, 1200.0)} {at_nine}",
    "24 02 03 00 07 00 {float_at(100, 900.0)} {at_eight} {float_at(100, 0.0)} {at_eight}",
  ]) == ""
}

test "a turbine's state has each point's last event, whatever that event's own time" {
  with_server([], () => {
    play_first_readings()
    expect operator().get("/turbines/7/state").body
      == [
        `{"as_of":4,"turbine":7,"is_connected":true,"last_logged_at":"T4","points":[`,
        `{"point":1,"kind":"single_point","value":true,"flags":[],`,
        `"entry":2,"logged_at":"T2","is_stale":false},`,
        `{"point":100,"kind":"float","value":0,"flags":[],"time":"2027-01-06T08:00:00.000",`,
        `"entry":4,"logged_at":"T4","is_stale":false}]}`,
      ].join("")
        .replace(`"T2"`, "\"{entry_time(2)}\"")
        .replace(`"T4"`, "\"{entry_time(4)}\"")
  })
}

test "a point takes the kind of its last event, from whichever link" {
  with_server([], () => {
    play_first_readings()
    open_link("B")
    expect report("B", 0, ["0b 01 03 00 07 00 64 00 00 4c 04 00"]) == ""
    expect points_of(7) == ["1=true #2 fresh", "100=1100 #5 fresh"]
    expect operator().get("/turbines/7/state").text_at("points.1.kind") == "scaled"
  })
}

// Follows those with entries 5 to 9: a test, a negative entry, one that's cut short, the end of an
// interrogation, and one from address 0.
fn play_entries_that_set_nothing() {
  play_first_readings()
  wait(1s)
  short = reading(7, 100, 7.0).trim_suffix(" 00")
  expect report("A", 4, [reading(7, 100, 5.0, "83"), reading(7, 100, 6.0, "43"), short]) == ""
  expect report("A", 7, ["64 01 0a 00 07 00 00 00 00 14"]) == acknowledgment(8)
  expect report("A", 8, [reading(0, 100, 9.0)]) == ""
}

test "entries that don't count change no point, and only a turbine with an entry is known" {
  with_server([], () => {
    play_entries_that_set_nothing()
    expect points_of(7) == ["1=true #2 fresh", "100=0 #4 fresh"]
    state = operator().get("/turbines/7/state")
    expect state.int_at("as_of") == 9 and state.text_at("last_logged_at") == entry_time(8)
    for turbine in [0, 8, 65_535, 65_543] {
      expect operator().get("/turbines/{turbine}/state").status() == 404
    }
  })
}

// ## The whole farm

test "the farm is empty until a turbine has an entry, and only an operator can see either route" {
  with_server([], () => {
    expect operator().get("/state").body == `{"as_of":0,"turbines":[]}`
    play_first_readings()
    for path in ["/state", "/turbines/7/state"] { expect anonymous().get(path).status() == 401 }
  })
}

test "the farm shows each named point once, for each known turbine, whether or not it's connected" {
  with_server([], () => {
    play_entries_that_set_nothing()
    open_link("B")
    invalid = "0d 01 03 00 08 00 {float_at(100, 700.0, "80")}"
    expect report("B", 0, [invalid]) == ""
    expect report("B", 2, [reading(8, 100, 800.0)]) == "{acknowledgment(1)} closed"

    both = "/state?points=100,1,100"
    farm = operator().get(both)
    expect farm.int_at("as_of") == 10 and turbines_at(both) == [7, 8] and connected() == [7]
    expect farm.json_at("turbines.0.is_connected") == "true"
    expect points_at(both, "turbines.0.points") == ["1=true #2 fresh", "100=0 #4 fresh"]
    closed_at = farm.text_at("turbines.1.closed.at")
    expect closed_at.size == "2027-01-06T09:30:15.250Z".size
    expect farm.json_at("turbines.1")
      == [
        `{"turbine":8,"is_connected":false,"closed":{"at":"END","reason":"bad_frame"},`,
        `"last_logged_at":"T10","points":[{"point":100,"kind":"float","value":700,`,
        `"flags":["invalid"],"entry":10,"logged_at":"T10","is_stale":true}]}`,
      ].join("")
        .replace("END", closed_at)
        .replace(`"T10"`, "\"{entry_time(10)}\"")
  })
}

// ## Pages

test "a turbine's points come in pages, from the lowest to the highest that there can be" {
  with_server([], () => {
    open_link("a")
    _ = report(
      "a",
      0,
      [0xff_ffff, 256, 0, 1].map(point => reading(7, point, 1.0)) + [event(6, 9), event(8, 0)],
    )
    for (query, points, next) in [
      ("limit=2", "0 1", some(1)),
      ("limit=2&after=0", "1 256", some(256)),
      ("limit=2&after=1", "256 16777215", none),
      ("after=300", "16777215", none),
    ] {
      path = "/turbines/7/state?{query}"
      expect points_at(path).map(text => copy text.cut('=').0).join(" ") == points
      expect operator()
        .get(path).body
        .ends_with(if next is some(n) { "],\"next\":{n}}" } else { "]}" })
    }

    expect points_at("/turbines/7/state?after=16777215") == []
    for query in [
      "limit=0", "limit=1001", "limit=", "after=-1", "after=16777216", "after=x", "after=",
    ] {
      expect operator().get("/turbines/7/state?{query}").status() == 400
    }

    expect anonymous().get("/turbines/7/state").status() == 401
  })
}

test "a page of one, on either route, has `next` only if more remain" {
  with_server([], () => {
    open_link("a")
    expect report("a", 0, [event(7, 1), restart(7), event(7, 100), event(8, 1)])
      == data(1, 4, interrogation(7))
    expect points_at("/turbines/7/state?limit=1") == ["1=true #1 stale"]
    expect operator().get("/turbines/7/state?limit=1").int_at("next") == 1
    expect points_at("/turbines/7/state?limit=1&after=1") == ["100=true #3 fresh"]
    expect not operator().get("/turbines/7/state?limit=1&after=1").contains(`"next"`)
    expect turbines_at("/state?limit=1") == [7]
    expect operator().get("/state?limit=1").body.ends_with(`"points":[]}],"next":7}`)
  })
}

fn numbers_to(end: Size) -> Text { List.filled_by(end, i => "{i}").join(",") }

test "the farm comes in pages of 100 unless it's asked, and a bad value is refused" {
  with_server(["-w", "101"], () => {
    open_link("a")
    expect report("a", 0, List.filled_by(101, i => event(101 - i, 0))) == acknowledgment(101)
    expect turbines_at("/state") == List.filled_by(100, i => i + 1)
    expect operator().get("/state").int_at("next") == 100
    for (query, count) in [
      ("after=100", 1),
      ("after=1", 100),
      ("limit=1000&after=0", 101),
      ("after=65535", 0),
    ] {
      expect turbines_at("/state?{query}").size == count
      expect not operator().get("/state?{query}").contains(`"next"`)
    }

    for points in ["{numbers_to(20)}", "{numbers_to(20)},0", "16777215,0"] {
      expect points_at("/state?points={points}", "turbines.0.points") == ["0=true #101 fresh"]
    }

    expect points_at("/state?points=", "turbines.0.points") == []
    for query in [
      "limit=0", "limit=1001", "after=65536", "after=-1", "after=", "points=-1", "points=1,",
      "points=1,,2", "points=1.0", "points=99999999999999999999999",
    ] {
      expect operator().get("/state?{query}").status() == 400
    }
  })
}

test "a request for too many points, or for one that can't exist, is refused with the limits" {
  with_server([], () => {
    for points in ["x", "16777216", "{numbers_to(21)}"] {
      reply = operator().get("/state?points={points}")
      expect reply.status() == 400
      expect reply.contains("points must be up to 20 numbers from 0 to 16777215, with commas")
    }
  })
}

// ## Races and failures

// Expects a reply about point 1 to be what the log says up to its `as_of`, which this returns. The
// log has only floats at that point.
fn expect_state_from_log(state: scenarios.Reply) -> Int {
  log = operator().get("/events")
  var last = Map<Int, Int>()
  for i in 0..state.int_at("as_of") { last[log.int_at("entries.{i}.turbine")] = i }

  expect state.int_at("turbines.size") == last.size
  for at, turbine in last.keys().sorted() {
    (i, point) = (last.get(turbine) else panic("it's a key"), "turbines.{at}.points.0")
    expect state.int_at("turbines.{at}.turbine") == turbine
    expect state.int_at("{point}.entry") == i + 1
    expect state.json_at("{point}.value") == log.json_at("entries.{i}.events.0.value")
  }

  state.int_at("as_of")
}

fn two_readings(turbine: Int) -> List<Text> {
  [1, 2].map(i => reading(turbine, 1, F32(turbine * 10 + i)))
}

test "a reply that races with turbines is the log up to its as_of, with all that was acknowledged" {
  with_server(["-w", "1"], () => {
    for turbine in 1..=2 { open_link("{turbine}") }
    replies = simulate(only: [], () => tasks.map_index(4, i => {
      if i < 2 {
        expect report("{i + 1}", 0, two_readings(i + 1)) == acknowledgments(2)
      }

      operator().get("/state?points=1")
    }))

    for i, reply in replies {
      _ = expect_state_from_log(reply)
      if i < 2 { expect reply.contains("\"value\":{(i + 1) * 10 + 2}") }
    }
  })
}

test "whatever fails, the farm's state is what the log says, and is stale after a restart" {
  with_server(["-w", "1"], () => {
    for turbine in 1..=2 { open_link("{turbine}") }
    _ = simulate(() => tasks.map_index(2, i => report("{i + 1}", 0, two_readings(i + 1))))
    _ = expect_state_from_log(operator().get("/state?points=1"))

    power_loss()
    start([])
    state = operator().get("/state?points=1")
    expect expect_state_from_log(state) == logged().size and not state.contains(`"is_stale":false`)
  })
}
