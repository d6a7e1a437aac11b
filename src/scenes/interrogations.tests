// An operator asks a turbine for its state, within its link's send window.
import tasks
import server/scenarios { anonymous, close, wait }
import ./helpers/operator { ask, connected, logged_from, operator, points_of, standing }
import ./helpers/setup { short_timers, with_server }
import ./helpers/turbine { open_link, open_link_with, report, send }
import ./helpers/wire {
  acknowledgment, data, event, event_from_each, events, interrogation, reading,
}

with scenarios

test "an operator's request goes to that turbine alone, and its answer is logged" {
  with_server([], () => {
    open_link("a")
    open_link("b")
    expect send("b", events(8, 0, 1)) == "" and send("a", events(7, 0, 2)) == ""
    expect connected() == [7, 8]

    reply = operator().post("/turbines/7/interrogation", "")
    expect reply.status() == 202 and reply.int_at("after") == 3
    expect send("a", "") == data(1, 2, interrogation(7))  // This acknowledges its events too.
    expect send("b", "") == ""

    confirmed = data(2, 2, "64 01 07 00 07 00 00 00 00 14")
    power = data(3, 2, "0d 01 14 00 07 00 64 00 00 00 90 bb 44 00")
    finished = data(4, 2, "64 01 0a 00 07 00 00 00 00 14")
    expect send("a", "{confirmed} {power} {finished}") == ""

    page = operator().get("/events?turbine=7&after=3")
    expect List.filled_by(3, i => page.text_at("entries.{i}.cause"))
      == ["confirmed", "interrogated", "finished"]
    expect page.json_at("entries.1.events") == `[{"point":100,"value":1500.5,"flags":[]}]`
  })
}

test "a turbine that refuses an interrogation keeps its link and its values, and isn't asked again" {
  with_server(short_timers, () => {
    open_link_with("a", [reading(7, 100, 1500.0)])
    reply = operator().post("/turbines/7/interrogation", "")
    expect reply.status() == 202 and reply.int_at("after") == 1
    expect send("a", "") == data(1, 1, interrogation(7))

    expect send("a", data(1, 2, "64 01 47 00 07 00 00 00 00 14"), 1h) == acknowledgment(2)
    page = operator().get("/events?after=1")
    expect page.int_at("entries.0.id") == 2
    expect page.contains(`"kind":"interrogation","cause":"confirmed","is_negative":true`)
    expect send("a", "", 5s) == ""
    expect standing(7) == "connected" and points_of(7) == ["100=1500 #1 fresh"]
  })
}

test "only an operator can ask, and only about a turbine that's connected" {
  with_server([], () => {
    open_link("a")
    expect send(
      "a",
      "{events(7, 0, 1)} {data(1, 1, "64 01 07 00 ff ff 00 00 00 14")} {events(0, 2, 3)}",
    ) == ""
    expect connected() == [7]
    expect anonymous().get("/turbines").status() == 401
    expect anonymous().post("/turbines/7/interrogation", "").status() == 401
    for turbine in [0, 8, 65_535, 65_543] { expect ask(turbine) == 404 }
    expect send("a", "") == ""

    close("a")
    wait(1s)
    expect connected() == [] and ask(7) == 404
  })
}

test "requests wait while the send window is full, and a repeated one is sent once" {
  with_server(["-k", "2", "-w", "4"], () => {
    open_link("gateway")
    expect report("gateway", 0, event_from_each(1, 4)) == acknowledgment(4)

    for turbine in [1, 2, 3, 4, 3] { expect ask(turbine) == 202 }
    expect send("gateway", "") == "{data(1, 4, interrogation(1))} {data(2, 4, interrogation(2))}"
    expect send("gateway", acknowledgment(1)) == ""
    expect send("gateway", acknowledgment(2)) == data(3, 4, interrogation(3))
    expect send("gateway", acknowledgment(4)) == data(4, 4, interrogation(4))
  })
}

test "a request that's waiting is dropped when its link closes" {
  is_closed_by_turbine = each(true, false)
  with_server(["-k", "1", "-w", "1"], () => {
    open_link("old")
    expect send("old", events(7, 0, 1)) == acknowledgment(1)
    expect ask(7) == 202 and send("old", "") == data(1, 1, interrogation(7))
    expect ask(7) == 202 and send("old", "") == ""

    if is_closed_by_turbine {
      close("old")
    } else {
      // This makes room in the window just as the link ends.
      expect send("old", "{acknowledgment(2)} 68 01") == "closed"
    }

    open_link("new")
    expect connected() == []
    expect send("new", events(7, 0, 1)) == acknowledgment(1)
    expect send("new", "", 10s) == ""
    expect ask(7) == 202 and send("new", "") == data(1, 1, interrogation(7))
  })
}

test "a turbine that has reconnected can be asked, before and after its old link ends" {
  with_server(["-w", "1"], () => {
    for name in ["old", "new"] {
      open_link(name)
      expect send(name, events(7, 0, 1)) == acknowledgment(1)
    }

    expect ask(7) == 202 and send("new", "") == data(1, 1, interrogation(7))
    close("old")
    expect send("new", "") == data(2, 1, interrogation(7))
    expect ask(7) == 202 and send("new", "") == data(3, 1, interrogation(7))
  })
}

// With `only: []` there are no faults, and just the order of the server's tasks changes.
test "turbines and operators that act at once each get their own answers" {
  with_server(["-w", "2"], () => {
    for turbine in 1..=3 {
      open_link("{turbine}")
      expect send("{turbine}", events(turbine, 0, 2)) == acknowledgment(2)
    }

    replies = simulate(only: [], () => tasks.map_index(3, i => {
      turbine = i + 1
      (reply, status) =
        tasks.all(() => send("{turbine}", events(turbine, 2, 4)), () => ask(turbine))
      expect status == 202
      copy "{reply} {send("{turbine}", "")}".trim()
    }))

    for i, reply in replies {
      turbine = i + 1
      asked_first = "{data(1, 2, interrogation(turbine))} {acknowledgment(4)}"
      asked_last = "{acknowledgment(4)} {data(1, 4, interrogation(turbine))}"
      expect reply == asked_first or reply == asked_last
      expect logged_from(turbine) == List.filled_by(4, point => event(turbine, point))
    }
  })
}
