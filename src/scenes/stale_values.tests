// A value is stale once its link has closed or its turbine has restarted, and the state says why
// the link closed.
import time
import server/scenarios { checkpoint, close, kill, power_loss, set_disk_fault, start, wait }
import ./helpers/operator { operator, points_at, points_of, standing }
import ./helpers/setup { with_server }
import ./helpers/timed_turbine { TimedTurbine }
import ./helpers/turbine {
  open_link, report, send, send_without_reading, tests_to_block, tests_to_fill,
}
import ./helpers/wire {
  acknowledgment, data, event, event_from_each, events, interrogation, reading, restart,
  start_request, test_request,
}

with scenarios

// ## When a link closes

test "a turbine's state says when and why its link closed, and its values are then stale" {
  (text, seconds, reason) = each(
    ("", 35, "overdue"),                                   // It answers no test,
    ("68 04 43", 15, "overdue"),                           // stalls partway through a frame,
    (test_request.repeat(tests_to_block), 15, "overdue"),  // or stops reading.
    ("68 01", 0, "bad_frame"),
    (events(7, 2, 3), 0, "bad_frame"),
    (acknowledgment(2), 0, "bad_frame"),
    (start_request, 0, "bad_frame"),
  )

  with_server(["-w", "1"], () => {
    open_link("a")
    since = checkpoint()
    expect report("a", 0, [event(7, 1)]) == acknowledgment(1)
    send_without_reading("a", text)
    if seconds > 0 {
      wait(1s * (seconds - 1))
      expect standing(7) == "connected" and points_of(7) == ["1=true #1 fresh"]
    }

    wait(3s)
    expect standing(7) == reason and points_of(7) == ["1=true #1 stale"]
    at = time.parse(operator().get("/turbines/7/state").text_at("closed.at")) else panic("no time")
    expect seconds * 1000 <= at.ms() - since.at <= seconds * 1000 + 500
  })
}

test "when one of a turbine's links closes, only the values that it carried are stale" {
  with_server([], () => {
    for name in ["old", "new"] { open_link(name) }
    expect report("old", 0, [event(7, 1), reading(7, 100, 1500.5)]) == ""
    expect report("new", 0, [reading(7, 100, 1100.0)]) == ""
    close("old")
    expect send("new", "") == data(1, 1, interrogation(7))
    expect standing(7) == "connected" and points_of(7) == ["1=true #1 stale", "100=1100 #3 fresh"]
  })
}

test "a turbine has hung up if it closes its link, even partway through a frame or a reply" {
  text = each("", "68 04 43", test_request.repeat(tests_to_block))
  with_server(["-w", "1"], () => {
    open_link("a")
    expect report("a", 0, [event(7, 1)]) == acknowledgment(1)
    send_without_reading("a", text)
    wait(1s)
    close("a")
    wait(1s)
    expect standing(7) == "hung_up" and points_of(7) == ["1=true #1 stale"]
  })
}

test "a link that couldn't log a turbine's first event is still its last link" {
  with_server(["-w", "1"], () => {
    open_link("old")
    expect report("old", 0, [event(7, 1)]) == acknowledgment(1)
    expect send("old", "68 01") == "closed" and standing(7) == "bad_frame"

    open_link("new")
    set_disk_fault(:full)
    expect report("new", 0, [event(7, 2)]) == "closed"
    expect standing(7) == "log_failed" and points_of(7) == ["1=true #1 stale"]
  })
}

test "a link's values are stale while its last acknowledgment waits for the turbine to read" {
  with_server([], () => {
    var turbine = TimedTurbine()
    turbine.send_events(1)
    turbine.send(test_request.repeat(tests_to_fill))
    wait(1s)
    turbine.send("68 01")
    wait(1s)
    expect standing(7) == "connected" and points_of(7) == ["0=true #1 stale"]
    wait(15s)
    expect standing(7) == "bad_frame"
  })
}

// ## When a turbine restarts

test "a restart that isn't a test makes each value stale until it's reported again" {
  with_server([], () => {
    open_link("a")
    expect report("a", 0, [event(7, 1), reading(7, 100, 1100.0)]) == ""
    expect report("a", 2, [restart(7, "84")]) == ""
    expect points_of(7) == ["1=true #1 fresh", "100=1100 #2 fresh"]

    expect report("a", 3, [restart(7)]) == data(1, 4, interrogation(7))
    expect points_of(7) == ["1=true #1 stale", "100=1100 #2 stale"]
    expect send("a", data(4, 2, "01 01 03 00 07 00 01 00 00 00")) == ""
    expect points_of(7) == ["1=false #5 fresh", "100=1100 #2 stale"]
    expect send("a", "", 10s) == acknowledgment(5)
  })
}

test "a restart makes only that turbine's earlier values stale, and it's asked on each of its links" {
  with_server([], () => {
    for name in ["old", "new", "other"] { open_link(name) }
    expect report("old", 0, [event(7, 1)]) == "" and report("other", 0, [event(8, 1)]) == ""

    // These share a write. The restart is the first that this link has carried for its turbine.
    asdus = [event(9, 1), restart(7), event(7, 2), restart(0), restart(9, "44")]
    expect report("new", 0, asdus) == data(1, 5, interrogation(7))
    expect send("old", "") == "{test_request} {data(1, 1, interrogation(7))}"
    expect send("other", "") == ""
    expect points_of(7) == ["1=true #1 stale", "2=true #5 fresh"]
    expect points_of(8) == ["1=true #2 fresh"] and points_of(9) == ["1=true #3 fresh"]
  })
}

test "a restart that closes its link, as a turbine too many, is still asked about on another" {
  with_server(["-w", "1024"], () => {
    for name in ["own", "gateway"] { open_link(name) }
    expect report("own", 0, [event(7, 1)]) == ""
    others = event_from_each(8, 1_024)
    expect report("gateway", 0, others) == acknowledgment(1_024)
    expect report("gateway", 1_024, [restart(7)]) == "{acknowledgment(1_025)} closed"
    expect send("own", "") == "{test_request} {data(1, 1, interrogation(7))}"
    expect standing(7) == "connected" and points_of(7) == ["1=true #1 stale"]
  })
}

// ## When the server restarts

test "a value from before the server restarted is stale, though a new link has its link's id" {
  with_server(["-w", "1"], () => {
    open_link("before")
    expect report("before", 0, [event(7, 1)]) == acknowledgment(1)
    power_loss()
    start([])
    open_link("after")
    expect report("after", 0, [event(7, 2)]) == acknowledgment(1)
    expect points_of(7) == ["1=true #1 stale", "2=true #2 fresh"]
  })
}

test "after a kill, every value is kept but stale, and no turbine has a closing" {
  with_server([], () => {
    for name in ["open", "closed"] { open_link(name) }
    expect report("closed", 0, [reading(8, 100, 700.0)]) == ""
    expect send("closed", "68 01") == "{acknowledgment(1)} closed"
    expect report("open", 0, [reading(7, 100, 1100.0), restart(7), event(7, 1)])
      == data(1, 3, interrogation(7))

    kill()
    start([])
    both = "/state?points=100,1,100"
    expect operator().get(both).int_at("as_of") == 4
    expect points_at(both, "turbines.0.points") == ["1=true #4 stale", "100=1100 #2 stale"]
    expect points_at(both, "turbines.1.points") == ["100=700 #1 stale"]
    expect standing(7) == "not seen" and standing(8) == "not seen"
  })
}

test "a value that's reported again after a kill is fresh until its new link closes" {
  with_server([], () => {
    open_link("before")
    expect report("before", 0, [reading(8, 100, 700.0)]) == ""
    kill()
    start([])

    open_link("after")
    expect report("after", 0, [reading(8, 100, 650.0)]) == ""
    wait(34s)
    expect standing(8) == "connected" and points_of(8) == ["100=650 #2 fresh"]
    wait(1s)
    expect standing(8) == "overdue" and points_of(8) == ["100=650 #2 stale"]
  })
}
