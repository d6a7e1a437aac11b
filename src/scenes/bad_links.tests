// A link that breaks the protocol, or speaks for too many turbines, closes and harms no other.
import server/scenarios { checkpoint, set_disk_fault, wait }
import ./helpers/operator { ask, logged, points_of, standing }
import ./helpers/setup { with_server }
import ./helpers/turbine { connect, open_link, open_link_awaiting, report, send }
import ./helpers/wire {
  acknowledgment, data, event, event_from_each, events, start_confirmation, start_request,
  test_reply, test_request,
}

with scenarios

test "a bad frame closes its own link, and nothing from it on is logged" {
  (bad_frame, reason) = each(
    (events(7, 2, 3), "frame 2 arrived in place of frame 1"),
    (events(7, 0, 1), "frame 0 arrived in place of frame 1"),
    (acknowledgment(2), "the acknowledgment 2 was out of sequence"),
    (data(1, 0, event(7, 1)), "the acknowledgment 0 was out of sequence"),
    ("68 01", "a frame was malformed"),
    (start_request, "an unexpected start frame arrived"),
    ("68 04 13 00 00 00", "an unexpected stop frame arrived"),
    ("68 04 23 00 00 00", "an unexpected stop_confirmed frame arrived"),
  )

  with_server(["-w", "2"], () => {
    open_link("bad")
    open_link("healthy")
    since = checkpoint()
    expect send("bad", "{events(7, 0, 1)} {bad_frame} {events(7, 1, 2)}")
      == "{acknowledgment(1)} closed"
    expect since.was_logged(reason)

    expect send("healthy", events(8, 0, 2)) == acknowledgment(2)
    expect logged() == [event(7, 0), event(8, 0), event(8, 1)]
  })
}

test "a bad frame closes its link, even if a reply is found behind it" {
  (bad_frame, reason) = each(
    (data(2, 0, event(7, 2)), "frame 2 arrived in place of frame 1"),
    (acknowledgment(2), "the acknowledgment 2 was out of sequence"),
    ("68 01", "an acknowledgment was overdue"),  // No frame can be read after a malformed one.
  )

  with_server([], () => {
    _ = open_link_awaiting("a", :acknowledgment)
    since = checkpoint()
    wait(14s)
    set_disk_fault(:slow(3s))
    expect send("a", data(0, 0, event(7, 0)), 100ms) == ""
    expect send("a", "{bad_frame} {events(7, 1, 2)}", 10s) == "{acknowledgment(1)} closed"
    expect since.was_logged(reason) and logged() == [event(7, 0)]
  })
}

test "before data transfer starts, a turbine may test the link but not send events" {
  with_server([], () => {
    connect("a")
    expect send("a", "{test_request} {test_request}") == "{test_reply} {test_reply}"
    expect send("a", events(7, 0, 1)) == "closed"
    expect logged() == []
  })
}

test "a stray test reply or start confirmation is ignored" {
  with_server(["-w", "1"], () => {
    open_link("a")
    expect send("a", "{test_reply} {start_confirmation} {events(7, 0, 1)}") == acknowledgment(1)
  })
}

test "a link may speak for 1,024 turbines, and closes after one more" {
  with_server(["-w", "1024"], () => {
    open_link("a")
    greetings = event_from_each(1, 1_025)
    expect report("a", 0, greetings[..1_024]) == acknowledgment(1_024)
    expect ask(1_024) == 202 and send("a", "") != ""
    expect report("a", 1_024, greetings[1_024..]) == "{acknowledgment(1_025)} closed"
    for turbine in [1, 1_025] {
      expect standing(turbine) == "too_many_turbines"
      expect points_of(turbine) == ["1=true #{turbine} stale"]
    }
  })
}
