// A link may have brought a late value, so when it closes, its turbines are interrogated on their
// other links.
import server/scenarios { checkpoint, close, send_sigterm, set_disk_fault, wait }
import ./helpers/operator { ask, connected, logged, points_of, standing }
import ./helpers/racers { Racer, ShortMs, has_overlapped, race }
import ./helpers/setup { short_timers, wait_until, with_server }
import ./helpers/timed_turbine { TimedTurbine }
import ./helpers/turbine {
  open_link, open_link_with, report, send, send_without_reading, tests_to_block, tests_to_fill,
}
import ./helpers/wire {
  acknowledgment, data, data_frames, event, event_from_each, events, interrogation, reading,
  restart, test_reply, test_request,
}

with scenarios

test "a late value from an old link is replaced once that link closes and the turbine answers" {
  hangs_up = each(false, true)
  (before, late, stopped) = (reading(8, 1, 1400.0), reading(8, 1, 1500.0), reading(8, 1, 0.0))
  with_server(short_timers, () => {
    open_link_with("A", [before])
    open_link("B")
    since = checkpoint()
    expect report("B", 0, [restart(8)]) == data(1, 1, interrogation(8))
    send_without_reading("B", data(1, 2, stopped))
    wait_until(since, 500ms)
    send_without_reading("A", data(1, 1, late))
    wait(100ms)
    expect points_of(8) == ["1=1500 #4 fresh"]

    if hangs_up { close("A") } else { expect send("B", "", 1h) == acknowledgment(2) }
    expect send("B", "", if hangs_up { 50ms } else { 1s }) == data(2, 2, interrogation(8))
    expect checkpoint().at - since.at <= 3000 and connected() == [8]
    expect points_of(8) == ["1=1500 #4 stale"]

    expect send("B", data(2, 3, stopped), 1h) == acknowledgment(3) and send("B", "", 10s) == ""
    expect points_of(8) == ["1=0 #5 fresh"]
    expect logged() == [before, restart(8), stopped, late, stopped]
  })
}

test "when the newer of two links hangs up, its value is stale until the older one answers" {
  with_server(short_timers, () => {
    for name in ["old", "new"] { open_link_with(name, [reading(7, 100, 1.0)]) }
    expect send("old", test_reply) == test_request
    expect report("new", 1, [reading(7, 100, 5.0)]) == ""
    close("new")

    expect send("old", "") == data(1, 1, interrogation(7))
    expect standing(7) == "connected" and points_of(7) == ["100=5 #3 stale"]
    expect send("old", data(1, 2, reading(7, 100, 6.0, "14")), 1h) == acknowledgment(2)
    expect send("old", "", 10s) == "" and points_of(7) == ["100=6 #4 fresh"]
  })
}

test "a gateway is asked about just the turbines that it shared with a link that closes" {
  with_server(short_timers, () => {
    open_link_with("G", [event(10, 1), event(11, 1), event(0, 1)])
    open_link("H")
    expect report("H", 0, [event(10, 1), event(0, 1)]) == ""
    expect send("G", test_reply) == test_request
    expect send("G", "", 3s) == "" and send("H", "") == acknowledgment(2)

    expect report("H", 3, [event(10, 1)]) == "closed"
    expect send("G", "") == data(1, 3, interrogation(10))
    expect send("G", acknowledgment(2), 10s) == "" and connected() == [10, 11]
  })
}

test "whyever a link closes, a turbine whose value it logged is asked on its other link" {
  too_many = data_frames(1, 1, event_from_each(8, 1_024))
  (text, reason) = each(
    ("", "the peer closed"),
    ("68 01", "a frame was malformed"),
    ("68 04 43", "the session was idle for too long"),
    (test_request.repeat(tests_to_block), "its peer didn't read anything for too long"),
    (events(7, 1, 2), "can't write the log"),
    (too_many, "it spoke for too many turbines"),
  )

  with_server(["-w", "1024", "--t1", "2s", "--t2", "1s"], () => {
    for name in ["stays", "closes"] { open_link_with(name, [event(7, 1)]) }
    expect send("stays", test_reply) == test_request
    since = checkpoint()
    if reason == "can't write the log" { set_disk_fault(:full) }
    if text.is_empty() { close("closes") } else { send_without_reading("closes", text) }

    expect send("stays", "", 3s) == data(1, 1, interrogation(7)) and since.was_logged(reason)
    expect send("stays", acknowledgment(2), 10s) == "" and connected() == [7]
  })
}

test "a closing's request waits for the send window, and merges with an operator's" {
  with_server(["-k", "1", "-w", "1"], () => {
    for name in ["old", "new"] {
      open_link(name)
      expect report(name, 0, [event(7, 1)]) == acknowledgment(1)
    }

    expect ask(7) == 202 and send("new", "") == data(1, 1, interrogation(7))
    close("old")
    expect send("new", "") == "" and ask(7) == 202
    expect send("new", acknowledgment(2)) == data(2, 1, interrogation(7))
    expect send("new", acknowledgment(3), 10s) == ""
  })
}

test "a closing's requests go out a window at a time, and no later link gets those that are left" {
  turbines = [21, 22, 23]
  with_server(["-k", "1", "-w", "3", "--t3", "60s"], () => {
    for name in ["G", "H"] {
      open_link(name)
      expect report(name, 0, event_from_each(21, 3)) == acknowledgment(3)
    }

    expect send("G", test_reply) == test_request
    close("G")
    heard = send("H", "")
    first = turbines.first_where(it => heard == data(1, 3, interrogation(it)))
    expect first is not none and send("H", "", 10s) == ""
    next = send("H", acknowledgment(2))
    expect turbines.any(it => it != first and next == data(2, 3, interrogation(it)))
    close("H")

    open_link("J")
    expect report("J", 0, event_from_each(21, 3)) == acknowledgment(3)
    expect send("J", "", 30s) == "" and connected() == turbines
  })
}

test "a closing's request comes once, and doesn't wait for that link's last acknowledgment" {
  with_server(["--t3", "1h"], () => {
    open_link_with("stays", [event(7, 1)])
    var turbine = TimedTurbine()
    turbine.send_events(1)
    turbine.send(test_request.repeat(tests_to_fill))
    wait(1s)
    expect send("stays", test_reply) == test_request
    turbine.send("68 01")
    expect send("stays", "") == data(1, 1, interrogation(7)) and connected() == [7, 7]
    expect send("stays", acknowledgment(2), 20s) == "" and connected() == [7]
  })
}

test "nobody is asked when a turbine's only link closes, or at a shutdown" {
  with_server(short_timers, () => {
    open_link_with("only", [event(12, 1)])
    for name in ["first", "second"] { open_link_with(name, [event(13, 1)]) }
    expect send("first", test_reply) == test_request
    close("only")
    for name in ["first", "second"] { expect send(name, "", 3s) == "" }

    simulate(only: [], send_sigterm)
    for name in ["first", "second"] { expect send(name, "") == "closed" }
  })
}

test "however a turbine's entries race, it's asked again if a link that closes may have outdated one" (
  racers: [Racer; 3],
  sync_ms: ShortMs,
) {
  set_time_limit(120s)
  with_server(["--t3", "1h"], () => {
    order = race(racers, sync_ms)
    for i, racer in racers {
      if racer.hangs_up { continue }
      is_asked = send("{i}", "").contains(interrogation(7))
      if order.any(other => racers[other].hangs_up and has_overlapped(racers, order, i, other)) {
        expect is_asked
      }

      if racers.all(other => not other.hangs_up) { expect not is_asked }
    }
  })
}
