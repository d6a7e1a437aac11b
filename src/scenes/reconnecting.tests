// When a turbine reconnects, its old links are tested, so that the dead ones close within t1.
import sim
import tasks
import server/scenarios {
  checkpoint, close, power_loss, set_disk_fault, start, wait, write_bytes_until,
}
import /src/helpers { hex }
import ./helpers/operator { ask, connected, logged, operator, points_of, standing }
import ./helpers/racers { Racer, ShortMs, has_overlapped, race }
import ./helpers/setup { short_timers, wait_until, with_server }
import ./helpers/turbine {
  expect_at, open_link, open_link_awaiting, open_link_with, read_through, report, send,
  send_without_reading,
}
import ./helpers/wire {
  acknowledgment, acknowledgments, data, event, event_from_each, events, interrogation, reading,
  test_reply, test_request,
}

with scenarios

fn expect_dropped(name: Str) { expect send(name, "") == "{test_request} closed" }

// ## Dead links

test "a dead link goes and its values become stale, while the new link carries on" {
  with_server(short_timers, () => {
    open_link_with("old", [event(7, 1), reading(7, 100, 1500.5)])
    open_link("new")
    since = checkpoint()
    expect report("new", 0, [reading(7, 100, 1200.0)]) == ""
    wait_until(since, 3s)
    expect connected() == [7] and since.was_logged("closed: a test reply was overdue")
    expect_dropped("old")
    expect operator().get("/turbines/7/state").int_at("as_of") == 3 and logged().size == 3
    expect standing(7) == "connected" and points_of(7) == ["1=true #1 stale", "100=1200 #3 fresh"]

    expect send("new", "") == "{acknowledgment(1)} {data(1, 1, interrogation(7))}"
    expect ask(7) == 202 and send("new", "") == data(2, 1, interrogation(7))
    expect send("new", acknowledgment(3), 50s) == "" and connected() == [7]
  })
}

test "when a turbine reconnects twice in a row, both dead links go, and no other turbine's" {
  with_server(short_timers, () => {
    open_link_with("other", [event(7, 1)])
    open_link_with("first", [reading(8, 100, 1.0)])
    for name in ["second", "third"] { open_link(name) }
    since = checkpoint()
    expect report("second", 0, [reading(8, 100, 2.0)]) == ""  // This takes half a second.
    expect report("third", 0, [reading(8, 100, 3.0)]) == ""
    wait_until(since, 3s)
    expect connected() == [7, 8]
    expect_dropped("first")
    expect send("second", "")
      == "{test_request} {acknowledgment(1)} {data(1, 1, interrogation(8))} closed"
    expect send("third", acknowledgment(3))
      == "{acknowledgment(1)} {data(1, 1, interrogation(8))} {data(2, 1, interrogation(8))}"
    expect send("third", "", 40s) == "" and connected() == [7, 8]
  })
}

test "a dead link goes even if the new link hangs up at once" {
  with_server(short_timers, () => {
    open_link_with("old", [reading(7, 1, 1.0)])
    open_link("new")
    since = checkpoint()
    expect send("new", data(0, 1, reading(7, 2, 2.0)), 10ms) == ""
    close("new")
    wait_until(since, 3s)
    expect standing(7) == "overdue" and points_of(7) == ["1=1 #1 stale", "2=2 #2 stale"]
    expect send("old", "") == "{test_request} {data(1, 1, interrogation(7))} closed"
  })
}

test "a dead link is gone t1 after its turbine's first entry of any sort on a new one" {
  sim.set_max_delay(0ms)  // So the entry is logged as it's sent.
  asdu =
    each(reading(7, 1, 2.0), reading(7, 1, 2.0, "83"), reading(7, 1, 2.0, "43"), "7e0003000700")
  with_server([], () => {
    for name in ["old", "new"] { open_link(name) }
    expect report("old", 0, [reading(7, 1, 1.0)]) == ""
    since = checkpoint()
    send_without_reading("new", data(0, 1, asdu))
    expect_at(since, 0, "old", test_request)
    expect send("old", "", 1h) == acknowledgment(1)
    expect_at(since, 15, "old", "closed")
    expect connected() == [7]
    expect send("new", "") == "{acknowledgment(1)} {data(1, 1, interrogation(7))}"
  })
}

test "an old link is tested even if its entry comes after the new link's" {
  is_answered = each(false, true)
  with_server(short_timers, () => {
    open_link("A")
    open_link_with("B", [reading(7, 2, 0.0)])
    since = checkpoint()
    expect report("A", 0, [reading(7, 1, 1500.0)]) == test_request
    if is_answered { send_without_reading("A", test_reply) }

    wait_until(since, 3s)
    expect send("A", "")
      == if is_answered { acknowledgment(1) } else { "{acknowledgment(1)} closed" }
    expect connected() == if is_answered { [7, 7] } else { [7] }
    expect send("B", "") == if is_answered { "" } else { data(1, 1, interrogation(7)) }
  })
}

// ## An old link's test

test "an old link that answers stays open, as a gateway's must, and is tested just once" {
  with_server(["-w", "1", "--t3", "1h"], () => {
    for name in ["gateway", "new"] { open_link(name) }
    expect report("gateway", 0, [event(7, 1), event(8, 1)]) == acknowledgments(2)
    expect report("new", 0, [event(7, 2)]) == acknowledgment(1)
    expect send("gateway", "") == test_request
    wait(14s)
    expect send("gateway", test_reply) == ""

    // Only a turbine's first entry on a link is a reconnection.
    expect report("new", 1, [event(7, 3)]) == acknowledgment(2)
    expect report("gateway", 2, [event(7, 4)]) == acknowledgment(3)
    expect send("gateway", "", 1m) == "" and send("new", "") == ""
    expect connected() == [7, 7, 8] and points_of(8) == ["1=true #2 fresh"]

    // It's tested again for its other turbine.
    expect report("new", 2, [event(8, 2)]) == acknowledgment(3)
    wait(16s)
    expect_dropped("gateway")
  })
}

test "an old link that sends events and no reply closes, and what it logged is acknowledged" {
  with_server(["-k", "1"], () => {
    for name in ["old", "new"] { open_link(name) }
    expect report("old", 0, [event(7, 0)]) == ""
    since = checkpoint()
    expect report("new", 0, [event(7, 9)]) == "" and send("old", "") == test_request
    expect send("old", "", 1h) == acknowledgment(1)
    expect ask(7) == 202 and send("old", "") == data(1, 1, interrogation(7))
    expect ask(7) == 202  // This one waits for room in the window.

    wait_until(since, 14s)
    expect report("old", 1, [event(7, 1)]) == ""
    wait_until(since, 15.1s)
    expect connected() == [7] and send("old", "") == "{acknowledgment(2)} closed"
    expect points_of(7) == ["0=true #1 stale", "1=true #3 stale", "9=true #2 fresh"]
  })
}

test "a test that's already waiting keeps its deadline, and its reply doesn't save a dead link" {
  is_answered = each(false, true)
  with_server(["-w", "1"], () => {
    _ = open_link_awaiting("old", :test_reply)
    tested = checkpoint()
    expect report("old", 0, [event(7, 1)]) == acknowledgment(1)
    wait(5s)
    open_link("new")
    reconnected = checkpoint()
    expect report("new", 0, [event(7, 2)]) == acknowledgment(1)
    expect send("old", if is_answered { test_reply } else { "" })
      == if is_answered { test_request } else { "" }

    if is_answered { wait_until(reconnected, 14.5s) } else { wait_until(tested, 14.5s) }
    expect connected() == [7, 7]
    wait(1s)
    expect connected() == [7] and send("old", "") == "closed"
  })
}

test "an old link that ends sooner keeps its own reason" {
  reason = each("bad_frame", "hung_up")
  with_server(["-w", "1"], () => {
    for name in ["old", "new"] {
      open_link(name)
      expect report(name, 0, [event(7, 1)]) == acknowledgment(1)
    }

    close("new")
    expect send("old", "") == "{test_request} {data(1, 1, interrogation(7))}"
    if reason == "hung_up" { close("old") } else { send_without_reading("old", "68 01") }
    wait(1s)
    expect standing(7) == reason
  })
}

test "an old link's test doesn't wait for its backlog, and a reply behind that counts" {
  is_answered = each(false, true)
  with_server(["-w", "1", "--t1", "3s", "--t2", "1s"], () => {
    for name in ["old", "new"] { open_link(name) }
    expect report("old", 0, [event(7, 0)]) == acknowledgment(1)
    set_disk_fault(:slow(200ms))
    send_without_reading("old", events(7, 1, 40))
    since = checkpoint()
    send_without_reading("new", events(7, 0, 1))
    wait_until(since, 1s)
    expect write_bytes_until("old", [], 0s, _ => true).bytes().contains(hex(test_request))

    if is_answered { send_without_reading("old", test_reply) }
    wait_until(since, 4s)
    expect connected() == if is_answered { [7, 7] } else { [7] }
    expect read_through("old", acknowledgment(40)).ends_with("closed") != is_answered
  })
}

// ## What counts as reconnecting

test "an entry that can't be decoded is a reconnection, though it sets no point" {
  with_server(short_timers, () => {
    open_link_with("old", [reading(7, 100, 700.0)])
    open_link("new")
    since = checkpoint()
    expect report("new", 0, [reading(7, 100, 1.0).trim_suffix(" 00")]) == ""
    wait_until(since, 3s)
    expect standing(7) == "connected" and points_of(7) == ["100=700 #1 stale"]
    expect_dropped("old")
    expect send("new", acknowledgment(2)) == "{acknowledgment(1)} {data(1, 1, interrogation(7))}"
    expect send("new", "", 40s) == "" and connected() == [7]
  })
}

test "links that share only the addresses 0 and 65,535 aren't tested" {
  with_server(short_timers, () => {
    no_turbines = [reading(0, 1, 1.0), reading(65_535, 1, 1.0)]
    open_link_with("a", [reading(7, 1, 1.0)] + no_turbines)
    open_link_with("b", [reading(8, 1, 1.0)] + no_turbines)
    expect send("a", "", 10s) == "" and send("b", "") == "" and points_of(7) == ["1=1 #1 fresh"]
    expect connected() == [7, 8]
  })
}

test "the old link is the one that opened earlier, and both stay open once it answers" {
  with_server(short_timers, () => {
    open_link("old")
    open_link_with("new", [reading(7, 1, 1.0)])
    expect report("old", 0, [reading(7, 1, 2.0)]) == test_request and send("old", test_reply) == ""
    expect send("new", "", 10s) == "" and send("old", "") == acknowledgment(1)
    expect connected() == [7, 7]
  })
}

test "a turbine that's one too many for its new link has still reconnected" {
  with_server(["-w", "1025", "--t1", "2s", "--t2", "1s"], () => {
    open_link_with("old", [event(7, 1)])
    open_link("gateway")
    others = event_from_each(8, 1_024)
    expect report("gateway", 0, others + [event(7, 2)]) == "{acknowledgment(1_025)} closed"
    wait(2s)
    expect standing(7) == "overdue"
    expect send("old", "") == "{test_request} {data(1, 1, interrogation(7))} closed"
  })
}

test "an event that isn't logged is no reconnection" {
  with_server(short_timers, () => {
    open_link_with("old", [event(7, 1)])
    for name in ["out of sequence", "no room"] { open_link(name) }
    expect report("out of sequence", 1, [event(7, 2)]) == "closed"
    set_disk_fault(:full)
    expect report("no room", 0, [event(7, 2)]) == "closed"
    expect send("old", "", 10s) == ""
  })
}

test "a link that closes while another's first entry is still being written is no reconnection" {
  with_server(short_timers, () => {
    open_link("old")
    open_link_with("new", [event(7, 1)])
    set_disk_fault(:slow(1s))
    expect report("old", 0, [event(7, 2)]) == ""
    close("new")
    expect send("old", "", 1h) == acknowledgment(1) and send("old", "", 10s) == ""
  })
}

// ## Races and failures

test "on a busy disk, every dead link goes, however soon after its entry the new link's comes" {
  (sync_time, pause) = each((1s, 300ms), (10ms, 0s))
  with_server(short_timers, () => {
    turbines = List.filled_by(10, i => i + 1)
    for turbine in turbines {
      for name in ["old", "new"] { open_link("{name} {turbine}") }
    }

    set_disk_fault(:slow(sync_time))
    simulate(only: [], () => {
      for turbine in turbines {
        send_without_reading("old {turbine}", data(0, 1, reading(turbine, 1, 1500.0)))
        wait(pause)
        send_without_reading("new {turbine}", data(0, 1, reading(turbine, 2, 0.0)))
      }

      expect scenarios.becomes_true(5s, () => logged().size == 20)
    })

    set_disk_fault(:ok)
    since = checkpoint()
    _ = tasks.map(turbines, turbine => {
      _ = read_through("new {turbine}", interrogation(turbine))
      send_without_reading("new {turbine}", acknowledgment(2))
    })

    expect checkpoint().at - since.at <= 3000
    expect connected() == turbines
    for turbine in turbines {
      expect points_of(turbine).map(text => text.ends_with("stale")) == [true, false]
      expect send("old {turbine}", "").ends_with("closed")
    }
  })
}

test "when a turbine reconnects on several links at once, the old ones go and the newest stays" {
  with_server(["-w", "1", "--t3", "1h"], () => {
    for name in ["0", "1", "2"] { open_link(name) }
    expect report("0", 0, [event(7, 9)]) == acknowledgment(1)
    replies = simulate(
      only: [],
      () => tasks.map_index(3, i => report("{i}", if i == 0 { 1 } else { 0 }, [event(7, i)])),
    )

    wait(15s)
    expect replies[0].contains(acknowledgment(2)) and replies[0].contains(test_request)
    expect replies[1].contains(test_request)
    for (name, sent) in [("0", 2), ("1", 1)] {
      expect ["closed", "{data(1, sent, interrogation(7))} closed"].has(send(name, ""))
    }

    expect replies[2] == acknowledgment(1)

    // The two closings may come together, and then one request does for both.
    asked = data(1, 1, interrogation(7))
    expect [asked, "{asked} {data(2, 1, interrogation(7))}"].has(send("2", ""))
    expect logged().sorted() == [0, 1, 2, 9].map(point => event(7, point))
  })
}

test "however a turbine's entries race, a dead link goes if a newer one was open beside it" (
  racers: [Racer; 3],
  sync_ms: ShortMs,
) {
  set_time_limit(120s)
  with_server(short_timers, () => {
    order = race(racers, sync_ms)
    wait(2.2s)
    for i, racer in racers {
      if racer.hangs_up { continue }
      heard = send("{i}", "")
      if i == 2 { expect not heard.contains(test_request) }
      if order.any(newer => newer > i and has_overlapped(racers, order, i, newer)) {
        expect heard.contains(test_request) and heard.ends_with("closed")
      }
    }
  })
}

test "whatever fails as a turbine reconnects, no event that was acknowledged is lost" {
  with_server(["-w", "1", "--t3", "1h"], () => {
    for name in ["0", "1"] { open_link(name) }
    expect report("0", 0, [event(7, 9)]) == acknowledgment(1)
    replies = simulate(() => tasks.map_index(2, i => send("{i}", data(1 - i, 1, event(7, i)), 5s)))

    wait(16s)
    if replies[1].contains(acknowledgment(1)) { expect connected().size <= 1 }
    power_loss()
    start([])
    expect logged().has(event(7, 9))
    for i, reply in replies {
      if reply.contains(acknowledgment(2 - i)) { expect logged().has(event(7, i)) }
    }
  })
}
