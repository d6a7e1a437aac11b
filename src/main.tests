// These tests run the real main on a simulated network, disk and clock. They write and read frames
// by hand, so that they share nothing with the server's own code for that.
import sim
import tasks
import server/rules
import server/scenarios {
  Checkpoint, checkpoint, close, power_loss, run_command, send_sigterm, set_disk_fault, start, wait,
  write_bytes_until,
}
import server/store
import ./asdu { Asdu }
import ./helpers { hex }
import ./scenes/helpers/inputs { OneOfThree, OneOfTwo }
import ./scenes/helpers/operator {
  ask, connected, entry_time, logged, operator, points_of, standing, turbines_at,
}
import ./scenes/helpers/setup { short_timers, token, wait_until, with_server }
import ./scenes/helpers/timed_turbine { TimedTurbine }
import ./scenes/helpers/turbine {
  expect_at, open_link, open_link_awaiting, open_link_with, read_through, report, send,
  send_without_reading, unread_test_count,
}
import ./scenes/helpers/wire {
  acknowledgment, acknowledgments, data, event, events, float_at, interrogation, reading, restart,
  spaced, test_reply, test_request,
}

with scenarios

// ## Logging and acknowledging

test "a shutdown acknowledges what has been logged" {
  with_server([], () => {
    open_link("a")
    expect send("a", events(7, 0, 2)) == ""
    since = checkpoint()
    send_sigterm()
    expect since.exit_codes() == [0]
    expect send("a", "") == "{acknowledgment(2)} closed"
  })
}

test "a shutdown lets a write finish, and then doesn't wait for its link" {
  with_server([], () => {
    open_link("a")
    set_disk_fault(:slow(1s))
    expect send("a", events(7, 0, 1)) == ""
    set_disk_fault(:ok)
    since = checkpoint()
    send_sigterm()
    expect since.exit_codes() == [0] and checkpoint().at - since.at < 3000
    expect send("a", "") == "{acknowledgment(1)} closed"
  })
}

test "a shutdown doesn't wait for a turbine that never pauses" {
  with_server([], () => {
    open_link("a")
    set_disk_fault(:slow(400ms))  // So the next event has always arrived when a write ends.
    (_, elapsed_ms) = tasks.all(
      () => for i in 0..100 {
        if send("a", events(7, i, i + 1), 50ms).ends_with("closed") { break }
      },
      () => {
        wait(1s)
        since = checkpoint()
        send_sigterm()
        checkpoint().at - since.at
      },
    )
    expect elapsed_ms < 3000
  })
}

// ## Timers

test "windows and timers that make no sense are refused" {
  flags = each("-k 0", "-w 32768", "--t3 0s", "--t1 49h", "--t1 10s --t2 10s")
  scenarios.run(main, autostart: false, settings: ["OPERATOR_TOKENS=ann:{token}"], () => {
    result = run_command("--listen 127.0.0.1:2404 --http 127.0.0.1:8090 {flags}")
    expect result.exit_code == 2 and result.stderr.contains("must")
  })
}

// ## Reconnecting

fn expect_dropped(name: Str) { expect send(name, "") == "{test_request} closed" }

test "the cases 1 to 6 of reconnecting, in order" {
  with_server(short_timers, () => {
    // 1
    open_link_with("A", [event(7, 1), reading(7, 100, 1500.5)])
    open_link("B")
    var since = checkpoint()
    expect report("B", 0, [reading(7, 100, 1200.0)]) == ""
    wait_until(since, 3s)
    expect connected() == [7] and since.was_logged("closed: a test reply was overdue")
    expect_dropped("A")
    expect operator().get("/turbines/7/state").int_at("as_of") == 3 and logged().size == 3
    expect standing(7) == "connected" and points_of(7) == ["1=true #1 stale", "100=1200 #3 fresh"]
    expect send("B", "") == "{acknowledgment(1)} {data(1, 1, interrogation(7))}"
    expect ask(7) == 202 and send("B", "") == data(2, 1, interrogation(7))
    expect send("B", acknowledgment(3), 10s) == ""

    // 2
    open_link_with("C", [reading(8, 100, 1.0)])
    for name in ["D", "E"] { open_link(name) }
    since = checkpoint()
    expect report("D", 0, [reading(8, 100, 2.0)]) == ""  // This takes half a second.
    expect report("E", 0, [reading(8, 100, 3.0)]) == ""
    wait_until(since, 3s)
    expect connected() == [7, 8]
    expect_dropped("C")
    expect send("D", "")
      == "{test_request} {acknowledgment(1)} {data(1, 1, interrogation(8))} closed"
    expect send("E", acknowledgment(3))
      == "{acknowledgment(1)} {data(1, 1, interrogation(8))} {data(2, 1, interrogation(8))}"

    // 3
    open_link_with("F", [reading(9, 100, 700.0)])
    open_link("G")
    since = checkpoint()
    expect report("G", 0, [reading(9, 100, 1.0).trim_suffix(" 00")]) == ""
    wait_until(since, 3s)
    expect standing(9) == "connected" and points_of(9) == ["100=700 #7 stale"]
    expect_dropped("F")
    expect send("G", acknowledgment(2)) == "{acknowledgment(1)} {data(1, 1, interrogation(9))}"

    // 4
    open_link_with("H", [reading(10, 1, 1.0)])
    open_link("J")
    since = checkpoint()
    expect send("J", data(0, 1, reading(10, 2, 2.0)), 10ms) == ""
    close("J")
    wait_until(since, 3s)
    expect standing(10) == "overdue" and points_of(10) == ["1=1 #9 stale", "2=2 #10 stale"]
    expect send("H", "") == "{test_request} {data(1, 1, interrogation(10))} closed"

    // 5
    no_turbines = [reading(0, 1, 1.0), "0d 01 03 00 ff ff {float_at(1, 1.0)}"]
    open_link_with("K", [reading(11, 1, 1.0)] + no_turbines)
    open_link_with("L", [reading(12, 1, 1.0)] + no_turbines)
    expect send("K", "", 10s) == "" and send("L", "") == "" and points_of(11) == ["1=1 #11 fresh"]

    // 6
    open_link("M")
    open_link_with("N", [reading(13, 1, 1.0)])
    expect report("M", 0, [reading(13, 1, 2.0)]) == test_request and send("M", test_reply) == ""
    expect send("N", "", 10s) == "" and send("M", "") == acknowledgment(1)
    expect connected() == [7, 8, 9, 11, 12, 13, 13]
  })
}

// The first is case 7.
test "a dead link is gone t1 after its turbine's first entry of any sort on a new one" {
  sim.set_max_delay(0ms)  // So the entry is logged as it's sent.
  asdu =
    each(reading(7, 1, 2.0), reading(7, 1, 2.0, "83"), reading(7, 1, 2.0, "43"), "7e0003000700")
  with_server([], () => {
    for name in ["old", "new"] { open_link(name) }
    expect report("old", 0, [reading(7, 1, 1.0)]) == ""
    since = checkpoint()
    send_without_reading("new", data(0, 1, asdu))
    expect_at(since, 0, "old", test_request)
    expect send("old", "", 1h) == acknowledgment(1)
    expect_at(since, 15, "old", "closed")
    expect connected() == [7]
    expect send("new", "") == "{acknowledgment(1)} {data(1, 1, interrogation(7))}"
  })
}

test "an old link is tested even if its entry comes after the new link's" {
  is_answered = each(false, true)
  with_server(short_timers, () => {
    open_link("A")
    open_link_with("B", [reading(7, 2, 0.0)])
    since = checkpoint()
    expect report("A", 0, [reading(7, 1, 1500.0)]) == test_request
    if is_answered { send_without_reading("A", test_reply) }

    wait_until(since, 3s)
    expect send("A", "")
      == if is_answered { acknowledgment(1) } else { "{acknowledgment(1)} closed" }
    expect connected() == if is_answered { [7, 7] } else { [7] }
    expect send("B", "") == if is_answered { "" } else { data(1, 1, interrogation(7)) }
  })
}

test "on a busy disk, every dead link goes, however soon after its entry the new link's comes" {
  (sync_time, pause) = each((1s, 300ms), (10ms, 0s))
  with_server(short_timers, () => {
    turbines = List.filled_by(10, i => u8(i + 1))
    for turbine in turbines {
      for name in ["old", "new"] { open_link("{name} {turbine}") }
    }

    set_disk_fault(:slow(sync_time))
    simulate(only: [], () => {
      for turbine in turbines {
        send_without_reading("old {turbine}", data(0, 1, reading(turbine, 1, 1500.0)))
        wait(pause)
        send_without_reading("new {turbine}", data(0, 1, reading(turbine, 2, 0.0)))
      }

      expect scenarios.becomes_true(5s, () => logged().size == 20)
    })

    set_disk_fault(:ok)
    since = checkpoint()
    _ = tasks.map(turbines, turbine => {
      _ = read_through("new {turbine}", interrogation(turbine))
      send_without_reading("new {turbine}", acknowledgment(2))
    })

    expect checkpoint().at - since.at <= 3000
    expect connected() == turbines.map(turbine => Int(turbine))
    for turbine in turbines {
      expect points_of(turbine).map(text => text.ends_with("stale")) == [true, false]
      expect send("old {turbine}", "").ends_with("closed")
    }
  })
}

test "an old link that answers stays open, as a gateway's must, and is tested just once" {
  with_server(["-w", "1", "--t3", "1h"], () => {
    for name in ["gateway", "new"] { open_link(name) }
    expect report("gateway", 0, [event(7, 1), event(8, 1)]) == acknowledgments(2)
    expect report("new", 0, [event(7, 2)]) == acknowledgment(1)
    expect send("gateway", "") == test_request
    wait(14s)
    expect send("gateway", test_reply) == ""

    // Only a turbine's first entry on a link is a reconnection.
    expect report("new", 1, [event(7, 3)]) == acknowledgment(2)
    expect report("gateway", 2, [event(7, 4)]) == acknowledgment(3)
    expect send("gateway", "", 1m) == "" and send("new", "") == ""
    expect connected() == [7, 7, 8] and points_of(8) == ["1=true #2 fresh"]

    // It's tested again for its other turbine.
    expect report("new", 2, [event(8, 2)]) == acknowledgment(3)
    wait(16s)
    expect_dropped("gateway")
  })
}

test "an old link that sends events and no reply closes, and what it logged is acknowledged" {
  with_server(["-k", "1"], () => {
    for name in ["old", "new"] { open_link(name) }
    expect report("old", 0, [event(7, 0)]) == ""
    since = checkpoint()
    expect report("new", 0, [event(7, 9)]) == "" and send("old", "") == test_request
    expect send("old", "", 1h) == acknowledgment(1)
    expect ask(7) == 202 and send("old", "") == data(1, 1, interrogation(7))
    expect ask(7) == 202  // This one waits for room in the window.

    wait_until(since, 14s)
    expect report("old", 1, [event(7, 1)]) == ""
    wait_until(since, 15.1s)
    expect connected() == [7] and send("old", "") == "{acknowledgment(2)} closed"
    expect points_of(7) == ["0=true #1 stale", "1=true #3 stale", "9=true #2 fresh"]
  })
}

test "a test that's already waiting keeps its deadline, and its reply doesn't save a dead link" {
  is_answered = each(false, true)
  with_server(["-w", "1"], () => {
    _ = open_link_awaiting("old", :test_reply)
    tested = checkpoint()
    expect report("old", 0, [event(7, 1)]) == acknowledgment(1)
    wait(5s)
    open_link("new")
    reconnected = checkpoint()
    expect report("new", 0, [event(7, 2)]) == acknowledgment(1)
    expect send("old", if is_answered { test_reply } else { "" })
      == if is_answered { test_request } else { "" }

    if is_answered { wait_until(reconnected, 14.5s) } else { wait_until(tested, 14.5s) }
    expect connected() == [7, 7]
    wait(1s)
    expect connected() == [7] and send("old", "") == "closed"
  })
}

test "an old link that ends sooner keeps its own reason" {
  reason = each("bad_frame", "hung_up")
  with_server(["-w", "1"], () => {
    for name in ["old", "new"] {
      open_link(name)
      expect report(name, 0, [event(7, 1)]) == acknowledgment(1)
    }

    close("new")
    expect send("old", "") == "{test_request} {data(1, 1, interrogation(7))}"
    if reason == "hung_up" { close("old") } else { send_without_reading("old", "68 01") }
    wait(1s)
    expect standing(7) == reason
  })
}

test "a turbine that's one too many for its new link has still reconnected" {
  with_server(["-w", "1025", "--t1", "2s", "--t2", "1s"], () => {
    open_link_with("old", [event(7, 1)])
    open_link("gateway")
    others = List.filled_by(1_024, i => "01 01 03 00 {spaced(u16(i + 8).le_bytes())} 01 00 00 01")
    expect report("gateway", 0, others + [event(7, 2)]) == "{acknowledgment(1_025)} closed"
    wait(2s)
    expect standing(7) == "overdue"
    expect send("old", "") == "{test_request} {data(1, 1, interrogation(7))} closed"
  })
}

test "an event that isn't logged is no reconnection" {
  with_server(short_timers, () => {
    open_link_with("old", [event(7, 1)])
    for name in ["out of sequence", "no room"] { open_link(name) }
    expect report("out of sequence", 1, [event(7, 2)]) == "closed"
    set_disk_fault(:full)
    expect report("no room", 0, [event(7, 2)]) == "closed"
    expect send("old", "", 10s) == ""
  })
}

test "a link that closes while another's first entry is still being written is no reconnection" {
  with_server(short_timers, () => {
    open_link("old")
    open_link_with("new", [event(7, 1)])
    set_disk_fault(:slow(1s))
    expect report("old", 0, [event(7, 2)]) == ""
    close("new")
    expect send("old", "", 1h) == acknowledgment(1) and send("old", "", 10s) == ""
  })
}

test "an old link's test doesn't wait for its backlog, and a reply behind that counts" {
  is_answered = each(false, true)
  with_server(["-w", "1", "--t1", "3s", "--t2", "1s"], () => {
    for name in ["old", "new"] { open_link(name) }
    expect report("old", 0, [event(7, 0)]) == acknowledgment(1)
    set_disk_fault(:slow(200ms))
    send_without_reading("old", events(7, 1, 40))
    since = checkpoint()
    send_without_reading("new", events(7, 0, 1))
    wait_until(since, 1s)
    expect write_bytes_until("old", [], 0s, _ => true).bytes().contains(hex(test_request))

    if is_answered { send_without_reading("old", test_reply) }
    wait_until(since, 4s)
    expect connected() == if is_answered { [7, 7] } else { [7] }
    expect read_through("old", acknowledgment(40)).ends_with("closed") != is_answered
  })
}

// A link opens at its first move. `turbine` is an address, so 0 is no turbine.
type Move =
  | open(link: OneOfThree)
  | entry(link: OneOfThree, turbine: OneOfThree)
  | go_dead(link: OneOfThree)
  | hang_up(link: OneOfThree)

type Moves = List<Move> where it.size <= 12

// The rules for reconnecting, as plainly as they can be written.
data ModelLink {
  name: Text,
  sent: Size = 0,
  received: Size = 1,
  turbines: Set<Int> = Set(),
  is_dead: Bool = false,
  is_tested: Bool = false,
  is_asked: Bool = false,
}

// The open links, oldest first.
type LinksModel { links: List<ModelLink> = [] }

fn LinksModel.find_or_open(edit self, name: Str) -> Size {
  if @links.find_where(link => link.name == name) is some(at) { return at }
  open_link(name)
  @links.push(ModelLink { name })
  @links.size - 1
}

fn LinksModel.log(edit self, at: Size, turbine: OneOfThree) {
  sent = @links[at].sent
  send_without_reading(@links[at].name, data(sent, @links[at].received, event(u8(turbine), 1)))
  @links[at].sent += 1
  is_first = turbine != 0 and @links[at].turbines.add(turbine)
  has_newer = @links[at + 1..].any(link => link.turbines.has(turbine))

  for i, edit link in @links {
    is_old = is_first and link.turbines.has(turbine) and (i < at or (i == at and has_newer))
    var due = List<Text>()
    if i == at { due.push(acknowledgment(sent + 1)) }
    if is_old and not link.is_tested { due.push(test_request) }
    expect send(link.name, "") == due.join(" ")
    if is_old and link.is_dead { link.is_tested = true }
    if is_old and not link.is_dead { send_without_reading(link.name, test_reply) }
  }
}

fn LinksModel.hang_up(edit self, at: Size) {
  closed = @links.remove(at)
  close(closed.name)
  for edit link in @links {
    shared = closed.turbines.keys().filter(turbine => link.turbines.has(turbine))
    due = List.filled_by(
      shared.size,
      i => data(link.received + i, link.sent, interrogation(u8(shared[i]))),
    )
    expect send(link.name, "") == due.join(" ")
    link.received += shared.size
    if link.is_dead and not shared.is_empty() { link.is_asked = true }
    if not link.is_dead {
      send_without_reading(link.name, acknowledgment(link.received))
    }
  }
}

fn ModelLink.owes_reply(self) -> Bool { @is_tested or @is_asked }

fn LinksModel.play(edit self, move: Move) {
  match move {
    :open(link) => _ = @find_or_open("{link}")
    :entry(link, turbine) => {
      at = @find_or_open("{link}")
      if not @links[at].is_dead { @log(at, turbine) }
    }
    :go_dead(link) => {
      at = @find_or_open("{link}")
      @links[at].is_dead = true
    }
    :hang_up(link) => {
      at = @find_or_open("{link}")
      @hang_up(at)
    }
  }
}

test "links are tested, dropped and asked for a turbine's state just as a plain model says" (
  first: OneOfTwo,
  moves: Moves,
) {
  set_time_limit(120s)
  with_server(["-w", "1", "--t1", "60s", "--t3", "1h"], () => {
    var model = LinksModel {}
    for name in ["0", "1"] { _ = model.find_or_open(name) }
    model.log(first, 1)                     // So most runs have a reconnection.
    for move in moves { model.play(move) }  // These take less than t1.

    wait(61s)
    dropped = model.links.filter(link => link.owes_reply())
    kept = model.links.filter(link => not link.owes_reply())
    expect connected() == kept.flat_map(link => link.turbines.keys()).sorted()
    for link in dropped { expect send(link.name, "").ends_with("closed") }
    for link in kept {
      heard = send(link.name, "")
      expect not heard.contains(test_request) and not heard.ends_with("closed")
      for turbine in 0..=2 {
        has_lost_link = dropped.any(other => other.turbines.has(turbine))
        expect heard.contains(interrogation(u8(turbine)))
          == (has_lost_link and link.turbines.has(turbine))
      }
    }
  })
}

// ## When one of a turbine's links closes

test "a late value from an old link is replaced once that link closes and the turbine answers" {
  hangs_up = each(false, true)
  (before, late, stopped) = (reading(8, 1, 1400.0), reading(8, 1, 1500.0), reading(8, 1, 0.0))
  with_server(short_timers, () => {
    open_link_with("A", [before])
    open_link("B")
    since = checkpoint()
    expect report("B", 0, [restart(8)]) == data(1, 1, interrogation(8))
    send_without_reading("B", data(1, 2, stopped))
    wait_until(since, 500ms)
    send_without_reading("A", data(1, 1, late))
    wait(100ms)
    expect points_of(8) == ["1=1500 #4 fresh"]

    if hangs_up { close("A") } else { expect send("B", "", 1h) == acknowledgment(2) }
    expect send("B", "", if hangs_up { 50ms } else { 1s }) == data(2, 2, interrogation(8))
    expect checkpoint().at - since.at <= 3000 and connected() == [8]
    expect points_of(8) == ["1=1500 #4 stale"]

    expect send("B", data(2, 3, stopped), 1h) == acknowledgment(3) and send("B", "", 10s) == ""
    expect points_of(8) == ["1=0 #5 fresh"]
    expect logged().map(hex) == [before, restart(8), stopped, late, stopped].map(hex)
  })
}

test "a gateway is asked about just the turbines that it shared with a link that closes" {
  with_server(short_timers, () => {
    open_link_with("G", [event(10, 1), event(11, 1), event(0, 1)])
    open_link("H")
    expect report("H", 0, [event(10, 1), event(0, 1)]) == ""
    expect send("G", test_reply) == test_request
    expect send("G", "", 3s) == "" and send("H", "") == acknowledgment(2)

    expect report("H", 3, [event(10, 1)]) == "closed"
    expect send("G", "") == data(1, 3, interrogation(10))
    expect send("G", acknowledgment(2), 10s) == "" and connected() == [10, 11]
  })
}

test "whyever a link closes, a turbine whose value it logged is asked on its other link" {
  others = List.filled_by(1_024, i => "01 01 03 00 {spaced(u16(i + 8).le_bytes())} 01 00 00 01")
  too_many = List.filled_by(1_024, i => data(i + 1, 1, others[i])).join(" ")
  (text, reason) = each(
    ("", "the peer closed"),
    ("68 01", "a frame was malformed"),
    ("68 04 43", "the session was idle for too long"),
    (test_request.repeat(unread_test_count), "its peer didn't read anything for too long"),
    (events(7, 1, 2), "can't write the log"),
    (too_many, "it spoke for too many turbines"),
  )

  with_server(["-w", "1024", "--t1", "2s", "--t2", "1s"], () => {
    for name in ["stays", "closes"] { open_link_with(name, [event(7, 1)]) }
    expect send("stays", test_reply) == test_request
    since = checkpoint()
    if reason == "can't write the log" { set_disk_fault(:full) }
    if text.is_empty() { close("closes") } else { send_without_reading("closes", text) }

    expect send("stays", "", 3s) == data(1, 1, interrogation(7)) and since.was_logged(reason)
    expect send("stays", acknowledgment(2), 10s) == "" and connected() == [7]
  })
}

test "a closing's request waits for the send window, and merges with an operator's" {
  with_server(["-k", "1", "-w", "1"], () => {
    for name in ["old", "new"] {
      open_link(name)
      expect report(name, 0, [event(7, 1)]) == acknowledgment(1)
    }

    expect ask(7) == 202 and send("new", "") == data(1, 1, interrogation(7))
    close("old")
    expect send("new", "") == "" and ask(7) == 202
    expect send("new", acknowledgment(2)) == data(2, 1, interrogation(7))
    expect send("new", acknowledgment(3), 10s) == ""
  })
}

test "a closing's request comes once, and doesn't wait for that link's last acknowledgment" {
  with_server(["--t3", "1h"], () => {
    open_link_with("stays", [event(7, 1)])
    var turbine = TimedTurbine()
    turbine.send_events(1)
    turbine.send(test_request.repeat(65_536 / 6))  // The replies to these fill the connection.
    wait(1s)
    expect send("stays", test_reply) == test_request
    turbine.send("68 01")
    expect send("stays", "") == data(1, 1, interrogation(7)) and connected() == [7, 7]
    expect send("stays", acknowledgment(2), 20s) == "" and connected() == [7]
  })
}

test "nobody is asked when a turbine's only link closes, or at a shutdown" {
  with_server(short_timers, () => {
    open_link_with("only", [event(12, 1)])
    for name in ["first", "second"] { open_link_with(name, [event(13, 1)]) }
    expect send("first", test_reply) == test_request
    close("only")
    for name in ["first", "second"] { expect send(name, "", 3s) == "" }

    simulate(only: [], send_sigterm)
    for name in ["first", "second"] { expect send(name, "") == "closed" }
  })
}

// ## Races and failures

test "when a turbine reconnects on several links at once, the old ones go and the newest stays" {
  with_server(["-w", "1", "--t3", "1h"], () => {
    for name in ["0", "1", "2"] { open_link(name) }
    expect report("0", 0, [event(7, 9)]) == acknowledgment(1)
    replies = simulate(
      only: [],
      () => tasks.map_index(3, i => report("{i}", if i == 0 { 1 } else { 0 }, [event(7, i)])),
    )

    wait(15s)
    expect replies[0].contains(acknowledgment(2)) and replies[0].contains(test_request)
    expect replies[1].contains(test_request)
    for (name, sent) in [("0", 2), ("1", 1)] {
      expect ["closed", "{data(1, sent, interrogation(7))} closed"].has(send(name, ""))
    }

    expect replies[2] == acknowledgment(1)

    // The two closings may come together, and then one request does for both.
    asked = data(1, 1, interrogation(7))
    expect [asked, "{asked} {data(2, 1, interrogation(7))}"].has(send("2", ""))
    expect logged().sorted() == [0, 1, 2, 9].map(point => event(7, point))
  })
}

type ShortMs = Int where 0 <= it <= 20

// A link that carries one entry from turbine 7, and then hangs up or stays silent.
data Racer { delay_ms: ShortMs, hangs_up: Bool }

// Plays the racers on links "0", "1" and "2", which open in that order. Returns those numbers in
// the order of their entries, once all are logged.
fn race(racers: [Racer; 3], sync_ms: ShortMs) -> List<Int> {
  for i in 0..3 { open_link("{i}") }
  set_disk_fault(:slow(1ms * sync_ms), optional: true)
  sim.set_max_delay(30ms)  // So one link can close before another has resumed from its write.
  simulate(only: [], () => {
    tasks.each_index(3, i => {
      wait(1ms * racers[i].delay_ms)
      send_without_reading("{i}", data(0, 1, event(7, i)))
      if racers[i].hangs_up { close("{i}") }
    })

    wait(1s)
  })

  sim.set_max_delay(0ms)
  order = logged().map(asdu => Int(hex(asdu)[6]))
  expect order.sorted() == [0, 1, 2]
  order
}

// Whether a link was certainly open while its own entry and the other link's were both in the log.
fn has_overlapped(racers: [Racer], order: [Int], link: Int, other: Int) -> Bool {
  not racers[other].hangs_up or order.first_where(it => it == link or it == other) == link
}

test "however a turbine's entries race, a dead link goes if a newer one was open beside it" (
  racers: [Racer; 3],
  sync_ms: ShortMs,
) {
  set_time_limit(120s)
  with_server(short_timers, () => {
    order = race(racers, sync_ms)
    wait(2.2s)
    for i, racer in racers {
      if racer.hangs_up { continue }
      heard = send("{i}", "")
      if i == 2 { expect not heard.contains(test_request) }
      if order.any(newer => newer > i and has_overlapped(racers, order, i, newer)) {
        expect heard.contains(test_request) and heard.ends_with("closed")
      }
    }
  })
}

test "however a turbine's entries race, it's asked again if a link that closes may have outdated one" (
  racers: [Racer; 3],
  sync_ms: ShortMs,
) {
  set_time_limit(120s)
  with_server(["--t3", "1h"], () => {
    order = race(racers, sync_ms)
    for i, racer in racers {
      if racer.hangs_up { continue }
      is_asked = send("{i}", "").contains(interrogation(7))
      if order.any(other => racers[other].hangs_up and has_overlapped(racers, order, i, other)) {
        expect is_asked
      }

      if racers.all(other => not other.hangs_up) { expect not is_asked }
    }
  })
}

test "whatever fails as a turbine reconnects, no event that was acknowledged is lost" {
  with_server(["-w", "1", "--t3", "1h"], () => {
    for name in ["0", "1"] { open_link(name) }
    expect report("0", 0, [event(7, 9)]) == acknowledgment(1)
    replies = simulate(() => tasks.map_index(2, i => send("{i}", data(1 - i, 1, event(7, i)), 5s)))

    wait(16s)
    if replies[1].contains(acknowledgment(1)) { expect connected().size <= 1 }
    power_loss()
    start([])
    expect logged().has(event(7, 9))
    for i, reply in replies {
      if reply.contains(acknowledgment(2 - i)) { expect logged().has(event(7, i)) }
    }
  })
}

// ## A log from before the farm's state was kept

// This is all that the store held then.
type OldState {
  entries: store.Table<Size, event_log.Entry, store.OnDisk> = store.Table(),
  last_id: Size = 0,
}

OldState is store.Tables

OldState is saved_state.Stored {
  fn rules(_before: OldState, _after: OldState, edit _tx: saved_state.Tx) {}
}

// Writes five entries, and then this many that each say they have 127 events.
fn write_old_log(padding: Size) {
  old_database = saved_state.Database<OldState>.new()
  var asdus: List<Text> = [
    reading(7, 1, 1.0),
    reading(8, 1, 2.0),
    reading(7, 1, 3.0),
    restart(7),
    reading(7, 1, 5.0, "83"),
  ]
  asdus.grow_by(padding, "7e ff 03 00 07 00")
  with saved_state.Store = saved_state_disk.open_in(old_database, "data") {
    old_database.change(
      rules.no_caller(),
      (state, tx) => for text in asdus {
        state.last_id += 1
        asdu = Asdu { bytes: hex(text) }
        state.entries.insert(state.last_id, event_log.Entry {
          logged_at: tx.now,
          peer: "10.0.0.1",
          asdu,
        })
      },
    )
  }
}

fn either_build() -> u8 {
  if Env.get("BUILD") != "old" { return main() }
  write_old_log(Env.get("PADDING")?.to_int() else panic("no padding")) catch _ { return 1 }
  0
}

// The server hasn't started when the scenario begins. `start(["BUILD=new"])` does that.
fn with_old_log(padding: Size, scenario: fn()) {
  (variable, size) = ("OPERATOR_TOKENS=ann:{token}", "PADDING={padding}")
  settings: List<Str> = [
    "--listen",
    "127.0.0.1:2404",
    "--http",
    "127.0.0.1:8090",
    "-w",
    "1",
    "BUILD=old",
    variable,
    size,
  ]
  scenarios.run(either_build, autostart: false, settings: settings, () => {
    expect run_command("").exit_code == 0
    scenario()
  })
}

test "an older log shows its full state, whatever fails in its first start, and is then added to" {
  with_old_log(0, () => {
    simulate(() => start(["BUILD=new"]))
    start([])  // In some orders, the first `start` returns before the server has begun.

    state = operator().get("/state?points=1")
    expect state.int_at("as_of") == 5 and turbines_at("/state") == [7, 8]
    expect state.text_at("turbines.0.last_logged_at") == entry_time(5)
    expect points_of(7) == ["1=3 #3 stale"] and points_of(8) == ["1=2 #2 stale"]

    open_link("a")
    expect report("a", 0, [reading(7, 2, 6.0)]) == acknowledgment(1)
    expect points_of(7) == ["1=3 #3 stale", "2=6 #6 fresh"]
  })
}

fn progress_lines(since: Checkpoint) -> List<Text> {
  since.log_lines().filter(line => line.contains("older log"))
}

// What the last line of progress says, or 0 if there's none yet.
fn entries_done(since: Checkpoint, total: Size) -> Int {
  line =
    progress_lines(since).last_where(it => it.contains("of {total} entries are done")) else return 0
  line.words().get(2)?.to_int() else panic("that's no count")
}

test "the first start on an older log says that it's being read and how far it is, and no other does" {
  with_old_log(95, () => {
    set_disk_fault(:slow(2s))
    var since = checkpoint()
    start(["BUILD=new"])
    expect scenarios.becomes_true(1m, () => since.was_logged("listening on"))
    expect progress_lines(since) == [
      "reading an older log, to work out the farm's state before listening",
      "older log: 45 of 100 entries are done",
      "older log: 85 of 100 entries are done",
      "older log: 100 of 100 entries are done",
    ]
    expect operator().get("/state").int_at("as_of") == 100

    set_disk_fault(:ok)
    since = checkpoint()
    start([])
    expect progress_lines(since) == []
  })
}

type Padding = Int where 0 <= it <= 600  // Each 40 of these take a write.
type SyncMs = Int where 0 <= it <= 3_900

test "however long an older log is and however slow the disk, its count rises at least every 5 s" (
  padding: Padding,
  sync_ms: SyncMs,
) {
  set_time_limit(120s)
  total = padding + 5
  with_old_log(padding, () => {
    set_disk_fault(:slow(1ms * sync_ms), optional: true)
    since = checkpoint()
    _ = tasks.all(
      () => start(["BUILD=new"]),
      () => {
        expect scenarios.becomes_true(1m, () => not progress_lines(since).is_empty())
        var done = 0
        while done < total {
          expect scenarios.becomes_true(5s, () => entries_done(since, total) > done)
          done = entries_done(since, total)
        }
      },
    )
  })
}

test "a start on an empty folder says nothing of an older log" {
  variable = "OPERATOR_TOKENS=ann:{token}"
  scenarios.run(main, autostart: false, settings: [variable], () => {
    since = checkpoint()
    start(["--listen", "127.0.0.1:2404", "--http", "127.0.0.1:8090"])
    expect logged() == [] and progress_lines(since) == []
  })
}
