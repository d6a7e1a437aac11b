// These tests run the real main on a simulated network, disk and clock. They write and read frames
// by hand, so that they share nothing with the server's own code for that.
import tasks
import server/rules
import server/scenarios {
  Checkpoint, checkpoint, close, run_command, send_sigterm, set_disk_fault, start, wait,
}
import server/store
import ./asdu { Asdu }
import ./helpers { hex }
import ./scenes/helpers/inputs { OneOfThree, OneOfTwo }
import ./scenes/helpers/operator {
  ask, connected, entry_time, logged, operator, points_of, turbines_at,
}
import ./scenes/helpers/racers { Racer, ShortMs, has_overlapped, race }
import ./scenes/helpers/setup { short_timers, token, wait_until, with_server }
import ./scenes/helpers/timed_turbine { TimedTurbine }
import ./scenes/helpers/turbine {
  open_link, open_link_with, report, send, send_without_reading, unread_test_count,
}
import ./scenes/helpers/wire {
  acknowledgment, data, event, events, interrogation, reading, restart, spaced, test_reply,
  test_request,
}

with scenarios

// ## Logging and acknowledging

test "a shutdown acknowledges what has been logged" {
  with_server([], () => {
    open_link("a")
    expect send("a", events(7, 0, 2)) == ""
    since = checkpoint()
    send_sigterm()
    expect since.exit_codes() == [0]
    expect send("a", "") == "{acknowledgment(2)} closed"
  })
}

test "a shutdown lets a write finish, and then doesn't wait for its link" {
  with_server([], () => {
    open_link("a")
    set_disk_fault(:slow(1s))
    expect send("a", events(7, 0, 1)) == ""
    set_disk_fault(:ok)
    since = checkpoint()
    send_sigterm()
    expect since.exit_codes() == [0] and checkpoint().at - since.at < 3000
    expect send("a", "") == "{acknowledgment(1)} closed"
  })
}

test "a shutdown doesn't wait for a turbine that never pauses" {
  with_server([], () => {
    open_link("a")
    set_disk_fault(:slow(400ms))  // So the next event has always arrived when a write ends.
    (_, elapsed_ms) = tasks.all(
      () => for i in 0..100 {
        if send("a", events(7, i, i + 1), 50ms).ends_with("closed") { break }
      },
      () => {
        wait(1s)
        since = checkpoint()
        send_sigterm()
        checkpoint().at - since.at
      },
    )
    expect elapsed_ms < 3000
  })
}

// ## Timers

test "windows and timers that make no sense are refused" {
  flags = each("-k 0", "-w 32768", "--t3 0s", "--t1 49h", "--t1 10s --t2 10s")
  scenarios.run(main, autostart: false, settings: ["OPERATOR_TOKENS=ann:{token}"], () => {
    result = run_command("--listen 127.0.0.1:2404 --http 127.0.0.1:8090 {flags}")
    expect result.exit_code == 2 and result.stderr.contains("must")
  })
}

// ## Reconnecting

// A link opens at its first move. `turbine` is an address, so 0 is no turbine.
type Move =
  | open(link: OneOfThree)
  | entry(link: OneOfThree, turbine: OneOfThree)
  | go_dead(link: OneOfThree)
  | hang_up(link: OneOfThree)

type Moves = List<Move> where it.size <= 12

// The rules for reconnecting, as plainly as they can be written.
data ModelLink {
  name: Text,
  sent: Size = 0,
  received: Size = 1,
  turbines: Set<Int> = Set(),
  is_dead: Bool = false,
  is_tested: Bool = false,
  is_asked: Bool = false,
}

// The open links, oldest first.
type LinksModel { links: List<ModelLink> = [] }

fn LinksModel.find_or_open(edit self, name: Str) -> Size {
  if @links.find_where(link => link.name == name) is some(at) { return at }
  open_link(name)
  @links.push(ModelLink { name })
  @links.size - 1
}

fn LinksModel.log(edit self, at: Size, turbine: OneOfThree) {
  sent = @links[at].sent
  send_without_reading(@links[at].name, data(sent, @links[at].received, event(u8(turbine), 1)))
  @links[at].sent += 1
  is_first = turbine != 0 and @links[at].turbines.add(turbine)
  has_newer = @links[at + 1..].any(link => link.turbines.has(turbine))

  for i, edit link in @links {
    is_old = is_first and link.turbines.has(turbine) and (i < at or (i == at and has_newer))
    var due = List<Text>()
    if i == at { due.push(acknowledgment(sent + 1)) }
    if is_old and not link.is_tested { due.push(test_request) }
    expect send(link.name, "") == due.join(" ")
    if is_old and link.is_dead { link.is_tested = true }
    if is_old and not link.is_dead { send_without_reading(link.name, test_reply) }
  }
}

fn LinksModel.hang_up(edit self, at: Size) {
  closed = @links.remove(at)
  close(closed.name)
  for edit link in @links {
    shared = closed.turbines.keys().filter(turbine => link.turbines.has(turbine))
    due = List.filled_by(
      shared.size,
      i => data(link.received + i, link.sent, interrogation(u8(shared[i]))),
    )
    expect send(link.name, "") == due.join(" ")
    link.received += shared.size
    if link.is_dead and not shared.is_empty() { link.is_asked = true }
    if not link.is_dead {
      send_without_reading(link.name, acknowledgment(link.received))
    }
  }
}

fn ModelLink.owes_reply(self) -> Bool { @is_tested or @is_asked }

fn LinksModel.play(edit self, move: Move) {
  match move {
    :open(link) => _ = @find_or_open("{link}")
    :entry(link, turbine) => {
      at = @find_or_open("{link}")
      if not @links[at].is_dead { @log(at, turbine) }
    }
    :go_dead(link) => {
      at = @find_or_open("{link}")
      @links[at].is_dead = true
    }
    :hang_up(link) => {
      at = @find_or_open("{link}")
      @hang_up(at)
    }
  }
}

test "links are tested, dropped and asked for a turbine's state just as a plain model says" (
  first: OneOfTwo,
  moves: Moves,
) {
  set_time_limit(120s)
  with_server(["-w", "1", "--t1", "60s", "--t3", "1h"], () => {
    var model = LinksModel {}
    for name in ["0", "1"] { _ = model.find_or_open(name) }
    model.log(first, 1)                     // So most runs have a reconnection.
    for move in moves { model.play(move) }  // These take less than t1.

    wait(61s)
    dropped = model.links.filter(link => link.owes_reply())
    kept = model.links.filter(link => not link.owes_reply())
    expect connected() == kept.flat_map(link => link.turbines.keys()).sorted()
    for link in dropped { expect send(link.name, "").ends_with("closed") }
    for link in kept {
      heard = send(link.name, "")
      expect not heard.contains(test_request) and not heard.ends_with("closed")
      for turbine in 0..=2 {
        has_lost_link = dropped.any(other => other.turbines.has(turbine))
        expect heard.contains(interrogation(u8(turbine)))
          == (has_lost_link and link.turbines.has(turbine))
      }
    }
  })
}

// ## When one of a turbine's links closes

test "a late value from an old link is replaced once that link closes and the turbine answers" {
  hangs_up = each(false, true)
  (before, late, stopped) = (reading(8, 1, 1400.0), reading(8, 1, 1500.0), reading(8, 1, 0.0))
  with_server(short_timers, () => {
    open_link_with("A", [before])
    open_link("B")
    since = checkpoint()
    expect report("B", 0, [restart(8)]) == data(1, 1, interrogation(8))
    send_without_reading("B", data(1, 2, stopped))
    wait_until(since, 500ms)
    send_without_reading("A", data(1, 1, late))
    wait(100ms)
    expect points_of(8) == ["1=1500 #4 fresh"]

    if hangs_up { close("A") } else { expect send("B", "", 1h) == acknowledgment(2) }
    expect send("B", "", if hangs_up { 50ms } else { 1s }) == data(2, 2, interrogation(8))
    expect checkpoint().at - since.at <= 3000 and connected() == [8]
    expect points_of(8) == ["1=1500 #4 stale"]

    expect send("B", data(2, 3, stopped), 1h) == acknowledgment(3) and send("B", "", 10s) == ""
    expect points_of(8) == ["1=0 #5 fresh"]
    expect logged().map(hex) == [before, restart(8), stopped, late, stopped].map(hex)
  })
}

test "a gateway is asked about just the turbines that it shared with a link that closes" {
  with_server(short_timers, () => {
    open_link_with("G", [event(10, 1), event(11, 1), event(0, 1)])
    open_link("H")
    expect report("H", 0, [event(10, 1), event(0, 1)]) == ""
    expect send("G", test_reply) == test_request
    expect send("G", "", 3s) == "" and send("H", "") == acknowledgment(2)

    expect report("H", 3, [event(10, 1)]) == "closed"
    expect send("G", "") == data(1, 3, interrogation(10))
    expect send("G", acknowledgment(2), 10s) == "" and connected() == [10, 11]
  })
}

test "whyever a link closes, a turbine whose value it logged is asked on its other link" {
  others = List.filled_by(1_024, i => "01 01 03 00 {spaced(u16(i + 8).le_bytes())} 01 00 00 01")
  too_many = List.filled_by(1_024, i => data(i + 1, 1, others[i])).join(" ")
  (text, reason) = each(
    ("", "the peer closed"),
    ("68 01", "a frame was malformed"),
    ("68 04 43", "the session was idle for too long"),
    (test_request.repeat(unread_test_count), "its peer didn't read anything for too long"),
    (events(7, 1, 2), "can't write the log"),
    (too_many, "it spoke for too many turbines"),
  )

  with_server(["-w", "1024", "--t1", "2s", "--t2", "1s"], () => {
    for name in ["stays", "closes"] { open_link_with(name, [event(7, 1)]) }
    expect send("stays", test_reply) == test_request
    since = checkpoint()
    if reason == "can't write the log" { set_disk_fault(:full) }
    if text.is_empty() { close("closes") } else { send_without_reading("closes", text) }

    expect send("stays", "", 3s) == data(1, 1, interrogation(7)) and since.was_logged(reason)
    expect send("stays", acknowledgment(2), 10s) == "" and connected() == [7]
  })
}

test "a closing's request waits for the send window, and merges with an operator's" {
  with_server(["-k", "1", "-w", "1"], () => {
    for name in ["old", "new"] {
      open_link(name)
      expect report(name, 0, [event(7, 1)]) == acknowledgment(1)
    }

    expect ask(7) == 202 and send("new", "") == data(1, 1, interrogation(7))
    close("old")
    expect send("new", "") == "" and ask(7) == 202
    expect send("new", acknowledgment(2)) == data(2, 1, interrogation(7))
    expect send("new", acknowledgment(3), 10s) == ""
  })
}

test "a closing's request comes once, and doesn't wait for that link's last acknowledgment" {
  with_server(["--t3", "1h"], () => {
    open_link_with("stays", [event(7, 1)])
    var turbine = TimedTurbine()
    turbine.send_events(1)
    turbine.send(test_request.repeat(65_536 / 6))  // The replies to these fill the connection.
    wait(1s)
    expect send("stays", test_reply) == test_request
    turbine.send("68 01")
    expect send("stays", "") == data(1, 1, interrogation(7)) and connected() == [7, 7]
    expect send("stays", acknowledgment(2), 20s) == "" and connected() == [7]
  })
}

test "nobody is asked when a turbine's only link closes, or at a shutdown" {
  with_server(short_timers, () => {
    open_link_with("only", [event(12, 1)])
    for name in ["first", "second"] { open_link_with(name, [event(13, 1)]) }
    expect send("first", test_reply) == test_request
    close("only")
    for name in ["first", "second"] { expect send(name, "", 3s) == "" }

    simulate(only: [], send_sigterm)
    for name in ["first", "second"] { expect send(name, "") == "closed" }
  })
}

// ## Races and failures

test "however a turbine's entries race, it's asked again if a link that closes may have outdated one" (
  racers: [Racer; 3],
  sync_ms: ShortMs,
) {
  set_time_limit(120s)
  with_server(["--t3", "1h"], () => {
    order = race(racers, sync_ms)
    for i, racer in racers {
      if racer.hangs_up { continue }
      is_asked = send("{i}", "").contains(interrogation(7))
      if order.any(other => racers[other].hangs_up and has_overlapped(racers, order, i, other)) {
        expect is_asked
      }

      if racers.all(other => not other.hangs_up) { expect not is_asked }
    }
  })
}

// ## A log from before the farm's state was kept

// This is all that the store held then.
type OldState {
  entries: store.Table<Size, event_log.Entry, store.OnDisk> = store.Table(),
  last_id: Size = 0,
}

OldState is store.Tables

OldState is saved_state.Stored {
  fn rules(_before: OldState, _after: OldState, edit _tx: saved_state.Tx) {}
}

// Writes five entries, and then this many that each say they have 127 events.
fn write_old_log(padding: Size) {
  old_database = saved_state.Database<OldState>.new()
  var asdus: List<Text> = [
    reading(7, 1, 1.0),
    reading(8, 1, 2.0),
    reading(7, 1, 3.0),
    restart(7),
    reading(7, 1, 5.0, "83"),
  ]
  asdus.grow_by(padding, "7e ff 03 00 07 00")
  with saved_state.Store = saved_state_disk.open_in(old_database, "data") {
    old_database.change(
      rules.no_caller(),
      (state, tx) => for text in asdus {
        state.last_id += 1
        asdu = Asdu { bytes: hex(text) }
        state.entries.insert(state.last_id, event_log.Entry {
          logged_at: tx.now,
          peer: "10.0.0.1",
          asdu,
        })
      },
    )
  }
}

fn either_build() -> u8 {
  if Env.get("BUILD") != "old" { return main() }
  write_old_log(Env.get("PADDING")?.to_int() else panic("no padding")) catch _ { return 1 }
  0
}

// The server hasn't started when the scenario begins. `start(["BUILD=new"])` does that.
fn with_old_log(padding: Size, scenario: fn()) {
  (variable, size) = ("OPERATOR_TOKENS=ann:{token}", "PADDING={padding}")
  settings: List<Str> = [
    "--listen",
    "127.0.0.1:2404",
    "--http",
    "127.0.0.1:8090",
    "-w",
    "1",
    "BUILD=old",
    variable,
    size,
  ]
  scenarios.run(either_build, autostart: false, settings: settings, () => {
    expect run_command("").exit_code == 0
    scenario()
  })
}

test "an older log shows its full state, whatever fails in its first start, and is then added to" {
  with_old_log(0, () => {
    simulate(() => start(["BUILD=new"]))
    start([])  // In some orders, the first `start` returns before the server has begun.

    state = operator().get("/state?points=1")
    expect state.int_at("as_of") == 5 and turbines_at("/state") == [7, 8]
    expect state.text_at("turbines.0.last_logged_at") == entry_time(5)
    expect points_of(7) == ["1=3 #3 stale"] and points_of(8) == ["1=2 #2 stale"]

    open_link("a")
    expect report("a", 0, [reading(7, 2, 6.0)]) == acknowledgment(1)
    expect points_of(7) == ["1=3 #3 stale", "2=6 #6 fresh"]
  })
}

fn progress_lines(since: Checkpoint) -> List<Text> {
  since.log_lines().filter(line => line.contains("older log"))
}

// What the last line of progress says, or 0 if there's none yet.
fn entries_done(since: Checkpoint, total: Size) -> Int {
  line =
    progress_lines(since).last_where(it => it.contains("of {total} entries are done")) else return 0
  line.words().get(2)?.to_int() else panic("that's no count")
}

test "the first start on an older log says that it's being read and how far it is, and no other does" {
  with_old_log(95, () => {
    set_disk_fault(:slow(2s))
    var since = checkpoint()
    start(["BUILD=new"])
    expect scenarios.becomes_true(1m, () => since.was_logged("listening on"))
    expect progress_lines(since) == [
      "reading an older log, to work out the farm's state before listening",
      "older log: 45 of 100 entries are done",
      "older log: 85 of 100 entries are done",
      "older log: 100 of 100 entries are done",
    ]
    expect operator().get("/state").int_at("as_of") == 100

    set_disk_fault(:ok)
    since = checkpoint()
    start([])
    expect progress_lines(since) == []
  })
}

type Padding = Int where 0 <= it <= 600  // Each 40 of these take a write.
type SyncMs = Int where 0 <= it <= 3_900

test "however long an older log is and however slow the disk, its count rises at least every 5 s" (
  padding: Padding,
  sync_ms: SyncMs,
) {
  set_time_limit(120s)
  total = padding + 5
  with_old_log(padding, () => {
    set_disk_fault(:slow(1ms * sync_ms), optional: true)
    since = checkpoint()
    _ = tasks.all(
      () => start(["BUILD=new"]),
      () => {
        expect scenarios.becomes_true(1m, () => not progress_lines(since).is_empty())
        var done = 0
        while done < total {
          expect scenarios.becomes_true(5s, () => entries_done(since, total) > done)
          done = entries_done(since, total)
        }
      },
    )
  })
}

test "a start on an empty folder says nothing of an older log" {
  variable = "OPERATOR_TOKENS=ann:{token}"
  scenarios.run(main, autostart: false, settings: [variable], () => {
    since = checkpoint()
    start(["--listen", "127.0.0.1:2404", "--http", "127.0.0.1:8090"])
    expect logged() == [] and progress_lines(since) == []
  })
}
