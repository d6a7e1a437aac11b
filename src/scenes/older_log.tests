// The first start on a log from before the farm's state was kept.
import tasks
import server/scenarios { Checkpoint, checkpoint, run_command, set_disk_fault, start }
import /src/asdu { Asdu }
import /src/helpers { hex }
import /src/main
import /test/old_log
import ./helpers/operator { entry_time, logged, operator, points_of, turbines_at }
import ./helpers/setup { before_start, settings_with }
import ./helpers/turbine { open_link, report }
import ./helpers/wire { acknowledgment, reading, restart }

with scenarios

// Writes five entries, and then this many that each say they have 127 events.
fn write_old_log(padding: Size) {
  var asdus: List<Text> = [
    reading(7, 1, 1.0),
    reading(8, 1, 2.0),
    reading(7, 1, 3.0),
    restart(7),
    reading(7, 1, 5.0, "83"),
  ]
  asdus.grow_by(padding, "7e ff 03 00 07 00")
  old_log.write(asdus.map(text => Asdu { bytes: hex(text) }))
}

fn either_build() -> u8 {
  if Env.get("BUILD") != "old" { return main.main() }
  write_old_log(Env.get("PADDING")?.to_int() else panic("no padding")) catch _ { return 1 }
  0
}

// The server hasn't started when the scenario begins. `start(["BUILD=new"])` does that.
fn with_old_log(padding: Size, scenario: fn()) {
  size = "PADDING={padding}"
  settings = settings_with(["-w", "1", "BUILD=old", size])
  scenarios.run(either_build, autostart: false, settings: settings, () => {
    expect run_command("").exit_code == 0
    scenario()
  })
}

test "an older log shows its full state, whatever fails in its first start, and is then added to" {
  with_old_log(0, () => {
    simulate(() => start(["BUILD=new"]))
    start([])  // In some orders, the first `start` returns before the server has begun.

    state = operator().get("/state?points=1")
    expect state.int_at("as_of") == 5 and turbines_at("/state") == [7, 8]
    expect state.text_at("turbines.0.last_logged_at") == entry_time(5)
    expect points_of(7) == ["1=3 #3 stale"] and points_of(8) == ["1=2 #2 stale"]

    open_link("a")
    expect report("a", 0, [reading(7, 2, 6.0)]) == acknowledgment(1)
    expect points_of(7) == ["1=3 #3 stale", "2=6 #6 fresh"]
  })
}

fn progress_lines(since: Checkpoint) -> List<Text> {
  since.log_lines().filter(line => line.contains("older log"))
}

// What the last line of progress says, or 0 if there's none yet.
fn entries_done(since: Checkpoint, total: Size) -> Int {
  line =
    progress_lines(since).last_where(it => it.contains("of {total} entries are done")) else return 0
  line.words().get(2)?.to_int() else panic("that's no count")
}

test "the first start on an older log says that it's being read and how far it is, and no other does" {
  with_old_log(95, () => {
    set_disk_fault(:slow(2s))
    var since = checkpoint()
    start(["BUILD=new"])
    expect scenarios.becomes_true(1m, () => since.was_logged("listening on"))
    expect progress_lines(since) == [
      "reading an older log, to work out the farm's state before listening",
      "older log: 45 of 100 entries are done",
      "older log: 85 of 100 entries are done",
      "older log: 100 of 100 entries are done",
    ]
    expect operator().get("/state").int_at("as_of") == 100

    set_disk_fault(:ok)
    since = checkpoint()
    start([])
    expect progress_lines(since) == []
  })
}

type Padding = Int where 0 <= it <= 600  // Each 40 of these take a write.
type SyncMs = Int where 0 <= it <= 3_900

test "however long an older log is and however slow the disk, its count rises at least every 5 s" (
  padding: Padding,
  sync_ms: SyncMs,
) {
  set_time_limit(120s)
  total = padding + 5
  with_old_log(padding, () => {
    set_disk_fault(:slow(1ms * sync_ms), optional: true)
    since = checkpoint()
    _ = tasks.all(
      () => start(["BUILD=new"]),
      () => {
        expect scenarios.becomes_true(1m, () => not progress_lines(since).is_empty())
        var done = 0
        while done < total {
          expect scenarios.becomes_true(5s, () => entries_done(since, total) > done)
          done = entries_done(since, total)
        }
      },
    )
  })
}

test "a start on an empty folder says nothing of an older log" {
  before_start(() => {
    since = checkpoint()
    start([])
    expect logged() == [] and progress_lines(since) == []
  })
}
