// t2: an event is acknowledged within t2 of arriving, or as soon after that as the server is free.
import time
import server/scenarios { checkpoint, set_disk_fault, wait }
import /src/helpers { hex }
import ./helpers/inputs { SmallWindow }
import ./helpers/operator { logged, operator }
import ./helpers/setup { with_server }
import ./helpers/timed_turbine { Bursts, Millis, TimedTurbine, round_time }
import ./helpers/turbine { expect_at, open_link, send, tests_to_fill }
import ./helpers/wire {
  acknowledgment, data_frames, event, events, largest_event, test_reply, test_request,
}

with scenarios

test "events are acknowledged t2 after the first one that's waiting" {
  with_server(["--t2", "4s"], () => {
    open_link("a")
    since = checkpoint()
    expect send("a", events(7, 0, 1), 3s) == ""
    expect send("a", events(7, 1, 2)) == ""
    expect_at(since, 4, "a", acknowledgment(2))
  })
}

// ## While the server waits for the disk

test "an acknowledgment waits for a slow disk, even past t2, and other links don't" {
  with_server(["-w", "1", "--t2", "1s"], () => {
    open_link("a")
    open_link("other")
    set_disk_fault(:slow(5s))
    expect send("a", events(7, 0, 1), 4s) == ""
    expect send("other", test_request) == test_reply
    expect send("a", "", 10s) == acknowledgment(1)
  })
}

test "events that arrive together wait t2 from then, though a slow write comes between them" {
  with_server([], () => {
    var turbine = TimedTurbine()
    turbine.send_to_slow_write(9, 6s)
    turbine.listen_until(30s)
    turbine.expect_heard([
      (acknowledgment(8), 6s, 6s),
      (acknowledgment(9), 10s, 10s),
      (test_request, 20s, 20s),
    ])
  })
}

test "an event that arrives during a slow write is acknowledged within t2 of arriving" {
  with_server([], () => {
    var turbine = TimedTurbine()
    turbine.send_to_slow_write(8, 6s)
    turbine.listen_until(100ms)
    turbine.send_events(1)
    turbine.listen_until(19s)
    turbine.expect_heard([(acknowledgment(8), 6s, 6s), (acknowledgment(9), 6s, 10.1s)])
    expect logged() == List.filled_by(9, i => event(7, i))
  })
}

test "an acknowledgment is early by no more than the write took" {
  with_server(["--t2", "14s"], () => {
    var turbine = TimedTurbine()
    turbine.send_to_slow_write(8, 2s)
    turbine.listen_until(100ms)
    turbine.send_events(1)
    turbine.listen_until(19s)
    turbine.expect_heard([(acknowledgment(8), 2s, 2s), (acknowledgment(9), 12.1s, 14.1s)])
  })
}

test "an event whose t2 runs out during a write is acknowledged as soon as it's logged" {
  with_server([], () => {
    var turbine = TimedTurbine()
    turbine.send_to_slow_write(1, 12s)
    turbine.listen_until(1s)
    turbine.send_events(1)
    turbine.listen_until(30s)
    turbine.expect_heard([(acknowledgment(1), 12s, 12s), (acknowledgment(2), 12s, 12.01s)])
  })
}

test "events that arrive during a slow write are in time, however many reads they take" {
  with_server(["-w", "250"], () => {
    var turbine = TimedTurbine()
    turbine.send_to_slow_write(1, 12s)
    turbine.listen_until(1s)
    turbine.send(data_frames(1, 1, List.filled_by(240, largest_event)))
    turbine.listen_until(30s)
    (at, frame) = turbine.heard.last() else panic("nothing was acknowledged")
    expect frame == acknowledgment(241) and 12s <= at <= 12.2s
  })
}

test "an event that arrives after a slow write waits for all of t2" {
  early_size = each(0, 3)  // This much of its text arrives during the write.
  with_server([], () => {
    var turbine = TimedTurbine()
    turbine.send_to_slow_write(8, 6s)
    turbine.send(events(7, 8, 9)[..early_size])
    turbine.listen_until(8s)
    turbine.send(events(7, 8, 9)[early_size..])
    turbine.listen_until(27s)
    turbine.expect_heard([(acknowledgment(8), 6s, 6s), (acknowledgment(9), 18s, 18s)])
  })
}

test "an event that arrives during a quick write still waits about t2" {
  with_server([], () => {
    var turbine = TimedTurbine()
    turbine.send_to_slow_write(8, 20ms)
    turbine.listen_until(10ms)
    turbine.send_events(1)
    turbine.listen_until(19s)
    turbine.expect_heard([(acknowledgment(8), 20ms, 20ms), (acknowledgment(9), 9.99s, 10.01s)])
  })
}

test "an event that arrives during a slow write starts t2 early, but not t3" {
  with_server([], () => {
    var turbine = TimedTurbine()
    turbine.send_to_slow_write(8, 6s)
    turbine.listen_until(5s)
    turbine.send_events(1)
    turbine.listen_until(30s)
    turbine.expect_heard([
      (acknowledgment(8), 6s, 6s),
      (acknowledgment(9), 9s, 15s),
      (test_request, 25s, 26s),
    ])
  })
}

// ## While the server waits for its turbine to read

test "an event that arrives while the server waits for its turbine to read is acknowledged in time" {
  (stall, earliest, latest) = each((6s, 6s, 11s), (12s, 12s, 12.01s))
  with_server([], () => {
    var turbine = TimedTurbine()
    turbine.block_server()
    wait(1s - turbine.now())
    turbine.send_events(1)
    wait(stall - turbine.now())
    turbine.listen_until(25s)
    turbine.forget_test_replies()
    turbine.expect_heard([(acknowledgment(1), earliest, latest)])
  })
}

test "an acknowledgment that comes due while its turbine isn't reading waits for no later write" {
  early_size = each(0, 3)  // Part of a frame makes the server's library hold replies back.
  with_server([], () => {
    var turbine = TimedTurbine()
    turbine.send_events(1)
    turbine.send(test_request.repeat(tests_to_fill - 100))
    wait(1s)
    turbine.send(test_request.repeat(300) + events(7, 1, 2)[..early_size])
    wait(2s)
    set_disk_fault(:slow(6s))
    turbine.send(events(7, 1, 2)[early_size..])
    wait(12s - turbine.now())
    turbine.listen_until(25s)
    turbine.forget_test_replies()
    turbine.expect_heard([(acknowledgment(1), 12s, 12s), (acknowledgment(2), 18s, 18.01s)])
  })
}

// ## Any hold-ups

// When each entry's write began, by the log.
fn write_starts(turbine: TimedTurbine) -> List<Duration> {
  began_on = Clock.now() - turbine.now()
  page = operator().get("/events?limit=1000")
  List.filled_by(
    page.int_at("entries.size"),
    i => (time.parse(page.text_at("entries.{i}.logged_at")) else panic("no time")) - began_on,
  )
}

// The waits that held the server up, in order, each from its start to its end.
type HoldUps { waits: List<(Duration, Duration)> }

// This time, or else the end of the wait that's under way then.
fn HoldUps.free_at(self, at: Duration) -> Duration {
  (_, end) =
    @waits.last_where(((start, end)) => start <= at + round_time and at < end) else return at
  end
}

// How long the server had been held up without a break by this time.
fn HoldUps.length_at(self, at: Duration) -> Duration {
  var since = at
  for (start, end) in reverse @waits {
    if start < since and since <= end + round_time { since = start }
  }

  at - since
}

test "each event is acknowledged by t2 or once the server is free, and early only after a hold-up" (
  window: SmallWindow,
  write_ms: Millis,
  stall_ms: Millis?,
  bursts: Bursts,
) {
  (t2, write_time, stall) = (300ms, 1ms * write_ms, 1ms * (stall_ms else 0))
  with_server(["-w", "{window}", "--t2", "{t2}", "--t3", "1h"], () => {
    var turbine = TimedTurbine()
    set_disk_fault(:slow(write_time), optional: true)
    arrivals = turbine.play(bursts, stall)
    turbine.listen_until(turbine.now() + write_time * arrivals.size + t2 + 1s)
    turbine.forget_test_replies()

    starts = write_starts(turbine)
    hold_ups = HoldUps { waits: [(0s, stall)] + starts.map(start => (start, start + write_time)) }
    var acknowledged = 0
    for (at, frame) in turbine.heard {
      oldest = acknowledged
      acknowledged = Int(hex(frame).le16(4) else panic("too short")) / 2
      expect frame == acknowledgment(acknowledged) and acknowledged > oldest
      expect at >= starts[acknowledged - 1] + write_time - round_time

      due = arrivals[oldest] + t2
      expect at <= max(hold_ups.free_at(due), starts[oldest] + write_time) + round_time
      if acknowledged - oldest < window {
        expect at >= due - hold_ups.length_at(starts[oldest]) - round_time
      }
    }

    expect acknowledged == arrivals.size
  })
}
