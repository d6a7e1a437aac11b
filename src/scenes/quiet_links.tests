// t3: a link is tested once it has been quiet for that long, and a hold-up never makes that early.
import server/scenarios { checkpoint, set_disk_fault }
import ./helpers/inputs { SmallWindow }
import ./helpers/setup { with_server }
import ./helpers/timed_turbine { Bursts, Millis, TimedTurbine, jitter, round_time }
import ./helpers/turbine { expect_at, open_link, send }
import ./helpers/wire { acknowledgment, test_reply, test_request }

with scenarios

test "a quiet link is tested after t3, and stays open for as long as it answers" {
  with_server(["--t3", "100s"], () => {
    open_link("a")
    for _ in 0..3 {
      since = checkpoint()
      expect send("a", test_reply) == ""
      expect_at(since, 100, "a", test_request)
      expect send("a", "", 14s) == ""
    }
  })
}

test "a frame that's unread when a slow write ends puts off the test, and part of one doesn't" {
  (text, earliest, latest) = each((acknowledgment(1), 44s, 45s), ("68", 25s, 25s), ("", 25s, 25s))
  with_server([], () => {
    var turbine = TimedTurbine()
    turbine.send_to_slow_write(1, 25s)
    turbine.listen_until(24s)
    turbine.send(text)
    turbine.listen_until(latest + 1s)
    turbine.expect_heard([(acknowledgment(1), 25s, 25s), (test_request, earliest, latest + jitter)])
  })
}

test "a link that has been quiet for t3 is tested, even partway through a backlog" {
  with_server(["-w", "1", "--t3", "5s"], () => {
    var turbine = TimedTurbine()
    turbine.send_to_slow_write(2, 6s)
    turbine.listen_until(7s)
    expect turbine.heard.map(((_, frame)) => frame)
      == [acknowledgment(1), test_request, acknowledgment(2)]
  })
}

test "however the server is held up, a link is only tested t3 after its last frame arrived" (
  window: SmallWindow,
  write_ms: Millis,
  stall_ms: Millis?,
  bursts: Bursts,
) {
  // t3 is longer than any pause, so the link is only quiet for that long after its last burst.
  (t3, write_time) = (600ms, 1ms * write_ms)
  with_server(["-w", "{window}", "--t1", "1h", "--t3", "{t3}"], () => {
    var turbine = TimedTurbine()
    set_disk_fault(:slow(write_time), optional: true)
    turbine.send(acknowledgment(1))
    arrivals = turbine.play(bursts, 1ms * (stall_ms else 0))
    turbine.listen_until(turbine.now() + (write_time + round_time) * arrivals.size + 2 * t3)

    tests = turbine.heard.filter(((_, frame)) => frame == test_request)
    expect tests.size == 1 and tests[0].0 >= (arrivals.last() else 0s) + t3 - jitter
  })
}
