// Plays a turbine for tests that need to know just when each frame comes.
import net
import tasks
import server/scenarios { set_disk_fault, wait }
import /src/helpers { hex }
import ./setup { turbine_port }
import ./turbine { tests_to_block }
import ./wire {
  acknowledgment, data, data_frames, events, interrogate_all, largest_event, spaced,
  start_confirmation, start_request, test_reply, test_request,
}

// It has a socket of its own, since a scene's steps only report a reply 100 ms later. Its times
// count from when its link was ready.
pub data TimedTurbine {
  socket: net.Conn,
  began: MonotonicTime,
  input: List<u8> = [],
  heard: List<(Duration, Text)> = [],
  events_sent: Size = 0,
}

// Starts data transfer, and acknowledges the server's first data frame.
pub fn TimedTurbine.new() -> TimedTurbine {
  :ok(socket) = Net.connect("127.0.0.1", turbine_port) else panic("it couldn't connect")
  var turbine = TimedTurbine { socket, began: Clock.monotonic() }
  turbine.send(start_confirmation)
  turbine.listen_until(500ms)
  expect turbine.heard.map(((_, frame)) => frame) == [start_request, data(0, 0, interrogate_all)]

  turbine.send(acknowledgment(1))
  turbine.listen_until(1s)
  turbine.heard.clear()
  turbine.began = Clock.monotonic()
  turbine
}

pub fn TimedTurbine.now(self) -> Duration { Clock.monotonic() - @began }

pub fn TimedTurbine.send(self, text: Str) { expect Net.write(@socket, hex(text)) is :sent }

pub fn TimedTurbine.send_events(edit self, count: Size) {
  @send(events(7, @events_sent, @events_sent + count))
  @events_sent += count
}

pub fn TimedTurbine.listen_until(edit self, end: Duration) {
  while @now() < end {
    result = tasks.limit_waits(end - @now(), () => Net.read(@socket, edit @input, 4096))
    expect result is :ok(_) | :timed_out
    while @input.get(1) is some(length) and @input.size >= 2 + length {
      @heard.push((@now(), spaced(@input[..2 + length])))
      @input.remove_range(0, 2 + length)
    }
  }
}

// How late the simulation's own steps can make a frame.
pub const jitter = 5ms

// Each read, send and write takes the simulation 2 ms, so the server needs this long between waits.
pub const round_time = 10ms

// Expects just these frames, each between its two times.
pub fn TimedTurbine.expect_heard(self, expected: [(Text, Duration, Duration)]) {
  expect @heard.map(((_, frame)) => frame) == expected.map(((frame, _, _)) => frame)
  for i, (_, earliest, latest) in expected { expect earliest <= @heard[i].0 <= latest + jitter }
}

// ## Holding the server up

// Sends events whose first write takes this long. Later writes take no time.
pub fn TimedTurbine.send_to_slow_write(edit self, count: Size, write_time: Duration) {
  set_disk_fault(:slow(write_time))
  @send_events(count)
  @listen_until(@now() + 5ms)
  set_disk_fault(:ok)
}

// Leaves the server waiting for this turbine to read, until it next listens.
pub fn TimedTurbine.block_server(self) { @send(test_request.repeat(tests_to_block)) }

pub fn TimedTurbine.forget_test_replies(edit self) {
  @heard.retain(((_, frame)) => frame != test_reply)
}

// ## Generated bursts

// These keep a run's writes within its first minute. After that the store makes syncs of its own,
// and the log wouldn't say how long a write took.
pub type Millis = Int where 0 <= it <= 500

pub type BurstSize = Int where 1 <= it <= 20  // One read takes 16 of the largest frames.

// If it's split, its first byte is sent before the pause.
pub type Burst { pause_ms: Millis, size: BurstSize, is_split: Bool }

pub type Bursts = List<Burst> where it.size <= 5

// Sends the bursts, and reads nothing before `stall`. Returns when each event arrived.
pub fn TimedTurbine.play(edit self, bursts: Bursts, stall: Duration) -> List<Duration> {
  if stall > 0s { @block_server() }
  var arrivals = List<Duration>()
  for burst in bursts {
    first = arrivals.size
    text = data_frames(first, 1, List.filled_by(burst.size, i => largest_event(first + i)))
    split = if burst.is_split { 3 } else { 0 }
    @send(text[..split])
    end = @now() + 1ms * burst.pause_ms
    wait(max(min(end, stall) - @now(), 0s))
    @listen_until(end)
    @send(text[split..])
    arrivals.grow_by(burst.size, @now())
  }

  wait(max(stall - @now(), 0s))
  arrivals
}
