// These tests play a turbine that keeps its own counts, from nothing but the frames on the wire.
import random
import ./asdu { Asdu }

const event = Asdu { bytes: [1, 1, 3, 0, 7, 0, 1, 0, 0, 1] }
const t1 = 15s
const t2 = 10s
const t3 = 20s

type Step =
  | send_event
  | log
  | ask(u8)
  | acknowledge(u8)
  | request_test
  | answer_test
  | pass_seconds(u8)

type Trial {
  link: Link,
  now: MonotonicTime,
  last_sent_at: MonotonicTime,
  events_sent: Int = 0,
  events_logged: Int = 0,
  events_acknowledged: Int = 0,
  event_times: List<MonotonicTime> = [],  // for those that the server hasn't acknowledged
  requests_received: Int = 0,
  request_times: List<MonotonicTime> = [],  // for those that the turbine hasn't acknowledged
  tested_at: MonotonicTime? = none,
  is_test_owed: Bool = false,  // One has been requested since the last was sent.
}

fn Trial.new(send_window: WindowSize, receive_window: WindowSize) -> Trial {
  now = Clock.monotonic()
  settings = Settings {
    send_window,
    receive_window,
    reply_timeout: t1,
    acknowledge_within: t2,
    test_after: t3,
  }

  var link = Link(settings, now)
  expect link.next_frame(now, is_socket_empty: true) == :control(:start)
  link.receive(:control(:start_confirmed), Arrival { earliest: now, latest: now }) catch _ {
    panic("it didn't start")
  }

  var trial = Trial { link, now, last_sent_at: now }
  trial.read_frames()
  trial
}

fn Trial.take_step(edit self, step: Step) {
  match step {
    :send_event => @send_event()
    :log => @log()
    :ask(turbine) => @link.queue_interrogation(turbine)
    :acknowledge(count) => {
      @request_times.remove_range(0, min(Int(count), @request_times.size))
      @send(:acknowledgment(@expects()))
    }
    :request_test => {
      @link.request_test()
      @is_test_owed = true
    }
    :answer_test => {
      @tested_at = none
      @send(:control(:test_reply))
    }
    :pass_seconds(seconds) => {
      @log()
      @read_frames()
      @pass_time(1s * Int(seconds % 32))
    }
  }

  @read_frames()
}

fn Trial.expects(self) -> Sequence { (@requests_received - @request_times.size) % 32_768 }

fn Trial.send(edit self, frame: Frame) {
  @link.receive(frame, Arrival { earliest: @now, latest: @now })
  @last_sent_at = @now
}

fn Trial.send_event(edit self) {
  if @event_times.size == @link.settings.receive_window {
    @log()
    @read_frames()
    expect @event_times.is_empty()
  }

  @send(:data(@events_sent % 32_768, @expects(), event))
  @events_sent += 1
  @event_times.push(@now)
}

fn Trial.log(edit self) {
  @events_logged += @link.incoming.unlogged.size
  @link.mark_logged()
  expect @events_logged == @events_sent
}

// Sleeps as a session does, and checks that nothing that was due has been slept through.
fn Trial.pass_time(edit self, time: Duration) {
  expect @link.wake_time() > @now
  @now = min(@now + time, @link.wake_time())
  expect @event_times.all(since => @now <= since + t2)
  expect @tested_at is not none or (@now <= @last_sent_at + t3 and not @is_test_owed)

  var awaited = copy @request_times
  if @tested_at is some(since) { awaited.push(since) }
  expect awaited.all(since => @now <= since + t1)

  is_overdue = awaited.any(since => @now == since + t1)
  @link.check_replies(@now) catch fault {
    expect is_overdue
    fail fault
  }

  expect not is_overdue
}

fn Trial.read_frames(edit self) {
  while @link.next_frame(@now, is_socket_empty: true) is some(frame) {
    match frame {
      :data(number, expects, _) => {
        expect number == @requests_received % 32_768
        @requests_received += 1
        @request_times.push(@now)
        expect @request_times.size <= @link.settings.send_window
        @read_acknowledgment(expects)
      }
      :acknowledgment(expects) => @read_acknowledgment(expects)
      :control(control) => {
        expect control == :test_request and @tested_at is none
        expect @is_test_owed or @now >= @last_sent_at + t3
        @tested_at = @now
        @is_test_owed = false
      }
    }
  }
}

fn Trial.read_acknowledgment(edit self, expects: Sequence) {
  while @events_acknowledged % 32_768 != expects {
    @events_acknowledged += 1
    expect @events_acknowledged <= @events_logged
    _ = @event_times.remove(0)
  }
}

type SmallWindow = Int where 1 <= it <= 4

test "a link keeps to its windows and timers, and only closes when a reply is overdue" (
  send_window: SmallWindow,
  receive_window: SmallWindow,
  steps: List<Step>,
) {
  var trial = Trial(send_window, receive_window)
  for step in steps {
    trial.take_step(step) catch fault {
      expect fault is :acknowledgment_overdue | :test_reply_overdue
      return
    }
  }
}

test "a busy link keeps to both windows while its numbers wrap around" {
  var trial = Trial(12, 8), rng = random.new(104)
  while min(trial.events_sent, trial.requests_received) < 34_000 {
    trial.take_step(match rng.below(20) {
      0 => :acknowledge(u8(rng.below(24)))
      1 => :log
      2..=10 => :send_event
      else => :ask(u8(rng.below(256)))
    })
  }
}

test "a test that's requested waits for neither unread input nor room in the send window" {
  var trial = Trial(1, 8)
  expect trial.link.outgoing.is_full()
  trial.link.request_test()
  expect trial.link.next_frame(trial.now, is_socket_empty: false) == :control(:test_request)
}

// ## Looking ahead

type Reply = acknowledgment(u8) | event(u8) | test_reply | test_request
type Replies = List<Reply> where it.size <= 100

test "a lookahead finds the replies that the link will, however its input is split" (
  replies: Replies,
  read_sizes: List<u8>,
) {
  // The link is waiting for a test reply, and for four frames that were sent at different times.
  var trial = Trial(4, 100)
  for turbine in 1..=3 {
    trial.now += 8s
    trial.take_step(:ask(u8(turbine)))
  }

  expect trial.tested_at is not none and trial.request_times.size == 4
  var ahead = Lookahead(trial.link), input = List<u8>(), expects = 0
  for reply in replies {
    if reply is :acknowledgment(count) | :event(count) { expects = min(expects + count % 3, 4) }
    frame: Frame = match reply {
      :acknowledgment(_) => :acknowledgment(expects)
      :event(_) => :data(trial.link.incoming.received(), expects, event)
      :test_reply => :control(:test_reply)
      :test_request => :control(:test_request)
    }

    trial.send(frame)
    input.append(frame.encode())
  }

  var size = 0
  for read_size in read_sizes {
    size += read_size % 16
    ahead.scan(input.first_items(size))
  }

  ahead.scan(input)
  for seconds in -10..=15 {
    now = trial.now + 1s * seconds
    expect ahead.link.has_overdue_reply(now) == trial.link.has_overdue_reply(now)
  }
}
