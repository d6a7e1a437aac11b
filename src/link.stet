// The protocol's rules for one link, on which the server is the controlling station. Nothing here
// waits: a session passes in each frame that arrives, and asks for the frames to send.
import ./asdu { Address }
import ./frames { Control, Frame, Sequence, WindowSize }
import ./receive_window { ReceiveWindow }
import ./send_window { SendWindow }

// The standard calls these k, w, t1, t2 and t3.
pub data Settings {
  send_window: WindowSize,
  receive_window: WindowSize,
  reply_timeout: Duration,
  acknowledge_within: Duration,
  test_after: Duration,
}

// Why a link has to close.
pub type Fault =
  | malformed_frame
  | out_of_sequence(expected: Sequence, got: Sequence)
  | bad_acknowledgment(Sequence)
  | not_started
  | unexpected(Control)
  | start_overdue
  | acknowledgment_overdue
  | test_reply_overdue

pub Fault is Shown {
  fn text(self) -> LogLine {
    match self {
      :malformed_frame => "a frame was malformed"
      :out_of_sequence(expected, got) => "frame {got} arrived in place of frame {expected}"
      :bad_acknowledgment(expects) => "the acknowledgment {expects} was out of sequence"
      :not_started => "a numbered frame arrived before data transfer had started"
      :unexpected(control) => "an unexpected {control.name} frame arrived"
      :start_overdue => "the start's confirmation was overdue"
      :acknowledgment_overdue => "an acknowledgment was overdue"
      :test_reply_overdue => "a test reply was overdue"
    }
  }
}

// A frame reached this machine between these times. They differ if the server was held up.
pub data Arrival { earliest: MonotonicTime, latest: MonotonicTime }

pub type Phase = connected | starting(since: MonotonicTime) | started | closing

pub type Link {
  pub readonly settings: Settings,
  pub readonly phase: Phase = :connected,
  pub readonly incoming: ReceiveWindow,
  pub readonly outgoing: SendWindow,
  last_heard_at: MonotonicTime,
  test_sent_at: MonotonicTime? = none,  // This is set until the test is answered.
  is_test_requested: Bool = false,      // This is set until the next test is sent.
  test_replies_owed: Size = 0,

  // The turbines to ask for their state once there's room in the send window. A link begins by
  // asking whichever ones are at the other end.
  interrogations: List<Address> = [asdu.broadcast],
}
  // The windows, which prove their own limits, are the sizes that the user set.
  claim @incoming.limit == @settings.receive_window and @outgoing.limit == @settings.send_window
  claim every method { @settings == old @settings }

  // Only a frame starts or ends a wait for a reply. Closing gives up on the start.
  claim every method except [
    receive,
    receive_header,
    receive_acknowledgment,
    receive_control,
    next_frame,
  ] {
    @outgoing == old @outgoing
      and @test_sent_at == old @test_sent_at
      and (@phase == old @phase or @phase is :closing)
  }

  // A request for a test is never forgotten or made up, whatever arrives.
  claim every method except [request_test, next_frame] {
    @is_test_requested == old @is_test_requested
  }

pub fn Link.new(settings: Settings, now: MonotonicTime) -> Link {
  claim result.settings == settings and not result.incoming.is_full()
  claim not result.has_test_under_way()

  Link {
    settings,
    incoming: ReceiveWindow(settings.receive_window),
    outgoing: SendWindow(settings.send_window),
    last_heard_at: now,
  }
}

// ## Receiving

// If this fails, close the link.
pub fn Link.receive(edit self, frame: Frame, arrival: Arrival) fails Fault {
  proved require not (frame is :data(_, _, _) and @incoming.is_full())

  // A numbered frame is accepted exactly when its numbers are in sequence.
  spec is_started = old @phase is :started
  claim if frame is :data(number, expects, _) {
    succeeds
      == (is_started
        and (old @outgoing).could_mean(expects)
        and number == (old @incoming.received()) % 32_768)
  }

  claim if frame is :acknowledgment(expects) {
    succeeds == (is_started and (old @outgoing).could_mean(expects))
  }

  // An accepted ASDU waits to be logged, and no other ever does.
  claim if succeeds and frame is :data(_, _, payload) {
    @incoming.unlogged == old @incoming.unlogged + [payload]
  } else {
    @incoming == old @incoming
  }

  claim @incoming.logged == old @incoming.logged
  claim @incoming.acknowledged == old @incoming.acknowledged

  // Each wait for a reply is ended by that reply, and by nothing else.
  claim @test_sent_at == if frame is :control(:test_reply) { none } else { old @test_sent_at }
  claim if frame is :control(:start_confirmed) and old @phase is :starting(_) {
    @phase is :started
  } else {
    @phase == old @phase
  }

  claim match frame {
    :data(_, expects, _) | :acknowledgment(expects) => if succeeds {
      @outgoing.acknowledged % 32_768 == expects
        and @outgoing.sent_at
          == (old @outgoing.sent_at)[@outgoing.acknowledged - old @outgoing.acknowledged..]
    }
    :control(_) => @outgoing == old @outgoing
  }

  // Any frame restarts t3, and an accepted ASDU starts its t2. Whenever it really arrived, the test
  // isn't early and the acknowledgment isn't late.
  claim @last_heard_at == arrival.latest
  claim if succeeds and frame is :data(_, _, _) {
    @incoming.received_at == old @incoming.received_at + [arrival.earliest]
  }

  @last_heard_at = arrival.latest
  @receive_header(frame)
  if frame is :data(number, _, payload) {
    @incoming.accept(number, payload, arrival.earliest) catch e {
      fail Fault.out_of_sequence(e.expected, e.got)
    }
  }
}

// Handles all of a frame but its ASDU and that ASDU's number.
fn Link.receive_header(edit self, frame: Frame) fails Fault {
  match frame {
    :data(_, expects, _) | :acknowledgment(expects) => @receive_acknowledgment(expects)
    :control(control) => @receive_control(control)
  }
}

fn Link.receive_acknowledgment(edit self, expects: Sequence) fails Fault {
  if @phase is not :started { fail Fault.not_started }
  @outgoing.acknowledge(expects) catch _ { fail Fault.bad_acknowledgment(expects) }
}

fn Link.receive_control(edit self, control: Control) fails Fault {
  match control {
    :start_confirmed => if @phase is :starting(_) { @phase = :started }
    :test_request => @test_replies_owed += 1
    :test_reply => @test_sent_at = none
    // Only the server starts or stops data transfer, and it never asks to stop.
    :start | :stop | :stop_confirmed => fail Fault.unexpected(control)
  }
}

// Call this only once everything in `incoming.unlogged` is safely on disk.
pub fn Link.mark_logged(edit self) { @incoming.mark_logged() }

// After this, all that's left to send is a last acknowledgment.
pub fn Link.close(edit self) { @phase = :closing }

// ## Sending

// If the same request is still waiting to be sent, its answer will do for both.
pub fn Link.queue_interrogation(edit self, turbine: Address) {
  @interrogations.push_unique(turbine)
}

pub fn Link.queue_interrogations(edit self, turbines: [Address]) {
  claim @incoming == old @incoming

  for turbine in turbines { @queue_interrogation(turbine) }
}

// Tests the link without waiting for t3. A test that's already waiting keeps its deadline, but
// won't do for this one, since its reply may have been sent before now.
pub fn Link.request_test(edit self) { @is_test_requested = true }

// Returns the next frame that's due, and counts it as sent. Unless the socket is empty, it might
// have a frame that restarts t3.
pub fn Link.next_frame(edit self, now: MonotonicTime, is_socket_empty: Bool) -> Frame? {
  // A data frame is sent only if the send window has room, and takes the next number.
  claim if result is some(:data(number, _, _)) {
    old @outgoing.sent_at.size < @settings.send_window
      and number == (old @outgoing.sent()) % 32_768
      and @outgoing.sent_at == old @outgoing.sent_at + [now]
  } else {
    @outgoing == old @outgoing
  }

  // A frame acknowledges just what has been logged, and only a frame makes room in the window.
  claim match result {
    some(:data(_, expects, _)) | some(:acknowledgment(expects)) =>
      expects == @incoming.logged % 32_768 and @incoming.acknowledged == @incoming.logged
    some(:control(_)) | none => @incoming == old @incoming
  }

  claim @incoming.logged == old @incoming.logged and @incoming.unlogged == old @incoming.unlogged

  // A start or a test begins a wait for its reply, and never restarts one.
  claim if result is some(:control(:start)) {
    old @phase is :connected and @phase == :starting(now)
  } else {
    @phase == old @phase
  }

  claim if result is some(:control(:test_request)) {
    old @test_sent_at is none and @test_sent_at == now
  } else {
    @test_sent_at == old @test_sent_at
  }

  // A link is tested once it's known to have been quiet for t3, and no sooner unless it's asked.
  claim if result is some(:control(:test_request)) {
    old @is_test_requested or (is_socket_empty and (old self).needs_test(now))
  }

  claim if result is none and is_socket_empty and @phase is not :closing { not @needs_test(now) }

  // A request is met by one test, which waits for nothing but an earlier test's reply.
  claim @is_test_requested
    == (old @is_test_requested and result is not some(:control(:test_request)))
  claim if result is none and @is_test_requested and @phase is not :closing {
    @test_sent_at is not none
  }

  // Once its events are logged, none is left unacknowledged after t2.
  claim if result is none and @incoming.unlogged.is_empty() { not @needs_acknowledgment(now) }

  // A closed link sends nothing but an acknowledgment.
  claim if old @phase is :closing { result is none | some(:acknowledgment(_)) }

  // A turbine is never left waiting on a full window once its events are logged.
  claim if result is none and @incoming.unlogged.is_empty() { not @incoming.is_full() }

  if @phase is :connected {
    @phase = :starting(now)
    return :control(:start)
  }

  if @is_acknowledgment_due(now) { return :acknowledgment(@incoming.acknowledge()) }
  if @phase is :closing { return none }

  if @test_replies_owed > 0 {
    @test_replies_owed -= 1
    return :control(:test_reply)
  }

  if @test_time() is some(due) and (@is_test_requested or (is_socket_empty and now >= due)) {
    @test_sent_at = now
    @is_test_requested = false
    return :control(:test_request)
  }

  if @phase is :started and not @outgoing.is_full() and not @interrogations.is_empty() {
    request = asdu.interrogation(@interrogations.remove(0))
    return :data(@outgoing.send(now), @incoming.acknowledge(), request)
  }

  none
}

fn Link.is_acknowledgment_due(self, now: MonotonicTime) -> Bool {
  if @incoming.acknowledged == @incoming.logged { return false }
  @incoming.is_full() or @phase is :closing or (@acknowledgment_time() is some(due) and now >= due)
}

// ## Timers

// Whether something that was sent has gone without its reply for the whole timeout.
pub spec fn Link.is_overdue(self, now: MonotonicTime) -> Bool {
  timeout = @settings.reply_timeout
  (@phase is :starting(started_at) and now >= started_at + timeout)
    or (@test_sent_at is some(tested_at) and now >= tested_at + timeout)
    or any sent_at in @outgoing.sent_at { now >= sent_at + timeout }
}

// Whether a test has been sent and not answered, so that it will be overdue within t1.
pub spec fn Link.awaits_test_reply(self) -> Bool { @test_sent_at is not none }

// Whether a test is waiting to be sent or answered.
pub spec fn Link.has_test_under_way(self) -> Bool { @is_test_requested or @awaits_test_reply() }

spec fn Link.needs_acknowledgment(self, now: MonotonicTime) -> Bool {
  any received_at in @incoming.received_at { now >= received_at + @settings.acknowledge_within }
}

spec fn Link.needs_test(self, now: MonotonicTime) -> Bool {
  @test_sent_at is none and now >= @last_heard_at + @settings.test_after
}

pub fn Link.has_overdue_reply(self, now: MonotonicTime) -> Bool {
  claim result == @is_overdue(now)

  @first_deadline() is some((deadline, _)) and now >= deadline
}

// Fails if the turbine has had its time to reply to something, and hasn't.
pub fn Link.check_replies(self, now: MonotonicTime) fails Fault {
  claim fails == @is_overdue(now)

  if @first_deadline() is some((deadline, fault)) and now >= deadline { fail fault }
}

// The soonest that a reply can be overdue, even one to a frame that hasn't been sent yet.
pub fn Link.next_deadline(self, now: MonotonicTime) -> MonotonicTime {
  claim result <= now + @settings.reply_timeout
  claim every time: MonotonicTime {
    if time < result { not @is_overdue(time) }
  }

  for_new_frame = now + @settings.reply_timeout
  (deadline, _) = @first_deadline() else return for_new_frame
  min(deadline, for_new_frame)
}

// When the link next needs attention, if nothing arrives first.
pub fn Link.wake_time(self) -> MonotonicTime {
  // A session that sleeps until then doesn't sleep through a deadline.
  claim every now: MonotonicTime {
    if now < result {
      not (@is_overdue(now) or @needs_acknowledgment(now) or @needs_test(now))
    }
  }

  var time = MonotonicTime.distant_future()
  if @first_deadline() is some((deadline, _)) { time = deadline }
  if @acknowledgment_time() is some(due) { time = min(time, due) }
  if @test_time() is some(due) { time = min(time, due) }
  time
}

// The deadline of the reply that has been awaited longest, and the fault if it's missed.
fn Link.first_deadline(self) -> (MonotonicTime, Fault)? {
  var awaited = List<(MonotonicTime, Fault)>()
  if @phase is :starting(since) { awaited.push((since, :start_overdue)) }
  if @outgoing.sent_at.min() is some(since) { awaited.push((since, :acknowledgment_overdue)) }
  if @test_sent_at is some(since) { awaited.push((since, :test_reply_overdue)) }

  (since, fault) = try awaited.min_by(((time, _)) => time)
  (since + @settings.reply_timeout, fault)
}

// When to acknowledge what has arrived, even if the window isn't full.
fn Link.acknowledgment_time(self) -> MonotonicTime? {
  oldest = try @incoming.received_at.min()
  oldest + @settings.acknowledge_within
}

// When to test a quiet link. There's only one test at a time.
fn Link.test_time(self) -> MonotonicTime? {
  if @test_sent_at is not none { return none }
  @last_heard_at + @settings.test_after
}

// ## Looking ahead

// Finds the replies in input that a link hasn't handled yet. Its copy of the link takes no events,
// so it never has to wait for the log.
pub type Lookahead { pub readonly link: Link, bytes_scanned: Size = 0 }

pub fn Lookahead.new(link: Link) -> Lookahead { Lookahead { link } }

// Give this all of the unhandled input each time that more arrives.
pub fn Lookahead.scan(edit self, input: [u8]) {
  while frames.parse(input[@bytes_scanned..]) is :whole(frame, size) {
    @link.receive_header(frame) catch _ {}  // The real link will refuse it when its turn comes.
    @bytes_scanned += size
  }
}
