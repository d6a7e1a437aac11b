// Runs one turbine's connection. It joins the link's rules to the socket and the log.
//
// The claims here are rules that the server has to keep, apart from those that are marked as steps.
// A step only tells a caller's proof what the function does, and can change with the code.
import error
import net
import tasks
import server/listener { Connection }
import ./asdu { Address, Asdu }
import ./directory { Ending, Listing, Reason, TooManyTurbines }
import ./event_log { EntryId }
import ./farm
import ./frames { Frame }
import ./link { Arrival, Fault, Link, Lookahead, Settings }

// This holds the largest window of the largest frames, so a turbine that keeps to its own window
// can't have more events than this ahead of a reply.
const max_lookahead_bytes = 8 << 20

pub fn listener_options(settings: Settings) -> listener.Options {
  listener.Options {
    idle_timeout: forever,  // The link tests a quiet turbine itself.
    read_timeout: settings.reply_timeout,
    write_timeout: settings.reply_timeout,
    files_per_connection: 0,
  }
}

pub fn run(edit connection: Connection, settings: Settings) {
  // A link that has ended isn't resumed. It's closed, so it can only send an acknowledgment.
  claim exchange_frames.calls.size <= 1
  claim before send_due_frames(_, sender) {
    if exchange_frames failed { sender.phase is :closing }
  }

  // Its values are stale before it waits to send that acknowledgment.
  claim before send_due_frames(_) {
    if exchange_frames failed { Listing.end called }
  }

  // Nothing writes to the socket but `send`, and the calls that pass on what it has held back.
  claim never uses Net.write except [
    Connection.send,
    Connection.flush,
    Connection.fill_buffer,
    Connection.wait_for_more_input_or,
  ]

  peer = "{connection.address() else fail listener.EndReason.closed}"
  Log.line("link to {peer} opened")

  listing = directory.add(peer, event_log.database.state().last_id)
  var link = Link(settings, Clock.monotonic())
  exchange_frames(edit connection, edit link, listing) catch e {
    (ending, why): (Ending, LogLine) = match e {
      Fault(fault) => (Ending { reason: reason_for_fault(fault) }, "{fault}")
      TooManyTurbines(excess) => (
        Ending { reason: :too_many_turbines, unlisted: excess.unlisted },
        "it spoke for too many turbines",
      )
      error.Error(failure) => (
        Ending { reason: :log_failed, unlogged: addresses(link.incoming.unlogged) },
        "can't write the log: {failure}",
      )
      listener.EndReason(reason) =>
        (Ending { reason: reason_for_end(connection, reason) }, "{reason}")
    }

    listing.end(ending)
    Log.line("link to {peer} closed: {why}")
    if e is listener.EndReason(:aborted) { fail listener.EndReason.aborted }  // It can't send.
  }

  // The turbine would otherwise send the events that were logged again, on its next link.
  link.close()
  as_cleanup(() => send_due_frames(edit connection, edit link))  // A shutdown cancels this task.
  connection.mark_idle()
}

fn addresses(asdus: [Asdu]) -> List<Address> { asdus.map(asdu => asdu.address()) }

table reason_for_fault(fault: Fault) -> Reason {
  :start_overdue or :acknowledgment_overdue or :test_reply_overdue => :overdue
  :malformed_frame or :not_started or :unexpected(_)               => :bad_frame
  :out_of_sequence(_, _) or :bad_acknowledgment(_)                 => :bad_frame
}

fn reason_for_end(connection: Connection, reason: listener.EndReason) -> Reason {
  match reason {
    :idle => :overdue  // It stalled partway through a frame.
    // The listener says the same of a reset and of a turbine that has stopped reading.
    :aborted if Net.peek(connection.socket) is not :broken and not tasks.is_canceled() => :overdue
    :aborted | :closed | :draining | :full | :too_long | :stopped(_) => :hung_up
  }
}

// The protocol has no frame that says why a connection ends.
pub fn send_goodbye(_socket: net.Conn, _reason: listener.EndReason) {}

// Runs until something ends the link.
fn exchange_frames(edit connection: Connection, edit link: Link, listing: Listing) {
  proved require link.incoming.unlogged.is_empty()

  // A round that fails is the last.
  claim before run_round(_) { run_round never failed }

  var unread_since = Clock.monotonic()
  loop {
    run_round(edit connection, edit link, listing, edit unread_since)
  }
}

// Whether the turbine has sent a frame that was refused, or missed a deadline.
spec fn has_faulted() -> Bool {
  take_frame failed or Link.receive failed or Link.check_replies failed
}

spec fn has_checked_for_interruptions() -> Bool {
  listener.is_draining returned false and Listing.take_requests called
}

// Whether each write so far has succeeded, and been followed by a check for interruptions. One that
// fails may have been saved, so another try could log its ASDUs twice.
spec fn is_ready_to_write() -> Bool {
  event_log.append never failed
    and after event_log.append returned _ { has_checked_for_interruptions() }
}

// Sends what's due, waits, and then handles what has arrived. The socket doesn't say when its input
// came, so `unread_since` is when it was last known to be empty. Anything in it came after that.
fn run_round(
  edit connection: Connection,
  edit link: Link,
  listing: Listing,
  edit unread_since: MonotonicTime,
) {
  proved require link.incoming.unlogged.is_empty()

  // A fault fails the round, and no frame is received or sent after it.
  claim if succeeds { not has_faulted() }
  claim before Link.receive(_) { not has_faulted() }
  claim before send_due_frames(_) { not has_faulted() }

  // A write that fails ends the round, and isn't tried again. However many writes a link has to
  // make, it looks for a shutdown and requests before each one, including the first.
  claim if succeeds { event_log.append never failed }
  claim before event_log.append(_) { has_checked_for_interruptions() and is_ready_to_write() }

  // It sends what's due before it waits, and wakes when the link asks to.
  claim before wait_for_work(_) { send_due_frames returned _ }
  claim before wait_for_work(_, _, until) { last Link.wake_time returned time and until == time }

  // Its frames are timed by the read that took them in.
  claim before receive_frames(_, _, _, given) { last note_read returned noted and given == noted }

  // However much arrived, the link only goes on if nothing was overdue at some time after the wait.
  claim if succeeds {
    after wait_for_work returned _ {
      any Clock.monotonic returned now { not link.is_overdue(now) }
    }
  }

  // Step: the next round can begin.
  claim if succeeds { link.incoming.unlogged.is_empty() }

  do_what_is_due(edit connection, edit link, listing)
  wait_for_work(edit connection, listing, link.wake_time(), edit unread_since)

  // Replies are judged as of this read, and only after its frames are handled. Otherwise one that
  // arrived in time, while the server was waiting for the disk, would count as overdue.
  read_at = Clock.monotonic()
  arrival = note_read(connection, read_at, edit unread_since)
  receive_frames(edit connection, edit link, listing, arrival) catch Fault(fault) {
    log_and_tell_directory(edit link, listing)  // The frames before the bad one were in order.
    fail fault
  }

  log_and_tell_directory(edit link, listing)
  link.check_replies(read_at)
}

// Stops at a shutdown, and otherwise sends what has been requested and the link's own frames.
fn do_what_is_due(edit connection: Connection, edit link: Link, listing: Listing) {
  // An open link that's asked for a test is left waiting for a test's reply.
  claim if succeeds and link.phase is not :closing {
    last Listing.take_requests returned taken and if taken.has_test { link.awaits_test_reply() }
  }

  // No other link is tested early.
  claim before Link.request_test(_) { last Listing.take_requests returned taken and taken.has_test }

  // No request is taken once a shutdown has begun, so the links that it closes cause no more
  // frames.
  claim before Listing.take_requests(_) { last listener.is_draining returned false }

  // A busy link is never idle, so a shutdown would otherwise wait for it.
  if listener.is_draining() { fail listener.EndReason.draining }

  requests = listing.take_requests()
  link.queue_interrogations(requests.interrogations)
  if requests.has_test { link.request_test() }
  send_due_frames(edit connection, edit link)
}

// Waits for a whole frame or a request.
fn wait_for_work(
  edit connection: Connection,
  listing: Listing,
  until: MonotonicTime,
  edit unread_since: MonotonicTime,
) {
  claim before Connection.wait_for_more_input_or(_, _, timeout) {
    last Clock.monotonic returned now and (timeout <= until - now or timeout <= 1ms)
  }

  // Input that's already waiting is never taken for new.
  claim unread_since == old unread_since or Net.peek returned :quiet

  connection.mark_idle()
  while frames.parse(connection.buffered()) is :incomplete {
    // A wait of no time wouldn't look at the socket, where a reply may be waiting.
    timeout = max(until - Clock.monotonic(), 1ms)
    was_empty = is_socket_empty(connection)
    result =
      connection.wait_for_more_input_or(listing.notify(), timeout, () => listing.has_requests())

    // Input ends the wait at once, so if there was none before, any that's here has only just come.
    if was_empty { unread_since = Clock.monotonic() }
    if result is not :input { return }
  }
}

// Returns when the input that has just been read arrived.
fn note_read(
  connection: Connection,
  read_at: MonotonicTime,
  edit unread_since: MonotonicTime,
) -> Arrival {
  claim result.earliest == old unread_since and result.latest == read_at

  // Whatever the read left in the socket may be just as old.
  claim unread_since == if Net.peek returned :quiet { read_at } else { old unread_since }

  arrival = Arrival { earliest: unread_since, latest: read_at }
  if is_socket_empty(connection) { unread_since = read_at }
  arrival
}

fn is_socket_empty(connection: Connection) -> Bool { Net.peek(connection.socket) is :quiet }

// A reply that seems overdue may have arrived behind more events than one read takes. This reads
// on until it's in the buffer. If it hasn't arrived, this fails without waiting to log those
// events, so a turbine can't put off its link's closing by sending more. Returns when to check
// again, so that a long backlog isn't searched after every write.
fn read_ahead_for_replies(
  edit connection: Connection,
  link: Link,
  now: MonotonicTime,
) -> MonotonicTime {
  // It only blames the turbine if a reply is overdue and there's no more to read.
  claim if fails Fault(_) { link.is_overdue(now) and last can_read_ahead returned false }
  claim if succeeds { Link.check_replies never failed }

  if not link.has_overdue_reply(now) { return link.next_deadline(now) }

  var ahead = Lookahead(link)
  ahead.scan(connection.buffered())
  while ahead.link.has_overdue_reply(now) and can_read_ahead(connection) {
    connection.fill_buffer()
    ahead.scan(connection.buffered())
  }

  ahead.link.check_replies(now)
  ahead.link.next_deadline(now)
}

fn can_read_ahead(connection: Connection) -> Bool {
  connection.buffered_size() < max_lookahead_bytes and Net.peek(connection.socket) is :has_input
}

// Handles each whole frame that has arrived. They may fill the window or a write many times, with a
// wait for the disk at each, so it looks for a shutdown, requests and overdue replies in between.
fn receive_frames(
  edit connection: Connection,
  edit link: Link,
  listing: Listing,
  arrival: Arrival,
) {
  proved require not link.incoming.is_full()

  // The link is given every frame, as it arrived.
  claim before Link.receive(_, frame) { last take_frame returned some(taken) and frame == taken }
  claim if succeeds { take_frame.calls.size == Link.receive.calls.size + 1 }
  claim if succeeds { last take_frame returned none }

  // However many writes come first, a frame's t2 starts with its read's, and t3 at the latest read.
  claim before Link.receive(_, _, given) {
    given.earliest == arrival.earliest
      and last read_ahead_for_replies(_, _, read_at) returned _
      and given.latest == read_at
  }

  // Steps: this loop keeps run_round's rules on faults and writes. They're repeated here because
  // proving them from the loop itself takes minutes.
  claim if succeeds { not link.incoming.is_full() }
  claim if succeeds { not has_faulted() }
  claim before Link.receive(_) { not has_faulted() }
  claim before send_due_frames(_) { not has_faulted() }
  claim before event_log.append(_) { is_ready_to_write() }
  claim if succeeds or fails Fault(_) { is_ready_to_write() }

  var read_at = arrival.latest, unlogged_events = 0
  var deadline = read_ahead_for_replies(edit connection, link, read_at)
  while take_frame(edit connection) is some(frame) {
    invariant last read_ahead_for_replies(_, _, at) returned _ and at == read_at

    link.receive(frame, Arrival { ..arrival, latest: read_at })
    if frame is :data(_, _, payload) { unlogged_events += payload.count() }
    if not link.incoming.is_full() and unlogged_events < event_log.events_per_change { continue }

    log_and_tell_directory(edit link, listing)
    unlogged_events = 0
    do_what_is_due(edit connection, edit link, listing)

    now = Clock.monotonic()
    if now >= deadline {
      read_at = now
      deadline = read_ahead_for_replies(edit connection, link, read_at)
    }
  }
}

fn take_frame(edit connection: Connection) -> Frame? {
  claim fails == (frames.parse(old connection.buffered()) is :malformed)
  claim if frames.parse(old connection.buffered()) is :whole(frame, size) {
    succeeds and result == frame and connection.buffered() == (old connection.buffered())[size..]
  }

  match frames.parse(connection.buffered()) {
    :whole(frame, size) => {
      connection.skip(size)
      frame
    }
    :incomplete => none
    :malformed => fail Fault.malformed_frame
  }
}

// Logs the ASDUs that are waiting, and then acts on them. Their turbines are listed, which has the
// old links of any that reconnected tested, and those that restarted are interrogated.
fn log_and_tell_directory(edit link: Link, listing: Listing) {
  // Steps: it makes at most one write, and only returns once everything is logged.
  claim if succeeds { link.incoming.unlogged.is_empty() }
  claim event_log.append.calls.size <= 1
  claim if succeeds { event_log.append never failed }

  if link.incoming.unlogged.is_empty() { return }
  turbines = addresses(link.incoming.unlogged)
  restarted = addresses(link.incoming.unlogged.filter(farm.is_restart))
  last_entry = log_received(edit link, listing)
  listing.add_turbines(turbines, last_entry)  // If this fails, the link's ending asks them all.
  for turbine in restarted { _ = directory.request_interrogation(turbine) }
}

// Returns the last ASDU's entry.
fn log_received(edit link: Link, listing: Listing) -> EntryId {
  // ASDUs count as logged only once the log has taken those very ones.
  claim before Link.mark_logged(marked) {
    any event_log.append(_, _, asdus) returned _ { asdus == marked.incoming.unlogged }
  }

  // Steps, for the same in log_and_tell_directory.
  claim if succeeds { link.incoming.unlogged.is_empty() }
  claim event_log.append.calls.size <= 1
  claim if succeeds { event_log.append never failed }

  last_entry = event_log.append(listing.peer, listing.id, link.incoming.unlogged)
  link.mark_logged()
  last_entry
}

fn send_due_frames(edit connection: Connection, edit link: Link) {
  // More can come due during any wait for the turbine to read, so the link is asked after each.
  claim if succeeds {
    after Connection.send returned _ { Link.next_frame returned none }
      and after Connection.flush returned _ { Link.next_frame returned none }
  }

  claim if succeeds { last Link.next_frame returned none }

  // Steps: there's room for the next frame, and do_what_is_due's rule on a requested test is kept.
  claim if succeeds and old link.incoming.unlogged.is_empty() { not link.incoming.is_full() }
  claim if succeeds and link.phase is not :closing and (old link).has_test_under_way() {
    link.awaits_test_reply()
  }

  while send_batch(edit connection, edit link) {
    invariant if (old link).has_test_under_way() { link.has_test_under_way() }

    connection.flush()
  }
}

// Returns whether any frames were due. The connection may hold them back until it's flushed.
fn send_batch(edit connection: Connection, edit link: Link) -> Bool {
  // Nothing is sent but the frames that the link gives.
  claim before Connection.send(_, bytes) {
    last Link.next_frame returned some(due) and bytes == due.encode()
  }

  // And each one is sent, until the link has no more.
  claim if succeeds { last Link.next_frame returned none }
  claim if succeeds { Link.next_frame.calls.size == Connection.send.calls.size + 1 }
  claim if succeeds { result == (Connection.send called) }

  // Step: a test that was requested is sent, unless one is already waiting for its reply.
  claim if succeeds and link.phase is not :closing and (old link).has_test_under_way() {
    link.awaits_test_reply()
  }

  var has_sent = false
  while link.next_frame(Clock.monotonic(), is_socket_empty(connection)) is some(frame) {
    invariant if (old link).has_test_under_way() { link.has_test_under_way() }

    connection.send(frame.encode())
    has_sent = true
  }

  has_sent
}
