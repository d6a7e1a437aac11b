// Runs one turbine's connection. It joins the link's rules to the socket and the log.
import error
import net
import server/listener { Connection }
import ./event_log
import ./frames { Frame }
import ./link { Fault, Link, Settings }

pub const options: listener.Options = listener.Options { files_per_connection: 0 }

pub fn run(edit connection: Connection, settings: Settings) {
  peer = "{connection.address() else fail listener.EndReason.closed}"
  Log.line("link to {peer} opened")

  var link = Link(settings)
  exchange_frames(edit connection, edit link, peer) catch e {
    match e {
      Fault(fault) => Log.line("link to {peer} closed: {fault}")
      error.Error(failure) => Log.line("link to {peer} closed: can't write the log: {failure}")
      listener.EndReason(reason) => {
        Log.line("link to {peer} closed: {reason}")
        if reason is :aborted { fail reason }
      }
    }
  }

  // The turbine would otherwise send the events that were logged again, on its next link.
  link.close()
  as_cleanup(() => send_due_frames(edit connection, edit link))  // A shutdown cancels this task.
  connection.mark_idle()
}

// The protocol has no frame that says why a connection ends.
pub fn send_goodbye(_socket: net.Conn, _reason: listener.EndReason) {}

// Runs until something ends the link.
fn exchange_frames(edit connection: Connection, edit link: Link, peer: Str) {
  loop {
    send_due_frames(edit connection, edit link)
    connection.mark_idle()
    connection.fill_buffer()
    receive_frames(edit connection, edit link, peer) catch Fault(fault) {
      log_received(edit link, peer)  // The frames before the bad one were in order.
      fail fault
    }

    log_received(edit link, peer)
  }
}

// Handles each whole frame that has arrived.
fn receive_frames(edit connection: Connection, edit link: Link, peer: Str) {
  while take_frame(edit connection) is some(frame) {
    link.receive(frame)
    if link.incoming.is_full() {
      log_received(edit link, peer)
      send_due_frames(edit connection, edit link)
    }
  }
}

fn take_frame(edit connection: Connection) -> Frame? {
  match frames.parse(connection.buffered()) {
    :whole(frame, size) => {
      connection.skip(size)
      frame
    }
    :incomplete => none
    :malformed => fail Fault.malformed_frame
  }
}

fn log_received(edit link: Link, peer: Str) {
  if link.incoming.unlogged.is_empty() { return }
  event_log.append(peer, link.incoming.unlogged)
  link.mark_logged()
}

fn send_due_frames(edit connection: Connection, edit link: Link) {
  while link.next_frame(Clock.monotonic()) is some(frame) { connection.send(frame.encode()) }
  connection.flush()
}
