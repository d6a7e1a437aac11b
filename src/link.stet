// The protocol's rules for one link, on which the server is the controlling station. Nothing here
// waits: a session passes in each frame that arrives, and asks for the frames to send.
import ./asdu { Address }
import ./frames { Control, Frame, Sequence, WindowSize }
import ./receive_window { ReceiveWindow }
import ./send_window { SendWindow }

pub data Settings { send_window: WindowSize, receive_window: WindowSize }

// Why a link has to close.
pub type Fault =
  | malformed_frame
  | out_of_sequence(expected: Sequence, got: Sequence)
  | bad_acknowledgment(Sequence)
  | not_started
  | unexpected(Control)

pub Fault is Shown {
  fn text(self) -> LogLine {
    match self {
      :malformed_frame => "a frame was malformed"
      :out_of_sequence(expected, got) => "frame {got} arrived in place of frame {expected}"
      :bad_acknowledgment(expects) => "the acknowledgment {expects} was out of sequence"
      :not_started => "a numbered frame arrived before data transfer had started"
      :unexpected(control) => "an unexpected {control.name} frame arrived"
    }
  }
}

pub type Phase = connected | starting | started | closing

pub type Link {
  pub readonly phase: Phase = :connected,
  pub readonly incoming: ReceiveWindow,
  pub readonly outgoing: SendWindow,
  test_replies_owed: Size = 0,

  // The turbines to ask for their state once there's room in the send window. A link begins by
  // asking whichever ones are at the other end.
  interrogations: List<Address> = [asdu.broadcast],
}

pub fn Link.new(settings: Settings) -> Link {
  Link {
    incoming: ReceiveWindow(settings.receive_window),
    outgoing: SendWindow(settings.send_window),
  }
}

// ## Receiving

// If this fails, close the link.
pub fn Link.receive(edit self, frame: Frame) fails Fault {
  require not @incoming.is_full()

  match frame {
    :data(number, expects, payload) => {
      @receive_acknowledgment(expects)
      @incoming.accept(number, payload) catch e { fail Fault.out_of_sequence(e.expected, e.got) }
    }
    :acknowledgment(expects) => @receive_acknowledgment(expects)
    :control(control) => @receive_control(control)
  }
}

fn Link.receive_acknowledgment(edit self, expects: Sequence) fails Fault {
  if @phase is not :started { fail Fault.not_started }
  @outgoing.acknowledge(expects) catch _ { fail Fault.bad_acknowledgment(expects) }
}

fn Link.receive_control(edit self, control: Control) fails Fault {
  match control {
    :start_confirmed => if @phase is :starting { @phase = :started }
    :test_request => @test_replies_owed += 1
    :test_reply => {}
    // Only the server starts or stops data transfer, and it never asks to stop.
    :start | :stop | :stop_confirmed => fail Fault.unexpected(control)
  }
}

// Call this only once everything in `incoming.unlogged` is safely on disk.
pub fn Link.mark_logged(edit self) { @incoming.mark_logged() }

// After this, all that's left to send is a last acknowledgment.
pub fn Link.close(edit self) { @phase = :closing }

// ## Sending

// Returns the next frame that's due, and counts it as sent.
pub fn Link.next_frame(edit self, now: MonotonicTime) -> Frame? {
  if @phase is :connected {
    @phase = :starting
    return :control(:start)
  }

  if @is_acknowledgment_due() { return :acknowledgment(@incoming.acknowledge()) }
  if @phase is :closing { return none }

  if @test_replies_owed > 0 {
    @test_replies_owed -= 1
    return :control(:test_reply)
  }

  if @phase is :started and not @outgoing.is_full() and not @interrogations.is_empty() {
    request = asdu.interrogation(@interrogations.remove(0))
    return :data(@outgoing.send(now), @incoming.acknowledge(), request)
  }

  none
}

fn Link.is_acknowledgment_due(self) -> Bool {
  @incoming.acknowledged < @incoming.logged and (@incoming.is_full() or @phase is :closing)
}
