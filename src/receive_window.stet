// The data frames that a turbine has sent and the server hasn't acknowledged yet. Each is received,
// then logged, and then acknowledged. The counts here never wrap, unlike the numbers in frames.
import ./asdu { Asdu }
import ./frames { Sequence, WindowSize, sequence_count }

pub type ReceiveWindow {
  pub readonly limit: WindowSize,
  pub readonly acknowledged: Size = 0,
  pub readonly logged: Size = 0,
  pub readonly unlogged: List<Asdu> = [],
  // the earliest that each unacknowledged frame can have arrived, in order
  pub readonly received_at: List<MonotonicTime> = [],
}
  claim @received_at.size == @logged + @unlogged.size - @acknowledged

  // Nothing is acknowledged before it's logged.
  claim @acknowledged <= @logged

  // The frames that have been received and not acknowledged always fit in the window.
  claim @logged + @unlogged.size - @acknowledged <= @limit

pub data OutOfSequence { expected: Sequence, got: Sequence }

pub fn ReceiveWindow.new(limit: WindowSize) -> ReceiveWindow { ReceiveWindow { limit } }

pub fn ReceiveWindow.received(self) -> Int { @logged + @unlogged.size }

pub fn ReceiveWindow.is_full(self) -> Bool { @received() - @acknowledged >= @limit }

pub fn ReceiveWindow.accept(edit self, number: Sequence, take asdu: Asdu, at: MonotonicTime) {
  require not @is_full()

  // Only the next frame is accepted, and any other changes nothing.
  claim succeeds == (number == (old @received()) % 32_768)
  claim if succeeds {
    @unlogged == old @unlogged + [asdu] and @received_at == old @received_at + [at]
  } else {
    self == old self
  }

  claim @logged == old @logged and @acknowledged == old @acknowledged

  expected = @received() % sequence_count
  if number != expected { fail OutOfSequence { expected, got: number } }
  @unlogged.push(asdu)
  @received_at.push(at)
}

// Call this only once everything in `unlogged` is safely on disk.
pub fn ReceiveWindow.mark_logged(edit self) {
  claim @logged == old @received() and @unlogged.is_empty()

  @logged += @unlogged.size
  @unlogged.clear()
}

// Acknowledges all that has been logged, and returns the number that tells the turbine so.
pub fn ReceiveWindow.acknowledge(edit self) -> Sequence {
  claim result == @logged % 32_768
  claim @acknowledged == @logged and @logged == old @logged and @unlogged == old @unlogged
  claim @received_at == (old @received_at)[@logged - old @acknowledged..]

  @received_at.remove_range(0, @logged - @acknowledged)
  @acknowledged = @logged
  @logged % sequence_count
}
