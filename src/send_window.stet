// The data frames that the server has sent and a turbine hasn't acknowledged yet. The counts here
// never wrap, unlike the numbers in frames.
import ./frames { Sequence, WindowSize, sequence_count }

pub type SendWindow {
  pub readonly limit: WindowSize,
  pub readonly acknowledged: Size = 0,
  pub readonly sent_at: List<MonotonicTime> = [],  // one for each frame that's waiting, in order
}
  // The frames that have been sent and not acknowledged always fit in the window.
  claim @sent_at.size <= @limit

pub data NeverSent {}

pub fn SendWindow.new(limit: WindowSize) -> SendWindow { SendWindow { limit } }

pub fn SendWindow.sent(self) -> Int { @acknowledged + @sent_at.size }

pub fn SendWindow.is_full(self) -> Bool { @sent_at.size >= @limit }

// Counts a frame as sent, and returns its number.
pub fn SendWindow.send(edit self, now: MonotonicTime) -> Sequence {
  require not @is_full()

  claim result == (old @sent()) % 32_768
  claim @sent_at == old @sent_at + [now] and @acknowledged == old @acknowledged

  number = @sent() % sequence_count
  @sent_at.push(now)
  number
}

// Whether an acknowledgment's number fits some count of frames that have really been sent, without
// taking back an earlier acknowledgment.
pub spec fn SendWindow.could_mean(self, expects: Int) -> Bool {
  any count in @acknowledged..=@sent() { wraps_to(count, expects) }
}

spec fn wraps_to(count: Int, number: Int) -> Bool { count % 32_768 == number }

// Takes the turbine's word that it has every frame before the one that it expects.
pub fn SendWindow.acknowledge(edit self, expects: Sequence) {
  // It frees just the frames that the turbine means, on either side of a wrap.
  claim every count in old @acknowledged..=old @sent() {
    if count % 32_768 == expects { succeeds and @acknowledged == count }
  }

  // Any other number is refused.
  claim succeeds == (old self).could_mean(expects)
  claim if succeeds {
    old @acknowledged <= @acknowledged <= old @sent()
      and @acknowledged % 32_768 == expects
      and @sent_at == (old @sent_at)[@acknowledged - old @acknowledged..]
  } else {
    self == old self
  }

  count = (expects - @acknowledged).floor_mod(sequence_count)
  if count > @sent_at.size { fail NeverSent {} }
  prove wraps_to(@acknowledged + count, expects)
  @acknowledged += count
  @sent_at.remove_range(0, count)
}
