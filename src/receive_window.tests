const now = MonotonicTime.distant_past()
const event = Asdu { bytes: [1, 1, 3, 0, 7, 0, 1, 0, 0, 1] }

test "only what has been logged is acknowledged" {
  var window = ReceiveWindow(3)
  window.accept(0, event, now)
  expect window.acknowledge() == 0

  window.mark_logged()
  window.accept(1, event, now)
  expect window.acknowledge() == 1
}

test "a full window stays full until its frames are logged and acknowledged" {
  var window = ReceiveWindow(2)
  window.accept(0, event, now)
  expect not window.is_full()
  window.accept(1, event, now)
  _ = window.acknowledge()
  window.mark_logged()
  expect window.is_full()

  expect window.acknowledge() == 2
  expect not window.is_full()
}

test "a frame that's repeated or skips ahead is refused" {
  var window = ReceiveWindow(8)
  window.accept(0, event, now)
  expect window.accept(each(0, 2, 32_767), event, now) fails OutOfSequence { expected: 1, .. }
  expect window.unlogged.size == 1
}

test "numbers wrap around, in the smallest, usual and largest windows" {
  limit = each(1, 7, 32_767)
  var window = ReceiveWindow(limit)
  for count in 1..=70_000 {
    window.accept((count - 1) % 32_768, event, now)
    expect window.is_full() == (count % limit == 0)
    if window.is_full() {
      window.mark_logged()
      expect window.acknowledge() == count % 32_768
    }
  }
}
