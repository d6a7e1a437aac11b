test "an acknowledgment frees the oldest frames, and may be repeated" {
  var window = SendWindow(3)
  now = Clock.monotonic()
  for i in 0..3 { expect window.send(now + 1s * i) == i }
  window.acknowledge(0)
  expect window.is_full()

  window.acknowledge(2)
  window.acknowledge(2)
  expect window.sent_at == [now + 2s]
}

test "an acknowledgment that goes back or runs ahead is refused" {
  var window = SendWindow(12)
  for _ in 0..3 { _ = window.send(Clock.monotonic()) }
  window.acknowledge(1)
  expect window.acknowledge(each(0, 4, 32_767)) fails NeverSent {}
  expect window.sent_at.size == 2
}

test "numbers wrap around, in the smallest, usual and largest windows" {
  limit = each(1, 12, 32_767)
  var window = SendWindow(limit)
  now = Clock.monotonic()
  for count in 1..=70_000 {
    expect window.send(now) == (count - 1) % 32_768
    expect window.is_full() == (count % limit == 0)
    if window.is_full() { window.acknowledge(count % 32_768) }
  }
}
