// t1: a link closes if its turbine is late, and stays open if it answers in time.
import server/scenarios { checkpoint, set_disk_fault, wait, write_bytes }
import /src/helpers { hex }
import ./helpers/operator { connected, logged }
import ./helpers/setup { with_server }
import ./helpers/turbine {
  Awaited, connect, expect_at, open_link, open_link_awaiting, send, send_without_reading,
  tests_to_block,
}
import ./helpers/wire {
  acknowledgment, acknowledgments, data, data_frames, event, events, interrogate_all, largest_event,
  start_confirmation, test_reply, test_request,
}

with scenarios

// ## Replies that are overdue

test "a link closes t1 after a start that isn't confirmed" {
  with_server(["--t1", "12s"], () => {
    since = checkpoint()
    connect("a")
    expect_at(since, 12, "a", "closed")
    expect since.was_logged("the start's confirmation was overdue")
  })
}

test "a link closes t1 after a frame that isn't acknowledged, whatever else it sends" {
  with_server(["-w", "1"], () => {
    connect("a")
    since = checkpoint()
    expect send("a", start_confirmation) == data(0, 0, interrogate_all)
    wait(10s)
    expect send("a", "{acknowledgment(0)} {data(0, 0, event(7, 0))}") == acknowledgment(1)
    expect_at(since, 15, "a", "closed")
    expect since.was_logged("an acknowledgment was overdue")
  })
}

test "a link closes t1 after a test that isn't answered, while a healthy one carries on" {
  with_server(["-w", "1"], () => {
    open_link("healthy")
    open_link("late")
    since = checkpoint()
    expect send("late", test_request) == test_reply
    expect_at(since, 20, "late", test_request)
    expect send("healthy", test_reply) == test_request

    expect send("late", events(7, 0, 1)) == acknowledgment(1)  // An event isn't a test reply.
    expect_at(since, 35, "late", "closed")
    expect since.was_logged("a test reply was overdue")
    expect send("healthy", events(8, 0, 1)) == acknowledgment(1)
  })
}

test "bytes that never finish a frame don't keep a link open" {
  with_server(["--t3", "5s"], () => {
    open_link("a")
    since = checkpoint()
    expect send("a", "{test_request} 68 fd") == test_reply
    expect_at(since, 5, "a", test_request)
    for _ in 0..14 { expect send("a", "00", 1s) == "" }
    expect_at(since, 20, "a", "closed")
  })
}

// Sends a frame every 50 ms or so, until the link closes.
fn send_until_closed(name: Str, frame: fn(Int) -> Text) {
  for i in 0..200 {
    if send(name, frame(i), 50ms).ends_with("closed") { return }
  }

  panic("the link stayed open")
}

test "a turbine that never pauses and never replies loses its link, and no other does" {
  (awaited, reason) = each(
    (Awaited.acknowledgment, "an acknowledgment was overdue"),
    (Awaited.test_reply, "a test reply was overdue"),
  )

  // On a slow disk, the next event has always arrived when a write ends.
  sync_ms = each(0, 400)
  with_server(["-w", "200", "--t1", "3s", "--t2", "1s"], () => {
    received = open_link_awaiting("late", awaited)
    since = checkpoint()
    asked_at = since.at - 100  // `send` returns that long after the last byte arrives.
    open_link("healthy")
    if sync_ms > 0 { set_disk_fault(:slow(1ms * sync_ms)) }
    send_until_closed("late", i => data(i, received, event(7, i)))
    expect 3000 <= checkpoint().at - asked_at <= 3200 + sync_ms
    expect since.was_logged(reason)
    expect send("healthy", test_request) == test_reply
  })
}

test "a turbine that never stops testing its link still has to confirm the start" {
  with_server(["--t1", "3s", "--t2", "1s"], () => {
    since = checkpoint()
    connect("a")
    send_until_closed("a", _ => test_request)
    expect 3000 <= checkpoint().at - since.at <= 3200
    expect since.was_logged("the start's confirmation was overdue")
  })
}

// ## Replies that come while the server is held up

test "a reply that arrives in time counts, even if the server is waiting for the disk" {
  // The reply may be split between two reads.
  split = each(0, 6)
  with_server(["-w", "1"], () => {
    connect("a")
    expect send("a", start_confirmation) == data(0, 0, interrogate_all)
    wait(14s)
    set_disk_fault(:slow(3s))
    expect send("a", "{data(0, 0, event(7, 0))} {acknowledgment(1)[..split]}") == ""
    expect send("a", acknowledgment(1)[split..], 10s) == acknowledgment(1)
    expect send("a", test_request) == test_reply
  })
}

test "a reply that arrives in time counts, even behind a burst of the largest frames" {
  (awaited, count, reply) = each(
    (Awaited.acknowledgment, 20, acknowledgment(1)),
    (Awaited.acknowledgment, 200, acknowledgment(1)),
    (Awaited.acknowledgment, 20, ""),  // The event that follows the burst is the only reply.
    (Awaited.test_reply, 20, test_reply),
  )

  with_server(["-w", "{count + 2}"], () => {
    received = open_link_awaiting("a", awaited)
    wait(14s)
    set_disk_fault(:slow(3s))
    expect send("a", data(0, received, largest_event(0)), 100ms) == ""
    set_disk_fault(:ok)

    burst = data_frames(1, received, List.filled_by(count, i => largest_event(i + 1)))
    last = data(count + 1, 1, largest_event(count + 1))
    expect send("a", "{burst} {reply} {last}", 10s) == acknowledgment(count + 2)
    expect send("a", test_request) == test_reply
    expect logged() == List.filled_by(count + 2, largest_event)
  })
}

test "a reply that arrives in time counts, even if the server is waiting for the turbine to read" {
  with_server([], () => {
    _ = open_link_awaiting("a", :acknowledgment)
    wait(5s)
    send_without_reading("a", test_request.repeat(tests_to_block) + acknowledgment(1))
    wait(12s)
    expect write_bytes("a", [], 1s).bytes() == hex(test_reply.repeat(tests_to_block))
    expect send("a", test_request) == test_reply
  })
}

// ## Turbines that stall

test "a link closes t1 after its turbine stalls partway through a frame" {
  with_server(["--t1", "12s", "--t3", "100s"], () => {
    open_link("a")
    since = checkpoint()
    expect send("a", "68 04 43") == ""
    expect_at(since, 12, "a", "closed")
  })
}

test "a turbine hasn't stalled just because each read ends partway through a frame" {
  with_server(["-w", "1"], () => {
    open_link("a")
    expect send("a", "68") == ""
    for i in 0..4 {
      wait(14s)
      expect send("a", "{events(7, i, i + 1).trim_prefix("68")} 68") == acknowledgment(i + 1)
    }
  })
}

test "a turbine hasn't stalled if the rest of a frame arrives during a long wait for the disk" {
  with_server(["-w", "1", "--t3", "100s"], () => {
    open_link("a")
    set_disk_fault(:slow(17s))
    expect send("a", "68") == ""
    expect send("a", "{events(7, 0, 1).trim_prefix("68")} 68") == ""
    set_disk_fault(:ok)
    expect send("a", events(7, 1, 2).trim_prefix("68"), 1m) == acknowledgments(2)
  })
}

test "a link closes t1 after its turbine stops reading, while a healthy one carries on" {
  with_server(["-w", "1", "--t1", "12s", "--t3", "100s"], () => {
    open_link("deaf")
    open_link("healthy")
    expect send("deaf", events(7, 0, 1)) == acknowledgment(1)
    since = checkpoint()
    send_without_reading("deaf", test_request.repeat(tests_to_block))

    wait(11.5s)
    expect send("healthy", events(8, 0, 1)) == acknowledgment(1) and connected() == [7, 8]
    wait(1s)
    expect connected() == [8] and since.was_logged("its peer didn't read anything for too long")
    expect send("deaf", "").ends_with("closed")
    expect send("healthy", events(8, 1, 2)) == acknowledgment(2)
  })
}
