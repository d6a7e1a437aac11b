// A link may have many writes left to make. Nothing else that it has to do waits for them all.
import server/scenarios { Checkpoint, checkpoint, send_sigterm, set_disk_fault, start, wait }
import ./helpers/inputs { SmallWindow }
import ./helpers/operator { ask, logged, operator }
import ./helpers/setup { with_server }
import ./helpers/turbine { open_link_awaiting, read_through, send, send_without_reading }
import ./helpers/wire { acknowledgment, acknowledgments, data, data_frames, event, interrogation }

with scenarios

// Opens a link whose turbine sends this many events at once, on a disk that's this slow. Returns
// the moment just before it sends them. It hasn't acknowledged the server's first data frame.
fn send_backlog(name: Str, count: Size, write_time: Duration) -> Checkpoint {
  _ = open_link_awaiting(name, :acknowledgment)
  set_disk_fault(:slow(write_time))
  since = checkpoint()
  send_without_reading(name, data_frames(0, 0, List.filled_by(count, i => event(7, i))))
  since
}

test "a link whose reply is overdue closes, even with a backlog left to log" {
  with_server(["-w", "1"], () => {
    since = send_backlog("a", 12, 2s)
    expect read_through("a", "closed") == "{acknowledgments(8)} closed"
    expect since.was_logged("an acknowledgment was overdue")
  })
}

test "a shutdown during a backlog acknowledges all that has been logged" {
  with_server(["-w", "1"], () => {
    since = send_backlog("a", 12, 1s)
    wait(1.5s)
    send_sigterm()
    expect read_through("a", "closed") == "{acknowledgments(2)} closed"
    expect since.exit_codes() == [0]

    set_disk_fault(:ok)
    start([])
    expect logged() == [event(7, 0), event(7, 1)]
  })
}

test "an operator's request doesn't wait for the rest of a backlog" {
  with_server(["-w", "1"], () => {
    _ = send_backlog("a", 12, 1s)
    wait(1.5s)
    expect ask(7) == 202
    expect read_through("a", interrogation(7))
      == "{acknowledgments(2)} {data(1, 2, interrogation(7))}"
  })
}

test "a reply behind a backlog counts, and doesn't excuse the next one" {
  is_next_answered = each(true, false)
  with_server(["-w", "1", "--t1", "3s", "--t2", "1s"], () => {
    _ = send_backlog("a", 20, 500ms)
    send_without_reading("a", acknowledgment(1))
    wait(4.2s)
    expect ask(7) == 202
    before = "{acknowledgments(9)} {data(1, 9, interrogation(7))}"
    expect read_through("a", interrogation(7)) == before

    if is_next_answered { send_without_reading("a", acknowledgment(2)) }
    end = if is_next_answered { 20 } else { 15 }
    after = acknowledgments(end).trim_prefix("{acknowledgments(9)} ")
    expect read_through("a", acknowledgment(20))
      == if is_next_answered { after } else { "{after} closed" }
  })
}

test "a backlog of many points takes several writes, even if it fits in the window" {
  with_server(["-w", "101"], () => {
    _ = open_link_awaiting("a", :acknowledgment)
    wait(14s)
    set_disk_fault(:slow(2s))
    expect send("a", data(0, 0, event(7, 0)), 100ms) == ""

    // The server reads all of these at once, to find the reply behind them.
    most_points = "01 ff 03 00 07 00 00 00 00 {"01".repeat(127)}"
    burst = data_frames(1, 0, List.filled(100, most_points))
    expect send("a", "{burst} {acknowledgment(1)}", 10s) == acknowledgment(101)

    page = operator().get("/events?after=1")
    times = List.filled_by(100, i => page.text_at("entries.{i}.logged_at"))
    expect [0, 40, 80].map(i => times.count(at => at == times[i])) == [40, 40, 20]  // 5,080 events
  })
}

type Interruption = deadline | shutdown | request
type WriteMs = Int where 200 <= it <= 1_400
type PauseMs = Int where 100 <= it <= 2_000

test "however long a backlog is, nothing else waits for more than the write that's under way" (
  interruption: Interruption,
  window: SmallWindow,
  write_ms: WriteMs,
  pause_ms: PauseMs,
) {
  with_server(["-w", "{window}", "--t1", "5s", "--t2", "1s"], () => {
    since = send_backlog("a", window * (5_000 / write_ms + 4), 1ms * write_ms)
    wait(1ms * (write_ms + pause_ms))  // The first write makes the turbine known.
    if interruption is :request { expect ask(7) == 202 }
    at_ms = if interruption is :deadline { 5_000 } else { checkpoint().at - since.at }
    if interruption is :shutdown { send_sigterm() }

    sent = read_through("a", interrogation(7))
    writes = sent.count("68 04 01 00")
    expect 1 <= writes <= at_ms / write_ms + 1
    ending = if interruption is :request {
      data(1, writes * window, interrogation(7))
    } else {
      "closed"
    }

    expect sent == "{acknowledgments(writes, window)} {ending}"
    if interruption is :request { return }

    set_disk_fault(:ok)
    if interruption is :shutdown { start([]) }
    expect logged().size == writes * window
  })
}
