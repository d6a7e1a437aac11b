// An event is logged before it's acknowledged, and then stays in the log.
import tasks
import server/scenarios { power_loss, set_disk_fault, start }
import ./helpers/operator { logged, logged_from }
import ./helpers/setup { with_server }
import ./helpers/turbine { open_link, send }
import ./helpers/wire { acknowledgment, acknowledgments, event, events }

with scenarios

test "events are logged at once, and acknowledged each time that the window fills" {
  with_server(["-w", "3"], () => {
    open_link("a")
    expect send("a", events(7, 0, 2)) == ""
    expect logged() == [event(7, 0), event(7, 1)]
    expect send("a", events(7, 2, 10)) == acknowledgments(3, window: 3)
    expect logged() == List.filled_by(10, i => event(7, i))
  })
}

test "a frame may arrive a byte at a time" {
  with_server(["-w", "1"], () => {
    open_link("a")
    expect events(7, 0, 1).words().map(byte => send("a", byte)).join("") == acknowledgment(1)
  })
}

test "an acknowledged event survives a power failure" {
  with_server(["-w", "2"], () => {
    open_link("a")
    expect send("a", events(7, 0, 2)) == acknowledgment(2)
    power_loss()
    start([])
    expect logged() == [event(7, 0), event(7, 1)]
  })
}

test "an event that can't be logged isn't acknowledged, and its link closes" {
  with_server(["-w", "2"], () => {
    open_link("a")
    expect send("a", events(7, 0, 1)) == ""
    set_disk_fault(:full)
    expect send("a", events(7, 1, 2)) == "{acknowledgment(1)} closed"

    set_disk_fault(:ok)
    open_link("again")
    expect send("again", events(8, 0, 2)) == acknowledgment(2)
    expect logged() == [event(7, 0), event(8, 0), event(8, 1)]
  })
}

// This runs many times, each with a different fault inside `simulate`: a crash, a power loss, a
// full disk or a failed sync, at each write and sync in turn.
test "whatever fails, every acknowledged event is in the log, once and in order" {
  with_server(["-w", "2"], () => {
    for name in ["1", "2"] { open_link(name) }
    replies = simulate(() => tasks.map_index(2, i => send("{i + 1}", events(i + 1, 0, 4), 5s)))

    // A failed sync can leave bytes that look saved, so write again and then cut the power.
    open_link("later")
    expect send("later", events(3, 0, 2), 5s) == acknowledgment(2)
    power_loss()
    start([])
    expect logged_from(3) == [event(3, 0), event(3, 1)]

    for i, reply in replies {
      turbine = i + 1
      kept = logged_from(turbine)
      expect kept == List.filled_by(kept.size, point => event(turbine, point))
      for count in 1..=4 {
        if reply.contains(acknowledgment(count)) { expect kept.size >= count }
      }
    }
  })
}
