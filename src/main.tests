// Starting the server and shutting it down. The other tests of the whole server are in scenes/, by
// subject.
import tasks
import server/scenarios { checkpoint, run_command, send_sigterm, set_disk_fault, wait }
import ./scenes/helpers/operator { logged }
import ./scenes/helpers/setup { address_flags, before_start, turbine_port, with_server }
import ./scenes/helpers/turbine { open_link, send }
import ./scenes/helpers/wire { acknowledgment, event, events }

with scenarios

// ## Starting

test "windows and timers that make no sense are refused" {
  flags = each("-k 0", "-w 32768", "--t3 0s", "--t1 49h", "--t1 10s --t2 10s")
  before_start(() => {
    result = run_command("{address_flags} {flags}")
    expect result.exit_code == 2 and result.stderr.contains("must")
  })
}

test "a second server can't take the first one's port or folder, and the first carries on" {
  with_server(["-w", "1"], () => {
    open_link("a")
    same_port = "--listen 127.0.0.1:{turbine_port} --http 127.0.0.1:8091 --data other"
    expect run_command(same_port).exit_code == 1
    same_folder = "--listen 127.0.0.1:2405 --http 127.0.0.1:8092 --data data"
    expect run_command(same_folder).exit_code != 0

    expect send("a", events(7, 0, 1)) == acknowledgment(1) and logged() == [event(7, 0)]
  })
}

// ## Shutting down

test "a shutdown acknowledges what has been logged" {
  with_server([], () => {
    open_link("a")
    expect send("a", events(7, 0, 2)) == ""
    since = checkpoint()
    send_sigterm()
    expect since.exit_codes() == [0]
    expect send("a", "") == "{acknowledgment(2)} closed"
  })
}

test "a shutdown lets a write finish, and then doesn't wait for its link" {
  with_server([], () => {
    open_link("a")
    set_disk_fault(:slow(1s))
    expect send("a", events(7, 0, 1)) == ""
    set_disk_fault(:ok)
    since = checkpoint()
    send_sigterm()
    expect since.exit_codes() == [0] and checkpoint().at - since.at < 3000
    expect send("a", "") == "{acknowledgment(1)} closed"
  })
}

test "a shutdown doesn't wait for a turbine that never pauses" {
  with_server([], () => {
    open_link("a")
    set_disk_fault(:slow(400ms))  // So the next event has always arrived when a write ends.
    (_, elapsed_ms) = tasks.all(
      () => for i in 0..100 {
        if send("a", events(7, i, i + 1), 50ms).ends_with("closed") { break }
      },
      () => {
        wait(1s)
        since = checkpoint()
        send_sigterm()
        checkpoint().at - since.at
      },
    )
    expect elapsed_ms < 3000
  })
}
