// Cases of logging, listing and closing that are hard to reach through sockets.
import system { FakeDisk }
import server/saved_state
import server/saved_state_disk
import ./asdu { Asdu }

with Fs, Disk, FileInfo, FileControl = FakeDisk.new()

fn log_from_turbine_7(listing: Listing) -> EntryId {
  event_log.append(listing.peer, listing.id, [Asdu { bytes: [1, 1, 3, 0, 7, 0, 1, 0, 0, 1] }])
}

test "a link that lists its turbine late is tested if any link that ended meanwhile was newer" {
  with saved_state.Store = saved_state_disk.open_in(database, "data"), Directory = new() {
    (oldest, middle, newest) = (add("a", 0), add("b", 0), add("c", 0))
    oldest.add_turbines([7], log_from_turbine_7(oldest))
    entry = log_from_turbine_7(middle)
    newest.add_turbines([7], log_from_turbine_7(newest))

    // The last to end is the older one.
    newest.end(Ending { reason: :hung_up })
    oldest.end(Ending { reason: :hung_up })
    expect middle.take_requests() == Requests {}

    middle.add_turbines([7], entry)
    expect middle.take_requests() == Requests { interrogations: [7], has_test: true }
  }
}

test "a link that's dropped without being ended has hung up, and its turbine is asked on another" {
  with saved_state.Store = saved_state_disk.open_in(database, "data"), Directory = new() {
    (dropped, stays) = (add("a", 0), add("b", 0))
    dropped.add_turbines([7, 8], log_from_turbine_7(dropped))
    stays.add_turbines([7], log_from_turbine_7(stays))

    _ = take dropped
    expect stays.take_requests() == Requests { interrogations: [7] }
    expect statuses([8]).get(8)?.closed?.reason == :hung_up
  }
}

test "a turbine that's repeated counts once, and a write with too many lists none of them" {
  with saved_state.Store = saved_state_disk.open_in(database, "data"), Directory = new() {
    gateway = add("a", 0)
    gateway.add_turbines(List.filled_by(1_023, i => u16(i + 1)), 1)
    expect gateway.add_turbines([2_000, 2_001], 2) fails TooManyTurbines {
      unlisted: [2_000, 2_001],
    }

    expect connected_turbines().size == 1_023

    gateway.add_turbines([1, 2_000, 2_000], 3)
    expect connected_turbines().size == 1_024
  }
}
