// What each link has been asked to send. Operators, restarts and closings ask for interrogations,
// and reconnections ask for tests. A request waits here until the link's session takes it.
part of directory

// What a link has been asked to send.
pub data Requests { interrogations: List<Address> = [], has_test: Bool = false }

const request_added = tasks.Notify.new()

// ## Taking requests

// This is woken when `has_requests` may have become true.
pub fn Listing.notify(self) -> tasks.Notify { request_added.derive(@id) }

pub fn Listing.has_requests(self) -> Bool {
  shared_state.read(Directory, state => state.links.at(@id).requests != Requests {})
}

pub fn Listing.take_requests(self) -> Requests {
  if not @has_requests() { return Requests {} }
  shared_state.change(
    Directory,
    (state, _) => replace(edit state.links.at_to_edit(@id).requests, Requests {}),
  )
}

// ## Asking for interrogations

// Returns false if the turbine isn't connected.
pub fn request_interrogation(turbine: Address) -> Bool {
  shared_state.change(Directory, (state, tx) => state.request_interrogations(edit tx, [turbine]))
}

// A turbine that has reconnected stays on its old link until that closes, so ask on each.
fn State.request_interrogations(edit self, edit tx: Tx, turbines: [Address]) -> Bool {
  claim every id: LinkId {
    if (old @links).get(id) is some(before) {
      @links.get(id) is some(after) and after.has_added_interrogations(before, turbines)
    }
  }

  ids = @links_with(turbines)
  for at, id in ids {
    invariant every other: LinkId {
      if (old @links).get(other) is some(before) {
        @links.get(other) is some(after)
          and after.has_added_interrogations(
            before,
            if ids[..at].has(other) { turbines } else { [] },
          )
      }
    }

    @links.at_to_edit(id).ask_about(turbines)
    tx.wake_all(request_added.derive(id))
  }

  not ids.is_empty()
}

// Leaves out the turbines that it doesn't list.
fn OpenLink.ask_about(edit self, turbines: [Address]) {
  claim @has_added_interrogations(old self, turbines)

  for turbine in turbines {
    if @turbines.has(turbine) { @requests.interrogations.push_unique(turbine) }
  }
}

spec fn OpenLink.is_asked_about(self, turbine: Address) -> Bool {
  @requests.interrogations.has(turbine)
}

// Whether it's asked about what it was before, and about those of these turbines that it lists.
spec fn OpenLink.has_added_interrogations(self, before: OpenLink, turbines: [Address]) -> Bool {
  identical(@turbines, before.turbines) and every turbine: Address {
    @is_asked_about(turbine)
      == (before.is_asked_about(turbine)
        or (before.turbines.has(turbine) and turbines.has(turbine)))
  }
}

// ## Asking for tests

fn State.request_tests(edit self, edit tx: Tx, ids: [LinkId]) {
  claim every id: LinkId {
    if ids.has(id) and (old @links).get(id) is some(link) {
      identical(@links.get(id), some(link.with_test_requested()))
    } else {
      identical(@links.get(id), (old @links).get(id))
    }
  }

  for at, id in ids {
    invariant every other: LinkId {
      if ids[..at].has(other) and (old @links).get(other) is some(link) {
        identical(@links.get(other), some(link.with_test_requested()))
      } else {
        identical(@links.get(other), (old @links).get(other))
      }
    }

    @links.at_to_edit(id).requests.has_test = true
    tx.wake_all(request_added.derive(id))
  }
}

spec fn OpenLink.with_test_requested(self) -> OpenLink {
  OpenLink { ..self, requests: Requests { ..@requests, has_test: true } }
}
