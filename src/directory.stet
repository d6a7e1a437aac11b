// Which turbines are on which open links, so that operators' requests can reach them, and so that a
// turbine's old links are tested when it reconnects, and its others are interrogated when one
// closes. A turbine is on a link once that link has carried an ASDU with its address. It also has
// why each turbine's last link closed.
import json { Json }
import shared_state { SharedState, Table, Tx, Visitor }
import tasks
import ./asdu { Address }
import ./event_log { EntryId, database }

// A gateway may speak for many turbines. This only stops one link from using up the memory.
pub const max_turbines_per_link = 1_024

const request_added = tasks.Notify.new()

// Links are numbered in the order that they open, from 1 each time that the server starts.
pub type LinkId = Int

pub type Reason = overdue | bad_frame | hung_up | too_many_turbines | log_failed

pub data Closed is Json { at: Moment, reason: Reason }

// A link may end too soon to list the turbines of its last ASDUs. They're in `unlisted` if those
// were logged, and in `unlogged` if the write failed.
pub data Ending { reason: Reason, unlisted: List<Address> = [], unlogged: List<Address> = [] }

// What a link has been asked to send.
pub data Requests { interrogations: List<Address> = [], has_test: Bool = false }

data OpenLink {
  peer: Text,
  opened_after: EntryId,  // the log's last entry when it opened
  turbines: Set<Address> = Set(),
  requests: Requests = Requests {},  // These wait here until the link's session takes them.
  ending: Ending? = none,            // This is set while it sends its last acknowledgment.
}

// Sessions resume in any order after their writes. So between a turbine's first entry being logged
// and its link listing it, other links that had it can end. This is what they leave behind.
data Departure {
  ended_after: EntryId,  // the log's last entry when the last of them ended
  newest_link: LinkId,
}

pub type State {
  links: Table<LinkId, OpenLink> = Table(),
  departures: Table<Address, Departure> = Table(),
  closings: Table<Address, Closed> = Table(),
  last_id: LinkId = 0,
}

pub shared port Directory = SharedState<State>

fn State.visit_tables(edit self, edit visitor: Visitor) {
  @links.visit(edit visitor)
  @departures.visit(edit visitor)
  @closings.visit(edit visitor)
}

pub fn new() -> SharedState<State> { shared_state.new(State {}, State.visit_tables) }

// ## For sessions

// A link's place in the directory. It's removed however the session ends, even in a panic.
pub unique type Listing { pub readonly id: LinkId, pub readonly peer: Text } cleanup remove(id)

pub data TooManyTurbines { unlisted: List<Address> }

pub fn add(peer: Str, opened_after: EntryId) -> Listing {
  id = shared_state.change(Directory, (state, _) => {
    state.last_id += 1
    state.links.put(state.last_id, OpenLink { peer, opened_after })
    state.last_id
  })

  Listing { id, peer }
}

fn remove(id: LinkId) {
  end_link(id, Ending { reason: :hung_up })  // A session that was stopped hasn't ended it.
  at = Moment.from_ms(Clock.now().ms())      // It's as exact as the log's times.
  shared_state.change(Directory, (state, _) => {
    link = state.links.get(id) else return  // A cleanup may run twice.
    ending = link.ending else panic("it has just been ended")
    for turbine in link.turbines.keys() + ending.unlisted + ending.unlogged {
      state.closings.put(turbine, Closed { at, reason: ending.reason })
    }

    state.links.remove(id)
  })
}

// From here on, the link's values are stale.
pub fn Listing.end(self, ending: Ending) { end_link(@id, ending) }

// Does nothing if the link has already ended.
fn end_link(id: LinkId, ending: Ending) {
  last_entry = database.state().last_id
  shared_state.change(Directory, (state, tx) => state.end_link(edit tx, id, ending, last_entry))
}

// The link may have brought a late value that replaced a newer one, which only its turbine can put
// right. At a shutdown these requests are dropped, since no session takes any more.
fn State.end_link(edit self, edit tx: Tx, id: LinkId, ending: Ending, last_entry: EntryId) {
  // Every other link is asked about just the turbines that it shares with this one, besides those
  // that it had already been asked about.
  claim if (old @links).get(id) is some(ended) and ended.ending is none {
    every other: LinkId {
      if other != id and (old @links).get(other) is some(before) {
        @links.get(other) is some(after) and every turbine: Address {
          after.is_asked_about(turbine)
            == (before.is_asked_about(turbine)
              or (before.turbines.has(turbine)
                and (ended.turbines.has(turbine) or ending.unlisted.has(turbine))))
        }
      }
    }
  }

  link = @links.get(id) else return
  if link.ending is not none { return }

  turbines = link.turbines.keys() + ending.unlisted
  @links.at_to_edit(id).ending = ending
  for turbine in turbines {
    newest_link = max(id, @departures.get(turbine)?.newest_link else id)
    @departures.put(turbine, Departure { ended_after: last_entry, newest_link })
  }

  _ = @add_requests(edit tx, turbines)
}

// Lists the turbines of a write that has been logged, and whose last entry is `entry`.
pub fn Listing.add_turbines(self, addresses: [Address], entry: EntryId) fails TooManyTurbines {
  id = @id
  added = shared_state.read(Directory, state => {
    addresses.filter(
      address => asdu.is_turbine(address) and not state.links.at(id).turbines.has(address)
    )
  })

  if added.is_empty() { return }

  // This is a change of its own, since a turbine that's one too many has still reconnected.
  shared_state.change(Directory, (state, tx) => state.test_old_links(edit tx, id, added, entry))
  shared_state.change(Directory, (state, _) => {
    missed = added.filter(turbine => state.departure_since(turbine, entry) is not none)
    edit link = state.links.at_to_edit(id)
    link.turbines.extend(added)
    link.ask_about(missed)  // It would have been asked then, had it listed them.
    if link.turbines.size > max_turbines_per_link { fail TooManyTurbines { unlisted: added } }
  })
}

// An old link may be alive, as a gateway's is when one of its turbines moves. So it's only tested,
// and closes as any link does if the reply is overdue.
fn State.test_old_links(edit self, edit tx: Tx, own_id: LinkId, added: [Address], entry: EntryId) {
  // Of two links that share one of these turbines, the one that opened earlier is asked for a test,
  // even if that's the one that's adding them. Nothing else changes, and no link is ended here.
  claim every id: LinkId {
    if (old @links).get(id) is some(link)
        and ((id < own_id and link.lists_any(added))
          or (id == own_id and (old self).has_newer_link(own_id, added, entry))) {
      identical(@links.get(id), some(link.with_test_requested()))
    } else {
      identical(@links.get(id), (old @links).get(id))
    }
  }

  var ids = @links_with(added).filter(id => id < own_id)
  if @has_newer_link(own_id, added, entry) { ids.push(own_id) }
  @request_tests(edit tx, ids)
}

fn State.has_newer_link(self, own_id: LinkId, turbines: [Address], entry: EntryId) -> Bool {
  // One of these turbines is on a newer link that's open, or on one that may have been at `entry`.
  claim result
    == ((any id: LinkId {
      id > own_id
        and @links.get(id) is some(link)
        and link.ending is none
        and link.lists_any(turbines)
    })
      or any turbine in turbines {
        @departures.get(turbine) is some(it) and it.ended_after >= entry and it.newest_link > own_id
      })

  @links_with(turbines).any(id => id > own_id and @links.at(id).ending is none)
    or turbines.any(
      turbine => @departure_since(turbine, entry) is some(it) and it.newest_link > own_id
    )
}

// Returns none unless one of the turbine's links has ended since this entry was logged.
fn State.departure_since(self, turbine: Address, entry: EntryId) -> Departure? {
  departure = try @departures.get(turbine)
  if departure.ended_after >= entry { departure } else { none }
}

fn State.links_with(self, turbines: [Address]) -> List<LinkId> {
  claim every id in result { @links.get(id) is some(link) and link.lists_any(turbines) }
  claim every id: LinkId {
    if @links.get(id) is some(link) and link.lists_any(turbines) { result.has(id) }
  }

  wanted = Set.of(turbines)  // One write may name a turbine thousands of times.
  @links.keys_where((_, link) => link.turbines.has_any(wanted))
}

fn State.request_tests(edit self, edit tx: Tx, ids: [LinkId]) {
  claim every id: LinkId {
    if ids.has(id) and (old @links).get(id) is some(link) {
      identical(@links.get(id), some(link.with_test_requested()))
    } else {
      identical(@links.get(id), (old @links).get(id))
    }
  }

  for at, id in ids {
    invariant every other: LinkId {
      if ids[..at].has(other) and (old @links).get(other) is some(link) {
        identical(@links.get(other), some(link.with_test_requested()))
      } else {
        identical(@links.get(other), (old @links).get(other))
      }
    }

    @links.at_to_edit(id).requests.has_test = true
    tx.wake_all(request_added.derive(id))
  }
}

spec fn OpenLink.lists_any(self, turbines: [Address]) -> Bool {
  any turbine in turbines { @turbines.has(turbine) }
}

spec fn OpenLink.is_asked_about(self, turbine: Address) -> Bool {
  @requests.interrogations.has(turbine)
}

spec fn OpenLink.with_test_requested(self) -> OpenLink {
  OpenLink { ..self, requests: Requests { ..@requests, has_test: true } }
}

// This is woken when `has_requests` may have become true.
pub fn Listing.notify(self) -> tasks.Notify { request_added.derive(@id) }

pub fn Listing.has_requests(self) -> Bool {
  shared_state.read(Directory, state => state.links.at(@id).requests != Requests {})
}

pub fn Listing.take_requests(self) -> Requests {
  if not @has_requests() { return Requests {} }
  shared_state.change(
    Directory,
    (state, _) => replace(edit state.links.at_to_edit(@id).requests, Requests {}),
  )
}

// ## For operators

pub data Connected is Json { turbine: Address, peer: Text }

pub fn connected_turbines() -> List<Connected> {
  shared_state.read(Directory, state => {
    var found = List<Connected>()
    state.links.each((_, link) => {
      for turbine in link.turbines { found.push(Connected { turbine, peer: link.peer }) }
    })

    found.sorted_by(each => each.turbine)
  })
}

// How one turbine is connected. `open_links` has the `opened_after` of each link that hasn't ended.
pub data Status {
  closed: Closed?,
  is_connected: Bool = false,
  open_links: Map<LinkId, EntryId> = Map(),
}

pub fn statuses(turbines: [Address]) -> Map<Address, Status> {
  shared_state.read(Directory, state => {
    var found =
      Map.of(turbines, turbine => (turbine, Status { closed: state.closings.get(turbine) }))
    state.links.each((id, link) => {
      for turbine in link.turbines {
        edit status = found.get(turbine) else continue
        status.is_connected = true
        status.closed = none
        if link.ending is none { status.open_links[id] = link.opened_after }
      }
    })

    found
  })
}

// Returns false if the turbine isn't connected.
pub fn request_interrogation(turbine: Address) -> Bool {
  shared_state.change(Directory, (state, tx) => state.add_requests(edit tx, [turbine]))
}

// A turbine that has reconnected stays on its old link until that closes, so ask on each.
fn State.add_requests(edit self, edit tx: Tx, turbines: [Address]) -> Bool {
  claim every id: LinkId {
    if (old @links).get(id) is some(before) {
      @links.get(id) is some(after) and after.has_added_requests(before, turbines)
    }
  }

  ids = @links_with(turbines)
  for at, id in ids {
    invariant every other: LinkId {
      if (old @links).get(other) is some(before) {
        @links.get(other) is some(after)
          and after.has_added_requests(before, if ids[..at].has(other) { turbines } else { [] })
      }
    }

    @links.at_to_edit(id).ask_about(turbines)
    tx.wake_all(request_added.derive(id))
  }

  not ids.is_empty()
}

// Leaves out the turbines that it doesn't list.
fn OpenLink.ask_about(edit self, turbines: [Address]) {
  claim @has_added_requests(old self, turbines)

  for turbine in turbines {
    if @turbines.has(turbine) { @requests.interrogations.push_unique(turbine) }
  }
}

// Whether it's asked about what it was before, and about those of these turbines that it lists.
spec fn OpenLink.has_added_requests(self, before: OpenLink, turbines: [Address]) -> Bool {
  identical(@turbines, before.turbines) and every turbine: Address {
    @is_asked_about(turbine)
      == (before.is_asked_about(turbine)
        or (before.turbines.has(turbine) and turbines.has(turbine)))
  }
}
