// Which turbines are on which open links. A turbine is on a link once that link has carried an ASDU
// with its address. The parts in directory/ have what each link is asked to send, how a
// reconnecting turbine's old links are found, and how a link closes.
part directory/requests, directory/reconnecting, directory/closing

import json { Json }
import shared_state { SharedState, Table, Tx, Visitor }
import tasks
import ./asdu { Address }
import ./event_log { EntryId, database }

// A gateway may speak for many turbines. This only stops one link from using up the memory.
pub const max_turbines_per_link = 1_024

// Links are numbered in the order that they open, from 1 each time that the server starts.
pub type LinkId = Int

data OpenLink {
  peer: Text,
  opened_after: EntryId,  // the log's last entry when it opened
  turbines: Set<Address> = Set(),
  requests: Requests = Requests {},
  ending: Ending? = none,  // This is set while it sends its last acknowledgment.
}

pub type State {
  links: Table<LinkId, OpenLink> = Table(),
  departures: Table<Address, Departure> = Table(),
  closings: Table<Address, Closed> = Table(),
  last_id: LinkId = 0,
}

pub shared port Directory = SharedState<State>

fn State.visit_tables(edit self, edit visitor: Visitor) {
  @links.visit(edit visitor)
  @departures.visit(edit visitor)
  @closings.visit(edit visitor)
}

pub fn new() -> SharedState<State> { shared_state.new(State {}, State.visit_tables) }

fn State.links_with(self, turbines: [Address]) -> List<LinkId> {
  claim every id in result { @links.get(id) is some(link) and link.lists_any(turbines) }
  claim every id: LinkId {
    if @links.get(id) is some(link) and link.lists_any(turbines) { result.has(id) }
  }

  wanted = Set.of(turbines)  // One write may name a turbine thousands of times.
  @links.keys_where((_, link) => link.turbines.has_any(wanted))
}

spec fn OpenLink.lists_any(self, turbines: [Address]) -> Bool {
  any turbine in turbines { @turbines.has(turbine) }
}

// ## For sessions

// A link's place in the directory. It's removed however the session ends, even in a panic.
pub unique type Listing { pub readonly id: LinkId, pub readonly peer: Text } cleanup remove(id)

pub data TooManyTurbines { unlisted: List<Address> }

pub fn add(peer: Str, opened_after: EntryId) -> Listing {
  id = shared_state.change(Directory, (state, _) => {
    state.last_id += 1
    state.links.put(state.last_id, OpenLink { peer, opened_after })
    state.last_id
  })

  Listing { id, peer }
}

// Lists the turbines of a write that has been logged, and whose last entry is `entry`. If they
// would be too many, it fails and lists none of them.
pub fn Listing.add_turbines(self, addresses: [Address], entry: EntryId) fails TooManyTurbines {
  id = @id
  added = shared_state.read(Directory, state => {
    addresses.filter(
      address => asdu.is_turbine(address) and not state.links.at(id).turbines.has(address)
    )
  })

  if added.is_empty() { return }

  is_listed = shared_state.change(Directory, (state, tx) => {
    // This comes first, since a turbine that's one too many has still reconnected.
    state.request_tests_of_old_links(edit tx, id, added, entry)
    if not state.links.at(id).has_room_for(added) { return false }

    state.links.at_to_edit(id).turbines.extend(added)
    state.request_missed_interrogations(id, added, entry)
    true
  })

  if not is_listed { fail TooManyTurbines { unlisted: added } }
}

// `added` has none that it already lists, but may have repeats.
fn OpenLink.has_room_for(self, added: [Address]) -> Bool {
  @turbines.size + Set.of(added).size <= max_turbines_per_link
}

// ## For operators

pub data Connected is Json { turbine: Address, peer: Text }

pub fn connected_turbines() -> List<Connected> {
  shared_state.read(Directory, state => {
    var found = List<Connected>()
    state.links.each((_, link) => {
      for turbine in link.turbines { found.push(Connected { turbine, peer: link.peer }) }
    })

    found.sorted_by(each => each.turbine)
  })
}

// How one turbine is connected. `open_links` has the `opened_after` of each link that hasn't ended.
pub data Status {
  closed: Closed?,
  is_connected: Bool = false,
  open_links: Map<LinkId, EntryId> = Map(),
}

pub fn statuses(turbines: [Address]) -> Map<Address, Status> {
  shared_state.read(Directory, state => {
    var found =
      Map.of(turbines, turbine => (turbine, Status { closed: state.closings.get(turbine) }))
    state.links.each((id, link) => {
      for turbine in link.turbines {
        edit status = found.get(turbine) else continue
        status.is_connected = true
        status.closed = none
        if link.ending is none { status.open_links[id] = link.opened_after }
      }
    })

    found
  })
}
