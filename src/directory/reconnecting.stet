// Finds a turbine's old links when it's first listed on another.
//
// Sessions resume in any order after their writes. So links can list a turbine in a different order
// from that of their entries, and one can end before another has listed it. That's why this looks
// for newer links as well as older ones, and at departures as well as open links.
part of directory

// An old link may be alive, as a gateway's is when one of its turbines moves. So it's only tested,
// and closes as any link does if the reply is overdue.
fn State.request_tests_of_old_links(
  edit self,
  edit tx: Tx,
  own_id: LinkId,
  added: [Address],
  entry: EntryId,
) {
  // Of two links that share one of these turbines, the one that opened earlier is asked for a test,
  // even if that's the one that's adding them. Nothing else changes, and no link is ended here.
  claim every id: LinkId {
    if (old @links).get(id) is some(link)
        and ((id < own_id and link.lists_any(added))
          or (id == own_id and (old self).has_newer_link(own_id, added, entry))) {
      identical(@links.get(id), some(link.with_test_requested()))
    } else {
      identical(@links.get(id), (old @links).get(id))
    }
  }

  var ids = @links_with(added).filter(id => id < own_id)
  if @has_newer_link(own_id, added, entry) { ids.push(own_id) }
  @request_tests(edit tx, ids)
}

fn State.has_newer_link(self, own_id: LinkId, turbines: [Address], entry: EntryId) -> Bool {
  // One of these turbines is on a newer link that's open, or on one that may have been at `entry`.
  claim result
    == ((any id: LinkId {
      id > own_id
        and @links.get(id) is some(link)
        and link.ending is none
        and link.lists_any(turbines)
    })
      or any turbine in turbines {
        @departures.get(turbine) is some(it) and it.ended_after >= entry and it.newest_link > own_id
      })

  @links_with(turbines).any(id => id > own_id and @links.at(id).ending is none)
    or turbines.any(
      turbine => @departure_since(turbine, entry) is some(it) and it.newest_link > own_id
    )
}

// A link that ended since this entry was logged would have had these turbines interrogated on this
// one, had it listed them by then. Its own session is the caller, so there's nobody to wake.
fn State.request_missed_interrogations(
  edit self,
  own_id: LinkId,
  added: [Address],
  entry: EntryId,
) {
  missed = added.filter(turbine => @departure_since(turbine, entry) is not none)
  @links.at_to_edit(own_id).ask_about(missed)
}

// Returns none unless one of the turbine's links has ended since this entry was logged.
fn State.departure_since(self, turbine: Address, entry: EntryId) -> Departure? {
  departure = try @departures.get(turbine)
  if departure.ended_after >= entry { departure } else { none }
}
