// What happens when a link closes.
part of directory

pub type Reason = overdue | bad_frame | hung_up | too_many_turbines | log_failed

// A link may end too soon to list the turbines of its last ASDUs. They're in `unlisted` if those
// were logged, and in `unlogged` if the write failed.
pub data Ending { reason: Reason, unlisted: List<Address> = [], unlogged: List<Address> = [] }

// Sessions resume in any order after their writes. So between a turbine's first entry being logged
// and its link listing it, other links that had it can end. This is what they leave behind.
data Departure {
  ended_after: EntryId,  // the log's last entry when the last of them ended
  newest_link: LinkId,
}

pub data Closed is Json { at: Moment, reason: Reason }

// From here on, the link's values are stale.
pub fn Listing.end(self, ending: Ending) { end_link(@id, ending) }

// Does nothing if the link has already ended.
fn end_link(id: LinkId, ending: Ending) {
  last_entry = database.state().last_id
  shared_state.change(Directory, (state, tx) => state.end_link(edit tx, id, ending, last_entry))
}

// The link may have brought a late value that replaced a newer one, which only its turbine can put
// right. At a shutdown these requests are dropped, since no session takes any more.
fn State.end_link(edit self, edit tx: Tx, id: LinkId, ending: Ending, last_entry: EntryId) {
  // Every other link is asked about just the turbines that it shares with this one, besides those
  // that it had already been asked about.
  claim if (old @links).get(id) is some(ended) and ended.ending is none {
    every other: LinkId {
      if other != id and (old @links).get(other) is some(before) {
        @links.get(other) is some(after) and every turbine: Address {
          after.is_asked_about(turbine)
            == (before.is_asked_about(turbine)
              or (before.turbines.has(turbine)
                and (ended.turbines.has(turbine) or ending.unlisted.has(turbine))))
        }
      }
    }
  }

  link = @links.get(id) else return
  if link.ending is not none { return }

  turbines = link.turbines.keys() + ending.unlisted
  @links.at_to_edit(id).ending = ending
  for turbine in turbines {
    newest_link = max(id, @departures.get(turbine)?.newest_link else id)
    @departures.put(turbine, Departure { ended_after: last_entry, newest_link })
  }

  _ = @request_interrogations(edit tx, turbines)
}

fn remove(id: LinkId) {
  end_link(id, Ending { reason: :hung_up })  // A session that was stopped hasn't ended it.
  at = Moment.from_ms(Clock.now().ms())      // It's as exact as the log's times.
  shared_state.change(Directory, (state, _) => {
    link = state.links.get(id) else return  // A cleanup may run twice.
    ending = link.ending else panic("it has just been ended")
    for turbine in link.turbines.keys() + ending.unlisted + ending.unlogged {
      state.closings.put(turbine, Closed { at, reason: ending.reason })
    }

    state.links.remove(id)
  })
}
