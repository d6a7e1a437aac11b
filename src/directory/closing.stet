// A link closes in three steps.
// 1. Its session finds that it has to end, and calls `Listing.end` with an `Ending` that says why.
//    The link's values are stale from then. Its turbines are interrogated on their other links, and
//    each gets a `Departure`, for any link that has logged that turbine and not yet listed it.
// 2. The session sends its last acknowledgment, which may be slow. The link is still listed.
// 3. The session drops its `Listing`, which calls `remove`. The link is no longer listed, and each
//    of its turbines gets a `Closed`, which is what operators see.
//
// A session that panics or is stopped goes straight to step 3, which then does step 1 for it.
part of directory

pub type Reason = overdue | bad_frame | hung_up | too_many_turbines | log_failed

// A link may end too soon to list the turbines of its last ASDUs. They're in `unlisted` if those
// were logged, and in `unlogged` if the write failed.
pub data Ending { reason: Reason, unlisted: List<Address> = [], unlogged: List<Address> = [] }

// What's remembered of all of a turbine's links that have ended. reconnecting.stet says why.
data Departure {
  ended_after: EntryId,  // the log's last entry when the last of them ended
  newest_link: LinkId,
}

pub data Closed is Json { at: Moment, reason: Reason }

// ## Ending a link

pub fn Listing.end(self, ending: Ending) {
  last_entry = database.state().last_id
  shared_state.change(Directory, (state, tx) => state.end_link(edit tx, @id, ending, last_entry))
}

// Does nothing if the link has already ended.
fn State.end_link(edit self, edit tx: Tx, id: LinkId, ending: Ending, last_entry: EntryId) {
  // Every other link is asked about just the turbines that it shares with this one, besides those
  // that it had already been asked about.
  claim if (old @links).get(id) is some(ended) and ended.ending is none {
    every other: LinkId {
      if other != id and (old @links).get(other) is some(before) {
        @links.get(other) is some(after) and every turbine: Address {
          after.is_asked_about(turbine)
            == (before.is_asked_about(turbine)
              or (before.turbines.has(turbine)
                and (ended.turbines.has(turbine) or ending.unlisted.has(turbine))))
        }
      }
    }
  }

  link = @links.get(id) else return
  if link.ending is not none { return }

  turbines = link.turbines.keys() + ending.unlisted
  @links.at_to_edit(id).ending = ending
  for turbine in turbines {
    newest_link = max(id, @departures.get(turbine)?.newest_link else id)
    @departures.put(turbine, Departure { ended_after: last_entry, newest_link })
  }

  // The link may have brought a late value that replaced a newer one, which only its turbine can
  // put right. At a shutdown these requests are dropped, since no session takes any more.
  _ = @request_interrogations(edit tx, turbines)
}

// ## Removing it

fn remove(id: LinkId) {
  last_entry = database.state().last_id
  at = Moment.from_ms(Clock.now().ms())  // It's as exact as the log's times.
  shared_state.change(Directory, (state, tx) => {
    state.end_link(edit tx, id, Ending { reason: :hung_up }, last_entry)
    link = state.links.get(id) else return  // A cleanup may run twice.
    ending = link.ending else panic("it has just been ended")
    for turbine in link.turbines.keys() + ending.unlisted + ending.unlogged {
      state.closings.put(turbine, Closed { at, reason: ending.reason })
    }

    state.links.remove(id)
  })
}
