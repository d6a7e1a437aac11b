// The log of what turbines have sent. It keeps each ASDU exactly as it arrived, so that nothing is
// lost even if the server can't decode it.
import server/rules
import server/saved_state
import server/saved_state_disk
import server/store
import ./asdu { Address, Asdu }
import ./directory { LinkId }
import ./farm { Farm }

// Entries are numbered from 1, in the order that they were logged.
pub type EntryId = Size

// `peer` is the IP address that the ASDU came from.
pub data Entry { logged_at: Moment, peer: Text, asdu: Asdu }

data EntryIndexes { turbine: store.Index<Address> }

EntryIndexes is store.Indexes<EntryId, Entry> {
  fn add_keys(edit self, _id: EntryId, entry: Entry) { @turbine.add(entry.asdu.address()) }
}

pub type State {
  entries: store.Table<EntryId, Entry, store.OnDisk, EntryIndexes> = store.Table(),
  pub readonly last_id: EntryId = 0,
  pub readonly farm: Farm = Farm(),
}

pub State is store.Tables

pub State is saved_state.Stored {
  fn rules(before: State, after: State, edit tx: saved_state.Tx) {
    entries_are_fixed = after.entries.all_old_rows(before.entries, _ => false)
    kept_entries = tx.keeps_rule("an entry is never changed or removed", entries_are_fixed)
    proved require kept_entries

    is_applied = after.last_id == before.last_id or after.is_caught_up()
    kept_farm = tx.keeps_rule("an entry is applied to the farm as it's logged", is_applied)
    proved require kept_farm
  }
}

pub const database = saved_state.Database<State>.new()

// Each event in a change writes a row of the farm's, and other links' writes wait for it. So a
// change takes no more ASDUs once it has this many events. The store warns from 10,000 rows.
pub const events_per_change = 5_000

// Returns the last one's entry, once the ASDUs are safely on disk. If it fails, they may or may not
// have been logged.
pub fn append(peer: Str, link: LinkId, asdus: [Asdu]) -> EntryId {
  // It makes one change to the store, in which these ASDUs are added.
  claim if succeeds { saved_state.Database.change returned _ }
  claim saved_state.Database.change.calls.size <= 1
  claim if succeeds {
    any State.add(_, _, _, _, added) returned _ { added == asdus }
  }

  database.change(rules.no_caller(), (state, tx) => {
    // That's all that the change does, and it isn't rolled back.
    claim state.is_extension_of(old state, peer, asdus)
    claim tx.saves_nothing() == old tx.saves_nothing()

    state.add(tx.now, peer, link, asdus)
    state.last_id
  })
}

// Whether this is the earlier log followed by these ASDUs, each once and in order.
spec fn State.is_extension_of(self, earlier: State, peer: Str, asdus: [Asdu]) -> Bool {
  @last_id == earlier.last_id + asdus.size and every id: EntryId {
    if earlier.last_id < id <= @last_id {
      earlier.entries.row(id) is none
        and @entries.row(id) is some(entry)
        and entry.peer == peer
        and entry.asdu == asdus[id - earlier.last_id - 1]
    } else {
      identical(@entries.row(id), earlier.entries.row(id))
    }
  }
}

fn State.add(edit self, now: Moment, peer: Str, link: LinkId, asdus: [Asdu]) {
  claim @is_extension_of(old self, peer, asdus)
  claim @last_id == old @last_id or @is_caught_up()

  for asdu in asdus {
    @last_id += 1
    @entries.insert(@last_id, Entry { logged_at: now, peer, asdu })
    @farm.apply(@last_id, now, link, asdu)
  }
}

// A report waits for the change that's under way, so this leaves it time to come within 5 s.
const report_interval = 1s

// Brings the farm up to date with a log that was written before it was kept. Call this before
// `append`. Each change saves its progress, so a start that's stopped loses little.
pub fn catch_up() {
  if database.state().is_caught_up() { return }
  total = database.state().last_id
  Log.line("reading an older log, to work out the farm's state before listening")

  // The store's upkeep hasn't begun, so nothing else writes and merges its files.
  saved_state_disk.run_engine(() => {
    var reported_at = Clock.monotonic()
    while not database.state().is_caught_up() {
      database.change(rules.no_caller(), (state, _) => state.apply_old_entries(events_per_change))
      (done, now) = (database.state().farm.as_of, Clock.monotonic())
      if done == total or now - reported_at >= report_interval {
        Log.line("older log: {done} of {total} entries are done")
        reported_at = now
      }
    }
  })
}

// Whether every entry has been applied to the farm.
fn State.is_caught_up(self) -> Bool { @farm.as_of == @last_id }

// The links that carried these entries are long closed.
fn State.apply_old_entries(edit self, max_events: Size) {
  var event_count = 0
  while @farm.as_of < @last_id and event_count < max_events {
    id = @farm.as_of + 1
    entry = @entries.get(id) else panic("the log has a gap")
    @farm.apply(id, entry.logged_at, none, entry.asdu)
    event_count += max(entry.asdu.count(), 1)
  }
}

// Returns the oldest entries that come after an id, from one turbine or from all of them.
pub fn State.entries_after(
  self,
  after: EntryId,
  turbine: Address?,
  limit: Size,
) -> List<(EntryId, Entry)> {
  address = turbine else return @entries.all().after(after).limit(limit).to_list()
  @entries.all_with_key(it => it.turbine, address).after(after).limit(limit).to_list()
}
