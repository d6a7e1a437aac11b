// Writes a log as the server did before the farm's state was kept. first_start.stet and
// src/scenes/older_log.tests both start the server on one.
//
// Stet warns that these saved types aren't recorded. Leave them so, since `stet accept` would add
// them to the server's own history in saved/.
import server/rules
import server/saved_state
import server/saved_state_disk
import server/store
import /src/asdu { Asdu }
import /src/event_log { Entry }

data OldIndexes { turbine: store.Index<u16> }

OldIndexes is store.Indexes<Size, Entry> {
  fn add_keys(edit self, _id: Size, entry: Entry) { @turbine.add(entry.asdu.address()) }
}

// This is all that the store held then, as saved/0001-*.saved records.
type OldState {
  entries: store.Table<Size, Entry, store.OnDisk, OldIndexes> = store.Table(),
  last_id: Size = 0,
}

OldState is store.Tables

OldState is saved_state.Stored {
  fn rules(_before: OldState, _after: OldState, edit _tx: saved_state.Tx) {}
}

const database = saved_state.Database<OldState>.new()

// Logs the ASDUs to ./data, and leaves it as a kill would.
pub fn write(asdus: [Asdu]) {
  with saved_state.Store = saved_state_disk.open_in(database, "data") { append(asdus) }
}

// Logs the ASDUs to ./data this many times over, and leaves it as a shutdown would.
pub fn write_repeatedly(asdus: [Asdu], times: Size) {
  with saved_state.Store = saved_state_disk.open_in(database, "data") {
    saved_state_disk.run_engine(() => for _ in 0..times { append(asdus) })
    saved_state_disk.close_engine()
  }
}

fn append(asdus: [Asdu]) {
  database.change(
    rules.no_caller(),
    (state, tx) => for asdu in asdus {
      state.last_id += 1
      state.entries.insert(state.last_id, Entry { logged_at: tx.now, peer: "10.0.0.1", asdu })
    },
  )
}
