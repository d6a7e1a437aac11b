// The HTTP routes that operators use.
import codec
import error
import json { Json }
import server/http { Accepted, SignedIn }
import server/verbs { Verbs }
import ./asdu { Address }
import ./directory { Connected }
import ./event_log { Entry, EntryId, database }
import ./events { Event }
import ./farm_routes
import ./paging { PageSize, default_page_size }

pub fn add_routes(edit router: http.Router<Text>) {
  router.read("GET /events", list_events)
  router.read("GET /turbines", list_turbines)
  router.write("POST /turbines/:turbine/interrogation", post_interrogation)
  router.read("GET /turbines/:turbine/state", farm_routes.show_turbine)
  router.read("GET /state", farm_routes.show_farm)
}

// ## Turbines

data TurbineList is Json { turbines: List<Connected> }

fn list_turbines(_: SignedIn<Text>) -> TurbineList {
  TurbineList { turbines: directory.connected_turbines() }
}

// The turbine's answer will be in the log after this entry.
data Requested is Json { after: EntryId }

fn post_interrogation(_: SignedIn<Text>, turbine: Address) -> Accepted<Requested> {
  after = database.state().last_id
  if not directory.request_interrogation(turbine) {
    fail error.not_found("that turbine isn't connected")
  }

  Accepted(Requested { after })
}

// ## The log

data EventQuery is http.Query {
  after: EntryId = 0,
  turbine: Address?,
  limit: PageSize = default_page_size,
}

data EntryView is Json {
  id: EntryId,
  logged_at: Moment,
  peer: Text,
  turbine: Address,
  kind: Text,
  cause: Text,
  is_negative: Bool,
  is_test: Bool,
  events: List<Event>?,  // This is left out if the ASDU can't be decoded.
  asdu: Text,            // in hex
}

// To read on, pass `next` as the query's `after`.
data EventPage is Json { entries: List<EntryView>, next: EntryId }

fn list_events(_: SignedIn<Text>, request: http.Request, query: EventQuery) -> EventPage {
  entries = database
    .read(request, state => state.entries_after(query.after, query.turbine, query.limit))
    .map(((id, entry)) => view(id, entry))

  next = entries.last()?.id else query.after
  EventPage { entries, next }
}

fn view(id: EntryId, entry: Entry) -> EntryView {
  EntryView {
    id,
    logged_at: entry.logged_at,
    peer: entry.peer,
    turbine: entry.asdu.address(),
    kind: events.kind(entry.asdu)?.name else "{entry.asdu.type_id()}",
    cause: entry.asdu.cause(),
    is_negative: entry.asdu.is_negative(),
    is_test: entry.asdu.is_test(),
    events: events.decode(entry.asdu),
    asdu: codec.hex(entry.asdu.bytes),
  }
}
