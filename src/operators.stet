// The HTTP routes that operators use.
import codec
import json { Json }
import server/http { SignedIn }
import server/verbs { Verbs }
import ./asdu { Address }
import ./event_log { Entry, EntryId, database }
import ./events { Event }

pub fn add_routes(edit router: http.Router<Text>) { router.read("GET /events", list_events) }

type PageSize = Int where 1 <= it <= 1_000

data EventQuery is http.Query { after: EntryId = 0, turbine: Address?, limit: PageSize = 100 }

data EntryView is Json {
  id: EntryId,
  logged_at: Moment,
  peer: Text,
  turbine: Address,
  kind: Text,
  cause: Text,
  is_negative: Bool,
  is_test: Bool,
  events: List<Event>?,  // This is left out if the ASDU can't be decoded.
  asdu: Text,            // in hex
}

// To read on, pass `next` as the query's `after`.
data EventPage is Json { entries: List<EntryView>, next: EntryId }

fn list_events(_: SignedIn<Text>, request: http.Request, query: EventQuery) -> EventPage {
  entries = database
    .read(request, state => state.entries_after(query.after, query.turbine, query.limit))
    .map(((id, entry)) => view(id, entry))

  next = entries.last()?.id else query.after
  EventPage { entries, next }
}

fn view(id: EntryId, entry: Entry) -> EntryView {
  EntryView {
    id,
    logged_at: entry.logged_at,
    peer: entry.peer,
    turbine: entry.asdu.address(),
    kind: events.kind(entry.asdu)?.name else "{entry.asdu.type_id()}",
    cause: entry.asdu.cause(),
    is_negative: entry.asdu.is_negative(),
    is_test: entry.asdu.is_test(),
    events: events.decode(entry.asdu),
    asdu: codec.hex(entry.asdu.bytes),
  }
}
