// The routes that show the farm's current state.
import error
import format { Flat }
import json { Json }
import server/http { SignedIn }
import ./asdu { Address }
import ./directory { Closed, Status }
import ./event_log { EntryId, database }
import ./events { Flag, Object, Point, Value }
import ./farm { Reading, Turbine }
import ./paging { PageSize, cut_page, default_page_size }

// What the log says about a turbine, up to a reply's `as_of`.
data Logged { turbine: Address, last_logged_at: Moment, readings: List<(Point, Reading)> }

// ## One turbine

pub data TurbineQuery { after: Point?, limit: PageSize = default_page_size }
pub TurbineQuery is http.Query { null_is_none = false }

pub data TurbinePage is Json { as_of: EntryId, turbine: Flat<TurbineView>, next: Point? }

pub fn show_turbine(
  _: SignedIn<Text>,
  request: http.Request,
  turbine: Address,
  query: TurbineQuery,
) -> TurbinePage {
  (as_of, logged, next) = database.read(request, state => {
    known = state.farm.turbines.get(turbine) else fail error.not_found("that turbine isn't known")
    var readings = state.farm.readings_after(turbine, query.after, query.limit + 1)
    last = cut_page(edit readings, query.limit, ((point, _)) => point)
    (state.farm.as_of, Logged { turbine, last_logged_at: known.last_logged_at, readings }, last)
  })

  TurbinePage { as_of, turbine: Flat(views([logged])[0]), next }
}

// ## The whole farm

const max_named_points = 20

// `points` is a list, as in "1,100".
pub data FarmQuery { points: Text = "", after: Address?, limit: PageSize = default_page_size }
pub FarmQuery is http.Query { null_is_none = false }

pub data FarmPage is Json { as_of: EntryId, turbines: List<TurbineView>, next: Address? }

pub fn show_farm(_: SignedIn<Text>, request: http.Request, query: FarmQuery) -> FarmPage {
  points = parse_points(query.points) else fail error.bad_request(
    "points must be up to {max_named_points} numbers from 0 to {events.highest_point}, with commas"
  )

  (as_of, logged, next) = database.read(request, state => {
    var known = state.farm.turbines.all().after(query.after).limit(query.limit + 1).to_list()
    last = cut_page(edit known, query.limit, ((turbine, _)) => turbine)
    found = known.map(((turbine, it)) => Logged {
      turbine,
      last_logged_at: it.last_logged_at,
      readings: state.farm.readings_at(turbine, points),
    })

    (state.farm.as_of, found, last)
  })

  FarmPage { as_of, turbines: views(logged), next }
}

// Returns the points in rising order, each once.
fn parse_points(text: Str) -> List<Point>? {
  var points = List<Point>()
  if text.is_empty() { return points }
  for part in text.split(',') {
    points.push_unique(try Point.of(try part.parse_digits(10)))
    if points.size > max_named_points { return none }
  }

  points.sorted()
}

// ## What a reply shows

pub data TurbineView is Json {
  turbine: Address,
  is_connected: Bool,
  closed: Closed?,
  last_logged_at: Moment,
  points: List<PointView>,
}

pub data PointView is Json {
  point: Point,
  kind: Text,
  value: Value,
  flags: List<Flag>,
  time: Text?,
  entry: EntryId,
  logged_at: Moment,
  is_stale: Bool,
}

// A link can close, or a turbine restart, while the readings are read from the disk. So this looks
// for both afterward, and doesn't wait.
fn views(turbines: [Logged]) -> List<TurbineView> {
  statuses = directory.statuses(turbines.map(logged => logged.turbine))
  latest = database.state()
  turbines.map(logged => {
    known = latest.farm.turbines.get(logged.turbine) else panic("a turbine is never forgotten")
    turbine_view(logged, known, statuses.get(logged.turbine) else panic("each has a status"))
  })
}

fn turbine_view(logged: Logged, latest: Turbine, status: Status) -> TurbineView {
  TurbineView {
    turbine: logged.turbine,
    is_connected: status.is_connected,
    closed: status.closed,
    last_logged_at: logged.last_logged_at,
    points: logged.readings.map(
      ((point, reading)) => point_view(point, reading, reading.is_stale(latest, status))
    ),
  }
}

fn point_view(point: Point, reading: Reading, is_stale: Bool) -> PointView {
  kind = events.kind_of(reading.type_id) else panic("a reading's type is known")
  event = Object { point, element: reading.element }.decode(reading.type_id)
  PointView {
    point,
    kind: kind.name,
    value: event.value,
    flags: event.flags,
    time: event.time,
    entry: reading.entry,
    logged_at: reading.logged_at,
    is_stale,
  }
}
