// What the log says about each turbine now. It's saved in the same change as the entries that it
// comes from, so the two agree even after a crash, and a reply never has to read the log.
import server/store
import ./asdu { Address, Asdu }
import ./directory { LinkId, Status }
import ./event_log { EntryId }
import ./events { Object, Point }

// `restart` is the turbine's last `initialized` entry that counts, or 0.
pub data Turbine { last_logged_at: Moment, restart: EntryId }

// A point's last event. It's kept as it arrived, and decoded as the log's events are.
pub data Reading {
  entry: EntryId,
  logged_at: Moment,
  link: LinkId?,
  type_id: u8,
  element: List<u8>,
}

pub fn Reading.is_stale(self, turbine: Turbine, status: Status) -> Bool {
  // A value is fresh exactly when the link that carried it is open, and no restart has come since.
  claim result
    == not (@link is some(id)
      and status.open_links.get(id) is some(opened_after)
      and opened_after < @entry
      and turbine.restart <= @entry)

  link = @link else return true
  opened_after = status.open_links.get(link) else return true

  // An entry from before the link opened came from an earlier server's link with the same id.
  @entry <= opened_after or @entry < turbine.restart
}

pub type Readings = store.Table<(Address, Point), Reading, store.OnDisk>

// There can only be 65,534 turbines, but each can have millions of points.
pub type Farm {
  pub readonly turbines: store.Table<Address, Turbine> = store.Table(),
  pub readonly readings: Readings = store.Table(),
  pub readonly as_of: EntryId = 0,  // the last entry that has been applied
}

pub Farm is store.Tables

pub fn Farm.new() -> Farm { Farm {} }

// What an entry says about its turbine, besides that it exists.
pub type Meaning = readings(List<Object>) | restart | nothing

pub fn meaning(asdu: Asdu) -> Meaning {
  if asdu.is_test() or asdu.is_negative() { return :nothing }
  objects = events.objects(asdu) else return :nothing
  match events.kind(asdu) {
    some(:initialized) => :restart
    some(:interrogation) => :nothing
    else => :readings(objects)
  }
}

// It tests the kind first, to spare splitting every other ASDU into its objects.
pub fn is_restart(asdu: Asdu) -> Bool {
  events.kind(asdu) is some(:initialized) and meaning(asdu) is :restart
}

// Takes in the log's next entry.
pub fn Farm.apply(edit self, entry: EntryId, logged_at: Moment, link: LinkId?, given: Asdu) {
  require entry == @as_of + 1

  claim @as_of == entry

  // No other turbine is touched, and an entry that doesn't count changes no point.
  spec sender = given.address()
  claim every other: Address {
    if other != sender { identical(@turbines.row(other), (old @turbines).row(other)) }
  }

  claim every key: (Address, Point) {
    if key.0 != sender or given.is_test() or given.is_negative() {
      identical(@readings.row(key), (old @readings).row(key))
    }
  }

  // Its turbine is known from now on. Only a restart moves `restart`, and always to this entry.
  claim if sender == 0 or sender == 65_535 {
    identical(@turbines, old @turbines) and identical(@readings, old @readings)
  } else {
    @turbines.row(sender) is some(known)
      and known.last_logged_at == logged_at
      and known.restart
        == if meaning(given) is :restart {
          entry
        } else {
          (old @turbines).row(sender)?.restart else 0
        }
  }

  @as_of = entry
  address = given.address()
  if not asdu.is_turbine(address) { return }

  var restart = @turbines.get(address)?.restart else 0
  match meaning(given) {
    :readings(objects) => {
      source = Reading { entry, logged_at, link, type_id: given.type_id(), element: [] }
      set_points(edit @readings, address, objects, source)
    }
    :restart => restart = entry
    :nothing => {}
  }

  @turbines.put(address, Turbine { last_logged_at: logged_at, restart })
}

// Each reading is `source` with its object's element.
fn set_points(edit readings: Readings, turbine: Address, objects: [Object], source: Reading) {
  // Each of these points gets the last of its objects, and every other keeps what it had.
  claim every i in 0..objects.size {
    if is_last_of_point(objects, i, objects.size) { holds(readings, turbine, objects[i], source) }
  }

  claim every key: (Address, Point) {
    if key.0 != turbine or every object in objects { object.point != key.1 } {
      identical(readings.row(key), (old readings).row(key))
    }
  }

  for object in objects {
    readings.put((turbine, object.point), Reading { ..source, element: object.element })
  }
}

spec fn is_last_of_point(objects: [Object], at: Int, end: Int) -> Bool {
  require 0 <= at < end <= objects.size

  every later in at + 1..end { objects[later].point != objects[at].point }
}

spec fn holds(readings: Readings, turbine: Address, object: Object, source: Reading) -> Bool {
  readings.row((turbine, object.point)) == Reading { ..source, element: object.element }
}

// Returns a turbine's lowest points that come after one.
pub fn Farm.readings_after(
  self,
  turbine: Address,
  after: Point?,
  limit: Size,
) -> List<(Point, Reading)> {
  first = if after is some(point) { point + 1 } else { 0 }
  rows = @readings.all().under(turbine).from((turbine, Point.of(first) else return []))
  rows.limit(limit).to_list().map((((_, point), reading)) => (point, reading))
}

// Returns those of the points that a turbine has.
pub fn Farm.readings_at(self, turbine: Address, points: [Point]) -> List<(Point, Reading)> {
  points.filter_map(point => (point, try @readings.get((turbine, point))))
}
