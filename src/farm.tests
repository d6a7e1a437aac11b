import ./helpers { hex }

fn farm_after(asdus: [Str]) -> Farm {
  var farm = Farm()
  for i, text in asdus {
    farm.apply(i + 1, Moment.from_seconds(100 - i), 1, Asdu { bytes: hex(text) })
  }

  farm
}

// Each point of each turbine, with its entry and its event's bytes.
fn Farm.summary(self) -> List<(Address, Point, EntryId, List<u8>)> {
  @readings.all().to_list().map((((turbine, point), it)) => (turbine, point, it.entry, it.element))
}

const point_5_on = "01 01 03 00 07 00 05 00 00 01"

test "a point has its last event, even within one entry, and whatever its kind or cause" {
  farm = farm_after([
    "01 83 03 00 07 00 04 00 00 01 01 01",        // points 4 to 6
    "01 01 03 00 08 00 05 00 00 01",              // another turbine's
    "03 02 2f 00 07 00 05 00 00 01 05 00 00 82",  // point 5 twice
    "01 02 04 00 07 00 ff ff ff 00 00 00 00 01",  // the highest and lowest points
  ])

  expect farm.as_of == 4
  expect farm.summary() == [
    (7, 0, 4, [1]),
    (7, 4, 1, [1]),
    (7, 5, 3, [0x82]),
    (7, 6, 1, [1]),
    (7, 0xff_ffff, 4, [0]),
    (8, 5, 2, [1]),
  ]
}

test "some entries set no point and restart nothing, but they're still their turbine's last" {
  other = each(
    "01 01 83 00 07 00 05 00 00 00",        // a test
    "01 01 43 00 07 00 05 00 00 00",        // a negative one
    "01 02 03 00 07 00 05 00 00 00 06 00",  // one whose second event is cut short
    "01 82 03 00 07 00 ff ff ff 00 00",     // one that runs past the highest point
    "7e 01 03 00 07 00 05 00 00 00",        // an unknown type
    "64 01 0a 00 07 00 05 00 00 14",        // an interrogation
    "46 01 84 00 07 00 00 00 00 00",        // a restart that's a test,
    "46 01 44 00 07 00 00 00 00 00",        // negative
    "46 01 04 00 07 00 00 00 00",           // or cut short
  )

  farm = farm_after([point_5_on, other])
  expect farm.as_of == 2 and farm.summary() == [(7, 5, 1, [1])]
  expect farm.turbines.get(7) == Turbine { last_logged_at: Moment.from_seconds(99), restart: 0 }
}

test "a restart is remembered, and sets no point" {
  farm = farm_after([point_5_on, "46 01 04 00 07 00 00 00 00 00", "64 01 0a 00 07 00 00 00 00 14"])
  expect farm.summary() == [(7, 5, 1, [1])] and farm.turbines.get(7)?.restart == 2
}

test "addresses 0 and 65,535 aren't turbines" {
  farm = farm_after(["01 01 03 00 00 00 05 00 00 01", "01 01 03 00 ff ff 05 00 00 01"])
  expect farm.as_of == 2 and farm.summary() == [] and farm.turbines.size() == 0
}
