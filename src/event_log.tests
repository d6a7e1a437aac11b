fn from_turbine(address: u8) -> Asdu { Asdu { bytes: [1, 1, 3, 0, address, 0, 1, 0, 0, 1] } }

fn ids(state: State, after: EntryId, turbine: Address?, limit: Size) -> List<EntryId> {
  state.entries_after(after, turbine, limit).map(((id, _)) => id)
}

test "entries are listed in order, in pages, and by turbine" {
  var state = State {}
  state.add(Moment.epoch(), "10.0.0.1", 1, [from_turbine(7), from_turbine(8)])
  state.add(Moment.epoch(), "10.0.0.2", 2, [from_turbine(7), from_turbine(7)])

  expect ids(state, 0, none, 10) == [1, 2, 3, 4]
  expect ids(state, 1, none, 2) == [2, 3]
  expect ids(state, 4, none, 10) == []
  expect ids(state, 0, 7, 10) == [1, 3, 4]
  expect ids(state, 1, 7, 1) == [3]
  expect ids(state, 0, 9, 10) == []
}

type Change = add | replace | remove

test "the store's rule lets an entry be added, but not changed or removed" {
  change = each(Change.all)
  var before = State {}
  before.add(Moment.epoch(), "10.0.0.1", 1, [from_turbine(7)])

  var after = copy before
  entry = Entry { logged_at: Moment.epoch(), peer: "10.0.0.1", asdu: from_turbine(8) }
  match change {
    :add => after.entries.put(2, entry)
    :replace => after.entries.put(1, entry)
    :remove => after.entries.remove(1)
  }

  var tx = saved_state.fake_tx("", Moment.epoch())
  tx.skip_proof()
  saved_state.run_rules(before, after, edit tx)
  expect (tx.broken_rule is none) == (change is :add)
}

test "catching up in batches gives the farm that logging did, but with no links" (
  readings: List<(Bool, Bool, u8)>,
  max_events: u8,
) {
  var logged = State {}
  for i, (is_first_turbine, is_first_point, value) in readings {
    (turbine, point) =
      (u8(if is_first_turbine { 7 } else { 8 }), u8(if is_first_point { 1 } else { 2 }))
    asdu = Asdu { bytes: [1, 1, 3, 0, turbine, 0, point, 0, 0, value] }
    logged.add(Moment.from_seconds(i), "10.0.0.1", 1, [asdu])
  }

  var opened = State { ..logged, farm: Farm() }
  batch_size = Int(max_events) + 1
  for _ in 0..readings.size.ceil_div(batch_size) {
    expect not opened.is_caught_up()
    opened.apply_old_entries(batch_size)
  }

  expect opened.farm.as_of == readings.size
  expect opened.farm.turbines.all().to_list() == logged.farm.turbines.all().to_list()
  expect opened.farm.readings.all().to_list() == logged.farm.readings.all()
    .to_list()
    .map(((key, it)) => (key, farm.Reading { ..it, link: none }))
}
