import ./helpers { hex }

// 09:30:15.250 on Wednesday 2027-01-06.
const time_tag = "92 3b 1e 09 66 01 1b"

fn decoded(type_id: u8, structure: u8, body: Str) -> List<Event>? {
  decode(Asdu { bytes: concat([[type_id, structure, 3, 0, 7, 0], hex(body)]) })
}

// Decodes an ASDU that has one object.
fn only(type_id: u8, element: Str) -> Event {
  some([event]) = decoded(type_id, 1, "01 02 03 {element}") else panic("it wasn't decoded")
  expect event.point == 0x03_0201
  event
}

test "each type is decoded, with and without a time" {
  (id, timed_id, element, value, flags) = each(
    (1, 30, "01", "true", ""),
    (1, 30, "f0", "false", "blocked substituted not_topical invalid"),
    (3, 31, "00", `"intermediate"`, ""),
    (3, 31, "01", `"off"`, ""),
    (3, 31, "12", `"on"`, "blocked"),
    (3, 31, "03", `"indeterminate"`, ""),
    (5, 32, "3f 00", "63", ""),
    (5, 32, "c0 20", "-64", "transient substituted"),
    (7, 33, "01 00 00 80 40", "2147483649", "not_topical"),
    (9, 34, "00 40 00", "0.5", ""),
    (9, 34, "00 80 01", "-1", "overflow"),
    (11, 35, "ff 7f 00", "32767", ""),
    (11, 35, "fe ff 80", "-2", "invalid"),
    (13, 36, "00 90 bb 44 00", "1500.5", ""),
    (13, 36, "cd cc cc bd 00", "-0.1", ""),
    (13, 36, "00 00 c0 7f 80", `"NaN"`, "invalid"),
    (13, 36, "00 00 80 ff 01", `"-Infinity"`, "overflow"),
    (15, 37, "40 e2 01 00 1f", "123456", ""),
    (15, 37, "00 00 00 80 e0", "-2147483648", "carry adjusted invalid"),
  )

  event = only(u8(id), element)
  expect json.encode(event.value) == value
  expect event.flags.map(flag => flag.name).join(" ") == flags
  expect event.time is none
  expect only(u8(timed_id), "{element} {time_tag}")
    == Event { ..event, time: "2027-01-06T09:30:15.250" }
}

test "a restart and an interrogation's progress are decoded" {
  expect only(70, "82").value == whole(2) and only(70, "82").flags == [:parameters_changed]
  expect only(100, "14").value == whole(20)
}

test "objects each name their point, or follow on from the first" {
  expect decoded(1, 2, "05 00 00 01 09 00 00 00")?.map(event => (event.point, event.value))
    == [(5, :switch(true)), (9, :switch(false))]
  expect decoded(11, 0x82, "ff 00 00 01 00 00 02 00 00")?.map(event => (event.point, event.value))
    == [(255, whole(1)), (256, whole(2))]
}

test "an ASDU that doesn't match its header isn't decoded" {
  expect decoded(2, 1, "01 00 00 01 00 00 00") is none  // a type that isn't known
  expect decoded(1, 2, "01 00 00 01") is none
  expect decoded(1, 1, "01 00 00 01 00") is none
  expect decoded(1, 0x82, "01 00 00 01") is none
  expect decoded(1, 0x82, "ff ff ff 01 01") is none  // past the last point
}

test "a time's own flags are shown" {
  event = only(30, "01 5f ea bb 97 ff 0c 63")
  expect event.time == "2099-12-31T23:59:59.999" and event.flags == [:time_invalid, :summer_time]
}

test "a time that doesn't exist is left out, and its event is kept" {
  tag = each(
    "60 ea 00 00 01 01 1b",  // second 60
    "00 00 3c 00 01 01 1b",  // minute 60
    "00 00 00 18 01 01 1b",  // hour 24
    "00 00 00 00 1d 02 1b",  // February 29, 2027
    "00 00 00 00 01 01 64",  // year 100
    "00 00 00 00 00 00 00",
  )
  expect only(30, "01 {tag}")
    == Event { point: 0x03_0201, value: :switch(true), flags: [:time_invalid] }
}

test "any bytes of the right size are decoded, and can be written as JSON" (
  kind: Kind,
  is_timed: Bool,
  bytes: [u8; 15],
) {
  type_id = if is_timed { kind.timed_id else return } else { kind.id }
  size = 3 + kind.size + (if is_timed { 7 } else { 0 })
  events = decode(Asdu { bytes: concat([[type_id, 1, 3, 0, 7, 0], bytes[..size]]) })
  expect events is some([event]) and json.try_decode<Event>(json.encode(event)) == event
}

test "no ASDU makes the decoder panic" (asdu: Asdu, kind: Kind) {
  _ = decode(asdu)
  _ = decode(Asdu { bytes: concat([[kind.id], asdu.bytes[1..]]) })
}
