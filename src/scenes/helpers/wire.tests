// Frames and ASDUs in hex. They're written by hand, so that the tests share nothing with the
// server's own code for that.
import codec
import /src/helpers { hex }

pub fn spaced(bytes: [u8]) -> Text { bytes.map(byte => codec.hex([byte])).join(" ") }

// ## Frames

pub const start_request = "68 04 07 00 00 00"
pub const start_confirmation = "68 04 0b 00 00 00"
pub const test_request = "68 04 43 00 00 00"
pub const test_reply = "68 04 83 00 00 00"

fn number(count: Int) -> Text { spaced(u16(count % 32_768 * 2).le_bytes()) }

pub fn acknowledgment(count: Int) -> Text { "68 04 01 00 {number(count)}" }

// The acknowledgments of this many full windows.
pub fn acknowledgments(count: Size, window: Size = 1) -> Text {
  List.filled_by(count, i => acknowledgment((i + 1) * window)).join(" ")
}

pub fn data(sent: Int, received: Int, asdu: Str) -> Text {
  "68 {spaced([u8(4 + hex(asdu).size)])} {number(sent)} {number(received)} {spaced(hex(asdu))}"
}

// A data frame for each ASDU, numbered from `first`.
pub fn data_frames(first: Int, received: Int, asdus: [Text]) -> Text {
  List.filled_by(asdus.size, i => data(first + i, received, asdus[i])).join(" ")
}

// The data frames with the numbers from `first` up to `end`. Each one's point is its number.
pub fn events(turbine: Int, first: Size, end: Size) -> Text {
  data_frames(first, 1, List.filled_by(end - first, i => event(turbine, first + i)))
}

// ## ASDUs

// The start of an ASDU that has one object. `cause` also has the bits for a test and for a negative
// entry.
fn header(type_id: Str, cause: Str, turbine: Int) -> Text {
  "{type_id} 01 {cause} 00 {spaced(u16(turbine).le_bytes())}"
}

fn point_address(point: Int) -> Text { spaced(u32(point).le_bytes()[..3]) }

pub fn interrogation(turbine: Int) -> Text { "{header("64", "06", turbine)} 00 00 00 14" }

pub const interrogate_all = interrogation(65_535)

// Says that a turbine's point has turned on.
pub fn event(turbine: Int, point: Int) -> Text {
  "{header("01", "03", turbine)} {point_address(point)} 01"
}

// An event at point 1 from each of this many turbines, whose addresses run on from `first`.
pub fn event_from_each(first: Int, count: Size) -> List<Text> {
  List.filled_by(count, i => event(first + i, 1))
}

pub fn float_at(point: Int, value: F32, flags: Str = "00") -> Text {
  "{point_address(point)} {spaced(value.bits().le_bytes())} {flags}"
}

pub fn reading(turbine: Int, point: Int, value: F32, cause: Str = "03") -> Text {
  "{header("0d", cause, turbine)} {float_at(point, value)}"
}

pub fn restart(turbine: Int, cause: Str = "04") -> Text {
  "{header("46", cause, turbine)} 00 00 00 00"
}

// An ASDU of 249 bytes from turbine 7, with 48 readings.
pub fn largest_event(point: Int) -> Text {
  "0d b0 03 00 07 00 {point_address(point)}{" 00 90 bb 44 00".repeat(48)}"
}
