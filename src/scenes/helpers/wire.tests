// Frames and ASDUs in hex. They're written by hand, so that the tests share nothing with the
// server's own code for that.
import codec
import /src/helpers { hex }

pub fn spaced(bytes: [u8]) -> Text { bytes.map(byte => codec.hex([byte])).join(" ") }

// ## Frames

pub const start_request = "68 04 07 00 00 00"
pub const start_confirmation = "68 04 0b 00 00 00"
pub const test_request = "68 04 43 00 00 00"
pub const test_reply = "68 04 83 00 00 00"

fn number(count: Int) -> Text { spaced(u16(count % 32_768 * 2).le_bytes()) }

pub fn acknowledgment(count: Int) -> Text { "68 04 01 00 {number(count)}" }

// The acknowledgments of this many full windows.
pub fn acknowledgments(count: Size, window: Size = 1) -> Text {
  List.filled_by(count, i => acknowledgment((i + 1) * window)).join(" ")
}

pub fn data(sent: Int, received: Int, asdu: Str) -> Text {
  "68 {spaced([u8(4 + hex(asdu).size)])} {number(sent)} {number(received)} {spaced(hex(asdu))}"
}

// The data frames with the numbers from `first` up to `end`. Each one's point is its number.
pub fn events(turbine: u8, first: Size, end: Size) -> Text {
  List.filled_by(end - first, i => data(first + i, 1, event(turbine, first + i))).join(" ")
}

// ## ASDUs

pub const interrogate_all = "64 01 06 00 ff ff 00 00 00 14"

pub fn interrogation(turbine: u8) -> Text { "64 01 06 00 {spaced([turbine])} 00 00 00 00 14" }

// The ASDU that says that a turbine's point has turned on.
pub fn event(turbine: u8, point: Int) -> Text {
  codec.hex([1, 1, 3, 0, turbine, 0, u8(point), 0, 0, 1])
}

pub fn float_at(point: Int, value: F32, flags: Str = "00") -> Text {
  "{spaced(u32(point).le_bytes()[..3])} {spaced(value.bits().le_bytes())} {flags}"
}

// `cause` also has the bits for a test and for a negative entry.
pub fn reading(turbine: u8, point: Int, value: F32, cause: Str = "03") -> Text {
  "0d 01 {cause} 00 {spaced([turbine])} 00 {float_at(point, value)}"
}

pub fn restart(turbine: u8, cause: Str = "04") -> Text {
  "46 01 {cause} 00 {spaced([turbine])} 00 00 00 00 00"
}

// An ASDU of 249 bytes from turbine 7, with 48 readings.
pub fn largest_event(point: Int) -> Text {
  "0db003000700{point.hex(2)}0000{"0090bb4400".repeat(48)}"
}
