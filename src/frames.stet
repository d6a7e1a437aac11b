// The frames of IEC 60870-5-104. Each is a start byte, a length and four control bytes, and a data
// frame then has an ASDU.
import ./asdu { Asdu }

const start_byte: u8 = 0x68
const control_size = 4

// Sequence numbers have 15 bits, so they wrap around to 0 after 32,767.
pub const sequence_count = 32_768
pub type Sequence = Int where 0 <= it < sequence_count

// In a larger window, a number could mean either none of its frames or all of them.
pub type WindowSize = Int where 1 <= it < sequence_count

// What an unnumbered frame (a U frame) asks for or confirms, and its first control byte.
pub table Control | code: u8 {
  start           | 0x07  // STARTDT act
  start_confirmed | 0x0b  // STARTDT con
  stop            | 0x13  // STOPDT act
  stop_confirmed  | 0x23  // STOPDT con
  test_request    | 0x43  // TESTFR act
  test_reply      | 0x83  // TESTFR con
}

// `expects` is the number of the next data frame that the sender expects, and so acknowledges every
// one before it.
pub type Frame =
  | data(number: Sequence, expects: Sequence, asdu: Asdu)  // an I frame
  | acknowledgment(expects: Sequence)                      // an S frame
  | control(Control)                                       // a U frame

pub type Parsed = whole(frame: Frame, size: Size) | incomplete | malformed

// Reads the frame at the start of the input.
pub fn parse(input: [u8]) -> Parsed {
  first = input.get(0) else return :incomplete
  if first != start_byte { return :malformed }

  length = Int(input.get(1) else return :incomplete)
  if not control_size <= length <= control_size + asdu.max_size { return :malformed }

  body = input.slice(2, 2 + length) else return :incomplete
  :whole(parse_body(body) else return :malformed, 2 + length)
}

fn parse_body(body: [u8]) -> Frame? {
  require control_size <= body.size <= control_size + asdu.max_size

  first = Int(body[0]) + 256 * Int(body[1])
  second = Int(body[2]) + 256 * Int(body[3])
  payload = body[control_size..]
  if second % 2 != 0 { return none }

  if first % 2 == 0 {
    if payload.size < asdu.header_size { return none }
    return :data(first / 2, second / 2, Asdu { bytes: copy payload })
  }

  if not payload.is_empty() { return none }
  if first == 1 { return :acknowledgment(second / 2) }
  if second != 0 { return none }
  :control(try Control.all.first_where(control => Int(control.code) == first))
}

pub fn Frame.encode(self) -> List<u8> {
  match self {
    :data(number, expects, payload) => encode_parts(2 * number, 2 * expects, payload.bytes)
    :acknowledgment(expects) => encode_parts(1, 2 * expects, [])
    :control(control) => encode_parts(control.code, 0, [])
  }
}

// A frame's bytes are read as that frame, so its numbers reach the other side unchanged.
pub proof fn reads_back(frame: Frame) {
  claim parse(frame.encode()) == :whole(frame, frame.encode().size)
}

fn encode_parts(first: Int, second: Int, payload: [u8]) -> List<u8> {
  var bytes: List<u8> = [start_byte, u8(control_size + payload.size)]
  bytes.put_le16(u16(first))
  bytes.put_le16(u16(second))
  bytes.extend(payload)
  bytes
}
