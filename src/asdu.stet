// An ASDU (application service data unit) is what a data frame carries. It has a header, and then
// any number of events of one type.

pub const header_size = 6
pub const max_size = 249

// The standard calls this the common address. Each turbine has its own.
pub type Address = u16

pub const broadcast: Address = 0xffff

// The standard doesn't use address 0.
pub fn is_turbine(address: Address) -> Bool { address != 0 and address != broadcast }

pub data Asdu { bytes: List<u8> } where header_size <= bytes.size <= max_size

pub fn Asdu.type_id(self) -> u8 { @bytes[0] }

// The number of objects in the body.
pub fn Asdu.count(self) -> Size { @bytes[1] & 0x7f }

// In a sequence, only the first object names its point, and the others' follow on from that.
pub fn Asdu.is_sequence(self) -> Bool { (@bytes[1] & 0x80) != 0 }

// Why it was sent.
pub fn Asdu.cause(self) -> Text { cause_name(@bytes[2] & 0x3f) else "{@bytes[2] & 0x3f}" }

// Whether it turns a request down.
pub fn Asdu.is_negative(self) -> Bool { (@bytes[2] & 0x40) != 0 }

// Whether it was sent as a test, and isn't about the real turbine.
pub fn Asdu.is_test(self) -> Bool { (@bytes[2] & 0x80) != 0 }

pub fn Asdu.address(self) -> Address { u16(@bytes[4]) | (u16(@bytes[5]) << 8) }

pub fn Asdu.body(self) -> [u8] { @bytes[header_size..] }

table cause_name(cause: u8) -> Str? {
  1    => "periodic"
  2    => "background"
  3    => "spontaneous"
  4    => "initialized"
  5    => "requested"
  7    => "confirmed"
  10   => "finished"
  11   => "remote_command"
  12   => "local_command"
  20   => "interrogated"
  44   => "unknown_type"
  45   => "unknown_cause"
  46   => "unknown_address"
  47   => "unknown_point"
  else => none
}

// Asks a turbine for the state of all of its points (C_IC_NA_1, a station interrogation).
pub fn interrogation(address: Address) -> Asdu {
  var bytes: List<u8> = [100, 1, 6, 0]  // the type, one object, activation and no originator
  bytes.put_le16(address)
  bytes.extend([0, 0, 0, 20])  // point 0, and the whole station
  Asdu { bytes }
}
