// An ASDU (application service data unit) is what a data frame carries. It has a header, and then
// any number of events of one type.

pub const header_size = 6
pub const max_size = 249

// The standard calls this the common address. Each turbine has its own.
pub type Address = u16

pub const broadcast: Address = 0xffff

pub data Asdu { bytes: List<u8> } where header_size <= bytes.size <= max_size

pub fn Asdu.address(self) -> Address { u16(@bytes[4]) | (u16(@bytes[5]) << 8) }

// Asks a turbine for the state of all of its points (C_IC_NA_1, a station interrogation).
pub fn interrogation(address: Address) -> Asdu {
  var bytes: List<u8> = [100, 1, 6, 0]  // the type, one object, activation and no originator
  bytes.put_le16(address)
  bytes.extend([0, 0, 0, 20])  // point 0, and the whole station
  Asdu { bytes }
}
