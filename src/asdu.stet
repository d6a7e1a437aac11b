// An ASDU (application service data unit) is what a data frame carries. It has a header, and then
// any number of events of one type.

pub const header_size = 6
pub const max_size = 249

// The standard calls this the common address. Each turbine has its own.
pub type Address = u16

pub data Asdu { bytes: List<u8> } where header_size <= bytes.size <= max_size

pub fn Asdu.address(self) -> Address { u16(@bytes[4]) | (u16(@bytes[5]) << 8) }
