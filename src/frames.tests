import ./helpers { hex }

fn is_written_as(frame: Frame, text: Str) -> Bool {
  frame.encode() == hex(text) and parse(hex(text)) == :whole(frame, hex(text).size)
}

test "frames have the standard's bytes" {
  expect is_written_as(:control(:start), "68 04 07 00 00 00")
  expect is_written_as(:control(:start_confirmed), "68 04 0b 00 00 00")
  expect is_written_as(:control(:stop), "68 04 13 00 00 00")
  expect is_written_as(:control(:stop_confirmed), "68 04 23 00 00 00")
  expect is_written_as(:control(:test_request), "68 04 43 00 00 00")
  expect is_written_as(:control(:test_reply), "68 04 83 00 00 00")
  expect is_written_as(:acknowledgment(2_623), "68 04 01 00 7e 14")
  expect is_written_as(:acknowledgment(32_767), "68 04 01 00 fe ff")

  interrogation = Asdu { bytes: hex("64 01 06 00 01 00 00 00 00 14") }
  expect is_written_as(
    :data(2_599, 62, interrogation),
    "68 0e 4e 14 7c 00 64 01 06 00 01 00 00 00 00 14",
  )
}

test "a frame that breaks the format is malformed" {
  text = each(
    "67",                 // the wrong start byte
    "68 03",              // too short for the control bytes
    "68 fe",              // too long
    "68 04 03 00 00 00",  // no function
    "68 04 47 00 00 00",  // two functions
    "68 04 43 00 02 00",  // a control frame with a number
    "68 04 05 00 00 00",  // reserved bits
    "68 04 01 01 00 00",
    "68 04 01 00 01 00",
    "68 05 01 00 00 00 00",              // an acknowledgment with a payload
    "68 04 00 00 00 00",                 // a data frame with no ASDU
    "68 09 00 00 00 00 01 01 03 00 07",  // or with only part of its header
  )
  expect parse(hex(text)) == :malformed
}

test "the largest frame is read" {
  frame = Frame.data(0, 0, Asdu { bytes: List.filled(249, u8(1)) })
  expect parse(frame.encode()) == :whole(frame, 255)
}

test "a frame is read once all of it has arrived, whatever follows" (frame: Frame, rest: List<u8>) {
  bytes = frame.encode()
  for size in 0..bytes.size { expect parse(bytes[..size]) == :incomplete }
  expect parse(bytes + rest) == :whole(frame, bytes.size)
}

test "only a frame's own bytes are read as that frame" (length: u8, rest: List<u8>) {
  input = concat([[0x68, length], rest])
  if parse(input) is :whole(frame, size) { expect frame.encode() == input[..size] }
}
