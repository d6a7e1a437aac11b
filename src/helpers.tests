import codec

// Reads bytes that are written as in "68 04 07 00 00 00".
pub fn hex(text: Str) -> List<u8> {
  codec.from_hex(text.replace(" ", "")) else panic("that isn't hex")
}
