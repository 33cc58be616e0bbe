// Lets tests write bytes as Modbus documents do.
import codec

// Reads hex digits, with spaces anywhere.
pub fn hex(digits: Str) -> List<u8> {
  codec.from_hex(digits.replace(" ", "")) else panic("those aren't hex digits")
}
