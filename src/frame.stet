// The Modbus TCP frame: a header of seven bytes, and then a request or a reply, which Modbus calls
// a PDU. The header has a transaction ID, a protocol ID, a length and a unit ID.
must not panic

import ./rules { word_at }

pub const header_size = 7

// Modbus allows a PDU 253 bytes. This is the most that a write's byte count can describe, so that
// a write of too many registers gets an exception and not a closed connection.
const max_pdu_size = 6 + 255

// A PDU has at least its function code.
pub type PduSize = Int where 1 <= it <= max_pdu_size
pub type Pdu = List<u8> where 1 <= it.size <= max_pdu_size

pub data Header { transaction: u16, unit: u8, pdu_size: PduSize }

// Returns none if the bytes aren't a Modbus header.
pub fn parse_header(bytes: [u8]) -> Header? {
  // **Headers.** Every Modbus header is accepted, and nothing else is.
  claim (result is not none) == rules.starts_with_header(bytes)
  claim if result is some(header) {
    header.transaction == word_at(bytes, 0)
      and header.unit == bytes[6]
      and header_size + header.pdu_size == 6 + rules.length(bytes)
  }

  protocol = try bytes.be16(2)
  if protocol != 0 { return none }

  length = try bytes.be16(4)  // This counts the unit ID too.
  Header {
    transaction: try bytes.be16(0),
    unit: try bytes.get(6),
    pdu_size: try PduSize.of(Int(length) - 1),
  }
}

// Returns the frame that answers the request with this header.
pub fn Header.reply(self, pdu: Pdu) -> List<u8> {
  // **Replies.** A reply is one whole frame, with its request's IDs.
  claim rules.is_frame(result) and result[7..] == pdu
  claim word_at(result, 0) == @transaction and result[6] == @unit

  var bytes = List<u8>()
  bytes.reserve(header_size + pdu.size)
  bytes.put_be16(@transaction)
  bytes.put_be16(0)
  bytes.put_be16(u16(pdu.size + 1))
  bytes.push(@unit)
  bytes.extend(pdu)
  bytes
}
