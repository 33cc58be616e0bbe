// Modbus requests and replies, apart from what any register means.
must not panic

import ./frame { Pdu }

// Why a request was refused.
pub table Exception | code: u8 {
  illegal_function  | 1
}

pub fn exception_reply(function: u8, exception: Exception) -> Pdu {
  [function | 0x80, exception.code]
}
