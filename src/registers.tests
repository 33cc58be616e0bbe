import ./mill { Limits }
import ./wire { hex }

// In hex, the target is 0002 7100, and may go from 0002 22e0 to 0002 bf20. The dosing rate is
// 0006 ddd0, and may go from 0000 c350 to 0012 4f80.
fn new_mill() -> Mill {
  limits = Limits {
    min: Setpoints { target_moisture: 14, dosing_rate: 50 },
    max: Setpoints { target_moisture: 18, dosing_rate: 1_200 },
  }

  Mill.of(limits, Setpoints { target_moisture: 16, dosing_rate: 450 })
    else panic("those are within the limits")
}

// Asks a new mill, whose wheat has a moisture of 12.3456%.
fn ask(request: Str) -> List<u8> { answer(new_mill(), 12.3456, hex(request)) }

// ## Functions

test "every other function is illegal" {
  for function in 0..=255 {
    if function is 3 | 4 { continue }
    refusal = hex("{(function | 0x80).hex(2)} 01")
    expect ask(function.hex(2)) == refusal
    expect ask("{function.hex(2)} 0000 0002") == refusal
  }
}

// ## Reads

test "the moisture is in input registers 0 and 1, high word first" {
  expect ask("04 0000 0002") == hex("04 04 0001 e240")
}

test "a read of half the moisture, or past it, is an illegal address" {
  span = each("0000 0001", "0001 0001", "0001 0002", "0000 0004", "0002 0002", "fffe 0004")
  expect ask("04 {span}") == hex("84 02")
}

test "the target is in holding registers 0 and 1, and the dosing rate in 2 and 3" {
  expect ask("03 0000 0002") == hex("03 04 0002 7100")
  expect ask("03 0002 0002") == hex("03 04 0006 ddd0")
  expect ask("03 0000 0004") == hex("03 08 0002 7100 0006 ddd0")
}

test "any other read of holding registers is an illegal address" {
  for start in [0, 1, 2, 3, 4, 5, 0x8000, 0xfffe, 0xffff] {
    for count in 1..=125 {
      if (start, count) is (0, 2) | (2, 2) | (0, 4) { continue }
      expect ask("03 {start.hex(4)} {count.hex(4)}") == hex("83 02")
    }
  }
}

test "a read's count and length are checked before its address" {
  expect ask("04 0000 007d") == hex("84 02")
  rest = each("0000 0000", "0000 007e", "ffff ffff", "", "0000 00", "0000 0002 00")
  expect ask("03 {rest}") == hex("83 03")
  expect ask("04 {rest}") == hex("84 03")
}
