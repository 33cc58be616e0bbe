import ./mill { Limits }
import ./wire { hex }

// In hex, the target is 0002 7100, and may go from 0002 22e0 to 0002 bf20. The dosing rate is
// 0006 ddd0, and may go from 0000 c350 to 0012 4f80. The flow is 0, and may go up to 0001 86a0.
fn new_mill(min_dosing: LitersPerHour = 50) -> Mill {
  limits = Limits {
    min: Setpoints { target_moisture: 14, dosing_rate: min_dosing, wheat_flow: 0 },
    max: Setpoints { target_moisture: 18, dosing_rate: 1_200, wheat_flow: 100_000 },
  }

  Mill.of(limits, Setpoints { target_moisture: 16, dosing_rate: 450, wheat_flow: 0 })
    else panic("those are within the limits")
}

// Returns a new mill's reply, and its setpoints afterward. Its wheat has a moisture of 12.3456%.
fn outcome_of(request: Str) -> (List<u8>, Setpoints) {
  var device = Device(new_mill(), none)
  reply = device.answer(12.3456, hex(request))
  (reply, device.mill.in_force(12.3456))
}

// Returns the reply to a request that mustn't change anything.
fn ask(request: Str) -> List<u8> {
  var device = Device(new_mill(), none)
  reply = device.answer(12.3456, hex(request))
  expect device.mill == new_mill()
  reply
}

// Whether these holding registers are a run of whole values.
fn is_whole_run(start: Int, count: Int) -> Bool {
  start is 0 | 2 | 4 | 6 and start + count is 2 | 4 | 6 | 7
}

// ## Functions

test "every other function is illegal" {
  for function in 0..=255 {
    if function is 3 | 4 | 6 | 16 { continue }
    refusal = hex("{(function | 0x80).hex(2)} 01")
    expect ask(function.hex(2)) == refusal
    expect ask("{function.hex(2)} 0000 0002") == refusal
  }
}

// ## Reads

test "the moisture is in input registers 0 and 1, high word first" {
  expect ask("04 0000 0002") == hex("04 04 0001 e240")
}

test "the need is in input registers 2 and 3, and the dosing rate in 4 and 5" {
  expect ask("04 0000 0006") == hex("04 0c 0001 e240 0000 0000 0006 ddd0")

  var device = Device(new_mill(), none)
  expect device.answer(12, hex("10 0004 0002 04 0000 2710")) == hex("10 0004 0002")
  expect device.answer(12, hex("04 0000 0004")) == hex("04 08 0001 d4c0 0007 441e")
  expect device.answer(12, hex("04 0002 0004")) == hex("04 08 0007 441e 0006 ddd0")
  expect device.answer(13, hex("04 0002 0002")) == hex("04 04 0005 7317")
  expect device.answer(13, hex("04 0004 0002")) == hex("04 04 0006 ddd0")
}

test "a read of half an input, or past them, is an illegal address" {
  for start in [0, 1, 2, 3, 4, 5, 6, 7, 8, 9, 0x8000, 0xfffe, 0xffff] {
    for count in 1..=125 {
      if start is 0 | 2 | 4 | 6 and start + count is 2 | 4 | 6 | 8 { continue }
      expect ask("04 {start.hex(4)} {count.hex(4)}") == hex("84 02")
    }
  }
}

test "the target is in holding registers 0 and 1, and the dosing rate in 2 and 3" {
  expect ask("03 0000 0002") == hex("03 04 0002 7100")
  expect ask("03 0002 0002") == hex("03 04 0006 ddd0")
  expect ask("03 0000 0004") == hex("03 08 0002 7100 0006 ddd0")
}

test "the flow is in holding registers 4 and 5" {
  expect ask("03 0004 0002") == hex("03 04 0000 0000")
  expect ask("03 0002 0004") == hex("03 08 0006 ddd0 0000 0000")
  expect ask("03 0000 0006") == hex("03 0c 0002 7100 0006 ddd0 0000 0000")
}

test "any other read of holding registers is an illegal address" {
  for start in [0, 1, 2, 3, 4, 5, 6, 7, 8, 0x8000, 0xfffe, 0xffff] {
    for count in 1..=125 {
      if is_whole_run(start, count) { continue }
      expect ask("03 {start.hex(4)} {count.hex(4)}") == hex("83 02")
    }
  }
}

test "a read's count and length are checked before its address" {
  expect ask("04 0000 007d") == hex("84 02")
  rest = each("0000 0000", "0000 007e", "ffff ffff", "", "0000 00", "0000 0002 00")
  expect ask("03 {rest}") == hex("83 03")
  expect ask("04 {rest}") == hex("84 03")
}

// ## Writes

test "a write changes the setpoints that it covers, and no other" {
  expect outcome_of("10 0000 0002 04 0002 8488")
    == (hex("10 0000 0002"), Setpoints { target_moisture: 16.5, dosing_rate: 450, wheat_flow: 0 })
  expect outcome_of("10 0002 0002 04 0007 a121")
    == (hex("10 0002 0002"), Setpoints { target_moisture: 16, dosing_rate: 500.001, wheat_flow: 0 })
  expect outcome_of("10 0000 0004 08 0002 8488 0007 a121")
    == (
      hex("10 0000 0004"),
      Setpoints { target_moisture: 16.5, dosing_rate: 500.001, wheat_flow: 0 },
    )
}

test "the flow may be written alone, or with the setpoints before it" {
  expect outcome_of("10 0004 0002 04 0001 86a0").1
    == Setpoints { target_moisture: 16, dosing_rate: 450, wheat_flow: 100_000 }
  expect outcome_of("10 0002 0004 08 0007 a121 0000 0001").1
    == Setpoints { target_moisture: 16, dosing_rate: 500.001, wheat_flow: 1 }
  expect outcome_of("10 0000 0006 0c 0002 8488 0007 a121 0000 2710").1
    == Setpoints { target_moisture: 16.5, dosing_rate: 500.001, wheat_flow: 10_000 }
}

test "a setpoint may be exactly at a limit" {
  expect outcome_of("10 0000 0004 08 0002 22e0 0012 4f80").1
    == Setpoints { target_moisture: 14, dosing_rate: 1_200, wheat_flow: 0 }
  expect outcome_of("10 0000 0004 08 0002 bf20 0000 c350").1
    == Setpoints { target_moisture: 18, dosing_rate: 50, wheat_flow: 0 }
}

test "a target outside its limits is an illegal value, and a good dosing rate isn't stored" {
  target = each("0002 22df", "0002 bf21", "0000 0000", "000f 4241", "ffff ffff", "7100 0002")
  expect ask("10 0000 0002 04 {target}") == hex("90 03")
  expect ask("10 0000 0004 08 {target} 0007 a121") == hex("90 03")
}

test "a dosing rate outside its limits is an illegal value, and a good target isn't stored" {
  rate = each("0000 c34f", "0012 4f81", "0000 0000", "8006 ddd0", "ffff ffff", "ddd0 0006")
  expect ask("10 0002 0002 04 {rate}") == hex("90 03")
  expect ask("10 0000 0004 08 0002 8488 {rate}") == hex("90 03")
}

test "a flow over its limit is an illegal value, and the other setpoints aren't stored" {
  flow = each("0001 86a1", "8000 0000", "ffff ffff", "2710 0000")
  expect ask("10 0004 0002 04 {flow}") == hex("90 03")
  expect ask("10 0000 0006 0c 0002 8488 0007 a121 {flow}") == hex("90 03")
}

test "a write of a single register of a setpoint is an illegal address, even if it would change nothing" {
  register = each("0000 0002", "0001 7100", "0001 7101", "0002 0006", "0003 ddd1", "0004 0000")
  expect ask("06 {register}") == hex("86 02")
}

test "a write that splits a value is an illegal address, though its result is within the limits" {
  write = each(
    "0001 0001 02 8488",
    "0002 0001 02 0007",
    "0001 0002 04 8488 0007",
    "0000 0003 06 0002 8488 0007",
    "0001 0003 06 8488 0007 a121",
  )
  expect ask("10 {write}") == hex("90 02")
}

test "a write's address is checked before its values" {
  for start in [0, 1, 2, 3, 4, 5, 6, 7, 8, 0x8000, 0xfffe, 0xffff] {
    for count in 1..=123 {
      code = if is_whole_run(start, count) { "03" } else { "02" }
      request = "10 {start.hex(4)} {count.hex(4)} {(2 * count).hex(2)} {"ffff".repeat(count)}"
      expect ask(request) == hex("90 {code}")
    }
  }
}

test "a write's count and length are checked before its address" {
  start = each("0000", "0001")
  for rest in [
    "",
    "0000 00",
    "0002",
    "0002 04 0002 84",
    "0002 04 0002 8488 00",
    "0002 02 0002 8488",
  ] {
    expect ask("10 {start} {rest}") == hex("90 03")
  }

  expect ask("10 {start} 007c f8 {"0002".repeat(124)}") == hex("90 03")
  for rest in ["", "00", "0002 00"] { expect ask("06 {start} {rest}") == hex("86 03") }
}

// ## The mode

// A device in automatic, with a target of 16% and a flow of 10000. Its need is 0007 441e at a
// moisture of 12%, and 0005 7317 at 13%.
fn automatic_device(min_dosing: LitersPerHour = 50) -> Device {
  var device = Device(new_mill(min_dosing), none)
  expect device.answer(12, hex("10 0004 0003 06 0000 2710 0001")) == hex("10 0004 0003")
  device
}

test "the mode is in holding register 6, which either kind of write can set" {
  var device = Device(new_mill(), none)
  expect device.answer(12, hex("03 0006 0001")) == hex("03 02 0000")
  expect device.answer(12, hex("06 0006 0001")) == hex("06 0006 0001")
  expect device.answer(12, hex("03 0006 0001")) == hex("03 02 0001")
  expect device.answer(12, hex("10 0006 0001 02 0000")) == hex("10 0006 0001")
  expect device.answer(12, hex("03 0006 0001")) == hex("03 02 0000")
}

test "any other mode is an illegal value, and a good flow isn't stored" {
  mode = each("0002", "0100", "0101", "ffff")
  expect ask("06 0006 {mode}") == hex("86 03")
  expect ask("10 0004 0003 06 0000 2710 {mode}") == hex("90 03")
}

test "a setpoint outside its limits keeps the mode from changing" {
  expect ask("10 0004 0003 06 0001 86a1 0001") == hex("90 03")
}

test "in automatic, the rate follows the moisture with no write" {
  var device = automatic_device()
  expect device.answer(12, hex("03 0002 0002")) == hex("03 04 0007 441e")
  expect device.answer(13, hex("03 0002 0002")) == hex("03 04 0005 7317")
  expect device.answer(13, hex("04 0002 0006")) == hex("04 0c 0005 7317 0005 7317 0000 0001")
}

test "in automatic, the rate is held at a limit only when the need is past it" {
  (low, high, rate, status) = each(
    (476_190, 476_190, 476_190, 1),
    (476_191, 500_000, 476_191, 2),
    (400_000, 476_189, 476_189, 3),
  )
  lowest = Setpoints { target_moisture: 16, dosing_rate: LitersPerHour.units(low), wheat_flow: 0 }
  highest = Setpoints { ..lowest, dosing_rate: LitersPerHour.units(high), wheat_flow: 10_000 }
  mill = Mill.of(Limits { min: lowest, max: highest }, highest) else panic("that's at the limits")

  var device = Device(mill, none)
  expect device.answer(12, hex("04 0006 0002")) == hex("04 04 0000 0000")
  expect device.answer(12, hex("06 0006 0001")) == hex("06 0006 0001")
  expect device.answer(12, hex("04 0002 0006"))
    == hex("04 0c 0007 441e {rate.hex(8)} {status.hex(8)}")
}

test "a write of the rate is an illegal value if the mode would then be automatic" {
  expect ask("10 0002 0005 0a 0006 ddd0 0000 2710 0001") == hex("90 03")

  var device = automatic_device()
  write = each(
    "0002 0002 04 0007 441e",
    "0000 0004 08 0002 7100 0007 441e",
    "0002 0004 08 0007 441e 0000 2710",
    "0002 0005 0a 0007 441e 0000 2710 0001",
  )
  expect device.answer(12, hex("10 {write}")) == hex("90 03")
  expect device.mill == automatic_device().mill
}

test "going to manual keeps the rate that's in force at that moment, unless it writes one" {
  var device = automatic_device()
  (write, rate) = each(
    ("06 0006 0000", "0005 7317"),
    ("10 0004 0003 06 0000 4e20 0000", "0005 7317"),
    ("10 0002 0005 0a 0007 a121 0000 4e20 0000", "0007 a121"),
  )
  expect device.answer(13, hex(write)) == hex(write)[..5]
  expect device.answer(11, hex("03 0002 0002")) == hex("03 04 {rate}")

  // Nor does anything else move it afterward.
  for later in ["06 0006 0000", "10 0000 0002 04 0002 8488", "10 0004 0002 04 0000 0001"] {
    expect device.answer(12, hex(later)) == hex(later)[..5]
    expect device.answer(12, hex("04 0004 0004")) == hex("04 08 {rate} 0000 0000")
  }
}

// ## The stop button

// A device that's dosing for a flow of 10000, in this mode.
fn running_device(mode: Mode, min_dosing: LitersPerHour) -> Device {
  var device = automatic_device(min_dosing)
  expect device.answer(12, hex("06 0006 {mode.code.hex(4)}"))[0] == 6
  device
}

// A write to the button, by each of the two functions.
fn each_button_write(value: Str) -> List<u8> {
  hex(each("06 000a {value}", "10 000a 0001 02 {value}"))
}

test "a stop goes to manual with a rate of 0, and keeps the target and the flow" {
  var device = running_device(each(Mode.all), min_dosing: 0)
  stop = each_button_write("0001")
  expect device.answer(12, stop) == stop[..5]
  expect device.answer(12, hex("03 0000 0007")) == hex("03 0e 0002 7100 0000 0000 0000 2710 0000")
}

test "after a stop, only a rate or going to automatic starts the water" {
  var device = running_device(each(Mode.all), min_dosing: 0)
  expect device.answer(12, hex("06 000a 0001")) == hex("06 000a 0001")
  for later in [
    "06 000a 0000",
    "06 0006 0000",
    "10 0000 0002 04 0002 8488",
    "10 0004 0003 06 0000 4e20 0000",
  ] {
    expect device.answer(13, hex(later)) == hex(later)[..5]
    expect device.answer(11, hex("04 0004 0004")) == hex("04 08 0000 0000 0000 0000")
  }

  (restart, rate) = each(("10 0002 0002 04 0007 a121", 500_001), ("06 0006 0001", 1_077_844))
  expect device.answer(12, hex(restart)) == hex(restart)[..5]
  expect device.answer(12, hex("03 0002 0002")) == hex("03 04 {rate.hex(8)}")
}

test "a stop is an illegal value if the lowest dosing rate is above 0, and the mode stays" {
  var device = running_device(each(Mode.all), min_dosing: each(0.001, 50))
  before = device.mill
  stop = each_button_write("0001")
  expect device.answer(12, stop) == [stop[0] | 0x80, 3]
  expect device.mill == before
}

test "letting the button go is confirmed and changes nothing, whatever the limits" {
  var device = running_device(each(Mode.all), min_dosing: each(0, 50))
  before = device.mill
  release = each_button_write("0000")
  expect device.answer(13, release) == release[..5]
  expect device.mill == before
}

test "any other value for the button is an illegal value" {
  var device = running_device(each(Mode.all), min_dosing: 0)
  before = device.mill
  request = each_button_write(each("0002", "0100", "0101", "ffff"))
  expect device.answer(12, request) == [request[0] | 0x80, 3]
  expect device.mill == before
}

test "the button reads as 0, even right after a stop" {
  var device = running_device(each(Mode.all), min_dosing: 0)
  expect device.answer(12, hex("03 000a 0001")) == hex("03 02 0000")
  expect device.answer(12, hex("06 000a 0001")) == hex("06 000a 0001")
  expect device.answer(12, hex("03 000a 0001")) == hex("03 02 0000")
}

test "the button with any other register is an illegal address, and so are its neighbors" {
  for start in 0..=12 {
    for count in 1..=123 {
      if start + count <= 7 or (start, count) == (10, 1) { continue }
      span = "{start.hex(4)} {count.hex(4)}"
      expect ask("03 {span}") == hex("83 02")
      expect ask("10 {span} {(2 * count).hex(2)} {"0001".repeat(count)}") == hex("90 02")
    }
  }

  for address in ["0007", "0008", "0009", "000b", "010a", "0a00"] {
    expect ask("06 {address} 0001") == hex("86 02")
  }

  expect ask("04 000a 0001") == hex("84 02")
}

test "a stop of the wrong length is an illegal value, and stops nothing" {
  var device = running_device(:automatic, min_dosing: 0)
  before = device.mill
  request = hex(each("06 000a 01", "06 000a 0001 00", "10 000a 0001 01 01", "10 000a 0001 04 0001"))
  expect device.answer(12, request) == [request[0] | 0x80, 3]
  expect device.mill == before
}
