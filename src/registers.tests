import ./wire { hex }

// The wheat's moisture is 12.3456%.
fn ask(request: Str) -> List<u8> { answer(12.3456, hex(request)) }

// ## Functions

test "every other function is illegal" {
  for function in 0..=255 {
    if function is 4 { continue }
    refusal = hex("{(function | 0x80).hex(2)} 01")
    expect ask(function.hex(2)) == refusal
    expect ask("{function.hex(2)} 0000 0002") == refusal
  }
}

// ## Reads

test "the moisture is in input registers 0 and 1, high word first" {
  expect ask("04 0000 0002") == hex("04 04 0001 e240")
}

test "a read of half the moisture, or past it, is an illegal address" {
  span = each("0000 0001", "0001 0001", "0001 0002", "0000 0004", "0002 0002", "fffe 0004")
  expect ask("04 {span}") == hex("84 02")
}

test "a read's count and length are checked before its address" {
  expect ask("04 0000 007d") == hex("84 02")
  rest = each("0000 0000", "0000 007e", "ffff ffff", "", "0000 00", "0000 0002 00")
  expect ask("04 {rest}") == hex("84 03")
}
