// Writes each reading as address|value|unit, with no second bar if it has no unit.
fn parsed(block: [u8]) -> List<Text> {
  parse(block).map(reading => {
    unit = if reading.unit is some(sent) { "|{sent.utf8_lossy()}" } else { "" }
    "{reading.address.utf8_lossy()}|{reading.value.utf8_lossy()}{unit}"
  })
}

test "values keep their digits, and units are only those that were sent" {
  expect parsed("1.8.0(001234.50*kWh)\r\n1.8.1(000.000)\r\n16.7(-0.10*kW)\r\n!\r\n")
    == ["1.8.0|001234.50|kWh", "1.8.1|000.000", "16.7|-0.10|kW"]
  expect parsed("C.1(123456789012345678901234567890)") == ["C.1|123456789012345678901234567890"]
  expect parsed("C.2(  12 )") == ["C.2|  12 "]
}

test "an address, a value or a unit may be empty" {
  expect parsed("(1)F.F()C.5(*V)C.6(2*)") == ["|1", "F.F|", "C.5||V", "C.6|2|"]
}

test "an asterisk in an address isn't a unit" {
  expect parsed("1-0:1.8.0*255(12)\r\n1.8.0&01(11*kWh)") == ["1-0:1.8.0*255|12", "1.8.0&01|11|kWh"]
}

test "a register's later values don't take the first one's unit" {
  expect parsed("1.6.0(02.50*kW)(2701061215)\r\n(3)\r\n") == ["1.6.0|02.50|kW", "|2701061215", "|3"]
}

test "what real meters send beyond the standard is kept" {
  expect parsed("0.9.2(06/01/27)6.33(1.2*m3/h)9.4(083.9*C&076.3*C)C.9(hi!)!\r\n")
    == ["0.9.2|06/01/27", "6.33|1.2|m3/h", "9.4|083.9|C&076.3*C", "C.9|hi!"]
}

test "a block may have no readings" { expect parsed(each("", "\r\n", "!\r\n")) == [] }

test "a malformed block is refused, with the place" {
  expect parsed("a(1)\r\nb\r\n") fails Malformed { mistake: :no_value, at: 7 }
  expect parsed("a(1))") fails Malformed { mistake: :no_value, at: 4 }
  expect parsed("a(1)b") fails Malformed { mistake: :no_value, at: 5 }
  expect parsed(each("a(1", "a(1\r\n)", "a(1(2)")) fails Malformed { mistake: :unclosed, at: 3 }
  expect parsed("!\r\na(1)") fails Malformed { mistake: :after_end, at: 3 }
}

test "a byte that isn't printable is refused" {
  byte: u8 = each(0x00, 0x09, 0x1b, 0x7f, 0xb0)
  expect parsed(concat(["a(1", [byte], "2)"])) fails Malformed { mistake: :unprintable, at: 3 }
  expect parsed(concat(["a", [byte], "(2)"])) fails Malformed { mistake: :unprintable, at: 1 }
}

test "an address is kept whole, whatever separates it from the reading before" {
  separator = each("", " ", "\r\n", "\n \r")
  expect parsed("{separator}11.8.0(1){separator}01.8.0 (2){separator}C 1(3)")
    == ["11.8.0|1", "01.8.0 |2", "C 1|3"]
}
