fn found(before: [u8]) -> Text? {
  find(before).map(identification => identification.line.utf8_lossy())
}

test "the lines of real meters are found whole" {
  line = each("/ISk5MT174-0001", `/LGZ4\2ZMD3104407.B32`, "/KAM MC", "/ABC5 1/2 (v3)")
  expect found("{line}\r\n") == line
}

test "any byte may come before the slash" {
  byte = u8(each(0..256))
  identification = try find(concat([[0x03, byte], "/ISK5MT\r\n"]))
  expect identification.start == 2 and identification.line == "/ISK5MT".bytes
}

test "a line that was cut off may come before the slash" {
  expect found("{each("1.8.0(00", "C.3(500*imp/kWh", "/LGZ4Z", "/")}/ISK5MT\r\n") == "/ISK5MT"
}

test "an acknowledgement and filler may come after the line" {
  expect found(concat(["/?!\r\n/ISK5MT\r\n", [0x06], "050\r\n"])) == "/ISK5MT"
  expect found(concat(["/ISK5MT\n", [0, 0x06], "000\r\n", [0, 0]])) == "/ISK5MT"
}

test "nothing else passes for an identification line" {
  expect found(each("", "\r\n", "/\r\n", "/IS\r\n", "/?!\r\n", "ISK5MT\r\n", "/ISK5MT")) == none
  expect found("C.3(500*imp/kWh)\r\n") == none
  expect found(concat(["/ISK5", [0x1b], "MT\r\n"])) == none
}

test "an earlier meter's line isn't used for a later block" {
  expect found("/ISK5MT\r\n{each("/?!", "LGZ4ZMD", "1.8.0(1)")}\r\n") == none
}

test "the rest of a unit that was cut off isn't a meter's name" {
  expect found("C.3(500*imp{each("/kWh", "/kvarh", "/MWh", "/MVArh", "/KWH/d", "/kWh4Z")}\r\n")
    == none
}

test "a meter's name is found inside a reading that was cut off" {
  line = each("/ISk5MT174-0001", "/Ene5T210", "/KAM MC", "/LUGCUH50")
  expect found("C.3(500*imp{line}\r\n") == line
}

test "a name of an unusual form is found anywhere but inside a reading" {
  line = each("/ABC", "/abc5", "/ABCd")
  expect found("{each("", "C.3(500)", "C.3(500\r\n")}{line}\r\n") == line
  expect found(concat(["C.3(500)", [0x03, u8(each(0..256))], line, "\r\n"])) == line
}

test "a closing parenthesis is part of a name, unless it could end a reading" {
  line = each("/ABC5Type 1)", "/ABC5a)b(c)", "/ABC5 /kWh)")
  expect found("{each("", "C.3(500)", "C.3(500\r\n")}{line}\r\n") == line
  expect found(each("imp/kWh)\r\n", "C.3(500*imp/KVARH)\r\n")) == none
}
