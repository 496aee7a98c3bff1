import ./parser

test "a name is an address, and then perhaps a part" {
  expect parse_names("1.8.0,1-1:1.6.0*01/2, a /007") == [
    Name { text: "1.8.0", address: "1.8.0", part: 1 },
    Name { text: "1-1:1.6.0*01/2", address: "1-1:1.6.0*01", part: 2 },
    Name { text: " a /007", address: " a ", part: 7 },
  ]
}

expect parse_names(each("", ",", "a,", ",a", "a,,b", "/1")) fails :no_address
expect parse_names(each("a\t", "a,b\n/1", "\u{7f}", "é")) fails :unprintable

expect parse_names(
  "a/{each("", "0", "00", "-1", "+1", " 1", "1 ", "1.0", "x", "1/2", "١")}"
) fails :bad_part

// The value and the unit with a bar between them, or else why there is no value.
fn picked(block: Str, name: Str) -> Text {
  match find(parser.parse(block), parse_name(name)) {
    :found(value, unit) => "{value.utf8_lossy()}|{unit.utf8_lossy()}"
    :unresolved(reason) => reason.name
  }
}

test "an address matches with or without its channel and a final *255" {
  address = each("1.8.0", "1-1:1.8.0", "1.8.0*255", "1-0:1.8.0*255", ":1.8.0")
  expect picked("{address}(5*kWh)", "1.8.0") == "5|kWh"
  expect picked("1-0:1.8.0*255(5)", each("1-0:1.8.0*255", "1-0:1.8.0", "1.8.0*255")) == "5|"
  expect picked("a:b:c(5)", "b:c") == "5|"
}

test "nothing else matches" {
  address = each("1.8.0*01", "11.8.0", "1.8.00", "1.8.0&01", "1.8.0*255*255", "a:b:1.8.0", "1.8.0 ")
  expect picked("{address}(5)", "1.8.0") == "missing"
  expect picked("1.8.0(5)", each("1-1:1.8.0", "1.8.0*255", "1.8")) == "missing"
  expect picked("C.1(5)", "c.1") == "missing"
}

test "a part has its own unit, and never comes from the next register" {
  block = "(0)a(1*kW)()\r\n(3*V)b(4)"
  expect ["a", "a/1", "a/2", "a/3", "a/4", "b/2"].map(name => picked(block, name))
    == ["1|kW", "1|kW", "|", "3|V", "missing", "missing"]
  expect picked(block, "a/18446744073709551617") == "missing"
  expect picked("!", "a") == "missing"
}

test "registers that differ in any way are ambiguous, whichever part is asked for" {
  other = each("1:a(1*V)(2)", "a*255(1*V)(2)", "a(1*V)(3)", "a(1)(2)", "a(1*V)", "a(1*V)(2)()")
  block = each("a(1*V)(2){other}", "{other}a(1*V)(2)", "a(1*V)(2)a(1*V)(2)b(0){other}")
  expect picked(block, each("a", "a/2", "a/3", "a/9")) == "ambiguous"
}

test "duplicates count as one" {
  expect picked("a(1*V)(2)b(0)a(1*V)\r\n(2)a(1*V)(2*)", "a/2") == "2|"
  expect picked("a(1)a(1)", "a/2") == "missing"
}
