import csv

test "a cell is quoted only for a comma or a double quote" {
  expect format_line([:text("a,b"), :text(`3/4"`), :text(`""`), :number(12)])
    == `"a,b","3/4""","""""",12`.bytes + ['\n']
  expect format_line([:text(""), :text(" 007 "), :text("=1+2;'"), :text("\u{feff}a"), :text("")])
    == ", 007 ,=1+2;',\u{feff}a,\n".bytes
}

table Scrap | text: Str {
  comma     | ","
  quote     | `"`
  space     | " "
  backslash | `\`
  digits    | "007"
}

test "a CSV reader gets every cell back" (rest: List<List<Scrap>>) {
  var texts: List<Text> = ["capture"]
  for scraps in rest { texts.push(scraps.map(scrap => scrap.text).join("")) }

  line = format_line(texts.map(text => Cell.text(text)))
  expect csv.rows(try line.utf8(), ',') == [texts]
}
