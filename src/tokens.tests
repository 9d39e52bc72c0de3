test "names can be accession numbers, in any alphabet" {
  var reader = Reader("  CPI-71284-48 # wild\r\n Rph7.g,Bérénice×B")
  expect reader.name("a name") == Name { text: "CPI-71284-48", at: 2 }
  expect reader.name("a name").text == "Rph7.g" and reader.eat(",")
  expect reader.name("a name").text == "Bérénice" and reader.eat("×")
}

test "a keyword is only read as a whole word" {
  var reader = Reader("xena")
  expect not reader.eat("x") and reader.name("a name").text == "xena"
  expect reader.demand("=") fails Mistake {
    at: 4,
    message: "expected '=', but found the end of the file",
  }
}

test "reserved words and numbers aren't names" {
  var reader = Reader(each("then", "7up", "(", ""))
  expect reader.name("a name") fails Mistake { at: 0, .. }
}

test "a count has to be in range" {
  var largest = Reader("1000000000000000000")
  expect largest.count() == max_count
  var reader = Reader(each("0", "-1", "2.5", "1000000000000000001", "99999999999999999999999"))
  expect reader.count() fails Mistake { at: 0, .. }
}

test "what was found has a code just if it's one character, outside ASCII, and not a letter" {
  (text, found) = each(
    ("×", "'×' (U+00D7)"),
    ("²", "'²' (U+00B2)"),
    ("——", "'—' (U+2014)"),
    ("🌾", "'🌾' (U+1F33E)"),
    ("\u{80}", "'\u{80}' (U+0080)"),
    ("\u{7f}", "'\u{7f}'"),
    ("?", "'?'"),
    ("é", "'é'"),
    ("麦", "'麦'"),
    ("é-7", "'é-7'"),
  )

  var reader = Reader(text)
  expect reader.expected("'='").message == "expected '=', but found {found}"
}
