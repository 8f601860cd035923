fn named_in(text: Str) -> Text {
  designations: List<Text> = ["SP 1", "SP 10", "SP 10/NACE 2", "NACE 2", "ACI 301"]
  designations_in(text, Set.of(designations)).keys().join("; ")
}

test "a designation is found however it's spaced or punctuated" {
  expect named_in("SP 1, then (ACI\n  301-20) and NACE\u{a0}2.") == "SP 1; ACI 301; NACE 2"
  expect named_in("“SP 10” at 20 °C") == "SP 10"
}

test "part of a longer name isn't a citation" {
  expect named_in("SP 11, ASP 1, SP 1a, ACI 301.1") == ""
  expect named_in("SP 10/NACE 2") == "SP 10/NACE 2"
}

expect named_in("as in SP\n\n1 General") == ""

test "an accented letter continues a word, but a script without spaces doesn't hide a name" {
  expect named_in("ÖSP 1, SP 10é, ḂACI 301") == ""
  expect named_in("é—SP 1—é 按照ACI 301执行") == "SP 1; ACI 301"
}
