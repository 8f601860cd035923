import unicode
import ./helpers { spaces_within_a_line }

fn named_in(text: Str) -> Text {
  designations: List<Text> = ["SP 1", "SP 10", "SP 10/NACE 2", "NACE 2", "ACI 301"]
  designations_in(text, Set.of(designations)).keys().join("; ")
}

test "a designation is found however it's spaced or punctuated" {
  expect named_in("SP 1, then (ACI\n  301-20) and NACE\u{a0}2.") == "SP 1; NACE 2; ACI 301"
  expect named_in("“SP 10” at 20 °C") == "SP 10"
}

test "part of a longer name isn't a citation" {
  expect named_in("SP 11, ASP 1, SP 1a, ACI 301.1") == ""
  expect named_in("SP 10/NACE 2") == "SP 10/NACE 2"
}

expect named_in("as in SP\n\n1 General") == ""

test "an accented letter continues a word, but a script without spaces doesn't hide a name" {
  expect named_in("ÖSP 1, SP 10é, ḂACI 301") == ""
  expect named_in("é—SP 1—é 按照ACI 301执行") == "SP 1; ACI 301"
}

test "what touches a name only hides it if the characters on both sides continue a word" {
  joining = "a Z 0 9 é Ж Ａ 𐐀".words().list()
  characters = joining + "钢 の カ 한 𠮷 ２ 《 》 ( ) § /".words().list()
  own = each(characters)
  other = each(characters)
  (name, text, is_hidden) = each(
    ("{own}Q", "{other}{own}Q", joining.has(own) and joining.has(other)),
    ("Q{own}", "Q{own}{other}", joining.has(own) and joining.has(other)),
    ("Q{own}", "Q{own}.5", joining.has(own)),
  )
  expect designations_in(text, Set.of([name])).is_empty() == is_hidden
}

// The minus sign, and all that Unicode calls a dash.
const dashes: List<Char> = List
  .filled_by(0x11000, code => Char.of(u32(code)))
  .filter_map(character => character)
  .filter(character => character == '\u{2212}' or unicode.category(character) is :dash_punctuation)

// Those that Unicode calls a form of "-", and those that a word processor puts in its place.
fn is_hyphen(dash: Char) -> Bool {
  unicode.nfkc("{dash}") == "-" or dash is '\u{2010}'..='\u{2013}' | '\u{2212}'
}

test "a dash matches a hyphen just if it is one, in the text or in a designation" {
  dash = each(dashes)
  (in_text, in_entry) = each(("ISO 1{dash}5", Text("ISO 1-5")), (Text("ISO 1-5"), "ISO 1{dash}5"))
  entries: List<Text> = ["ISO 1", in_entry]
  expect designations_in(in_text, Set.of(entries)).keys()
    == if is_hyphen(dash) { entries[1..] } else { entries[..1] }
}

// Pairs of a plain spelling, and another that a reader would take for the same.
fn lookalikes() -> List<(Text, Text)> {
  var pairs: List<(Text, Text)> = [("Ö", "O\u{308}"), ("é", "e\u{301}")]
  for space in spaces_within_a_line { pairs.push((" ", "{space}")) }
  for hyphen in dashes.filter(is_hyphen) {
    for line_end in ["", "\n", "\n  "] { pairs.push(("-", "{hyphen}{line_end}")) }
  }

  for unseen in "\u{ad}\u{200b}\u{200e}\u{2060}\u{feff}".chars {
    for seen in "-N1 ".chars { pairs.push(("{seen}", "{unseen}{seen}{unseen}")) }
  }

  pairs
}

test "a text cites what it appears to, however it or the entries are spelled" {
  (text, cited) = each(
    ("to SSPC-SP 10, and", "SSPC-SP 10"),
    ("ISO 8501-1", "ISO 8501-1"),
    ("ISO 8501-2", "ISO 8501"),
    ("ISO 8501 - 1 coat", "ISO 8501"),
    ("pre-NORM 1", "NORM 1"),
    ("ÖNORM 2", "ÖNORM 2"),
    ("ÖNORM 1, éNORM 1, XNORM 1, NORM 12", ""),
    ("NORM\n \n1 General", ""),
    ("SSPC-\n\nSP 10", ""),
  )
  (plain, other) = each(lookalikes())
  in_text = each(plain, other)
  in_entries = each(plain, other)
  entries = ["SSPC-SP 10", "ISO 8501", "ISO 8501-1", "NORM 1", "ÖNORM 2"].map(
    entry => entry.replace(plain, in_entries)
  )
  expect designations_in(text.replace(plain, in_text), Set.of(entries)).keys().join("; ")
    == cited.replace(plain, in_entries)
}

test "entries that look alike are both cited, and one that can't be seen never is" {
  entries: List<Text> = ["A-1", "A\u{2011}1", "\u{200b}"]
  expect designations_in("(A-1), \u{200b}.", Set.of(entries)).keys() == entries[..2]
}
