import unicode
import ./helpers { copy_of, copy_with_s_not_x, spaces_within_a_line }

fn named_in(text: Str) -> Text {
  designations: List<Text> = ["SP 1", "SP 10", "SP 10/NACE 2", "NACE 2", "ACI 301"]
  designations_in(text, Set.of(designations)).keys().join("; ")
}

test "a designation is found however it's spaced or punctuated" {
  expect named_in("SP 1, then (ACI\n  301-20) and NACE\u{a0}2.") == "SP 1; NACE 2; ACI 301"
  expect named_in("“SP 10” at 20 °C") == "SP 10"
}

test "part of a longer name isn't a citation" {
  expect named_in("SP 11, ASP 1, SP 1a, ACI 301.1") == ""
  expect named_in("SP 10/NACE 2") == "SP 10/NACE 2"
}

test "a name isn't found across an empty line" { expect named_in("as in SP\n\n1 General") == "" }

test "an accented letter continues a word, but a script without spaces doesn't hide a name" {
  expect named_in("ÖSP 1, SP 10é, ḂACI 301") == ""
  expect named_in("é—SP 1—é 按照ACI 301执行") == "SP 1; ACI 301"
}

test "what touches a name only hides it if the characters on both sides continue a word" {
  joining = "a Z 0 9 é Ж Ａ 𐐀".words().list()
  characters = joining + "钢 の カ 한 𠮷 ２ 《 》 ( ) § /".words().list()
  own = each(characters)
  other = each(characters)
  (name, text, is_hidden) = each(
    ("{own}Q", "{other}{own}Q", joining.has(own) and joining.has(other)),
    ("Q{own}", "Q{own}{other}", joining.has(own) and joining.has(other)),
    ("Q{own}", "Q{own}.5", joining.has(own)),
  )
  expect designations_in(text, Set.of([name])).is_empty() == is_hidden
}

// The minus sign, and all that Unicode calls a dash.
const dashes: List<Char> = List
  .filled_by(0x11000, code => Char.of(u32(code)))
  .filter_map(character => character)
  .filter(character => character == '\u{2212}' or unicode.category(character) is :dash_punctuation)

// Those that Unicode calls a form of "-", and those that a word processor puts in its place.
fn is_hyphen(dash: Char) -> Bool {
  unicode.nfkc("{dash}") == "-" or dash is '\u{2010}'..='\u{2013}' | '\u{2212}'
}

test "a dash matches a hyphen just if it is one, in the text or in a designation" {
  dash = each(dashes)
  (in_text, in_entry) = each(("ISO 1{dash}5", Text("ISO 1-5")), (Text("ISO 1-5"), "ISO 1{dash}5"))
  entries: List<Text> = ["ISO 1", in_entry]
  expect designations_in(in_text, Set.of(entries)).keys()
    == if is_hyphen(dash) { entries[1..] } else { entries[..1] }
}

// Pairs of a plain spelling, and another that a reader would take for the same.
fn lookalikes() -> List<(Text, Text)> {
  var pairs: List<(Text, Text)> = [("Ö", "O\u{308}"), ("é", "e\u{301}")]
  for space in spaces_within_a_line { pairs.push((" ", "{space}")) }
  for hyphen in dashes.filter(is_hyphen) {
    for line_end in ["", "\n", "\n  "] { pairs.push(("-", "{hyphen}{line_end}")) }
  }

  for unseen in "\u{ad}\u{200b}\u{200e}\u{2060}\u{feff}".chars {
    for seen in "-N1 ".chars { pairs.push(("{seen}", "{unseen}{seen}{unseen}")) }
  }

  pairs
}

test "a text cites what it appears to, however it or the entries are spelled" {
  (text, cited) = each(
    ("to SSPC-SP 10, and", "SSPC-SP 10"),
    ("ISO 8501-1", "ISO 8501-1"),
    ("ISO 8501-2", "ISO 8501"),
    ("ISO 8501 - 1 coat", "ISO 8501"),
    ("pre-NORM 1", "NORM 1"),
    ("ÖNORM 2", "ÖNORM 2"),
    ("ÖNORM 1, éNORM 1, XNORM 1, NORM 12", ""),
    ("NORM\n \n1 General", ""),
    ("SSPC-\n\nSP 10", ""),
  )
  (plain, other) = each(lookalikes())
  in_text = each(plain, other)
  in_entries = each(plain, other)
  entries = ["SSPC-SP 10", "ISO 8501", "ISO 8501-1", "NORM 1", "ÖNORM 2"].map(
    entry => entry.replace(plain, in_entries)
  )
  expect designations_in(text.replace(plain, in_text), Set.of(entries)).keys().join("; ")
    == cited.replace(plain, in_entries)
}

test "entries that look alike are both cited, and one that can't be seen never is" {
  entries: List<Text> = ["A-1", "A\u{2011}1", "\u{200b}"]
  expect designations_in("(A-1), \u{200b}.", Set.of(entries)).keys() == entries[..2]
}

test "a name doesn't run on from one paragraph to the next, even past an entry" {
  expect copy_of("See SP\n\n\{document SP 1: Solvent}\n1 General") == "See SP\n\n1 General"
}

test "a name that a word processor has set is still cited" {
  text = each("SSPC\u{2011}SP 10", "SSPC-SP\u{202f}10", "SSPC-\nSP 10")
  expect copy_of("\{document SSPC-SP 10: White}\n{text}") == "SSPC-SP 10  White\n{text}"
}

test "what can't be seen doesn't make a citation" {
  text = each("O\u{308}NORM 1", "NORM\n\u{a0}\n1 General")
  expect copy_of("\{document NORM 1: Steel}\n{text}") == text
}

test "the space after a chosen bracket's colon parts two words, so both documents are cited" {
  master = """
    \{document SP 6: Commercial}
    \{document SP 10: Near-White}

    Blast to SP 6[w: or SP 10].
    """
  expect copy_of(master, "w = yes")
    == "SP 6  Commercial\nSP 10  Near-White\n\nBlast to SP 6 or SP 10."
}

test "a full-width or a small hyphen is a hyphen, and an em dash isn't" {
  entries = [
    `{document ISO 12944: Paints}`,
    `{document ISO 12944-5: Systems}`,
    "\{document GB 50205\u{fe63}2020: Steel}",
    `{document SSPC-PA 2: Thickness}`,
  ].join("\n")
  text = "Coat to ISO 12944\u{ff0d}5, GB 50205-2020 and SSPC\u{2014}PA 2."
  expect copy_of("{entries}\n\n{text}")
    == "ISO 12944-5  Systems\nGB 50205\u{fe63}2020  Steel\n\n{text}"
}

test "a Chinese or Japanese name is cited even if a letter or a digit touches it" {
  entries = [
    `{document 《钢结构设计标准》: Steel}`,
    `{document 《验收标准》: Acceptance}`,
    `{document GB 5001: Other}`,
    `{document GB 50017: Code}`,
    `{document 建築基準法: Law}`,
  ]
  listed = [
    "《钢结构设计标准》  Steel",
    "《验收标准》  Acceptance",
    "GB 50017  Code",
    "建築基準法  Law",
  ]
  text = """
    按《钢结构设计标准》GB 50017执行。
    按GB 50205《验收标准》执行。
    建築基準法20条による。
    """
  expect copy_of("{entries.join("\n")}\n\n{text}") == "{listed.join("\n")}\n\n{text}"
}

test "a publisher's name and the typed number after its entries don't make a citation" {
  master = [
    "1. NACE",
    `   {document NACE SP0188: Holiday Testing}`,
    `   {document NACE 2: Near-White}`,
    "2. SSPC",
    "",
    "Test[h: to NACE SP0188].",
  ].join("\n")
  expect copy_of(master, "h = yes")
    == "1. NACE\n   NACE SP0188  Holiday Testing\n2. SSPC\n\nTest to NACE SP0188."
  expect copy_of(master, "h = no") == "1. NACE\n2. SSPC\n\nTest."
}

test "no name runs across an entry, printed or not, and a name that touches one is cited" {
  // The second of these is a heading that goes, unless the entry is cited.
  (start, end) =
    each(("", ""), ("\{#1} \{#2} Head\n\{document A: T}\n", "\n\{#3} \{document B: T}"))
  entry = "{each("", " ", "\t", "\n")}\{document E: T}{each("", " ", "\n", "[x: gone] ")}"
  (left, right, cited) = each(
    ("SP", "1", ""),
    ("S", "P 1", ""),
    ("N-", "1", ""),
    ("SP 1", "0", "SP 1"),
    ("SP 1", ".5", "SP 1"),
    ("X", "N-1", "N-1"),
  )
  names = ["SP 1", "SP 10", "N-1"]
  list = names.map(name => "\{document {name}: Listed}").join("\n")
  text = copy_with_s_not_x("{start}{left}{entry}{right}{end}\n\n{each("", "E")}\n\n{list}")
  expect names.filter(name => text.contains("{name}  Listed")).join("; ") == cited
}
