import ./helpers { copy_of }

const coats = "Apply [coat=epoxy: epoxy][coat=zinc: zinc] in [color: ____] [logo: with a logo]."

test "what's undecided stays bracketed" {
  expect copy_of(coats) == coats
  expect copy_of(coats, "coat = zinc") == "Apply zinc in [color: ____] [logo: with a logo]."
}

test "decisions keep, remove and fill in" {
  expect copy_of(coats, "coat = epoxy; color = sky blue; logo = no") == "Apply epoxy in sky blue."
  expect copy_of("[lead: Abate.][lead=no: No lead.]", "lead = no") == "No lead."
}

test "one decision settles every bracket of its question" {
  expect copy_of("[a: one] two [a: three] [b: ____] [b: ____]", "a = yes; b = 4")
    == "one two three 4 4"
}

test "a bracket goes with the one around it, but doesn't decide it" {
  nested = "Paint. [inside: Line it [heat: warm].]"
  expect copy_of(nested, "inside = no") == "Paint."
  expect copy_of(nested, "inside = yes") == "Paint. Line it [heat: warm]."
  expect copy_of(nested, "heat = yes") == "Paint. [inside: Line it warm.]"
}

test "a bracket can hold paragraphs" {
  master = "One.\r\n\r\n[lead:\r\nTwo.\r\n\r\n  Three.\r\n]\r\n\r\nFour.  \r\n"
  expect copy_of(master) == "One.\n\n[lead:\nTwo.\n\n  Three.\n]\n\nFour."
  expect copy_of(master, "lead = yes") == "One.\n\nTwo.\n\n  Three.\n\nFour."
  expect copy_of(master, "lead = no") == "One.\n\nFour."
}

test "marks are followed from one bracket to the next" {
  master = `[tent: Tent. {removes rinse}] [zinc: Zinc. {requires blast}] [blast: Blast. {requires tent}] [rinse: Rinse.]`
  expect copy_of(master, "zinc = yes") == "Tent. Zinc. Blast."
}

test "every name in a mark takes effect" {
  master = `[a: A {requires b, c, d} {removes e, f, g}] [b: B] [c: C] [d: D] [e: E] [f: F] [g: G]`
  expect copy_of(master, "a = yes") == "A B C D"
}

test "a mark loses no name, however many it has and however they're spaced" {
  names = List.filled_by(each(1, 2, 3, 4, 10, 300), number => "q{number}")
  list = names.join(each(",", ", ", " ,\n\t"))
  brackets = names.map(name => "[{name}: {name}]").join(" ")
  expect copy_of("[a: \{requires {list}}] {brackets}", "a = yes") == names.join(" ")
  expect copy_of("[a: \{removes {list}}] {brackets}", "a = yes") == ""
}

test "a mark waits until its text is kept" {
  master = `[inside: [heat: Heat. {requires vent}]] [vent: Vent.]`
  expect copy_of(master, "heat = yes") == "[inside: Heat.] [vent: Vent.]"
  expect copy_of(master, "inside = no") == "[vent: Vent.]"
  expect copy_of(master, "heat = yes; inside = yes") == "Heat. Vent."
}

test "the last option left isn't chosen" {
  expect copy_of(`[cold: {removes coat=a}] [coat=a: A][coat=b: B]`, "cold = yes") == "[coat=b: B]"
  expect copy_of(`[new: {removes lead}] [lead: A][lead=no: B]`, "new = yes") == "[lead=no: B]"
}

expect copy_of(`[lead: Abate. {requires tent}] [tent: Tent.]`, "tent = no") == "[lead: Abate.]"
expect copy_of("A.\n\n\{note a: Ask the\n\nowner.}\n\n[a: B \{note: why}.]") == "A.\n\n[a: B.]"

fn with_references(text: Str, decisions: Str = "") -> Text {
  copy_of(
    "\{document SP 6: Unlike SP 10}\n\{document SP 10: White}\n\{document N1: Water}\n{text}",
    decisions,
  )
}

test "the references are those that the surviving text cites" {
  text = `[blast=a: {cite SP 6}][blast=b: {cite SP 10}]`
  expect with_references(text)
    == "SP 6  Unlike SP 10\nSP 10  White\n[blast=a: SP 6][blast=b: SP 10]"
  expect with_references(text, "blast = a") == "SP 6  Unlike SP 10\nSP 6"
  expect with_references("{text} \{cite SP 6}", "blast = b")
    == "SP 6  Unlike SP 10\nSP 10  White\nSP 10 SP 6"
}

test "a document is cited by its bare name too, however that got into the text" {
  expect with_references("Meet N1.") == "N1  Water\nMeet N1."
  expect with_references("Meet [rule: ____].", "rule = N1") == "N1  Water\nMeet N1."
  expect with_references("SP [blast=a: 6][blast=b: 10]", "blast = b") == "SP 10  White\nSP 10"
}

expect with_references(`{note: See N1 and {cite SP 6}.} [N1: Rinse.]`) == "[N1: Rinse.]"

test "a name doesn't run on from one paragraph to the next, even past an entry" {
  expect copy_of("See SP\n\n\{document SP 1: Solvent}\n1 General") == "See SP\n\n1 General"
}

test "a carriage return ends a line, and a form feed is kept" {
  expect copy_of("One.\r\r[a: Two.]\rThree.\r\u{c}\rFour.", "a = no")
    == "One.\n\nThree.\n\u{c}\nFour."
}

test "a title can have escapes" {
  expect copy_of(`{document A: \{B\} \\ C:\d} A`) == `A  {B} \ C:\d A`
}

test "a decimal point isn't joined to the word before, even if markup comes before its digits" {
  master = "at least [inch: .[thou: ____] inch]"
  expect copy_of(master, "inch = yes; thou = 125") == "at least .125 inch"
  expect copy_of(master, "inch = yes") == "at least .[thou: ____] inch"
}

expect copy_of("(a [x: b]).\tNext", "x = no") == "(a).\tNext"

test "a name that a word processor has set is still cited" {
  text = each("SSPC\u{2011}SP 10", "SSPC-SP\u{202f}10", "SSPC-\nSP 10")
  expect copy_of("\{document SSPC-SP 10: White}\n{text}") == "SSPC-SP 10  White\n{text}"
}

test "what can't be seen doesn't make a citation" {
  text = each("O\u{308}NORM 1", "NORM\n\u{a0}\n1 General")
  expect copy_of("\{document NORM 1: Steel}\n{text}") == text
}

test "the space after a chosen bracket's colon parts two words, so both documents are cited" {
  master = """
    \{document SP 6: Commercial}
    \{document SP 10: Near-White}

    Blast to SP 6[w: or SP 10].
    """
  expect copy_of(master, "w = yes")
    == "SP 6  Commercial\nSP 10  Near-White\n\nBlast to SP 6 or SP 10."
}

test "only a chosen bracket keeps that space, and only where a sentence needs it" {
  master = """
    Paint [e: exposed][g: galvanized] steel[e: (all of it)].
    Apply primer,[g: a stripe coat,] and finish coat[p:s][p: , sprayed].[e: Let it cure.]
    Allow $[u=a: 500][u=b: 900] for Type[u=a: I][u=b: II] repairs ([g: hot] work) to D[n: ____].
    """
  expect copy_of(master, "e = yes; g = yes; p = yes; u = b; n = 102") == """
    Paint exposed galvanized steel (all of it).
    Apply primer, a stripe coat, and finish coats, sprayed. Let it cure.
    Allow $900 for Type II repairs (hot work) to D102.
    """
  expect copy_of(master, "e = no; p = no; u = a") == """
    Paint [g: galvanized] steel.
    Apply primer,[g: a stripe coat,] and finish coat.
    Allow $500 for Type I repairs ([g: hot] work) to D[n: ____].
    """
}

// What can stand between two printed things, if s is chosen and x is removed.
table Filler     | written: Str    | has_surviving_space: Bool {
  nothing        | ""              | false
  space          | " "             | true
  line_break     | "\n"            | true
  note           | `{note: why}`   | false
  removed        | "[x: gone ]"    | false
  chosen         | "[s:]"          | false
  spaced_chosen  | "[s: ]"         | true
  removed_inside | "[s:[x: gone]]" | false
}

fn copy_with_fillers(text: Str) -> Text { copy_of("{text}\n\n[s:][x:]", "s = yes; x = no") }
fn each_row_of_fillers() -> List<Filler> { [each(Filler.all), each(Filler.all), each(Filler.all)] }
fn written(fillers: [Filler]) -> Text { fillers.map(filler => filler.written).join("") }

test "two words stay apart just if a space between them survives, whatever else is there" {
  fillers = each_row_of_fillers()
  (left, right) = each(("a", "b"), ("6", "0"), ("é", "钢"))
  text = copy_with_fillers("{left}{written(fillers)}{right}")
  space = if fillers.any(filler => filler.has_surviving_space) { " " } else { "" }
  expect text.words().list().join(" ") == "{left}{space}{right}"
}

test "spaces after a colon become one after a letter, a number or a stop, and else none" {
  // The last four of these letters end with an accent, a vowel sign or something invisible.
  spaced = ". , ; : ! ? ) % a 6 é Ж 钢 ½ ² Ⅱ e\u{301} की ที่ a\u{200e}".words().list()
  joined = "$ ( - / # ° _ ' \" “ ” — $\u{200e}".words().list()
  before = each(spaced + joined)
  spaces = each(" ", "   ", "\t")
  space = if spaced.has(before) { " " } else { "" }
  expect copy_of("w{before}[s:{spaces}b]", "s = yes") == "w{before}{space}b"
  expect copy_of("w{before}[n:{spaces}____]", "n = b") == "w{before}b"
  expect copy_of("w{before}[s:b]", "s = yes") == "w{before}b"
  expect copy_of("w{before}[s:{spaces}b]c", "s = no") == "w{before}c"
  expect copy_of("w{before}[s:{spaces}b]") == "w{before}[s: b]"
}

test "the space after a colon adds nothing to other white space, or to the start of the copy" {
  before = each("", "  ", "a  ", "a\t", "a\n", "a\n\n  ")
  expect copy_of("{before}[s: [s: b]]", "s = yes") == "{before}b"
  expect copy_of("{before}b[s: \n  c]", "s = yes") == "{before}b\n  c"
}

test "the space after a colon closes up wherever one at a removal does" {
  rest = each(".", ", b", ").", ".”", ".5", ".[s:5]", ".[s: Then]", ".[s: [u: b]]", "%", "(b)")
  expect copy_with_fillers("a[s: {rest}]") == copy_with_fillers("a [x: gone]{rest}")
}

expect copy_with_fillers("a [x: gone].[s: Then] b [x: gone].[s:5]") == "a. Then b .5"

test "a removal leaves no space inside quotes" {
  master = """
    Paint [s: "[x: DANGER] KEEP OUT [x: AT ALL TIMES]"] on the gate.
    Paint “[x: DANGER] NO ENTRY [x: AT ALL]”.
    Paint [x: boldly] "WATER"[x: twice] in 4 [x: 1/2]" letters.
    """
  expect copy_of(master, "s = yes; x = no") == """
    Paint "KEEP OUT" on the gate.
    Paint “NO ENTRY”.
    Paint "WATER" in 4" letters.
    """
}

fn Filler.has_removal(self) -> Bool { self is :removed | :removed_inside }

// Nothing closes up to a §, so it shows the spacing of a quote that's left alone.
fn expect_spaced_like(other: Str, before: Str, quote: Str, after: Str) {
  expect copy_with_fillers("{before}{quote}{after}").replace(quote, other)
    == copy_with_fillers("{before}{other}{after}").replace(quote, other)
}

test "an opening quote closes up as a parenthesis does, just if a removed bracket follows" {
  fillers = each_row_of_fillers()
  other = if fillers.any(filler => filler.has_removal()) { "(" } else { "§" }
  expect_spaced_like(other, "a ", each("“", `"`), "{written(fillers)}b")
}

test "a curly closing quote closes up as a parenthesis does, over a removal or a colon's space" {
  fillers = each_row_of_fillers()
  closes_up = fillers.any(filler => filler.has_removal())
    or not fillers.any(filler => filler is :space | :line_break)
  rest = each("", ". b", "b")
  expect_spaced_like(if closes_up { ")" } else { "§" }, "a{written(fillers)}", "”", rest)
}

test "a straight quote closes up as a closing parenthesis does, just after a removed bracket" {
  fillers = each_row_of_fillers()
  last = fillers.last_where(filler => filler is not :nothing | :note)
  other = if last?.has_removal() == true { ")" } else { "§" }
  expect_spaced_like(other, "a{written(fillers)}", `"`, each("", ". b", "b"))
}

test "a straight quote opens just if it starts a word in the copy, and follows no removed bracket" {
  opens = [
    "",
    "a ",
    "a\t",
    "a\u{a0}",
    "a\n",
    "a (",
    "a[s: ]",
    "a [x: b] ",
    "a [x: b][s:]",
    `[x:]" `,
  ]
  others = ["4", `"a`, `"a.`, `"(`, "a[s:]", "$[s: ]", "a [x: b]", `"[x: b]`, "a\n\n[x: b]"]
  before = each(opens.list() + others.list())
  space = if opens.has(before) { "" } else { " " }
  expect copy_with_fillers("{before}\"[x: gone] c").ends_with("\"{space}c")
}

test "a quote doesn't close up to an undecided bracket" {
  master = each("“[u: a ]”", "“a[u: ”]", `"a [u: "] b`)
  expect copy_of(master) == master
}

test "a full-width or a small hyphen is a hyphen, and an em dash isn't" {
  entries = [
    `{document ISO 12944: Paints}`,
    `{document ISO 12944-5: Systems}`,
    "\{document GB 50205\u{fe63}2020: Steel}",
    `{document SSPC-PA 2: Thickness}`,
  ].join("\n")
  text = "Coat to ISO 12944\u{ff0d}5, GB 50205-2020 and SSPC\u{2014}PA 2."
  expect copy_of("{entries}\n\n{text}")
    == "ISO 12944-5  Systems\nGB 50205\u{fe63}2020  Steel\n\n{text}"
}

test "a Chinese or Japanese name is cited even if a letter or a digit touches it" {
  entries = [
    `{document 《钢结构设计标准》: Steel}`,
    `{document 《验收标准》: Acceptance}`,
    `{document GB 5001: Other}`,
    `{document GB 50017: Code}`,
    `{document 建築基準法: Law}`,
  ]
  listed = [
    "《钢结构设计标准》  Steel",
    "《验收标准》  Acceptance",
    "GB 50017  Code",
    "建築基準法  Law",
  ]
  text = """
    按《钢结构设计标准》GB 50017执行。
    按GB 50205《验收标准》执行。
    建築基準法20条による。
    """
  expect copy_of("{entries.join("\n")}\n\n{text}") == "{listed.join("\n")}\n\n{text}"
}

test "a publisher's name and the typed number after its entries don't make a citation" {
  master = [
    "1. NACE",
    `   {document NACE SP0188: Holiday Testing}`,
    `   {document NACE 2: Near-White}`,
    "2. SSPC",
    "",
    "Test[h: to NACE SP0188].",
  ].join("\n")
  expect copy_of(master, "h = yes")
    == "1. NACE\n   NACE SP0188  Holiday Testing\n2. SSPC\n\nTest to NACE SP0188."
  expect copy_of(master, "h = no") == "1. NACE\n2. SSPC\n\nTest."
}

test "no name runs across an entry, printed or not, and a name that touches one is cited" {
  // The second of these is a heading that goes, unless the entry is cited.
  (start, end) =
    each(("", ""), ("\{#1} \{#2} Head\n\{document A: T}\n", "\n\{#3} \{document B: T}"))
  entry = "{each("", " ", "\t", "\n")}\{document E: T}{each("", " ", "\n", "[x: gone] ")}"
  (left, right, cited) = each(
    ("SP", "1", ""),
    ("S", "P 1", ""),
    ("N-", "1", ""),
    ("SP 1", "0", "SP 1"),
    ("SP 1", ".5", "SP 1"),
    ("X", "N-1", "N-1"),
  )
  names = ["SP 1", "SP 10", "N-1"]
  list = names.map(name => "\{document {name}: Listed}").join("\n")
  text = copy_with_fillers("{start}{left}{entry}{right}{end}\n\n{each("", "E")}\n\n{list}")
  expect names.filter(name => text.contains("{name}  Listed")).join("; ") == cited
}
