import ./helpers { copy_of }

const coats = "Apply [coat=epoxy: epoxy][coat=zinc: zinc] in [color: ____] [logo: with a logo]."

test "what's undecided stays bracketed" {
  expect copy_of(coats) == coats
  expect copy_of(coats, "coat = zinc") == "Apply zinc in [color: ____] [logo: with a logo]."
}

test "decisions keep, remove and fill in" {
  expect copy_of(coats, "coat = epoxy; color = sky blue; logo = no") == "Apply epoxy in sky blue."
  expect copy_of("[lead: Abate.][lead=no: No lead.]", "lead = no") == "No lead."
}

test "one decision settles every bracket of its question" {
  expect copy_of("[a: one] two [a: three] [b: ____] [b: ____]", "a = yes; b = 4")
    == "one two three 4 4"
}

test "a bracket goes with the one around it, but doesn't decide it" {
  nested = "Paint. [inside: Line it [heat: warm].]"
  expect copy_of(nested, "inside = no") == "Paint."
  expect copy_of(nested, "inside = yes") == "Paint. Line it [heat: warm]."
  expect copy_of(nested, "heat = yes") == "Paint. [inside: Line it warm.]"
}

test "a bracket can hold paragraphs" {
  master = "One.\r\n\r\n[lead:\r\nTwo.\r\n\r\n  Three.\r\n]\r\n\r\nFour.  \r\n"
  expect copy_of(master) == "One.\n\n[lead:\nTwo.\n\n  Three.\n]\n\nFour."
  expect copy_of(master, "lead = yes") == "One.\n\nTwo.\n\n  Three.\n\nFour."
  expect copy_of(master, "lead = no") == "One.\n\nFour."
}

test "marks are followed from one bracket to the next" {
  master = `[tent: Tent. {removes rinse}] [zinc: Zinc. {requires blast}] [blast: Blast. {requires tent}] [rinse: Rinse.]`
  expect copy_of(master, "zinc = yes") == "Tent. Zinc. Blast."
}

test "every name in a mark takes effect" {
  master = `[a: A {requires b, c, d} {removes e, f, g}] [b: B] [c: C] [d: D] [e: E] [f: F] [g: G]`
  expect copy_of(master, "a = yes") == "A B C D"
}

test "a mark loses no name, however many it has and however they're spaced" {
  names = List.filled_by(each(1, 2, 3, 4, 10, 300), number => "q{number}")
  list = names.join(each(",", ", ", " ,\n\t"))
  brackets = names.map(name => "[{name}: {name}]").join(" ")
  expect copy_of("[a: \{requires {list}}] {brackets}", "a = yes") == names.join(" ")
  expect copy_of("[a: \{removes {list}}] {brackets}", "a = yes") == ""
}

test "a mark waits until its text is kept" {
  master = `[inside: [heat: Heat. {requires vent}]] [vent: Vent.]`
  expect copy_of(master, "heat = yes") == "[inside: Heat.] [vent: Vent.]"
  expect copy_of(master, "inside = no") == "[vent: Vent.]"
  expect copy_of(master, "heat = yes; inside = yes") == "Heat. Vent."
}

test "the last option left isn't chosen" {
  expect copy_of(`[cold: {removes coat=a}] [coat=a: A][coat=b: B]`, "cold = yes") == "[coat=b: B]"
  expect copy_of(`[new: {removes lead}] [lead: A][lead=no: B]`, "new = yes") == "[lead=no: B]"
}

test "consequences don't run backward" {
  expect copy_of(`[lead: Abate. {requires tent}] [tent: Tent.]`, "tent = no") == "[lead: Abate.]"
}

test "a note isn't printed, and leaves no space or empty line behind" {
  expect copy_of("A.\n\n\{note a: Ask the\n\nowner.}\n\n[a: B \{note: why}.]") == "A.\n\n[a: B.]"
}

fn with_references(text: Str, decisions: Str = "") -> Text {
  copy_of(
    "\{document SP 6: Unlike SP 10}\n\{document SP 10: White}\n\{document N1: Water}\n{text}",
    decisions,
  )
}

test "the references are those that the surviving text cites" {
  text = `[blast=a: {cite SP 6}][blast=b: {cite SP 10}]`
  expect with_references(text)
    == "SP 6  Unlike SP 10\nSP 10  White\n[blast=a: SP 6][blast=b: SP 10]"
  expect with_references(text, "blast = a") == "SP 6  Unlike SP 10\nSP 6"
  expect with_references("{text} \{cite SP 6}", "blast = b")
    == "SP 6  Unlike SP 10\nSP 10  White\nSP 10 SP 6"
}

test "a document is cited by its bare name too, however that got into the text" {
  expect with_references("Meet N1.") == "N1  Water\nMeet N1."
  expect with_references("Meet [rule: ____].", "rule = N1") == "N1  Water\nMeet N1."
  expect with_references("SP [blast=a: 6][blast=b: 10]", "blast = b") == "SP 10  White\nSP 10"
}

test "a note or a bracket's label cites nothing" {
  expect with_references(`{note: See N1 and {cite SP 6}.} [N1: Rinse.]`) == "[N1: Rinse.]"
}

test "a title can have escapes" {
  expect copy_of(`{document A: \{B\} \\ C:\d} A`) == `A  {B} \ C:\d A`
}
