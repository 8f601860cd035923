import ./conflicts { Conflicts }
import ./helpers { copy_of }

const by_publisher = [
  `{#1} GENERAL`,
  "",
  `{#2} REFERENCES`,
  `  {#3} Water works:`,
  `    {#4} {document AWWA C652: Disinfection}`,
  `    {#4} {document AWWA D102: Coating}`,
  `  {#3} Public health:`,
  `    {#4} {document NSF 61: Health Effects}`,
  `  {#3} Surface preparation:`,
  `    {#4} {document SP 10: Near-White}`,
  "",
  `{#2 work} WORK`,
  `  {#3} Paint the tank.`,
  `  [coat: {#3} Coat to AWWA D102.]`,
  `  [lining: {#3} Line to {cite NSF 61}.]`,
  `  [blast: {#3} Blast to SP 10.]`,
  `  {#3} Finish all of {ref work} by June.`,
].join("\n")

test "a heading goes with its entries, and isn't counted" {
  expect copy_of(by_publisher, "coat = yes; lining = no; blast = yes") == """
    PART 1 GENERAL

    1.1 REFERENCES
      A. Water works:
        1. AWWA D102  Coating
      B. Surface preparation:
        1. SP 10  Near-White

    1.2 WORK
      A. Paint the tank.
      B. Coat to AWWA D102.
      C. Blast to SP 10.
      D. Finish all of 1.2 by June.
    """
}

test "a citation in undecided text keeps it" {
  expect copy_of(by_publisher, "coat = no; blast = no") == """
    PART 1 GENERAL

    1.1 REFERENCES
      A. Public health:
        1. NSF 61  Health Effects

    1.2 WORK
      A. Paint the tank.
      [lining: B. Line to NSF 61.]
      C. Finish all of 1.2 by June.
    """
}

test "a whole article can go, and references follow the new numbers" {
  expect copy_of(by_publisher, "coat = no; lining = no; blast = no") == """
    PART 1 GENERAL

    1.1 WORK
      A. Paint the tank.
      B. Finish all of 1.1 by June.
    """
}

test "all its lines go, but a part stays, and so does the text after an entry" {
  master = [
    `{#1} GENERAL`,
    `{#2} REFERENCES`,
    "\{#3} The Society for Protective Coatings, in the\neditions current on the day of the bid:",
    `{note: Check the editions.}`,
    `{#4} Cleaning:`,
    `{#5} {document SP 3: Power Tool}`,
    `Ask the engineer for copies.`,
    `{#1} PRODUCTS`,
  ].join("\n\n")
  expect copy_of(master) == "PART 1 GENERAL\n\nAsk the engineer for copies.\n\nPART 2 PRODUCTS"
}

test "it stays if a paragraph is left under it, or if it never had an entry" {
  master = [
    `{#1} GENERAL`,
    `{#2} REFERENCES`,
    `  {#3} Water works:`,
    `    {#4} {document AWWA D102: Coating}`,
    `    [local: {#4} The town's own rules.]`,
    `  {#3} Public health:`,
    `    {#4} {document NSF 61: Health Effects}`,
    `    {#4} The state's rules.`,
    `{#2} WORK`,
    `  {#3} Clean up.`,
    `    [local: {#4} Sweep the street.]`,
  ].join("\n")
  expect copy_of(master, "local = no") == """
    PART 1 GENERAL
    1.1 REFERENCES
      A. Public health:
        1. The state's rules.
    1.2 WORK
      A. Clean up.
    """
  expect copy_of(master).contains("A. Water works:\n    [local: 1. The town's own rules.]")
}

test "notes beside its entries don't keep it" {
  master = [
    `{#1} GENERAL`,
    `{#2} REFERENCES`,
    `  {#3} Public health:`,
    `    {#4} {document NSF 61: Health Effects} {note: For drinking water.}`,
    `  {#3} Surface preparation:`,
    `    {#4} {document SP 3: Power Tool} {note: For spot repairs.}`,
    `    {#4} {document SP 10: Near-White} {note: For bare steel.}`,
    `{#2} WORK`,
    `  {#3} Blast to SP 10.`,
  ].join("\n")
  expect copy_of(master) == """
    PART 1 GENERAL
    1.1 REFERENCES
      A. Surface preparation:
        1. SP 10  Near-White
    1.2 WORK
      A. Blast to SP 10.
    """
}

test "an emptied heading that had no entry keeps the one above it" {
  master = "\{#1} \{#2} A\n\{#3} \{document N1: T}\n\{#3} B [x: \{#4} C]"
  expect copy_of(master, "x = no") == "PART 1 1.1 A\nA. B"
}

test "an entry that has no number of its own takes no heading" {
  expect copy_of("\{#1} \{#2} A\n\{document N1: T}\n[x: \{#3} B]", "x = no") == "PART 1 1.1 A"
}

test "its text ends at the next number, even one that's removed" {
  master = "\{#1} \{#2} A [x: \{#3} B] C\n\{#3} \{document N1: T}"
  expect copy_of(master, "x = no") == "PART 1 C"
}

test "empty lines in its text go with it, and the widest gap around it is left" {
  gaps = List.filled_by(4, _ => each("\n", "\n\n"))
  master = "\{#1}{gaps[0]}\{#2} A{gaps[1]}B{gaps[2]}\{#3} \{document N1: T}{gaps[3]}  \{#2} C"
  widest = if [gaps[0], gaps[2], gaps[3]].has("\n\n") { "\n\n" } else { "\n" }
  expect copy_of(master) == "PART 1{widest}  1.1 C"
}

// An article of one heading, which has `text` and an entry that nothing cites.
fn article(name: Str, text: Str) -> Text {
  "\{#2 {name}} {name}\n\{#3 {name}.head} {text}\n\{#4} \{document D-{name}: T}\n"
}

test "a heading stays while kept text refers to it, and so do those above it" {
  master = "\{#1}\n{article("a", "Head")}\{#2} [x: See \{ref a.head}.]"
  expect copy_of(master, "x = yes") == "PART 1\n1.1 a\nA. Head\n1.2 See 1.1.A."
  expect copy_of(master, "x = no") == "PART 1\n1.1"
  expect copy_of(master) == "PART 1\n1.1 [x: See (removed: a.head).]"
  expect copy_of(master.replace("ref a.head", "ref a"), "x = yes") == "PART 1\n1.1 a\n1.2 See 1.1."
}

test "references in headings that go keep nothing, even in a circle" {
  master = "\{#1}\n{article("a", `{ref a} {ref b.head}`)}{article("b", `{ref a.head}`)}"
  expect copy_of(master) == "PART 1"
  expect copy_of(master + `{ref b.head}`) == "PART 1\n1.1 a\nA. 1.1 1.2.A\n1.2 b\nA. 1.1.A\n1.2.A"
}

test "a kept reference to a removed paragraph conflicts even in a heading that would go" {
  master = "\{#1}\n{article("a", `For {ref lining}:`)}[x: \{#2 lining} Line it.]"
  expect copy_of(master, "x = yes") == "PART 1\n1.1 Line it."
  expect copy_of(master, "x = no") fails Conflicts { .. }
}

test "a heading stays until the questions in its text are answered" {
  master = "\{#1}\n{article("a", "Of [year: ____][x: or later]")}"
  expect copy_of(master, "x = no") == "PART 1\n1.1 a\nA. Of [year: ____]"
  expect copy_of(master, "year = 1999") == "PART 1\n1.1 a\nA. Of 1999[x: or later]"
  expect copy_of(master, "year = 1999; x = {each("yes", "no")}") == "PART 1"
  expect copy_of("\{#1}\n{article("a", "[x: Of [year: ____]]")}", "x = no") == "PART 1"
}

test "of three emptied headings, one goes, a reference keeps one and a blank keeps one" {
  master = [
    `{#1} GENERAL`,
    `{#2} REFERENCES`,
    `  {#3} Water works:`,
    `    {#4} {document AWWA D102: Coating}`,
    `  {#3 health} Public health:`,
    `    {#4} {document NSF 61: Health Effects}`,
    `  {#3} Cleaning, as of [year: ____]:`,
    `    {#4} {document SP 10: Near-White}`,
    `{#2} WORK`,
    `  {#3} See {ref health}.`,
  ].join("\n")
  expect copy_of(master) == """
    PART 1 GENERAL
    1.1 REFERENCES
      A. Public health:
      B. Cleaning, as of [year: ____]:
    1.2 WORK
      A. See 1.1.A.
    """
}

test "an undecided bracket that only leads up to a removed number is left whole" {
  master = "\{#1} \{#2} A\n[x: [y: \{#3} B]]\n\{#3} \{document N1: T}"
  expect copy_of(master, "y = no") == "PART 1\n[x:]"
}

test "a heading stays if its own text lists a cited document" {
  master = "\{#1}\n{article("a", `Head {document N1: Title}`)}\{#2} [x: N1]"
  expect copy_of(master, "x = yes") == "PART 1\n1.1 a\nA. Head N1  Title\n1.2 N1"
  expect copy_of(master, "x = no") == "PART 1\n1.1"
}

test "the marks in a heading count even when it goes" {
  master = "\{#1}\n{article("a", `[x: {requires y}]`)}\{#2} [y: Chosen]"
  expect copy_of(master, "x = yes") == "PART 1\n1.1 Chosen"
}

test "a heading that goes cites nothing, so others follow it" {
  (second, third) = each(("D-b", `{cite D-c}`), (`{cite D-b}`, "D-c"))
  master = "\{#1}\n{article("c", "Last")}{article("a", second)}{article("b", third)}\{#2} [x: D-a]"
  expect copy_of(master, "x = no") == "PART 1\n1.1"
  expect copy_of(master, "x = yes").count("1. D-") == 3
}

test "headings that cite their own entries or each other's stay" {
  expect copy_of("\{#1}\n{article("a", "D-a")}") == "PART 1\n1.1 a\nA. D-a\n1. D-a  T"
  expect copy_of("\{#1}\n{article("a", "D-b")}{article("b", "D-a")}").count("1. D-") == 2
}

test "a name that a heading's going uncovers is listed" {
  master = "\{#1}\n{article("a", "Head")}\{#2} B[x: \{#3}]D-a\n\{#3} \{document N1: T}"
  expect copy_of(master, "x = no") == "PART 1\n1.1 a\nA. Head\n1. D-a  T\nD-a"

  // Here the heading would have to come back, and so it stays.
  expect copy_of("\{#1}\n\{#2} B[x: \{#3}]N1\n\{#3} \{document N1: T}", "x = no")
    == "PART 1\n1.1 BN1"
}

test "a heading's going doesn't join the words around it into a name" {
  master = "\{document SP 1: T}\{#1} SP\n{article("a", "Head")}1"
  expect copy_of(master) == "PART 1 SP\n1"
}

test "text after the line of an entry with no number stays" {
  master = [
    `{#1} GENERAL`,
    `{#2} REFERENCES`,
    `{document A 1: First}`,
    `Ask the engineer for copies.`,
    `{document C 3: Third}`,
    `{#3} {document B 2: Second}`,
    `{#2} WORK`,
    `{#3} Paint the tank[c: to C 3].`,
  ].join("\n")
  expect copy_of(master, "c = no") == """
    PART 1 GENERAL
    Ask the engineer for copies.
    1.1 WORK
    A. Paint the tank.
    """
  expect copy_of(master, "c = yes") == """
    PART 1 GENERAL
    1.1 REFERENCES
    Ask the engineer for copies.
    C 3  Third
    1.2 WORK
    A. Paint the tank to C 3.
    """
}

test "text after an entry's line is treated alike, whether or not the entry has a number" {
  text = each("Ask.", "D-b", `{cite D-b}`, `{ref b}`, "[x: Ask.]", "[x: ____]", "\n  Ask.\n")
  before = "\{#1}\n\{#2} Head\n"
  after = "\{document A: T}\n{text}\n\{#3} \{document B: T}\n{article("b", "Other")}"
  expect copy_of(before + after) == copy_of(before + `{#3} ` + after)
}

test "the rest of an entry's line goes with the heading, and no more" {
  line = each(
    "\{#2} Head\n1. \{document A: T} (withdrawn)",
    `{#2} Head {document A: T} tail`,
    `{document A: T} {#2} Head`,
  )
  expect copy_of("\{#1}\n{line}\nAsk.\n\{#3} \{document B: T}") == "PART 1\nAsk."
  expect copy_of("\{#1}\n{line} [x: more\nAsk.]\n\{#3} \{document B: T}", "x = yes")
    == "PART 1\nAsk."
}
