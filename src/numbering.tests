import ./helpers { copy_of, mistake_in }

test "each level has its own form, and starts again under each parent" {
  expect copy_of(`{#1} {#2} {#3} {#4} {#5} {#5} {#4} {#5} {#3} {#4} {#2} {#3} {#1} { #2 }`)
    == "PART 1 1.1 A. 1. a. b. 2. a. B. 1. 1.2 A. PART 2 2.1"
}

test "after Z come AA and AB" {
  expect [1, 26, 27, 28, 52, 53, 702, 703].map(count => letters(count)).join(" ")
    == "A Z AA AB AZ BA ZZ AAA"
  expect copy_of(`{#1} {#2} {#3} {#4}` + ` {#5}`.repeat(28)).ends_with(" y. z. aa. ab.")
}

test "undecided numbers count, and removed, typed and noted ones don't" {
  master = `[a: {#1} {#2}] {#1} {#2} A. {note: {#3} {#9}} [b: {#3} [c: {#4}] {#4}] {#3}`
  expect copy_of(master) == "[a: PART 1 1.1] PART 2 2.1 A. [b: A. [c: 1.] 2.] B."
  expect copy_of(master, "a = no; b = yes; c = no") == "PART 1 1.1 A. A. 1. B."
  expect copy_of(master, "a = yes; b = no") == "PART 1 1.1 PART 2 2.1 A. A."
}

test "a number cites nothing, and a name only runs across one that's removed" {
  entries = `{document PART 1: P} {document SP 1.1: Q} {document SP 3: R} `
  master = entries + `{#1} SP [x: {#2}] 3`
  expect copy_of(master, "x = yes") == "PART 1 SP 1.1 3"
  expect copy_of(master, "x = no") == "SP 3  R PART 1 SP 3"
}

test "a level is from 1 to 5, and at most one deeper than the last" {
  expect mistake_in("\{#1}\n\{#{each("", "0", "6", "12", "-1", "+2", "2.", "2x", "9".repeat(30))}}")
    .starts_with("2: a number needs a level from 1 to 5")
  expect mistake_in("\n[a: \{#{each(2..=5)}}]") == "2: the first number has to be level 1"
  expect mistake_in("\{#1} \{#2} \{#3}\n\{#1}\n\{#3}")
    == "3: level 3 can't come straight after level 1, on line 2"
}

test "a number has to be inside every bracket that its parent is" {
  (parent, child) = each(
    (`[c: {#2}]`, `{#3}`),
    (`[c: {#2}]`, `[c: {#3}]`),
    (`[c: [d: {#2}]`, `{#3}]`),
    (`[c: {#2} {#3}]`, `{#3}`),
    (`[c: {#3} {#1}]`, `{#2}`),
  )
  expect mistake_in("\{#1} \{#2}\n{parent}\n{child}")
    == "3: this number is outside a bracket that its parent, on line 2, is inside"
}

test "a number can be inside more brackets than its parent" {
  expect mistake_in(`{#1} [c: {#2} [d: [e: {#3}]] {#3}] {#2}`) == "no mistake"
}

test "a number goes with its entry, and isn't counted" {
  master = [
    `{#1} GENERAL`,
    `{#2} REFERENCES`,
    `  {#3} Standards:`,
    `    {#4} {document SP 1: Solvent}`,
    `    {#4} {document SP 3: Power Tool}`,
    `    {#4} {document SP 10: Near-White}`,
    `{#2} CLEANING`,
    `  {#3} Grades begin with SP`,
    `    {#4} Use [p=blast: SP 10][p=tool: SP 3].`,
  ].join("\n")
  expect copy_of(master, "p = blast") == """
    PART 1 GENERAL
    1.1 REFERENCES
      A. Standards:
        1. SP 10  Near-White
    1.2 CLEANING
      A. Grades begin with SP
        1. Use SP 10.
    """
}

test "it goes however the line is spaced and ended, and whichever comes first" {
  (first, second) = each((`{#1}`, "\{document N1: Long\n title}"), (`{document N1: T}`, `{#1}`))
  space = each("", " ", "\t", "\u{a0}")
  (before, after) = each(("", "\n\{#1}"), ("\{#1}\r", ""), ("\{#1}\n\n", "\r\n"))
  text = copy_of("{before}{space}{first}{space}{second}{space}{after}")
  expect text.replace("\u{a0}", "").trim() == "PART 1"
}

test "notes don't keep it, or excuse a name or a child" {
  var parts: List<Text> = [`{#1}`, `{document N1: T}`]
  parts.insert(each(0..=2), each(`{note: why}`, "\{note x: two\nlines} \{note: N1}"))
  line = parts.join(" ")
  expect copy_of("{line}\n\{#1} [x:]", "x = no") == "PART 1"
  expect mistake_in(line.replace("#1", "#1 n")).ends_with("so it can't have a name")
  expect mistake_in("{line}\n\{#2}").contains("so it can't be the parent")
}

test "a number stays if a mark's bracket ends on its line" {
  expect copy_of("[x:\n\{requires x}] \{#1} \{document N1: T}", "x = yes") == "PART 1"
}

test "a number stays if anything else shares the line" {
  var parts: List<Text> = [`{#1}`, `{document N1: T}`]
  parts.insert(each(0..=2), each("-", "[x: gone]", `{document N2: U}`, `{#1}`))
  expect copy_of("{parts.join(" ")}\n[x:]", "x = no").contains("PART 1")
}

test "a number that could go with its entry can't be a parent, even if it's always cited" {
  expect mistake_in("\{#1} N1\n\{#2} \{document N1: T}\n\n[x: \{#3}]")
    == "2: this number could go with its entry, so it can't be the parent of the one on line 4"
}
