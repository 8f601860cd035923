// Tests {ref} from end to end: in the copy, the conflicts, the questions and the mistakes.
import ./helpers { conflicts_of, copy_of, mistake_in, questions_of }

const section = [
  `{#1}  GENERAL`,
  "",
  `{#2}  SUMMARY`,
  `  {#3}  Repaint the tank.`,
  `  [lead: {#3}  The old paint has lead. See {ref enclosure}.]`,
  `  {#3}  Finish as {ref dust} in {ref work} says.`,
  "",
  `{#1 work}  EXECUTION`,
  "",
  `[containment: {#2 enclosure}  CONTAINMENT`,
  `  {#3}  Enclose the tower.]`,
  "",
  `{#2}  PREPARATION`,
  `  [p=blast: {#3}  Blast.]`,
  `  [p=tool: {#3}  Grind. {removes containment}]`,
  `  {#3}  Clean up.`,
  `    {#4}  Steel:`,
  `      {#5}  Remove oil.`,
  `      {#5 dust}  Remove dust.`,
].join("\n")

test "a reference follows its paragraph when others are removed" {
  expect copy_of(section, "lead = no; p = tool") == """
    PART 1  GENERAL

    1.1  SUMMARY
      A.  Repaint the tank.
      B.  Finish as 2.1.B.1.b in PART 2 says.

    PART 2  EXECUTION

    2.1  PREPARATION
      A.  Grind.
      B.  Clean up.
        1.  Steel:
          a.  Remove oil.
          b.  Remove dust.
    """
}

test "a reference gives an undecided paragraph's number, and doesn't choose it" {
  expect copy_of(section, "lead = yes") == """
    PART 1  GENERAL

    1.1  SUMMARY
      A.  Repaint the tank.
      B.  The old paint has lead. See 2.1.
      C.  Finish as 2.2.C.1.b in PART 2 says.

    PART 2  EXECUTION

    [containment: 2.1  CONTAINMENT
      A.  Enclose the tower.]

    2.2  PREPARATION
      [p=blast: A.  Blast.]
      [p=tool: B.  Grind.]
      C.  Clean up.
        1.  Steel:
          a.  Remove oil.
          b.  Remove dust.
    """
}

test "undecided text says that the paragraph is removed" {
  expect copy_of(section, "p = tool") == """
    PART 1  GENERAL

    1.1  SUMMARY
      A.  Repaint the tank.
      [lead: B.  The old paint has lead. See (removed: enclosure).]
      C.  Finish as 2.1.B.1.b in PART 2 says.

    PART 2  EXECUTION

    2.1  PREPARATION
      A.  Grind.
      B.  Clean up.
        1.  Steel:
          a.  Remove oil.
          b.  Remove dust.
    """
}

test "kept text conflicts with the removal" {
  expect conflicts_of(section, "lead = yes; p = tool") == """
    Conflict: enclosure is referred to, but its paragraph is removed.
      d:1: lead = yes
      d:2: p = tool
      m:15: p=tool removes containment
      m:5: the reference stands inside lead
      m:10: its paragraph stands inside containment
    """
}

test "an answer is flagged if it would keep the reference, or remove its paragraph" {
  expect questions_of(section, "p = tool") == """
    Open questions, starting with those that control the most text:

    1. lead (line 5) controls 7 words
       lead = yes  (would conflict with p = tool)
       lead = no
    """
  expect questions_of(section, "lead = yes")
    .contains("{each("p = tool", "containment = no")}  (would conflict with lead = yes)")
  expect questions_of(`[a: {#1 n}] {ref n}`)
    .ends_with("a = yes\n   a = no  (would conflict with its own consequences)")
}

test "a reference has a form for each level" {
  expect copy_of(`{ref a} {ref b} {ref c} {#1 a} {#2 b} {#3 c} {#4 d} {#5 e} {ref d} {ref e}`)
    == "PART 1 1.1 1.1.A PART 1 1.1 A. 1. a. 1.1.A.1 1.1.A.1.a"
  items = "\{#1} GENERAL\n\{#2} ITEMS\n" + "\{#3} Item.\n".repeat(27)
  expect copy_of(items + `{#3 last} This is {ref last}. {note: Not {#3} or {ref other}.}`)
    .ends_with("\nZ. Item.\nAA. Item.\nAB. This is 1.1.AB.")
}

test "numbers and references are spaced as typed words are" {
  set_time_limit(120s)
  (markup, typed) = each((`{#3}`, "A."), (`{ref a}`, "1.1"), (`{ref b}`, "(removed: b)"))
  before = each("w", "w  ", "w\n\t", "( ", "([x:] ", `"[x:] `, "w [x:].", `w [x:]"`, "w[s: ]")
  after = each("", "w", "\tw", " \nw", " ,", " [x:],", ` [x:]"`, `"[x:] w`, "[s: w]", "[s: ”]")
  (start, end) = ("\{#1} \{#2 a} [x: \{#3 b}] [s:] [u: {before}", "{after}]")
  expect copy_of("{start}{markup}{end}", "s = yes; x = no")
    == copy_of("{start}{typed}{end}", "s = yes; x = no")
}

test "a reference cites nothing, and no name runs across one" {
  entries = `{document PART 1: P} {document N1: Q} {document SP 3: R} {document SP PART: S} `
  expect copy_of(entries + `{#1 a} [x: {#1 N1}] SP {ref a} 3 [u: {ref N1}]`, "x = no")
    == "PART 1 SP PART 1 3 [u: (removed: N1)]"
}

test "a reference counts as one word, and a number as none" {
  expect questions_of(`[a: {#1 a} one{ref a}three {ref b}] [x: {#1 b}]`, "x = no")
    .contains("a (line 1) controls 4 words")
}

test "a name is spelled like a question's, and belongs to just one number" {
  expect copy_of("\{ #1\n a_B-2.c } \{ ref\n a_B-2.c }") == "PART 1 PART 1"
  expect mistake_in("[x=a: \{#1 n}]\n[x=b: \{#1 n}]") == "2: n already names the number on line 1"
  expect mistake_in("\{#1 N}\n[n: \{ref n}]") == `2: the master has no number named "n"`
  expect mistake_in(`[a: {#1 n} {requires n}]`) == `1: the master has no question named "n"`
  name = each("a b", "a,b", "é", "a=b")
  expect mistake_in("\{#1 {name}}").starts_with("1: a number's name can only have")
  expect mistake_in(each("\{ref {name}}", "\{ref}")) == `1: a reference is written {ref name}`
}

test "a number that could go with its entry can't have a name" {
  expect mistake_in("N1\n\{#1 n} \{document N1: T}" + each("", "\n", "\n]"))
    == "2: this number could go with its entry, so it can't have a name"
}
