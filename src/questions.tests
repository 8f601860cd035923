import ./helpers { questions_of, resolved }

fn ranking(master_text: Str, decisions: Str = "") -> Text {
  (master, outcome) = resolved(master_text, decisions)
  open_questions(master, outcome)
    .map(open => "{master.questions[open.id].name} {open.words}")
    .join(", ")
}

test "the question with the most text comes first, and a tie keeps the master's order" {
  expect ranking("[c: ____] [b: one, - two] [a=x: one][a=y: two three] [d: one] [c: ____] [e:]")
    == "a 3, c 2, b 2, d 1, e 0"
}

test "a question controls what its marks would settle" {
  master = `[c: 1 2 3 4] [b: 1 2 {removes c}] [a: 1 {requires b}]`
  expect ranking(master) == "a 7, b 6, c 4"
  expect ranking(master, "c = no") == "a 3, b 2"
}

test "a word counts once, and only while it survives" {
  master = `[a: 1 [b: 2 3] {requires b} [c: 4 5 6]]`
  expect ranking(master) == "a 6, c 3, b 2"
  expect ranking(master, "c = no") == "a 3, b 2"
}

test "a question isn't asked once it's answered or its text has gone" {
  master = `[a: [b: x] [c: ____]] [d: {removes e}] [e: y] [f: ____]`
  expect ranking(master, "a = no; d = yes; f = blue") == ""
}

test "each question is shown with its notes and the answers that are left" {
  master_text = [
    `{note coat: Ask the owner.} [cold: {removes coat=a}] [warm: {note coat: Gone.}]`,
    `[coat=a: A][coat=b: B b b] [lead: L l {requires tent}] [tent: T]`,
    `[odd: {removes odd}] [color: ____]`,
  ].join("\n")
  expect questions_of(master_text, "cold = yes; warm = no; tent = no") == """
    Open questions, starting with those that control the most text:

    1. coat (line 2) controls 3 words
       Note: Ask the owner.
       coat = b  (the only option left)

    2. lead (line 2) controls 2 words
       lead = yes  (would conflict with tent = no)
       lead = no

    3. color (line 3) controls 1 word
       color = ____

    4. odd (line 3) controls 0 words
       odd = yes  (would conflict with its own consequences)
       odd = no
    """
}

test "an answer that would conflict names each decision involved, in the order of their lines" {
  master_text = `[a: [b: [c: {requires d}]]] [d: D]`
  expect questions_of(master_text, "d = no; b = yes; a = yes")
    .contains("\n   c = yes  (would conflict with d = no and b = yes and a = yes)\n")
}

test "a dash or a bullet isn't a word, and a no-break space parts two words" {
  expect ranking("[a: • one — two] [b: one\u{a0}two\u{a0}three]") == "b 3, a 2"
}

test "the warnings of emptied runs follow the list" {
  master_text = """
    [cold: Work in winter. \{removes l=a, l=b}]
    Provide [l=a: epoxy][l=b: zinc][l=c: glass].
    Thin with [l=a: xylene]
    [l=b: ketone].
    [tests: Test by [l=a: sponge] [l=b: rub].]
    [spare: Leave [l=a: one kit][l=b: two kits].]
    Keep dry [l=a: and warm] [l=a: and dark].

    [l=a: Submit data.]

    [l=b: Submit samples.]
    """
  expect questions_of(master_text, "cold = yes; spare = no") == """
    Open questions, starting with those that control the most text:

    1. tests (line 5) controls 2 words
       tests = yes
       tests = no

    2. l (line 2) controls 1 word
       l = c  (the only option left)

    Check line 3: every option of l there is removed.
    Check line 5: every option of l there is removed.
    """
}
