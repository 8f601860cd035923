import ./helpers { mistake_in, spaces_within_a_line }

// Lists each question with its options, and how many brackets each of those has.
fn outline(text: Str) -> Text {
  master = read_master(text)
  master.questions
    .map(question => {
      options =
        question.options.map(id => " {master.options[id].name}*{master.options[id].brackets.size}")
      "{question.name}{options.join("")}"
    })
    .join(", ")
}

test "brackets with the same name are one question" {
  expect outline(
    "[coat=epoxy: a][coat = zinc: b] [color: ____] [coat=epoxy: c [logo: d]] [color:__]"
  ) == "coat epoxy*2 zinc*1, color, logo yes*1 no*0"
  expect outline("[lead=no: a] [lead: b] [lead=yes: c]") == "lead yes*2 no*1"
}

test "a bracket knows what it stands inside" {
  master = read_master("[a: [b:\n[c: x]] [d: y]] [e: z]")
  expect master.brackets.map(bracket => bracket.parent.map(id => Int(id))) == [none, 0, 1, 0, none]
  expect master.brackets.map(bracket => bracket.line) == [1, 1, 2, 2, 2]
}

test "a backslash makes markup plain text" {
  expect read_master(`\[a\] \{b\} \\ C:\dir\`).pieces.map(piece => piece.content)
    == [:words(`[a] {b} \ C:\dir\`)]
}

test "brackets that don't pair are refused" {
  expect mistake_in("a\n[x=y: b [z: c]\n") == "2: [x=y: is never closed"
  expect mistake_in("[x: a]\n]") == "2: this ] closes no bracket"
}

test "a bracket needs a name" {
  expect mistake_in(each("[epoxy]", "[: a]", "[x=: a]", "[two words: a]", "[_____]", "["))
    .starts_with("1: a bracket begins with [name: or [name=option:")
  expect mistake_in("[x=y: ____]") == "1: a blank needs its own name, as in [x=y: [other: ____]]"
}

test "a blank can't have text after its underscores" {
  expect mistake_in("[mils: ____ mils]") == "1: a blank holds only underscores, as in [name: ____]"
}

test "a name has one meaning" {
  expect mistake_in("[x: ____]\n[x: a]") == "2: x is already a blank, on line 1"
  expect mistake_in("[x: a]\n[x: ____]") == "2: x is already an option, on line 1"
  expect mistake_in("[x: a][x=b: c]")
    == "1: x is both a yes-or-no question and a choice of named options"
  expect mistake_in("[coat=a: a][caot=b: b]")
    == "1: coat has only one option (write [coat: for optional text)"
}

test "a mark can name several options, earlier or later" {
  master = read_master("[a: x] [b: \{requires a,\n c = two}\n\{removes a=no}] [c=one: y][c=two: z]")
  expect master.marks.map(mark => "{mark.line} {mark.effect.name} {master.label(mark.target)}")
    == ["1 requires a", "1 requires c=two", "3 removes a=no"]
}

test "markup in a note is only talked about" {
  master = read_master("\{note: any [thing}\n\{note a: Add \{requires b}\n  or \\} [c].} [a: x]")
  expect master.notes.map(note => note.text) == [`Add {requires b} or } [c].`]
  expect master.marks.is_empty() and master.questions.size == 1
}

test "a mark or a note that points at nothing is refused" {
  expect mistake_in(`[a: {requires b}]`) == `1: the master has no question named "b"`
  expect mistake_in(`[a: {removes}]`) == `1: the master has no question named ""`
  expect mistake_in(`{note b: Ask.}`) == `1: the master has no question named "b"`
  expect mistake_in(`[a: {removes a=b}]`) == `1: a has no option "b" (it has yes, no)`
  expect mistake_in(`[a: {requires b}] [b: ____]`)
    == "1: b is a blank, and a mark has to name an option"
}

test "braces that aren't a mark or a note are refused" {
  expect mistake_in(`[a: x] {requires a}`) == "1: a requires mark has to be inside a bracket"
  expect mistake_in(`[a: {needs a}]`).starts_with("1: expected requires, removes")
  expect mistake_in(`{note Ask the owner.}`) == `1: a note begins with {note: or {note name:`
  expect mistake_in(`{note: a {b}`) == `1: this { is never closed`
  expect mistake_in(`{document A: One {note: Old.}}`) == "1: only a note can have braces inside it"
  expect mistake_in("a }") == "1: this } closes no mark or note"
}

test "every citation has one entry, which no decision can remove" {
  expect mistake_in(`{cite ISO  1:2007} {document ISO 1:2007: Rust: grades}`) == "no mistake"
  expect mistake_in(`{cite A 2} {document A 1: One}`)
    == `1: "A 2" is cited, but isn't listed as a document`
  expect mistake_in("\{document A: One}\n\{document A: Two}") == "2: A is already listed, on line 1"
  expect mistake_in(`[x: {document A: One}]`) == "1: a document can't be listed inside a bracket"
  expect mistake_in(each(`{document A}`, `{document : One}`, `{document A: }`))
    == `1: a document is listed as {document DESIGNATION: Title}`
}

test "a line is counted however it ends" {
  expect mistake_in("a\rb\r\nc\n]") == "4: this ] closes no bracket"
}

test "a no-break space doesn't turn a blank into optional text" {
  expect outline("[color:\u{a0}____]") == "color"
}

test "a bracket asks the same question with any kind of space in its text" {
  space = each(spaces_within_a_line)
  expect outline("[a:{space}____{space}] [b: {space}\n__] [c:{space}x]") == "a, b, c yes*1 no*0"
  expect mistake_in("[a:{space}____{space}mils]") == mistake_in("[a: ____ mils]")
}

test "an option can't have a name that a decision would take for no answer" {
  expect mistake_in("[a={"_".repeat(each(1..6))}: x][a=y: y]")
    == "1: an option's name can't be just underscores"
  expect outline("[a=_x: x][a=y_: y][a=-: z]") == "a _x*1 y_*1 -*1"
}
