// Tests spacing and quotes. The tests of tabs are in tables.tests.
import ./helpers { copy_of, copy_with_s_not_x }

// Lays out a sketch in which | is a cut, and < and > are the ends of an undecided option.
fn lay_out_sketch(sketch: Str) -> Text {
  var tokens = List<Token>()
  for run in sketch.bytes.chunks_by(byte => if byte.is_space() { ' ' } else { kind_of(byte) }) {
    text = run.utf8() else panic("a sketch is ASCII")
    tokens.push(match run[0] {
      '|' => :cut
      '<' => :opening("x")
      '>' => :closing
      ' ' | '\t' | '\n' => {
        (before, after) = text.cut_last('\n')
        :gap(Gap { line_breaks: text.count("\n"), spaces: after else before })
      }
      else => :words(text)
    })
  }

  lay_out(tokens)
}

fn kind_of(byte: u8) -> u8 {
  if byte is '|' | '<' | '>' { byte } else { 'a' }
}

test "text with no cuts keeps its spacing" {
  expect lay_out_sketch("  A  b .\n\n\n    c\nd") == "  A  b .\n\n\n    c\nd\n"
  expect lay_out_sketch("\n\na\n\n") == "a\n"
  expect lay_out_sketch("") == ""
}

test "a cut leaves one space" {
  expect lay_out_sketch("a | | b") == "a b\n"
  expect lay_out_sketch("a |   b") == "a b\n"
  expect lay_out_sketch("a| b") == "a b\n"
  expect lay_out_sketch("coat|s|") == "coats\n"
  expect lay_out_sketch("| a") == "a\n"
}

test "a cut line or paragraph leaves no empty line" {
  expect lay_out_sketch("a\n  |\n  b") == "a\n  b\n"
  expect lay_out_sketch("a\n\n|\n\n|\nb") == "a\n\nb\n"
  expect lay_out_sketch("a\n  | b") == "a\n  b\n"
  expect lay_out_sketch("a |\nb") == "a\nb\n"
}

test "punctuation closes up over a cut" {
  expect lay_out_sketch("a |, b\n|.") == "a, b.\n"
  expect lay_out_sketch("(| a |)") == "(a)\n"
  expect lay_out_sketch("a\n\n|.") == "a\n\n.\n"
}

test "a decimal point keeps the space before it" {
  expect lay_out_sketch("at least |.5 mils") == "at least .5 mils\n"
}

test "an undecided option keeps its brackets" {
  expect lay_out_sketch("a <b |> c <>") == "a [x: b] c [x:]\n"
  expect lay_out_sketch("<\nb\n|\n>") == "[x:\nb\n]\n"
}

table Stroke  | sketch: Str {
  word        | "a"
  stop        | "."
  parenthesis | "("
  space       | " "
  line_break  | "\n"
  cut         | "|"
}

test "nothing but white space is changed, and words that were apart stay apart" (
  strokes: List<Stroke>,
) {
  sketch = strokes.map(stroke => stroke.sketch).join("")
  uncut = sketch.replace("|", "")
  text = lay_out_sketch(sketch)
  expect text.words().list().join("") == uncut.words().list().join("")
  expect text.count("aa") == uncut.count("aa")
}

test "a word after a cut closes up just if it's punctuation, however it's split or followed" {
  parts: List<Text> = [each(".", ",", ")", "a"), each("", ".", "5", "é"), each("", ")", "”", "a")]
  gap = each(" ", "\n")
  rest = each("", " b", "\tb", "\nb")
  is_word = parts.any(part => part is "a" | "5" | "é")
  expect lay_out_sketch("x{gap}|{parts.join(each("", "|"))}{rest}")
    == "x{if is_word { gap } else { "" }}{parts.join("")}{rest}\n"
}

test "a carriage return ends a line, and a form feed is kept" {
  expect copy_of("One.\r\r[a: Two.]\rThree.\r\u{c}\rFour.", "a = no")
    == "One.\n\nThree.\n\u{c}\nFour."
}

test "a decimal point isn't joined to the word before, even if markup comes before its digits" {
  master = "at least [inch: .[thou: ____] inch]"
  expect copy_of(master, "inch = yes; thou = 125") == "at least .125 inch"
  expect copy_of(master, "inch = yes") == "at least .[thou: ____] inch"
}

test "punctuation closes up even if a tab and a word follow it" {
  expect copy_of("(a [x: b]).\tNext", "x = no") == "(a).\tNext"
}

test "only a chosen bracket keeps the space after its colon, and only where a sentence needs it" {
  master = """
    Paint [e: exposed][g: galvanized] steel[e: (all of it)].
    Apply primer,[g: a stripe coat,] and finish coat[p:s][p: , sprayed].[e: Let it cure.]
    Allow $[u=a: 500][u=b: 900] for Type[u=a: I][u=b: II] repairs ([g: hot] work) to D[n: ____].
    """
  expect copy_of(master, "e = yes; g = yes; p = yes; u = b; n = 102") == """
    Paint exposed galvanized steel (all of it).
    Apply primer, a stripe coat, and finish coats, sprayed. Let it cure.
    Allow $900 for Type II repairs (hot work) to D102.
    """
  expect copy_of(master, "e = no; p = no; u = a") == """
    Paint [g: galvanized] steel.
    Apply primer,[g: a stripe coat,] and finish coat.
    Allow $500 for Type I repairs ([g: hot] work) to D[n: ____].
    """
}

// What can stand between two printed things, if s is chosen and x is removed.
table Filler     | written: Str    | has_surviving_space: Bool {
  nothing        | ""              | false
  space          | " "             | true
  line_break     | "\n"            | true
  note           | `{note: why}`   | false
  removed        | "[x: gone ]"    | false
  chosen         | "[s:]"          | false
  spaced_chosen  | "[s: ]"         | true
  removed_inside | "[s:[x: gone]]" | false
}

fn each_row_of_fillers() -> List<Filler> { [each(Filler.all), each(Filler.all), each(Filler.all)] }
fn written(fillers: [Filler]) -> Text { fillers.map(filler => filler.written).join("") }

test "two words stay apart just if a space between them survives, whatever else is there" {
  fillers = each_row_of_fillers()
  (left, right) = each(("a", "b"), ("6", "0"), ("é", "钢"))
  text = copy_with_s_not_x("{left}{written(fillers)}{right}")
  space = if fillers.any(filler => filler.has_surviving_space) { " " } else { "" }
  expect text.words().list().join(" ") == "{left}{space}{right}"
}

test "spaces after a colon become one after a letter, a number or a stop, and else none" {
  // The last four of these letters end with an accent, a vowel sign or something invisible.
  spaced = ". , ; : ! ? ) % a 6 é Ж 钢 ½ ² Ⅱ e\u{301} की ที่ a\u{200e}".words().list()
  joined = "$ ( - / # ° _ ' \" “ ” — $\u{200e}".words().list()
  before = each(spaced + joined)
  spaces = each(" ", "   ", "\t")
  space = if spaced.has(before) { " " } else { "" }
  expect copy_of("w{before}[s:{spaces}b]", "s = yes") == "w{before}{space}b"
  expect copy_of("w{before}[n:{spaces}____]", "n = b") == "w{before}b"
  expect copy_of("w{before}[s:b]", "s = yes") == "w{before}b"
  expect copy_of("w{before}[s:{spaces}b]c", "s = no") == "w{before}c"
  expect copy_of("w{before}[s:{spaces}b]") == "w{before}[s: b]"
}

test "the space after a colon adds nothing to other white space, or to the start of the copy" {
  before = each("", "  ", "a  ", "a\t", "a\n", "a\n\n  ")
  expect copy_of("{before}[s: [s: b]]", "s = yes") == "{before}b"
  expect copy_of("{before}b[s: \n  c]", "s = yes") == "{before}b\n  c"
}

test "the space after a colon closes up wherever one at a removal does" {
  rest = each(".", ", b", ").", ".”", ".5", ".[s:5]", ".[s: Then]", ".[s: [u: b]]", "%", "(b)")
  expect copy_with_s_not_x("a[s: {rest}]") == copy_with_s_not_x("a [x: gone]{rest}")
}

test "a stop closes up before the space after a colon, but not before a digit" {
  expect copy_with_s_not_x("a [x: gone].[s: Then] b [x: gone].[s:5]") == "a. Then b .5"
}

test "a removal leaves no space inside quotes" {
  master = """
    Paint [s: "[x: DANGER] KEEP OUT [x: AT ALL TIMES]"] on the gate.
    Paint “[x: DANGER] NO ENTRY [x: AT ALL]”.
    Paint [x: boldly] "WATER"[x: twice] in 4 [x: 1/2]" letters.
    """
  expect copy_of(master, "s = yes; x = no") == """
    Paint "KEEP OUT" on the gate.
    Paint “NO ENTRY”.
    Paint "WATER" in 4" letters.
    """
}

fn Filler.has_removal(self) -> Bool { self is :removed | :removed_inside }

// Nothing closes up to a §, so it shows the spacing of a quote that's left alone.
fn expect_spaced_like(other: Str, before: Str, quote: Str, after: Str) {
  expect copy_with_s_not_x("{before}{quote}{after}").replace(quote, other)
    == copy_with_s_not_x("{before}{other}{after}").replace(quote, other)
}

test "an opening quote closes up as a parenthesis does, just if a removed bracket follows" {
  fillers = each_row_of_fillers()
  other = if fillers.any(filler => filler.has_removal()) { "(" } else { "§" }
  expect_spaced_like(other, "a ", each("“", `"`), "{written(fillers)}b")
}

test "a curly closing quote closes up as a parenthesis does, over a removal or a colon's space" {
  fillers = each_row_of_fillers()
  closes_up = fillers.any(filler => filler.has_removal())
    or not fillers.any(filler => filler is :space | :line_break)
  rest = each("", ". b", "b")
  expect_spaced_like(if closes_up { ")" } else { "§" }, "a{written(fillers)}", "”", rest)
}

test "a straight quote closes up as a closing parenthesis does, just after a removed bracket" {
  fillers = each_row_of_fillers()
  last = fillers.last_where(filler => filler is not :nothing | :note)
  other = if last?.has_removal() == true { ")" } else { "§" }
  expect_spaced_like(other, "a{written(fillers)}", `"`, each("", ". b", "b"))
}

test "a straight quote opens just if it starts a word in the copy, and follows no removed bracket" {
  opens = [
    "",
    "a ",
    "a\t",
    "a\u{a0}",
    "a\n",
    "a (",
    "a[s: ]",
    "a [x: b] ",
    "a [x: b][s:]",
    `[x:]" `,
  ]
  others = ["4", `"a`, `"a.`, `"(`, "a[s:]", "$[s: ]", "a [x: b]", `"[x: b]`, "a\n\n[x: b]"]
  before = each(opens.list() + others.list())
  space = if opens.has(before) { "" } else { " " }
  expect copy_with_s_not_x("{before}\"[x: gone] c").ends_with("\"{space}c")
}

test "a quote doesn't close up to an undecided bracket" {
  master = each("“[u: a ]”", "“a[u: ”]", `"a [u: "] b`)
  expect copy_of(master) == master
}
