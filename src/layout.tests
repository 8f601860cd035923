// Lays out a sketch in which | is a cut, and < and > are the ends of an undecided option.
fn lay_out_sketch(sketch: Str) -> Text {
  var tokens = List<Token>()
  for run in sketch.bytes.chunks_by(byte => if byte.is_space() { ' ' } else { kind_of(byte) }) {
    text = run.utf8() else panic("a sketch is ASCII")
    tokens.push(match run[0] {
      '|' => :cut
      '<' => :opening("x")
      '>' => :closing
      ' ' | '\t' | '\n' => {
        (before, after) = text.cut_last('\n')
        :gap(Gap { line_breaks: text.count("\n"), spaces: after else before })
      }
      else => :words(text)
    })
  }

  lay_out(tokens)
}

fn kind_of(byte: u8) -> u8 {
  if byte is '|' | '<' | '>' { byte } else { 'a' }
}

test "text with no cuts keeps its spacing" {
  expect lay_out_sketch("  A  b .\n\n\n    c\nd") == "  A  b .\n\n\n    c\nd\n"
  expect lay_out_sketch("\n\na\n\n") == "a\n"
  expect lay_out_sketch("") == ""
}

test "a cut leaves one space" {
  expect lay_out_sketch("a | | b") == "a b\n"
  expect lay_out_sketch("a |   b") == "a b\n"
  expect lay_out_sketch("a| b") == "a b\n"
  expect lay_out_sketch("coat|s|") == "coats\n"
  expect lay_out_sketch("| a") == "a\n"
}

test "a cut line or paragraph leaves no empty line" {
  expect lay_out_sketch("a\n  |\n  b") == "a\n  b\n"
  expect lay_out_sketch("a\n\n|\n\n|\nb") == "a\n\nb\n"
  expect lay_out_sketch("a\n  | b") == "a\n  b\n"
  expect lay_out_sketch("a |\nb") == "a\nb\n"
}

test "punctuation closes up over a cut" {
  expect lay_out_sketch("a |, b\n|.") == "a, b.\n"
  expect lay_out_sketch("(| a |)") == "(a)\n"
  expect lay_out_sketch("a\n\n|.") == "a\n\n.\n"
}

expect lay_out_sketch("at least |.5 mils") == "at least .5 mils\n"

test "an undecided option keeps its brackets" {
  expect lay_out_sketch("a <b |> c <>") == "a [x: b] c [x:]\n"
  expect lay_out_sketch("<\nb\n|\n>") == "[x:\nb\n]\n"
}

table Stroke  | sketch: Str {
  word        | "a"
  stop        | "."
  parenthesis | "("
  space       | " "
  line_break  | "\n"
  cut         | "|"
}

test "nothing but white space is changed, and words that were apart stay apart" (
  strokes: List<Stroke>,
) {
  sketch = strokes.map(stroke => stroke.sketch).join("")
  uncut = sketch.replace("|", "")
  text = lay_out_sketch(sketch)
  expect text.words().list().join("") == uncut.words().list().join("")
  expect text.count("aa") == uncut.count("aa")
}

test "a word after a cut closes up just if it's punctuation, however it's split or followed" {
  parts: List<Text> = [each(".", ",", ")", "a"), each("", ".", "5", "é"), each("", ")", "”", "a")]
  gap = each(" ", "\n")
  rest = each("", " b", "\tb", "\nb")
  is_word = parts.any(part => part is "a" | "5" | "é")
  expect lay_out_sketch("x{gap}|{parts.join(each("", "|"))}{rest}")
    == "x{if is_word { gap } else { "" }}{parts.join("")}{rest}\n"
}
