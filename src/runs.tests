import ./helpers { resolved, spaces_within_a_line }

// Both l and m have the options a, b and c, and c is chosen. x is removed, and u is undecided.
fn warnings_in(text: Str) -> List<Text> {
  (master, outcome) =
    resolved("{text}\n\n[l=a:][l=b:][l=c:] [m=a:][m=b:][m=c:] [x:] [u:]", "l = c; m = c; x = no")
  warnings(master, outcome)
}

fn check_line(line: Int, question: Str = "l") -> Text {
  "Check line {line}: every option of {question} there is removed."
}

test "a run goes on over any white space, but not over a line that looks empty" {
  space = each([Text("")] + spaces_within_a_line.map(character => "{character}"))
  line_end = each("\n", "\r\n", "\r")
  expect warnings_in("[l=a: A]{space}[l=b: B]") == [check_line(1)]
  expect warnings_in("[l=a: A]{space}{line_end} {space}[l=b: B]") == [check_line(1)]
  expect warnings_in("[l=a: A]{line_end}{space}{line_end}[l=b: B]").is_empty()
}

test "anything else ends a run, even if it isn't printed" {
  between = each("or", ",", `{note: why}`, "[x: gone]", "[m=a: A]", "[n: ____]")
  expect warnings_in("[l=a: A] {between} [l=b: B]").is_empty()
  expect warnings_in("[l=a: A][l=b: B]{between}[l=c: C]") == [check_line(1)]
  expect warnings_in("[l=c: C]{between}[l=a: A][l=b: B]") == [check_line(1)]
}

test "a run is emptied just if it has two options, and none that's left" {
  options = List.filled_by(each(1..=4), _ => Text(each("a", "b", "c")))
  run = options.map(option => "[l={option}: text]").join(" ")
  is_lost = options.has("a") and options.has("b") and not options.has("c")
  expect warnings_in(run) == if is_lost { [check_line(1)] } else { [] }
}

test "a run counts in kept or undecided text, but not in removed text" {
  expect warnings_in("[{each("u", "m=c", "l=c")}: [l=a: A][l=b: B]]") == [check_line(1)]
  expect warnings_in("[{each("x", "l=a")}: [u: [l=a: A][l=b: B]]]").is_empty()
}

test "a run passes over what its brackets hold, and doesn't go into or out of another bracket" {
  expect warnings_in("[l=a: A\n\n[u: U]][l=b: [l=c: C]]") == [check_line(1)]
  expect warnings_in(each("[l=a: A][u: [l=b: B]]", "[u: [l=a: A]][l=b: B]")).is_empty()
}

test "each run has its own warning, in the master's order, with the line where it opens" {
  expect warnings_in("\n[m=b: B\n]\n[m=a: A][l=a: A][l=b: B], [l=b: B][l=a: A]")
    == [check_line(2, "m"), check_line(4), check_line(4)]
}

test "marks can empty a run of yes and no" {
  expect warnings_in(`[l=c: {removes y, y=no}] [u: [y: Y][y=no: N]]`) == [check_line(1, "y")]
}
