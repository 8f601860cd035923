import ./helpers { spaces_within_a_line }
import ./master_reader { read_master }

fn read_back(text: Str) -> Text {
  master = read_master("[coat=epoxy: a][coat=zinc: b] [logo: c] [color: ____]")
  decisions = read_decisions(master, text) catch e { return "{e.line}: {e.message}" }
  decisions.map(decision => "{decision.line}: {decision.describe(master)}").join("; ")
}

test "each line answers a question" {
  expect read_back("# The tower\r\ncoat=zinc\r\n\r\n  logo = no  \r\ncolor = Blue #2, gloss = 60")
    == "2: coat = zinc; 4: logo = no; 5: color = Blue #2, gloss = 60"
}

test "a missing answer decides nothing" {
  expect read_back("coat =\nlogo = ____\ncolor =\ncolor = ____") == ""
}

test "a line that the master has no place for is refused" {
  expect read_back("\ncoat zinc") == "2: expected NAME = ANSWER"
  expect read_back("caot = zinc") == `1: the master has no question named "caot"`
  expect read_back("coat = Zinc") == `1: coat has no option "Zinc" (it has epoxy, zinc)`
  expect read_back("logo = maybe") == `1: logo has no option "maybe" (it has yes, no)`
}

test "a carriage return ends a line, as it does in a master" {
  expect read_back("# The tower\rcoat = zinc\r") == "2: coat = zinc"
  expect read_back("color = red\rlogo = no") == "1: color = red; 2: logo = no"
}

test "a no-break space isn't an answer" {
  expect read_back("color =\u{a0}\ncolor =\u{a0}____") == ""
}

test "a line means the same with any kind of space" {
  line = each(" ", " # a", " coat = zinc ", " logo = ", " color = red ", " color = __ __ ")
  expect read_back(line.replace(" ", "{each(spaces_within_a_line)}")) == read_back(line)
}
