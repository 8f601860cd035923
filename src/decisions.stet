// Reads a file of decisions, which has a line such as "coating = epoxy" for each.
import unicode
import ./characters { with_line_feeds }
import ./master { Master, Mistake, OptionId, QuestionId }
import ./well_formed { is_well_formed }

pub type Answer = option(OptionId) | text(Text)
pub data Decision { line: Int, question: QuestionId, answer: Answer }

pub fn read_decisions(master: Master, text: Str) -> List<Decision> {
  proved require is_well_formed(master)
  claim if succeeds {
    every decision in result { answers_its_question(master, decision) }
  }

  var decisions = List<Decision>()
  for index, line in with_line_feeds(text).lines() {
    if read_line(master, unicode.trim(line), index + 1) is some(decision) {
      decisions.push(decision)
    }
  }

  decisions
}

// An option has to be one of the question's own, and only a blank takes text.
spec fn answers_its_question(master: Master, decision: Decision) -> Bool {
  match decision.answer {
    :option(id) => master.options.get(Int(id))?.question == decision.question
    :text(_) =>
      master.questions.get(Int(decision.question)) is some(blank) and blank.options.is_empty()
  }
}

// Returns none if the line decides nothing. Only a whole line can be a comment, because the text
// for a blank may hold a #.
fn read_line(master: Master, text: Str, line: Int) -> Decision? {
  if text.is_empty() or text.starts_with("#") { return none }
  (left, some(right)) = text.cut('=') else fail Mistake { line, message: "expected NAME = ANSWER" }
  question = master.question_named(unicode.trim(left), line)
  value = unicode.trim(right)
  if value.chars.all(character => character == '_' or character.is_space()) { return none }
  if master.questions[question].is_blank() {
    return Decision { line, question, answer: :text(value) }
  }

  Decision { line, question, answer: :option(master.option_named(question, value, line)) }
}

pub fn Decision.describe(self, master: Master) -> Text {
  value = match @answer {
    :option(id) => master.options[id].name
    :text(text) => text
  }

  "{master.questions[@question].name} = {value}"
}
