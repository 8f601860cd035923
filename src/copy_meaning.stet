// What the project copy should show, apart from its white space. Only claims use these.
import ./layout { ink }
import ./master { BracketId, Content, Master, OptionId, Piece }
import ./outcome { Outcome }

// `named` has the documents that the text cites by their bare names.
pub spec fn whole_copy(master: Master, outcome: Outcome, named: Set<Text>) -> [u8] {
  master.pieces.flat_map(piece => shown(master, outcome, named, piece))
}

pub spec fn shown(master: Master, outcome: Outcome, named: Set<Text>, piece: Piece) -> [u8] {
  if is_removed(outcome, piece) { return [] }
  if piece.content is :entry(designation) and not is_cited(master, outcome, named, designation) {
    return []
  }

  spelling(master, outcome, piece.content)
}

pub spec fn spelling(master: Master, outcome: Outcome, content: Content) -> [u8] {
  match content {
    :words(text) | :citation(text) => ink(text)
    :opening(id) if is_undecided(master, outcome, id) =>
      ['['] + label(master, master.brackets[id].option) + [':']
    :closing(id) if is_undecided(master, outcome, id) => [']']
    :blank(id) if outcome.fillings.get(id)?.answer is some(:text(answer)) => ink(answer)
    :blank(id) if master.questions.get(Int(id)) is some(question) =>
      ['['] + ink(question.name) + ":____]".bytes
    :entry(designation) if master.documents.get(designation) is some(document) =>
      ink(designation) + ink(document.title)
    else => []
  }
}

pub spec fn is_removed(outcome: Outcome, piece: Piece) -> Bool {
  piece.inside is some(id) and outcome.facts.has(:removed(id))
}

pub spec fn is_undecided(master: Master, outcome: Outcome, id: BracketId) -> Bool {
  master.brackets.get(Int(id)) is some(bracket)
    and not outcome.facts.has(:removed(id))
    and not outcome.facts.has(:chosen(bracket.option))
}

pub spec fn is_cited(
  master: Master,
  outcome: Outcome,
  named: Set<Text>,
  designation: Text,
) -> Bool {
  named.has(designation) or any piece in master.pieces {
    piece.content == :citation(designation) and not is_removed(outcome, piece)
  }
}

spec fn label(master: Master, id: OptionId) -> [u8] {
  option = master.options.get(Int(id)) else return []
  question = master.questions.get(Int(option.question)) else return []
  if option.name == "yes" {
    ink(question.name)
  } else {
    ink(question.name) + ['='] + ink(option.name)
  }
}
