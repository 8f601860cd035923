// What's true of every master that has been read: its lists agree with each other and with its
// text. Only claims use these.
import ./layout { is_white }
import ./master { BracketId, Master, OptionId, Piece, QuestionId }

pub spec fn is_well_formed(master: Master) -> Bool {
  is_consistent(master)
    and open_at(master.pieces, master.pieces.size) is none
    and every piece in master.pieces {
      if piece.content is :citation(designation) { master.documents.has(designation) }
    }
}

// The part that also holds while the master is being read.
pub spec fn is_consistent(master: Master) -> Bool {
  options_agree(master)
    and names_agree(master)
    and option_names_differ(master)
    and brackets_agree(master)
    and pieces_nest(master.pieces)
    and (every piece in master.pieces { fits(master, piece) })
    and everything_has_a_place(master)
}

// A question lists exactly the options that belong to it.
spec fn options_agree(master: Master) -> Bool {
  (every id: OptionId, option in master.options {
    Int(option.question) < master.questions.size
      and master.questions[option.question].options.has(id)
  })
    and every id: QuestionId, question in master.questions {
      every option in question.options {
        Int(option) < master.options.size and master.options[option].question == id
      }
    }
}

// A name leads to the one question that has it.
spec fn names_agree(master: Master) -> Bool {
  (every name, id in master.question_ids {
    Int(id) < master.questions.size and master.questions[id].name == name
  })
    and every id: QuestionId, question in master.questions {
      master.question_ids.get(question.name) == id
    }
}

spec fn option_names_differ(master: Master) -> Bool {
  every at, option in master.options {
    every other_at, other in master.options {
      at == other_at or option.question != other.question or option.name != other.name
    }
  }
}

// An option lists exactly its own brackets, and a bracket comes after the one around it.
spec fn brackets_agree(master: Master) -> Bool {
  (every id: BracketId, bracket in master.brackets {
    Int(bracket.option) < master.options.size
      and master.options[bracket.option].brackets.has(id)
      and if bracket.parent is some(parent) { parent < id } else { true }
  })
    and every id: OptionId, option in master.options {
      every bracket in option.brackets {
        Int(bracket) < master.brackets.size and master.brackets[bracket].option == id
      }
    }
}

// The innermost bracket that's open once `count` pieces have been read.
pub spec fn open_at(pieces: [Piece], count: Int) -> BracketId? {
  last = pieces.get(count - 1) else return none
  if last.content is :opening(id) { id } else { last.inside }
}

// A piece is inside the bracket that's open where it stands, and only that bracket can close there.
spec fn pieces_nest(pieces: [Piece]) -> Bool {
  every at, piece in pieces {
    if piece.content is :closing(id) {
      open_at(pieces, at) == id
    } else {
      open_at(pieces, at) == piece.inside
    }
  }
}

spec fn fits(master: Master, piece: Piece) -> Bool {
  match piece.content {
    :opening(id) | :closing(id) =>
      Int(id) < master.brackets.size and master.brackets[id].parent == piece.inside
    :blank(id) => Int(id) < master.questions.size and master.questions[id].options.is_empty()
    :number(id) => Int(id) < master.numbers.size and master.numbers[id].inside == piece.inside
    :cross_reference(id) =>
      Int(id) < master.cross_references.size and master.cross_references[id].inside == piece.inside
    :entry(designation) => piece.inside is none and master.documents.has(designation)
    :gap(gap) => is_white(gap.spaces)
    :words(_) | :citation(_) | :unprinted => true
  }
}

// Each bracket opens somewhere in the text, and each document has an entry there.
spec fn everything_has_a_place(master: Master) -> Bool {
  (every id: BracketId, _ in master.brackets {
    any piece in master.pieces { piece.content == :opening(id) }
  })
    and every designation, _ in master.documents {
      any piece in master.pieces { piece.content == :entry(designation) }
    }
}
