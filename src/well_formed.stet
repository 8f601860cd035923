// What's true of every master that has been read: its lists agree with each other. Only claims use
// these.
import ./master { BracketId, Master, OptionId, QuestionId }

pub spec fn is_well_formed(master: Master) -> Bool {
  options_agree(master)
    and names_agree(master)
    and option_names_differ(master)
    and brackets_agree(master)
}

// A question lists exactly the options that belong to it.
spec fn options_agree(master: Master) -> Bool {
  (every id: OptionId, option in master.options {
    Int(option.question) < master.questions.size
      and master.questions[option.question].options.has(id)
  })
    and every id: QuestionId, question in master.questions {
      every option in question.options {
        Int(option) < master.options.size and master.options[option].question == id
      }
    }
}

// A name leads to the one question that has it.
spec fn names_agree(master: Master) -> Bool {
  (every name, id in master.question_ids {
    Int(id) < master.questions.size and master.questions[id].name == name
  })
    and every id: QuestionId, question in master.questions {
      master.question_ids.get(question.name) == id
    }
}

spec fn option_names_differ(master: Master) -> Bool {
  every at, option in master.options {
    every other_at, other in master.options {
      at == other_at or option.question != other.question or option.name != other.name
    }
  }
}

// An option lists exactly its own brackets, and a bracket comes after the one around it.
spec fn brackets_agree(master: Master) -> Bool {
  (every id: BracketId, bracket in master.brackets {
    Int(bracket.option) < master.options.size
      and master.options[bracket.option].brackets.has(id)
      and if bracket.parent is some(parent) { parent < id } else { true }
  })
    and every id: OptionId, option in master.options {
      every bracket in option.brackets {
        Int(bracket) < master.brackets.size and master.brackets[bracket].option == id
      }
    }
}
