// Lists the questions that are still open.
import ./copy_meaning { asks }
import ./decisions { Decision }
import ./explanation { decisions_in, steps_of }
import ./extent { Extents }
import ./master { Master, OptionId, QuestionId }
import ./meaning { removes_as_told }
import ./outcome { Outcome }
import ./runs { warnings }
import ./trials { Trials }
import ./well_formed { is_well_formed }

// `words` is how much text the question controls. A blank has no offers.
pub data OpenQuestion { id: QuestionId, words: Int, offers: List<Offer> }

// An option that hasn't been ruled out, and what choosing it would do.
pub data Offer { option: OptionId, prospect: Prospect }
pub type Prospect = possible | conflicts(with_decisions: List<Decision>)

pub fn open_questions(master: Master, outcome: Outcome) -> List<OpenQuestion> {
  proved require is_well_formed(master) and removes_as_told(master, outcome.facts)

  // A question is listed exactly when the copy has a bracket or a blank of it.
  claim every id: QuestionId, _ in master.questions {
    (any listed in result { listed.id == id })
      == any piece in master.pieces { asks(master, outcome, piece, id) }
  }

  // It offers all of its options that haven't been ruled out, and no others.
  claim every listed in result { offers_what_is_left(master, outcome, listed) }

  claim every at in 1..result.size { result[at - 1].words >= result[at].words }

  // Each is listed once, and those that control as much as each other stay in the master's order.
  claim every later, second in result {
    every first in result[..later] {
      first.id != second.id and if first.words == second.words { first.id < second.id }
    }
  }

  extents = Extents.new(master, outcome)
  trials = Trials.new(outcome)
  blank_counts = count_empty_blanks(master, outcome)
  var open = List<OpenQuestion>()
  for id: QuestionId, _ in master.questions {
    invariant every done: QuestionId, _ in master.questions {
      (any listed in open { listed.id == done })
        == (Int(done) < id and any piece in master.pieces { asks(master, outcome, piece, done) })
    }

    invariant every listed in open {
      Int(listed.id) < id and offers_what_is_left(master, outcome, listed)
    }

    invariant every later, second in open {
      every first in open[..later] { first.id < second.id }
    }

    if blank_counts.get(id) is some(words) {
      open.push(OpenQuestion { id, words, offers: [] })
    } else if has_undecided_bracket(master, outcome, id) {
      open.push(try_each_option(master, outcome, extents, trials, id))
    }
  }

  open.sorted_by(question => -question.words)
}

spec fn offers_what_is_left(master: Master, outcome: Outcome, listed: OpenQuestion) -> Bool {
  master.questions.get(Int(listed.id)) is some(question)
    and listed.offers.map(offer => offer.option)
      == question.options.filter(option => not outcome.facts.has(:ruled_out(option)))
}

fn count_empty_blanks(master: Master, outcome: Outcome) -> Map<QuestionId, Int> {
  claim every id: QuestionId {
    result.has(id) == any piece in master.pieces {
      piece.content is :blank(_) and asks(master, outcome, piece, id)
    }
  }

  var counts = Map<QuestionId, Int>()
  for piece in master.pieces {
    if piece.content is :blank(id)
        and outcome.survives(piece.inside)
        and not outcome.fillings.has(id) {
      counts.increment(id)
    }
  }

  counts
}

fn has_undecided_bracket(master: Master, outcome: Outcome, id: QuestionId) -> Bool {
  proved require is_well_formed(master) and removes_as_told(master, outcome.facts)
  claim result == any piece in master.pieces {
    piece.content is :opening(_) and asks(master, outcome, piece, id)
  }

  prove every piece in master.pieces {
    if piece.content is :opening(bracket) and asks(master, outcome, piece, id) {
      option = master.brackets[bracket].option
      master.questions[id].options.has(option) and master.options[option].brackets.has(bracket)
    }
  }

  master.questions[id].options.any(option => {
    master.options[option].brackets.any(bracket => outcome.is_bracketed(master, bracket))
  })
}

// A question controls the text of its own options, and of all that some answer to it would settle.
fn try_each_option(
  master: Master,
  outcome: Outcome,
  extents: Extents,
  trials: Trials,
  id: QuestionId,
) -> OpenQuestion {
  claim result.id == id and offers_what_is_left(master, outcome, result)

  options = master.questions[id].options.filter(option => not outcome.is_ruled_out(option))
  var settled = Set.of(options), offers = List<Offer>()
  for at, option in options {
    invariant offers.map(offer => offer.option) == options[..at]

    found = trials.choose(outcome, option)
    facts = found.keys()
    if facts.first_where(fact => fact is :problem(_)) is some(problem) {
      derivation = outcome.rulebook.derivation(outcome.facts, found, problem)
      decisions = decisions_in(steps_of(derivation, outcome.rulebook, outcome.choices))
      offers.push(Offer {
        option,
        prospect: :conflicts(decisions.sorted_by(decision => decision.line)),
      })

      continue
    }

    offers.push(Offer { option, prospect: :possible })
    for fact in facts {
      if fact is :chosen(other) | :ruled_out(other) { settled.add(other) }
    }
  }

  brackets = settled.keys().flat_map(option => master.options[option].brackets)
  OpenQuestion {
    id,
    words: extents.words_within(brackets.filter(bracket => outcome.survives(bracket))),
    offers,
  }
}

// The list of questions, and after it the warnings of emptied runs.
pub fn describe_questions(master: Master, outcome: Outcome) -> Text {
  proved require is_well_formed(master) and removes_as_told(master, outcome.facts)

  list = list_questions(master, outcome, open_questions(master, outcome))
  lines = warnings(master, outcome)
  if lines.is_empty() { list } else { "{list}\n\n{lines.join("\n")}" }
}

// Each answer is written as it would be in the file of decisions.
fn list_questions(master: Master, outcome: Outcome, open: [OpenQuestion]) -> Text {
  if open.is_empty() { return "No questions are open." }

  notes = master.notes.filter(note => outcome.survives(note.inside)).group_by(note => note.question)
  var report = "Open questions, starting with those that control the most text:"
  for index, entry in open {
    question = master.questions[entry.id]
    amount = entry.words.with_noun("word", "words")
    report.add("\n\n{index + 1}. {question.name} (line {question.line}) controls {amount}")
    if notes.get(entry.id) is some(advice) {
      for note in advice { report.add("\n   Note: {note.text}") }
    }

    if question.is_blank() { report.add("\n   {question.name} = ____") }
    for offer in entry.offers {
      remark = offer.remark(master, is_last_left: entry.offers.size == 1)
      report.add("\n   {question.name} = {master.options[offer.option].name}{remark}")
    }
  }

  report
}

fn Offer.remark(self, master: Master, is_last_left: Bool) -> Text {
  match @prospect {
    :possible => if is_last_left { "  (the only option left)" } else { "" }
    :conflicts(decisions) if decisions.is_empty() => "  (would conflict with its own consequences)"
    :conflicts(decisions) => {
      "  (would conflict with {decisions.map(decision => decision.describe(master)).join(" and ")})"
    }
  }
}
