// Turns a master into the rules that carry a decision to its consequences. They all run forward,
// from what has been chosen, so no rule chooses an option because the others are gone.
part proofs/rules, proofs/soundness

import ./conflict_meaning { dangles, has_problem, has_text, is_cut_off, is_exhausted, is_moot }
import ./inference { Reason, is_in_order }
import ./master {
  Bracket, BracketId, CrossReferenceId, Mark, Master, OptionId, Question, QuestionId,
}
import ./meaning { are_rivals, is_closed, obeys_brackets, obeys_mark }
import ./well_formed { is_well_formed }

// An option that's neither chosen nor ruled out is undecided. A bracket that's neither kept nor
// removed waits on its own option, or on one around it.
pub type Fact =
  | chosen(OptionId)
  | ruled_out(OptionId)
  | kept(BracketId)
  | removed(BracketId)
  | cut_off(OptionId)      // All of the option's brackets stand inside removed text.
  | moot(QuestionId)       // So do all of the question's.
  | exhausted(QuestionId)  // All of the question's options are ruled out.
  | problem(Problem)

// The ways in which decisions can conflict.
pub type Problem =
  | filled_twice(QuestionId)
  | chosen_but_ruled_out(OptionId)
  | chosen_but_cut_off(OptionId)
  | no_option_left(QuestionId)
  | refers_to_removed(CrossReferenceId)

// What a rule stands for, if that's worth telling the editor.
pub type Cause = obvious | nesting(List<BracketId>) | mark(Mark)

pub type Rule = inference.Rule<Fact, Cause>

fn rule(take conditions: List<Fact>, conclusion: Fact, take cause: Cause = :obvious) -> Rule {
  Rule { conditions, conclusion, cause }
}

pub fn rules_of(master: Master) -> List<Rule> {
  proved require is_well_formed(master)
  claim are_faithful(master, result)
  claim are_sound(master, result)
  claim every id: OptionId, _ in master.options { covers_option(master, result, id) }
  claim every id: BracketId, bracket in master.brackets { covers_bracket(result, id, bracket) }
  claim every mark in master.marks { covers_mark(result, mark) }
  claim watch_everything(master, result)

  // Each loop restates what those before it have watched, which keeps the proof quick.
  var rules = List<Rule>()
  for id: QuestionId, question in master.questions {
    invariant every done: QuestionId, _ in master.questions {
      if Int(done) < id { watch_question(master, rules, done) }
    }

    if not question.is_blank() { rules.append(question_rules(master, id, question)) }
  }

  for id: OptionId, _ in master.options {
    invariant every done: QuestionId, _ in master.questions { watch_question(master, rules, done) }
    invariant every done: OptionId, _ in master.options {
      if Int(done) < id {
        covers_option(master, rules, done) and watch_option(master, rules, done)
      }
    }

    rules.append(option_rules(master, id))
  }

  for id: BracketId, _ in master.brackets {
    invariant are_faithful(master, rules)
    invariant every done: QuestionId, _ in master.questions { watch_question(master, rules, done) }
    invariant every done: OptionId, _ in master.options { watch_option(master, rules, done) }
    invariant every done in master.brackets[..id] { watch_bracket(master, rules, done) }

    rules.append(bracket_rules(master, id))
  }

  for at, mark in master.marks {
    invariant every done: QuestionId, _ in master.questions { watch_question(master, rules, done) }
    invariant every done: OptionId, _ in master.options { watch_option(master, rules, done) }
    invariant every bracket in master.brackets { watch_bracket(master, rules, bracket) }
    invariant every done in master.marks[..at] {
      covers_mark(rules, done) and watch_mark(rules, done)
    }

    rules.append(mark_rules(mark))
  }

  for id: CrossReferenceId, _ in master.cross_references {
    invariant are_faithful(master, rules) and are_sound(master, rules)
    invariant every done: QuestionId, _ in master.questions { watch_question(master, rules, done) }
    invariant every done: OptionId, _ in master.options { watch_option(master, rules, done) }
    invariant every bracket in master.brackets { watch_bracket(master, rules, bracket) }
    invariant every mark in master.marks { covers_mark(rules, mark) and watch_mark(rules, mark) }
    invariant every done: CrossReferenceId, _ in master.cross_references {
      if Int(done) < id { watch_cross_reference(master, rules, done) }
    }

    rules.append(cross_reference_rules(master, id))
  }

  rules
}

fn question_rules(master: Master, id: QuestionId, question: Question) -> List<Rule> {
  proved require is_well_formed(master) and master.questions.get(Int(id)) == question
  claim are_sound(master, result)
  claim are_faithful(master, result) and watch_question(master, result, id)

  with_text = question.options.filter(option => not master.options[option].brackets.is_empty())
  var rules: List<Rule> = [
    rule(question.options.map(option => Fact.ruled_out(option)), :exhausted(id)),
    rule(with_text.map(option => Fact.cut_off(option)), :moot(id)),
  ]

  // While some of a question is still in the copy, any of its options can be the answer, even one
  // whose own text has gone.
  for option in with_text {
    rules.push(rule([:chosen(option), :moot(id)], :problem(:chosen_but_cut_off(option))))
  }

  rules
}

fn option_rules(master: Master, id: OptionId) -> List<Rule> {
  claim are_faithful(master, result) and covers_option(master, result, id)
  claim are_sound(master, result) and watch_option(master, result, id)

  option = master.options[id]
  rivals = master.questions[option.question].options.filter(other => other != id)
  var rules = rivals.map(rival => rule([:chosen(id)], :ruled_out(rival)))
  rules.push(rule([:chosen(id), :ruled_out(id)], :problem(:chosen_but_ruled_out(id))))

  parents = option.brackets.filter_map(bracket => master.brackets[bracket].parent)
  if not parents.is_empty() and parents.size == option.brackets.size {
    rules.push(
      rule(parents.map(parent => Fact.removed(parent)), :cut_off(id), :nesting(option.brackets))
    )
  }

  rules
}

// A bracket follows its option, and the bracket around it. If it stands in kept text, its question
// needs an answer.
fn bracket_rules(master: Master, id: BracketId) -> List<Rule> {
  claim are_faithful(master, result) and covers_bracket(result, id, master.brackets[id])
  claim are_sound(master, result) and watch_bracket(master, result, master.brackets[id])

  option = master.brackets[id].option
  question = master.options[option].question
  parent = master.brackets[id].parent else return [
    rule([:ruled_out(option)], :removed(id)),
    rule([:chosen(option)], :kept(id)),
    rule([:exhausted(question)], :problem(:no_option_left(question))),
  ]

  [
    rule([:ruled_out(option)], :removed(id)),
    rule([:removed(parent)], :removed(id), :nesting([id])),
    rule([:kept(parent), :chosen(option)], :kept(id), :nesting([id])),
    rule(
      [:kept(parent), :exhausted(question)],
      :problem(:no_option_left(question)),
      :nesting([id]),
    ),
  ]
}

fn mark_rules(mark: Mark) -> List<Rule> {
  claim covers_mark(result, mark) and watch_mark(result, mark)

  Mark { effect, target, inside, .. } = mark
  match effect {
    :requires => [
      rule([:kept(inside)], :chosen(target), :mark(mark)),
      rule([:kept(inside), :cut_off(target)], :problem(:chosen_but_cut_off(target)), :mark(mark)),
    ]
    :removes => [rule([:kept(inside)], :ruled_out(target), :mark(mark))]
  }
}

// A reference chooses nothing. It only conflicts, once it's kept and its paragraph is removed.
fn cross_reference_rules(master: Master, id: CrossReferenceId) -> List<Rule> {
  claim are_faithful(master, result) and are_sound(master, result)
  claim watch_cross_reference(master, result, id)

  paragraph = master.numbers[master.target_of(id)].inside else return []
  problem = Fact.problem(:refers_to_removed(id))
  inside = master.cross_references[id].inside else return [rule([:removed(paragraph)], problem)]
  [rule([:kept(inside), :removed(paragraph)], problem)]
}
