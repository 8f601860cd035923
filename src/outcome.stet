// What follows from a master and its decisions.
part proofs/outcome

import ./conflict_meaning { fills_a_blank_twice, has_problem, is_explained }
import ./conflicts { Conflicts, find_conflicts }
import ./decisions { Decision }
import ./explanation { FileNames, steps_of }
import ./inference { Reason, Rulebook, index_rules }
import ./master { BracketId, Master, OptionId, QuestionId }
import ./meaning {
  chooses_as_told, closure_has_its_meaning, is_decided, keeps_as_told, obeys_all, removes_as_told,
  rules_out_as_told, settles_no_more,
}
import ./rules { Cause, Fact, Problem, all_are_true, no_problem_is_missed, rules_of }
import ./well_formed { is_well_formed }

pub type Outcome {
  pub readonly rulebook: Rulebook<Fact, Cause>,
  pub readonly facts: Map<Fact, Reason>,
  // The first decision to give each answer.
  pub readonly choices: Map<OptionId, Decision>,
  pub readonly fillings: Map<QuestionId, Decision>,
}
  claim every _, filling in @fillings { filling.answer is :text(_) }

// Fails if the decisions conflict.
pub fn resolve(master: Master, decisions: [Decision]) -> Outcome {
  proved require is_well_formed(master)
  claim if succeeds { chooses_as_told(master, decisions, result.facts) }
  claim if succeeds { rules_out_as_told(master, result.facts) }
  claim if succeeds {
    keeps_as_told(master, result.facts) and removes_as_told(master, result.facts)
  }

  // The outcome has all that the decisions lead to, and only what every such world has. So a circle
  // of marks can't set itself off.
  claim if succeeds { obeys_all(master, decisions, result.facts) }
  claim if succeeds {
    every world: Map<Fact, Reason> {
      if obeys_all(master, decisions, world) { settles_no_more(result.facts, world) }
    }
  }

  // No kind of conflict gets through.
  claim if succeeds {
    not fills_a_blank_twice(decisions)
      and every problem: Problem { not has_problem(master, result.facts, problem) }
  }

  // Decisions are only refused if there's no way to obey them all without a conflict.
  claim if fails and not fills_a_blank_twice(decisions) {
    every world: Map<Fact, Reason> {
      if obeys_all(master, decisions, world) {
        any problem: Problem { has_problem(master, world, problem) }
      }
    }
  }

  // A refusal shows at least one conflict, and the decisions and marks that lead to each.
  claim if fails Conflicts(report) {
    not report.conflicts.is_empty()
      and every conflict in report.conflicts { is_explained(master, decisions, conflict) }
  }

  // A blank is filled with the answer that each of its decisions gives, and with nothing else.
  claim if succeeds {
    every decision in decisions {
      if decision.answer is :text(_) {
        result.fillings.get(decision.question)?.answer == decision.answer
      }
    }
  }

  claim if succeeds {
    every id, filling in result.fillings { filling.question == id and decisions.has(filling) }
  }

  // With no decisions, nothing is settled and nothing conflicts.
  claim if decisions.is_empty() { succeeds and result.facts.is_empty() }

  var choices = Map<OptionId, Decision>(), fillings = Map<QuestionId, Decision>()
  for at, decision in decisions {
    invariant every id: OptionId { choices.has(id) == is_decided(decisions[..at], id) }
    invariant every id, filling in fillings {
      filling.question == id and filling.answer is :text(_) and decisions.has(filling)
    }

    invariant every done in decisions[..at] {
      if done.answer is :text(_) { fillings.has(done.question) }
    }

    match decision.answer {
      :option(id) => _ = choices.get_or_insert(id, decision)
      :text(_) => _ = fillings.get_or_insert(decision.question, decision)
    }
  }

  rulebook = index_rules(rules_of(master))
  assumed = choices.keys().map(id => Fact.chosen(id))
  facts = rulebook.follow(Map(), assumed)
  proof closure_has_its_meaning(master, decisions, rulebook.rules, assumed, facts)
  prove every problem: Problem {
    if has_problem(master, facts, problem) { facts.has(:problem(problem)) }
  } by {
    no_problem_is_missed(master, rulebook.rules, facts, problem)
  }

  prove every world: Map<Fact, Reason> {
    if obeys_all(master, decisions, world) { settles_no_more(facts, world) }
  } by {
    all_are_true(master, rulebook.rules, facts, world)
  }

  conflicts = find_conflicts(decisions, rulebook, facts, choices)
  if not conflicts.is_empty() { fail Conflicts { conflicts } }
  Outcome { rulebook, facts, choices, fillings }
}

pub fn Outcome.is_chosen(self, option: OptionId) -> Bool { @facts.has(:chosen(option)) }
pub fn Outcome.is_ruled_out(self, option: OptionId) -> Bool { @facts.has(:ruled_out(option)) }

// Whether text that stands directly inside this bracket, or outside all of them, is in the copy.
pub fn Outcome.survives(self, inside: BracketId?) -> Bool {
  bracket = inside else return true
  not @facts.has(:removed(bracket))
}

// Whether a bracket is printed with its brackets on.
pub fn Outcome.is_bracketed(self, master: Master, bracket: BracketId) -> Bool {
  @survives(bracket) and not @is_chosen(master.brackets[bracket].option)
}

// Lists the marks that settled an option, each after the one that set it off.
pub fn Outcome.describe_consequences(self, master: Master, names: FileNames) -> Text {
  marks = steps_of(@facts, @rulebook, @choices).filter(step => step is :mark(_))
  marks.map(step => "{step.describe(master, names)}\n").join("")
}
