// Finds and reports the decisions that can't all stand.
import ./conflict_meaning {
  fills_a_blank_twice, has_problem, is_explained, obeys_steps, shows_two_answers,
}
import ./decisions { Decision }
import ./explanation { FileNames, Step, decisions_in, steps_of }
import ./inference { Reason, Rulebook }
import ./master { BracketId, Master, OptionId, QuestionId }
import ./rules { Cause, Fact, Problem, all_are_true, are_sound }

pub data Conflict { problem: Problem, steps: List<Step> }
pub data Conflicts { conflicts: List<Conflict> }

pub fn find_conflicts(
  decisions: [Decision],
  rulebook: Rulebook<Fact, Cause>,
  facts: Map<Fact, Reason>,
  choices: Map<OptionId, Decision>,
) -> List<Conflict> {
  proved require are_traceable(decisions, rulebook, facts, choices)
  claim every master: Master {
    if are_sound(master, rulebook.rules) {
      every conflict in result { is_explained(master, decisions, conflict) }
    }
  }

  claim if result.is_empty() {
    not fills_a_blank_twice(decisions) and every fact, _ in facts { fact is not :problem(_) }
  }

  claim if decisions.is_empty() and facts.is_empty() { result.is_empty() }

  var conflicts = blanks_filled_twice(decisions)
  if not facts.any((fact, _) => fact is :problem(_)) { return conflicts }

  // One removal can break thousands of references, and all but the first would be echoes.
  origins = origins_of(rulebook, facts)
  var traced = Set<Int>()
  for fact, _ in facts {
    invariant if conflicts.is_empty() {
      traced.is_empty() and every done, _ in facts { _rest.has(done) or done is not :problem(_) }
    }

    if fact is :problem(problem) and not traced.has(origins[fact]) {
      traced.add(origins[fact])
      conflicts.push(trace_back(decisions, rulebook, facts, choices, problem))
    }
  }

  without_echoes(conflicts)
}

// Gives each fact a number, which facts only share if they rest on the same decisions.
fn origins_of(rulebook: Rulebook<Fact, Cause>, facts: Map<Fact, Reason>) -> Map<Fact, Int> {
  var origins = Map<Fact, Int>(), mixtures = Map<List<Int>, Int>()
  for fact, reason in facts {
    var origin: Int = origins.size
    if reason is :rule(at) {
      var sources = rulebook.rules[at].conditions.map(condition => origins[condition]).sorted()
      sources.dedup()
      origin = if sources is [only] { only } else { mixtures.get_or_insert(sources, origin) }
    }

    origins[fact] = origin
  }

  origins
}

// Whether each fact's reason is a rule that concludes it, or one of the decisions.
spec fn are_traceable(
  decisions: [Decision],
  rulebook: Rulebook<Fact, Cause>,
  facts: Map<Fact, Reason>,
  choices: Map<OptionId, Decision>,
) -> Bool {
  (every id, decision in choices { decision.answer == :option(id) and decisions.has(decision) })
    and every fact, reason in facts {
      match reason {
        :assumed => fact is :chosen(id) and choices.has(id)
        :rule(at) => rulebook.rules.get(at)?.conclusion == fact
      }
    }
}

// Only the claims read `_decisions`.
fn trace_back(
  _decisions: [Decision],
  rulebook: Rulebook<Fact, Cause>,
  facts: Map<Fact, Reason>,
  choices: Map<OptionId, Decision>,
  problem: Problem,
) -> Conflict {
  proved require are_traceable(_decisions, rulebook, facts, choices)
    and facts.has(:problem(problem))
  claim every master: Master {
    if are_sound(master, rulebook.rules) { is_explained(master, _decisions, result) }
  }

  derivation = rulebook.derivation(facts, Map(), :problem(problem))
  steps = steps_of(derivation, rulebook, choices)
  prove every master: Master {
    every world: Map<Fact, Reason> {
      if are_sound(master, rulebook.rules) and obeys_steps(master, steps, world) {
        has_problem(master, world, problem)
      }
    }
  } by {
    all_are_true(master, rulebook.rules, derivation, world)
  }

  Conflict { problem, steps }
}

fn blanks_filled_twice(decisions: [Decision]) -> List<Conflict> {
  claim result.is_empty() == not fills_a_blank_twice(decisions)
  claim every conflict in result { shows_two_answers(decisions, conflict) }

  var first_decisions = Map<QuestionId, Decision>(), conflicts = List<Conflict>()
  for at, decision in decisions {
    invariant every id, first in first_decisions {
      first.question == id and first.answer is :text(_) and decisions.has(first)
    }

    invariant if conflicts.is_empty() {
      every done in decisions[..at] {
        if done.answer is :text(_) { first_decisions.get(done.question)?.answer == done.answer }
      }
    }

    if decision.answer is not :text(_) { continue }
    first = first_decisions.get_or_insert(decision.question, decision)
    if first.answer != decision.answer {
      steps: List<Step> = [:decision(first), :decision(decision)]
      conflicts.push(Conflict { problem: :filled_twice(decision.question), steps })
    }
  }

  conflicts
}

fn Conflict.decision_lines(self) -> List<Int> {
  decisions_in(@steps).map(decision => decision.line).sorted()
}

// One conflict sets off others further on. A conflict is left out if it involves all the decisions
// of another, and the rest are put in the order of the file of decisions.
fn without_echoes(conflicts: [Conflict]) -> List<Conflict> {
  claim result.is_empty() == conflicts.is_empty()
  claim every conflict in result { conflicts.has(conflict) }

  var reported = List<(List<Int>, Conflict)>()
  with_lines = conflicts.map(conflict => (conflict.decision_lines(), conflict))
  var uses = Map<Int, Int>()
  for line in with_lines.flat_map(((lines, _)) => lines) { uses.increment(line) }

  // The lines of each reported conflict are filed under the rarest of them, so few are compared.
  var filed = Map<Int, List<List<Int>>>()
  for at, (lines, conflict) in with_lines.sorted_by(((lines, _)) => lines.size) {
    invariant if reported.is_empty() { at == 0 and filed.is_empty() }
    invariant every earlier in reported { conflicts.has(earlier.1) }

    involved = Set.of(lines)
    is_echo = lines.any(key => {
      filed.get(key) is some(earlier)
        and earlier.any(other => other.all(line => involved.has(line)))
    })

    if is_echo { continue }

    rarest = lines.min_by(line => uses[line]) else panic("nothing conflicts without a decision")
    filed.get_or_insert(rarest, []).push(lines)
    reported.push((lines, conflict))
  }

  reported.sorted_by(((lines, _)) => lines[..]).map(((_, conflict)) => conflict)
}

fn headline(master: Master, problem: Problem) -> Text {
  match problem {
    :filled_twice(id) => "{master.questions[id].name} has two answers"
    :chosen_but_ruled_out(id) => "{master.label(id)} is both chosen and ruled out"
    :chosen_but_cut_off(id) => "{master.label(id)} is chosen, but the text around it is removed"
    :no_option_left(id) => "every option of {master.questions[id].name} is removed"
    :refers_to_removed(id) =>
      "{master.cross_references[id].name} is referred to, but its paragraph is removed"
  }
}

// A reference and its number aren't among a conflict's steps, so they're shown after those.
fn places(master: Master, names: FileNames, problem: Problem) -> List<Text> {
  :refers_to_removed(id) = problem else return []
  reference = master.cross_references[id]
  number = master.numbers[master.target_of(id)]
  [
    "{names.master}:{reference.line}: the reference stands {position(master, reference.inside)}",
    "{names.master}:{number.line}: its paragraph stands {position(master, number.inside)}",
  ]
}

fn position(master: Master, inside: BracketId?) -> Text {
  bracket = inside else return "outside every bracket"
  "inside {master.label(master.brackets[bracket].option)}"
}

pub fn Conflicts.describe(self, master: Master, names: FileNames) -> Text {
  @conflicts
    .map(conflict => {
      steps = conflict.steps.map(step => step.describe(master, names))
      lines = steps + places(master, names, conflict.problem)
      "Conflict: {headline(master, conflict.problem)}.\n  {lines.join("\n  ")}"
    })
    .join("\n\n")
}
