// What it means for decisions to conflict, in terms that owe nothing to how conflicts are found.
// Only claims use these.
import ./conflicts { Conflict }
import ./decisions { Decision }
import ./explanation { Step }
import ./inference { Reason }
import ./master { CrossReferenceId, Master, OptionId, QuestionId }
import ./meaning { is_in_kept_text, is_marked, obeys_brackets, obeys_decision, obeys_mark }
import ./rules { Fact, Problem }

// Whether a conflict shows real decisions and marks, and those alone are enough to cause it.
pub spec fn is_explained(master: Master, decisions: [Decision], conflict: Conflict) -> Bool {
  if conflict.problem is :filled_twice(_) { return shows_two_answers(decisions, conflict) }
  (every step in conflict.steps { is_given(master, decisions, step) })
    and every world: Map<Fact, Reason> {
      if obeys_steps(master, conflict.steps, world) { has_problem(master, world, conflict.problem) }
    }
}

pub spec fn shows_two_answers(decisions: [Decision], conflict: Conflict) -> Bool {
  conflict.steps is [:decision(first), :decision(second)]
    and decisions.has(first)
    and decisions.has(second)
    and disagree(first, second)
    and conflict.problem == :filled_twice(first.question)
}

spec fn is_given(master: Master, decisions: [Decision], step: Step) -> Bool {
  match step {
    :decision(decision) => decisions.has(decision)
    :mark(mark) => master.marks.has(mark)
    :nesting(_) => true
  }
}

pub spec fn obeys_steps(master: Master, steps: [Step], world: Map<Fact, Reason>) -> Bool {
  obeys_brackets(master, world) and every step in steps {
    match step {
      :decision(decision) => obeys_decision(world, decision)
      :mark(mark) => obeys_mark(world, mark)
      :nesting(_) => true
    }
  }
}

// Whether two decisions give one blank different answers.
pub spec fn disagree(first: Decision, second: Decision) -> Bool {
  first.question == second.question
    and first.answer is :text(one)
    and second.answer is :text(other)
    and one != other
}

pub spec fn fills_a_blank_twice(decisions: [Decision]) -> Bool {
  any first in decisions {
    any second in decisions { disagree(first, second) }
  }
}

// This reads only what `facts` says is chosen, ruled out, kept and removed.
pub spec fn has_problem(master: Master, facts: Map<Fact, Reason>, problem: Problem) -> Bool {
  match problem {
    :filled_twice(_) => false
    :chosen_but_ruled_out(id) =>
      Int(id) < master.options.size and facts.has(:chosen(id)) and facts.has(:ruled_out(id))
    :chosen_but_cut_off(id) => facts.has(:chosen(id))
      and is_cut_off(master, facts, id)
      and (is_moot(master, facts, master.options[id].question)
        or is_marked(master, facts, :requires, id))
    :no_option_left(id) =>
      is_exhausted(master, facts, id) and has_bracket_in_kept_text(master, facts, id)
    :refers_to_removed(id) => dangles(master, facts, id)
  }
}

pub spec fn has_text(master: Master, id: OptionId) -> Bool {
  master.options.get(Int(id)) is some(option) and not option.brackets.is_empty()
}

// Whether an option has text, and all of it stands inside removed text.
pub spec fn is_cut_off(master: Master, facts: Map<Fact, Reason>, id: OptionId) -> Bool {
  master.options.get(Int(id)) is some(option)
    and not option.brackets.is_empty()
    and every bracket in option.brackets {
      master.brackets.get(Int(bracket))?.parent is some(parent) and facts.has(:removed(parent))
    }
}

// Whether that's so of all the text of a question.
pub spec fn is_moot(master: Master, facts: Map<Fact, Reason>, id: QuestionId) -> Bool {
  master.questions.get(Int(id)) is some(question) and every option in question.options {
    is_cut_off(master, facts, option) or not has_text(master, option)
  }
}

pub spec fn is_exhausted(master: Master, facts: Map<Fact, Reason>, id: QuestionId) -> Bool {
  master.questions.get(Int(id)) is some(question)
    and every option in question.options { facts.has(:ruled_out(option)) }
}

// Whether a question has a bracket in kept text.
spec fn has_bracket_in_kept_text(master: Master, facts: Map<Fact, Reason>, id: QuestionId) -> Bool {
  any bracket in master.brackets {
    master.options.get(Int(bracket.option))?.question == id
      and is_in_kept_text(facts, bracket.parent)
  }
}

// Whether a reference is in kept text, and the number that it names is in removed text.
pub spec fn dangles(master: Master, facts: Map<Fact, Reason>, id: CrossReferenceId) -> Bool {
  master.cross_references.get(Int(id)) is some(reference)
    and master.number_ids.get(reference.name) is some(target)
    and master.numbers.get(Int(target))?.inside is some(paragraph)
    and facts.has(:removed(paragraph))
    and is_in_kept_text(facts, reference.inside)
}
