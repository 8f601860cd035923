// Says why a fact holds, in terms of lines that the editor can look at.
import ./decisions { Decision }
import ./inference { Reason, Rulebook }
import ./master { BracketId, Mark, Master, OptionId }
import ./rules { Cause, Fact }

pub type Step = decision(Decision) | mark(Mark) | nesting(BracketId)

pub data FileNames { master: Text, decisions: Text }

// Turns a derivation into the decisions, marks and nestings that it used, each once. An option that
// was only being tried out has no decision, and so no step.
pub fn steps_of(
  derivation: Map<Fact, Reason>,
  rulebook: Rulebook<Fact, Cause>,
  choices: Map<OptionId, Decision>,
) -> List<Step> {
  claim every fact, reason in derivation {
    if step_for(fact, reason, rulebook, choices) is some(step) { result.has(step) }
  }

  claim every step in result {
    step is :nesting(_)
      or any fact, reason in derivation { step_for(fact, reason, rulebook, choices) == step }
  }

  var steps = Set<Step>()
  for fact, reason in derivation {
    invariant every done, why in derivation {
      if not _rest.has(done) and step_for(done, why, rulebook, choices) is some(step) {
        steps.has(step)
      }
    }

    invariant every step in steps {
      step is :nesting(_)
        or any done, why in derivation { step_for(done, why, rulebook, choices) == step }
    }

    match reason {
      :assumed => if fact is :chosen(option) and choices.get(option) is some(decision) {
        steps.add(:decision(decision))
      }
      :rule(at) => match rulebook.rules[at].cause {
        :obvious => {}
        :nesting(brackets) => steps.extend(brackets.map(bracket => Step.nesting(bracket)))
        :mark(mark) => steps.add(:mark(mark))
      }
    }
  }

  steps.keys()
}

// The decision or the mark that's the reason for a fact, if one is.
pub spec fn step_for(
  fact: Fact,
  reason: Reason,
  rulebook: Rulebook<Fact, Cause>,
  choices: Map<OptionId, Decision>,
) -> Step? {
  match reason {
    :assumed if fact is :chosen(option) and choices.get(option) is some(decision) =>
      Step.decision(decision)
    :rule(at) if rulebook.rules.get(at)?.cause is some(:mark(mark)) => Step.mark(mark)
    else => none
  }
}

pub fn decisions_in(steps: [Step]) -> List<Decision> {
  steps.filter_map(step => if step is :decision(decision) { decision } else { none })
}

pub fn Step.describe(self, master: Master, names: FileNames) -> Text {
  match self {
    :decision(decision) => "{names.decisions}:{decision.line}: {decision.describe(master)}"
    :mark(mark) => {
      source = master.label(master.brackets[mark.inside].option)
      "{names.master}:{mark.line}: {source} {mark.effect.name} {master.label(mark.target)}"
    }
    :nesting(id) => {
      bracket = master.brackets[id]
      parent =
        master.brackets[bracket.parent else panic("only a nested bracket has a nesting rule")]
      "{names.master}:{bracket.line}: {master.label(bracket.option)} stands inside {master.label(parent.option)}"
    }
  }
}
