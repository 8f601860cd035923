// Turns a master into the rules that carry a decision to its consequences. They all run forward,
// from what has been chosen, so no rule chooses an option because the others are gone.
import ./inference
import ./master { Bracket, BracketId, Mark, Master, OptionId }

// An option that's neither chosen nor ruled out is undecided. A bracket that's neither kept nor
// removed waits on its own option, or on one around it.
pub type Fact = chosen(OptionId) | ruled_out(OptionId) | kept(BracketId) | removed(BracketId)

// What a rule stands for, if that's worth telling the editor.
pub type Cause = obvious | nesting(BracketId) | mark(Mark)

pub type Rule = inference.Rule<Fact, Cause>

fn rule(take conditions: List<Fact>, conclusion: Fact, cause: Cause = :obvious) -> Rule {
  Rule { conditions, conclusion, cause }
}

pub fn rules_of(master: Master) -> List<Rule> {
  var rules = List<Rule>()
  for id: OptionId, _ in master.options { rules.append(option_rules(master, id)) }
  for id: BracketId, bracket in master.brackets { rules.append(bracket_rules(id, bracket)) }
  rules.append(master.marks.map(mark_rule))
  rules
}

// Choosing an option rules out its rivals.
fn option_rules(master: Master, id: OptionId) -> List<Rule> {
  rivals = master.questions[master.options[id].question].options.filter(other => other != id)
  rivals.map(rival => rule([:chosen(id)], :ruled_out(rival)))
}

// A bracket follows its option, and the bracket around it.
fn bracket_rules(id: BracketId, bracket: Bracket) -> List<Rule> {
  removal = rule([:ruled_out(bracket.option)], :removed(id))
  parent = bracket.parent else return [removal, rule([:chosen(bracket.option)], :kept(id))]
  [
    removal,
    rule([:removed(parent)], :removed(id), :nesting(id)),
    rule([:kept(parent), :chosen(bracket.option)], :kept(id), :nesting(id)),
  ]
}

fn mark_rule(mark: Mark) -> Rule {
  conclusion: Fact = match mark.effect {
    :requires => :chosen(mark.target)
    :removes => :ruled_out(mark.target)
  }

  rule([:kept(mark.inside)], conclusion, :mark(mark))
}
