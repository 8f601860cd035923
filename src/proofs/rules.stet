// The terms in which the rules of a master are shown to say just what the master says.
part of rules

// Whether each rule that settles an option or a bracket has a ground in the master.
pub spec fn are_faithful(master: Master, rules: [Rule]) -> Bool {
  every rule in rules { is_faithful(master, rule.conditions, rule.conclusion) }
}

pub spec fn is_faithful(master: Master, conditions: [Fact], conclusion: Fact) -> Bool {
  match conclusion {
    :chosen(id) => any mark in master.marks {
      mark.effect == :requires and mark.target == id and conditions.has(:kept(mark.inside))
    }
    :ruled_out(id) => (any mark in master.marks {
      mark.effect == :removes and mark.target == id and conditions.has(:kept(mark.inside))
    }) or any fact in conditions { fact is :chosen(rival) and are_rivals(master, rival, id) }
    :kept(id) => master.brackets.get(Int(id)) is some(bracket)
      and conditions.has(:chosen(bracket.option))
      and if bracket.parent is some(parent) { conditions.has(:kept(parent)) } else { true }
    :removed(id) => master.brackets.get(Int(id)) is some(bracket)
      and (conditions.has(:ruled_out(bracket.option))
        or (bracket.parent is some(parent) and conditions.has(:removed(parent))))
    :cut_off(_) | :moot(_) | :exhausted(_) | :problem(_) => true
  }
}

// Whether some rule has just these conditions. For a rule that has one, they're the same.
pub spec fn has_rule(rules: [Rule], first: Fact, last: Fact, conclusion: Fact) -> Bool {
  any rule in rules {
    rule.conclusion == conclusion
      and 1 <= rule.conditions.size <= 2
      and rule.conditions[0] == first
      and rule.conditions[rule.conditions.size - 1] == last
  }
}

pub spec fn covers_option(master: Master, rules: [Rule], id: OptionId) -> Bool {
  has_rule(rules, :chosen(id), :ruled_out(id), :problem(:chosen_but_ruled_out(id)))
    and every rival: OptionId {
      if are_rivals(master, id, rival) {
        has_rule(rules, :chosen(id), :chosen(id), :ruled_out(rival))
      }
    }
}

pub spec fn covers_bracket(rules: [Rule], id: BracketId, bracket: Bracket) -> Bool {
  has_rule(rules, :ruled_out(bracket.option), :ruled_out(bracket.option), :removed(id))
    and if bracket.parent is some(parent) {
      has_rule(rules, :removed(parent), :removed(parent), :removed(id))
        and has_rule(rules, :kept(parent), :chosen(bracket.option), :kept(id))
    } else {
      has_rule(rules, :chosen(bracket.option), :chosen(bracket.option), :kept(id))
    }
}

pub spec fn covers_mark(rules: [Rule], mark: Mark) -> Bool {
  effect: Fact = if mark.effect == :requires {
    :chosen(mark.target)
  } else {
    :ruled_out(mark.target)
  }

  has_rule(rules, :kept(mark.inside), :kept(mark.inside), effect)
}
