// The terms in which the rules of a master are shown to say just what the master says.
part of rules

// Whether each rule that settles an option or a bracket has a ground in the master.
pub spec fn are_faithful(master: Master, rules: [Rule]) -> Bool {
  every rule in rules { is_faithful(master, rule.conditions, rule.conclusion) }
}

pub spec fn is_faithful(master: Master, conditions: [Fact], conclusion: Fact) -> Bool {
  match conclusion {
    :chosen(id) => any mark in master.marks {
      mark.effect == :requires and mark.target == id and conditions.has(:kept(mark.inside))
    }
    :ruled_out(id) => (any mark in master.marks {
      mark.effect == :removes and mark.target == id and conditions.has(:kept(mark.inside))
    }) or any fact in conditions { fact is :chosen(rival) and are_rivals(master, rival, id) }
    :kept(id) => master.brackets.get(Int(id)) is some(bracket)
      and conditions.has(:chosen(bracket.option))
      and if bracket.parent is some(parent) { conditions.has(:kept(parent)) } else { true }
    :removed(id) => master.brackets.get(Int(id)) is some(bracket)
      and (conditions.has(:ruled_out(bracket.option))
        or (bracket.parent is some(parent) and conditions.has(:removed(parent))))
    :cut_off(_) | :moot(_) | :exhausted(_) | :problem(_) => true
  }
}

// Whether some rule has just these conditions. For a rule that has one, they're the same.
pub spec fn has_rule(rules: [Rule], first: Fact, last: Fact, conclusion: Fact) -> Bool {
  any rule in rules {
    rule.conclusion == conclusion
      and 1 <= rule.conditions.size <= 2
      and rule.conditions[0] == first
      and rule.conditions[rule.conditions.size - 1] == last
  }
}

pub spec fn covers_option(master: Master, rules: [Rule], id: OptionId) -> Bool {
  has_rule(rules, :chosen(id), :ruled_out(id), :problem(:chosen_but_ruled_out(id)))
    and every rival: OptionId {
      if are_rivals(master, id, rival) {
        has_rule(rules, :chosen(id), :chosen(id), :ruled_out(rival))
      }
    }
}

pub spec fn covers_bracket(rules: [Rule], id: BracketId, bracket: Bracket) -> Bool {
  has_rule(rules, :ruled_out(bracket.option), :ruled_out(bracket.option), :removed(id))
    and if bracket.parent is some(parent) {
      has_rule(rules, :removed(parent), :removed(parent), :removed(id))
        and has_rule(rules, :kept(parent), :chosen(bracket.option), :kept(id))
    } else {
      has_rule(rules, :chosen(bracket.option), :chosen(bracket.option), :kept(id))
    }
}

pub spec fn covers_mark(rules: [Rule], mark: Mark) -> Bool {
  effect: Fact = if mark.effect == :requires {
    :chosen(mark.target)
  } else {
    :ruled_out(mark.target)
  }

  has_rule(rules, :kept(mark.inside), :kept(mark.inside), effect)
}

// Each of these says that following the rules notices one part of a conflict.
pub spec fn watch_question(master: Master, rules: [Rule], id: QuestionId) -> Bool {
  every facts: Map<Fact, Reason> {
    if is_closed(rules, facts)
        and master.questions.get(Int(id)) is some(question)
        and not question.options.is_empty() {
      (if is_exhausted(master, facts, id) { facts.has(:exhausted(id)) })
        and if every option in question.options {
          not has_text(master, option) or facts.has(:cut_off(option))
        } {
          every option in question.options {
            if has_text(master, option) and facts.has(:chosen(option)) {
              facts.has(:problem(:chosen_but_cut_off(option)))
            }
          }
        }
    }
  }
}

pub spec fn watch_option(master: Master, rules: [Rule], id: OptionId) -> Bool {
  every facts: Map<Fact, Reason> {
    if is_closed(rules, facts) and is_cut_off(master, facts, id) { facts.has(:cut_off(id)) }
  }
}

pub spec fn watch_bracket(master: Master, rules: [Rule], bracket: Bracket) -> Bool {
  option = master.options.get(Int(bracket.option)) else return false
  exhausted = Fact.exhausted(option.question)
  first: Fact = if bracket.parent is some(parent) { :kept(parent) } else { exhausted }
  has_rule(rules, first, exhausted, :problem(:no_option_left(option.question)))
}

pub spec fn watch_mark(rules: [Rule], mark: Mark) -> Bool {
  mark.effect == :removes
    or has_rule(
      rules,
      :kept(mark.inside),
      :cut_off(mark.target),
      :problem(:chosen_but_cut_off(mark.target)),
    )
}

pub spec fn watch_cross_reference(master: Master, rules: [Rule], id: CrossReferenceId) -> Bool {
  every facts: Map<Fact, Reason> {
    if is_closed(rules, facts) and dangles(master, facts, id) {
      facts.has(:problem(:refers_to_removed(id)))
    }
  }
}

pub spec fn watch_everything(master: Master, rules: [Rule]) -> Bool {
  (every id: QuestionId, _ in master.questions { watch_question(master, rules, id) })
    and (every id: OptionId, _ in master.options { watch_option(master, rules, id) })
    and (every bracket in master.brackets { watch_bracket(master, rules, bracket) })
    and (every mark in master.marks { watch_mark(rules, mark) })
    and every id: CrossReferenceId, _ in master.cross_references {
      watch_cross_reference(master, rules, id)
    }
}

pub proof fn no_problem_is_missed(
  master: Master,
  rules: [Rule],
  facts: Map<Fact, Reason>,
  problem: Problem,
) {
  require is_well_formed(master), watch_everything(master, rules), is_closed(rules, facts)
  require every id: OptionId, _ in master.options { covers_option(master, rules, id) }
  require has_problem(master, facts, problem)
  claim facts.has(:problem(problem))

  if problem is :refers_to_removed(id) { prove watch_cross_reference(master, rules, id) }
}
