// Shows that following a master's rules gives the master's meaning.
part of meaning

pub spec fn is_closed(rules: [Rule], facts: Map<Fact, Reason>) -> Bool {
  every rule in rules {
    if rule.conditions.size > 0 and every fact in rule.conditions { facts.has(fact) } {
      facts.has(rule.conclusion)
    }
  }
}

pub proof fn closure_has_its_meaning(
  master: Master,
  decisions: [Decision],
  rules: [Rule],
  assumed: [Fact],
  facts: Map<Fact, Reason>,
) {
  require are_faithful(master, rules),
    is_closed(rules, facts),
    is_supported(rules, Map(), assumed, facts)
  require every id: OptionId, _ in master.options { covers_option(master, rules, id) }
  require every id: BracketId, bracket in master.brackets { covers_bracket(rules, id, bracket) }
  require every mark in master.marks { covers_mark(rules, mark) }
  require every fact in assumed { fact is :chosen(_) and facts.has(fact) }
  require every id: OptionId { assumed.has(:chosen(id)) == is_decided(decisions, id) }
  claim chooses_as_told(master, decisions, facts), rules_out_as_told(master, facts)
  claim keeps_as_told(master, facts), removes_as_told(master, facts)

  facts_have_grounds(master, rules, assumed, facts)
}

proof fn facts_have_grounds(
  master: Master,
  rules: [Rule],
  assumed: [Fact],
  facts: Map<Fact, Reason>,
) {
  require are_faithful(master, rules), is_supported(rules, Map(), assumed, facts)
  require every fact in assumed { fact is :chosen(_) }
  claim every id: OptionId {
    if facts.has(:chosen(id)) {
      assumed.has(:chosen(id)) or is_marked(master, facts, :requires, id)
    }
  }

  claim every id: OptionId {
    if facts.has(:ruled_out(id)) {
      has_chosen_rival(master, facts, id) or is_marked(master, facts, :removes, id)
    }
  }

  claim every id: BracketId, bracket in master.brackets {
    if facts.has(:kept(id)) {
      facts.has(:chosen(bracket.option)) and is_in_kept_text(facts, bracket.parent)
    }
  }

  claim every id: BracketId, bracket in master.brackets {
    if facts.has(:removed(id)) {
      facts.has(:ruled_out(bracket.option))
        or (bracket.parent is some(parent) and facts.has(:removed(parent)))
    }
  }
}
