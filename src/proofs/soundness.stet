// Shows that following a master's rules only leads to what's true of every world that obeys the
// decisions and marks that were used.
part of rules

pub spec fn is_true(master: Master, world: Map<Fact, Reason>, fact: Fact) -> Bool {
  match fact {
    :chosen(_) | :ruled_out(_) | :kept(_) | :removed(_) => world.has(fact)
    :cut_off(id) => is_cut_off(master, world, id)
    :moot(id) => is_moot(master, world, id)
    :exhausted(id) => is_exhausted(master, world, id)
    :problem(problem) => has_problem(master, world, problem)
  }
}

pub spec fn are_sound(master: Master, rules: [Rule]) -> Bool {
  every rule in rules {
    is_sound(master, rule.conditions, rule.conclusion, rule.cause)
  }
}

// A rule may only rely on a mark if it gives that mark as its cause.
pub spec fn is_sound(master: Master, conditions: [Fact], conclusion: Fact, cause: Cause) -> Bool {
  (if cause is :mark(mark) { master.marks.has(mark) } else { true })
    and conclusion is not :problem(:filled_twice(_))
    and every world: Map<Fact, Reason> {
      if obeys_brackets(master, world)
          and obeys_cause(world, cause)
          and every fact in conditions { is_true(master, world, fact) } {
        is_true(master, world, conclusion)
      }
    }
}

pub spec fn obeys_cause(world: Map<Fact, Reason>, cause: Cause) -> Bool {
  if cause is :mark(mark) { obeys_mark(world, mark) } else { true }
}

// Whether a world obeys each decision and mark that's the reason for one of the facts.
pub spec fn obeys_reasons(
  rules: [Rule],
  facts: Map<Fact, Reason>,
  world: Map<Fact, Reason>,
) -> Bool {
  every fact, reason in facts {
    match reason {
      :assumed => fact is :chosen(_) and world.has(fact)
      :rule(at) =>
        rules.get(at) is some(rule) and rule.conclusion == fact and obeys_cause(world, rule.cause)
    }
  }
}

pub proof fn all_are_true(
  master: Master,
  rules: [Rule],
  facts: Map<Fact, Reason>,
  world: Map<Fact, Reason>,
) {
  require are_sound(master, rules), is_in_order(rules, Map(), facts)
  require obeys_brackets(master, world), obeys_reasons(rules, facts, world)
  claim every fact, _ in facts { is_true(master, world, fact) }

  first_are_true(master, rules, facts, world, facts.size)
}

proof fn first_are_true(
  master: Master,
  rules: [Rule],
  facts: Map<Fact, Reason>,
  world: Map<Fact, Reason>,
  count: Int,
) {
  require are_sound(master, rules), is_in_order(rules, Map(), facts)
  require obeys_brackets(master, world), obeys_reasons(rules, facts, world)
  require 0 <= count <= facts.size
  claim every place in 0..count { is_true(master, world, facts.key_at(place)) }

  if count > 0 { first_are_true(master, rules, facts, world, count - 1) }
}
