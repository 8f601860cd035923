// Tries out answers. Thousands of them may each remove a paragraph that thousands of references
// name, so the rules of references aren't followed with the others, but looked up afterward.
import ./inference { Reason, Rulebook, index_rules }
import ./master { OptionId }
import ./outcome { Outcome }
import ./rules { Cause, Fact, Rule }

// Rules are given by their positions in the outcome's rulebook.
pub type Trials {
  // That rulebook with the rules of references turned off, if it has any.
  others: Rulebook<Fact, Cause>? = none,
  last_needed: Map<Fact, Size> = Map(),    // A reference's rule that only lacks this fact.
  waiting: Map<Fact, List<Size>> = Map(),  // Those that lack this fact and another.
}

fn is_for_reference(rule: Rule) -> Bool { rule.conclusion is :problem(:refers_to_removed(_)) }

pub fn Trials.new(outcome: Outcome) -> Trials {
  var trials = Trials {}
  if not outcome.rulebook.rules.any(is_for_reference) { return trials }

  var rules = copy outcome.rulebook.rules
  for at, rule in outcome.rulebook.rules {
    if not is_for_reference(rule) { continue }
    rules[at].conditions.clear()
    lacking = rule.conditions.filter(fact => not outcome.facts.has(fact))
    if lacking is [last] {
      _ = trials.last_needed.get_or_insert(last, at)
    } else {
      for fact in lacking { trials.waiting.get_or_insert(fact, []).push(at) }
    }
  }

  trials.others = index_rules(rules)
  trials
}

// Returns the facts that choosing an option would add, with just one of any references it'd break.
pub fn Trials.choose(self, outcome: Outcome, option: OptionId) -> Map<Fact, Reason> {
  others = @others else return outcome.rulebook.follow(outcome.facts, [:chosen(option)])
  var found = others.follow(outcome.facts, [:chosen(option)])
  rules = outcome.rulebook.rules
  if @broken_reference(rules, found) is some(at) { found[rules[at].conclusion] = :rule(at) }
  found
}

fn Trials.broken_reference(self, rules: [Rule], found: Map<Fact, Reason>) -> Size? {
  var kept = List<Fact>(), removed = List<Fact>()
  for fact, _ in found {
    if @last_needed.get(fact) is some(at) { return at }
    if not @waiting.has(fact) { continue }
    if fact is :kept(_) { kept.push(fact) } else { removed.push(fact) }
  }

  // Each of the other rules waits on a fact of both kinds, so the shorter search finds it too.
  facts = if @count_waiting(kept) <= @count_waiting(removed) { kept } else { removed }
  waiting = facts.flat_map(fact => @waiting[fact])
  try waiting.first_where(at => rules[at].conditions.all(fact => found.has(fact)))
}

fn Trials.count_waiting(self, facts: [Fact]) -> Int { facts.sum(fact => @waiting[fact].size) }
