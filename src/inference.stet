// Follows rules of the form "if all of these facts hold, so does that one". It knows nothing of
// specifications: F is a fact, and C is what a rule has to say for itself in an explanation.

pub data Rule<F: Key + Copy, C: Copy> { conditions: List<F>, conclusion: F, cause: C }

// Why a fact holds. A rule is given by its position in the rulebook.
pub type Reason = assumed | rule(Size)

// `watchers` lists the rules that have each fact as a condition, so that following a fact costs
// only as much as it leads to.
pub type Rulebook<F: Key + Copy, C: Copy> {
  pub readonly rules: List<Rule<F, C>>,
  watchers: Map<F, List<Size>>,
}
  claim every at, rule in @rules {
    every condition in rule.conditions { @watchers.has(condition) and @watchers[condition].has(at) }
  }
  claim every _, watching in @watchers {
    every at in watching { at < @rules.size }
  }

pub fn index_rules<F: Key + Copy, C: Copy>(take rules: List<Rule<F, C>>) -> Rulebook<F, C> {
  claim identical(result.rules, old rules)

  var watchers = Map<F, List<Size>>()
  for at, rule in rules {
    for condition in rule.conditions { watchers.get_or_insert(condition, []).push(at) }
  }

  Rulebook { rules, watchers }
}

// Returns the facts that `assumed` adds to those that are already known, nearest first. A rule with
// no conditions never applies.
pub fn Rulebook.follow(self, known: Map<F, Reason>, assumed: [F]) -> Map<F, Reason> {
  claim every fact in assumed { holds(known, result, fact) }

  claim if assumed.is_empty() { result.is_empty() }

  // No consequence is missed.
  claim every rule in @rules {
    if applies(rule, known, result) and any fact in rule.conditions { result.has(fact) } {
      holds(known, result, rule.conclusion)
    }
  }

  // None is made up.
  claim is_supported(@rules, known, assumed, result)

  // Each has its true reason, and comes after the facts that it rests on.
  claim reasons_fit(@rules, assumed, result) and is_in_order(@rules, known, result)

  // A circle of rules doesn't hold itself up: whatever obeys the rules has all of these facts.
  claim every world: Set<F> {
    if obeys(world, @rules, known, assumed) {
      every fact, _ in result { world.has(fact) }
    }
  }

  var found = Map<F, Reason>()
  for done, fact in assumed {
    invariant every earlier in assumed[..done] { holds(known, found, earlier) }
    invariant every earlier, _ in found { assumed.has(earlier) }

    if not known.has(fact) { found[fact] = :assumed }
  }

  // How many of each rule's first conditions hold, so that a long rule isn't read again each time.
  var met_counts = Map<Size, Size>(), next = 0
  while next < found.size {
    // The facts before `next` have been followed, and the rest are waiting their turn.
    invariant reasons_fit(@rules, assumed, found) and is_in_order(@rules, known, found)
    invariant every rule in @rules { is_settled(rule, known, found, next) }

    fact = copy found.key_at(next)
    if @watchers.get(fact) is some(watching) {
      for done, at in watching {
        invariant next < found.size and found.key_at(next) == fact
        invariant is_supported(@rules, known, assumed, found)
        invariant reasons_fit(@rules, assumed, found) and is_in_order(@rules, known, found)
        invariant are_met(@rules, met_counts, known, found)
        invariant every rule in @rules { is_settled(rule, known, found, next) }
        invariant every i in 0..done {
          0 <= watching[i] < @rules.size and is_settled(@rules[watching[i]], known, found, next + 1)
        }

        rule = @rules[at]
        if known.has(rule.conclusion) or found.has(rule.conclusion) { continue }
        met = count_met(rule.conditions, known, found, met_counts.get(at) else 0)
        if met == rule.conditions.size {
          found[rule.conclusion] = :rule(at)
        } else {
          met_counts[at] = met
        }
      }
    }

    next += 1
  }

  found
}

// Returns how many of the first conditions hold, given that `at_least` of them do.
fn count_met<F: Key + Copy>(
  conditions: [F],
  known: Map<F, Reason>,
  found: Map<F, Reason>,
  at_least: Size,
) -> Size {
  proved require at_least <= conditions.size
    and every i in 0..at_least { holds(known, found, conditions[i]) }
  claim result <= conditions.size and every i in 0..result { holds(known, found, conditions[i]) }
  claim result == conditions.size or not holds(known, found, conditions[result])

  for at in at_least..conditions.size {
    if not known.has(conditions[at]) and not found.has(conditions[at]) { return at }
  }

  conditions.size
}

pub spec fn holds<F: Key + Copy>(known: Map<F, Reason>, found: Map<F, Reason>, fact: F) -> Bool {
  known.has(fact) or found.has(fact)
}

pub spec fn applies<F: Key + Copy, C: Copy>(
  rule: Rule<F, C>,
  known: Map<F, Reason>,
  found: Map<F, Reason>,
) -> Bool {
  every condition in rule.conditions { holds(known, found, condition) }
}

pub spec fn is_supported<F: Key + Copy, C: Copy>(
  rules: [Rule<F, C>],
  known: Map<F, Reason>,
  assumed: [F],
  found: Map<F, Reason>,
) -> Bool {
  every fact, _ in found {
    assumed.has(fact)
      or any rule in rules { rule.conclusion == fact and applies(rule, known, found) }
  }
}

pub spec fn reasons_fit<F: Key + Copy, C: Copy>(
  rules: [Rule<F, C>],
  assumed: [F],
  found: Map<F, Reason>,
) -> Bool {
  every fact, reason in found {
    match reason {
      :assumed => assumed.has(fact)
      :rule(at) => at < rules.size and rules[at].conclusion == fact
    }
  }
}

pub spec fn is_in_order<F: Key + Copy, C: Copy>(
  rules: [Rule<F, C>],
  known: Map<F, Reason>,
  found: Map<F, Reason>,
) -> Bool {
  every place in 0..found.size {
    if found.value_at(place) is :rule(at) {
      at < rules.size and every condition in rules[at].conditions {
        known.has(condition) or is_followed(found, place, condition)
      }
    }
  }
}

pub spec fn obeys<F: Key + Copy, C: Copy>(
  world: Set<F>,
  rules: [Rule<F, C>],
  known: Map<F, Reason>,
  assumed: [F],
) -> Bool {
  (every fact, _ in known { world.has(fact) })
    and (every fact in assumed { world.has(fact) })
    and every rule in rules {
      if every condition in rule.conditions { world.has(condition) } { world.has(rule.conclusion) }
    }
}

spec fn are_met<F: Key + Copy, C: Copy>(
  rules: [Rule<F, C>],
  met_counts: Map<Size, Size>,
  known: Map<F, Reason>,
  found: Map<F, Reason>,
) -> Bool {
  every at, met in met_counts {
    at < rules.size
      and met <= rules[at].conditions.size
      and every i in 0..met { holds(known, found, rules[at].conditions[i]) }
  }
}

spec fn is_followed<F: Key + Copy>(found: Map<F, Reason>, count: Int, fact: F) -> Bool {
  found.position(fact) is some(at) and at < count
}

// Whether a rule has been applied, if following the first `count` facts should have applied it.
spec fn is_settled<F: Key + Copy, C: Copy>(
  rule: Rule<F, C>,
  known: Map<F, Reason>,
  found: Map<F, Reason>,
  count: Int,
) -> Bool {
  holds(known, found, rule.conclusion)
    or (every fact in rule.conditions { not is_followed(found, count, fact) })
    or any fact in rule.conditions { not known.has(fact) and not is_followed(found, count, fact) }
}

// Returns the facts that `goal` rests on, each after its own conditions, and ending with `goal`.
// It has to be in `known`, or in what `follow` added to that.
pub fn Rulebook.derivation(
  self,
  known: Map<F, Reason>,
  found: Map<F, Reason>,
  goal: F,
) -> Map<F, Reason> {
  claim result.has(goal) and is_in_order(@rules, Map(), result)
  claim every fact, reason in result { reason == (found.get(fact) else known.get(fact)) }

  var steps = Map<F, Reason>(), waiting: List<F> = [goal]
  while waiting.last() is some(fact) {
    invariant steps.has(goal) or waiting.first() == goal
    invariant is_in_order(@rules, Map(), steps)
    invariant every done, reason in steps { reason == (found.get(done) else known.get(done)) }

    reason = found.get(fact) else known[fact]
    if reason is :rule(at) and @rules[at].conditions.any(condition => not steps.has(condition)) {
      waiting.extend(@rules[at].conditions.filter(condition => not steps.has(condition)).reversed())
    } else {
      steps[fact] = reason
      _ = waiting.pop()
    }
  }

  steps
}
