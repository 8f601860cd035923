// Follows rules of the form "if all of these facts hold, so does that one". It knows nothing of
// specifications: F is a fact, and C is what a rule has to say for itself in an explanation.

pub data Rule<F: Key + Copy, C: Copy> { conditions: List<F>, conclusion: F, cause: C }

// Why a fact holds. A rule is given by its position in the rulebook.
pub type Reason = assumed | rule(Size)

// `watchers` lists the rules that have each fact as a condition, so that following a fact costs
// only as much as it leads to.
pub type Rulebook<F: Key + Copy, C: Copy> {
  pub readonly rules: List<Rule<F, C>>,
  watchers: Map<F, List<Size>>,
}
  claim every at, rule in @rules {
    every condition in rule.conditions { @watchers.has(condition) and @watchers[condition].has(at) }
  }

pub fn index_rules<F: Key + Copy, C: Copy>(take rules: List<Rule<F, C>>) -> Rulebook<F, C> {
  claim identical(result.rules, old rules)

  var watchers = Map<F, List<Size>>()
  for at, rule in rules {
    for condition in rule.conditions { watchers.get_or_insert(condition, []).push(at) }
  }

  Rulebook { rules, watchers }
}

// Returns the facts that `assumed` adds to those that are already known, nearest first. A rule with
// no conditions never applies.
pub fn Rulebook.follow(self, known: Map<F, Reason>, assumed: [F]) -> Map<F, Reason> {
  var found = Map<F, Reason>()
  for fact in assumed {
    if not known.has(fact) { found[fact] = :assumed }
  }

  // How many of each rule's first conditions hold, so that a long rule isn't read again each time.
  var met_counts = Map<Size, Size>(), next = 0
  while next < found.size {
    fact = found.key_at(next)
    next += 1
    for at in @watchers.get(fact) else continue {
      rule = @rules[at]
      if known.has(rule.conclusion) or found.has(rule.conclusion) { continue }
      var met = met_counts.get(at) else 0
      while rule.conditions.get(met) is some(condition)
          and (known.has(condition) or found.has(condition)) {
        met += 1
      }

      if met == rule.conditions.size {
        found[rule.conclusion] = :rule(at)
      } else {
        met_counts[at] = met
      }
    }
  }

  found
}

// Returns the facts that `goal` rests on, each after its own conditions, and ending with `goal`.
// It has to be in `known`, or in what `follow` added to that.
pub fn Rulebook.derivation(
  self,
  known: Map<F, Reason>,
  found: Map<F, Reason>,
  goal: F,
) -> Map<F, Reason> {
  var steps = Map<F, Reason>(), waiting: List<F> = [goal]
  while waiting.last() is some(fact) {
    reason = found.get(fact) else known[fact]
    if reason is :rule(at) and @rules[at].conditions.any(condition => not steps.has(condition)) {
      waiting.extend(@rules[at].conditions.filter(condition => not steps.has(condition)).reversed())
    } else {
      steps[fact] = reason
      _ = waiting.pop()
    }
  }

  steps
}
