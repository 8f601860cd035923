import ./helpers { resolved }

fn has_problem(found: Map<Fact, Reason>) -> Bool { found.any((fact, _) => fact is :problem(_)) }

test "a trial finds a conflict just if following all the rules does" {
  kept = each("", `{ref p}`, `{ref q} {ref q}`, `{ref q} {ref q} {ref q} {ref p}`)
  elsewhere = each("", `{ref p}`, `[d: {ref p} {ref p}]`)
  (master, outcome) = resolved(
    "{elsewhere} [a: \{removes b} [e: {kept}]] [b: \{#1 p}] [c: \{#1 q}] [d:]",
    each("", "e = yes", "d = yes"),
  )
  trials = Trials.new(outcome)
  for option: OptionId, _ in master.options {
    all = outcome.rulebook.follow(outcome.facts, [:chosen(option)])
    found = trials.choose(outcome, option)
    expect has_problem(found) == has_problem(all)
    expect has_problem(found) or found == all
  }
}
