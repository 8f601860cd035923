// Shows that two files of decisions that say the same have the same outcome.
part of outcome

// Neither the order of the decisions nor a repeated one changes what's refused or settled.
pub proof fn order_is_ignored(master: Master, decisions: [Decision], others: [Decision]) {
  require is_well_formed(master), says_no_more(decisions, others), says_no_more(others, decisions)
  claim if resolve(master, decisions) returns outcome and resolve(master, others) returns other {
    settles_no_more(outcome.facts, other.facts) and settles_no_more(other.facts, outcome.facts)
  }

  claim if resolve(master, others) fails Conflicts(_) { not (resolve(master, decisions) returns _) }
}

// Whether `others` has each of the decisions, on whatever line.
pub spec fn says_no_more(decisions: [Decision], others: [Decision]) -> Bool {
  every decision in decisions {
    any other in others {
      other.question == decision.question and other.answer == decision.answer
    }
  }
}
