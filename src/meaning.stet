// What a master and its decisions mean, in terms that owe nothing to how it's worked out. Only
// claims use these.
part proofs/meaning

import ./decisions { Decision }
import ./inference { Reason, is_supported }
import ./master { BracketId, Effect, Mark, Master, OptionId }
import ./rules { Fact, Rule, are_faithful, covers_bracket, covers_mark, covers_option }

// An option is chosen exactly when a decision or a mark in kept text says so.
pub spec fn chooses_as_told(
  master: Master,
  decisions: [Decision],
  facts: Map<Fact, Reason>,
) -> Bool {
  every id: OptionId {
    facts.has(:chosen(id)) == (is_decided(decisions, id) or is_marked(master, facts, :requires, id))
  }
}

// It's ruled out exactly when a rival is chosen or a mark in kept text removes it.
pub spec fn rules_out_as_told(master: Master, facts: Map<Fact, Reason>) -> Bool {
  every id: OptionId {
    facts.has(:ruled_out(id))
      == (has_chosen_rival(master, facts, id) or is_marked(master, facts, :removes, id))
  }
}

// Whether something that stands directly `inside` a bracket, or outside them all, is in kept text.
pub spec fn is_in_kept_text(facts: Map<Fact, Reason>, inside: BracketId?) -> Bool {
  if inside is some(bracket) { facts.has(:kept(bracket)) } else { true }
}

// A bracket is kept exactly when its option is chosen and any bracket around it is kept.
pub spec fn keeps_as_told(master: Master, facts: Map<Fact, Reason>) -> Bool {
  every id: BracketId, bracket in master.brackets {
    facts.has(:kept(id))
      == (facts.has(:chosen(bracket.option)) and is_in_kept_text(facts, bracket.parent))
  }
}

// It's removed exactly when its option is ruled out or the bracket around it is removed.
pub spec fn removes_as_told(master: Master, facts: Map<Fact, Reason>) -> Bool {
  every id: BracketId, bracket in master.brackets {
    is_in_removed_text = bracket.parent is some(parent) and facts.has(:removed(parent))
    facts.has(:removed(id)) == (facts.has(:ruled_out(bracket.option)) or is_in_removed_text)
  }
}

// A world is any way of saying what's chosen, ruled out, kept and removed. This is whether it has
// all that the decisions lead to, though it may have more.
pub spec fn obeys_all(master: Master, decisions: [Decision], world: Map<Fact, Reason>) -> Bool {
  obeys_brackets(master, world)
    and (every decision in decisions { obeys_decision(world, decision) })
    and every mark in master.marks { obeys_mark(world, mark) }
}

pub spec fn obeys_decision(world: Map<Fact, Reason>, decision: Decision) -> Bool {
  if decision.answer is :option(id) { world.has(:chosen(id)) } else { true }
}

pub spec fn obeys_mark(world: Map<Fact, Reason>, mark: Mark) -> Bool {
  effect: Fact = match mark.effect {
    :requires => :chosen(mark.target)
    :removes => :ruled_out(mark.target)
  }

  world.has(effect) or not world.has(:kept(mark.inside))
}

// Whether a world rules out the rivals of what it chooses, and keeps and removes brackets to match.
pub spec fn obeys_brackets(master: Master, world: Map<Fact, Reason>) -> Bool {
  keeps_as_told(master, world) and removes_as_told(master, world) and every id: OptionId {
    if has_chosen_rival(master, world, id) { world.has(:ruled_out(id)) }
  }
}

// Whether `world` has everything that `facts` chooses, rules out, keeps and removes.
pub spec fn settles_no_more(facts: Map<Fact, Reason>, world: Map<Fact, Reason>) -> Bool {
  every fact, _ in facts {
    if fact is :chosen(_) | :ruled_out(_) | :kept(_) | :removed(_) { world.has(fact) }
  }
}

pub spec fn is_decided(decisions: [Decision], id: OptionId) -> Bool {
  any decision in decisions { decision.answer == :option(id) }
}

pub spec fn is_marked(
  master: Master,
  facts: Map<Fact, Reason>,
  effect: Effect,
  id: OptionId,
) -> Bool {
  any mark in master.marks {
    mark.effect == effect and mark.target == id and facts.has(:kept(mark.inside))
  }
}

spec fn has_chosen_rival(master: Master, facts: Map<Fact, Reason>, id: OptionId) -> Bool {
  any rival: OptionId { are_rivals(master, rival, id) and facts.has(:chosen(rival)) }
}

// Whether choosing `chosen` rules out `other`.
pub spec fn are_rivals(master: Master, chosen: OptionId, other: OptionId) -> Bool {
  chosen != other
    and master.options.get(Int(chosen)) is some(option)
    and master.questions.get(Int(option.question)) is some(question)
    and question.options.has(other)
}
