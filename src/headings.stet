// Finds the headings that go with their entries.
part proofs/headings

import ./heading_meaning {
  drops_safely, has_lost_entry, holds_on_to, is_kept_reference, is_needed, keeps_heading,
  leads_up_to,
}
import ./inference { Reason, Rule, index_rules }
import ./listing { Listing }
import ./master { Master, Number, NumberId, Piece }
import ./numbering { is_in_copy }
import ./outcome { Outcome }
import ./well_formed { is_well_formed }
import ./well_numbered { is_well_numbered, parents_are_nearest }

// The number `to` stays for as long as `from` is printed.
data Tie { from: NumberId, to: NumberId }

// The `spared` ones stay regardless.
pub fn headings_to_drop(
  master: Master,
  outcome: Outcome,
  cited: Set<Text>,
  spared: Set<NumberId>,
) -> Set<NumberId> {
  proved require is_well_formed(master) and is_well_numbered(master)
  claim drops_safely(master, outcome, Listing { cited, dropped: result })

  // No heading stays without a reason.
  claim every id: NumberId, _ in master.numbers {
    if has_lost_entry(master, cited, id) and not result.has(id) {
      spared.has(id) or is_needed(master, outcome, Listing { cited, dropped: result }, id)
    }
  }

  candidates = headings_that_lost_entries(master, cited)
  if candidates.is_empty() { return Set() }

  sure = sure_to_stay(master, outcome, cited, candidates) + spared.keys()
  ties = ties_of(master, outcome, cited)
  staying = follow_ties(ties, sure)
  dropped = Set.of(candidates.keys().filter(id => not staying.has(id)))
  spec widest = Listing { cited, dropped: candidates }
  prove every id: NumberId {
    dropped.has(id) == (candidates.has(id) and not staying.has(id))
  }

  prove every id: NumberId, _ in master.numbers {
    if is_sure(master, outcome, widest, id) { staying.has(id) }
  }

  prove every tie: Tie {
    if is_tie(master, outcome, cited, tie) and staying.has(tie.from) { staying.has(tie.to) }
  }

  prove every id in candidates { Int(id) < master.numbers.size }
  prove every id in candidates {
    if sure.has(id) { spared.has(id) or is_sure(master, outcome, widest, id) }
  }

  prove every id in dropped {
    not is_needed(master, outcome, Listing { cited, dropped }, id)
  } by {
    what_is_needed_stays(master, outcome, widest, staying, dropped, id)
  }

  prove every id in candidates {
    dropped.has(id) or spared.has(id) or is_needed(master, outcome, Listing { cited, dropped }, id)
  } by {
    what_stays_is_needed(master, outcome, widest, ties, staying, dropped, id)
  }

  dropped
}

// The numbers that stay even if all the other `candidates` go.
fn sure_to_stay(
  master: Master,
  outcome: Outcome,
  cited: Set<Text>,
  candidates: Set<NumberId>,
) -> List<NumberId> {
  claim every id: NumberId, _ in master.numbers {
    result.has(id) == is_sure(master, outcome, Listing { cited, dropped: candidates }, id)
  }

  var staying = List<NumberId>()
  for id: NumberId, number in master.numbers {
    // This keeps the proof quick.
    invariant every done: NumberId {
      staying.has(done)
        == (Int(done) < id
          and is_in_copy(master, outcome, Listing { cited, dropped: candidates }, Int(done)))
    }

    if is_left(outcome, cited, number) and not candidates.has(id) { staying.push(id) }
  }

  for piece in master.pieces {
    if heading_kept_by(master, outcome, cited, piece) is some(id) { staying.push(id) }

    may_go = piece.place is :in_heading(id) and candidates.has(id)
    if not may_go and kept_target(master, outcome, piece) is some(target) { staying.push(target) }
  }

  staying
}

// A number that's printed keeps its parent, and whatever its kept text refers to.
fn ties_of(master: Master, outcome: Outcome, cited: Set<Text>) -> List<Tie> {
  claim every tie: Tie { result.has(tie) == is_tie(master, outcome, cited, tie) }

  var ties = List<Tie>()
  for from: NumberId, number in master.numbers {
    if is_left(outcome, cited, number) and number.parent is some(to) { ties.push(Tie { from, to }) }
  }

  for piece in master.pieces {
    if piece.place is :in_heading(from) and kept_target(master, outcome, piece) is some(to) {
      ties.push(Tie { from, to })
    }
  }

  ties
}

// Returns the numbers in `start`, and all that they're tied to, however indirectly.
fn follow_ties(ties: [Tie], start: [NumberId]) -> Map<NumberId, Reason> {
  claim every id in start { result.has(id) }
  claim every tie in ties {
    if result.has(tie.from) { result.has(tie.to) }
  }

  claim every id, _ in result {
    start.has(id) or any tie in ties { tie.to == id and result.has(tie.from) }
  }

  rules = ties.map(tie => Rule { conditions: [tie.from], conclusion: tie.to, cause: tie })
  index_rules(rules).follow(Map(), start)
}

// The headings that have a number under them, at any depth, that goes with its entry.
fn headings_that_lost_entries(master: Master, cited: Set<Text>) -> Set<NumberId> {
  proved require parents_are_nearest(master.numbers)
  claim every id: NumberId { result.has(id) == has_lost_entry(master, cited, id) }

  var headings = Set<NumberId>()
  for number in master.numbers {
    if goes_with_entry(cited, number) { add_headings(edit headings, master, number.parent) }
  }

  headings
}

// Adds `start` and all the numbers above it, apart from the part.
fn add_headings(edit headings: Set<NumberId>, master: Master, start: NumberId?) {
  proved require parents_are_nearest(master.numbers)
  claim every id: NumberId {
    headings.has(id)
      == ((old headings).has(id)
        or (leads_up_to(master.numbers, start, id)
          and master.numbers.get(Int(id)) is some(heading)
          and heading.level >= 2))
  }

  id = start else return
  if master.numbers[id].level > 1 { headings.add(id) }
  add_headings(edit headings, master, master.numbers[id].parent)
}

// A question keeps the heading that it's in, whose going would settle it. A cited document's entry
// keeps the heading that it's in or below.
fn heading_kept_by(master: Master, outcome: Outcome, cited: Set<Text>, piece: Piece) -> NumberId? {
  claim every id: NumberId {
    (result == id) == keeps_heading(master, outcome, cited, piece, id)
  }

  :in_heading(heading) | :below_heading(heading) = piece.place else return none
  keeps_it = outcome.survives(piece.inside) and match piece.content {
    :entry(designation) => cited.has(designation)
    _ if piece.place is :below_heading(_) => false
    :opening(id) | :closing(id) => outcome.is_bracketed(master, id)
    :blank(id) => not outcome.fillings.has(id)
    else => false
  }

  if keeps_it { heading } else { none }
}

// The paragraph that a piece refers to, if it's a reference in kept text.
fn kept_target(master: Master, outcome: Outcome, piece: Piece) -> NumberId? {
  claim every id: NumberId {
    (result == id) == is_kept_reference(master, outcome, piece, id)
  }

  :cross_reference(id) = piece.content else return none
  if piece.inside is some(bracket) and not outcome.facts.has(:kept(bracket)) { return none }
  master.target_of(id)
}

// Whether the decisions and the citations leave a number, which may still go as a heading.
pub fn is_left(outcome: Outcome, cited: Set<Text>, number: Number) -> Bool {
  outcome.survives(number.inside) and not goes_with_entry(cited, number)
}

fn goes_with_entry(cited: Set<Text>, number: Number) -> Bool {
  number.entry is some(designation) and not cited.has(designation)
}
