// Finds the headings that go with their entries.
import ./inference { Rule, index_rules }
import ./master { Master, Number, NumberId, Piece }
import ./outcome { Outcome }

// What becomes of the list of references in one copy: the documents that it keeps, and the headings
// that it loses.
pub data Listing { cited: Set<Text>, dropped: Set<NumberId> }

// Why one number stays for as long as another is printed.
type Tie = child | reference

// The `spared` ones stay regardless.
pub fn headings_to_drop(
  master: Master,
  outcome: Outcome,
  cited: Set<Text>,
  spared: Set<NumberId>,
) -> Set<NumberId> {
  candidates = headings_that_lost_entries(master, cited)
  if candidates.is_empty() { return Set() }

  var printed = spared.keys(), ties = List<Rule<NumberId, Tie>>()
  for id: NumberId, number in master.numbers {
    if is_left(outcome, cited, number) and not candidates.has(id) { printed.push(id) }
    if number.parent is some(parent) {
      ties.push(Rule { conditions: [id], conclusion: parent, cause: :child })
    }
  }

  for piece in master.pieces {
    if piece.heading is some(id) and candidates.has(id) {
      if has_to_be_shown(master, outcome, cited, piece) { printed.push(id) }
      if kept_target(master, outcome, piece) is some(target) {
        ties.push(Rule { conditions: [id], conclusion: target, cause: :reference })
      }
    } else if kept_target(master, outcome, piece) is some(target) {
      printed.push(target)
    }
  }

  staying = index_rules(ties).follow(Map(), printed)
  Set.of(candidates.keys().filter(id => not staying.has(id)))
}

// The headings that have a number under them, at any depth, that goes with its entry.
fn headings_that_lost_entries(master: Master, cited: Set<Text>) -> Set<NumberId> {
  var headings = Set<NumberId>()
  for id: NumberId, number in reverse master.numbers {
    has_lost = goes_with_entry(cited, number) or headings.has(id)
    if has_lost and number.level > 2 and number.parent is some(parent) { headings.add(parent) }
  }

  headings
}

// To drop one of these with its heading would settle a question, or lose a cited document.
fn has_to_be_shown(master: Master, outcome: Outcome, cited: Set<Text>, piece: Piece) -> Bool {
  outcome.survives(piece.inside) and match piece.content {
    :opening(id) | :closing(id) => outcome.is_bracketed(master, id)
    :blank(id) => not outcome.fillings.has(id)
    :entry(designation) => cited.has(designation)
    else => false
  }
}

// The paragraph that a piece refers to, if it's a reference in kept text.
fn kept_target(master: Master, outcome: Outcome, piece: Piece) -> NumberId? {
  :cross_reference(id) = piece.content else return none
  if piece.inside is some(bracket) and not outcome.facts.has(:kept(bracket)) { return none }
  master.target_of(id)
}

// Whether the decisions and the citations leave a number, which may still go as a heading.
pub fn is_left(outcome: Outcome, cited: Set<Text>, number: Number) -> Bool {
  outcome.survives(number.inside) and not goes_with_entry(cited, number)
}

fn goes_with_entry(cited: Set<Text>, number: Number) -> Bool {
  number.entry is some(designation) and not cited.has(designation)
}
