// Finds the headings that go with their entries.
import ./inference { Rule, index_rules }
import ./master { Master, Number, NumberId }
import ./outcome { Outcome }

// What becomes of the list of references in one copy: the documents that it keeps, and the headings
// that it loses.
pub data Listing { cited: Set<Text>, dropped: Set<NumberId> }

// Why one number stays for as long as another is printed.
type Tie = child

pub fn headings_to_drop(master: Master, outcome: Outcome, cited: Set<Text>) -> Set<NumberId> {
  candidates = headings_that_lost_entries(master, cited)
  if candidates.is_empty() { return Set() }

  var printed = List<NumberId>(), ties = List<Rule<NumberId, Tie>>()
  for id: NumberId, number in master.numbers {
    if is_left(outcome, cited, number) and not candidates.has(id) { printed.push(id) }
    if number.parent is some(parent) {
      ties.push(Rule { conditions: [id], conclusion: parent, cause: :child })
    }
  }

  staying = index_rules(ties).follow(Map(), printed)
  Set.of(candidates.keys().filter(id => not staying.has(id)))
}

// The headings that have a number under them, at any depth, that goes with its entry.
fn headings_that_lost_entries(master: Master, cited: Set<Text>) -> Set<NumberId> {
  var headings = Set<NumberId>()
  for id: NumberId, number in reverse master.numbers {
    has_lost = goes_with_entry(cited, number) or headings.has(id)
    if has_lost and number.level > 2 and number.parent is some(parent) { headings.add(parent) }
  }

  headings
}

// Whether the decisions and the citations leave a number, which may still go as a heading.
pub fn is_left(outcome: Outcome, cited: Set<Text>, number: Number) -> Bool {
  outcome.survives(number.inside) and not goes_with_entry(cited, number)
}

fn goes_with_entry(cited: Set<Text>, number: Number) -> Bool {
  number.entry is some(designation) and not cited.has(designation)
}
