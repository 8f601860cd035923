// Counts the paragraphs of a copy, and spells their numbers.
part proofs/numbering

import ./conflict_meaning { has_problem }
import ./copy_meaning { is_dropped }
import ./decisions { Decision }
import ./heading_meaning { drops_safely }
import ./headings { is_left }
import ./listing { Listing }
import ./master { BracketId, CrossReferenceId, Level, Master, NumberId, Piece }
import ./meaning { is_in_kept_text, removes_as_told }
import ./outcome { Outcome, resolve }
import ./well_formed { is_well_formed }
import ./well_numbered { encloses, is_well_numbered }

// A paragraph's number in one copy.
pub data Numeral {
  count: Int,   // 1 for the first under its parent.
  short: Text,  // What the number prints, such as "B.".
  full: Text,   // What a reference to it prints, such as "2.1.B".
}

// Returns a numeral for each of the master's numbers, or none if it isn't in the copy.
pub fn number_paragraphs(master: Master, outcome: Outcome, listing: Listing) -> List<Numeral?> {
  claim result.size == master.numbers.size and are_counted(master, outcome, listing, result)

  // Each is spelled from its own count, and from its parent's numeral in the same copy.
  claim every at, number in master.numbers {
    if result[at] is some(own) {
      if number.parent is some(parent) {
        Int(parent) < at
          and result[Int(parent)] is some(above)
          and own == numeral_under(above, number.level, own.count)
      } else {
        own == part_numeral(own.count)
      }
    }
  }

  var numerals = List<Numeral?>(), counts = Map<NumberId?, Int>()
  for id: NumberId, number in master.numbers {
    invariant numerals.size == Int(id) and are_counted(master, outcome, listing, numerals)
    invariant every parent: NumberId? {
      (counts.get(parent) else 0) == count_under(master, outcome, listing, parent, Int(id))
    }

    if not is_left(outcome, listing.cited, number) or listing.dropped.has(id) {
      numerals.push(none)
      continue
    }

    counts.increment(number.parent)
    count = counts[number.parent]
    if number.parent is some(parent) {
      above = numerals[Int(parent)] else panic("a number is removed along with its parent")
      numerals.push(numeral_under(above, number.level, count))
    } else {
      numerals.push(part_numeral(count))
    }
  }

  numerals
}

fn part_numeral(count: Int) -> Numeral {
  Numeral { count, short: "PART {count}", full: "PART {count}" }
}

fn numeral_under(parent: Numeral, level: Level, count: Int) -> Numeral {
  if level == 2 {
    article = "{parent.count}.{count}"
    return Numeral { count, short: article, full: article }
  }

  own = match level {
    3 => letters(count)
    5 => letters(count).lower_ascii()
    else => "{count}"
  }

  Numeral { count, short: "{own}.", full: "{parent.full}.{own}" }
}

// Counts A to Z, then AA, AB and so on.
fn letters(count: Int) -> Text {
  if count == 0 { return "" }
  "{letters((count - 1) / 26)}{Char('A' + u8((count - 1) % 26))}"
}

// Whether just the numbers in the copy have numerals, and each counts its parent's children so far.
pub spec fn are_counted(
  master: Master,
  outcome: Outcome,
  listing: Listing,
  numerals: [Numeral?],
) -> Bool {
  numerals.size <= master.numbers.size and every at, numeral in numerals {
    number = master.numbers[at]
    if numeral is some(own) {
      is_in_copy(master, outcome, listing, at)
        and own.count == 1 + count_under(master, outcome, listing, number.parent, at)
    } else {
      not is_in_copy(master, outcome, listing, at)
    }
  }
}

pub spec fn is_in_copy(master: Master, outcome: Outcome, listing: Listing, at: Int) -> Bool {
  number = master.numbers.get(at) else return false
  not (number.inside is some(bracket) and outcome.facts.has(:removed(bracket)))
    and (every id in listing.dropped { Int(id) != at })
    and if number.entry is some(designation) { listing.cited.has(designation) } else { true }
}

// How many of the numbers before `end` are in the copy, and are children of `parent`.
pub spec fn count_under(
  master: Master,
  outcome: Outcome,
  listing: Listing,
  parent: NumberId?,
  end: Int,
) -> Int {
  range_list(0, end).count(at => {
    is_in_copy(master, outcome, listing, at) and master.numbers[at].parent == parent
  })
}
