// Shows that the way paragraphs are counted never misleads someone who reads the copy.
part of numbering

// A paragraph is never left under the wrong heading. Its parent is in the copy too, and no other
// number of that level or a higher one comes between them.
pub proof fn stands_under_its_parent(master: Master, outcome: Outcome, listing: Listing, at: Int) {
  require is_well_formed(master), is_well_numbered(master), removes_as_told(master, outcome.facts)
  require drops_safely(master, outcome, listing)
  require 0 <= at < master.numbers.size, is_in_copy(master, outcome, listing, at)
  claim if master.numbers[at].parent is some(parent) {
    is_in_copy(master, outcome, listing, Int(parent)) and every between in Int(parent) + 1..at {
      master.numbers[between].level > master.numbers[parent].level
    }
  } else {
    master.numbers[at].level == 1
  }

  if master.numbers[at].parent is some(parent)
      and master.numbers[parent].inside is some(outer)
      and master.numbers[at].inside is some(inner) {
    removal_reaches(master, outcome, outer, inner)
  }
}

// A heading never goes while a number under it is printed, at any depth.
pub proof fn keeps_its_headings(
  master: Master,
  outcome: Outcome,
  listing: Listing,
  heading: Int,
  at: Int,
) {
  require is_well_formed(master), is_well_numbered(master), removes_as_told(master, outcome.facts)
  require drops_safely(master, outcome, listing)
  require 0 <= heading <= at < master.numbers.size, is_in_copy(master, outcome, listing, at)
  require every under in heading + 1..at + 1 {
    master.numbers[under].level > master.numbers[heading].level
  }

  decreases at
  claim is_in_copy(master, outcome, listing, heading)

  stands_under_its_parent(master, outcome, listing, at)
  if heading < at and master.numbers[at].parent is some(parent) {
    keeps_its_headings(master, outcome, listing, heading, Int(parent))
  }
}

proof fn removal_reaches(master: Master, outcome: Outcome, outer: BracketId, inner: BracketId) {
  require is_well_formed(master), removes_as_told(master, outcome.facts)
  require encloses(master.brackets, outer, inner)
  decreases Int(inner)
  claim if outcome.facts.has(:removed(outer)) { outcome.facts.has(:removed(inner)) }

  if inner != outer and master.brackets[inner].parent is some(around) {
    removal_reaches(master, outcome, outer, around)
  }
}

// No number is skipped or repeated. Each is one more than the last that was printed under its
// parent, which is at `previous`. If there's none, `previous` is -1 and the count is 1.
pub proof fn follows_the_last(
  master: Master,
  outcome: Outcome,
  listing: Listing,
  numerals: [Numeral?],
  previous: Int,
  at: Int,
) {
  require are_counted(master, outcome, listing, numerals), -1 <= previous < at < numerals.size
  require previous == -1 or master.numbers[previous].parent == master.numbers[at].parent
  require every between in previous + 1..at {
    numerals[between] is none or master.numbers[between].parent != master.numbers[at].parent
  }

  claim if numerals[at] is some(own) and previous == -1 { own.count == 1 }
  claim if numerals[at] is some(own) and previous >= 0 and numerals[previous] is some(last) {
    own.count == last.count + 1
  }

  count_stands_still(master, outcome, listing, master.numbers[at].parent, previous + 1, at)
}

proof fn count_stands_still(
  master: Master,
  outcome: Outcome,
  listing: Listing,
  parent: NumberId?,
  start: Int,
  end: Int,
) {
  require 0 <= start <= end <= master.numbers.size
  require every at in start..end {
    master.numbers[at].parent != parent or not is_in_copy(master, outcome, listing, at)
  }

  claim count_under(master, outcome, listing, parent, end)
    == count_under(master, outcome, listing, parent, start)

  if start < end {
    count_stands_still(master, outcome, listing, parent, start, end - 1)
  }
}

// Whatever decisions are accepted, the paragraph that kept text in the copy refers to is there too.
pub proof fn kept_reference_has_its_paragraph(
  master: Master,
  decisions: [Decision],
  listing: Listing,
  piece: Piece,
  id: CrossReferenceId,
) {
  require is_well_formed(master), is_well_numbered(master)
  require master.pieces.has(piece), piece.content == :cross_reference(id)
  require not is_dropped(listing.dropped, piece)
  claim if resolve(master, decisions) returns outcome
      and drops_safely(master, outcome, listing)
      and is_in_kept_text(outcome.facts, piece.inside) {
    is_in_copy(master, outcome, listing, Int(master.number_ids[master.cross_references[id].name]))
  }

  prove if resolve(master, decisions) returns outcome {
    not has_problem(master, outcome.facts, :refers_to_removed(id))
  }
}
