// Which headings a copy may lose. Only claims use these.
part proofs/heading_meaning

import ./copy_meaning { is_dropped, is_removed, is_undecided }
import ./listing { Listing }
import ./master { Master, Number, NumberId, Piece }
import ./meaning { is_in_kept_text }
import ./numbering { is_in_copy }
import ./outcome { Outcome }

pub spec fn drops_safely(master: Master, outcome: Outcome, listing: Listing) -> Bool {
  every id in listing.dropped {
    has_lost_entry(master, listing.cited, id) and not is_needed(master, outcome, listing, id)
  }
}

// Whether it's of level 2 to 4, and a number under it goes with an uncited entry.
pub spec fn has_lost_entry(master: Master, cited: Set<Text>, id: NumberId) -> Bool {
  any number in master.numbers { takes_heading(master, cited, number, id) }
}

spec fn takes_heading(master: Master, cited: Set<Text>, number: Number, id: NumberId) -> Bool {
  number.entry is some(designation)
    and not cited.has(designation)
    and leads_up_to(master.numbers, number.parent, id)
    and master.numbers.get(Int(id)) is some(heading)
    and heading.level >= 2
}

// Whether `start` is the heading, or is under it at any depth.
pub spec fn leads_up_to(numbers: [Number], start: NumberId?, heading: NumberId) -> Bool {
  decreases if start is some(id) { Int(id) + 1 } else { 0 }

  id = start else return false
  if id == heading { return true }
  number = numbers.get(Int(id)) else return false
  number.parent is some(parent) and parent < id and leads_up_to(numbers, parent, heading)
}

// A heading is needed by a child that's printed, by kept text in the copy that refers to it, by
// something in its own text, or by a cited entry below that text.
pub spec fn is_needed(master: Master, outcome: Outcome, listing: Listing, id: NumberId) -> Bool {
  (any at, number in master.numbers {
    number.parent == id and is_in_copy(master, outcome, listing, at)
  }) or any piece in master.pieces { holds_on_to(master, outcome, listing, piece, id) }
}

pub spec fn holds_on_to(
  master: Master,
  outcome: Outcome,
  listing: Listing,
  piece: Piece,
  id: NumberId,
) -> Bool {
  (is_kept_reference(master, outcome, piece, id) and not is_dropped(listing.dropped, piece))
    or keeps_heading(master, outcome, listing.cited, piece, id)
}

pub spec fn keeps_heading(
  master: Master,
  outcome: Outcome,
  cited: Set<Text>,
  piece: Piece,
  id: NumberId,
) -> Bool {
  is_entry_below = piece.place == :below_heading(id) and piece.content is :entry(_)
  (piece.place == :in_heading(id) or is_entry_below)
    and is_open_or_cited(master, outcome, cited, piece)
}

pub spec fn is_kept_reference(
  master: Master,
  outcome: Outcome,
  piece: Piece,
  to: NumberId,
) -> Bool {
  piece.content is :cross_reference(id)
    and master.cross_references.get(Int(id)) is some(reference)
    and master.number_ids.get(reference.name) == to
    and is_in_kept_text(outcome.facts, piece.inside)
}

spec fn is_open_or_cited(master: Master, outcome: Outcome, cited: Set<Text>, piece: Piece) -> Bool {
  not is_removed(outcome, piece) and match piece.content {
    :opening(id) | :closing(id) => is_undecided(master, outcome, id)
    :blank(id) => outcome.fillings.get(id)?.answer is not some(:text(_))
    :entry(designation) => cited.has(designation)
    else => false
  }
}
