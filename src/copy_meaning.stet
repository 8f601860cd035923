// What the project copy should show, apart from its white space. Only claims use these.
part proofs/copy_meaning

import ./heading_meaning { drops_safely }
import ./layout { ink }
import ./listing { Listing }
import ./master { BracketId, Content, Master, NumberId, OptionId, Piece, QuestionId }
import ./numbering { Numeral }
import ./outcome { Outcome }
import ./well_formed { is_well_formed, open_at }

// A number and the references to it all show the same one of the `numerals`.
pub spec fn whole_copy(
  master: Master,
  outcome: Outcome,
  listing: Listing,
  numerals: [Numeral?],
) -> [u8] {
  master.pieces.flat_map(piece => shown(master, outcome, listing, numerals, piece))
}

pub spec fn shown(
  master: Master,
  outcome: Outcome,
  listing: Listing,
  numerals: [Numeral?],
  piece: Piece,
) -> [u8] {
  if is_removed(outcome, piece) or is_dropped(listing.dropped, piece) { return [] }
  match piece.content {
    :entry(designation) if not listing.cited.has(designation) => []
    :number(id) if Int(id) < numerals.size and numerals[Int(id)] is some(numeral) =>
      ink(numeral.short)
    :cross_reference(id) if master.cross_references.get(Int(id)) is some(reference) =>
      reference_to(master, numerals, reference.name)
    else => spelling(master, outcome, piece.content)
  }
}

pub spec fn reference_to(master: Master, numerals: [Numeral?], name: Text) -> [u8] {
  if master.number_ids.get(name) is some(id)
      and Int(id) < numerals.size
      and numerals[Int(id)] is some(numeral) {
    ink(numeral.full)
  } else {
    "(removed:".bytes + ink(name) + [')']
  }
}

pub spec fn spelling(master: Master, outcome: Outcome, content: Content) -> [u8] {
  match content {
    :words(text) | :citation(text) => ink(text)
    :opening(id) if is_undecided(master, outcome, id) =>
      ['['] + label(master, master.brackets[id].option) + [':']
    :closing(id) if is_undecided(master, outcome, id) => [']']
    :blank(id) if outcome.fillings.get(id)?.answer is some(:text(answer)) => ink(answer)
    :blank(id) if master.questions.get(Int(id)) is some(question) =>
      ['['] + ink(question.name) + ":____]".bytes
    :entry(designation) if master.documents.get(designation) is some(document) =>
      ink(designation) + ink(document.title)
    else => []
  }
}

// Whether a piece is printed as an undecided option or an empty blank of this question.
pub spec fn asks(master: Master, outcome: Outcome, piece: Piece, question: QuestionId) -> Bool {
  if is_removed(outcome, piece) { return false }
  match piece.content {
    :opening(id) => is_undecided(master, outcome, id)
      and master.options.get(Int(master.brackets[id].option))?.question == question
    :blank(id) => id == question and outcome.fillings.get(id)?.answer is not some(:text(_))
    else => false
  }
}

pub spec fn is_removed(outcome: Outcome, piece: Piece) -> Bool {
  piece.inside is some(id) and outcome.facts.has(:removed(id))
}

pub spec fn is_dropped(dropped: Set<NumberId>, piece: Piece) -> Bool {
  piece.place is :in_heading(id) and dropped.has(id)
}

pub spec fn is_undecided(master: Master, outcome: Outcome, id: BracketId) -> Bool {
  master.brackets.get(Int(id)) is some(bracket)
    and not outcome.facts.has(:removed(id))
    and not outcome.facts.has(:chosen(bracket.option))
}

// `named` has the documents that the text cites by their bare names.
pub spec fn is_cited(
  master: Master,
  outcome: Outcome,
  dropped: Set<NumberId>,
  named: Set<Text>,
  designation: Text,
) -> Bool {
  named.has(designation) or any piece in master.pieces {
    piece.content == :citation(designation)
      and not is_removed(outcome, piece)
      and not is_dropped(dropped, piece)
  }
}

spec fn label(master: Master, id: OptionId) -> [u8] {
  option = master.options.get(Int(id)) else return []
  question = master.questions.get(Int(option.question)) else return []
  if option.name == "yes" {
    ink(question.name)
  } else {
    ink(question.name) + ['='] + ink(option.name)
  }
}
