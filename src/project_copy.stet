// Writes the project copy.
import ./copy_meaning { is_cited, is_removed, reference_to, shown, spelling, whole_copy }
import ./draft { Element, draft_of, element_left }
import ./heading_meaning { drops_safely, stays_safe }
import ./headings { Listing, headings_to_drop }
import ./layout { Token, ink, ink_of, is_white, lay_out }
import ./master { Content, Master, NumberId, Piece }
import ./numbering { Numeral, number_paragraphs }
import ./outcome { Outcome }
import ./document_names { designations_in }
import ./well_formed { is_well_formed }
import ./well_numbered { is_well_numbered }

pub fn project_copy(master: Master, outcome: Outcome) -> Text {
  proved require is_well_formed(master) and is_well_numbered(master)

  // Apart from white space, the copy is all that survives of the master, in order, and no more.
  // Only uncited entries and dropped headings are left out.
  claim if settle_listing(master, outcome) returns listing
      and number_paragraphs(master, outcome, listing) returns numerals {
    ink(result) == whole_copy(master, outcome, listing, numerals)
  }

  listing = settle_listing(master, outcome)
  numerals = number_paragraphs(master, outcome, listing)
  draft = draft_of(master, outcome, listing.dropped)
  tokens = draft.map(element => as_printed(master, listing.cited, numerals, element))
  prove tokens.flat_map(token => ink_of(token))
      == whole_copy(master, outcome, listing, numerals) by {
    spec pieces = master.pieces.filter(piece => not is_removed(outcome, piece))
    prove identical(
      draft,
      pieces.map(piece => element_left(master, outcome, listing.dropped, piece)),
    )

    filter_flat_map(
      master.pieces,
      piece => not is_removed(outcome, piece),
      piece => shown(master, outcome, listing, numerals, piece),
    )
    flat_map_same(
      tokens,
      token => ink_of(token),
      pieces,
      piece => shown(master, outcome, listing, numerals, piece),
    )
  }

  lay_out(tokens)
}

// A heading that goes cites nothing, so more entries and headings may follow it. Its going can also
// uncover a name that its last word touched. A heading that comes back for that is spared from then
// on, so that the rounds end.
fn settle_listing(master: Master, outcome: Outcome) -> Listing {
  proved require is_well_formed(master) and is_well_numbered(master)
  claim drops_safely(master, outcome, result)
  claim if every number in master.numbers { number.entry is none } { result.dropped.is_empty() }

  // The documents are those that the text cites once the headings have gone.
  claim if named_documents(master, outcome, result.dropped) returns named {
    every designation: Text {
      result.cited.has(designation) == is_cited(master, outcome, result.dropped, named, designation)
    }
  }

  var dropped = Set<NumberId>(), spared = Set<NumberId>()
  loop {
    cited = cited_documents(master, outcome, dropped, named_documents(master, outcome, dropped))
    next = headings_to_drop(master, outcome, cited, spared)
    if next == dropped {
      proof stays_safe(master, outcome, Listing { cited, dropped: next }, dropped)
      return Listing { cited, dropped }
    }

    spared.add_all(dropped.difference(next))
    dropped = next
  }
}

fn named_documents(master: Master, outcome: Outcome, dropped: Set<NumberId>) -> Set<Text> {
  proved require is_well_formed(master)

  designations_in(wording(master, outcome, dropped), Set.of(master.documents.keys()))
}

// The surviving text without the list of references or the labels of brackets, which cite nothing.
fn wording(master: Master, outcome: Outcome, dropped: Set<NumberId>) -> Text {
  proved require is_well_formed(master)

  lay_out(draft_of(master, outcome, dropped).map(as_searched))
}

// No name runs across an entry, a number or a reference, even one that isn't printed.
fn as_searched(element: Element) -> Token {
  match element {
    :entry(_) | :number(_) | :cross_reference(_) => :divider
    :ready(:opening(_)) => :opening("")
    :ready(:blank(_)) => :blank("")
    :ready(token) => token
  }
}

// A document is cited by a citation in the text that's left, or by being `named` in its wording.
fn cited_documents(
  master: Master,
  outcome: Outcome,
  dropped: Set<NumberId>,
  named: Set<Text>,
) -> Set<Text> {
  claim every designation: Text {
    result.has(designation) == is_cited(master, outcome, dropped, named, designation)
  }

  var cited = copy named
  for piece in master.pieces {
    if piece.content is :citation(designation)
        and outcome.survives(piece.inside)
        and not piece.goes_with(dropped) {
      cited.add(designation)
    }
  }

  cited
}

// Settles what depends on the rest of the copy. A number or a reference becomes words, so that it's
// spaced as if they were typed.
fn as_printed(master: Master, cited: Set<Text>, numerals: [Numeral?], element: Element) -> Token {
  claim if element is :cross_reference(id) {
    result is :words(words)
      and ink(words) == reference_to(master, numerals, master.cross_references[id].name)
  }

  match element {
    :ready(token) => token
    :entry(designation) if cited.has(designation) =>
      :words("{designation}  {master.documents[designation].title}")
    :number(id) if numerals[Int(id)] is some(numeral) => :words(numeral.short)
    :entry(_) | :number(_) => :cut
    :cross_reference(id) if numerals[Int(master.target_of(id))] is some(numeral) =>
      :words(numeral.full)
    :cross_reference(id) => :words("(removed: {master.cross_references[id].name})")
  }
}
