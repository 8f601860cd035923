// Writes the project copy.
import ./copy_meaning { is_removed, reference_to, shown, whole_copy }
import ./draft { Element, draft_of, element_left }
import ./layout { Token, ink, ink_of, lay_out }
import ./listing { settle_listing }
import ./master { Master }
import ./numbering { Numeral, number_paragraphs }
import ./outcome { Outcome }
import ./well_formed { is_well_formed }
import ./well_numbered { is_well_numbered }

pub fn project_copy(master: Master, outcome: Outcome) -> Text {
  proved require is_well_formed(master) and is_well_numbered(master)

  // Apart from white space, the copy is all that survives of the master, in order, and no more.
  // Only uncited entries and dropped headings are left out.
  claim if settle_listing(master, outcome) returns listing
      and number_paragraphs(master, outcome, listing) returns numerals {
    ink(result) == whole_copy(master, outcome, listing, numerals)
  }

  listing = settle_listing(master, outcome)
  numerals = number_paragraphs(master, outcome, listing)
  draft = draft_of(master, outcome, listing.dropped)
  tokens = draft.map(element => as_printed(master, listing.cited, numerals, element))
  prove tokens.flat_map(token => ink_of(token))
      == whole_copy(master, outcome, listing, numerals) by {
    spec pieces = master.pieces.filter(piece => not is_removed(outcome, piece))
    prove identical(
      draft,
      pieces.map(piece => element_left(master, outcome, listing.dropped, piece)),
    )

    filter_flat_map(
      master.pieces,
      piece => not is_removed(outcome, piece),
      piece => shown(master, outcome, listing, numerals, piece),
    )
    flat_map_same(
      tokens,
      token => ink_of(token),
      pieces,
      piece => shown(master, outcome, listing, numerals, piece),
    )
  }

  lay_out(tokens)
}

// Settles what depends on the rest of the copy. A number or a reference becomes words, so that it's
// spaced as if they were typed.
fn as_printed(master: Master, cited: Set<Text>, numerals: [Numeral?], element: Element) -> Token {
  claim if element is :cross_reference(id) {
    result is :words(words)
      and ink(words) == reference_to(master, numerals, master.cross_references[id].name)
  }

  match element {
    :ready(token) => token
    :entry(designation) if cited.has(designation) =>
      :words("{designation}  {master.documents[designation].title}")
    :number(id) if numerals[Int(id)] is some(numeral) => :words(numeral.short)
    :entry(_) | :number(_) => :cut
    :cross_reference(id) if numerals[Int(master.target_of(id))] is some(numeral) =>
      :words(numeral.full)
    :cross_reference(id) => :words("(removed: {master.cross_references[id].name})")
  }
}
