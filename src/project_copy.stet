// Writes the project copy.
import ./copy_meaning { is_cited, is_removed, reference_to, shown, spelling, whole_copy }
import ./heading_meaning { drops_safely, stays_safe }
import ./headings { Listing, headings_to_drop }
import ./layout { Token, ink, ink_of, is_white, lay_out }
import ./master { Content, Master, NumberId, Piece }
import ./numbering { Numeral, number_paragraphs }
import ./outcome { Outcome }
import ./document_names { designations_in }
import ./well_formed { is_well_formed }
import ./well_numbered { is_well_numbered }

pub fn project_copy(master: Master, outcome: Outcome) -> Text {
  proved require is_well_formed(master) and is_well_numbered(master)

  // Apart from white space, the copy is all that survives of the master, in order, and no more.
  // Only uncited entries and dropped headings are left out.
  claim if settle_listing(master, outcome) returns listing
      and number_paragraphs(master, outcome, listing) returns numerals {
    ink(result) == whole_copy(master, outcome, listing, numerals)
  }

  listing = settle_listing(master, outcome)
  numerals = number_paragraphs(master, outcome, listing)
  surviving = surviving_content(master, outcome, listing.dropped)
  printed = surviving.map(content => as_printed(master, listing.cited, numerals, content))
  prove printed.flat_map(content => spelling(master, outcome, content))
      == whole_copy(master, outcome, listing, numerals) by {
    spec pieces = master.pieces.filter(piece => not is_removed(outcome, piece))
    prove identical(surviving, pieces.map(piece => content_left(listing.dropped, piece)))

    filter_flat_map(
      master.pieces,
      piece => not is_removed(outcome, piece),
      piece => shown(master, outcome, listing, numerals, piece),
    )
    flat_map_same(
      printed,
      content => spelling(master, outcome, content),
      pieces,
      piece => shown(master, outcome, listing, numerals, piece),
    )
  }

  lay_out(tokens_of(master, outcome, printed))
}

// A heading that goes cites nothing, so more entries and headings may follow it. Its going can also
// uncover a name that its last word touched. A heading that comes back for that is spared from then
// on, so that the rounds end.
fn settle_listing(master: Master, outcome: Outcome) -> Listing {
  proved require is_well_formed(master) and is_well_numbered(master)
  claim drops_safely(master, outcome, result)
  claim if every number in master.numbers { number.entry is none } { result.dropped.is_empty() }

  // The documents are those that the text cites once the headings have gone.
  claim if named_documents(master, outcome, result.dropped) returns named {
    every designation: Text {
      result.cited.has(designation) == is_cited(master, outcome, result.dropped, named, designation)
    }
  }

  var dropped = Set<NumberId>(), spared = Set<NumberId>()
  loop {
    cited = cited_documents(master, outcome, dropped, named_documents(master, outcome, dropped))
    next = headings_to_drop(master, outcome, cited, spared)
    if next == dropped {
      proof stays_safe(master, outcome, Listing { cited, dropped: next }, dropped)
      return Listing { cited, dropped }
    }

    spared.add_all(dropped.difference(next))
    dropped = next
  }
}

fn surviving_content(master: Master, outcome: Outcome, dropped: Set<NumberId>) -> List<Content> {
  master.pieces
    .filter(piece => outcome.survives(piece.inside))
    .map(piece => content_left(dropped, piece))
}

// A heading's text leaves a cut, as an entry does.
fn content_left(dropped: Set<NumberId>, piece: Piece) -> Content {
  if piece.place is :in_heading(id) and dropped.has(id) { :unprinted } else { piece.content }
}

fn named_documents(master: Master, outcome: Outcome, dropped: Set<NumberId>) -> Set<Text> {
  proved require is_well_formed(master)

  designations_in(wording(master, outcome, dropped), Set.of(master.documents.keys()))
}

fn tokens_of(master: Master, outcome: Outcome, contents: [Content]) -> List<Token> {
  claim result.flat_map(token => ink_of(token))
    == contents.flat_map(content => spelling(master, outcome, content))
  claim every token in result {
    if token is :gap(gap) { contents.has(:gap(gap)) }
  }

  contents.flat_map(content => tokens_for(master, outcome, content))
}

// The surviving text without the list of references or the labels of brackets, which cite nothing.
fn wording(master: Master, outcome: Outcome, dropped: Set<NumberId>) -> Text {
  proved require is_well_formed(master)

  prose = master.pieces
    .filter(piece => outcome.survives(piece.inside))
    .map(piece => as_prose(dropped, piece))
  tokens = tokens_of(master, outcome, prose)
  lay_out(tokens.map(token => if token is :opening(_) { Token.opening("") } else { token }))
}

// An entry, a number or a reference leaves an empty line that nothing closes up, so no name runs
// across it, even if it isn't printed.
fn as_prose(dropped: Set<NumberId>, piece: Piece) -> Content {
  match piece.content {
    :entry(_) | :number(_) | :cross_reference(_) => :words("\n\n")
    else => content_left(dropped, piece)
  }
}

// A document is cited by a citation in the text that's left, or by being `named` in its wording.
fn cited_documents(
  master: Master,
  outcome: Outcome,
  dropped: Set<NumberId>,
  named: Set<Text>,
) -> Set<Text> {
  claim every designation: Text {
    result.has(designation) == is_cited(master, outcome, dropped, named, designation)
  }

  var cited = copy named
  for piece in master.pieces {
    if content_left(dropped, piece) is :citation(designation) and outcome.survives(piece.inside) {
      cited.add(designation)
    }
  }

  cited
}

// Settles what depends on the rest of the copy. A number or a reference becomes words, so that it's
// spaced as if they were typed.
fn as_printed(master: Master, cited: Set<Text>, numerals: [Numeral?], content: Content) -> Content {
  claim if content is :cross_reference(id) {
    result is :words(words)
      and ink(words) == reference_to(master, numerals, master.cross_references[id].name)
  }

  match content {
    :entry(designation) if not cited.has(designation) => :unprinted
    :number(id) if numerals[Int(id)] is some(numeral) => :words(numeral.short)
    :number(_) => :unprinted
    :cross_reference(id) if numerals[Int(master.target_of(id))] is some(numeral) =>
      :words(numeral.full)
    :cross_reference(id) => :words("(removed: {master.cross_references[id].name})")
    else => content
  }
}

fn tokens_for(master: Master, outcome: Outcome, content: Content) -> List<Token> {
  claim result.flat_map(token => ink_of(token)) == spelling(master, outcome, content)
  claim every token in result {
    if token is :gap(gap) { content == :gap(gap) }
  }

  // An undecided option and an empty blank stay visible.
  claim if content is :opening(id) and master.brackets.get(Int(id)) is some(bracket) {
    is_settled = outcome.facts.has(:removed(id)) or outcome.facts.has(:chosen(bracket.option))
    result.size == 1 and (result[0] is :opening(_)) == not is_settled
  }

  claim if content is :blank(id) and not outcome.fillings.has(id) {
    result.first() is some(:opening(_))
  }

  match content {
    :words(words) | :citation(words) => [:words(words)]
    :entry(designation) => [:words("{designation}  {master.documents[designation].title}")]
    :gap(gap) => [:gap(gap)]
    :opening(id) if outcome.is_bracketed(master, id) => [
      :opening(master.label(master.brackets[id].option)),
    ]
    :closing(id) if outcome.is_bracketed(master, id) => [:closing]
    :opening(id) | :closing(id) if not outcome.survives(id) => [:removal]
    :opening(id) => [:chosen(master.brackets[id].has_space_after_colon)]
    :closing(_) | :unprinted => [:cut]
    :blank(id) if outcome.fillings.get(id)?.answer is some(:text(text)) => [:words(text)]
    :blank(id) => [:opening(master.questions[id].name), :words("____"), :closing]
    :number(_) | :cross_reference(_) => panic("these become words before they're laid out")
  }
}
