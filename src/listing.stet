// Settles the list of references: which documents the copy cites, and which headings go with the
// entries of the others. Each of those depends on the other.
import ./copy_meaning { is_cited }
import ./document_names { designations_in }
import ./draft { Element, draft_of }
import ./heading_meaning { drops_safely, stays_safe }
import ./headings { headings_to_drop }
import ./layout { Token, lay_out }
import ./master { Master, NumberId }
import ./outcome { Outcome }
import ./well_formed { is_well_formed }
import ./well_numbered { is_well_numbered }

// What becomes of the list of references in one copy: the documents that it keeps, and the headings
// that it loses.
pub data Listing { cited: Set<Text>, dropped: Set<NumberId> }

// A heading that goes cites nothing, so more entries and headings may follow it. Its going can also
// uncover a name that its last word touched. A heading that comes back for that is spared from then
// on, so that the rounds end.
pub fn settle_listing(master: Master, outcome: Outcome) -> Listing {
  proved require is_well_formed(master) and is_well_numbered(master)
  claim drops_safely(master, outcome, result)
  claim if every number in master.numbers { number.entry is none } { result.dropped.is_empty() }

  // The documents are those that the text cites once the headings have gone.
  claim if named_documents(master, outcome, result.dropped) returns named {
    every designation: Text {
      result.cited.has(designation) == is_cited(master, outcome, result.dropped, named, designation)
    }
  }

  var dropped = Set<NumberId>(), spared = Set<NumberId>()
  loop {
    cited = cited_documents(master, outcome, dropped, named_documents(master, outcome, dropped))
    next = headings_to_drop(master, outcome, cited, spared)
    if next == dropped {
      proof stays_safe(master, outcome, Listing { cited, dropped: next }, dropped)
      return Listing { cited, dropped }
    }

    spared.add_all(dropped.difference(next))
    dropped = next
  }
}

fn named_documents(master: Master, outcome: Outcome, dropped: Set<NumberId>) -> Set<Text> {
  proved require is_well_formed(master)

  designations_in(wording(master, outcome, dropped), Set.of(master.documents.keys()))
}

// The surviving text without the list of references or the labels of brackets, which cite nothing.
fn wording(master: Master, outcome: Outcome, dropped: Set<NumberId>) -> Text {
  proved require is_well_formed(master)

  lay_out(draft_of(master, outcome, dropped).map(as_searched))
}

// No name runs across an entry, a number or a reference, even one that isn't printed.
fn as_searched(element: Element) -> Token {
  match element {
    :entry(_) | :number(_) | :cross_reference(_) => :divider
    :ready(:opening(_)) => :opening("")
    :ready(:blank(_)) => :blank("")
    :ready(token) => token
  }
}

// A document is cited by a citation in the text that's left, or by being `named` in its wording.
fn cited_documents(
  master: Master,
  outcome: Outcome,
  dropped: Set<NumberId>,
  named: Set<Text>,
) -> Set<Text> {
  claim every designation: Text {
    result.has(designation) == is_cited(master, outcome, dropped, named, designation)
  }

  var cited = copy named
  for piece in master.pieces {
    if piece.content is :citation(designation)
        and outcome.survives(piece.inside)
        and not piece.goes_with(dropped) {
      cited.add(designation)
    }
  }

  cited
}
