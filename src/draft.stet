// The draft is the master's text as the decisions leave it. The copy is printed from it, and the
// same text is searched for the names of documents.
import ./copy_meaning { spelling }
import ./layout { Token, ink_of }
import ./master { Content, CrossReferenceId, Master, NumberId, Piece }
import ./outcome { Outcome }

// What an entry, a number or a reference prints depends on the rest of the copy.
pub type Element = ready(Token) | entry(Text) | number(NumberId) | cross_reference(CrossReferenceId)

// Returns an element for each piece that survives.
pub fn draft_of(master: Master, outcome: Outcome, dropped: Set<NumberId>) -> List<Element> {
  master.pieces
    .filter(piece => outcome.survives(piece.inside))
    .map(piece => element_left(master, outcome, dropped, piece))
}

// The text of a `dropped` heading leaves a cut, as an uncited entry does.
pub fn element_left(
  master: Master,
  outcome: Outcome,
  dropped: Set<NumberId>,
  piece: Piece,
) -> Element {
  if piece.goes_with(dropped) { :ready(:cut) } else { element_for(master, outcome, piece.content) }
}

fn element_for(master: Master, outcome: Outcome, content: Content) -> Element {
  claim if result is :ready(token) { ink_of(token) == spelling(master, outcome, content) }
  claim if result is :ready(:gap(gap)) { content == :gap(gap) }

  // An undecided option and an empty blank stay visible.
  claim if content is :opening(id) and master.brackets.get(Int(id)) is some(bracket) {
    is_settled = outcome.facts.has(:removed(id)) or outcome.facts.has(:chosen(bracket.option))
    (result is :ready(:opening(_))) == not is_settled
  }

  claim if content is :blank(id) and not outcome.fillings.has(id) { result is :ready(:blank(_)) }

  token: Token = match content {
    :entry(designation) => return :entry(designation)
    :number(id) => return :number(id)
    :cross_reference(id) => return :cross_reference(id)
    :words(words) | :citation(words) => :words(words)
    :gap(gap) => :gap(gap)
    :opening(id) if outcome.is_bracketed(master, id) =>
      :opening(master.label(master.brackets[id].option))
    :closing(id) if outcome.is_bracketed(master, id) => :closing
    :opening(id) | :closing(id) if not outcome.survives(id) => :removal
    :opening(id) => :chosen(master.brackets[id].has_space_after_colon)
    :closing(_) | :unprinted => :cut
    :blank(id) if outcome.fillings.get(id)?.answer is some(:text(text)) => :words(text)
    :blank(id) => :blank(master.questions[id].name)
  }

  :ready(token)
}
