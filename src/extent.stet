// Measures how much of the surviving text lies within a set of brackets.
import unicode
import ./characters { has_letter_or_number }
import ./master { BracketId, Content, Master }
import ./outcome { Outcome }

// Positions count the surviving words before a place.
type Span { start: Int, end: Int }

pub type Extents { spans: SideTable<BracketId, Span> }

// Punctuation on its own isn't a word, and a blank or a reference is one, whatever it prints.
fn word_count(content: Content) -> Int {
  match content {
    :words(text) | :citation(text) => unicode.words(text).count(has_letter_or_number)
    :blank(_) | :cross_reference(_) => 1
    :gap(_) | :opening(_) | :closing(_) | :number(_) | :entry(_) | :unprinted => 0
  }
}

pub fn Extents.new(master: Master, outcome: Outcome) -> Extents {
  var spans = SideTable<BracketId, Span>.filled(master.brackets, Span { start: 0, end: 0 })
  var position = 0
  for piece in master.pieces {
    if not outcome.survives(piece.inside) { continue }
    if piece.content is :opening(id) { spans[id].start = position }
    if piece.content is :closing(id) { spans[id].end = position }
    position += word_count(piece.content)
  }

  Extents { spans }
}

// A word that's inside several of the brackets counts once. In the order of their ids, a bracket
// comes before all those inside it.
pub fn Extents.words_within(self, brackets: [BracketId]) -> Int {
  var total = 0, counted_to = 0
  for id in brackets.sorted() {
    span = @spans[id]
    if span.start >= counted_to {
      total += span.end - span.start
      counted_to = span.end
    }
  }

  total
}
