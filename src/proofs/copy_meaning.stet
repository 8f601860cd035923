// Shows that a copy loses nothing it needs with its headings, and that its brackets pair up.
part of copy_meaning

// No question that's asked, and no cited document's entry, is lost with a heading.
pub proof fn is_not_lost(master: Master, outcome: Outcome, listing: Listing, piece: Piece) {
  require is_well_formed(master), drops_safely(master, outcome, listing), master.pieces.has(piece)
  claim every question: QuestionId {
    if asks(master, outcome, piece, question) { not is_dropped(listing.dropped, piece) }
  }

  claim if piece.content is :entry(designation) and listing.cited.has(designation) {
    not is_removed(outcome, piece) and not is_dropped(listing.dropped, piece)
  }
}

// The brackets in the copy pair up: none closes before it has opened, and none is left open.
pub proof fn brackets_pair_up(master: Master, outcome: Outcome, listing: Listing, count: Int) {
  require is_well_formed(master), drops_safely(master, outcome, listing)
  require 0 <= count <= master.pieces.size
  claim left_open(master, outcome, listing, count) >= 0
  claim if count == master.pieces.size { left_open(master, outcome, listing, count) == 0 }

  left_open_is_depth(master, outcome, listing, count)
}

// How many more brackets the first `count` pieces open in the copy than they close.
pub spec fn left_open(master: Master, outcome: Outcome, listing: Listing, count: Int) -> Int {
  master.pieces.first_items(count).sum(piece => {
    if is_removed(outcome, piece) or is_dropped(listing.dropped, piece) { return 0 }
    match piece.content {
      :opening(_) if spelling(master, outcome, piece.content).size > 0 => 1
      :closing(_) if spelling(master, outcome, piece.content).size > 0 => -1
      else => 0
    }
  })
}

proof fn left_open_is_depth(master: Master, outcome: Outcome, listing: Listing, count: Int) {
  require is_well_formed(master), drops_safely(master, outcome, listing)
  require 0 <= count <= master.pieces.size
  claim left_open(master, outcome, listing, count)
    == depth(master, outcome, open_at(master.pieces, count))

  if count > 0 { left_open_is_depth(master, outcome, listing, count - 1) }
}

// How many of the brackets around some text are printed.
spec fn depth(master: Master, outcome: Outcome, inside: BracketId?) -> Int {
  decreases if inside is some(id) { Int(id) + 1 } else { 0 }
  claim result >= 0

  id = inside else return 0
  bracket = master.brackets.get(Int(id)) else return 0
  if bracket.parent is some(parent) and parent >= id { return 0 }
  is_in_removed_text = bracket.parent is some(parent) and outcome.facts.has(:removed(parent))
  own = if is_undecided(master, outcome, id) and not is_in_removed_text { 1 } else { 0 }
  own + depth(master, outcome, bracket.parent)
}
