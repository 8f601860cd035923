// Finds the text of each heading, once the whole master has been read. Here a heading is any number
// that has another under it.
//
// The text starts after the number. It stops where a line that holds an entry ends, or at the next
// number if that's sooner. The gaps and openings that lead up to that number aren't part of it.
import ./master { Number, NumberId, Piece, Place }
import ./well_numbered {
  headings_have_their_own_text, is_after_entry_on_line, is_before_end_of_entry_line,
  numbers_are_in_order, stands_under, text_after_entries_is_free,
}

pub fn mark_headings(edit pieces: List<Piece>, numbers: [Number]) {
  proved require numbers_are_in_order(pieces)
  claim only_places_differ(pieces, old pieces)
  claim headings_have_their_own_text(pieces, numbers)
  claim text_after_entries_is_free(pieces)

  var place = Place.elsewhere, line_has_entry = false
  for at in 0..pieces.size {
    invariant if is_after_entry_on_line(old pieces, at) { line_has_entry }
    invariant if at > 0 {
      is_allowed(old pieces, numbers, at - 1, place)
    } else {
      place is :elsewhere
    }

    invariant every done in 0..at {
      is_allowed(old pieces, numbers, done, pieces[done].place)
        and if pieces[done].content is :number(_) { pieces[done].place is :elsewhere }
    }

    if pieces[at].content is :number(id) {
      unmark_lead_in(edit pieces, at)
      place = if has_child(numbers, id) { :in_heading(id) } else { :elsewhere }
      continue
    }

    if pieces[at].content is :entry(_) { line_has_entry = true }
    if line_has_entry and pieces[at].ends_line() {
      if place is :in_heading(id) { place = :below_heading(id) }
      line_has_entry = false
    }

    pieces[at].place = place
  }
}

// A number's first child is always the next number.
fn has_child(numbers: [Number], id: NumberId) -> Bool { numbers.get(Int(id) + 1)?.parent == id }

// Takes the number at `end`, and what leads up to it, out of the heading before.
fn unmark_lead_in(edit pieces: List<Piece>, end: Size) {
  claim only_places_differ(pieces, old pieces) and pieces[end].place is :elsewhere
  claim every at, piece in pieces {
    piece.place is :elsewhere or piece.place == (old pieces)[at].place
  }

  pieces[end].place = :elsewhere
  for at in reverse 0..end {
    if pieces[at].content is not :gap(_) | :opening(_) { break }
    pieces[at].place = :elsewhere
  }
}

spec fn only_places_differ(pieces: [Piece], others: [Piece]) -> Bool {
  pieces.size == others.size and every at, piece in pieces {
    piece.content == others[at].content and piece.inside == others[at].inside
  }
}

// Whether the rules of well_numbered.stet allow the piece at `at` to have this place.
spec fn is_allowed(pieces: [Piece], numbers: [Number], at: Int, place: Place) -> Bool {
  :in_heading(heading) | :below_heading(heading) = place else return true
  Int(heading) < numbers.size
    and stands_under(pieces, at, heading)
    and if place is :in_heading(_) { is_before_end_of_entry_line(pieces, at) }
}
