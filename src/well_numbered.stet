// What's true of the numbers and references of every master that has been read. Only claims use
// these.
import ./master { Bracket, BracketId, CrossReferenceId, Master, Number, NumberId, Piece }

pub spec fn is_well_numbered(master: Master) -> Bool {
  numbers_agree(master)
    and headings_have_their_own_text(master.pieces, master.numbers)
    and text_after_entries_is_free(master.pieces)
    and every reference in master.cross_references { master.number_ids.has(reference.name) }
}

// The part that also holds while the master is being read.
pub spec fn numbers_agree(master: Master) -> Bool {
  master.numbers.size <= 1 << 32  // So each has an id.
    and parents_are_nearest(master.numbers)
    and parents_stay(master)
    and names_lead_to_numbers(master)
    and follow_the_text(master)
}

// A parent is one level up, and only deeper numbers stand between it and its child.
pub spec fn parents_are_nearest(numbers: [Number]) -> Bool {
  every at, number in numbers { is_parent_at(numbers, at, number.level, number.parent) }
}

pub spec fn is_parent_at(numbers: [Number], at: Int, level: Int, parent: NumberId?) -> Bool {
  id = parent else return level == 1
  Int(id) < at <= numbers.size
    and numbers[Int(id)].level == level - 1
    and every between in Int(id) + 1..at { numbers[between].level >= level }
}

// A parent can't go with an entry, or with a bracket that its child is outside.
spec fn parents_stay(master: Master) -> Bool {
  every number in master.numbers {
    if number.parent is some(id) and master.numbers.get(Int(id)) is some(parent) {
      parent.entry is none and encloses(master.brackets, parent.inside, number.inside)
    }
  }
}

// Whether `inner` is `outer` or stands within it, as do all the brackets that open between the two.
pub spec fn encloses(brackets: [Bracket], outer: BracketId?, inner: BracketId?) -> Bool {
  first = outer else return true
  last = inner else return false
  first <= last and Int(last) < brackets.size and every at in Int(first) + 1..Int(last) + 1 {
    brackets[at].parent is some(parent) and parent >= first
  }
}

// A name leads to the one number that has it, which can't go with an entry.
spec fn names_lead_to_numbers(master: Master) -> Bool {
  (every name, id in master.number_ids {
    Int(id) < master.numbers.size and master.numbers[id].name == name
  })
    and every id: NumberId, number in master.numbers {
      if number.name is some(name) { master.number_ids.get(name) == id and number.entry is none }
    }
}

// Each number stands in the text once, in order, and each reference stands there too.
spec fn follow_the_text(master: Master) -> Bool {
  numbers_are_in_order(master.pieces)
    and (every id: NumberId, _ in master.numbers {
      any piece in master.pieces { piece.content == :number(id) }
    })
    and every id: CrossReferenceId, _ in master.cross_references {
      any piece in master.pieces { piece.content == :cross_reference(id) }
    }
}

pub spec fn numbers_are_in_order(pieces: [Piece]) -> Bool {
  every later, second in pieces {
    every first in pieces[..later] {
      if first.content is :number(one) and second.content is :number(other) { one < other }
    }
  }
}

// A heading's text, and what's below it, stand after its number and before the next.
pub spec fn headings_have_their_own_text(pieces: [Piece], numbers: [Number]) -> Bool {
  every at, piece in pieces {
    if piece.place is :in_heading(heading) | :below_heading(heading) {
      Int(heading) < numbers.size
        and piece.content is not :number(_)
        and stands_under(pieces, at, heading)
    }
  }
}

// Whether `heading` is the last number that stands at `at` or before it.
pub spec fn stands_under(pieces: [Piece], at: Int, heading: NumberId) -> Bool {
  every other_at, other in pieces {
    if other.content is :number(id) { (id <= heading) == (other_at <= at) }
  }
}

// From the end of an entry's line to the next number, nothing can go with a heading.
pub spec fn text_after_entries_is_free(pieces: [Piece]) -> Bool {
  every at, piece in pieces {
    if piece.place is :in_heading(_) { is_before_end_of_entry_line(pieces, at) }
  }
}

// Whether no line that holds an entry has ended since the last number.
pub spec fn is_before_end_of_entry_line(pieces: [Piece], at: Int) -> Bool {
  at < pieces.size and every end in 0..at + 1 {
    if is_line_break(pieces, end) and is_after_entry_on_line(pieces, end) {
      any between in end..at + 1 { pieces[between].content is :number(_) }
    }
  }
}

pub spec fn is_after_entry_on_line(pieces: [Piece], end: Int) -> Bool {
  end <= pieces.size and any at in 0..end {
    pieces[at].content is :entry(_) and every later in at..end { not is_line_break(pieces, later) }
  }
}

spec fn is_line_break(pieces: [Piece], at: Int) -> Bool {
  0 <= at < pieces.size and pieces[at].content is :gap(gap) and gap.line_breaks > 0
}
