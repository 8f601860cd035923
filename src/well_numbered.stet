// What's true of the numbers and references of every master that has been read. Only claims use
// these.
import ./master { Bracket, BracketId, CrossReferenceId, Master, Number, NumberId, Piece }

pub spec fn is_well_numbered(master: Master) -> Bool {
  numbers_agree(master)
    and every reference in master.cross_references { master.number_ids.has(reference.name) }
}

// The part that also holds while the master is being read.
pub spec fn numbers_agree(master: Master) -> Bool {
  master.numbers.size <= 1 << 32  // So each has an id.
    and parents_are_nearest(master.numbers)
    and parents_stay(master)
    and names_lead_to_numbers(master)
    and follow_the_text(master)
    and headings_have_their_own_text(master)
    and text_after_entries_is_free(master.pieces)
}

// A parent is one level up, and only deeper numbers stand between it and its child.
pub spec fn parents_are_nearest(numbers: [Number]) -> Bool {
  every at, number in numbers { is_parent_at(numbers, at, number.level, number.parent) }
}

pub spec fn is_parent_at(numbers: [Number], at: Int, level: Int, parent: NumberId?) -> Bool {
  id = parent else return level == 1
  Int(id) < at <= numbers.size
    and numbers[Int(id)].level == level - 1
    and every between in Int(id) + 1..at { numbers[between].level >= level }
}

// A parent can't go with an entry, or with a bracket that its child is outside.
spec fn parents_stay(master: Master) -> Bool {
  every number in master.numbers {
    if number.parent is some(id) and master.numbers.get(Int(id)) is some(parent) {
      parent.entry is none and encloses(master.brackets, parent.inside, number.inside)
    }
  }
}

// Whether `inner` is `outer` or stands within it, as do all the brackets that open between the two.
pub spec fn encloses(brackets: [Bracket], outer: BracketId?, inner: BracketId?) -> Bool {
  first = outer else return true
  last = inner else return false
  first <= last and Int(last) < brackets.size and every at in Int(first) + 1..Int(last) + 1 {
    brackets[at].parent is some(parent) and parent >= first
  }
}

// A name leads to the one number that has it, which can't go with an entry.
spec fn names_lead_to_numbers(master: Master) -> Bool {
  (every name, id in master.number_ids {
    Int(id) < master.numbers.size and master.numbers[id].name == name
  })
    and every id: NumberId, number in master.numbers {
      if number.name is some(name) { master.number_ids.get(name) == id and number.entry is none }
    }
}

// Each number stands in the text once, in order, and each reference stands there too.
spec fn follow_the_text(master: Master) -> Bool {
  (every later, second in master.pieces {
    every first in master.pieces[..later] {
      if first.content is :number(one) and second.content is :number(other) { one < other }
    }
  })
    and (every id: NumberId, _ in master.numbers {
      any piece in master.pieces { piece.content == :number(id) }
    })
    and every id: CrossReferenceId, _ in master.cross_references {
      any piece in master.pieces { piece.content == :cross_reference(id) }
    }
}

// A heading's text stands after its number, and before the next.
spec fn headings_have_their_own_text(master: Master) -> Bool {
  every at, piece in master.pieces {
    if piece.heading is some(heading) {
      Int(heading) < master.numbers.size and every place, other in master.pieces {
        if other.content is :number(id) {
          if id <= heading { place < at } else { place > at }
        }
      }
    }
  }
}

// From the end of an entry's line to the next number, nothing but an entry can go with a heading.
pub spec fn text_after_entries_is_free(pieces: [Piece]) -> Bool {
  every at, piece in pieces {
    if piece.heading is not none and piece.content is not :entry(_) {
      every end in 0..at + 1 {
        if is_end_of_entry_line(pieces, end) {
          any between in end..at { pieces[between].content is :number(_) }
        }
      }
    }
  }
}

pub spec fn is_end_of_entry_line(pieces: [Piece], end: Int) -> Bool {
  is_line_break(pieces, end) and any at in 0..end {
    pieces[at].content is :entry(_) and every later in at..end { not is_line_break(pieces, later) }
  }
}

spec fn is_line_break(pieces: [Piece], at: Int) -> Bool {
  0 <= at < pieces.size and pieces[at].content is :gap(gap) and gap.line_breaks > 0
}
