// Shows that following the ties finds just the headings that are needed. `widest` is the listing in
// which every heading that lost an entry is dropped.
part of headings

spec fn is_sure(master: Master, outcome: Outcome, widest: Listing, id: NumberId) -> Bool {
  is_in_copy(master, outcome, widest, Int(id))
    or any piece in master.pieces { holds_on_to(master, outcome, widest, piece, id) }
}

spec fn is_tie(master: Master, outcome: Outcome, cited: Set<Text>, tie: Tie) -> Bool {
  (master.numbers.get(Int(tie.from)) is some(number)
      and number.parent == tie.to
      and is_left(outcome, cited, number))
    or any piece in master.pieces {
      piece.place == :in_heading(tie.from) and is_kept_reference(master, outcome, piece, tie.to)
    }
}

proof fn what_is_needed_stays(
  master: Master,
  outcome: Outcome,
  widest: Listing,
  staying: Map<NumberId, Reason>,
  dropped: Set<NumberId>,
  id: NumberId,
) {
  require Int(id) < master.numbers.size <= 1 << 32
  require every other: NumberId {
    dropped.has(other) == (widest.dropped.has(other) and not staying.has(other))
  }

  require every other: NumberId, _ in master.numbers {
    if is_sure(master, outcome, widest, other) { staying.has(other) }
  }

  require every tie: Tie {
    if is_tie(master, outcome, widest.cited, tie) and staying.has(tie.from) { staying.has(tie.to) }
  }

  claim if is_needed(master, outcome, Listing { ..widest, dropped }, id) { staying.has(id) }

  listing = Listing { ..widest, dropped }
  prove every from: NumberId, number in master.numbers {
    if number.parent == id and is_in_copy(master, outcome, listing, Int(from)) {
      is_tie(master, outcome, widest.cited, Tie { from, to: id })
        and (staying.has(from) or is_sure(master, outcome, widest, from))
        and staying.has(id)
    }
  }

  prove every piece in master.pieces {
    if holds_on_to(master, outcome, listing, piece, id) {
      is_sure(master, outcome, widest, id)
        or (piece.place is :in_heading(from)
          and staying.has(from)
          and is_tie(master, outcome, widest.cited, Tie { from, to: id }))
    }
  }
}

proof fn what_stays_is_needed(
  master: Master,
  outcome: Outcome,
  widest: Listing,
  ties: [Tie],
  staying: Map<NumberId, Reason>,
  dropped: Set<NumberId>,
  id: NumberId,
) {
  require widest.dropped.has(id), every tie in ties { is_tie(master, outcome, widest.cited, tie) }
  require every other: NumberId {
    dropped.has(other) == (widest.dropped.has(other) and not staying.has(other))
  }

  claim if is_sure(master, outcome, widest, id) {
    is_needed(master, outcome, Listing { ..widest, dropped }, id)
  }

  claim if any tie in ties { tie.to == id and staying.has(tie.from) } {
    is_needed(master, outcome, Listing { ..widest, dropped }, id)
  }
}
