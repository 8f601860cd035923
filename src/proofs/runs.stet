// Shows that a run is known by its last bracket.
part of runs

// A bracket follows at most one other, so only one row leads up to it.
proof fn last_bracket_fixes_row(master: Master, one: [BracketId], other: [BracketId]) {
  claim if starts_a_run(master, one)
      and starts_a_run(master, other)
      and one.last() == other.last() {
    one == other
  }

  if one.size > 1 and other.size > 1 {
    last_bracket_fixes_row(master, one[..one.size - 1], other[..other.size - 1])
  }
}
