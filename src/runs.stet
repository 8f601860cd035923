// Finds where a sentence has lost all its options. A run is a longest row of brackets of one
// question that stand side by side.
part proofs/runs

import ./master { BracketId, Master }
import ./meaning { removes_as_told }
import ./outcome { Outcome }

// Returns the brackets of each run, in the master's order.
pub fn emptied_runs(master: Master, outcome: Outcome) -> List<List<BracketId>> {
  claim every run in result {
    is_run(master, run) and has_lost_all_options(master, outcome, run)
  }

  claim every run: List<BracketId> {
    if is_run(master, run) and has_lost_all_options(master, outcome, run) { result.has(run) }
  }

  claim every later, second in result {
    every first in result[..later] { first != second and first[0] <= second[0] }
  }

  // Whatever I'm told is removed really is, and the text around it is still in the copy.
  claim if removes_as_told(master, outcome.facts) {
    every run in result {
      outcome.survives(master.brackets[run[0]].parent)
        and every id in run { not outcome.survives(id) }
    }
  }

  var continued = Set<BracketId>()
  for id: BracketId, _ in master.brackets {
    invariant every earlier: BracketId {
      continued.has(earlier)
        == any later: BracketId { Int(later) < id and continues(master, earlier, later) }
    }

    if previous_in_run(master, id) is some(previous) { continued.add(previous) }
  }

  var emptied = List<List<BracketId>>()
  for last: BracketId, _ in master.brackets {
    invariant every found in emptied {
      is_run(master, found)
        and has_lost_all_options(master, outcome, found)
        and Int(found[found.size - 1]) < last
    }

    invariant every row: List<BracketId> {
      if is_run(master, row)
          and has_lost_all_options(master, outcome, row)
          and Int(row[row.size - 1]) < last {
        emptied.has(row)
      }
    }

    invariant every later, second in emptied {
      every first in emptied[..later] { first != second }
    }

    if continued.has(last) { continue }
    run = row_ending_at(master, last)
    prove every row: List<BracketId> {
      if is_run(master, row) and row.last() == last { row == run }
    } by {
      last_bracket_fixes_row(master, row, run)
    }

    if is_emptied(master, outcome, run) { emptied.push(run) }
  }

  emptied.sorted_by(run => run[0])
}

fn previous_in_run(master: Master, id: BracketId) -> BracketId? {
  previous = try master.brackets[id].follows
  if master.question_of(previous) == master.question_of(id) { previous } else { none }
}

fn row_ending_at(master: Master, last: BracketId) -> List<BracketId> {
  claim starts_a_run(master, result) and result.last() == last

  var backward: List<BracketId> = [last], first = last
  while previous_in_run(master, first) is some(previous) {
    invariant backward.first() == last and backward.last() == first
    invariant every at in 1..backward.size { continues(master, backward[at], backward[at - 1]) }

    backward.push(previous)
    first = previous
  }

  backward.reversed()
}

fn is_emptied(master: Master, outcome: Outcome, run: [BracketId]) -> Bool {
  first = master.brackets[run[0]]
  run.any(id => master.brackets[id].option != first.option)
    and run.all(id => outcome.is_ruled_out(master.brackets[id].option))
    and outcome.survives(first.parent)
}

// Returns a line for each emptied run.
pub fn warnings(master: Master, outcome: Outcome) -> List<Text> {
  emptied_runs(master, outcome).map(run => {
    name = master.questions[master.question_of(run[0])].name
    "Check line {master.brackets[run[0]].line}: every option of {name} there is removed."
  })
}

// Whether `later` stands just after `earlier`, and belongs to the same question.
spec fn continues(master: Master, earlier: BracketId, later: BracketId) -> Bool {
  master.brackets.get(Int(earlier)) is some(first)
    and master.brackets.get(Int(later)) is some(second)
    and second.follows == earlier
    and master.options.get(Int(first.option))?.question
      == master.options.get(Int(second.option))?.question
}

// Whether each bracket continues the one before it, and the first continues none.
spec fn starts_a_run(master: Master, row: [BracketId]) -> Bool {
  row.size > 0
    and Int(row[0]) < master.brackets.size
    and (every at in 1..row.size { continues(master, row[at - 1], row[at]) })
    and every other: BracketId { not continues(master, other, row[0]) }
}

spec fn is_run(master: Master, row: [BracketId]) -> Bool {
  starts_a_run(master, row)
    and every other: BracketId { not continues(master, row[row.size - 1], other) }
}

spec fn has_lost_all_options(master: Master, outcome: Outcome, run: [BracketId]) -> Bool {
  run.size > 0
    and (every id in run {
      master.brackets.get(Int(id)) is some(bracket)
        and outcome.facts.has(:ruled_out(bracket.option))
    })
    and (any one in run {
      any other in run { master.brackets[one].option != master.brackets[other].option }
    })
    and not (master.brackets[run[0]].parent is some(parent) and outcome.facts.has(:removed(parent)))
}
