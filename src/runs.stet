// Finds where a sentence has lost all its options. A run is a longest row of brackets of one
// question that stand side by side.
import ./master { BracketId, Master }
import ./outcome { Outcome }

// Returns the brackets of each run, in the master's order.
pub fn emptied_runs(master: Master, outcome: Outcome) -> List<List<BracketId>> {
  var continued = Set<BracketId>()
  for id: BracketId, _ in master.brackets {
    if previous_in_run(master, id) is some(previous) { continued.add(previous) }
  }

  var emptied = List<List<BracketId>>()
  for last: BracketId, _ in master.brackets {
    if continued.has(last) { continue }
    run = row_ending_at(master, last)
    if is_emptied(master, outcome, run) { emptied.push(run) }
  }

  emptied.sorted_by(run => run[0])
}

fn previous_in_run(master: Master, id: BracketId) -> BracketId? {
  previous = try master.brackets[id].follows
  if master.question_of(previous) == master.question_of(id) { previous } else { none }
}

fn row_ending_at(master: Master, last: BracketId) -> List<BracketId> {
  var backward: List<BracketId> = [last], first = last
  while previous_in_run(master, first) is some(previous) {
    backward.push(previous)
    first = previous
  }

  backward.reversed()
}

fn is_emptied(master: Master, outcome: Outcome, run: [BracketId]) -> Bool {
  first = master.brackets[run[0]]
  run.any(id => master.brackets[id].option != first.option)
    and run.all(id => outcome.is_ruled_out(master.brackets[id].option))
    and outcome.survives(first.parent)
}

// Returns a line for each emptied run.
pub fn warnings(master: Master, outcome: Outcome) -> List<Text> {
  emptied_runs(master, outcome).map(run => {
    name = master.questions[master.question_of(run[0])].name
    "Check line {master.brackets[run[0]].line}: every option of {name} there is removed."
  })
}
