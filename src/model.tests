// Compares the program with a slow, plain model, on small masters that are drawn at random. The
// model is written from the rules in README.md and NOTES.md, and calls none of the program's code.
import random
import ./conflicts { Conflicts }
import ./explanation { decisions_in }
import ./helpers { resolved }
import ./project_copy { project_copy }
import ./questions { open_questions }

table Pick | question: Str | answer: Str {
  a_yes    | "a"           | "yes"
  a_no     | "a"           | "no"
  b_yes    | "b"           | "yes"
  b_no     | "b"           | "no"
  c_yes    | "c"           | "yes"
  c_no     | "c"           | "no"
  d_x      | "d"           | "x"
  d_y      | "d"           | "y"
  e_x      | "e"           | "x"
  e_y      | "e"           | "y"
  e_z      | "e"           | "z"
}

fn picks_of(question: Str) -> List<Pick> { Pick.all.filter(pick => pick.question == question) }

fn Pick.label(self) -> Text {
  if @answer == "yes" { @question } else { "{@question}={@answer}" }
}

type Kind = word(Text) | opening(Pick) | closing(Pick) | requires(Pick) | removes(Pick)

// Each item is on a line of its own. `path` has the options of all the brackets around it.
type Item { kind: Kind, path: List<Pick> }

const documents: List<Text> = ["D1", "D2", "D3"]

fn draw_master(edit rng: random.Rng) -> List<Item> {
  var items = List<Item>(), path = List<Pick>()
  for at in 0..rng.below(50) {
    pick = Pick.all[rng.below(Pick.all.size)]
    roll = rng.below(20)
    if roll < 6 {
      items.push(Item { kind: :opening(pick), path })
      path.push(pick)
    } else if roll < 12 and path.pop() is some(last) {
      items.push(Item { kind: :closing(last), path })
    } else if roll < 17 and not path.is_empty() {
      items.push(Item { kind: if roll < 15 { :requires(pick) } else { :removes(pick) }, path })
    } else {
      items.push(Item {
        kind: :word(if roll == 19 { documents[rng.below(3)] } else { "w{at}" }),
        path,
      })
    }
  }

  while path.pop() is some(last) { items.push(Item { kind: :closing(last), path }) }

  // An option has to have a bracket before anything can name it.
  for pick in Pick.all {
    if pick.answer == "no" or items.any(item => item.kind == :opening(pick)) { continue }
    items.push(Item { kind: :opening(pick), path: [] })
    items.push(Item { kind: :word("w_{pick.name}"), path: [pick] })
    items.push(Item { kind: :closing(pick), path: [] })
  }

  items
}

fn master_text(items: [Item]) -> Text {
  lines = items.map(item => match item.kind {
    :word(word) => if word == "D1" { "\{cite D1}" } else { word }
    :opening(pick) => "[{pick.label()}:"
    :closing(_) => "]"
    :requires(pick) => "\{requires {pick.label()}}"
    :removes(pick) => "\{removes {pick.label()}}"
  })

  (lines + documents.map(name => "\{document {name}: title}")).join("\n")
}

type Model { items: List<Item>, chosen: List<Pick> }

fn Model.new(items: [Item], decisions: [Pick]) -> Model {
  var model = Model { items, chosen: decisions }
  for _ in Pick.all {
    for item in items {
      if item.kind is :requires(pick) and model.is_kept(item) { model.chosen.push_unique(pick) }
    }
  }

  model
}

fn Model.is_kept(self, item: Item) -> Bool { item.path.all(pick => @chosen.has(pick)) }
fn Model.survives(self, item: Item) -> Bool { not item.path.any(pick => @is_out(pick)) }
fn Model.is_open(self, pick: Pick) -> Bool { not @chosen.has(pick) and not @is_out(pick) }

fn Model.is_out(self, pick: Pick) -> Bool {
  @chosen.any(other => other != pick and other.question == pick.question)
    or @items.any(item => item.kind == :removes(pick) and @is_kept(item))
}

fn Model.openings(self, picks: [Pick]) -> List<Item> {
  @items.filter(item => item.kind is :opening(pick) and picks.has(pick))
}

fn Model.has_conflict(self) -> Bool {
  Pick.all.any(pick => {
    own = @openings([pick])
    rivals = picks_of(pick.question)
    is_required = @items.any(item => item.kind == :requires(pick) and @is_kept(item))
    needed = if is_required { own } else { @openings(rivals) }
    is_lost = not own.is_empty() and not needed.any(item => @survives(item))
    has_no_option = rivals.all(rival => @is_out(rival)) and own.any(item => @is_kept(item))
    has_no_option or (@chosen.has(pick) and (@is_out(pick) or is_lost))
  })
}

// The copy, without its white space.
fn Model.copy_text(self) -> Text {
  body = @items.filter(item => @survives(item)).map(item => match item.kind {
    :word(word) => word
    :opening(pick) if @is_open(pick) => "[{pick.label()}:"
    :closing(pick) if @is_open(pick) => "]"
    else => ""
  })

  (body + documents.filter(name => body.has(name)).map(name => "{name}title")).join("")
}

// Each open question, with the words that it controls and the answers that wouldn't conflict.
fn Model.questions(self, decisions: [Pick]) -> List<(Text, Int, List<Text>)> {
  var names = List<Text>(), questions = List<(Text, Int, List<Text>)>()
  for item in @items {
    if item.kind is :opening(pick) { names.push_unique(pick.question) }
  }

  for name in names {
    left = picks_of(name).filter(pick => @is_open(pick))
    if not @openings(left).any(item => @survives(item)) { continue }
    possible = left.filter(pick => not Model(@items, decisions + [pick]).has_conflict())
    futures = possible.map(pick => Model(@items, decisions + [pick]))
    settled = Pick.all.filter(pick => {
      left.has(pick) or (@is_open(pick) and futures.any(future => not future.is_open(pick)))
    })

    words = @items.count(
      item => item.kind is :word(_) and @survives(item) and item.path.any(pick => settled.has(pick))
    )
    questions.push((name, words, possible.map(pick => Text(pick.answer)).sorted()))
  }

  questions.sorted_by(((_, words, _)) => -words)
}

// The decisions and marks that a report shows have to conflict with all the others taken away.
fn check_report(items: [Item], decisions: [Pick], report: Conflicts) {
  expect not report.conflicts.is_empty()
  for conflict in report.conflicts {
    shown = decisions_in(conflict.steps).map(decision => decisions[decision.line - 1])
    var remaining = List<Item>()
    for at, item in items {
      is_shown = conflict.steps.any(step => step is :mark(mark) and mark.line == at + 1)
      if is_shown or item.kind is not (:requires(_) | :removes(_)) { remaining.push(item) }
    }

    expect Model(remaining, shown).has_conflict()
  }
}

// Returns whether the decisions conflicted.
fn check_against_model(seed: u64) -> Bool {
  var rng = random.new(seed)
  items = draw_master(edit rng)
  decisions = List.filled_by(rng.below(5), _ => Pick.all[rng.below(Pick.all.size)])
  decisions_text = decisions.map(pick => "{pick.question} = {pick.answer}").join(";")
  model = Model(items, decisions)
  (master, outcome) = resolved(master_text(items), decisions_text) catch Conflicts(report) {
    expect model.has_conflict()
    check_report(items, decisions, report)
    return true
  }

  expect not model.has_conflict()
  expect project_copy(master, outcome).words().list().join("") == model.copy_text()
  questions = open_questions(master, outcome).map(open => {
    possible = open.offers.filter(offer => offer.prospect is :possible)
    answers = possible.map(offer => master.options[offer.option].name)
    (master.questions[open.id].name, open.words, answers.sorted())
  })

  expect questions == model.questions(decisions)
  false
}

test "the program agrees with the model" (seed: u64) { _ = check_against_model(seed) }

test "it agrees on a fixed run of masters, many with a conflict and many without" {
  set_time_limit(120s)
  var conflict_count = 0
  for seed in 0..3000 {
    if check_against_model(u64(seed)) { conflict_count += 1 }
  }

  expect 500 < conflict_count < 2500
}
