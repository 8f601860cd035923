// Compares the program with a slow, plain model, on small masters that are drawn at random. The
// model is written from the rules in README.md and NOTES.md, and calls none of the program's code.
import random
import unicode
import ./conflicts { Conflicts }
import ./decisions { read_decisions }
import ./drawing {
  Blank, Item, Line, Pick, decisions_text, documents, draw_decisions, draw_grouped_list,
  draw_line_ends, draw_master, draw_numbering, master_text, signs,
}
import ./explanation { decisions_in }
import ./helpers { mistake_in }
import ./master { Master }
import ./master_reader { read_master }
import ./numbering_model {
  end_of_heading, entry_beside, find_number, level_of, lines_of_mistakes, numbers_under, spelled,
}
import ./outcome { resolve }
import ./project_copy { project_copy }
import ./questions { describe_questions }

fn picks_of(question: Str) -> List<Pick> { Pick.all.filter(pick => pick.question == question) }

// `gone` has the places of the headings that go with their entries.
type Model { items: List<Item>, decisions: List<Line>, chosen: List<Pick>, gone: List<Int> = [] }

fn Model.new(items: [Item], decisions: [Line]) -> Model {
  chosen = decisions.filter_map(line => if line is :pick(pick) { pick } else { none })
  var model = Model { items, decisions, chosen }
  for _ in Pick.all {
    for item in items {
      if item.kind is :requires(picks) and model.is_kept(item) {
        for pick in picks { model.chosen.push_unique(pick) }
      }
    }
  }

  model
}

fn Model.is_kept(self, item: Item) -> Bool { item.path.all(pick => @chosen.has(pick)) }
fn Model.survives(self, item: Item) -> Bool { not item.path.any(pick => @is_out(pick)) }
fn Model.is_open(self, pick: Pick) -> Bool { not @chosen.has(pick) and not @is_out(pick) }

fn Model.is_out(self, pick: Pick) -> Bool {
  @chosen.any(other => other != pick and other.question == pick.question)
    or @items.any(item => item.kind is :removes(picks) and picks.has(pick) and @is_kept(item))
}

fn Model.openings(self, picks: [Pick]) -> List<Item> {
  @items.filter(item => item.kind is :opening(pick) and picks.has(pick))
}

fn Model.answers(self, blank: Blank) -> List<Text> {
  var answers = List<Text>()
  for line in @decisions {
    if line is :fill(filled, answer) and filled == blank { answers.push_unique(answer) }
  }

  answers
}

fn Model.paragraph(self, name: Str) -> Int {
  find_number(@items, name) else panic("a master with a mistake has no model")
}

fn Model.refers_to_removed(self, item: Item) -> Bool {
  item.kind is :reference(name) and not @survives(@items[@paragraph(name)])
}

fn Model.has_conflict(self) -> Bool {
  if @items.any(item => @refers_to_removed(item) and @is_kept(item)) { return true }
  Blank.all.any(blank => @answers(blank).size > 1) or Pick.all.any(pick => {
    own = @openings([pick])
    rivals = picks_of(pick.question)
    is_required =
      @items.any(item => item.kind is :requires(picks) and picks.has(pick) and @is_kept(item))
    needed = if is_required { own } else { @openings(rivals) }
    is_lost = not own.is_empty() and not needed.any(item => @survives(item))
    has_no_option = rivals.all(rival => @is_out(rival)) and own.any(item => @is_kept(item))
    has_no_option or (@chosen.has(pick) and (@is_out(pick) or is_lost))
  })
}

// How a gap of each width is spelled when two copies are compared.
const plain_gaps: List<Text> = ["", " ", "\n", "\n\n"]

fn keeps_space_after_colon(text_before: Str) -> Bool {
  last = text_before.char_list().last() else return false
  unicode.category(last).label[0] is 'L' | 'N' or ".,;:!?)%".contains("{last}")
}

// The levels of the numbers that are printed, up to and including the item at `last`.
fn Model.levels_to(self, last: Int, listed: [Text]) -> List<Int> {
  var levels = List<Int>()
  for at, item in @items[..last + 1] {
    if level_of(item) is some(level) and @is_counted(at, listed) { levels.push(level) }
  }

  levels
}

fn Model.is_counted(self, at: Int, listed: [Text]) -> Bool {
  if @gone.has(at) { return false }
  if entry_beside(@items, at) is some(name) { listed.has(name) } else { @survives(@items[at]) }
}

fn Model.is_in_gone_heading(self, at: Int) -> Bool {
  @gone.any(heading => heading < at < end_of_heading(@items, heading))
}

// Starts with all the headings that lost an entry, and puts back one at a time that has to stay.
fn Model.drop_headings(edit self, listed: [Text], spared: [Int]) {
  @gone = []
  for at, item in copy @items {
    has_lost_entry = numbers_under(@items, at)
      .any(under => entry_beside(@items, under) is some(name) and not listed.has(name))
    if level_of(item) is some(2..=4) and has_lost_entry and not spared.has(at) { @gone.push(at) }
  }

  while @gone.find_where(at => @has_to_stay(at, listed)) is some(place) { _ = @gone.remove(place) }
}

fn Model.has_to_stay(self, heading: Int, listed: [Text]) -> Bool {
  if numbers_under(@items, heading).any(under => @is_counted(under, listed)) { return true }
  for at, item in @items {
    :reference(name) = item.kind else continue
    if @paragraph(name) == heading and @is_kept(item) and not @is_in_gone_heading(at) {
      return true
    }
  }

  to_next_number = @items[heading..numbers_under(@items, heading)[0]]
  if to_next_number.any(item => item.kind is :entry(name) and listed.has(name)) { return true }
  @items[heading..end_of_heading(@items, heading)].any(
    item => @survives(item) and match item.kind {
      :opening(pick) => @is_open(pick)
      :blank(blank) => @answers(blank).is_empty()
      else => false
    }
  )
}

// Reads the text again for citations until no heading goes or comes back. None goes twice.
fn Model.project_copy(edit self) -> Text {
  var spared = List<Int>()
  loop {
    before = copy @gone
    listed = @cited()
    @drop_headings(listed, spared)
    if @gone == before { return @text(listed) }
    spared.extend(before.filter(at => not @gone.has(at)))
  }
}

// The surviving text, with the entries of the `listed` documents. Of the gaps between two things
// that are printed, the widest is left. In the text that's searched for names, a # stands for each
// number, reference and entry.
fn Model.text(self, listed: [Text], is_searched: Bool = false) -> Text {
  var text = "", width = 0
  for at, item in @items {
    if not @survives(item) or @is_in_gone_heading(at) { continue }
    if item.kind is :gap(spacing) {
      is_after_colon = spacing.width == 1 and @items.get(at - 1)?.kind is some(:opening(_))
      if not is_after_colon or keeps_space_after_colon(text) { width = max(width, spacing.width) }
    }

    printed: Text = match item.kind {
      :word(word) | :citation(word) => word
      :opening(pick) if @is_open(pick) => "[{pick.label()}:"
      :closing(pick) if @is_open(pick) => "]"
      :blank(blank) => @answers(blank).first() else "[{blank.name}: ____]"
      :number(_, _) | :reference(_) | :entry(_) if is_searched => "#"
      :entry(name) if listed.has(name) => "{name} not N1"
      :number(_, _) if @is_counted(at, listed) => spelled(@levels_to(at, listed)).0
      :reference(name) if not @is_counted(@paragraph(name), listed) => "(removed: {name})"
      :reference(name) => spelled(@levels_to(@paragraph(name), listed)).1
      else => continue
    }

    if not text.is_empty() { text.add(plain_gaps[width]) }
    text.add(printed)
    width = if item.kind is :opening(_) { 1 } else { 0 }
  }

  text
}

fn Model.cited(self) -> List<Text> {
  named = plainly_spaced(@text([], is_searched: true)).split_text("\n\n").flat_map(names_in)
  var citations = List<Text>()
  for at, item in @items {
    if item.kind is :citation(name) and @survives(item) and not @is_in_gone_heading(at) {
      citations.push(name)
    }
  }

  documents.filter(name => named.has(name) or citations.has(name))
}

fn joins(byte: u8) -> Bool { byte.is_letter() or byte.is_digit() }

// Lists every place where a name stands as whole words, and then drops those that overlap an
// earlier or a longer one.
fn names_in(paragraph: Str) -> List<Text> {
  text = " {paragraph}  ".replace("\n", " ").replace("\u{a0}", " ").replace("Ö", "O").bytes.list()
  var places = List<(Int, Text)>()
  for name in documents {
    for start in 1..text.size {
      if not text[start..].starts_with(name) { continue }
      end = start + name.size
      is_in_number = joins(text[end - 1]) and text[end] == '.' and text[end + 1].is_digit()
      is_in_word = [start, end].any(edge => joins(text[edge - 1]) and joins(text[edge]))
      if not is_in_number and not is_in_word { places.push((start, name)) }
    }
  }

  var names = List<Text>(), read_to = 0
  for (start, name) in places.sorted_by(((start, name)) => (start, -name.size)) {
    if start < read_to { continue }
    names.push(name)
    read_to = start + name.size
  }

  names
}

// Leaves out the indents, and the gap before a closing bracket, which layout.tests covers.
fn plainly_spaced(text: Str) -> Text {
  var plain = ""
  for run in text.trim().bytes.chunks_by(byte => byte.is_space()) {
    width = 1 + min(run.count(byte => byte == '\n'), 2)
    plain.add(if run[0].is_space() { plain_gaps[width] } else { run.utf8_lossy() })
  }

  plain.replace("\n\n]", "]").replace("\n]", "]").replace(" ]", "]")
}

fn word_count(item: Item) -> Int {
  match item.kind {
    :word(word) if signs.has(word) => 0
    :word(word) => 1 + word.count("\u{a0}") + word.count("\u{2009}")
    :citation(name) => name.words().count()
    :blank(_) | :reference(_) => 1
    else => 0
  }
}

type Question { name: Text, first_item: Size, words: Int, answers: List<Text> }

// Returns the words that a choice controls and the answers that are left, if it's still open.
fn Model.open_choice(self, name: Str) -> (Int, List<Text>)? {
  var left = picks_of(name).filter(pick => @is_open(pick))
  if not @openings(left).any(item => @survives(item)) { return none }
  if picks_of(name)[0].answer != "yes" {
    left.sort_by(pick => @items.find_where(item => item.kind == :opening(pick)) else 0)
  }

  var settled = copy left, answers = List<Text>()
  for pick in left {
    future = Model(@items, @decisions + [Line.pick(pick)])
    if future.has_conflict() {
      answers.push("{pick.answer}  (would conflict")
    } else {
      answers.push(
        if left.size == 1 { "{pick.answer}  (the only option left)" } else { pick.answer }
      )
      settled.extend(Pick.all.filter(other => @is_open(other) and not future.is_open(other)))
    }
  }

  controlled = @items.filter(item => item.path.any(pick => settled.has(pick)) and @survives(item))
  (controlled.sum(word_count), answers)
}

fn Model.open_blank(self, blank: Blank) -> (Int, List<Text>)? {
  count = @items.count(item => item.kind == :blank(blank) and @survives(item))
  if count == 0 or not @answers(blank).is_empty() { return none }
  (count, ["____"])
}

fn Model.questions(self) -> List<Question> {
  var names = Set<Text>(), questions = List<Question>()
  for first_item, item in @items {
    name: Text = match item.kind {
      :opening(pick) => pick.question
      :blank(blank) => blank.name
      else => continue
    }

    if names.has(name) { continue }
    names.add(name)
    open = if item.kind is :blank(blank) { @open_blank(blank) } else { @open_choice(name) }
    if open is some((words, answers)) {
      questions.push(Question { name, first_item, words, answers })
    }
  }

  questions.sorted_by(question => -question.words)
}

// The lines of the list of questions after its heading, without what an answer would conflict with.
fn Model.question_lines(self) -> List<Text> {
  var lines = List<Text>()
  for index, question in @questions() {
    line = 1 + master_text(@items[..question.first_item]).count("\n")
    amount = question.words.with_noun("word", "words")
    lines.push("")
    lines.push("{index + 1}. {question.name} (line {line}) controls {amount}")
    for item in @items {
      if item.kind is :note(name, text) and name == question.name and @survives(item) {
        lines.push("   Note: {text}")
      }
    }

    for answer in question.answers { lines.push("   {question.name} = {answer}") }
  }

  lines
}

// The place of the next item in one direction, past a gap that has no empty line.
fn Model.beside(self, at: Int, step: Int) -> Int {
  is_gap = @items.get(at + step)?.kind is some(:gap(spacing)) and spacing != :paragraph
  if is_gap { at + 2 * step } else { at + step }
}

// The options of the question's brackets that stand in a row from `at` on.
fn Model.row_from(self, at: Int, question: Str) -> List<Pick> {
  some(:opening(pick)) = @items.get(at)?.kind else return []
  if pick.question != question { return [] }
  size = @items[at..].find(Item { kind: :closing(pick), path: @items[at].path })
    else panic("every bracket that's drawn is closed")
  [pick] + @row_from(@beside(at + size, 1), question)
}

fn Model.warnings(self) -> List<Text> {
  var lines = List<Text>()
  for at, item in @items {
    :opening(first) = item.kind else continue
    before = @items.get(@beside(at, -1))?.kind
    if before is some(:closing(other)) and other.question == first.question { continue }
    run = @row_from(at, first.question)
    if Set.of(run).size >= 2 and run.all(pick => @is_out(pick)) and @survives(item) {
      line = 1 + master_text(@items[..at]).count("\n")
      lines.push("Check line {line}: every option of {first.question} there is removed.")
    }
  }

  if not lines.is_empty() { lines.insert(0, "") }
  lines
}

// A report shows each name of a mark as a mark of its own.
fn one_name_at_a_time(item: Item) -> List<Item> {
  match item.kind {
    :requires(picks) => picks.map(pick => Item { ..item, kind: :requires([pick]) })
    :removes(picks) => picks.map(pick => Item { ..item, kind: :removes([pick]) })
    else => [item]
  }
}

// The decisions and marks that a report shows have to conflict with all the others taken away.
fn check_report(master: Master, model: Model, report: Conflicts) {
  expect not report.conflicts.is_empty()
  for conflict in report.conflicts {
    shown = decisions_in(conflict.steps).map(decision => model.decisions[decision.line - 1])
    var remaining = List<Item>(), mark_count = 0
    for item in model.items.flat_map(one_name_at_a_time) {
      is_mark = item.kind is :requires(_) | :removes(_)
      if not is_mark or conflict.steps.has(:mark(master.marks[mark_count])) { remaining.push(item) }
      if is_mark { mark_count += 1 }
    }

    expect Model(remaining, shown).has_conflict()
  }
}

// Tries to add a number or a reference. If that's a mistake, the program has to refuse it.
fn try_numbering(edit rng: random.Rng, edit items: List<Item>) {
  numbered = draw_numbering(edit rng, items)
  lines = lines_of_mistakes(numbered)
  if lines.is_empty() {
    items = numbered
  } else {
    mistake = mistake_in(master_text(numbered))
    expect lines.any(line => mistake.starts_with("{line}: "))
  }
}

type Ending = conflict | removed_paragraph | dropped_heading | copy_with_warnings | copy_alone

fn check_against_model(seed: u64, numbering_tries: Int = 0, is_grouped: Bool = false) -> Ending {
  var rng = random.new(seed)
  var items = draw_master(edit rng)
  if is_grouped { items = draw_grouped_list(edit rng, items) }
  for _ in 0..numbering_tries { try_numbering(edit rng, edit items) }
  var model = Model(items, draw_decisions(edit rng))
  master = read_master(draw_line_ends(edit rng, master_text(items)))
  decisions = read_decisions(master, draw_line_ends(edit rng, decisions_text(model.decisions)))
  outcome = resolve(master, decisions) catch Conflicts(report) {
    expect model.has_conflict()
    check_report(master, model, report)
    return if report.conflicts[0].problem is :refers_to_removed(_) {
      :removed_paragraph
    } else {
      :conflict
    }
  }

  expect not model.has_conflict()
  expect plainly_spaced(project_copy(master, outcome)) == plainly_spaced(model.project_copy())
  report = describe_questions(master, outcome)
  lines = report.lines().map(line => Text(line.cut_text(" with ").0))
  warnings = model.warnings()
  expect lines[1..] == model.question_lines() + warnings
  if not model.gone.is_empty() { return :dropped_heading }
  if warnings.is_empty() { :copy_alone } else { :copy_with_warnings }
}

test "the program agrees with the model" (seed: u64) { _ = check_against_model(seed) }

test "it agrees on a fixed run of masters, many with a conflict and many without" {
  set_time_limit(120s)
  endings = List.filled_by(3000, seed => check_against_model(u64(seed)))
  expect 500 < endings.count(ending => ending is :conflict) < 2500
  expect endings.count(ending => ending is :copy_with_warnings) > 50
}

test "it agrees on numbered masters" (seed: u64) {
  _ = check_against_model(seed, numbering_tries: 60)
}

test "it agrees on a fixed run of numbered masters, many of which refer to a removed paragraph" {
  set_time_limit(120s)
  endings = List.filled_by(600, seed => check_against_model(u64(seed), numbering_tries: 60))
  expect endings.count(ending => ending is :removed_paragraph) > 40
  expect endings.count(ending => ending is :copy_alone) > 150
}

test "it agrees on lists of references under headings" (seed: u64) {
  _ = check_against_model(seed, numbering_tries: 6, is_grouped: true)
}

test "it agrees on a fixed run of such lists, many of which lose a heading" {
  set_time_limit(120s)
  endings = List.filled_by(1000, seed => {
    check_against_model(u64(seed), numbering_tries: seed % 12, is_grouped: true)
  })

  expect endings.count(ending => ending is :dropped_heading) > 250
}
