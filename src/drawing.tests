// Draws small masters and decisions at random, for model.tests.
import random

pub table Pick | question: Str | answer: Str {
  a_yes        | "a"           | "yes"
  a_no         | "a"           | "no"
  b_yes        | "b"           | "yes"
  b_no         | "b"           | "no"
  c_yes        | "c"           | "yes"
  c_no         | "c"           | "no"
  d_x          | "d"           | "x"
  d_y          | "d"           | "y"
  e_x          | "e"           | "x"
  e_y          | "e"           | "y"
  e_z          | "e"           | "z"
}

pub fn Pick.label(self) -> Text {
  if @answer == "yes" { @question } else { "{@question}={@answer}" }
}

pub type Blank = color | rule

// `width` is 1 for a space, 2 for a line break and 3 for the end of a paragraph.
pub table Spacing | written: Str | width: Int {
  space           | " "          | 1
  spaces          | "  "         | 1
  line            | "\n"         | 2
  indented_line   | " \r\n\t"    | 2
  paragraph       | "\n \n"      | 3
}

pub type Kind =
  | word(Text)  // As it's printed, without escapes.
  | gap(Spacing)
  | opening(Pick)
  | closing(Pick)
  | requires(List<Pick>)
  | removes(List<Pick>)
  | blank(Blank)
  | note(question: Text, text: Text)
  | citation(Text)
  | entry(Text)
  | number(level: Int, name: Text)  // The name may be empty.
  | reference(Text)

// `path` has the options of all the brackets around it.
pub data Item { kind: Kind, path: List<Pick> }

// A line in the file of decisions.
pub type Line = pick(Pick) | fill(Blank, Text)

// Some of these begin, end or overlap others.
pub const documents: List<Text> = [
  "N1", "SP 1", "SP 10", "SP 10/NACE 2", "NACE 2", "2 CFR 9", "《钢》",
]

// What the text says when it names a document, or nearly does. A | is a place inside a word where a
// bracket or a mark may stand.
const mentions = """
  N1; N|1; (N1),; n1; XN1; SP; 1; SP 1; SP 1|0; SP 1|.5; SP 1-20; SP 11; “SP 10”
  SP 10|/NACE 2; SP 10/NACE 20; NACE\u{a0}2; NACE 2 CFR 9; 2 CFR 9; Ö|N1; N1|Ö
  《钢》|N1; SP 1|《钢》; 《钢》|.5
  """

const odd_words: List<Text> = [
  "[a:b]",
  `{cite}`,
  `C:\dir\`,
  "20°C",
  "½",
  "钢",
  "5\u{2009}mm",
  "x____",
]

// These aren't words. The last is the bullet that a word processor leaves.
pub const signs: List<Text> = ["-", "—", "•", "§", "“…”", "\u{f0b7}"]

const answers: List<Text> = ["[a: N1]", `{requires b} \`, "#2 = 60", "SP  10", "SP", "1"]

fn one_of<T: Copy>(edit rng: random.Rng, choices: [T]) -> T { choices[rng.below(choices.size)] }

// A mention is written a part at a time, so that any other item can come between its parts.
// `unwritten` has the parts that are still to come, with a space before each one that starts a
// word.
fn draw_prose(edit rng: random.Rng, edit unwritten: List<Text>, number: Int) -> Kind {
  if unwritten.is_empty() and rng.below(4) == 0 {
    mention = one_of(edit rng, mentions.replace("\n", ";").split(';').list()).trim()
    unwritten = mention.replace(" ", "| ").split('|').map(part => Text(part))
  }

  if not unwritten.is_empty() and rng.below(5) > 0 { return :word(unwritten.remove(0)) }
  match rng.below(10) {
    0 | 1 => :blank(one_of(edit rng, Blank.all))
    2 | 3 => :note(one_of(edit rng, ["", "a", "d", "rule"]), "n{number} [b: SP 1] \{requires c}")
    4 => :word(one_of(edit rng, odd_words + signs))
    5 => :citation(one_of(edit rng, documents))
    else => :word("w{number}")
  }
}

pub fn draw_master(edit rng: random.Rng) -> List<Item> {
  var items = List<Item>(), path = List<Pick>(), unwritten = List<Text>()
  for _ in 0..rng.below(50) {
    pick = one_of(edit rng, Pick.all)
    roll = rng.below(20)
    if roll < 6 {
      items.push(Item { kind: :opening(pick), path })
      path.push(pick)
    } else if roll < 12 and path.pop() is some(last) {
      items.push(Item { kind: :closing(last), path })
      if rng.below(2) == 0 {
        // Another bracket of the same question continues the run.
        next = one_of(edit rng, Pick.all.filter(other => other.question == last.question))
        items.push(Item { kind: :opening(next), path })
        path.push(next)
      }
    } else if roll < 17 and not path.is_empty() {
      more = if rng.below(2) == 0 { 0 } else { rng.below(5) }
      picks = [pick] + List.filled_by(more, _ => one_of(edit rng, Pick.all))
      items.push(Item { kind: if roll < 15 { :requires(picks) } else { :removes(picks) }, path })
    } else {
      for _ in 0..=rng.below(3) {
        items.push(Item { kind: draw_prose(edit rng, edit unwritten, items.size), path })
      }
    }
  }

  while path.pop() is some(last) { items.push(Item { kind: :closing(last), path }) }

  // An option has to have a bracket before anything can name it, and a blank has to appear.
  for pick in Pick.all {
    if pick.answer == "no" or items.any(item => item.kind == :opening(pick)) { continue }
    items.push(Item { kind: :opening(pick), path: [] })
    items.push(Item { kind: :word("w_{pick.name}"), path: [pick] })
    items.push(Item { kind: :closing(pick), path: [] })
  }

  for blank in Blank.all {
    if not items.any(item => item.kind == :blank(blank)) {
      items.push(Item { kind: :blank(blank), path: [] })
    }
  }

  for name in documents {
    var places: List<Int> = [items.size]
    for at, item in items {
      if item.path.is_empty() and item.kind is not :closing(_) { places.push(at) }
    }

    items.insert(one_of(edit rng, places), Item { kind: :entry(name), path: [] })
  }

  with_gaps(edit rng, items)
}

// Two words always get a gap between them, so that each stays a word of its own.
fn with_gaps(edit rng: random.Rng, items: [Item]) -> List<Item> {
  var spaced = List<Item>()
  for at, item in items {
    starts_word = item.kind is :word(word) and word.starts_with(" ")
    joins_words = item.kind is :word(_) and items.get(at - 1)?.kind is some(:word(_))
    if at > 0 and (starts_word or joins_words or rng.below(2) == 0) {
      path = if item.kind is :closing(pick) { item.path + [pick] } else { item.path }
      spaced.push(Item { kind: :gap(one_of(edit rng, Spacing.all)), path })
    }

    spaced.push(
      if item.kind is :word(word) { Item { ..item, kind: :word(word.trim()) } } else { item }
    )
  }

  spaced
}

// Some of these are also the names of questions or documents.
const paragraph_names: List<Text> = ["a", "rule", "N1", "p", "q", "r.2"]

// Adds a number or a reference anywhere, which may well be a mistake.
pub fn draw_numbering(edit rng: random.Rng, items: [Item]) -> List<Item> {
  name = one_of(edit rng, paragraph_names)
  number = Kind.number(1 + rng.below(5), one_of(edit rng, [name, Text("")]))
  gap = Kind.gap(one_of(edit rng, Spacing.all))
  if rng.below(4) == 0 {
    entry = Kind.entry(one_of(edit rng, documents))
    at = items.find_where(item => item.kind == entry) else panic("every document has an entry")
    var line: List<Kind> = [:gap(:line), number, gap, entry, :gap(:line)]
    if rng.below(4) == 0 { line.insert(1 + rng.below(4), :note("", "why")) }
    if rng.below(4) == 0 { line.reverse() }
    return joined(items[..at], outside(line), items[at + 1..])
  }

  at = rng.below(items.size)
  path = if items[at].kind is :closing(pick) { items[at].path + [pick] } else { items[at].path }
  var added: List<Kind> = [if rng.below(3) == 0 { Kind.reference(name) } else { number }]
  if rng.below(2) == 0 { added.insert(rng.below(2), gap) }
  joined(items[..at], added.map(kind => Item { kind, path }), items[at..])
}

// Moves the entries into a list at the start of the master, under headings of any depth.
pub fn draw_grouped_list(edit rng: random.Rng, items: [Item]) -> List<Item> {
  var list = outside([:number(1, "")]), names = List<Text>(), level = 1
  for document in documents {
    level = 1 + rng.below(level)
    while level < 4 and rng.below(3) > 0 {
      level += 1
      name = paragraph_names.get(names.size) else ""
      if name != "" { names.push(name) }
      list = joined(list, outside([:number(level, name)]), draw_heading(edit rng, level, names))
    }

    // Some entries have no number of their own, and then text can share their line.
    gap = Kind.gap(one_of(edit rng, [Spacing.line, :indented_line, :paragraph]))
    var line: List<Kind> = [gap, :entry(document), gap]
    match rng.below(8) {
      0 => line.truncate(2)
      1 | 2 => {}
      else => line.insert(1, :number(level + 1, ""))
    }

    list = joined(list, outside(line), [])
    if level > 1 and rng.below(2) == 0 { list += draw_heading(edit rng, level, names) }
    list = joined(list, outside([gap]), [])
  }

  note = Item { kind: :note("", "moved"), path: [] }
  joined(list, [], items.map(item => if item.kind is :entry(_) { note } else { item }))
}

// A heading's text, which may refer to the headings so far, and may have a paragraph in a bracket.
fn draw_heading(edit rng: random.Rng, level: Int, names: [Text]) -> List<Item> {
  var items = List<Item>(), unwritten = List<Text>()
  for count in 0..rng.below(4) {
    kind = match rng.below(6) {
      0 => Kind.reference(one_of(edit rng, names))
      1 => Kind.number(level + 1, "")
      else => draw_prose(edit rng, edit unwritten, count)
    }

    if kind is not :number(_, _) and rng.below(6) > 0 {
      items.push(Item { kind, path: [] })
    } else {
      pick = one_of(edit rng, Pick.all)
      items.extend(outside([:opening(pick)]))
      items.push(Item { kind, path: [pick] })
      items.extend(outside([:closing(pick)]))
    }
  }

  with_gaps(edit rng, items)
}

fn outside(kinds: [Kind]) -> List<Item> { kinds.map(kind => Item { kind, path: [] }) }

// Where two gaps meet, only the first is left.
fn joined(before: [Item], added: [Item], after: [Item]) -> List<Item> {
  var items = List<Item>()
  for item in before + added + after {
    if item.kind is not :gap(_) or items.last()?.kind is not some(:gap(_)) { items.push(item) }
  }

  items
}

pub fn draw_decisions(edit rng: random.Rng) -> List<Line> {
  var lines = List.filled_by(rng.below(5), _ => Line.pick(one_of(edit rng, Pick.all)))
  for _ in 0..rng.below(3) {
    lines.push(:fill(one_of(edit rng, Blank.all), one_of(edit rng, answers + documents)))
  }

  rng.shuffle(edit lines)
  lines
}

fn escaped(word: Str) -> Text {
  var text: Text = word
  for character in [`\`, "[", "]", "\{", "}"] { text = text.replace(character, `\` + character) }
  text
}

fn labels(picks: [Pick]) -> Text { picks.map(pick => pick.label()).join(", ") }

pub fn master_text(items: [Item]) -> Text {
  parts = items.map(item => match item.kind {
    :word(word) => escaped(word)
    :gap(spacing) => Text(spacing.written)
    :opening(pick) => "[{pick.label()}:"
    :closing(_) => "]"
    :requires(picks) => "\{requires {labels(picks)}}"
    :removes(picks) => "\{removes {labels(picks)}}"
    :blank(blank) => "[{blank.name}: ____]"
    :note(question, text) => "\{note {question}: {text}}"
    :citation(name) => "\{cite {name}}"
    :entry(name) => "\{document {name}: not N1}"
    :number(level, name) => "\{#{level} {name}}"
    :reference(name) => "\{ref {name}}"
  })

  parts.join("")
}

pub fn decisions_text(lines: [Line]) -> Text {
  parts = lines.map(line => match line {
    :pick(pick) => "{pick.question} = {pick.answer}"
    :fill(blank, answer) => "{blank.name} = {answer}"
  })

  parts.join("\n")
}

// A file as it was written, or as an editor might save it, with one kind of line end throughout.
pub fn draw_line_ends(edit rng: random.Rng, text: Str) -> Text {
  if rng.below(2) == 0 { return text }
  text.lines().join(one_of(edit rng, ["\n", "\r\n", "\r"]))
}
