// Reads the numbers of paragraphs and the references to them, and refuses any that some decision
// could make wrong. At the end of each line, it pairs a number with an entry that's alone with it.
// The text that belongs to a heading is found afterward, by heading_text.stet.
part of master_reader

fn Reader.read_number(edit self, line: Int) {
  _ = @input.eat("#")
  body = @read_body(line)
  (digits, name) = body.cut(' ')
  level = level_of(digits)
    else fail Mistake { line, message: `a number needs a level from 1 to 5, as in {#3}` }
  if name is some(given) { check_new_name(@master, given, line) }
  parent = find_parent(@master, level, line)
  if parent is some(id) { @check_parent(@master.numbers[id], line) }

  @master.numbers.push(Number { level, name, parent, inside: @inside, line })
  id = NumberId.at(@master.numbers, @master.numbers.size - 1)
  if name is some(given) { @master.number_ids[given] = id }
  @master.pieces.push(Piece { content: :number(id), inside: @inside })
}

fn Reader.read_cross_reference(edit self, line: Int) {
  name = @read_body(line)
  if not is_name(name) {
    fail Mistake { line, message: `a reference is written {ref name}` }
  }

  @master.cross_references.push(CrossReference { name, inside: @inside, line })
  id = CrossReferenceId.at(@master.cross_references, @master.cross_references.size - 1)
  @master.pieces.push(Piece { content: :cross_reference(id), inside: @inside })
}

fn is_name(text: Str) -> Bool {
  not text.is_empty() and text.skip(0, name_characters) == text.size
}

fn check_new_name(master: Master, name: Str, line: Int) {
  if not is_name(name) {
    fail Mistake { line, message: "a number's name can only have letters, digits, _, - and ." }
  }

  if master.number_ids.get(name) is some(id) {
    fail Mistake {
      line,
      message: "{name} already names the number on line {master.numbers[id].line}",
    }
  }
}

fn check_cross_references(master: Master) {
  claim succeeds
    == every reference in master.cross_references { master.number_ids.has(reference.name) }

  for reference in master.cross_references {
    CrossReference { name, line, .. } = reference
    if not master.number_ids.has(name) {
      fail Mistake { line, message: "the master has no number named \"{name}\"" }
    }
  }
}

fn level_of(digits: Str) -> Level? { Level.of(try digits.parse_digits(10)) }

// The parent of the master's next number. It's the last number or one that the last is under, so
// there's no need to search back past a long list of paragraphs.
fn find_parent(master: Master, level: Level, line: Int) -> NumberId? {
  proved require parents_are_nearest(master.numbers)
  claim if succeeds {
    is_parent_at(master.numbers, master.numbers.size, level, result)
  }

  if level == 1 { return none }
  last = master.numbers.last()
    else fail Mistake { line, message: "the first number has to be level 1" }
  if level > last.level + 1 {
    message = "level {level} can't come straight after level {last.level}, on line {last.line}"
    fail Mistake { line, message }
  }

  var id = NumberId.at(master.numbers, master.numbers.size - 1)
  while master.numbers[id].level >= level {
    id = master.numbers[id].parent else panic("only level 1 has no parent")
  }

  id
}

fn Reader.check_parent(self, parent: Number, line: Int) {
  if parent.entry is not none {
    message =
      "this number could go with its entry, so it can't be the parent of the one on line {line}"
    fail Mistake { line: parent.line, message }
  }

  if parent.inside is some(bracket) and not @open_brackets.has(bracket) {
    message = "this number is outside a bracket that its parent, on line {parent.line}, is inside"
    fail Mistake { line, message }
  }
}

// A number that's alone on its line with an entry will go if that entry does.
fn Reader.end_line(edit self) {
  designation = lone_numbered_entry(@master.pieces) else return
  id = NumberId.at(@master.numbers, @master.numbers.size - 1)
  number = @master.numbers[id]
  if number.name is not none {
    message = "this number could go with its entry, so it can't have a name"
    fail Mistake { line: number.line, message }
  }

  @master.numbers[id].entry = designation
}

// The entry on the last line, if that has nothing else but a number, notes and white space. A mark
// can't share an entry's line unless the start or the end of its bracket does too.
fn lone_numbered_entry(pieces: [Piece]) -> Text? {
  var has_number = false, entry: Text? = none
  for piece in reverse pieces {
    if piece.ends_line() { break }
    if piece.is_white_space() { continue }
    match piece.content {
      :number(_) if not has_number => has_number = true
      :entry(designation) if entry is none => entry = designation
      :unprinted => {}
      else => return none
    }
  }

  if has_number { entry } else { none }
}
