// Reads the numbers of paragraphs, and refuses any that some decision could put out of order.
part of master_reader

fn Reader.read_number(edit self, line: Int) {
  _ = @input.eat("#")
  level = level_of(@read_body(line))
    else fail Mistake { line, message: `a number needs a level from 1 to 5, as in {#3}` }
  parent = find_parent(@master, level, line)
  if parent is some(id) { @check_parent(@master.numbers[id], line) }

  @master.numbers.push(Number { level, parent, inside: @inside, line })
  id = NumberId.at(@master.numbers, @master.numbers.size - 1)
  @master.pieces.push(Piece { content: :number(id), inside: @inside })
}

fn level_of(digits: Str) -> Level? { Level.of(try digits.parse_digits(10)) }

// The parent of the master's next number. It's the last number or one that the last is under, so
// there's no need to search back past a long list of paragraphs.
fn find_parent(master: Master, level: Level, line: Int) -> NumberId? {
  if level == 1 { return none }
  last = master.numbers.last()
    else fail Mistake { line, message: "the first number has to be level 1" }
  if level > last.level + 1 {
    message = "level {level} can't come straight after level {last.level}, on line {last.line}"
    fail Mistake { line, message }
  }

  var id = NumberId.at(master.numbers, master.numbers.size - 1)
  while master.numbers[id].level >= level {
    id = master.numbers[id].parent else panic("only level 1 has no parent")
  }

  id
}

fn Reader.check_parent(self, parent: Number, line: Int) {
  if parent.entry is not none {
    message =
      "this number could go with its entry, so it can't be the parent of the one on line {line}"
    fail Mistake { line: parent.line, message }
  }

  if parent.inside is some(bracket) and not @open_brackets.has(bracket) {
    message = "this number is outside a bracket that its parent, on line {parent.line}, is inside"
    fail Mistake { line, message }
  }
}

fn Reader.end_line(edit self) {
  if lone_numbered_entry(@master.pieces) is some((id, designation)) {
    @master.numbers[id].entry = designation
  }
}

// The number and the entry on the last line, if it has nothing else but white space.
fn lone_numbered_entry(pieces: [Piece]) -> (NumberId, Text)? {
  var number: NumberId? = none, entry: Text? = none
  for piece in reverse pieces {
    match piece.content {
      :number(id) if number is none => number = id
      :entry(designation) if entry is none => entry = designation
      :gap(gap) => if gap.line_breaks > 0 { break }
      :words(words) if words.chars.all(character => character.is_space()) => {}
      else => return none
    }
  }

  (try number, try entry)
}
