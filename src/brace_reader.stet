// Reads what a master has in braces: marks, notes, citations and entries. It hands numbers and
// references on to number_reader.stet.
part of master_reader

// Marks, notes and citations may name what comes later in the master, so they're looked up at its
// end.
type UnlinkedMark { effect: Effect, target: Text, inside: BracketId, line: Int }
type UnlinkedNote { question: Text, text: Text, inside: BracketId?, line: Int }
type UnlinkedCitation { designation: Text, line: Int }

const braces_or_backslash = ascii_set(`{}\`)

fn Reader.read_braces(edit self, line: Int) {
  _ = @input.eat("\{")
  match @read_name() {
    "requires" => @read_marks(:requires, line)
    "removes" => @read_marks(:removes, line)
    "note" => @read_note(line)
    "cite" => @read_citation(line)
    "document" => @read_document(line)
    "ref" => @read_cross_reference(line)
    "" if @input.peek_byte() == '#' => @read_number(line)
    else => fail Mistake {
      line,
      message: `expected requires, removes, note, cite, document, ref or # after { (write \{ for one that's part of the text)`,
    }
  }
}

// Reads to the closing brace, and returns the text as one line. A note may talk about marks,
// so it can have braces that pair up.
fn Reader.read_body(edit self, line: Int, is_note: Bool = false) -> Text {
  var body = "", depth = 1
  loop {
    body.add(@input.eat_until_one_of(braces_or_backslash))
    if @input.eat(`\`) {
      body.add(@read_after_backslash())
    } else if @input.eat("\{") {
      if not is_note {
        fail Mistake { line, message: "only a note can have braces inside it" }
      }

      depth += 1
      body.push('{')
    } else if @input.eat("}") {
      depth -= 1
      if depth == 0 { return single_spaced(body) }
      body.push('}')
    } else {
      fail Mistake { line, message: "this \{ is never closed" }
    }
  }
}

fn single_spaced(text: Str) -> Text { text.replace("\u{a0}", " ").words().list().join(" ") }

fn Reader.read_note(edit self, line: Int) {
  question = @read_name()
  if not @input.eat(":") {
    fail Mistake { line, message: `a note begins with {note: or {note name:` }
  }

  text = @read_body(line, is_note: true)
  if not question.is_empty() {
    @notes.push(UnlinkedNote { question, text, inside: @inside, line })
  }

  @add(:unprinted)
}

// A mark outside every bracket would decide something before the editor had been asked.
fn Reader.read_marks(edit self, effect: Effect, line: Int) {
  // No name is lost: there's a new mark for each, however many commas part them.
  claim if succeeds {
    (old @marks).is_prefix_of(@marks)
      and any Reader.read_body returned body {
        @marks.size == old @marks.size + 1 + body.bytes.count(byte => byte == ',')
      }
  }

  inside = @inside
    else fail Mistake { line, message: "a {effect.name} mark has to be inside a bracket" }
  body = @read_body(line)
  @marks.append(body.split(',').map(target => UnlinkedMark { effect, target, inside, line }))
  @add(:unprinted)
}

fn Reader.read_citation(edit self, line: Int) {
  designation = @read_body(line)
  @citations.push(UnlinkedCitation { designation, line })
  @add(:citation(designation))
}

// An entry inside a bracket could be removed while its document was still cited. The designation
// ends at a colon and a space, since one such as "ISO 8501-1:2007" has a colon of its own.
fn Reader.read_document(edit self, line: Int) {
  if @inside is not none {
    fail Mistake { line, message: "a document can't be listed inside a bracket" }
  }

  body = @read_body(line)
  (before, after) = body.cut_text(": ")
  designation = before.trim()
  title = after else ""
  if designation.is_empty() or title.is_empty() {
    fail Mistake { line, message: `a document is listed as {document DESIGNATION: Title}` }
  }

  if @master.documents.get(designation) is some(earlier) {
    fail Mistake { line, message: "{designation} is already listed, on line {earlier.line}" }
  }

  @master.documents[designation] = Document { title, line }
  @master.pieces.push(Piece { content: :entry(designation), inside: none })
}

fn check_citation(master: Master, citation: UnlinkedCitation) {
  UnlinkedCitation { designation, line } = citation
  if not master.documents.has(designation) {
    fail Mistake { line, message: "\"{designation}\" is cited, but isn't listed as a document" }
  }
}

fn link_mark(master: Master, mark: UnlinkedMark) -> Mark {
  UnlinkedMark { effect, inside, line, .. } = mark
  (name, option_name) = mark.target.cut('=')
  question = master.question_named(name.trim(), line)
  if master.questions[question].is_blank() {
    fail Mistake { line, message: "{name.trim()} is a blank, and a mark has to name an option" }
  }

  Mark {
    effect,
    target: master.option_named(question, (option_name else "yes").trim(), line),
    inside,
    line,
  }
}

fn link_note(master: Master, note: UnlinkedNote) -> Note {
  Note {
    question: master.question_named(note.question, note.line),
    text: note.text,
    inside: note.inside,
  }
}
