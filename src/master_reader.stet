// Reads the markup of a master, which README.md describes.
part brace_reader, number_reader

import scan
import unicode
import ./characters { with_line_feeds }
import ./heading_text { mark_headings }
import ./layout { Gap, is_white }
import ./master {
  Bracket, BracketId, Content, CrossReference, CrossReferenceId, Document, Effect, Level, Mark,
  Master, Mistake, Note, Number, NumberId, Option, OptionId, Piece, Question, QuestionId,
}
import ./well_formed { is_consistent, is_well_formed, open_at }
import ./well_numbered { is_parent_at, is_well_numbered, numbers_agree, parents_are_nearest }

const name_characters = ascii_set_where(c => c.is_letter() or c.is_digit() or c is '_' | '-' | '.')
const spaces = ascii_set(" \t")
const white_space = ascii_set(" \t\n")
const markup = ascii_set(`[]{}\`)
const markup_or_line_end = ascii_set("[]\{}\\\n")

type Reader {
  input: scan.Scanner,
  lines: scan.LineIndex,
  master: Master = Master {},
  inside: BracketId? = none,
  open_brackets: Set<BracketId> = Set(),  // That one, and all those around it.
  marks: List<UnlinkedMark> = [],
  notes: List<UnlinkedNote> = [],
  citations: List<UnlinkedCitation> = [],
}
  claim is_consistent(@master)
  claim @inside == open_at(@master.pieces, @master.pieces.size)
  claim if @inside is some(id) { Int(id) < @master.brackets.size }
  claim numbers_agree(@master)
  claim every open in @open_brackets {
    @inside is some(innermost)
      and innermost >= open
      and every at in Int(open) + 1..@master.brackets.size {
        @master.brackets[at].parent is some(parent) and parent >= open
      }
  }
  claim every piece in @master.pieces {
    if piece.content is :citation(cited) {
      any citation in @citations { citation.designation == cited }
    }
  }

pub fn read_master(source: Str) -> Master {
  claim if succeeds { is_well_formed(result) }
  claim if succeeds { is_well_numbered(result) }

  text = with_line_feeds(source)
  var reader = Reader { input: scan.new(text), lines: scan.LineIndex.new(text) }
  while reader.input.peek_byte() is some(next) {
    match next {
      '[' => reader.read_opening(reader.line())
      ']' => reader.read_closing(reader.line())
      '{' => reader.read_braces(reader.line())
      '}' => fail Mistake { line: reader.line(), message: "this } closes no mark or note" }
      ' ' | '\t' | '\n' => reader.read_gap()
      else => reader.read_words()
    }
  }

  reader.end_line()
  var master = take reader.master
  if reader.inside is some(id) {
    bracket = master.brackets[id]
    fail Mistake { line: bracket.line, message: "[{master.label(bracket.option)}: is never closed" }
  }

  mark_headings(edit master.pieces, master.numbers)
  complete_questions(edit master)
  master.marks = reader.marks.map(mark => link_mark(master, mark))
  master.notes = reader.notes.map(note => link_note(master, note))
  citations = take reader.citations
  for at, citation in citations {
    invariant every checked in citations[..at] { master.documents.has(checked.designation) }

    check_citation(master, citation)
  }

  check_cross_references(master)
  master
}

// This takes a search, so it's only asked for at markup.
fn Reader.line(self) -> Int { @lines.line_at(@input.offset()) }

// Adds a piece that needs no other change to the master.
fn Reader.add(edit self, take content: Content) {
  proved require match content {
    :words(_) | :unprinted => true
    :gap(gap) => is_white(gap.spaces)
    :blank(id) => Int(id) < @master.questions.size and @master.questions[id].is_blank()
    :citation(cited) => any citation in @citations { citation.designation == cited }
    :opening(_) | :closing(_) | :number(_) | :cross_reference(_) | :entry(_) => false
  }

  @master.pieces.push(Piece { content, inside: @inside })
}

fn Reader.read_gap(edit self) {
  run = @input.eat_while(white_space)
  (before, after) = run.cut_last('\n')
  if after is not none { @end_line() }
  @add(:gap(Gap { line_breaks: run.count("\n"), spaces: after else before }))
}

// A backslash takes the meaning away from a character of markup, and is plain text before any
// other.
fn Reader.read_after_backslash(edit self) -> Text {
  if @input.peek_byte() is some(next) and markup.has(next) {
    escaped = "{Char(next)}"
    _ = @input.eat(escaped)
    return escaped
  }

  `\`
}

fn Reader.read_words(edit self) {
  var run = ""
  loop {
    run.add(@input.eat_until_one_of(markup_or_line_end))
    if not @input.eat(`\`) { break }
    run.add(@read_after_backslash())
  }

  words = run.trim_end_chars(spaces)
  @add(:words(words))
  if @input.peek_byte() != '\n' and words.size < run.size {
    @add(:gap(Gap { spaces: run[words.size..] }))
  }
}

fn Reader.read_name(edit self) -> Text {
  @input.skip_while(spaces)
  name: Text = @input.eat_while(name_characters)
  @input.skip_while(spaces)
  name
}

// Reads "[name:", "[name=option:" or the whole of "[name: ____]".
fn Reader.read_opening(edit self, line: Int) {
  _ = @input.eat("[")
  name = @read_name()
  option_name: Text? = if @input.eat("=") { @read_name() } else { none }
  if name.is_empty() or option_name == "" or not @input.eat(":") {
    message =
      `a bracket begins with [name: or [name=option: (write \[ for one that's part of the text)`
    fail Mistake { line, message }
  }

  // No decision could choose it, since underscores leave a question open.
  if option_name is some(option) and option.trim_chars("_").is_empty() {
    fail Mistake { line, message: "an option's name can't be just underscores" }
  }

  has_space_after_colon = not @input.eat_while(spaces).is_empty()
  is_blank = @eat_blank(line)
  if is_blank and option_name is some(option) {
    fail Mistake {
      line,
      message: "a blank needs its own name, as in [{name}={option}: [other: ____]]",
    }
  }

  question = @find_or_add_question(name, is_blank, line)
  if is_blank { return @add(:blank(question)) }

  option = find_or_add_option(edit @master, question, option_name else "yes")
  follows = bracket_just_ended(@master.pieces)
  @master.brackets.push(Bracket { option, parent: @inside, follows, line, has_space_after_colon })
  bracket = BracketId.at(@master.brackets, @master.brackets.size - 1)
  @master.options[option].brackets.push(bracket)
  @master.pieces.push(Piece { content: :opening(bracket), inside: @inside })
  @inside = bracket
  @open_brackets.add(bracket)
}

// The bracket that the pieces end with, apart from white space that has no empty line.
fn bracket_just_ended(pieces: [Piece]) -> BracketId? {
  last = try pieces.find_last_where(piece => not piece.is_white_space())
  :closing(id) = pieces[last].content else return none
  if pieces[last..].sum(piece => piece.line_breaks()) < 2 { id } else { none }
}

// Consumes the underscores and the closing bracket of a blank, if they come next. "[mils: ____
// mils]" is refused, since as optional text it would leave a blank that nobody was asked to fill.
fn Reader.eat_blank(edit self, line: Int) -> Bool {
  (space, rest) = unicode.split_prefix_where(@input.rest, character => character.is_space())
  if not rest.starts_with("__") { return false }
  _ = @input.eat(space)
  @input.skip_while("_")
  _ = @input.eat_chars_while(character => character.is_space())
  if not @input.eat("]") {
    fail Mistake { line, message: "a blank holds only underscores, as in [name: ____]" }
  }

  true
}

fn Reader.read_closing(edit self, line: Int) {
  bracket = @inside else fail Mistake { line, message: "this ] closes no bracket" }
  _ = @input.eat("]")
  @inside = @master.brackets[bracket].parent
  _ = @open_brackets.swap_remove(bracket)
  @master.pieces.push(Piece { content: :closing(bracket), inside: @inside })
}

fn Reader.find_or_add_question(edit self, name: Str, is_blank: Bool, line: Int) -> QuestionId {
  if @master.question_ids.get(name) is some(id) {
    earlier = @master.questions[id]
    if earlier.is_blank() == is_blank { return id }
    kind = if is_blank { "an option" } else { "a blank" }
    fail Mistake { line, message: "{name} is already {kind}, on line {earlier.line}" }
  }

  @master.questions.push(Question { name, line })
  id = QuestionId.at(@master.questions, @master.questions.size - 1)
  @master.question_ids[name] = id
  id
}

fn find_or_add_option(edit master: Master, question: QuestionId, name: Str) -> OptionId {
  proved require is_consistent(master)
  proved require every piece in master.pieces { piece.content != :blank(question) }
  claim is_consistent(master)
  claim Int(result) < master.options.size
  claim master.options[result].question == question and master.options[result].name == name
  claim (old master.options).is_prefix_of(master.options)
  claim every id: OptionId, _ in master.options {
    Int(id) < old master.options.size or id == result
  }

  if master.find_option(question, name) is some(id) { return id }
  master.options.push(Option { question, name })
  id = OptionId.at(master.options, master.options.size - 1)
  master.questions[question].options.push(id)
  id
}

// Gives optional text both its yes and its no, and refuses what's likely to be a misspelled name.
fn complete_questions(edit master: Master) {
  proved require is_consistent(master)
  claim is_consistent(master)

  for name, id in copy master.question_ids {
    question = master.questions[id]
    Question { line, options, .. } = question
    if question.is_blank() { continue }
    yes_or_no_count = options.count(option => master.options[option].name is "yes" | "no")
    if yes_or_no_count == options.size {
      master.questions[id].options = [
        find_or_add_option(edit master, id, "yes"),
        find_or_add_option(edit master, id, "no"),
      ]
    } else if yes_or_no_count > 0 {
      fail Mistake {
        line,
        message: "{name} is both a yes-or-no question and a choice of named options",
      }
    } else if options.size == 1 {
      fail Mistake {
        line,
        message: "{name} has only one option (write [{name}: for optional text)",
      }
    }
  }
}
