// A master specification, as it is once it has been read.
import ./layout { Gap }

pub type QuestionId = index of Master.questions
pub type OptionId = index of Master.options
pub type BracketId = index of Master.brackets
pub type NumberId = index of Master.numbers
pub type CrossReferenceId = index of Master.cross_references

pub data Master {
  pieces: List<Piece> = [],
  questions: List<Question> = [],  // In order of first appearance.
  options: List<Option> = [],
  brackets: List<Bracket> = [],  // In the order in which they open.
  marks: List<Mark> = [],
  notes: List<Note> = [],
  numbers: List<Number> = [],
  cross_references: List<CrossReference> = [],
  documents: Map<Text, Document> = Map(),  // By designation.
  question_ids: Map<Text, QuestionId> = Map(),
  number_ids: Map<Text, NumberId> = Map(),
}

// The text is a flat list of pieces, so that brackets can nest to any depth.
pub data Piece { content: Content, inside: BracketId?, place: Place = :elsewhere }

// Where a piece stands, as far as headings go. heading_text.stet works it out.
pub type Place =
  | in_heading(NumberId)     // In its text, which goes if the heading does.
  | below_heading(NumberId)  // Between the end of that text and the next number.
  | elsewhere

// A bracket's own opening and closing are inside its parent.
pub type Content =
  | words(Text)
  | gap(Gap)
  | opening(BracketId)
  | closing(BracketId)
  | blank(QuestionId)
  | number(NumberId)
  | cross_reference(CrossReferenceId)
  | citation(Text)
  | entry(Text)  // A document's place in the list of references.
  | unprinted    // Where a mark or a note stood.

// Something for the editor to decide. It's answered by one of its options, or if it has none, by
// filling in a blank.
pub data Question { name: Text, line: Int, options: List<OptionId> = [] }

// The "no" of optional text is an option too, which usually has no brackets.
pub data Option { question: QuestionId, name: Text, brackets: List<BracketId> = [] }

// One passage of an option's text. The spaces after its colon aren't among the pieces.
pub data Bracket {
  option: OptionId,
  parent: BracketId?,
  // The bracket that ends just before it, with only white space between them, and no empty line.
  follows: BracketId?,
  line: Int,
  has_space_after_colon: Bool,
}

// A mark takes effect once the bracket that it stands in is kept.
pub data Mark { effect: Effect, target: OptionId, inside: BracketId, line: Int }
pub type Effect = requires | removes

// Advice to the editor about one question.
pub data Note { question: QuestionId, text: Text, inside: BracketId? }

pub data Document { title: Text, line: Int }

pub type Level = Int where 1 <= it <= 5

// Where a paragraph's number stands. What it prints depends on the decisions.
pub data Number {
  level: Level,
  name: Text?,
  parent: NumberId?,  // The nearest earlier number that's one level up.
  inside: BracketId?,
  line: Int,
  entry: Text? = none,  // The document whose entry is all else on its line, apart from notes.
}

pub data CrossReference { name: Text, inside: BracketId?, line: Int }

// Something that's wrong with a master or a file of decisions.
pub data Mistake { line: Int, message: Text }

// Whether a piece is in the text of one of the headings.
pub fn Piece.goes_with(self, headings: Set<NumberId>) -> Bool {
  @place is :in_heading(id) and headings.has(id)
}

pub fn Question.is_blank(self) -> Bool { @options.is_empty() }

pub fn Piece.line_breaks(self) -> Size {
  if @content is :gap(gap) { gap.line_breaks } else { 0 }
}

pub fn Piece.ends_line(self) -> Bool { @line_breaks() > 0 }

// A no-break space and its like are among the words.
pub fn Piece.is_white_space(self) -> Bool {
  :words(words) = @content else return @content is :gap(_)
  words.chars.all(character => character.is_space())
}

pub fn Master.question_of(self, id: BracketId) -> QuestionId {
  @options[@brackets[id].option].question
}

pub fn Master.target_of(self, id: CrossReferenceId) -> NumberId {
  @number_ids[@cross_references[id].name]
}

// Names an option as a master does, where "logo" is short for "logo=yes".
pub fn Master.label(self, id: OptionId) -> Text {
  option = @options[id]
  question = @questions[option.question].name
  if option.name == "yes" { question } else { "{question}={option.name}" }
}

pub fn Master.find_option(self, question: QuestionId, name: Str) -> OptionId? {
  try @questions[question].options.first_where(id => @options[id].name == name)
}

// These two look up a name that a file gives on `line`.
pub fn Master.question_named(self, name: Str, line: Int) -> QuestionId {
  @question_ids.get(name)
    else fail Mistake { line, message: "the master has no question named \"{name}\"" }
}

pub fn Master.option_named(self, id: QuestionId, name: Str, line: Int) -> OptionId {
  if @find_option(id, name) is some(option) { return option }
  question = @questions[id]
  names = question.options.map(option => @options[option].name).join(", ")
  fail Mistake { line, message: "{question.name} has no option \"{name}\" (it has {names})" }
}
