// Joins the surviving parts of a master into text, and closes up the holes that removals leave.
// It only ever changes white space.
part tables

import unicode
import ./characters { has_letter_or_number, is_letter_or_number, last_seen }

// A run of white space. If it breaks the line, `spaces` is the indent of the line that follows.
pub data Gap { line_breaks: Size = 0, spaces: Text = "" }

pub type Token =
  | words(Text)  // Text on one line, with no white space at either end.
  | gap(Gap)
  | removal                  // Where a removed bracket stood.
  | chosen(has_space: Bool)  // Where a chosen option's label stood, and any space after its colon.
  | cut                      // Where anything else was left out.
  | opening(Text)            // The start of an undecided option, with its label.
  | closing
  | blank(Text)  // An empty blank, with its name.
  | divider      // An empty line that nothing closes up or merges away.

// A text without its white space.
pub spec fn ink(text: [u8]) -> [u8] { text.filter(byte => not byte.is_space()) }

pub spec fn is_white(text: [u8]) -> Bool {
  every byte in text { byte.is_space() }
}

pub spec fn ink_of(token: Token) -> [u8] {
  match token {
    :words(words) => ink(words)
    :opening(label) => ['['] + ink(label) + [':']
    :closing => [']']
    :blank(name) => ['['] + ink(name) + ":____]".bytes
    :gap(_) | :removal | :chosen(_) | :cut | :divider => []
  }
}

const closing_punctuation = ascii_set(".,;:!?)")

// A visible token is always written as it is. The others only decide the white space between those.
fn Token.is_visible(self) -> Bool { self is not :gap(_) | :removal | :chosen(_) | :cut }

pub fn lay_out(tokens: [Token]) -> Text {
  proved require every token in tokens {
    if token is :gap(gap) { is_white(gap.spaces) }
  }

  claim ink(result) == tokens.flat_map(token => ink_of(token))

  var text = "", written = 0
  for at, token in tokens {
    invariant ink(text) == tokens[..at].flat_map(done => ink_of(done))

    if not token.is_visible() { continue }
    seam = Seam {
      text,
      before: tokens[..written],
      between: tokens[written..at],
      after: tokens[at..],
    }

    gap = seam.white_space()
    write_gap(edit text, gap)
    write_token(edit text, token)
    written = at + 1
  }

  if text.is_empty() { "" } else { "{text}\n" }
}

// A text never starts with an empty line.
fn write_gap(edit text: Text, gap: Gap) {
  proved require is_white(gap.spaces)
  claim ink(text) == ink(old text)

  if not text.is_empty() { text.add("\n".repeat(gap.line_breaks)) }
  text.add(gap.spaces)
}

fn write_token(edit text: Text, token: Token) {
  claim ink(text) == ink(old text) + ink_of(token)

  match token {
    :words(words) => text.add(words)
    :opening(label) => text.add("[{label}:")
    :closing => text.add("]")
    :blank(name) => text.add("[{name}: ____]")
    :divider => text.add("\n\n")
    :gap(_) | :removal | :chosen(_) | :cut => {}
  }
}

// The place where a visible token is joined to the text before it.
type Seam {
  text: Str,         // All that has been written.
  before: [Token],   // The tokens of that text, ending with the last visible one.
  between: [Token],  // The gaps and cuts since then.
  after: [Token],    // The rest, starting with the token that's being joined.
}

fn Seam.white_space(self) -> Gap {
  gap = @merged_gap()

  // Without a gap there's nothing to close, so a word in many parts is only read once.
  if gap != Gap {} and @closes_up(gap) { Gap {} } else { gap }
}

// What's left of the gaps that cuts have brought together. The widest line break stays, with the
// last indent. Within a line the first gap stays, and so does any that parts two cells.
fn Seam.merged_gap(self) -> Gap {
  claim if every token in @between {
    if token is :gap(gap) { is_white(gap.spaces) }
  } {
    is_white(result.spaces)
  }

  var merged = @implied_gap()
  is_after_opener = @is_after_opener()
  for at, token in @between {
    match token {
      :gap(gap) if at == 0 => merged = gap  // No cut comes before this one.
      :gap(gap) if gap.line_breaks > 0 => merged = Gap {
        ..gap,
        line_breaks: max(merged.line_breaks, gap.line_breaks),
      }
      :gap(gap) if gap.parts_cells() => merged.spaces.add(gap.spaces)
      :gap(gap) if merged == Gap {} and not is_after_opener => merged = gap
      :chosen(true) if merged == Gap {} and keeps_space_after_colon(@text) => merged.spaces = " "
      else => {}
    }
  }

  merged
}

// The text starts as if after a line break, so that a cut at the start of its first line leaves no
// space, as on any other. An undecided option's label has a space after it.
fn Seam.implied_gap(self) -> Gap {
  match @before.last() {
    none => Gap { line_breaks: 1 }
    some(:opening(_)) => Gap { spaces: " " }
    else => Gap {}
  }
}

// After anything else, such as "$" or "(", the option's text belongs to the same word.
fn keeps_space_after_colon(text_before: Str) -> Bool {
  last = last_seen(text_before) else return false
  is_letter_or_number(last) or last is '.' | ',' | ';' | ':' | '!' | '?' | ')' | '%'
}

// Whether the text ends with punctuation that what follows a cut closes up to. For a quote, that's
// only over a removed bracket.
fn Seam.is_after_opener(self) -> Bool {
  @text.ends_with("(") or (@between.has(:removal) and @is_after_opening_quote())
}

// A straight quote opens if it has at most parentheses before it in its word, unless it comes right
// after a removed bracket.
fn Seam.is_after_opening_quote(self) -> Bool {
  if @text.ends_with("“") { return true }
  unquoted = @text.strip_suffix(`"`) else return false
  last = @before.size - 1
  if @before[last] is :words(`"`) and is_right_after_removal(@before[..last]) { return false }
  previous = last_seen(unquoted.trim_end_chars("(")) else return true
  previous.is_space()
}

fn is_right_after_removal(before: [Token]) -> Bool {
  before.last_where(token => token is not :cut) is some(:removal)
}

// Closing punctuation that comes straight after a cut joins the last word of its paragraph.
fn Seam.closes_up(self, gap: Gap) -> Bool {
  @between.last() is not some(:gap(_))
    and gap.line_breaks < 2
    and @is_before_closer()
    and not @holds_cells_in_place(gap)
}

fn Seam.is_before_closer(self) -> Bool {
  :words(words) = @after[0] else return @after[0] is :closing
  @starts_with_closer(words) and first_word_is_punctuation(@after)
}

// A quote only closes up over a removed bracket, or if it's curly, over the space after a colon.
fn Seam.starts_with_closer(self, words: Str) -> Bool {
  if words.starts_with(`"`) { return is_right_after_removal(@between) }
  if words.starts_with("”") {
    return @between.has(:removal)
      or (@before.last() is some(:words(_)) and not @between.any(token => token is :gap(_)))
  }

  words.skip(0, closing_punctuation) > 0
}

// Punctuation only closes up as a word by itself, so that ".5 mils" isn't joined to the word
// before. Markup may have split that word into several tokens, or left a blank in it.
fn first_word_is_punctuation(tokens: [Token]) -> Bool {
  for token in tokens {
    if token is :gap(_) | :chosen(true) | :divider { break }
    if token is :blank(_) { return false }
    :words(words) = token else continue
    (part, rest) = unicode.split_prefix_where(words, character => not character.is_space())
    if has_letter_or_number(part) or part.has('_') { return false }
    if not rest.is_empty() { break }
  }

  true
}
