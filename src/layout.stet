// Joins the surviving parts of a master into text, and closes up the holes that removals leave.
// It only ever changes white space.
import unicode
import ./characters { has_letter_or_number, is_letter_or_number, last_seen }

// A run of white space. If it breaks the line, `spaces` is the indent of the line that follows.
pub data Gap { line_breaks: Size = 0, spaces: Text = "" }

pub type Token =
  | words(Text)  // Text on one line, with no white space at either end.
  | gap(Gap)
  | removal                  // Where a removed bracket stood.
  | chosen(has_space: Bool)  // Where a chosen option's label stood, and any space after its colon.
  | cut                      // Where anything else was left out.
  | opening(Text)            // The start of an undecided option, with its label.
  | closing

// A text without its white space.
pub spec fn ink(text: [u8]) -> [u8] { text.filter(byte => not byte.is_space()) }

pub spec fn is_white(text: [u8]) -> Bool {
  every byte in text { byte.is_space() }
}

pub spec fn ink_of(token: Token) -> [u8] {
  match token {
    :words(words) => ink(words)
    :opening(label) => ['['] + ink(label) + [':']
    :closing => [']']
    :gap(_) | :removal | :chosen(_) | :cut => []
  }
}

const closing_punctuation = ascii_set(".,;:!?)")

// A tab within a line parts two cells of a table.
fn Gap.parts_cells(self) -> Bool { @line_breaks == 0 and @spaces.has('\t') }

// Leaves one gap, when the text between this and a later one is cut.
fn Gap.merge(edit self, later: Gap) {
  if later.line_breaks > 0 {
    self = Gap { ..later, line_breaks: max(@line_breaks, later.line_breaks) }
  } else if later.parts_cells() or self == Gap {} {
    @spaces.add(later.spaces)
  }
}

fn Token.is_visible(self) -> Bool { self is :words(_) | :opening(_) | :closing }

fn is_right_after_removal(before: [Token]) -> Bool {
  before.last_where(token => token is not :cut) is some(:removal)
}

// Whether words start with punctuation that closes up to the text before a cut. A quote only does
// that over a removed bracket, or if it's curly, over the space after a colon.
fn starts_with_closer(words: Str, before: [Token]) -> Bool {
  if words.starts_with(`"`) { return is_right_after_removal(before) }
  if words.starts_with("”") {
    return before.last_where(token => token.is_visible() or token is :removal) is some(:removal)
      or before.last_where(token => token.is_visible() or token is :gap(_)) is some(:words(_))
  }

  words.skip(0, closing_punctuation) > 0
}

// Whether a text, which has just had `words` added, ends with punctuation that the text after a cut
// closes up to. For a quote, that's only over a removed bracket.
fn ends_with_opener(text: Str, words: Str, before: [Token], after: [Token]) -> Bool {
  if text.ends_with("(") { return true }
  is_closing_quote = words == `"` and is_right_after_removal(before)
  (text.ends_with("“") or (last_quote_starts_word(text) and not is_closing_quote))
    and after.first_where(token => token.is_visible() or token is :removal) is some(:removal)
}

// Whether a text ends with a straight quote, which has at most parentheses before it in its word.
fn last_quote_starts_word(text: Str) -> Bool {
  unquoted = text.strip_suffix(`"`) else return false
  previous = last_seen(unquoted.trim_end_chars("(")) else return true
  previous.is_space()
}

// Punctuation only closes up as a word by itself, so that ".5 mils" isn't joined to the word
// before. Markup may have split that word into several tokens, or left a blank in it.
fn first_word_is_punctuation(tokens: [Token]) -> Bool {
  for token in tokens {
    if token is :gap(_) | :chosen(true) { break }
    :words(words) = token else continue
    (part, rest) = unicode.split_prefix_where(words, character => not character.is_space())
    if has_letter_or_number(part) or part.has('_') { return false }
    if not rest.is_empty() { break }
  }

  true
}

// Whether anything is printed after a tab, before the line ends.
fn has_later_cell(tokens: [Token]) -> Bool {
  var is_after_tab = false
  for token in tokens {
    match token {
      :gap(gap) if gap.line_breaks > 0 => break
      :gap(gap) if gap.parts_cells() => is_after_tab = true
      :words(words) if words.has('\t') => return true
      else => if is_after_tab and token.is_visible() { return true }
    }
  }

  false
}

// After anything else, such as "$" or "(", the option's text belongs to the same word.
fn keeps_space_after_colon(text_before: Str) -> Bool {
  last = last_seen(text_before) else return false
  is_letter_or_number(last) or last is '.' | ',' | ';' | ':' | '!' | '?' | ')' | '%'
}

// A gap is held back until something visible follows it, since a cut may still change it.
type Page {
  text: Text = "",
  pending: Gap = Gap { line_breaks: 1 },
  is_at_cut: Bool = false,
  is_after_opener: Bool = false,
  is_at_new_cell: Bool = false,  // Whether the pending gap has a tab that isn't just an indent.
}
  claim is_white(@pending.spaces)

fn Page.add_gap(edit self, gap: Gap) {
  proved require is_white(gap.spaces)

  is_first_indent = @text.is_empty() and not @is_at_cut
  if gap.line_breaks > 0 { @is_at_new_cell = false }
  if gap.parts_cells() and not is_first_indent { @is_at_new_cell = true }

  if not @is_at_cut {
    @pending = gap
  } else if gap.line_breaks > 0 or gap.parts_cells() or not @is_after_opener {
    @pending.merge(gap)
  }

  @is_at_cut = false
}

fn Page.start_chosen(edit self, has_space: Bool) {
  if has_space and @pending == Gap {} and keeps_space_after_colon(@text) {
    @pending = Gap { spaces: " " }
  }

  @is_at_cut = true
}

// Whether punctuation at the start of `rest` joins the last word. It mustn't leave its own cell, or
// take the later cells of its row into other columns, or into another row of cells.
fn Page.can_close_up(self, rest: [Token]) -> Bool {
  if not @is_at_cut or @is_at_new_cell or @pending.line_breaks >= 2 { return false }
  starts_line = @pending.line_breaks > 0 or @text.is_empty()
  if not starts_line or not has_later_cell(rest) { return true }
  (before, after) = @text.cut_last('\n')
  line_above = after else before
  line_above.count("\t") == @pending.spaces.count("\t") and not line_above.trim().has('\t')
}

fn Page.write(edit self, visible: Str, joins_last_word: Bool = false) {
  claim ink(@text) == ink(old @text) + ink(visible)

  if not joins_last_word {
    if not @text.is_empty() { @text.add("\n".repeat(@pending.line_breaks)) }
    @text.add(@pending.spaces)
  }

  @text.add(visible)
  @pending = Gap {}
  @is_at_cut = false
  @is_after_opener = false
  @is_at_new_cell = false
}

pub fn lay_out(tokens: [Token]) -> Text {
  proved require every token in tokens {
    if token is :gap(gap) { is_white(gap.spaces) }
  }

  claim ink(result) == tokens.flat_map(token => ink_of(token))

  var page = Page {}
  for at, token in tokens {
    invariant ink(page.text) == tokens[..at].flat_map(done => ink_of(done))

    match token {
      :words(words) => {
        // Without a gap there's nothing to close, so a word in many parts is only read once.
        before = tokens[..at]
        closes_up = page.pending != Gap {}
          and starts_with_closer(words, before)
          and first_word_is_punctuation(tokens[at..])
          and page.can_close_up(tokens[at..])
        page.write(words, joins_last_word: closes_up)
        page.is_after_opener = ends_with_opener(page.text, words, before, tokens[at + 1..])
      }
      :gap(gap) => page.add_gap(gap)
      :removal | :cut => page.is_at_cut = true
      :chosen(has_space) => page.start_chosen(has_space)
      :opening(label) => {
        page.write("[{label}:")
        page.pending = Gap { spaces: " " }
        page.is_at_cut = true
      }
      :closing => page.write("]", joins_last_word: page.can_close_up(tokens[at..]))
    }
  }

  if page.text.is_empty() { "" } else { "{page.text}\n" }
}
