// Joins the surviving parts of a master into text, and closes up the holes that removals leave.
// It only ever changes white space.
import unicode
import ./characters { has_letter_or_number, is_letter_or_number, last_seen }

// A run of white space. If it breaks the line, `spaces` is the indent of the line that follows.
pub data Gap { line_breaks: Size = 0, spaces: Text = "" }

pub type Token =
  | words(Text)  // Text on one line, with no white space at either end.
  | gap(Gap)
  | cut                      // A place where something was left out.
  | chosen(has_space: Bool)  // A cut where a chosen option's label stood, and any space after it.
  | opening(Text)            // The start of an undecided option, with its label.
  | closing

// A text without its white space.
pub spec fn ink(text: [u8]) -> [u8] { text.filter(byte => not byte.is_space()) }

pub spec fn is_white(text: [u8]) -> Bool {
  every byte in text { byte.is_space() }
}

pub spec fn ink_of(token: Token) -> [u8] {
  match token {
    :words(words) => ink(words)
    :opening(label) => ['['] + ink(label) + [':']
    :closing => [']']
    :gap(_) | :cut | :chosen(_) => []
  }
}

const closing_punctuation = ascii_set(".,;:!?)")

// The gap that's left when the text between two gaps is cut.
fn merge(earlier: Gap, later: Gap) -> Gap {
  if later.line_breaks > 0 {
    return Gap { ..later, line_breaks: max(earlier.line_breaks, later.line_breaks) }
  }

  if earlier == Gap {} { later } else { earlier }
}

// The punctuation has to be a word by itself, so that ".5 mils" isn't joined to the word before.
// Markup may have split that word into several tokens, or left a blank in it.
fn starts_with_punctuation(tokens: [Token]) -> Bool {
  [:words(first), ..] = tokens else return false
  if first.skip(0, closing_punctuation) == 0 { return false }
  for token in tokens {
    if token is :gap(_) | :chosen(true) { break }
    :words(words) = token else continue
    (part, rest) = unicode.split_prefix_where(words, character => not character.is_space())
    if has_letter_or_number(part) or part.has('_') { return false }
    if not rest.is_empty() { break }
  }

  true
}

// After anything else, such as "$" or "(", the option's text belongs to the same word.
fn keeps_space_after_colon(text_before: Str) -> Bool {
  last = last_seen(text_before) else return false
  is_letter_or_number(last) or last is '.' | ',' | ';' | ':' | '!' | '?' | ')' | '%'
}

// A gap is held back until something visible follows it, since a cut may still change it.
type Page { text: Text = "", pending: Gap = Gap { line_breaks: 1 }, is_at_cut: Bool = false }
  claim is_white(@pending.spaces)

fn Page.add_gap(edit self, gap: Gap) {
  proved require is_white(gap.spaces)

  if not @is_at_cut {
    @pending = gap
  } else if gap.line_breaks > 0 or not @text.ends_with("(") {
    @pending = merge(@pending, gap)
  }

  @is_at_cut = false
}

fn Page.start_chosen(edit self, has_space: Bool) {
  if has_space and @pending == Gap {} and keeps_space_after_colon(@text) {
    @pending = Gap { spaces: " " }
  }

  @is_at_cut = true
}

fn Page.write(edit self, visible: Str, is_punctuation: Bool = false) {
  claim ink(@text) == ink(old @text) + ink(visible)

  joins_last_word = is_punctuation and @is_at_cut and @pending.line_breaks < 2
  if not joins_last_word {
    if not @text.is_empty() { @text.add("\n".repeat(@pending.line_breaks)) }
    @text.add(@pending.spaces)
  }

  @text.add(visible)
  @pending = Gap {}
  @is_at_cut = false
}

pub fn lay_out(tokens: [Token]) -> Text {
  proved require every token in tokens {
    if token is :gap(gap) { is_white(gap.spaces) }
  }

  claim ink(result) == tokens.flat_map(token => ink_of(token))

  var page = Page {}
  for at, token in tokens {
    invariant ink(page.text) == tokens[..at].flat_map(done => ink_of(done))

    match token {
      :words(words) => page.write(words, starts_with_punctuation(tokens[at..]))
      :gap(gap) => page.add_gap(gap)
      :cut => page.is_at_cut = true
      :chosen(has_space) => page.start_chosen(has_space)
      :opening(label) => {
        page.write("[{label}:")
        page.pending = Gap { spaces: " " }
        page.is_at_cut = true
      }
      :closing => page.write("]", is_punctuation: true)
    }
  }

  if page.text.is_empty() { "" } else { "{page.text}\n" }
}
