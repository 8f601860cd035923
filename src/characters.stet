// What the characters of a text mean, whichever editor wrote it.
import unicode

// A line may end with LF, CR LF or CR. This makes them all LF.
pub fn with_line_feeds(text: Str) -> Text { text.replace("\r\n", "\n").replace("\r", "\n") }

pub fn is_letter_or_number(character: Char) -> Bool {
  unicode.is_letter(character)
    or unicode.category(character) is :decimal_number | :letter_number | :other_number
}

// Whether some text has a letter or a number, of any script, and not just punctuation and symbols.
pub fn has_letter_or_number(text: Str) -> Bool { text.chars.any(is_letter_or_number) }

// The character that a text is seen to end with. An accent or a vowel sign is part of its letter.
pub fn last_seen(text: Str) -> Char? {
  var rest = text.chars
  while rest.next_back() is some(last) {
    is_mark = unicode.category(last) is :nonspacing_mark | :spacing_mark | :enclosing_mark
    if not is_mark and not unicode.is_default_ignorable(last) { return last }
  }

  none
}

// Gives one spelling to lines that look alike. It has single plain spaces and plain hyphens, each
// accent is joined to its letter, and what can't be seen is left out.
pub fn plainly_spelled(line: Str) -> Text {
  var plain = ""
  for character in line.chars {
    if character is '\u{2010}'..='\u{2013}' | '\u{2212}' | '\u{fe63}' | '\u{ff0d}' {
      plain.push('-')
    } else if not unicode.is_default_ignorable(character) {
      plain.push_char(character)
    }
  }

  unicode.words(unicode.nfc(plain)).join(" ")
}
