// What the characters of a text mean, whichever editor wrote it.
import unicode

// A line may end with LF, CR LF or CR. This makes them all LF.
pub fn with_line_feeds(text: Str) -> Text { text.replace("\r\n", "\n").replace("\r", "\n") }

// Whether some text has a letter or a number, of any script, and not just punctuation and symbols.
pub fn has_letter_or_number(text: Str) -> Bool {
  text.chars.any(character => {
    unicode.is_letter(character)
      or unicode.category(character) is :decimal_number | :letter_number | :other_number
  })
}
