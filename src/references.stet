// Finds the documents that a text names. It reads the finished wording, so it also sees a
// designation that was typed into a blank, or that a choice completed.
import unicode

const no_break_space = "\u{a0}"

// Whether the byte at `at` is part of a digit or a letter. Only letters with a case count, because
// scripts such as Chinese put no space between a name and the words around it.
fn is_in_word(text: Str, at: Int) -> Bool {
  byte = text.get(at) else return false
  if byte < 128 { return byte.is_letter() or byte.is_digit() }
  any back in 0..4 {
    text.bytes.decode_char(at - back) is some((character, size))
      and back < size
      and (unicode.is_upper(character) or unicode.is_lower(character))
  }
}

// "SSPC-SP 1" doesn't end in the middle of "SSPC-SP 10", nor "ACI 301" in the middle of "ACI
// 301.1".
fn can_end_at(text: Str, at: Int) -> Bool {
  continues_number = text.get(at) == '.' and text.get(at + 1) is some(next) and next.is_digit()
  not is_in_word(text, at) and not continues_number
}

// Spells a designation or a paragraph with one space between its words.
pub fn single_spaced(text: Str) -> Text {
  text.replace(no_break_space, " ").words().list().join(" ")
}

// Where one designation is part of another, the longer one is the one that's named.
pub fn designations_in(wording: Str, designations: Set<Text>) -> Set<Text> {
  sizes = Set.of(designations.map(designation => designation.size)).keys().sorted().reversed()
  var named = Set<Text>()
  for paragraph in wording.split_text("\n\n") {
    text = single_spaced(paragraph)
    var at = 0
    while at < text.size {
      if designation_at(text, at, designations, sizes) is some(designation) {
        named.add(designation)
        at += designation.size
      } else {
        at += 1
      }
    }
  }

  named
}

fn designation_at(text: Str, at: Int, designations: Set<Text>, sizes: [Int]) -> Text? {
  if is_in_word(text, at - 1) { return none }
  for size in sizes {
    if can_end_at(text, at + size)
        and text.slice(at, at + size) is some(part)
        and designations.has(part) {
      return part
    }
  }

  none
}
