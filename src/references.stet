// Finds the documents that a text names. It reads the finished wording, so it also sees a
// designation that was typed into a blank, or that a choice completed.
import unicode
import ./characters { plainly_spelled }

// Whether the byte at `at` is part of a digit or a letter. Only letters with a case count, because
// scripts such as Chinese put no space between a name and the words around it.
fn is_in_word(text: Str, at: Int) -> Bool {
  byte = text.get(at) else return false
  if byte < 128 { return byte.is_letter() or byte.is_digit() }
  any back in 0..4 {
    text.bytes.decode_char(at - back) is some((character, size))
      and back < size
      and (unicode.is_upper(character) or unicode.is_lower(character))
  }
}

// "SSPC-SP 1" doesn't end in the middle of "SSPC-SP 10", nor "ACI 301" in the middle of "ACI
// 301.1".
fn can_end_at(text: Str, at: Int) -> Bool {
  continues_number = text.get(at) == '.' and text.get(at + 1) is some(next) and next.is_digit()
  not is_in_word(text, at) and not continues_number
}

// How names and paragraphs are spelled for the search. A line may have ended at any hyphen.
fn search_key(plain: Str) -> Text { plain.replace("- ", "-") }

fn key_of(designation: Str) -> Text { search_key(plainly_spelled(designation)) }

// A designation that can't be seen can't be named.
fn keys_of(designations: Set<Text>) -> Set<Text> {
  Set.of(designations.keys().map(name => key_of(name)).filter(key => not key.is_empty()))
}

// A paragraph ends at a line that looks empty.
fn paragraphs_of(wording: Str) -> List<Text> {
  lines = wording.lines().map(plainly_spelled)
  lines.split_where(line => line.is_empty()).map(paragraph => search_key(paragraph.join(" ")))
}

// Where one designation is part of another, the longer one is the one that's named.
pub fn designations_in(wording: Str, designations: Set<Text>) -> Set<Text> {
  claim every name: Text {
    result.has(name)
      == (designations.has(name) and any paragraph in paragraphs_of(wording) {
        is_named_from(paragraph, 0, keys_of(designations), key_of(name))
      })
  }

  named = keys_in(paragraphs_of(wording), keys_of(designations))
  Set.of(designations.keys().filter(name => named.has(key_of(name))))
}

fn keys_in(paragraphs: [Text], keys: Set<Text>) -> Set<Text> {
  proved require every key in keys { key.size > 0 }
  claim every key: Text {
    result.has(key) == any paragraph in paragraphs { is_named_from(paragraph, 0, keys, key) }
  }

  outline = outline_of(keys)
  var named = Set<Text>()
  for paragraph in paragraphs { add_designations(edit named, paragraph, keys, outline) }
  named
}

// Enough about the designations to pass over most of a text without looking any up.
data Outline { first_bytes: Set<u8>, sizes: List<Int> }

fn outline_of(designations: Set<Text>) -> Outline {
  proved require every name in designations { name.size > 0 }
  claim is_outline_of(designations, result)

  names = designations.keys()
  Outline {
    first_bytes: Set.of(names.map(name => name[0])),
    sizes: Set.of(names.map(name => Int(name.size))).keys().sorted().reversed(),
  }
}

fn add_designations(edit named: Set<Text>, text: Str, designations: Set<Text>, outline: Outline) {
  proved require is_outline_of(designations, outline)
  claim every name: Text {
    named.has(name) == ((old named).has(name) or is_named_from(text, 0, designations, name))
  }

  var at = 0
  while at < text.size {
    invariant at >= 0 and every name: Text {
      (named.has(name) or is_named_from(text, at, designations, name))
        == ((old named).has(name) or is_named_from(text, 0, designations, name))
    }

    if designation_at(text, at, designations, outline) is some(designation) {
      named.add(designation)
      at += designation.size
    } else {
      at += 1
    }
  }
}

fn designation_at(text: Str, at: Int, designations: Set<Text>, outline: Outline) -> Text? {
  proved require is_outline_of(designations, outline) and 0 <= at < text.size
  claim if result is some(name) {
    designations.has(name) and is_longest_at(text, at, designations, name)
  } else {
    every name in designations { not stands_at(text, at, name) }
  }

  if is_in_word(text, at - 1) and is_in_word(text, at) { return none }
  if not outline.first_bytes.has(text[at]) { return none }
  for size in outline.sizes {
    if (can_end_at(text, at + size) or not is_in_word(text, at + size - 1))
        and text.slice(at, at + size) is some(part)
        and designations.has(part) {
      return part
    }
  }

  none
}

// Whether a paragraph names a document, if it's read from `at` on, and the longest designation is
// taken wherever one stands.
spec fn is_named_from(text: Str, at: Int, designations: Set<Text>, name: Text) -> Bool {
  decreases text.size - at

  if not 0 <= at < text.size { return false }
  found = designations.keys().first_where(each => is_longest_at(text, at, designations, each))
    else return is_named_from(text, at + 1, designations, name)
  found == name or (found.size > 0 and is_named_from(text, at + found.size, designations, name))
}

spec fn is_longest_at(text: Str, at: Int, designations: Set<Text>, name: Text) -> Bool {
  stands_at(text, at, name)
    and every other in designations { other.size <= name.size or not stands_at(text, at, other) }
}

// Whether a name stands at `at` as whole words. What touches either end only matters if the name's
// own character there could be part of a longer word.
spec fn stands_at(text: Str, at: Int, name: Text) -> Bool {
  0 <= at <= text.size - name.size
    and text.slice(at, at + name.size) == name
    and (not is_in_word(text, at) or not is_in_word(text, at - 1))
    and (not is_in_word(text, at + name.size - 1) or can_end_at(text, at + name.size))
}

spec fn is_outline_of(designations: Set<Text>, outline: Outline) -> Bool {
  are_sizes_of(designations, outline.sizes)
    and every name in designations { name.size > 0 and outline.first_bytes.has(name[0]) }
}

// Whether the list has the size of each designation, longest first.
spec fn are_sizes_of(designations: Set<Text>, sizes: [Int]) -> Bool {
  (every name in designations { sizes.has(name.size) }) and every later, size in sizes {
    every earlier in sizes[..later] { earlier >= size }
  }
}
