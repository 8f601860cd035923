// Finds the documents that a text names. It reads the finished wording, so it also sees a
// designation that was typed into a blank, or that a choice completed.
//
// A designation is a document's name as its entry writes it. Its key is that name as it's spelled
// for the search, so designations that look alike have the same key.
import unicode
import ./characters { plainly_spelled }

// Whether the byte at `at` is part of a digit or a letter. Only letters with a case count, because
// scripts such as Chinese put no space between a name and the words around it.
fn is_in_word(text: Str, at: Int) -> Bool {
  byte = text.get(at) else return false
  if byte < 128 { return byte.is_letter() or byte.is_digit() }
  any back in 0..4 {
    text.bytes.decode_char(at - back) is some((character, size))
      and back < size
      and (unicode.is_upper(character) or unicode.is_lower(character))
  }
}

// "SSPC-SP 1" doesn't end in the middle of "SSPC-SP 10", nor "ACI 301" in the middle of "ACI
// 301.1".
fn can_end_at(text: Str, at: Int) -> Bool {
  continues_number = text.get(at) == '.' and text.get(at + 1) is some(next) and next.is_digit()
  not is_in_word(text, at) and not continues_number
}

// How designations and paragraphs are spelled for the search. A line may have ended at any hyphen.
fn search_spelling(plain: Str) -> Text { plain.replace("- ", "-") }

fn key_of(designation: Str) -> Text { search_spelling(plainly_spelled(designation)) }

// A designation that can't be seen can't be named.
fn keys_of(designations: Set<Text>) -> Set<Text> {
  Set.of(designations.keys().map(name => key_of(name)).filter(key => not key.is_empty()))
}

// A paragraph ends at a line that looks empty.
fn paragraphs_of(wording: Str) -> List<Text> {
  lines = wording.lines().map(plainly_spelled)
  lines.split_where(line => line.is_empty()).map(paragraph => search_spelling(paragraph.join(" ")))
}

// Where one designation is part of another, the longer one is the one that's named.
pub fn designations_in(wording: Str, designations: Set<Text>) -> Set<Text> {
  claim every name: Text {
    result.has(name)
      == (designations.has(name) and any paragraph in paragraphs_of(wording) {
        is_named_from(paragraph, 0, keys_of(designations), key_of(name))
      })
  }

  named = keys_in(paragraphs_of(wording), keys_of(designations))
  Set.of(designations.keys().filter(name => named.has(key_of(name))))
}

fn keys_in(paragraphs: [Text], keys: Set<Text>) -> Set<Text> {
  proved require every key in keys { key.size > 0 }
  claim every key: Text {
    result.has(key) == any paragraph in paragraphs { is_named_from(paragraph, 0, keys, key) }
  }

  prefilter = prefilter_of(keys)
  var named = Set<Text>()
  for paragraph in paragraphs { add_keys(edit named, paragraph, keys, prefilter) }
  named
}

// Enough about the keys to pass over most of a text without looking any up.
data Prefilter { first_bytes: Set<u8>, sizes: List<Int> }

fn prefilter_of(keys: Set<Text>) -> Prefilter {
  proved require every key in keys { key.size > 0 }
  claim is_prefilter_of(keys, result)

  all = keys.keys()
  Prefilter {
    first_bytes: Set.of(all.map(key => key[0])),
    sizes: Set.of(all.map(key => Int(key.size))).keys().sorted().reversed(),
  }
}

fn add_keys(edit named: Set<Text>, text: Str, keys: Set<Text>, prefilter: Prefilter) {
  proved require is_prefilter_of(keys, prefilter)
  claim every key: Text {
    named.has(key) == ((old named).has(key) or is_named_from(text, 0, keys, key))
  }

  var at = 0
  while at < text.size {
    invariant at >= 0 and every key: Text {
      (named.has(key) or is_named_from(text, at, keys, key))
        == ((old named).has(key) or is_named_from(text, 0, keys, key))
    }

    if key_at(text, at, keys, prefilter) is some(key) {
      named.add(key)
      at += key.size
    } else {
      at += 1
    }
  }
}

fn key_at(text: Str, at: Int, keys: Set<Text>, prefilter: Prefilter) -> Text? {
  proved require is_prefilter_of(keys, prefilter) and 0 <= at < text.size
  claim if result is some(key) {
    keys.has(key) and is_longest_at(text, at, keys, key)
  } else {
    every key in keys { not stands_at(text, at, key) }
  }

  if is_in_word(text, at - 1) and is_in_word(text, at) { return none }
  if not prefilter.first_bytes.has(text[at]) { return none }
  for size in prefilter.sizes {
    if (can_end_at(text, at + size) or not is_in_word(text, at + size - 1))
        and text.slice(at, at + size) is some(part)
        and keys.has(part) {
      return part
    }
  }

  none
}

// Whether a paragraph names a document by its key, if it's read from `at` on, and the longest key
// is taken wherever one stands.
spec fn is_named_from(text: Str, at: Int, keys: Set<Text>, key: Text) -> Bool {
  decreases text.size - at

  if not 0 <= at < text.size { return false }
  found = keys.keys().first_where(each => is_longest_at(text, at, keys, each))
    else return is_named_from(text, at + 1, keys, key)
  found == key or (found.size > 0 and is_named_from(text, at + found.size, keys, key))
}

spec fn is_longest_at(text: Str, at: Int, keys: Set<Text>, key: Text) -> Bool {
  stands_at(text, at, key)
    and every other in keys { other.size <= key.size or not stands_at(text, at, other) }
}

// Whether a key stands at `at` as whole words. What touches either end only matters if the key's
// own character there could be part of a longer word.
spec fn stands_at(text: Str, at: Int, key: Text) -> Bool {
  0 <= at <= text.size - key.size
    and text.slice(at, at + key.size) == key
    and (not is_in_word(text, at) or not is_in_word(text, at - 1))
    and (not is_in_word(text, at + key.size - 1) or can_end_at(text, at + key.size))
}

spec fn is_prefilter_of(keys: Set<Text>, prefilter: Prefilter) -> Bool {
  are_sizes_of(keys, prefilter.sizes)
    and every key in keys { key.size > 0 and prefilter.first_bytes.has(key[0]) }
}

// Whether the list has the size of each key, longest first.
spec fn are_sizes_of(keys: Set<Text>, sizes: [Int]) -> Bool {
  (every key in keys { sizes.has(key.size) }) and every later, size in sizes {
    every earlier in sizes[..later] { earlier >= size }
  }
}
