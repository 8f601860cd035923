// Each rule is written as "ab>c", which means that a and b lead to c.
fn rulebook(text: Str) -> Rulebook<u8, Text> {
  index_rules(text.words().map(word => {
    Rule {
      conditions: copy word.bytes[..word.size - 2],
      conclusion: word[word.size - 1],
      cause: Text(word),
    }
  }))
}

fn letters(facts: Map<u8, Reason>) -> Text { facts.keys().utf8_lossy() }

test "a chain is followed whatever the order of its rules" {
  expect letters(rulebook("c>d b>c x>y a>b").follow(Map(), "a")) == "abcd"
}

test "a rule needs all of its conditions" {
  book = rulebook("ab>c")
  expect letters(book.follow(Map(), "a")) == "a"
  expect letters(book.follow(Map(), "ba")) == "bac"
}

test "a circle doesn't hold itself up, or go on forever" {
  book = rulebook("a>b b>a")
  expect letters(book.follow(Map(), "x")) == "x"
  expect letters(book.follow(Map(), "b")) == "ba"
}

test "only what's new is returned" {
  book = rulebook("a>b bx>y y>a")
  expect letters(book.follow(book.follow(Map(), "a"), "xb")) == "xy"
}

test "a derivation has just what its goal rests on, in order" {
  book = rulebook("a>b b>c a>z x>y cy>g b>y")
  known = book.follow(Map(), "x")
  expect letters(book.derivation(known, book.follow(known, "a"), 'g')) == "abcxyg"
}
