// Counts the paragraphs of a copy, and spells their numbers.
import ./master { Level, Master, NumberId }
import ./outcome { Outcome }

// A paragraph's number in one copy.
pub data Numeral {
  count: Int,   // 1 for the first under its parent.
  short: Text,  // What the number prints, such as "B.".
  full: Text,   // What a reference to it prints, such as "2.1.B".
}

// Returns a numeral for each of the master's numbers, or none if it isn't in the copy.
pub fn number_paragraphs(master: Master, outcome: Outcome, cited: Set<Text>) -> List<Numeral?> {
  var numerals = List<Numeral?>(), counts = Map<NumberId?, Int>()
  for number in master.numbers {
    goes_with_entry = number.entry is some(designation) and not cited.has(designation)
    if goes_with_entry or not outcome.survives(number.inside) {
      numerals.push(none)
      continue
    }

    counts.increment(number.parent)
    count = counts[number.parent]
    if number.parent is some(parent) {
      above = numerals[Int(parent)] else panic("a number is removed along with its parent")
      numerals.push(numeral_under(above, number.level, count))
    } else {
      numerals.push(part_numeral(count))
    }
  }

  numerals
}

fn part_numeral(count: Int) -> Numeral {
  Numeral { count, short: "PART {count}", full: "PART {count}" }
}

fn numeral_under(parent: Numeral, level: Level, count: Int) -> Numeral {
  if level == 2 {
    article = "{parent.count}.{count}"
    return Numeral { count, short: article, full: article }
  }

  own = match level {
    3 => letters(count)
    5 => letters(count).lower_ascii()
    else => "{count}"
  }

  Numeral { count, short: "{own}.", full: "{parent.full}.{own}" }
}

// Counts A to Z, then AA, AB and so on.
fn letters(count: Int) -> Text {
  if count == 0 { return "" }
  "{letters((count - 1) / 26)}{Char('A' + u8((count - 1) % 26))}"
}
