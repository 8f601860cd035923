// The part of model.tests that's about numbers. It calls none of the program's code.
import ./drawing { Item, master_text }

// The document whose entry is alone on a line with the number at `at`, apart from notes.
pub fn entry_beside(items: [Item], at: Int) -> Text? {
  start = items[..at].find_last_where(ends_line) else 0
  end = at + (items[at..].find_where(ends_line) else (items.size - at))
  line = items[start..end].map(item => item.kind).filter(kind => kind is not :gap(_) | :note(_, _))
  if line is [_, :entry(name)] | [:entry(name), _] { name } else { none }
}

fn ends_line(item: Item) -> Bool { item.kind is :gap(spacing) and spacing.width > 1 }

pub fn level_of(item: Item) -> Int? {
  if item.kind is :number(level, _) { level } else { none }
}

pub fn find_number(items: [Item], name: Str) -> Int? {
  items.find_where(item => item.kind is :number(_, own) and own == name)
}

// The places of the numbers under the one at `at`, at any depth.
pub fn numbers_under(items: [Item], at: Int) -> List<Int> {
  var places = List<Int>()
  own = level_of(items[at]) else return places
  for later in at + 1..items.size {
    level = level_of(items[later]) else continue
    if level <= own { break }
    places.push(later)
  }

  places
}

// Where the text of the heading at `at` ends. That's at the next number, or at any white space and
// openings just before it, unless a line that holds an entry ends sooner.
pub fn end_of_heading(items: [Item], at: Int) -> Int {
  var end = numbers_under(items, at)[0]
  while items[end - 1].kind is :gap(_) | :opening(_) { end -= 1 }
  start = items[..at].find_last_where(ends_line) else 0
  var has_entry = false
  for place in start..end {
    if has_entry and ends_line(items[place]) { return place }
    if items[place].kind is :entry(_) { has_entry = true }
  }

  end
}

// The lines of all the mistakes in a master's numbers and references.
pub fn lines_of_mistakes(items: [Item]) -> List<Int> {
  var places = List<Int>(), last_level = 0
  for at, item in items {
    if item.kind is :reference(name) and find_number(items, name) is none { places.push(at) }
    :number(level, name) = item.kind else continue
    if level > last_level + 1 { places.push(at) }
    last_level = level
    if name != "" and (find_number(items, name) != at or entry_beside(items, at) is not none) {
      places.push(at)
    }

    parent = items[..at].find_last_where(other => level_of(other) == level - 1) else continue
    if entry_beside(items, parent) is not none { places.push(parent) }
    if items[parent..at].any(other => other.path.size < items[parent].path.size) { places.push(at) }
  }

  places.map(at => 1 + master_text(items[..at]).count("\n"))
}

// What the last of some numbers prints, and what a reference to it does. It goes by their levels
// alone, as someone who renumbered the copy by hand would.
pub fn spelled(levels: [Int]) -> (Text, Text) {
  var counts = List<Int>()
  for level in levels {
    counts.push(0)
    counts.truncate(level)
    counts[level - 1] += 1
  }

  var parts = counts.map(count => "{count}")
  if parts.size > 2 { parts[2] = "{Char('A' + u8(counts[2] - 1))}" }
  if parts.size > 4 { parts[4] = "{Char('a' + u8(counts[4] - 1))}" }
  full = parts.join(".")
  match parts.size {
    1 => ("PART {full}", "PART {full}")
    2 => (full, full)
    else => ("{parts[parts.size - 1]}.", full)
  }
}
