// Tests tables, which have tabs between their cells.
import random
import ./helpers { copy_of }

test "an emptied cell keeps its tabs" {
  rows = [
    ("Coat\tMin\tMax", "Coat\tMin\tMax"),
    ("Primer\t[min: 3]\t5", "Primer\t\t5"),
    ("Stripe\t\{note: Ask the maker.}\t4", "Stripe\t\t4"),
    ("[min: Middle]\t4\t6", "\t4\t6"),
    ("Finish [min: gloss]\t2\t3", "Finish \t2\t3"),
    ("Logo\t[min: 1].\t2", "Logo\t.\t2"),
    ("Clear\t[c=a: 1][c=b: 2]\t3", "Clear\t2\t3"),
  ]
  expect copy_of(rows.map(row => row.0).join("\n"), "min = no; c = b")
    == rows.map(row => row.1).join("\n")
}

test "tabs that hold no text in its column close up as spaces do" {
  master = [
    "Schedule:",
    "\t[x: Sealer]\t[x: 1]\t[x: 2]",
    "\tPrimer\t[x: 3]\t[x: 4]\t5\t[x: 6]",
    "\t[x: Gloss] Finish\t[x: about] 2",
    "\tApply[y:\tboth] coats",
    "\t[x: twice].",
  ].join("\n")
  expect copy_of(master, "x = no; y = yes")
    == "Schedule:\n\tPrimer\t\t\t5\n\tFinish\t2\n\tApply both coats."
}

test "punctuation closes up to the line above, unless that would move the cells after it" {
  indent = each("", "\t")
  expect copy_of("a\tb\n{indent}[x: 1]. c\t[x: 2]", "x = no") == "a\tb. c"
  expect copy_of("{indent}a\n{indent}[x: 1].\t2", "x = no") == "{indent}a.\t2"
  expect copy_of("a\tb\n{indent}[x: 1].\t2", "x = no") == "a\tb\n{indent}.\t2"
  expect copy_of("a\tb\n{indent}[x: 1]\t[x: 2].", "x = no") == "a\tb\n{indent}\t."
}

test "an undecided bracket closes in its own cell" {
  expect copy_of("[u: a\t[x: b]]\tc", "x = no") == "[u: a\t]\tc"
}

test "a tab inside a bracket goes with it, so a whole column can be optional" {
  expect copy_of("Coat\t[x: Min\t]Max\nPrimer\t[x: 3\t]5", "x = no") == "Coat\tMax\nPrimer\t5"
}

test "a stop stays on its own row of a table, and closes up in the sentence below" {
  master = """
    Coat\t[x: Min\t]Max
    Primer\t[x: 3\t]5
    [x: Logo].\t2

    Apply each coat
    [x: twice].

    """
  expect copy_of(master, "x = no") == "Coat\tMax\nPrimer\t5\n.\t2\n\nApply each coat."
}

// What a cell can hold, and what that prints apart from spaces, if s is chosen and x is removed.
table Part      | written: Str           | printed: Str {
  value         | "5"                    | "5"
  stop          | "."                    | "."
  parenthesis   | "("                    | "("
  ditto         | `"`                    | `"`
  space         | " "                    | ""
  note          | `{note: why}`          | ""
  removed       | "[x: gone]"            | ""
  stranded_stop | "[x: gone]."           | "."
  chosen        | "[s: 3 ]"              | "3"
  mark          | "[s:\t\{removes x}]"   | ""
  undecided     | "[u: [x: gone]]"       | "[u:]"
  entry         | `{document D@: Title}` | ""
}

type Row { cells: List<List<Part>> }

fn Row.written(self) -> Text {
  @cells.map(cell => cell.map(item => item.written).join("")).join("\t")
}

fn Row.printed(self) -> Text {
  @cells.map(cell => cell.map(item => item.printed).join("")).join("\t").trim_end()
}

fn draw_row(edit rng: random.Rng) -> Row {
  var row = Row { cells: [] }
  for _ in 0..=rng.below(5) {
    row.cells.push(List.filled_by(rng.below(4), _ => Part.all[rng.below(Part.all.size)]))
  }

  // An empty line isn't a row, and nor is a lone cell that starts with the end of a sentence.
  text = row.printed().trim()
  ends_sentence = not text.has('\t') and text.get(0) is some('.' | '"')
  if ends_sentence or row.written().is_blank() { row.cells.push([:value]) }
  row
}

// What each column has, from top to bottom.
fn columns_of(lines: [Text]) -> List<Text> {
  var columns = List<Text>()
  for line in lines {
    for at, cell in line.split('\t').list() {
      if at == columns.size { columns.push("") }
      columns[at].add(cell)
    }
  }

  columns
}

test "whatever is left out of a table, all the rest stays in its own column" {
  var rng = random.new(u64(each(0..3000)))
  rows = List.filled_by(3, _ => draw_row(edit rng))
  var master = ""
  for count, stretch in rows.map(row => row.written()).join("\n").split('@').list() {
    master.add(if count == 0 { Text(stretch) } else { "{count}{stretch}" })  // Entries differ.
  }

  text = copy_of("{master}\n[s:][x:]", "s = yes; x = no")
  lines = text.lines().map(line => line.replace(" ", ""))
  expected = rows.map(row => row.printed()).filter(line => line != "")
  expect columns_of(lines) == columns_of(expected)

  // The rows stay apart too, though punctuation can close up to a line that prints just one cell.
  if expected.all(line => line.trim().has('\t')) { expect lines == expected }
}
