// Tests tables, which have tabs between their cells.
import ./helpers { copy_of }

test "an emptied cell keeps its tabs" {
  rows = [
    ("Coat\tMin\tMax", "Coat\tMin\tMax"),
    ("Primer\t[min: 3]\t5", "Primer\t\t5"),
    ("Stripe\t\{note: Ask the maker.}\t4", "Stripe\t\t4"),
    ("[min: Middle]\t4\t6", "\t4\t6"),
    ("Finish [min: gloss]\t2\t3", "Finish \t2\t3"),
    ("Logo\t[min: 1].\t2", "Logo\t.\t2"),
    ("Clear\t[c=a: 1][c=b: 2]\t3", "Clear\t2\t3"),
  ]
  expect copy_of(rows.map(row => row.0).join("\n"), "min = no; c = b")
    == rows.map(row => row.1).join("\n")
}

test "tabs that hold no text in its column close up as spaces do" {
  master = [
    "Schedule:",
    "\t[x: Sealer]\t[x: 1]\t[x: 2]",
    "\tPrimer\t[x: 3]\t[x: 4]\t5\t[x: 6]",
    "\t[x: Gloss] Finish\t[x: about] 2",
    "\tApply[y:\tboth] coats",
    "\t[x: twice].",
  ].join("\n")
  expect copy_of(master, "x = no; y = yes")
    == "Schedule:\n\tPrimer\t\t\t5\n\tFinish\t2\n\tApply both coats."
}
