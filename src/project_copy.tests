import ./helpers { resolved }

fn copy_of(master_text: Str, decisions: Str = "") -> Text {
  (master, outcome) = resolved(master_text, decisions)
  project_copy(master, outcome).trim_suffix("\n")
}

const coats = "Apply [coat=epoxy: epoxy][coat=zinc: zinc] in [color: ____] [logo: with a logo]."

test "what's undecided stays bracketed" {
  expect copy_of(coats) == coats
  expect copy_of(coats, "coat = zinc") == "Apply zinc in [color: ____] [logo: with a logo]."
}

test "decisions keep, remove and fill in" {
  expect copy_of(coats, "coat = epoxy; color = sky blue; logo = no") == "Apply epoxy in sky blue."
  expect copy_of("[lead: Abate.][lead=no: No lead.]", "lead = no") == "No lead."
}

test "one decision settles every bracket of its question" {
  expect copy_of("[a: one] two [a: three] [b: ____] [b: ____]", "a = yes; b = 4")
    == "one two three 4 4"
}

test "a bracket goes with the one around it, but doesn't decide it" {
  nested = "Paint. [inside: Line it [heat: warm].]"
  expect copy_of(nested, "inside = no") == "Paint."
  expect copy_of(nested, "inside = yes") == "Paint. Line it [heat: warm]."
  expect copy_of(nested, "heat = yes") == "Paint. [inside: Line it warm.]"
}

test "a bracket can hold paragraphs" {
  master = "One.\r\n\r\n[lead:\r\nTwo.\r\n\r\n  Three.\r\n]\r\n\r\nFour.  \r\n"
  expect copy_of(master) == "One.\n\n[lead:\nTwo.\n\n  Three.\n]\n\nFour."
  expect copy_of(master, "lead = yes") == "One.\n\nTwo.\n\n  Three.\n\nFour."
  expect copy_of(master, "lead = no") == "One.\n\nFour."
}
