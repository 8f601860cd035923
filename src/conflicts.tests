import ./helpers { conflicts_of }

test "a conflict shows its chain of marks, and nothing else" {
  master = [
    `[coat=zinc: Z {requires blast} {requires cure}][coat=epoxy: E]`,
    `[blast: B {removes rinse}]`,
    `[cure: C] [logo: L] [rinse: R]`,
  ].join("\n")

  expect conflicts_of(master, "logo = yes; rinse = yes; coat = zinc") == """
    Conflict: rinse is both chosen and ruled out.
      d:2: rinse = yes
      d:3: coat = zinc
      m:1: coat=zinc requires blast
      m:2: blast removes rinse
    """
}

test "a question can't be answered two ways, but an answer can be repeated" {
  master = `[a=x: X][a=y: Y] [color: ____]`
  expect conflicts_of(master, "a = x; a = x; color = red; color = red") == "no conflict"
  expect conflicts_of(master, "a = x; color = red; a = y; color = blue") == """
    Conflict: a=y is both chosen and ruled out.
      d:3: a = y
      d:1: a = x

    Conflict: color has two answers.
      d:2: color = red
      d:4: color = blue
    """
}

test "chosen text can't be lost along with the text around it" {
  master = [`[bare: B {removes top}]`, `[top: T [logo: L] [color: ____]]`].join("\n")
  expect conflicts_of(master, "bare = yes; logo = no; color = red") == "no conflict"
  expect conflicts_of(master, "bare = yes; logo = yes") == """
    Conflict: logo is chosen, but the text around it is removed.
      d:2: logo = yes
      d:1: bare = yes
      m:1: bare removes top
      m:2: logo stands inside top
    """
}

test "an option whose text has gone can be an answer, but can't be required" {
  master = [`[lead: L] [inside: [lead=no: N]]`, `[new: {requires lead=no}]`].join("\n")
  expect conflicts_of(master, "inside = no; lead = no") == "no conflict"
  expect conflicts_of(master, "inside = no; new = yes") == """
    Conflict: lead=no is chosen, but the text around it is removed.
      d:2: new = yes
      d:1: inside = no
      m:1: lead=no stands inside inside
      m:2: new requires lead=no
    """
}

test "kept text can't be left with no option" {
  master = [`[cold: {removes a=x}]`, `[wet: {removes a=y}]`, `[top: [a=x: X][a=y: Y]]`].join("\n")
  expect conflicts_of(master, "cold = yes; wet = yes") == "no conflict"
  expect conflicts_of(master, "cold = yes; wet = yes; top = yes") == """
    Conflict: every option of a is removed.
      d:3: top = yes
      d:1: cold = yes
      m:1: cold removes a=x
      d:2: wet = yes
      m:2: wet removes a=y
      m:3: a=x stands inside top
    """
}

test "one decision can conflict with itself" {
  master = [`[a: {requires b}]`, `[b: {removes a}]`].join("\n")
  expect conflicts_of(master, "a = yes") == """
    Conflict: a is both chosen and ruled out.
      d:1: a = yes
      m:1: a requires b
      m:2: b removes a
    """
}

test "a conflict is only left out if it involves all the decisions of another" {
  master = `[a: {requires b} {requires c}] [b: B] [c: C]`
  expect conflicts_of(master, "a = yes; b = no; c = no") == """
    Conflict: b is both chosen and ruled out.
      d:1: a = yes
      m:1: a requires b
      d:2: b = no

    Conflict: c is both chosen and ruled out.
      d:1: a = yes
      m:1: a requires c
      d:3: c = no
    """
}

test "the conflict with fewer decisions is shown, even if it's found later" {
  master =
    [`[a: {requires b} {requires c}]`, `[b: B] [c: {requires d}]`, `[d: {removes a}]`].join("\n")
  expect conflicts_of(master, "b = no; a = yes") == """
    Conflict: a is both chosen and ruled out.
      d:2: a = yes
      m:1: a requires c
      m:2: c requires d
      m:3: d removes a
    """
}

test "a report gives a repeated decision's first line, and an inner bracket's own line" {
  master = ["[top:", "[logo: L]]"].join("\n")
  expect conflicts_of(master, "logo = yes; logo = yes; top = no") == """
    Conflict: logo is chosen, but the text around it is removed.
      d:1: logo = yes
      d:3: top = no
      m:2: logo stands inside top
    """
}

test "kept text can't refer to a removed paragraph" {
  master = [
    `[old: {requires lead}] [logo: L]`,
    `[tank: [lead:`,
    `See {ref dust}.]]`,
    `[tool: {removes tent}]`,
    `[tent: [fan:`,
    `{#1 dust} Dust.]]`,
  ].join("\n")

  expect conflicts_of(master, "old = yes; tool = yes") == "no conflict"
  expect conflicts_of(master, "tank = no; tool = yes") == "no conflict"
  expect conflicts_of(master, "tank = yes; old = yes") == "no conflict"
  expect conflicts_of(master, "tank = yes; old = yes; logo = no; tool = yes") == """
    Conflict: dust is referred to, but its paragraph is removed.
      d:1: tank = yes
      d:2: old = yes
      m:1: old requires lead
      m:2: lead stands inside tank
      d:4: tool = yes
      m:4: tool removes tent
      m:5: fan stands inside tent
      m:3: the reference stands inside lead
      m:6: its paragraph stands inside fan
    """
}

test "a reference outside every bracket is always kept" {
  master = [`[a=x: {#1 dust}][a=y: Y]`, `See {ref dust}.`].join("\n")
  expect conflicts_of(master, "a = y") == """
    Conflict: dust is referred to, but its paragraph is removed.
      d:1: a = y
      m:2: the reference stands outside every bracket
      m:1: its paragraph stands inside a=x
    """
}
