import ./helpers { resolved }

// The master's lines are given one by one.
fn report(lines: [Str], decisions: Str) -> Text {
  text = lines.join("\n")
  _ = resolved(text, decisions) catch Conflicts(e) {
    (master, _) = resolved(text, "")
    return e.describe(master, FileNames { master: "m", decisions: "d" })
  }

  "no conflict"
}

test "a conflict shows its chain of marks, and nothing else" {
  master = [
    `[coat=zinc: Z {requires blast} {requires cure}][coat=epoxy: E]`,
    `[blast: B {removes rinse}]`,
    `[cure: C] [logo: L] [rinse: R]`,
  ]

  expect report(master, "logo = yes; rinse = yes; coat = zinc") == """
    Conflict: rinse is both chosen and ruled out.
      d:2: rinse = yes
      d:3: coat = zinc
      m:1: coat=zinc requires blast
      m:2: blast removes rinse
    """
}

test "a question can't be answered two ways, but an answer can be repeated" {
  master = [`[a=x: X][a=y: Y] [color: ____]`]
  expect report(master, "a = x; a = x; color = red; color = red") == "no conflict"
  expect report(master, "a = x; color = red; a = y; color = blue") == """
    Conflict: a=y is both chosen and ruled out.
      d:3: a = y
      d:1: a = x

    Conflict: color has two answers.
      d:2: color = red
      d:4: color = blue
    """
}

test "chosen text can't be lost along with the text around it" {
  master = [`[bare: B {removes top}]`, `[top: T [logo: L] [color: ____]]`]
  expect report(master, "bare = yes; logo = no; color = red") == "no conflict"
  expect report(master, "bare = yes; logo = yes") == """
    Conflict: logo is chosen, but the text around it is removed.
      d:2: logo = yes
      d:1: bare = yes
      m:1: bare removes top
      m:2: logo stands inside top
    """
}

test "an option whose text has gone can be an answer, but can't be required" {
  master = [`[lead: L] [inside: [lead=no: N]]`, `[new: {requires lead=no}]`]
  expect report(master, "inside = no; lead = no") == "no conflict"
  expect report(master, "inside = no; new = yes") == """
    Conflict: lead=no is chosen, but the text around it is removed.
      d:2: new = yes
      d:1: inside = no
      m:1: lead=no stands inside inside
      m:2: new requires lead=no
    """
}

test "kept text can't be left with no option" {
  master = [`[cold: {removes a=x}]`, `[wet: {removes a=y}]`, `[top: [a=x: X][a=y: Y]]`]
  expect report(master, "cold = yes; wet = yes") == "no conflict"
  expect report(master, "cold = yes; wet = yes; top = yes") == """
    Conflict: every option of a is removed.
      d:3: top = yes
      d:1: cold = yes
      m:1: cold removes a=x
      d:2: wet = yes
      m:2: wet removes a=y
      m:3: a=x stands inside top
    """
}

test "one decision can conflict with itself" {
  expect report([`[a: {requires b}]`, `[b: {removes a}]`], "a = yes") == """
    Conflict: a is both chosen and ruled out.
      d:1: a = yes
      m:1: a requires b
      m:2: b removes a
    """
}

test "a conflict is only left out if it involves all the decisions of another" {
  master = [`[a: {requires b} {requires c}] [b: B] [c: C]`]
  expect report(master, "a = yes; b = no; c = no") == """
    Conflict: b is both chosen and ruled out.
      d:1: a = yes
      m:1: a requires b
      d:2: b = no

    Conflict: c is both chosen and ruled out.
      d:1: a = yes
      m:1: a requires c
      d:3: c = no
    """
}

test "the conflict with fewer decisions is shown, even if it's found later" {
  master = [`[a: {requires b} {requires c}]`, `[b: B] [c: {requires d}]`, `[d: {removes a}]`]
  expect report(master, "b = no; a = yes") == """
    Conflict: a is both chosen and ruled out.
      d:2: a = yes
      m:1: a requires c
      m:2: c requires d
      m:3: d removes a
    """
}

test "a report gives a repeated decision's first line, and an inner bracket's own line" {
  expect report(["[top:", "[logo: L]]"], "logo = yes; logo = yes; top = no") == """
    Conflict: logo is chosen, but the text around it is removed.
      d:1: logo = yes
      d:3: top = no
      m:2: logo stands inside top
    """
}

test "kept text can't refer to a removed paragraph" {
  master = [
    `[old: {requires lead}] [logo: L]`,
    `[tank: [lead:`,
    `See {ref dust}.]]`,
    `[tool: {removes tent}]`,
    `[tent: [fan:`,
    `{#1 dust} Dust.]]`,
  ]

  expect report(master, "old = yes; tool = yes") == "no conflict"
  expect report(master, "tank = no; tool = yes") == "no conflict"
  expect report(master, "tank = yes; old = yes") == "no conflict"
  expect report(master, "tank = yes; old = yes; logo = no; tool = yes") == """
    Conflict: dust is referred to, but its paragraph is removed.
      d:1: tank = yes
      d:2: old = yes
      m:1: old requires lead
      m:2: lead stands inside tank
      d:4: tool = yes
      m:4: tool removes tent
      m:5: fan stands inside tent
      m:3: the reference stands inside lead
      m:6: its paragraph stands inside fan
    """
}

test "a reference outside every bracket is always kept" {
  expect report([`[a=x: {#1 dust}][a=y: Y]`, `See {ref dust}.`], "a = y") == """
    Conflict: dust is referred to, but its paragraph is removed.
      d:1: a = y
      m:2: the reference stands outside every bracket
      m:1: its paragraph stands inside a=x
    """
}
