import ./helpers { copy_of, mistake_in }

test "each level has its own form, and starts again under each parent" {
  expect copy_of(`{#1} {#2} {#3} {#4} {#5} {#5} {#4} {#5} {#3} {#4} {#2} {#3} {#1} { #2 }`)
    == "PART 1 1.1 A. 1. a. b. 2. a. B. 1. 1.2 A. PART 2 2.1"
}

test "after Z come AA and AB" {
  expect [1, 26, 27, 28, 52, 53, 702, 703].map(count => letters(count)).join(" ")
    == "A Z AA AB AZ BA ZZ AAA"
  expect copy_of(`{#1} {#2} {#3} {#4}` + ` {#5}`.repeat(28)).ends_with(" y. z. aa. ab.")
}

test "undecided numbers count, and removed, typed and noted ones don't" {
  master = `[a: {#1} {#2}] {#1} {#2} A. {note: {#3} {#9}} [b: {#3} [c: {#4}] {#4}] {#3}`
  expect copy_of(master) == "[a: PART 1 1.1] PART 2 2.1 A. [b: A. [c: 1.] 2.] B."
  expect copy_of(master, "a = no; b = yes; c = no") == "PART 1 1.1 A. A. 1. B."
  expect copy_of(master, "a = yes; b = no") == "PART 1 1.1 PART 2 2.1 A. A."
}

test "a number cites nothing, and a name only runs across one that's removed" {
  entries = `{document PART 1: P} {document SP 1.1: Q} {document SP 3: R} `
  master = entries + `{#1} SP [x: {#2}] 3`
  expect copy_of(master, "x = yes") == "PART 1 SP 1.1 3"
  expect copy_of(master, "x = no") == "SP 3  R PART 1 SP 3"
}

test "a level is from 1 to 5, and at most one deeper than the last" {
  expect mistake_in("\{#1}\n\{#{each("", "0", "6", "12", "-1", "+2", "2.", "2x", "9".repeat(30))}}")
    .starts_with("2: a number needs a level from 1 to 5")
  expect mistake_in("\n[a: \{#{each(2..=5)}}]") == "2: the first number has to be level 1"
  expect mistake_in("\{#1} \{#2} \{#3}\n\{#1}\n\{#3}")
    == "3: level 3 can't come straight after level 1, on line 2"
}

test "a number has to be inside every bracket that its parent is" {
  (parent, child) = each(
    (`[c: {#2}]`, `{#3}`),
    (`[c: {#2}]`, `[c: {#3}]`),
    (`[c: [d: {#2}]`, `{#3}]`),
    (`[c: {#2} {#3}]`, `{#3}`),
    (`[c: {#3} {#1}]`, `{#2}`),
  )
  expect mistake_in("\{#1} \{#2}\n{parent}\n{child}")
    == "3: this number is outside a bracket that its parent, on line 2, is inside"
}

expect mistake_in(`{#1} [c: {#2} [d: [e: {#3}]] {#3}] {#2}`) == "no mistake"
