// These tests run the real main on a simulated machine.
import server/scenarios { CommandResult, run_command, start_command, write_file }

// Runs a test's commands on a machine that has the files "master" and "decisions".
fn with_files(master: Str, decisions: Str, scene: fn()) {
  scenarios.run(main, autostart: false, () => {
    write_file("master", master)
    write_file("decisions", decisions)
    scene()
  })
}

fn refused(message: Str) -> CommandResult {
  CommandResult { exit_code: 2, stderr: "specedit: {message}\n" }
}

test "the project copy is printed" with scenarios {
  with_files("\u{feff}Use [coat=a: epoxy][coat=b: zinc] at 20 °C.", "\u{feff}coat = b", () => {
    expect run_command("master decisions")
      == CommandResult { stdout: "Use zinc at 20 °C.\n", stderr: "No questions are open.\n" }
  })
}

test "escaped markup and bare underscores are printed as plain text" with scenarios {
  master = [
    `Apply 3 mils \[75 microns\] to \{all\} steel.`,
    `Save it in C:\jobs\\[job:__].`,
    "Signed: ________\n",
  ].join("\n")
  with_files(master, "", () => {
    run = run_command("master")
    expect run.exit_code == 0
    expect run.stdout == """
      Apply 3 mils [75 microns] to \{all} steel.
      Save it in C:\\jobs\\[job: ____].
      Signed: ________

      """
  })
}

test "files from Windows are read, with comments, repeats and missing answers" with scenarios {
  master = """
    \u{feff}\{document SP 6: Commercial}
    \{document SP 10: Near-White}

    Blast to [grade: ____].
    Paint it [color: ____] [logo: with a logo] by [date: ____].

    """
  decisions = """
    \u{feff}# From the meeting.
    grade = SP 10
    color = Blue #2 [gloss]

    logo =
    date = ____
    grade = SP 10

    """
  with_files(master.replace("\n", "\r\n"), decisions.replace("\n", "\r\n"), () => {
    run = run_command("master decisions")
    expect run.exit_code == 0
    expect run.stdout == """
      SP 10  Near-White

      Blast to SP 10.
      Paint it Blue #2 [gloss] [logo: with a logo] by [date: ____].

      """
  })
}

test "open questions are listed beside the copy, or in its place" with scenarios {
  questions = """
    Open questions, starting with those that control the most text:

    1. color (line 1) controls 1 word
       color = ____

    """
  with_files("Paint it [color: ____].", "", () => {
    expect run_command("master")
      == CommandResult { stdout: "Paint it [color: ____].\n", stderr: questions }
    expect run_command("--questions master decisions") == CommandResult { stdout: questions }
  })
}

test "a job with no decisions lists every question, with the notes that name it" with scenarios {
  master = """
    Paint the tank [color: ____], and the legs [color: ____].
    \{note lead: Ask the
    laboratory.}
    [tent: Enclose the tower.]
    [lead: Abate it. \{requires tent}] \{note: Not shown.}

    """
  questions = """
    Open questions, starting with those that control the most text:

    1. lead (line 5) controls 5 words
       Note: Ask the laboratory.
       lead = yes
       lead = no

    2. tent (line 4) controls 3 words
       tent = yes
       tent = no

    3. color (line 1) controls 2 words
       color = ____

    """
  with_files(master, "", () => {
    expect run_command("--questions master") == CommandResult { stdout: questions }
  })
}

test "an emptied run is warned of wherever the questions are, and isn't refused" with scenarios {
  report = "No questions are open.\n\nCheck line 1: every option of l there is removed.\n"
  master = "Provide [l=a: epoxy][l=b: zinc]. [inside: [l=c: Glass.]]\n"
  with_files(master, "inside = no\nl = c\n", () => {
    expect run_command("master decisions") == CommandResult { stdout: "Provide.\n", stderr: report }
    expect run_command("--questions master decisions") == CommandResult { stdout: report }
    expect run_command("--consequences master decisions") == CommandResult {}
  })
}

test "a note beside the copy can't control the terminal" with scenarios {
  with_files("\{note a: Ask\u{1b}c.} [a: ____]", "", () => {
    expect run_command("master").stderr.ends_with("\n   Note: Ask\u{fffd}c.\n   a = ____\n")
  })
}

test "the consequences are listed in the order that they were followed" with scenarios {
  master = "[blast: \{removes rinse}]\n[zinc: \{requires blast}]\n[rinse: \{requires zinc}]"
  with_files(master, "zinc = yes", () => {
    expect run_command("--consequences master decisions")
      == CommandResult { stdout: "master:2: zinc requires blast\nmaster:1: blast removes rinse\n" }
    expect run_command("--consequences --questions master").exit_code == 2
  })
}

test "the consequences leave out the marks in removed and undecided text" with scenarios {
  master = """
    [blast: Blast. \{requires tent}]
    [coat=zinc: Zinc. \{requires blast}][coat=epoxy: Epoxy. \{removes blast}]
    [tent: Enclose. \{removes rinse}]
    [rinse: Rinse.] [lead: Abate. \{requires signs}] [signs: Post signs.]

    """
  consequences = """
    master:2: coat=zinc requires blast
    master:1: blast requires tent
    master:3: tent removes rinse

    """
  with_files(master, "coat = zinc\n", () => {
    expect run_command("--consequences master decisions") == CommandResult { stdout: consequences }
  })
}

test "conflicting decisions give no copy" with scenarios {
  with_files("[zinc: Prime. \{requires blast}]\n[blast: Blast.]", "zinc = yes\nblast = no", () => {
    report = """
      Conflict: blast is both chosen and ruled out.
        decisions:1: zinc = yes
        master:1: zinc requires blast
        decisions:2: blast = no

      """
    expect run_command("master decisions") == CommandResult { exit_code: 1, stderr: report }
  })
}

test "two answers for one blank give no copy" with scenarios {
  with_files("Paint it [color: ____].\n", "color = red\ncolor = blue\n", () => {
    report = """
      Conflict: color has two answers.
        decisions:1: color = red
        decisions:2: color = blue

      """
    expect run_command("master decisions") == CommandResult { exit_code: 1, stderr: report }
  })
}

test "an answer in another case than its option is refused" with scenarios {
  master = "Prime with [coat=zinc: zinc][coat=epoxy: epoxy].\n"
  with_files(master, "# The tank.\ncoat = Zinc\n", () => {
    expect run_command("master decisions")
      == refused(`decisions:2: coat has no option "Zinc" (it has zinc, epoxy)`)
  })
}

test "input that can't be used is refused, with its place" with scenarios {
  with_files("[logo: Paint it.]", "\nlogo = maybe", () => {
    expect run_command("master decisions")
      == refused(`decisions:2: logo has no option "maybe" (it has yes, no)`)
    expect run_command("master missing") == refused("missing: no such file or folder")
    write_file("master", "Paint.\n]")
    expect run_command("master") == refused("master:2: this ] closes no bracket")
    write_file("master", [u8(0xff)])
    expect run_command("master") == refused("master: it isn't UTF-8 text")
    expect run_command("").exit_code == 2
  })
}

test "a named number is refused beside an entry and a note" with scenarios {
  master = [
    `{#1} GENERAL`,
    `{#2} REFERENCES`,
    `  {#3 tool} {document SP 3: Power Tool} {note: For spot repairs.}`,
    `{#2} WORK`,
    `  {#3} Grind to SP 3.`,
  ].join("\n")
  with_files(master, "", () => {
    expect run_command("master decisions")
      == refused("master:3: this number could go with its entry, so it can't have a name")
  })
}

test "a reader that goes away ends the tool with 141" with scenarios {
  with_files("Paint.", "", () => {
    process = start_command("master")
    process.close_output()
    expect process.wait_for_exit(1m) == 141
  })
}

const tower_master: [u8] = embed "../example/tower.master"
const tower_decisions: [u8] = embed "../example/tower.decisions"
const tower_copy: [u8] = embed "../example/tower.copy"

test "the example gives its copy, and asks about the lead first" with scenarios {
  with_files(tower_master.utf8_lossy(), tower_decisions.utf8_lossy(), () => {
    run = run_command("master decisions")
    expect run.exit_code == 0 and run.stdout == tower_copy.utf8_lossy()
    expect run.stderr.contains("\n1. lead (line 26) controls 26 words\n")
  })
}

const readme: [u8] = embed "../README.md"
const tank_master: [u8] = embed "../example/tank.master"
const tank_decisions: [u8] = embed "../example/tank.decisions"

fn is_block_in_readme(text: Str) -> Bool {
  indented = text.lines().map(line => "    {line}".trim_end() + "\n").join("")
  not text.is_empty() and readme.contains("\n\n{indented}\n")
}

test "the first job in README.md runs as it's shown" with scenarios {
  (master, decisions) = (tank_master.utf8_lossy(), tank_decisions.utf8_lossy())
  expect is_block_in_readme(master) and is_block_in_readme(decisions)
  with_files(master, decisions, () => {
    run = run_command("master decisions")
    expect run.exit_code == 0 and is_block_in_readme(run.stdout) and is_block_in_readme(run.stderr)
  })
}
