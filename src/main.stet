// specedit [--questions | --consequences] MASTER [DECISIONS]
import cli
import io
import printf
import system
import ./decisions { read_decisions }
import ./explanation { FileNames }
import ./master { Mistake }
import ./master_reader { read_master }
import ./outcome { resolve }
import ./project_copy { project_copy }
import ./questions { describe_questions }

// Resolves the bracketed choices in a master specification, and prints the project copy. The
// questions that are still open are listed on standard error.
data Options {
  master: cli.File,      // the master specification
  decisions: cli.File?,  // lines of NAME = ANSWER
  questions: Bool,       // print the open questions in place of the copy
  consequences: Bool,    // print the marks that took effect in place of the copy
} where not (questions and consequences), "give --questions or --consequences, but not both"

Options is cli.Cli { master as "MASTER", decisions as "DECISIONS" }

// The ways that a run can fail. Each one holds the message for the user.
type Failure = conflict(Text) | bad_input(Text) | write_failed(Text)

fn read_file(file: cli.File) -> Text {
  text = io.read_text(file.path()) catch e { fail Failure.bad_input(e.unquoted()) }
  text.trim_prefix("\u{feff}")
}

fn refusal(file_name: Str, mistake: Mistake) -> Failure {
  :bad_input("{file_name}:{mistake.line}: {mistake.message}")
}

fn print(text: Str) {
  io.with_stdout(add => add(text)) catch e {
    fail Failure.write_failed("the output is incomplete: {e.text()}")
  }
}

fn without_controls(text: Str) -> Text {
  text.lines().map(line => "{printf.replace_control_chars(line)}\n").join("")
}

// Prints on standard error. Unlike io.print_error, it fails if the text is lost.
fn print_aside(text: Str) {
  claim if succeeds {
    any Stderr.write(written) returned :done { written == without_controls(text) }
  }

  if Stderr.write(without_controls(text)) is not :done {
    fail Failure.write_failed("the output is incomplete: standard error couldn't be written")
  }
}

fn run(options: Options) {
  // Nothing goes to standard output unless the decisions were accepted.
  claim never uses Stdout except [print]
  claim before print(_) { resolve returned _ }
  claim before resolve(_, given) { read_decisions returned given }

  // Without options, the output is exactly the copy, and the open questions are shown beside it.
  claim if succeeds and not options.questions and not options.consequences {
    (any project_copy(_, _) returned text { io.printed() == text })
      and any describe_questions(_, _) returned report { print_aside(report) returned _ }
  }

  names = FileNames {
    master: "{options.master.path()}",
    decisions: if options.decisions is some(file) { "{file.path()}" } else { "" },
  }

  master_text = read_file(options.master)
  decisions_text = if options.decisions is some(file) { read_file(file) } else { "" }

  master = read_master(master_text) catch e { fail refusal(names.master, e) }
  decisions = read_decisions(master, decisions_text) catch e { fail refusal(names.decisions, e) }
  outcome = resolve(master, decisions) catch e { fail Failure.conflict(e.describe(master, names)) }
  if options.questions { return print("{describe_questions(master, outcome)}\n") }
  if options.consequences { return print(outcome.describe_consequences(master, names)) }
  print(project_copy(master, outcome))
  print_aside(describe_questions(master, outcome))
}

// Prints the message on standard error, with any control characters escaped, and returns the code.
fn report_error(exit_code: u8, message: Str) -> u8 {
  io.report(exit_code, "specedit: {system.unquoted_line(message)}")
}

fn main() -> u8 {
  options = cli.read<Options>("specedit") catch e { return cli.report(e) }
  run(options) catch failure {
    return match failure {
      :conflict(report) => {
        io.print_error(report)
        1
      }
      :bad_input(message) => report_error(2, message)
      :write_failed(message) => report_error(3, message)
    }
  }

  0
}
