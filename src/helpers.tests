import ./conflicts { Conflicts }
import ./decisions { read_decisions }
import ./explanation { FileNames }
import ./master { Master }
import ./master_reader { read_master }
import ./outcome { Outcome, resolve }
import ./project_copy { project_copy }
import ./questions { describe_questions }

// Resolves a master, with decisions that are separated by semicolons.
pub fn resolved(master_text: Str, decisions: Str) -> (Master, Outcome) {
  master = read_master(master_text)
  outcome = resolve(master, read_decisions(master, decisions.replace(";", "\n")))
  (master, outcome)
}

pub fn copy_of(master_text: Str, decisions: Str = "") -> Text {
  (master, outcome) = resolved(master_text, decisions)
  project_copy(master, outcome).trim_suffix("\n")
}

// The copy of a text in which s is chosen and x is removed. It needn't have a bracket of either.
pub fn copy_with_s_not_x(text: Str) -> Text { copy_of("{text}\n\n[s:][x:]", "s = yes; x = no") }

pub fn questions_of(master_text: Str, decisions: Str = "") -> Text {
  (master, outcome) = resolved(master_text, decisions)
  describe_questions(master, outcome)
}

// The report of the conflicts, in which the master's file is m and the decisions' is d.
pub fn conflicts_of(master_text: Str, decisions: Str) -> Text {
  _ = resolved(master_text, decisions) catch Conflicts(conflicts) {
    (master, _) = resolved(master_text, "")
    return conflicts.describe(master, FileNames { master: "m", decisions: "d" })
  }

  "no conflict"
}

pub fn mistake_in(text: Str) -> Text {
  _ = read_master(text) catch e { return "{e.line}: {e.message}" }
  "no mistake"
}

// All the white space in Unicode that doesn't end a line.
pub const spaces_within_a_line: List<Char> = List
  .filled_by(0x3001, code => Char.of(u32(code)))
  .filter_map(character => character)
  .filter(character => character.is_space() and character is not '\n' | '\r')
