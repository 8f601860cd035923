import ./decisions { read_decisions }
import ./master { Master }
import ./master_reader { read_master }
import ./outcome { Outcome, resolve }

// Resolves a master, with decisions that are separated by semicolons.
pub fn resolved(master_text: Str, decisions: Str) -> (Master, Outcome) {
  master = read_master(master_text)
  outcome = resolve(master, read_decisions(master, decisions.replace(";", "\n")))
  (master, outcome)
}
