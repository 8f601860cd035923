// Writes the project copy.
import ./layout { Token, lay_out }
import ./master { Content, Master }
import ./outcome { Outcome }

pub fn project_copy(master: Master, outcome: Outcome) -> Text {
  surviving = master.pieces.filter(piece => outcome.survives(piece.inside))
  lay_out(surviving.flat_map(piece => tokens_for(master, outcome, piece.content)))
}

fn tokens_for(master: Master, outcome: Outcome, content: Content) -> List<Token> {
  match content {
    :words(words) => [:words(words)]
    :gap(gap) => [:gap(gap)]
    :opening(id) if outcome.is_bracketed(master, id) => [
      :opening(master.label(master.brackets[id].option)),
    ]
    :closing(id) if outcome.is_bracketed(master, id) => [:closing]
    :opening(_) | :closing(_) | :unprinted => [:cut]
    :blank(id) if outcome.fillings.get(id)?.answer is some(:text(text)) => [:words(text)]
    :blank(id) => [:opening(master.questions[id].name), :words("____"), :closing]
  }
}
