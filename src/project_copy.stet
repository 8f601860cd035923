// Writes the project copy.
import ./layout { Token, lay_out }
import ./master { Content, Master }
import ./outcome { Outcome }
import ./references { designations_in }

pub fn project_copy(master: Master, outcome: Outcome) -> Text {
  surviving =
    master.pieces.filter(piece => outcome.survives(piece.inside)).map(piece => piece.content)
  named = designations_in(wording(master, outcome, surviving), Set.of(master.documents.keys()))
  printed = without_uncited_entries(surviving, named)
  lay_out(printed.flat_map(content => tokens_for(master, outcome, content)))
}

// The surviving text without the list of references or the labels of brackets, which cite nothing.
// An entry leaves a cut, as it does in the copy, so that a paragraph's end beside it isn't lost.
fn wording(master: Master, outcome: Outcome, surviving: [Content]) -> Text {
  prose = surviving.map(content => if content is :entry(_) { Content.unprinted } else { content })
  tokens = prose.flat_map(content => tokens_for(master, outcome, content))
  lay_out(tokens.map(token => if token is :opening(_) { Token.opening("") } else { token }))
}

// A document is cited by a citation in the surviving text, or by being `named` in its wording.
fn without_uncited_entries(surviving: [Content], named: Set<Text>) -> List<Content> {
  claim result.size == surviving.size
  claim every at, content in surviving {
    if content is :entry(designation) {
      is_cited = named.has(designation) or surviving.has(:citation(designation))
      result[at] == if is_cited { content } else { Content.unprinted }
    } else {
      result[at] == content
    }
  }

  var cited = copy named
  for at, content in surviving {
    invariant every designation: Text {
      cited.has(designation)
        == (named.has(designation) or surviving[..at].has(:citation(designation)))
    }

    if content is :citation(designation) { cited.add(designation) }
  }

  surviving.map(content => {
    if content is :entry(designation) and not cited.has(designation) {
      Content.unprinted
    } else {
      content
    }
  })
}

fn tokens_for(master: Master, outcome: Outcome, content: Content) -> List<Token> {
  // An undecided option and an empty blank stay visible.
  claim if content is :opening(id) and master.brackets.get(Int(id)) is some(bracket) {
    is_settled = outcome.facts.has(:removed(id)) or outcome.facts.has(:chosen(bracket.option))
    result.size == 1 and (result[0] is :opening(_)) == not is_settled
  }

  claim if content is :blank(id) and not outcome.fillings.has(id) {
    result.first() is some(:opening(_))
  }

  match content {
    :words(words) | :citation(words) => [:words(words)]
    :entry(designation) => [:words("{designation}  {master.documents[designation].title}")]
    :gap(gap) => [:gap(gap)]
    :opening(id) if outcome.is_bracketed(master, id) => [
      :opening(master.label(master.brackets[id].option)),
    ]
    :closing(id) if outcome.is_bracketed(master, id) => [:closing]
    :opening(_) | :closing(_) | :unprinted => [:cut]
    :blank(id) if outcome.fillings.get(id)?.answer is some(:text(text)) => [:words(text)]
    :blank(id) => [:opening(master.questions[id].name), :words("____"), :closing]
  }
}
