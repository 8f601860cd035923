# specedit

Resolves the bracketed choices in a master construction specification, follows their consequences,
prints the project copy, and lists the questions that are still open.

    stet release -o out/specedit
    cd example
    ../out/specedit tower.master tower.decisions

The copy goes to standard output, and the open questions to standard error, so `> copy.txt` saves
one and shows the other. Leave out the decisions to start a job. `--questions` prints just the
questions, and `--consequences` just the marks that settled something.

Decisions that conflict give no copy:

    $ ../out/specedit tower.master conflict.decisions
    Conflict: containment is both chosen and ruled out.
      conflict.decisions:2: coating = zinc
      tower.master:40: coating=zinc requires preparation=blast
      tower.master:67: preparation=blast requires containment
      conflict.decisions:3: containment = no

The exit code is 0 even if questions are open, 1 for a conflict, 2 for a mistake in the input, and 3
if the output couldn't be written.

## The master
A master is UTF-8 text with this markup. example/tower.master has all of it.

| Write | For |
|-|-|
| `[coating=zinc: text][coating=epoxy: text]` | a choice, of which one option is kept |
| `[logo: text]` | optional text. It's short for `[logo=yes: text]`, and there can be a `[logo=no: text]` |
| `[color: ____]` | a blank |
| `{requires logo, coating=zinc}` | a mark that chooses those options, once the text around it is kept |
| `{removes logo, coating=zinc}` | a mark that rules them out, in the same way |
| `{note: text}`, `{note coating: text}` | a note to the editor. One with a name is shown with that question |
| `{document AWWA D102: Title}` | an entry in the list of references, printed there if it's cited |
| `{cite AWWA D102}` | a citation, which has to have an entry. The bare name cites it too, unchecked |
| `\[ \] \{ \} \\` | those characters as plain text |

Brackets can nest and can hold whole paragraphs, and all those with the same name are one question.
A name is made of ASCII letters, digits, `_`, `-` and `.`. Text is *kept* when every bracket around
it is chosen. It *survives* into the copy as long as none of them is ruled out.

## The decisions
Each line is `NAME = ANSWER`, where the answer is an option, `yes`, `no`, or the text for a blank.
A line that starts with `#` is a comment, and one with no answer leaves its question open.

They conflict if a blank has two answers, if an option is both chosen and ruled out, if kept text is
left with no option for a choice, or if text that was chosen or required is removed along with the
text around it.

A question *controls* the surviving words in its own brackets, and in every bracket that one of its
answers would settle through marks. Each word counts once. An answer that would conflict is flagged.

## What's proved, and what's tested
Proved, from the master and the decisions as they've been read:
- An option is chosen exactly when a decision or a mark in kept text chooses it. It's ruled out
  exactly when a rival is chosen or such a mark removes it. With no decisions, nothing is settled.
- A bracket is removed exactly when its option is ruled out or the bracket around it is removed.
- The search for consequences misses none, and a circle of marks can't set itself off.
- Decisions that both choose an option and rule it out are refused.
- Given the surviving text, each undecided option and empty blank in it gets its opening bracket,
  and an entry stays in the references exactly when its document has a `{cite}` there or was found
  by name. Picking out that text, and finding the names, are only tested.
- The questions are in order of their counts of words. Counting them is only tested.

The rest is only tested: reading the files, the layout, the other kinds of conflict, that sound
decisions aren't refused, what a conflict's report shows, and which questions are listed. Thousands
of random masters are compared with a plain model (src/model.tests).

A 10 MB master with 60,000 questions takes about a second. Every open answer is tried out, so the
time grows with the square of a chain of open marks: a chain of 3,000 takes about 5 seconds.
