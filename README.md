# specedit

specedit is a command that turns a master construction specification into the copy for one project.
A master describes every way that the work might be done, with options and blanks in brackets. You
write your decisions in a second file. specedit follows their consequences, prints the project copy,
and lists the questions that are still open. It never chooses an option by default.

## A first job
Build the command in the project's folder:

    stet release -o out/specedit

Here is a small master, example/tank.master. It lists two documents and asks four questions.

    {document SSPC-SP 3: Power Tool Cleaning}
    {document SSPC-SP 10: Near-White Blast Cleaning}

    Clean the steel to [cleaning=blast: SSPC-SP 10][cleaning=tool: SSPC-SP 3].
    Prime it with [primer=zinc: zinc {requires cleaning=blast}][primer=epoxy: epoxy].
    Paint it [color: ____]. [logo: Add the town's logo on two sides.]
    {note logo: Ask the town for its artwork.}

The file example/tank.decisions answers one of them:

    primer = zinc

Give the command both files:

    out/specedit example/tank.master example/tank.decisions

It prints the copy. Zinc requires blasting, so the cleaning is settled too, and SSPC-SP 3 is no
longer listed. What's undecided keeps its brackets.

    SSPC-SP 10  Near-White Blast Cleaning

    Clean the steel to SSPC-SP 10.
    Prime it with zinc.
    Paint it [color: ____]. [logo: Add the town's logo on two sides.]

Then it lists the open questions, with each answer written as you'd add it to the decisions:

    Open questions, starting with those that control the most text:

    1. logo (line 6) controls 7 words
       Note: Ask the town for its artwork.
       logo = yes
       logo = no

    2. color (line 6) controls 1 word
       color = ____

The copy goes to standard output and the questions go to standard error, so `> copy.txt` saves one
and shows the other. To start a new job, leave out the file of decisions. `--questions` prints just
the questions, and `--consequences` prints just the marks that settled something.

Decisions that conflict give no copy. You're shown the lines that connect them, as with this larger
master:

    $ out/specedit example/tower.master example/conflict.decisions
    Conflict: containment is both chosen and ruled out.
      example/conflict.decisions:2: coating = zinc
      example/tower.master:40: coating=zinc requires preparation=blast
      example/tower.master:69: preparation=blast requires containment
      example/conflict.decisions:3: containment = no

The exit code is 0 even if questions are open, 1 for a conflict, 2 for a mistake in the input, and 3
if the output couldn't be written.

## The master
A master is UTF-8 text with this markup. example/tower.master has all of it.

| Write | For |
|-|-|
| `[coating=zinc: text][coating=epoxy: text]` | a choice, of which one option is kept |
| `[logo: text]` | optional text. It's short for `[logo=yes: text]`, and there can be a `[logo=no: text]` |
| `[color: ____]` | a blank |
| `{requires logo, coating=zinc}` | a mark that chooses those options, once the text around it is kept |
| `{removes logo, coating=zinc}` | a mark that rules them out, in the same way |
| `{note: text}`, `{note coating: text}` | a note to the editor, left out of the copy. One with a name is shown with that question |
| `{document AWWA D102: Title}` | an entry in the list of references, printed there if it's cited |
| `{cite AWWA D102}` | a citation, which has to have an entry. The bare name cites it too, unchecked |
| `{#3}`, `{#3 dust}` | the number of a paragraph at level 3. The second also names it |
| `{ref dust}` | a reference to that paragraph, before or after it |
| `\[ \] \{ \} \\` | those characters as plain text |

Brackets can nest and can hold whole paragraphs, and all those with the same name are one question.
A name is made of ASCII letters, digits, `_`, `-` and `.`. Text is *kept* when every bracket around
it is chosen. It *survives* into the copy as long as none of them is ruled out.

### Numbers and cross-references
| Level | The number prints | A reference prints |
|-|-|-|
| 1 | `PART 2` | `PART 2` |
| 2 | `2.1` | `2.1` |
| 3 | `B.` | `2.1.B` |
| 4 | `1.` | `2.1.B.1` |
| 5 | `a.` | `2.1.B.1.a` |

A number's *parent* is the nearest earlier number in the master that's one level up. Numbers count
from 1, A or a under each parent, and after Z come AA, AB and so on. Those in undecided text count,
and those in removed text don't. When a line holds only a number, a document's entry and any notes,
and the document isn't cited, the number goes too.

A reference chooses nothing, so put a `requires` mark beside it if it should. It prints its
paragraph's number as long as that survives, even undecided. Otherwise it's a conflict in kept text,
and prints `(removed: dust)` in undecided text.

The names of numbers are separate from those of questions. Numbers and references are spaced as typed
words would be, but neither cites a document, and a document's name can't run across one. In a note
they're only part of the note. Typed numbers stay plain text.

These are mistakes in the master, whatever the decisions are:
- A level that isn't 1 to 5, a first number that isn't level 1, or a number more than one level
  deeper than the one before it.
- A number that's outside a bracket that its parent is inside, even if it's in another bracket of
  the same option.
- A name given to two numbers, or a reference to a name that no number has.
- A number that could go with its entry, if it has a name or is a parent.

### Headings go with their entries
A *heading* is a number of level 2 to 4, with its text, however many lines that takes. The text stops
at the end of the first line that holds an entry, numbered or not, or at the next number in the master
if that's sooner. A heading goes when no number under it is left in the copy, and at least one number
under it, at any depth, went with an uncited entry. If a job cites only SP 10:

    {#2} REFERENCES                                1.1 REFERENCES
      {#3} Public health:                            A. Surface preparation:
        {#4} {document NSF 61: Health Effects}         1. SP 10  Near-White
      {#3} Surface preparation:
        {#4} {document SP 10: Near-White}

So a whole article can go, but a part always stays. A heading that goes isn't counted, cites nothing
and refers to nothing, though a kept reference to a removed paragraph still conflicts in a heading
that would go. The white space closes up as it does for an entry. Unnumbered text after an entry's
line stays. So does a heading whose paragraphs were all removed by decisions, with no entry among
them.

A heading that would go stays, even with nothing under it, while:
- Kept text in the copy refers to it. A reference in undecided text doesn't keep it, and prints
  `(removed: name)` until you keep that text.
- Its own text has an undecided option or an empty blank.
- The entry of a cited document stands anywhere between it and the next number.

## The decisions
Each line is `NAME = ANSWER`, where the answer is an option, `yes`, `no`, or the text for a blank.
A line that starts with `#` is a comment, and one with no answer leaves its question open.

They conflict in five ways:
- A blank has two answers.
- An option is both chosen and ruled out.
- A question stands in kept text, and every option that it has anywhere in the master is ruled out.
- An option's text is chosen, but all the brackets of its question stand in removed text. If a mark
  requires it, it's enough that all of its own do.
- Kept text refers to a paragraph that's removed. The report ends with the lines of the reference and
  the number.

So a sentence that has only some of a question's options can lose them all, with no conflict. You're
warned of that after the list of questions, with a line for each emptied run, in the master's order:

    Check line 12: every option of lining there is removed.

A *run* is a longest row of brackets of one question, with only white space between them, and no
empty line. So a word, a note or a mark ends it. It's *emptied* if it has two or more different
options, all of them are ruled out, and no bracket around it is removed. The line is the one where
its first bracket opens.

A question *controls* the surviving words in its own brackets, and in every bracket that one of its
answers would settle through marks. Each word counts once. A reference is one word, and a
paragraph's number is none. An answer that would conflict is flagged.

## Limits
Read the copy before you send it out, since you aren't warned of any of these:
- A misspelled option becomes a new option. So the text of `[coating=zink: …]` goes when you choose
  `zinc`.
- A removal can break a sentence without emptying a run, strand a comma, or take all of the text of
  the option that you chose.
- A heading that goes takes all of its text with it, even a whole sentence.
- `[dry: at least ____ mils]` is optional text, so its underscores ask nothing. For a blank, write
  `at least [dry: ____] mils`.
- A nearly written name cites nothing, so its entry goes. That includes `ASTM D 4541` for `ASTM
  D4541`, the 10 of `SP 6 or 10`, and a name that's broken by an undecided bracket or by a line that
  ends at its slash. A document with no entry isn't listed either. Use `{cite}` to be sure.
- A table that's lined up with spaces closes up like any other text, so use tabs.

## Spacing
The white space around anything that's left out closes up, and lines aren't refilled.

Spaces after the colon of a chosen bracket are kept, as one space, if the copy just before ends with
a letter, a number or one of `. , ; : ! ? ) %`. So `SP 6[w: or SP 10]` gives "SP 6 or SP 10", and
`$[size=a: 500]` gives "$500". That space closes up before punctuation, as one at a removal does. To
continue a word or a number, write no space: `coat[plural:s]`, `1.[size=a:5]`. A blank's answer gets
no space from the blank's own colon.

After anything else, such as a closing quote, `°` or the `]` of an undecided bracket, the space is
dropped even if the sentence needs it. There, put a space before the bracket: `4" [w: wide]`.

Parentheses and double quotes, curly or straight, close up around a removed bracket, so
`"[x: DANGER] KEEP OUT [x: AT ALL TIMES]"` gives `"KEEP OUT"`. A straight quote counts as closing if
it comes right after a removed bracket. Otherwise it counts as opening if it starts a word in the
copy, even just inside a parenthesis.

That can be wrong. An opening quote that touches a removed bracket before it, as in
`[x: boldly]"[x: DANGER] KEEP OUT"`, is taken for a closing one, and one straight after a dash is
left alone. Write a space before it, or use curly quotes, where “ always opens and ” always closes.
Single quotes don't close up, and nor do quotes beside just a note or a mark.

### Tables
Put tabs, shown here as ⇥, between the cells. Where the white space after anything that's left out
holds a tab, and text is printed after that tab on its line, the white space on both sides stays. So
`Primer⇥[min: 3]⇥5` gives `Primer⇥⇥5` with `min = no`, and a line's first cell can be emptied too.
Punctuation doesn't close up across a tab to text on its own line. Nor does it close up to the line
above if that would move its later cells to other columns, or into another row of several cells.

An emptied line goes, and so does white space at a line's end. A tab straight after an option's colon
counts as a space, and one inside a removed bracket goes with it.

## What's proved, and what's tested
The proofs cover the runs that finish, so they don't rule out a crash. No rule rests on a check at
run time. Two jobs are only tested, and the rules below depend on them:
- **Reading the files** as described above, with no text, mark or decision left out. That includes
  which options a mark names, each number's level and name, and seeing that a line holds only a
  number, an entry and notes.
- **Writing the reports.** What's proved is which conflicts, questions and warnings are found, and
  not that each is then printed, or how it's worded. Nothing is proved of the exit code, or of what
  `--consequences` prints.

**The master.** Its questions, options and brackets are proved to agree with each other, its text to
nest properly, and each `{cite}` to have an entry outside every bracket. Splitting a mark at its
commas is proved to give the right number of names, and each decision to answer its own question.

**Consequences.** These rules are proved:
- An option is chosen exactly when a decision or a mark in kept text chooses it. It's ruled out
  exactly when another option of its question is chosen, or such a mark removes it.
- A bracket is removed exactly when its option is ruled out or the bracket around it is removed.
- No consequence is missed, and a circle of marks can't set itself off. With no decisions, nothing
  is settled. Their order doesn't change what's chosen, removed or refused.

**Conflicts.** These rules are proved:
- Decisions are refused exactly when they conflict in one of the five ways above, and then no copy
  is printed. A reference to a removed paragraph conflicts even in a heading that would go.
- A refusal has at least one conflict. Each holds decisions and marks that were really given, and
  those alone are enough to cause it.

Tests alone check which of several conflicts are shown and in what order, the lines that say where
things stand, and that marks with no part in a conflict are left out.

**The copy.** These rules are proved:
- Apart from white space, uncited entries and the headings that go with them, the copy is all the
  surviving text, in order, and nothing else. An undecided option has its label and both of its
  brackets, and those brackets pair up. A blank has its answer, or else stays bracketed.
- Without `--questions` or `--consequences`, a run that succeeds prints exactly that copy. It
  doesn't succeed if the list of questions couldn't be written.

Where white space goes is only tested. That includes that two words don't run together, and that a
table's values keep their columns, which is tried on 3,000 random tables.

**The numbers.** These rules are proved:
- Every number in surviving text is printed, unless it goes with an uncited entry or as a heading.
  No other number is.
- The printed numbers under each parent count up from the first, with none skipped or repeated. That
  parent is printed too, and no other heading of its level or above comes between them.
- A reference prints a number exactly when it and its paragraph are both in the copy. It's made
  from the same counts as the paragraph's own number.
- No copy has kept text that refers to a removed paragraph.

Tests alone check how the counts are spelled, so that a reference's `2.1.B` matches the `2.1` and
`B.` on the page, and that a master's numbers are refused just for the mistakes above, with the
right line.

**The headings.** These rules are proved:
- A heading never goes while a number under it is printed, at any depth.
- It only goes if a number under it went with an uncited entry, and a part never does. So a master
  with no numbered entries loses no heading.
- The text that goes with it stands between its number and the next, and has no undecided option,
  empty blank or cited entry.
- Once a line that holds an entry has ended, nothing before the next number goes with it.

It's only tested that every heading that should go does, with all of its text.

**The documents.** An entry is proved to be printed exactly when its document has a `{cite}` in the
text that's left in the copy, or was found by name. The search for names is proved to read each
paragraph from the left, and to take the longest designation wherever one stands. That it's given
the right wording and designations, which spellings count as the same, and where a word or a
paragraph begins and ends, are only tested. So is that no name runs across an entry.

**The questions.** These rules are proved:
- A question is listed exactly when the copy has a bracket or a blank of it, and is listed once.
- It offers exactly the options that haven't been ruled out.
- The list is in order of the counts of words, and ties stay in the master's order.

Counting the words and flagging an answer that would conflict are only tested.

**The warnings.** The runs that are found are proved to be exactly the emptied ones, each once and in
the master's order. Seeing that two brackets have only white space and no empty line between them is
only tested.

Besides the examples in the tests, thousands of random masters are compared with a plain model
(src/model.tests), on the copy, the list of questions, the warnings and the conflicts. They have
blanks, notes, escapes, mixed spacing, marks with several names, and documents whose names overlap or
are broken by lines and brackets. Hundreds also have numbers and references, and mistakes in those
are compared too. A thousand more have their entries grouped under headings.

## Speed
A 10 MB master with 60,000 questions takes about a second, and one with 60,000 numbers and as many
references takes no longer. Every open answer is tried out, so the time grows with the square of a
chain of open marks: a chain of 3,000 takes about 5 seconds. It does too with a chain of headings
that each cite the next one's entry, since the text is read again as each goes: 3,000 take about 10
seconds.
