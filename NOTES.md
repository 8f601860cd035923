# Notes

## Rules that must always hold
1. Nothing is chosen for me. An option loses its brackets only if I chose it, or a mark in text
   that's kept requires it.
2. Nothing disappears unless a decision removed it, or it goes with an uncited entry. All the rest
   is printed in order.
3. Every consequence is followed, however long the chain, and whatever the order of my decisions.
4. Decisions that conflict never give a copy. I'm shown them, and the marks that connect them.
5. The list of references has exactly the documents that the text left in the copy cites.
6. Whatever is still bracketed in the copy is in the list of questions, and the question that
   controls the most text comes first.
7. A letter or number never runs into another across a space that survives, even the space after an
   option's colon.
8. I'm warned of every emptied run, and of no other.
9. Every name in a mark in kept text takes effect.
10. The numbers in a copy run in order under their own parents, with none skipped or repeated.
11. Every reference that prints a number gives the one that its own paragraph has in that same copy.
12. I never get a copy whose kept text refers to a removed paragraph.
13. A heading never goes while a number under it is printed.
14. A master with no numbered entries loses no heading.
15. Emptying a table's cell never moves another value to a different column.
16. Unnumbered text after an entry's line never goes with a heading.

## Other rules
### Decisions and conflicts
- The last option left isn't chosen. It stays bracketed and is still asked.
- Consequences don't run backward. If lead abatement requires containment, `containment = no` leaves
  the abatement open.
- Choosing or requiring an inner bracket doesn't choose the one around it.
- It's no conflict to repeat a decision, to fill a blank in removed text, or to choose an option
  that has no bracket.
- A conflict is shown by one of its chains of marks, and is left out if it involves all the
  decisions of another. So mending one may uncover another.

### Blanks
- A blank is two or more underscores, with any kind of white space around them. Underscores outside
  a blank's brackets are plain text, as for a signature.
- An answer that's only underscores and white space, of any kind, leaves its question open. So an
  option's name can't be just underscores.
- An answer for a blank is printed as written, with no markup. A bracket in it, like an escaped one,
  looks undecided but asks nothing.

### Questions and warnings
- A word is counted from one space or piece of markup to the next, if it has a letter or a number.
  So text without spaces, such as Chinese, is one word. So is a blank.
- An answer that would conflict adds nothing to the text that its question controls.
- Any kind of white space can stand between the brackets of a run, and a line of it is empty.

### Citing a document
- Undecided text cites its documents. Notes, the labels of brackets and the titles of entries don't.
- A bare name has to match a designation as whole words, in the same case. Of two that overlap, the
  one that starts first wins, and then the longer.
- A name runs into its neighbor only if the characters on both sides are digits from 0 to 9 or
  letters that have a case. After a name, a stop before a digit counts as one too. So `ÖNORM 1` and
  `NORM 1.5` don't cite `NORM 1`, but `建築基準法20条` cites `建築基準法`.
- A name stops at a line that looks empty, at an undecided bracket, and at any number, reference or
  entry in surviving text, even one that goes with an uncited document. It may touch any of those,
  so `SP 1{ref dust}` cites SP 1, and so does `SP 1[grade=a:0][grade=b:1]` until it's decided.
- A bare name is matched as it looks. Any space or hyphen will do, a line can end at either, and
  invisible characters don't count. An en dash, a minus sign and the full-width and small hyphens
  are hyphens, but an em dash isn't. A `{cite}` has to have the same hyphens as its entry.

### Numbers and headings
- A paragraph is removed when its number is, whatever happens to the words after the number.
- An uncited entry leaves the rest of its line, such as the "1." of `1. {document A: Title}`. A
  number that's alone with it can be on either side, with any kind of white space, and a line break
  inside their braces doesn't end the line. That number can't have a name or be a parent, even if
  the document is always cited.
- A heading's text ends at the next number even if that's removed, and with an entry's line even if
  the entry stands before the heading's own number. Empty lines within the text go with it, and the
  widest of the gaps around it is left.
- The marks, notes, conflicts and warnings of a heading's text count even when it goes.
- Other entries and headings may follow a heading that goes, if only it cited them. But one that
  cites an entry under itself stays, and so do headings that cite each other's.
- If a heading's going would uncover a name in the text after it, the headings over that document's
  entry stay.

### Spacing
- Closing punctuation, quotes too, closes up only if the rest of its word has no letter, number or
  blank. So `.5` keeps the space before it, as does a comma that touches an undecided bracket.
- A straight quote is still right after a removed bracket if only notes, marks or the ends of chosen
  brackets come between them.

### The files
- In either file, a line can end with LF, CR LF or CR.
- Only the first mistake in the input is reported.
