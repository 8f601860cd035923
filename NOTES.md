# Notes

## Rules that must always hold
1. Nothing is chosen for me. An option loses its brackets only if I chose it, or a mark in text
   that's kept requires it.
2. Nothing disappears unless a decision removed it, or it goes with an uncited entry. All the rest
   is printed in order.
3. Every consequence is followed, however long the chain, and whatever the order of my decisions.
4. Decisions that conflict never give a copy. I'm shown them, and the marks that connect them.
5. The list of references has exactly the documents that the text left in the copy cites.
6. Whatever is still bracketed in the copy is in the list of questions, and the question that
   controls the most text comes first.
7. A letter or number never runs into another across a space that survives, even the space after an
   option's colon.
8. I'm warned of every emptied run, and of no other.
9. Every name in a mark in kept text takes effect.
10. The numbers in a copy run in order under their own parents, with none skipped or repeated.
11. Every reference that prints a number gives the one that its own paragraph has in that same copy.
12. I never get a copy whose kept text refers to a removed paragraph.
13. A heading never goes while a number under it is printed.
14. A master with no numbered entries loses no heading.
15. Emptying a table's cell never moves another value to a different column.
16. Unnumbered text after an entry's line never goes with a heading.

## Other rules
- A master is in the format of README.md, so a publisher's master has to be marked up first.
- The last option left isn't chosen. When marks have removed all the others, it stays bracketed and
  is still asked.
- Consequences don't run backward. If lead abatement requires containment, `containment = no` leaves
  the abatement open, and the list of questions says that yes would conflict.
- Choosing text that something else has removed is a conflict, so that it isn't dropped unseen.
- The editor's notes never appear in the copy.
- Typed numbers aren't changed and lines aren't refilled. The white space around a removal closes
  up, even in a table that's lined up with spaces.
- Closing punctuation, quotes too, closes up only if the rest of its word has no letter, number or
  blank. So `.5` keeps the space before it, as does a comma that touches an undecided bracket.
- A straight quote is still right after a removed bracket if only notes, marks or the ends of chosen
  brackets come between them.
- Choosing or requiring an inner bracket doesn't choose the one around it. Its marks wait for that.
- A decision only conflicts with the removal of its text if every bracket of its question stands in
  removed text. A `requires` mark conflicts once every bracket of its own option does.
- Any kind of white space can stand between the brackets of a run, and a line of it is empty. Two
  emptied runs on one line get a warning each.
- Filling a blank in removed text is allowed, and so is choosing an option that has no bracket.
- The same decision can be given twice. An answer for a blank is printed as written, with no markup.
- A word is counted from one space or piece of markup to the next, if it has a letter or a number.
  So text without spaces, such as Chinese, is one word.
- A conflict is shown by one of its chains of marks, and is left out if it involves all the
  decisions of another. So mending one may uncover another.
- An answer that would conflict adds nothing to the text that its question controls. A blank counts
  as one word, and questions that tie stay in the master's order.
- Undecided text cites its documents. Notes, the labels of brackets and the titles of entries don't.
- A name cites its document only when it's written out whole. `SP 6 or 10` cites only SP 6. Until
  it's decided, `SP [grade=a: 6][grade=b: 10]` cites neither, and `SP 1[grade=a:0][grade=b:1]` cites
  SP 1.
- An entry that isn't cited leaves the rest of its line, such as the "1." of `1. {document A: Title}`.
  Only a number such as `{#4}` goes with it. The two can be in either order, with notes and any kind
  of white space around them, and a line break inside their braces doesn't end the line.
- A number that's alone with an entry can't have a name or be a parent, even if the document is
  always cited. No document's name runs across it, even when it goes.
- No name runs across an entry, whether or not that entry is printed.
- A name that touches a number, a reference or an entry cites its document, so `SP 1{ref dust}` cites
  SP 1.
- A paragraph is removed when its number is, whatever happens to the words after the number.
- Other entries and headings may follow a heading that goes, if only it cited them. But one that
  cites an entry under itself stays, and so do headings that cite each other's.
- If a heading's going would uncover a name in the text after it, the headings over that document's
  entry stay.
- A heading's text ends at the next number even if that one is removed. Empty lines within the text
  go with it, and the widest of the gaps around it is left. No name runs across its place.
- An entry ends a heading's text with its line even if it stands before the heading's number there.
- The marks, notes, conflicts and warnings of a heading's text count even when it goes.
- A bare name has to match an entry's designation as whole words, in the same case and within one
  paragraph. Of two that overlap, the one that starts first wins, and then the longer.
- A bare name is matched as it looks. Any space or hyphen will do, a line can end at either, and
  invisible characters don't count. A paragraph ends at a line that looks empty.
- An en dash, a minus sign and the full-width and small hyphens are hyphens, in the text or in a
  designation. An em dash isn't. A `{cite}` has to have the same hyphens as its entry.
- The digits 0 to 9 and letters that have a case continue a word, so `ÖNORM 1` doesn't cite
  `NORM 1`. So does a stop before a digit, after a name. Chinese characters don't, since they're
  written without spaces. What touches either end of a name only matters if the name's own character
  there is such a digit or letter, so `建築基準法20条` cites `建築基準法`.
- An escaped bracket, or one in an answer, is printed like an undecided one, but asks nothing.
- A document with no entry can't be listed, and only `{cite}` reports that.
- A blank is two or more underscores, with any kind of white space around them. Underscores outside
  a blank's brackets are plain text, as for a signature.
- An answer that's only underscores and white space, of any kind, leaves its question open. So an
  option's name can't be just underscores.
- In either file, a line can end with LF, CR LF or CR.
- Only the first mistake in the input is reported.
