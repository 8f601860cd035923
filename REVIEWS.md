# Reviews

## 2027-01-07, at 081e745
One small bug, and some gaps for the owner to decide.

### What was tried
All of it was run through the built program.
- 10,000 random masters with nested headings, entries, notes, citations, references and options,
  against a separate model written from the ticket and README.md. Every copy matched, white space
  included, and 1,708 of them lost a heading.
- 3,000 random masters with marks and references, giving each listed answer in turn. An answer was
  flagged just when it really conflicted, and every bracket in the copy had its question listed.
- 10,000 masters of jumbled markup and odd characters. None crashed or hung.
- By hand: the edges of the heading rule, spellings of names, CR LF, UTF-16, pipes, swapped files, a
  full disk, closed output, and the gaps that README.md and NOTES.md name.
- Large masters: 20,000 headings in 6 MB, 100,000 brackets on a line, 5,000 nested open questions,
  50,000 conflicts, and 8 MB of Chinese. None took over 3 seconds. One question with 2,000 options
  takes 400 MB, which grows with the square of the options.

### Bugs
**1. A name written with a full-width hyphen doesn't cite its document.** The master, with no
decisions, where the hyphen on the last line is U+FF0D, as in Chinese and Japanese text:

    {document GB 50205-2020: Steel}

    按GB 50205－2020验收。

- The right answer: the copy starts with `GB 50205-2020  Steel`. NOTES.md says that "Any space or
  hyphen will do", and provides for names in Chinese text. SPEC.md and rule 5 want every cited
  document listed. With an en dash there, it is.
- What it did: it printed only the last line, with no warning, and exited with 0. If the entry is
  numbered and alone under its headings, they go too.
- It can also list the wrong document. With entries for `ISO 12944` and `ISO 12944-5`, the text
  `Coat to ISO 12944－5.` lists only ISO 12944. The small hyphen, U+FE63, is missed as well.

### For the owner to decide
Each was seen, and each follows a written rule or one reading of it. Those that lose something
without a warning come first.

1. **Should you be told when a heading takes a sentence with it?** With `{#2} SAFETY`, then the line
   `All workers shall be tied off above 6 feet.`, then `{#3} {document OSHA 1926: Safety}`, the whole
   article goes if nothing cites OSHA 1926. The ticket asks for that, but nothing reports it.
2. **Does "Unnumbered text after an entry's line stays" cover an entry with no number?** Here
   `Ask the engineer for copies.` goes with the heading when neither document is cited. It's before
   the next number, so the ticket's two sentences disagree. With `{#3}` before A 1, it stays.

       {#2} REFERENCES
       {document A 1: First}
       Ask the engineer for copies.
       {#3} {document B 2: Second}

3. **Should a name that's nearly written out cite its document, or get a warning?** The entry is
   left out for `NSF/ANSI 61` with a line break after the slash, `ASTM D 4541` for `ASTM D4541`,
   `SSPC—SP 10` with an em dash, and the 10 of `SP 6 or 10`. Now its headings can go too. `{cite}` is
   safe from all of these.
4. **Should a sentence that loses its only option get a warning?** `Use [c=a: zinc] primer.` with
   `c = b` gives "Use primer." and no warning, since a run needs two different options.
5. **Should an answer that looks unfinished close its question?** For a blank, `c = ____ mils`,
   `c = blue  # ask the town` and a lone zero-width space are all printed as written, and you're told
   "No questions are open."
6. **Should a heading that would go still conflict?** This master with `lining = no` gives no copy,
   because of the reference in a heading that wouldn't be printed. NOTES.md says that such conflicts
   count, but README.md says that a heading that goes "refers to nothing".

       {#1} GENERAL
       {#2} REFERENCES
       {#3} NSF, for {ref lin}:
       {#4} {document NSF 61: Health}
       {#2} WORK
       [lining: {#3 lin} Line to NSF 61.]

7. **Should a heading's own words keep its entry?** `{#3} Steel Construction (AISC):` over
   `{#4} {document AISC: Manual}` is in every copy, though no other text cites AISC.
8. **Should more kinds of entry line go whole?** An uncited entry leaves its number, and so its
   heading, if a stop follows it (`{#4} {document NSF 61: Health}.` prints `1..`), if the number is
   on the line above, or if an earlier bracket closes on its line.
9. **Should no-break spaces close up?** Where they indent a line, each entry or bracket that goes
   leaves a line that looks empty. Plain spaces and tabs leave none.

The two open questions in NOTES.md behave as it says.

## 2027-01-08, at 4658a91
Two small bugs, both in finding a document by its bare name, and more gaps for the owner to decide.
The code hasn't changed since the review above, so its bug and its questions still stand.

### What was tried
All of it was run through the built program, in places that the review above left.
- 15,000 random masters with nested options, marks and references, against a separate model. Every
  exit code, count of words and order of questions matched, and `--consequences` gave enough marks
  to explain the outcome, each after the one that set it off.
- The 4,357 conflicts that those reported. Each had the right lines, and its decisions and marks
  were enough to cause it. In 89, they'd still conflict without one of the marks, and in 41 without
  one of the decisions. Each of 16,493 flagged answers did conflict with the decisions that it named.
- By hand: where a name begins and ends, overlapping names, typed numbers, tables, misspelled
  options, text that looks like markup, two sections in one master, a copy read as a master, control
  characters, and odd arguments and file names.
- Large inputs: one choice in 100,000 places, 200,000 notes, 600,000 decisions, and 7 MB searched
  for names of 59 lengths. None took over 2 seconds. 2,000 open questions that each require the same
  choice, which stands in 20,000 places, take 10 seconds.

### Bugs
**1. A Chinese or Japanese name doesn't cite its document if a Latin letter or a digit touches it.**
The master, with no decisions, which gives a standard's name and then its code:

    {document 《钢结构设计标准》: Steel}

    按《钢结构设计标准》GB 50017执行。

- The right answer: the copy starts with `《钢结构设计标准》  Steel`. The name is written out whole,
  and ends with a closing bracket. NOTES.md says that Chinese characters don't continue a word, and
  the program does find `GB 50017` at that same place. SPEC.md and rule 5 want it listed.
- What it did: it printed only the last line, with no warning, and exited with 0. If the entry is
  numbered and alone under its heading, that goes too. With a space before `GB`, it's listed.
- An entry for `建築基準法` is lost in the same way in `建築基準法20条による。`, but not in
  `建築基準法第20条による。`

**2. A name is found across a printed entry, so a document that nothing cites is listed.** The
master, with typed numbers and no decisions:

    1. NACE
       {document NACE SP0188: Holiday Testing}
       {document NACE 2: Near-White}
    2. SSPC

    Test to NACE SP0188.

- The right answer: only NACE SP0188 is listed. Its printed line stands between `NACE` and `2.`, so
  the copy's text never says "NACE 2". NOTES.md says that a name has to be written out whole, and
  SPEC.md and rule 5 want only the cited documents.
- What it did: it listed `NACE 2  Near-White` too. With `1. NACE:` on the first line, it doesn't.

### For the owner to decide
Each was seen, and each follows a written rule. Those that change the copy without a warning come
first.

1. **Should a table keep its tabs?** With tabs between the cells, `Primer⇥[min: 3]⇥5` and `min = no`
   give `Primer⇥5`, so the maximum moves into the column for the minimum. A cell that holds only a
   note does the same, with no decision at all.
2. **Should a misspelled option be caught?** Here `zink` becomes a third option, so `c = zinc` drops
   the last sentence, and so would `Zinc`. The only sign is an extra answer while `c` is still open.

       [c=zinc: Prime with zinc.][c=epoxy: Prime with epoxy.]

       [c=zink: Wear a respirator.]

3. **Should you be warned when none of the option that you chose is printed?** With `inside = no` and
   `l = c`, this gives no lining at all, and "No questions are open." The empty lines keep the first
   two from being a run.

       [l=a: Use epoxy.]

       [l=b: Use zinc.]

       [inside: [l=c: Use glass.]]

4. **Should underscores after other text in a bracket be refused, as those before it are?**
   `[dry: at least ____ mils]` and `[mils: {note: Ask.} ____]` are optional text. After `yes`, the
   copy has an unfilled `____`, and no question is open.
5. **Should overlapping names cite both documents?** With entries for `EN ISO 12944` and
   `ISO 12944-5`, the text `EN ISO 12944-5` lists only the first, since it starts first.
6. **Should more spellings count as the same name?** The entry is left out for `Owner’s Manual` with
   a curly apostrophe where it has a straight one, for `Speciﬁcation` with the ligature that text from
   a PDF can have, and for a Chinese name that a line's end breaks.
7. **Should punctuation that a removal strands get a warning?** With `x = no`,
   `Use primer, [x: sealer], and finish ([x: gloss]).` gives "Use primer,, and finish ()."
8. **Should Chinese be counted by its characters?** Text without spaces is one word, so a choice
   between two whole sentences of Chinese is listed after `[l: Add a logo.]`.
9. **Should an answer that can never stand say so?** With `c = no`, the master
   `[a: A {requires c, b} {removes b}] [b: B] [c: C]` says that `a = yes` "would conflict with
   c = no". Only once you've changed that are you told that it conflicts with its own consequences.
