# Reviews

## 2027-01-07, at 081e745
One small bug, and some gaps for the owner to decide.

### What was tried
All of it was run through the built program.
- 10,000 random masters with nested headings, entries, notes, citations, references and options,
  against a separate model written from the ticket and README.md. Every copy matched, white space
  included, and 1,708 of them lost a heading.
- 3,000 random masters with marks and references, giving each listed answer in turn. An answer was
  flagged just when it really conflicted, and every bracket in the copy had its question listed.
- 10,000 masters of jumbled markup and odd characters. None crashed or hung.
- By hand: the edges of the heading rule, spellings of names, CR LF, UTF-16, pipes, swapped files, a
  full disk, closed output, and the gaps that README.md and NOTES.md name.
- Large masters: 20,000 headings in 6 MB, 100,000 brackets on a line, 5,000 nested open questions,
  50,000 conflicts, and 8 MB of Chinese. None took over 3 seconds. One question with 2,000 options
  takes 400 MB, which grows with the square of the options.

### Bugs
**1. A name written with a full-width hyphen doesn't cite its document.** The master, with no
decisions, where the hyphen on the last line is U+FF0D, as in Chinese and Japanese text:

    {document GB 50205-2020: Steel}

    按GB 50205－2020验收。

- The right answer: the copy starts with `GB 50205-2020  Steel`. NOTES.md says that "Any space or
  hyphen will do", and provides for names in Chinese text. SPEC.md and rule 5 want every cited
  document listed. With an en dash there, it is.
- What it did: it printed only the last line, with no warning, and exited with 0. If the entry is
  numbered and alone under its headings, they go too.
- It can also list the wrong document. With entries for `ISO 12944` and `ISO 12944-5`, the text
  `Coat to ISO 12944－5.` lists only ISO 12944. The small hyphen, U+FE63, is missed as well.

### For the owner to decide
Each was seen, and each follows a written rule or one reading of it. Those that lose something
without a warning come first.

1. **Should you be told when a heading takes a sentence with it?** With `{#2} SAFETY`, then the line
   `All workers shall be tied off above 6 feet.`, then `{#3} {document OSHA 1926: Safety}`, the whole
   article goes if nothing cites OSHA 1926. The ticket asks for that, but nothing reports it.
2. **Does "Unnumbered text after an entry's line stays" cover an entry with no number?** Here
   `Ask the engineer for copies.` goes with the heading when neither document is cited. It's before
   the next number, so the ticket's two sentences disagree. With `{#3}` before A 1, it stays.

       {#2} REFERENCES
       {document A 1: First}
       Ask the engineer for copies.
       {#3} {document B 2: Second}

3. **Should a name that's nearly written out cite its document, or get a warning?** The entry is
   left out for `NSF/ANSI 61` with a line break after the slash, `ASTM D 4541` for `ASTM D4541`,
   `SSPC—SP 10` with an em dash, and the 10 of `SP 6 or 10`. Now its headings can go too. `{cite}` is
   safe from all of these.
4. **Should a sentence that loses its only option get a warning?** `Use [c=a: zinc] primer.` with
   `c = b` gives "Use primer." and no warning, since a run needs two different options.
5. **Should an answer that looks unfinished close its question?** For a blank, `c = ____ mils`,
   `c = blue  # ask the town` and a lone zero-width space are all printed as written, and you're told
   "No questions are open."
6. **Should a heading that would go still conflict?** This master with `lining = no` gives no copy,
   because of the reference in a heading that wouldn't be printed. NOTES.md says that such conflicts
   count, but README.md says that a heading that goes "refers to nothing".

       {#1} GENERAL
       {#2} REFERENCES
       {#3} NSF, for {ref lin}:
       {#4} {document NSF 61: Health}
       {#2} WORK
       [lining: {#3 lin} Line to NSF 61.]

7. **Should a heading's own words keep its entry?** `{#3} Steel Construction (AISC):` over
   `{#4} {document AISC: Manual}` is in every copy, though no other text cites AISC.
8. **Should more kinds of entry line go whole?** An uncited entry leaves its number, and so its
   heading, if a stop follows it (`{#4} {document NSF 61: Health}.` prints `1..`), if the number is
   on the line above, or if an earlier bracket closes on its line.
9. **Should no-break spaces close up?** Where they indent a line, each entry or bracket that goes
   leaves a line that looks empty. Plain spaces and tabs leave none.

The two open questions in NOTES.md behave as it says.
