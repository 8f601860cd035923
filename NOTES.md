# Notes

## Open questions about the spec
- **Is the last option left chosen?** No. When marks have removed all the others, it stays
  bracketed and is still asked, since choosing it would be choosing by default.
- **Do consequences run backward?** No. If lead abatement requires containment, `containment = no`
  doesn't remove the lead abatement. It stays open, and the list of questions says that yes would
  conflict. Otherwise work could leave the contract without anybody having been asked about it.
- **Is it a conflict to choose text that something else has removed?** Yes, so that a decision is
  never dropped unseen. The cost is that such a line has to be taken out of the decisions.
- **What format is a master in?** SPEC.md names none, so README.md gives one in plain text. Every
  bracket needs a name there, so a publisher's master has to be marked up first.

## Rules that must always hold
1. Nothing is chosen for me. An option loses its brackets only if I chose it, or a mark in text
   that's kept requires it.
2. Nothing disappears unless a decision removed it, and all that survives is printed in order.
3. Every consequence is followed, however long the chain, and whatever the order of my decisions.
4. Decisions that conflict never give a copy. I'm shown them, and the marks that connect them.
5. The list of references has exactly the documents that the surviving text cites.
6. Whatever is still bracketed in the copy is in the list of questions, and the question that
   controls the most text comes first.

## Other rules
- The editor's notes never appear in the copy.
- Paragraphs aren't renumbered and lines aren't refilled.
