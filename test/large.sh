#!/bin/sh
# Runs the built program, $PROGRAM, on masters far larger than real ones. It runs in an empty folder.
set -eu

# 20,000 paragraphs, each with a choice that cites a document and requires another paragraph.
awk 'BEGIN {
  for (i = 0; i < 2000; i++) print "{document ASTM D" i ": Title}"
  for (i = 0; i < 20000; i++) {
    print "\n[q" i "=a: {cite ASTM D" i % 2000 "} {requires extra" i "}][q" i "=b: other]"
    print "[extra" i ": more]"
  }
}' > master
awk 'BEGIN { for (i = 0; i < 20000; i += 2) print "q" i " = b" }' > decisions
"$PROGRAM" master decisions > out 2> err
test "$(grep -c '  Title$' out)" = 1000
test "$(grep -c ' controls ' err)" = 30000

# A chain of 100,000 marks, followed to its end and then into a conflict.
awk 'BEGIN {
  for (i = 0; i < 100000; i++) print "[c" i ": {requires c" i + 1 "}]"
  print "[c100000: end]"
}' > master
echo 'c0 = yes' > decisions
test "$("$PROGRAM" master decisions 2> err)" = end
echo 'c100000 = no' >> decisions
code=0
"$PROGRAM" master decisions > out 2> err || code=$?
test "$code" = 1
test ! -s out
test "$(grep -c ' requires ' err)" = 100000

# Brackets nested 100,000 deep.
awk 'BEGIN {
  for (i = 0; i < 100000; i++) print "[c" i ": word"
  for (i = 0; i < 100000; i++) print "]"
  print "end"
}' > master
echo 'c0 = no' > decisions
test "$("$PROGRAM" master decisions 2> err)" = end

# One question with 1,000 options.
awk 'BEGIN { for (i = 0; i < 1000; i++) print "[color=c" i ": word]" }' > master
"$PROGRAM" --questions master > out
test "$(grep -c ' color = ' out)" = 1000

# An emptied run of 100,000 brackets, and then 50,000 short ones.
awk 'BEGIN {
  for (i = 0; i < 50000; i++) print "[l=a: one] [l=b: two]"
  for (i = 0; i < 50000; i++) print "Use [l=a: one] [l=b: two]."
  print "[l=c: three]"
}' > master
echo 'l = c' > decisions
"$PROGRAM" --questions master decisions > out
test "$(grep -c '^Check line ' out)" = 50001

# One word of 100,000 quotes, with a removed bracket before each.
awk 'BEGIN { for (i = 0; i < 100000; i++) printf "[x: gone]\"" }' > master
echo 'x = no' > decisions
test "$("$PROGRAM" master decisions 2> err | wc -c)" -eq 100001

# 60,000 optional paragraphs, each with a reference to it: undecided, and then all removed.
awk 'BEGIN {
  print "{#1} {#2}"
  for (i = 0; i < 60000; i++) print "[q" i ": {#3 n" i "} Text.] See {ref n" 59999 - i "}."
}' > master
"$PROGRAM" master > out 2> err
test "$(sed -n 2p out)" = '[q0: A. Text.] See 1.1.CJSR.'
test "$(tail -n 1 out)" = '[q59999: CJSR. Text.] See 1.1.A.'
test "$(grep -c ' = no  (would conflict' err)" = 60000
awk 'BEGIN { for (i = 0; i < 60000; i++) print "q" i " = no" }' > decisions
code=0
"$PROGRAM" master decisions > out 2> err || code=$?
test "$code" = 1
test ! -s out
test "$(grep -c '^Conflict: n[0-9]* is referred to' err)" = 60000

# One decision removes 60,000 nested paragraphs that are all referred to.
awk 'BEGIN {
  for (i = 0; i < 60000; i++) print "[q" i ": {#1 n" i "}"
  for (i = 0; i < 60000; i++) print "]"
  for (i = 0; i < 60000; i++) print "{ref n" i "}"
}' > master
echo 'q0 = no' > decisions
code=0
"$PROGRAM" master decisions > out 2> err || code=$?
test "$code" = 1
test "$(grep -c '^Conflict: ' err)" = 1

# 60,000 open questions that would each remove the paragraph that they all refer to.
awk 'BEGIN {
  print "[q: {#1 n}]"
  for (i = 0; i < 60000; i++) print "[c" i ": {#1} {ref n} {removes q}]"
}' > master
"$PROGRAM" --questions master > out
test "$(grep -c ' = yes  (would conflict' out)" = 60000

# 30,000 articles of references, of which every other one goes.
awk 'BEGIN {
  print "{#1} GENERAL"
  for (i = 0; i < 30000; i++) print "{#2} Group\n{#3} Publisher:\n{#4} {document D" i ": Title}"
  print "{#2 work} WORK"
  for (i = 0; i < 30000; i += 2) print "Use D" i " in {ref work}."
}' > master
"$PROGRAM" master > out 2> err
test "$(grep -c '^A. Publisher:$' out)" = 15000
test "$(tail -n 1 out)" = 'Use D29998 in 1.15001.'

# A circle of 60,000 emptied headings that refer to each other. All go, unless one is needed.
awk 'BEGIN {
  print "{#1} [x: {ref n0}]"
  for (i = 0; i < 60000; i++) {
    print "{#2 n" i "} {ref n" (i + 1) % 60000 "}\n{#3} {document D" i ": T}"
  }
}' > master
echo 'x = no' > decisions
test "$("$PROGRAM" master decisions 2> err)" = 'PART 1'
echo 'x = yes' > decisions
test "$("$PROGRAM" master decisions 2> err | tail -n 1)" = '1.60000 1.1'

# A chain of 500 headings that each cite the next one's entry, and go one after another.
awk 'BEGIN {
  print "{#1}"
  for (i = 0; i < 500; i++) print "{#2} See D" i + 1 "\n{#3} {document D" i ": Title}"
}' > master
test "$("$PROGRAM" master 2> err)" = 'PART 1'

# One row of 200,000 emptied cells, and then 100,000 rows that each start with a stranded stop.
awk 'BEGIN {
  for (i = 0; i < 200000; i++) printf "[x: 1] {note: n}\t"
  print "last"
  for (i = 0; i < 100000; i++) print "[x: 1].\t[x: 2]\t3"
}' > master
echo 'x = no' > decisions
"$PROGRAM" master decisions > out 2> err
test "$(head -n 1 out | cut -f 200001)" = last
test "$(cut -f 3 out | grep -c '^3$')" = 100000

# 30,000 headings that go, and leave the sentence after an unnumbered entry.
awk 'BEGIN {
  print "{#1}"
  for (i = 0; i < 30000; i++) print "{#2} Head\n{document A" i ": T}\nAsk.\n{#3} {document B" i ": T}"
}' > master
"$PROGRAM" master > out 2> err
test "$(grep -c '^Ask\.$' out)" = 30000
test "$(wc -l < out)" -eq 30001
