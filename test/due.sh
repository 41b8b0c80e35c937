#!/bin/sh
# Tries the due command of the built program, $PROGRAM, in an empty folder.
set -eu

# 40,000 notes with four tasks each, of which none is lost.
awk 'BEGIN {
  for (i = 0; i < 40000; i++) {
    printf "# %04d-%02d-%02d\n", 2000 + i % 97, 1 + i % 12, 1 + i % 28
    print "- [ ] @ann send the draft a week from next Tuesday\n  - [ ] print it"
    print "- [x] @ann book the room tomorrow\n- [ ] @bob sign by the end of next quarter\n"
  }
}' > tasks
"$PROGRAM" due --on 2100-01-01 --who ann tasks > due
test "$(grep -c '^    tasks:' due)" -eq 80000
test "$(tail -n 1 due)" = 'Not shown: 40000 done, 40000 not yours, 0 on other days.'
"$PROGRAM" annotate tasks > annotated
mv annotated tasks
"$PROGRAM" due --on 2100-01-01 --who ann tasks | cmp - due

# 10,000 weeks, each with a late task below a dated bullet, and a task with two starting points.
awk 'BEGIN {
  for (i = 0; i < 10000; i++) {
    print "# Week of 4 January 2027\n- [[2027-03-15]]\n- [ ] call by Friday"
    print "- [ ] pay $500 a month from Friday, and two days before next week\047s launch"
  }
}' > weeks
"$PROGRAM" due --on 2027-02-01 weeks > due
test "$(grep -cxF '  Fri 2027-01-08' due)" -eq 10000
test "$(sed -n '/^Check:/,$p' due | grep -cF '(! starting point only)')" -eq 20000

# 50,000 tasks that each inherit 50,000 owners.
awk 'BEGIN {
  printf "- [ ]"
  for (i = 0; i < 50000; i++) printf " @p%d", i
  for (i = 0; i < 50000; i++) printf "\n  - [ ] reply"
}' > crowd
test "$("$PROGRAM" due --on 2027-01-06 --who p49999 crowd | grep -c 'no date found')" -eq 50001

# A name in Latin-1 can be asked for.
printf -- '- [ ] @ren\351 pay\n- [ ] @ren sign\n' > latin
"$PROGRAM" due --on 2027-01-06 --who "$(printf 'ren\351')" latin > due
grep -q '^    latin:1:' due
grep -qF '1 not yours' due
