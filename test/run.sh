#!/bin/sh
# Tries the built program, $PROGRAM, in an empty folder.
set -eu

# Latin-1, a NUL, CR LF, a look-alike bracket and no final newline all come back.
printf '# 2027-01-06\r\ncaf\351 \000 a [= b] by tomorrow\r\nnext Friday' > odd
"$PROGRAM" annotate odd > annotated 2> warning
grep -aqF 'by tomorrow [= Thu 2027-01-07]' annotated
"$PROGRAM" strip annotated | cmp - odd

# 40,000 notes, or about 5 MB.
awk 'BEGIN {
  for (i = 0; i < 40000; i++) {
    printf "# %04d-%02d-%02d\n", 2000 + i % 97, 1 + i % 12, 1 + i % 28
    print "Ann will send the draft a week from next Tuesday, and Bob will sign by the end of next quarter.\n"
  }
}' > many
"$PROGRAM" annotate many | "$PROGRAM" strip | cmp - many
"$PROGRAM" list many | grep -v '^    ' | cut -c7-16 > dates
test "$(wc -l < dates)" -eq 80000
LC_ALL=C sort -c dates

# As many notes whose tasks are full dates. --brief leaves just the bracket of each "tomorrow".
awk 'BEGIN {
  for (i = 0; i < 40000; i++) {
    print "## Sync, 6 January 2027\n- [ ] 15 March 2027\n- [ ] 2027-03-16 Launch\n- [ ] call tomorrow\n"
  }
}' > dated
"$PROGRAM" annotate --brief dated > brief
sed 's/tomorrow/& [= Thu 2027-01-07]/' dated | cmp - brief

# Looking below a title for its date stays quick, with many bare titles or many blank lines.
awk 'BEGIN {
  for (i = 0; i < 200000; i++) print "#"
  print "# Sync"
  for (i = 0; i < 200000; i++) print ""
  print "- Date: 6 January 2027\n48 hours before tomorrow"
}' > sparse
"$PROGRAM" list sparse | grep -qxF '? Thu 2027-01-07 (! starting point only)'

# So does telling which lines are code, with many blocks and a last one that's never closed.
awk 'BEGIN {
  print "# 2027-01-06"
  for (i = 0; i < 50000; i++) print "```\n# 2020-01-01\n```"
  print "tomorrow\n```\n# 2027-01-13\ntomorrow"
}' > fenced
"$PROGRAM" annotate fenced > annotated
test "$(grep -cxF -e 'tomorrow [= Thu 2027-01-07]' -e 'tomorrow [= Thu 2027-01-14]' annotated)" -eq 2
"$PROGRAM" strip annotated | cmp - fenced

# One phrase that's nested 100,000 deep.
awk 'BEGIN { print "2027-01-06"; for (i = 0; i < 100000; i++) printf "the day after "; print "today" }' > deep
"$PROGRAM" annotate deep | tail -c 25 | grep -qF 'today [= Mon 2300-10-22]'

code=0
"$PROGRAM" list missing 2> error || code=$?
test "$code" -eq 2

# Output that's lost is never passed off as complete.
if [ -w /dev/full ]; then
  code=0
  "$PROGRAM" list odd > /dev/full 2> error || code=$?
  test "$code" -eq 3
fi
