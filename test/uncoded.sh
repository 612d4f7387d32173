#!/bin/sh
# Times the built program, $PROGRAM, on 6,000 rules and a bill of 110,000 rows whose subassemblies
# have no codes, so that each could have any of those rules.
set -eu
. "$(dirname "$0")/large_rules.sh"

# Each run takes about a second. This counts processor time, so a busy machine doesn't matter.
ulimit -t 15

# Saves a bill's report in the file out, and checks how many screws' codes it asks for.
expect_screws_needed() {
  code=0
  "$PROGRAM" "$1" "$2" > out || code=$?
  units=$(grep -c 'Needed: the code of Unit' out || true)
  screws=$(grep -c 'Needed: .* code of Screw' out || true)
  if [ "$code $units $screws" != "3 10000 $3" ]; then
    echo "$1 $2: expected exit code 3, 10000 units and $3 screws, but got $code, $units and $screws"
    exit 1
  fi
}

# Prints a bill. The argument is an awk expression for the code of the nth screw.
bill_with_screws() {
  awk 'BEGIN {
    print "level,name,code,origin,cost\n0,Plant,840000,DE,1000000"
    for (n = 0; n < 100000; n++) {
      if (n % 10 == 0) print "1,Unit,,DE,100"
      print "2,Screw," ('"$1"') ",CN,1"
    }
  }'
}

rules_with_ten_exceptions > exceptions.txt
{ cat exceptions.txt; echo '2106: shift 4 except 1701.99.10'; } > food.txt

# A rule for food changes neither the report nor the time, and nor do the screws' last digits.
for screw in 731815 7318; do
  bill_with_screws $screw > $screw.csv
  expect_screws_needed $screw.csv exceptions.txt 0
  mv out without-food
  expect_screws_needed $screw.csv food.txt 0
  cmp out without-food
done

# No two of these rules are alike, and only the last looks past 7318.15.
awk 'BEGIN {
  print "members: DE"
  for (n = 0; n < 6000; n++) {
    list = "7208.10-7216.99"
    for (at = 0; at < 9; at++) list = list ", " (30000000 + 9 * n + at)
    print 840000 + n ": shift 4 except " list " or foreign <= 40%"
  }
  print "9606: shift 4 except 7318.15.10"
}' > varied.txt

# The time mustn't grow as parts times rules, however a part's code stands to the exceptions.
while read -r screw needed why; do
  echo "$why"
  bill_with_screws "$screw" > bill.csv
  expect_screws_needed bill.csv varied.txt "$needed"
done <<END
500000+n 0      Every code is different, and none is near an exception.
7210     0      The code is short, but inside a range.
7216     0      It begins a range's end, but is wholly inside the range.
7208     100000 Every rule wants more of it.
731815   100000 Only the last rule wants more of it.
300539   100000 Only a few late rules want more of it, though all have exceptions nearby.
END
