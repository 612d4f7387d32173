#!/bin/sh
# Times the built program, $PROGRAM, on 6,000 rules and a bill of 110,000 rows whose subassemblies
# have no codes, so that each could have any of those rules.
set -eu

# Each run takes about a second. This counts processor time, so a busy machine doesn't matter.
ulimit -t 15

# Saves a bill's report in the file out, and checks how many screws' codes it asks for.
expect_screws_needed() {
  code=0
  "$PROGRAM" "$1" "$2" > out || code=$?
  units=$(grep -c 'Needed: the code of Unit' out || true)
  screws=$(grep -c 'Needed: .* code of Screw' out || true)
  if [ "$code $units $screws" != "3 10000 $3" ]; then
    echo "$1 $2: expected exit code 3, 10000 units and $3 screws, but got $code, $units and $screws"
    exit 1
  fi
}

# Prints a bill. The argument is an awk expression for the code of the nth screw.
bill_with_screws() {
  awk 'BEGIN {
    print "level,name,code,origin,cost\n0,Plant,840000,DE,1000000"
    for (n = 0; n < 100000; n++) {
      if (n % 10 == 0) print "1,Unit,,DE,100"
      print "2,Screw," ('"$1"') ",CN,1"
    }
  }'
}

awk 'BEGIN {
  print "members: DE"
  for (n = 0; n < 9; n++) list = list (7200 + n) ".10-" (7200 + n) ".50, "
  for (n = 0; n < 6000; n++) print 840000 + n ": shift 4 except " list "7318"
}' > rules.txt
{ cat rules.txt; echo '2106: shift 4 except 1701.99.10'; } > food.txt

# A rule for food changes neither the report nor the time, and nor do the screws' last digits.
for screw in 731815 7318; do
  bill_with_screws $screw > $screw.csv
  expect_screws_needed $screw.csv rules.txt 0
  mv out without-food
  expect_screws_needed $screw.csv food.txt 0
  cmp out without-food
done
