#!/bin/sh
# Runs the built program, $PROGRAM, on a very wide bill, on the deepest one that's allowed, on one
# whose codes leave thousands of rules open, and with exceptions and a tolerance.
set -eu

# Checks the exit code for a bill, and how many lines of its report contain a text.
expect_report() {
  code=0
  "$PROGRAM" "$1" rules.txt > out || code=$?
  count=$(grep -cF -- "$3" out || true)
  if [ "$code" != "$2" ] || [ "$count" != "$4" ]; then
    echo "$1: expected exit code $2 and '$3' $4 times, but got $code and $count"
    exit 1
  fi
}

# About as many rules as the Harmonized System has subheadings.
awk 'BEGIN {
  print "members: DE"
  for (n = 0; n < 6000; n++) print 840000 + n ": shift 4 or foreign <= 40%"
}' > rules.txt

# 10,000 subassemblies of 10 parts each, and every one of them hangs on a missing origin.
awk 'BEGIN {
  print "level,name,code,origin,cost\n0,Plant,840000,DE,1000000"
  for (n = 0; n < 10000; n++) {
    print "1,Unit," 840000 + n % 6000 ",DE,100\n2,Core," 840000 + n % 6000 ",,50"
    for (part = 0; part < 9; part++) print "2,Screw,731815,CN,1"
  }
}' > wide.csv
expect_report wide.csv 3 'Needed: the origin of Core' 10000

awk 'BEGIN {
  print "level,name,code,origin,cost"
  for (level = 0; level < 1000; level++) print level ",Shell,840000,DE,10"
  print "1000,Core,840000,,10"
}' > deep.csv
expect_report deep.csv 3 'Needed: the origin of Core' 1

# Each of 200 subassemblies could have any of the 6,001 rules, and meets them all.
echo '84: foreign <= 50%' >> rules.txt
awk 'BEGIN {
  print "level,name,code,origin,cost\n0,Plant,840000,DE,1000000"
  for (n = 0; n < 200; n++) print "1,Unit,84,DE,100\n2,Core,840000,CN,40"
}' > short.csv
expect_report short.csv 0 'Rule for' 2000

# Now each also has a part in doubt, which matters only under the last of 6,002 rules.
echo '849999: foreign <= 42%' >> rules.txt
sed 's/shift 4 or foreign <= 40%/foreign <= 50%/' rules.txt > lenient.txt
mv lenient.txt rules.txt
awk '{ sub(/1000000$/, "20000"); print } /Core/ { print "2,Pin,0000.00,XX,5" }' short.csv > open.csv
expect_report open.csv 3 'Rule for 8499.99' 200
expect_report open.csv 3 'Needed: the origin of Pin' 200

# Every rule has ten exceptions. The screws fall under the last, and cost 9% of each subassembly.
# Only 200 subassemblies share the plant's heading, so those are forgiven.
awk 'BEGIN {
  print "members: DE\ntolerance: 9%"
  for (n = 0; n < 9; n++) list = list (7200 + n) ".10-" (7200 + n) ".50, "
  for (n = 0; n < 6000; n++) print 840000 + n ": shift 4 except " list "7318"
}' > rules.txt
expect_report wide.csv 0 'Screw (line' 90000
expect_report wide.csv 0 'cost 9.00 to 59.00, which is 9.00% to 59.00% of the price.' 10000
sed 's/,,50$/,DE,50/' wide.csv > forgiven.csv
expect_report forgiven.csv 0 'Unit qualifies and is absorbed' 10000

# With no codes of their own, the subassemblies could have any of those rules.
sed 's/^1,Unit,[0-9]*/1,Unit,/' wide.csv > uncoded.csv
expect_report uncoded.csv 3 'Needed: the code of Unit' 10000

# The tolerance leaves out 500 codes. The 834 subassemblies that have one aren't forgiven.
list=$(awk 'BEGIN { for (n = 0; n < 500; n++) printf "%s%d", n ? ", " : "", 840001 + 12 * n }')
sed "s/^tolerance: 9%/& except $list/" rules.txt > listed.txt
mv listed.txt rules.txt
expect_report forgiven.csv 0 "The tolerance doesn't apply to goods under" 834
expect_report forgiven.csv 0 'Unit qualifies and is absorbed' 9166
