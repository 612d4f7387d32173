#!/bin/sh
# Runs the built program, $PROGRAM, on a very wide bill, on the deepest one that's allowed, on one
# whose codes leave thousands of rules open, and with exceptions and a tolerance. Each file is written
# once, and each check names the two that it runs on.
set -eu
. "$(dirname "$0")/large_rules.sh"

# expect_report BILL RULES EXIT_CODE TEXT COUNT
# Checks the exit code, and how many lines of the report contain the text.
expect_report() {
  code=0
  "$PROGRAM" "$1" "$2" > out || code=$?
  count=$(grep -cF -- "$4" out || true)
  if [ "$code" != "$3" ] || [ "$count" != "$5" ]; then
    echo "$1 $2: expected exit code $3 and '$4' $5 times, but got $code and $count"
    exit 1
  fi
}

rules_for_6000_codes 'shift 4 or foreign <= 40%' > plain.txt

# 10,000 subassemblies of 10 parts each, and every one of them hangs on a missing origin.
awk 'BEGIN {
  print "level,name,code,origin,cost\n0,Plant,840000,DE,1000000"
  for (n = 0; n < 10000; n++) {
    print "1,Unit," 840000 + n % 6000 ",DE,100\n2,Core," 840000 + n % 6000 ",,50"
    for (part = 0; part < 9; part++) print "2,Screw,731815,CN,1"
  }
}' > wide.csv
expect_report wide.csv plain.txt 3 'Needed: the origin of Core' 10000

awk 'BEGIN {
  print "level,name,code,origin,cost"
  for (level = 0; level < 1000; level++) print level ",Shell,840000,DE,10"
  print "1000,Core,840000,,10"
}' > deep.csv
expect_report deep.csv plain.txt 3 'Needed: the origin of Core' 1

# Each of 200 subassemblies could have any of the 6,001 rules, and meets them all.
{ cat plain.txt; echo '84: foreign <= 50%'; } > chapter.txt
awk 'BEGIN {
  print "level,name,code,origin,cost\n0,Plant,840000,DE,1000000"
  for (n = 0; n < 200; n++) print "1,Unit,84,DE,100\n2,Core,840000,CN,40"
}' > short.csv
expect_report short.csv chapter.txt 0 'Rule for' 2000

# Now each also has a part in doubt, which matters only under the last of 6,002 rules.
{
  rules_for_6000_codes 'foreign <= 50%'
  echo '84: foreign <= 50%'
  echo '849999: foreign <= 42%'
} > caps.txt
awk '{ sub(/1000000$/, "20000"); print } /Core/ { print "2,Pin,0000.00,XX,5" }' short.csv > open.csv
expect_report open.csv caps.txt 3 'Rule for 8499.99' 200
expect_report open.csv caps.txt 3 'Needed: the origin of Pin' 200

# Every rule has ten exceptions. The screws fall under the last, and cost 9% of each subassembly.
# Only 200 subassemblies share the plant's heading, so those are forgiven.
{ rules_with_ten_exceptions; echo 'tolerance: 9%'; } > tolerance.txt
expect_report wide.csv tolerance.txt 0 'Screw (line' 90000
expect_report wide.csv tolerance.txt 0 'cost 9.00 to 59.00, which is 9.00% to 59.00% of the price.' 10000
sed 's/,,50$/,DE,50/' wide.csv > forgiven.csv
expect_report forgiven.csv tolerance.txt 0 'Unit qualifies and is absorbed' 10000

# With no codes of their own, the subassemblies could have any of those rules.
sed 's/^1,Unit,[0-9]*/1,Unit,/' wide.csv > uncoded.csv
expect_report uncoded.csv tolerance.txt 3 'Needed: the code of Unit' 10000

# The tolerance has 500 exceptions. The 834 subassemblies that fall under one aren't forgiven.
list=$(awk 'BEGIN { for (n = 0; n < 500; n++) printf "%s%d", n ? ", " : "", 840001 + 12 * n }')
{ rules_with_ten_exceptions; echo "tolerance: 9% except $list"; } > excepted.txt
expect_report forgiven.csv excepted.txt 0 "The tolerance doesn't apply to goods under" 834
expect_report forgiven.csv excepted.txt 0 'Unit qualifies and is absorbed' 9166
