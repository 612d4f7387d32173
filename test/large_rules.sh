# Prints the large rules files that large.sh and uncoded.sh share. This isn't a test itself.

# Prints a rules file that gives this rule to each of 6,000 codes, from 840000 on. That's about as
# many as the Harmonized System has subheadings.
rules_for_6000_codes() {
  awk -v rule="$1" 'BEGIN {
    print "members: DE"
    for (n = 0; n < 6000; n++) print 840000 + n ": " rule
  }'
}

# The same, for a shift with ten exceptions. The last of them, 7318, is for screws.
rules_with_ten_exceptions() {
  ranges=$(awk 'BEGIN { for (n = 7200; n < 7209; n++) printf "%d.10-%d.50, ", n, n }')
  rules_for_6000_codes "shift 4 except ${ranges}7318"
}
