# Reviews

## 2027-01-06, at 2382981
One bug, of speed. I found no verdict that breaks the written rules, and no panic.

### What I tried
- 8,000 drawn bills, nested up to three levels below the product, against a model of my own. They
  had exceptions, tolerances and lists, and two thirds were drawn with gaps, each filled in 40 random
  ways. No definite verdict was wrong at any level, and the needs were enough wherever the codes had
  rules. On complete bills, "The tolerance doesn't apply" named the right entry.
- About 120 cases by hand: the edges of amounts, caps, codes, ranges and parentheses; mistakes in
  both kinds of list; quotes, line endings, byte-order marks and names that imitate the report.
- Empty, doubled, cut and swapped files, a link, pipes, the report as input, and a full disk.
- The 110,000-row and 1,000-level bills, and the first with missing and short codes.

### Bugs
**1. A large bill whose subassemblies have no codes takes over a minute, not a second.**

    awk 'BEGIN { print "members: DE"
      for (n = 0; n < 9; n++) list = list (7200 + n) ".10-" (7200 + n) ".50, "
      for (n = 0; n < 6000; n++) print 840000 + n ": shift 4 except " list "7318"
      print "2106: shift 4 except 1701.99.10" }' > rules.txt
    awk 'BEGIN { print "level,name,code,origin,cost\n0,Plant,840000,DE,1000000"
      for (n = 0; n < 10000; n++) {
        print "1,Unit,,DE,100"
        for (p = 0; p < 10; p++) print "2,Screw,731815,CN,1" } }' > bill.csv
    time tmp/main bill.csv rules.txt > report.txt

- Right: about a second, which README.md gave as the most for 110,000 rows and 6,000 rules of ten
  exceptions. Without the last rule, which is for food, the very same report takes 0.6 s.
- Seen: 72 s. With that rule left out and the screws coded `7318`, it's 70 s. A similar bill of
  11,000 rows takes 7.7 s with the rule and 0.1 s without.
- A user could have this, since subassemblies that are made in-house often have no customs code.

### For the owner to decide
I ran each of these. They're documented or defensible, but could hurt a user.

These say "qualifies", with no warning:
1. **Missing commas can turn a list into one code.** `tolerance: 10% except 9404 61 62` is read as
   9404.61.62. So under `6205: shift 2 except 5208`, a 60.00 shirt (6205.20) with 5.50 of Chinese
   fabric (5208) is forgiven, and the report doesn't show how the list was read. A shift's
   `except 4011 87` likewise becomes 4011.87, though that one is printed. NOTES.md allows spaces in
   a code. Should a list allow them?
2. **Two stray quotes swallow a row.** These lines are valid CSV for one German part with a two-line
   name. So a 100.00 bicycle under `8712: shift 4 and foreign <= 40%` qualifies, though the rim
   would fail it. Only an odd name in the table shows it. A ditto mark (`"`) as the name on two rows
   does the same. Should a name with a line break be refused?

       1,"Aero rim,8712,CN,50
       1,Tyre 28",8714,DE,30

3. **A padded placeholder passes for a fact.** A foreign part coded `9999.99.00` meets a bicycle's
   `shift 4`, while `9999.99` leaves it undetermined.
4. **A failed subassembly hides its parts from a shift.** A 100.00 bicycle (8712) meets `shift 4` with
   a 90.00 Chinese kit coded 8712, if that's listed under a failed subassembly coded 8714. An earlier
   ticket settled this.
5. **A bill that's cut off in its last cost is judged as it stands,** so `50` cut to `5` can qualify.

These say "does not qualify":

6. **An absorbed subassembly's value is lost when its parent fails.** A 45.00 hub "is absorbed: all
   45.00 is originating". Its 50.00 wheel fails `shift 4` on a 1.00 rim, so all 50.00 counts against
   a 100.00 bicycle, which fails `foreign <= 40%` with only 6.00 of foreign parts in it. SPEC.md
   leaves this to the builder, but rule 3 in NOTES.md reads as if the hub were safe.
7. **Any two letters but `XX` and `ZZ` are a country.** A part from `UK` is foreign when the members
   list `GB`, and so is one marked `NA` for "not available". An earlier ticket settled this.

This is only slow:

8. **A long tolerance list with short codes.** 200 subassemblies coded `84`, with 6,001 possible
   rules each, take 11 s with a list of 500 entries, and 1.9 s with no tolerance.
