# Reviews
Mended since these were written: both bugs, the first review's gaps 1 and 2, and the second's gap 7.

## 2027-01-06, at 2382981
One bug, of speed. I found no verdict that breaks the written rules, and no panic.

### What I tried
- 8,000 drawn bills, nested up to three levels below the product, against a model of my own. They
  had exceptions, tolerances and lists, and two thirds were drawn with gaps, each filled in 40 random
  ways. No definite verdict was wrong at any level, and the needs were enough wherever the codes had
  rules. On complete bills, "The tolerance doesn't apply" named the right entry.
- About 120 cases by hand: the edges of amounts, caps, codes, ranges and parentheses; mistakes in
  both kinds of list; quotes, line endings, byte-order marks and names that imitate the report.
- Empty, doubled, cut and swapped files, a link, pipes, the report as input, and a full disk.
- The 110,000-row and 1,000-level bills, and the first with missing and short codes.

### Bugs
**1. A large bill whose subassemblies have no codes takes over a minute, not a second.**

    awk 'BEGIN { print "members: DE"
      for (n = 0; n < 9; n++) list = list (7200 + n) ".10-" (7200 + n) ".50, "
      for (n = 0; n < 6000; n++) print 840000 + n ": shift 4 except " list "7318"
      print "2106: shift 4 except 1701.99.10" }' > rules.txt
    awk 'BEGIN { print "level,name,code,origin,cost\n0,Plant,840000,DE,1000000"
      for (n = 0; n < 10000; n++) {
        print "1,Unit,,DE,100"
        for (p = 0; p < 10; p++) print "2,Screw,731815,CN,1" } }' > bill.csv
    time tmp/main bill.csv rules.txt > report.txt

- Right: about a second, which README.md gave as the most for 110,000 rows and 6,000 rules of ten
  exceptions. Without the last rule, which is for food, the very same report takes 0.6 s.
- Seen: 72 s. With that rule left out and the screws coded `7318`, it's 70 s. A similar bill of
  11,000 rows takes 7.7 s with the rule and 0.1 s without.
- A user could have this, since subassemblies that are made in-house often have no customs code.

### For the owner to decide
I ran each of these. They're documented or defensible, but could hurt a user.

These say "qualifies", with no warning:
1. **Missing commas can turn a list into one code.** `tolerance: 10% except 9404 61 62` is read as
   9404.61.62. So under `6205: shift 2 except 5208`, a 60.00 shirt (6205.20) with 5.50 of Chinese
   fabric (5208) is forgiven, and the report doesn't show how the list was read. A shift's
   `except 4011 87` likewise becomes 4011.87, though that one is printed. NOTES.md allows spaces in
   a code. Should a list allow them?
2. **Two stray quotes swallow a row.** These lines are valid CSV for one German part with a two-line
   name. So a 100.00 bicycle under `8712: shift 4 and foreign <= 40%` qualifies, though the rim
   would fail it. Only an odd name in the table shows it. A ditto mark (`"`) as the name on two rows
   does the same. Should a name with a line break be refused?

       1,"Aero rim,8712,CN,50
       1,Tyre 28",8714,DE,30

3. **A padded placeholder passes for a fact.** A foreign part coded `9999.99.00` meets a bicycle's
   `shift 4`, while `9999.99` leaves it undetermined.
4. **A failed subassembly hides its parts from a shift.** A 100.00 bicycle (8712) meets `shift 4` with
   a 90.00 Chinese kit coded 8712, if that's listed under a failed subassembly coded 8714. An earlier
   ticket settled this.
5. **A bill that's cut off in its last cost is judged as it stands,** so `50` cut to `5` can qualify.

These say "does not qualify":

6. **An absorbed subassembly's value is lost when its parent fails.** A 45.00 hub "is absorbed: all
   45.00 is originating". Its 50.00 wheel fails `shift 4` on a 1.00 rim, so all 50.00 counts against
   a 100.00 bicycle, which fails `foreign <= 40%` with only 6.00 of foreign parts in it. SPEC.md
   leaves this to the builder, but rule 3 in NOTES.md reads as if the hub were safe.
7. **Any two letters but `XX` and `ZZ` are a country.** A part from `UK` is foreign when the members
   list `GB`, and so is one marked `NA` for "not available". An earlier ticket settled this.

This is only slow:

8. **A long tolerance list with short codes.** 200 subassemblies coded `84`, with 6,001 possible
   rules each, take 11 s with a list of 500 entries, and 1.9 s with no tolerance.

## 2027-01-06, a second review, at 9ff04f2
One small bug, in an error's line number. I found no verdict that breaks the written rules, and no
panic. The code hasn't changed since the review above, so its bug and its gaps are still open.

### What I tried
- The report's exact text, apart from the needs, against a model of my own on 12,000 drawn bills.
  They had up to six levels, codes of 2 to 10 digits, and rules nested three deep. 1,052 had more
  than ten possible rules, and in 872 the tolerance "may not apply". There was no difference.
- Each of those again with its parts, columns and rules shuffled, and its codes, placeholders and
  rules spelled in other ways. The verdicts and the needs stayed the same.
- Supplying just what was "Needed" in the 4,762 undetermined bills whose codes all had rules. Each
  then got a verdict.
- 20,000 copies of the example files with a few bytes damaged. Each got a verdict or a plain error.
- About 100 cases by hand: ragged rows, spreadsheets' numbers, line numbers after names of several
  lines, wide and control characters, wrapped rules, the command line, and odd paths.
- An input pipe and an output pipe that each stall for 75 s, and a non-blocking one. Nothing was lost.
- Large bills of other shapes: flat, both deep and wide, 110 chains of 1,000 levels, 55,000
  subassemblies, and no rule for any subassembly. Also 200,000 rules, and 99 parentheses. Each took
  under 4 s. Short codes are slower (gap 9).

### Bugs
**1. An unclosed quote is blamed on a later line that has nothing wrong with it.** Check this bill
against examples/rules.txt:

    level,name,code,origin,cost
    0,Bicycle,8712,DE,100
    1,"Rim, alloy,8714,CN,5
    1,Spokes,8714,DE,2
    1,Saddle,8714,DE,8
    1,"Bell, brass",8306,DE,1

- Right: an error that names line 3, since rule 7 in NOTES.md says that a mistake is pointed out with
  its line. Closing the quote on line 3 is all that the bill needs. If the bell's name has no quotes,
  the program does say `3: a quote isn't closed`.
- Seen: `6: there's text after a cell's closing quote`, with no mention of line 3. With 200 rows
  between the rim and the bell, it names line 204. The bill is refused, so no verdict is wrong.
- A user could have this after editing a bill by hand, since any name with a comma needs quotes.

### For the owner to decide
I ran each of these. They're documented or defensible, but could hurt a user.

These say "qualifies", with no warning. The rules are `members: DE` and `87: foreign <= 40%`, unless
others are given.
1. **A subassembly can cost more than the whole product.** A 100.00 bicycle fails with a 95.00 frame
   made from 90.00 of Chinese tubes. Mistype the frame's price as 950, and it's absorbed. NOTES.md
   lets a product cost less than its parts. Should the report say when it does?
2. **A heading that's padded with zeros slips past an exception.** Under `8712: shift 4 except
   7208.10-7216.99`, Chinese steel coded `7208.00` passes, while `7208` is undetermined and `7208.10`
   fails. In the rules, `except 8714.00` doesn't take in a frame coded 8714.91.
3. **A bill that's sorted by level is read as a different bill.** Here the rim belongs to the wheel,
   and with it there the bicycle fails. Sorted, the rim goes to the frame, and the wheel passes for
   a bought German part.

       0,Bicycle,8712,DE,120
       1,Wheel,8714,DE,50
       1,Frame,8714,DE,60
       2,Rim,8714,CN,21
       2,Tube,7304,DE,10

4. **A dot between thousands is a decimal point.** A Chinese frame at `1.200` is 1.20 of a 2000
   bicycle, as the report shows. `"1,200"` is refused.
5. **Two-letter words become members.** `members: DE, FR as in EU` makes a frame from India
   originating. The report never lists the members.
6. **A lost leading zero goes unnoticed in a nine-digit code.** Under `0901: shift 4`, roast coffee
   (0901.21) fails with Brazilian beans coded `0901.11.000`, and qualifies with `90111000`.
7. **A shift can compare more digits than any code has.** `8714: shift 40`, typed for `shift 4`, lets
   a wheel (8714.99) qualify with a Chinese rim (8714.92).

These give no wrong verdict:

8. **A line with only a space on it is refused,** with "a row has a different number of cells than
   the header". An empty line is skipped, and so is a row of five blank cells.
9. **Two-digit codes can take minutes in the largest bill.** Take the first review's bug 1, code each
   unit `84`, and replace the food rule with `tolerance: 10%` and `84: foreign <= 5%`. That took
   7 min 43 s, against 0.7 s with the units coded `840000`, 9 s with `8400`, and 0.5 s with no code.
   README.md warns only of missing codes. I don't count it as a bug, since 6,000 rules in one chapter
   isn't realistic. With 500, about the size of the real chapter 84, it takes 36 s, or 2.5 s for
   11,000 rows.
