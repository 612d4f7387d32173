# Notes

README.md explains the terms that are used here.

## Rules that must always hold
1. I'm never told "qualifies" or "does not qualify" if a missing code, origin or rule could turn
   that around.
2. With nothing missing I always get a verdict, and it's the one that my rules give.
3. Once a subassembly qualifies, nothing inside it counts against its parent, or is asked about. If
   the parent fails anyway, it counts at its whole price, which includes that subassembly.
4. No cost is counted twice at any level.
5. An undetermined verdict names only things that are missing, and enough of them to decide the
   outcome under every rule that could apply, shown or not.
6. Rounding never changes a verdict, and the share that's printed never contradicts it.
7. A mistake in a file is pointed out with its line, and never guessed at. No line of my bill
   vanishes into another row, and two codes in a list are never read as one because a space stood
   for their comma. README.md lists the slips that go unnoticed.
8. A bill with one of the placeholders that README.md lists gets the same report and exit code as
   that bill with `?` in its place.
9. Whichever outcomes the possible rules have, I'm shown at least one rule with each.
10. The tolerance forgives only shifts, never more than its share, and nothing for a good that falls
    under its exceptions, at any level. Each part counts once against it, and a forgiven part still
    counts in full against its assembly's value rules.
11. Adding or raising a tolerance never stops a product qualifying. Adding an exception, to a shift
    or to the tolerance, never makes one qualify.
12. A second tolerance line is refused as a second one, whatever its share or its exceptions say.

## Other rules

### Verdicts
- An assembly with only originating parts needs no rule. Any other does, even if its foreign parts
  are free and are classified quite differently, or are within the tolerance.
- A code's missing digits could be any digits, so a missing code only may fall under `01-99`.
- Where an assembly's code is too short to choose a rule, the rules that it could have are tried
  only if one of them covers the code as it's written, since other digits might otherwise have no
  rule.
- A rule that's tried for a short code lends it its digits. So under the rule for 6205.20, an
  assembly coded 6205 surely falls under the tolerance's exception `6205.20`, and surely not under
  `6205.30`.
- Each effect of a code's missing digits is weighed separately, so they're sometimes asked for
  although every possible code would give one verdict. That goes for:
  - Each reason to break a shift, and each of the tolerance's exceptions. A code of 40 surely falls
    under `4000-4099`, but only may under `4000-4049, 4050-4099`.
  - Each shift, and each part under it. A shift can be open although the parts that may break it
    couldn't all do so at once, and `shift 4 except 4011 or shift 4 except 4012` is open for a part
    coded 40.
  - Each use of an assembly's own digits: in choosing its rule, in that rule's shifts, in the
    tolerance's exceptions, and in its parent's shifts.

### Needs
- The list of needs may have more than turns out to be necessary, since one answer can make another
  moot. It can also include a cheap part that no combination of origins would make decisive. An open
  shift asks about each part that may break it, however cheap.
- A part that surely has a shift's digits, or surely falls under one of its exceptions, isn't asked
  for more digits by that shift.
- Where an assembly's code only may fall under the tolerance's exceptions, an open shift asks for
  more of it, unless each part that may break the shift is too dear to be forgiven anyway. While no
  rule covers the code, those exceptions ask for no digits.
- While an assembly's code can't choose a rule, a code that may matter is asked for if it's too
  short for a rule that the assembly could turn out to have. If it can have none, only the codes
  that are missing altogether are asked for.
- Supplying a code can show that its rule is missing.

### The report
- It names the first of the tolerance's exceptions that an assembly surely falls under. If there's
  none, it gives the costs and the tolerance, and then names the first that it may fall under.
- It shows only rules that were tried, with the one that covers the code first, and then in the order
  of the file. Of more than ten, it takes the first with each outcome (met, not met, open), and fills
  up to ten with the earliest of the rest.
- Outside the tables, a name with a colon is put in quotes, so that it can't pass for a line that
  begins with `Verdict:` or `Needed:`.

### The files
- A code is refused if its first group, or any but its last, has an odd number of digits, since it
  has probably lost a leading zero in a spreadsheet. Write a nine-digit code as 8712.00.010.
- In a bill or before a rule's colon, a code can have spaces in place of its dots only as in
  `8714 92` or `8714 92 10`. Any other spacing, such as `84 85` or `8471 3000`, is refused, since it
  could be a list of codes.
- Only a well-formed code can be a placeholder, so `0` and `999` are refused. A code in the rules is
  never one, so a rule or an exception for `00` or `9999` is accepted.
- A list of exceptions may repeat or overlap, and a range's ends may be equal, as in `4011-4011`.
- A country may be in either case. `members:` may be on several lines.
- A code can have only one rule. Write alternatives with `or`. A second rule that has a mistake of
  its own is refused for that mistake.
- The message for a second tolerance names both lines.
- Lines end with LF or CR LF. Any other line break inside a line of the rules, such as a lone CR or
  U+2028, is refused. That comes before any other mistake in the line, even a second tolerance.
- Only the first mistake that's found is reported. It has no line if the bill has no rows, or the
  rules no members.
- A missing cost is a mistake in the bill, and not a reason for an undetermined verdict.
- An amount, or the total of an item's parts, can be up to about 922 trillion. A bill can go down to
  level 1,000, and parentheses can nest 99 deep.
