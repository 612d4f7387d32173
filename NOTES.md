# Notes

## Open questions
- Should a lone CR or U+2028 inside a quoted cell be refused, as it is in the rules? It's accepted as
  part of the cell, since only LF or CR LF ends a line. But an editor may show it as a line break, and
  two stray quotes around it would then join what look like two rows.

## Rules that must always hold
1. I'm never told "qualifies" or "does not qualify" if a missing code, origin or rule could turn
   that around.
2. With nothing missing I always get a verdict, and it's the one that my rules give.
3. Once a subassembly qualifies, nothing inside it counts against my product, or is asked about.
4. No cost is counted twice at any level.
5. An undetermined verdict names what to find out, and names only things that are missing.
6. Rounding never changes a verdict, and the share that's printed never contradicts it.
7. A mistake in a file is pointed out with its line, and never guessed at.
8. A bill with one of the placeholders that README.md lists gets the same report and exit code as
   that bill with `?` in its place.
9. Whichever outcomes the possible rules have, I'm shown at least one rule with each.
10. The needs are enough to decide the outcome. They cover every rule that could apply, shown or not.
11. The tolerance forgives only shifts, and never more than its share. Each part counts once against
    it, and a forgiven part still counts in full against its assembly's value rules.
12. Adding or raising a tolerance never stops a product qualifying, and adding an exception never
    makes one qualify.
13. The shifts of a good that's on the tolerance's list forgive nothing, at any level.
14. Adding to the tolerance's list never makes a product qualify.
15. No line of my bill ever vanishes into another row.
16. Two codes in a list are never read as one because a space stood for their comma.

## Other rules
- An assembly with only originating parts needs no rule. Any other does, even if its foreign parts
  are free and are classified quite differently, or are within the tolerance.
- A shift rule doesn't look inside a subassembly that fails. So a bicycle (8712) passes `shift 4`
  with a failed wheel (8714) that holds a foreign part coded 8712.
- A code gives only leading digits. If a comparison, an exception or the choice of a rule depends on
  digits past its end, they count as missing. They could be any digits, so a missing code only may
  fall under `01-99`.
- Each of a shift's reasons is weighed on its own. Under `except 4000-4049, 4050-4099`, a foreign
  part coded 40 only may break the shift, and its digits are asked for. Under `4000-4099`, it surely
  does. The entries of the tolerance's list are weighed in the same way.
- Each shift is weighed on its own, and so is each part under it. So a shift can be open although
  the parts that may break it couldn't all do so at once, and `shift 4 except 4011 or shift 4 except
  4012` is open for a part coded 40.
- Where an assembly's code is too short to tell whether it's on the tolerance's list, an open shift
  asks for more of it, unless each part that may break the shift is too dear to be forgiven anyway.
  While no rule covers the code, the list asks for no digits.
- The report names the first entry of the tolerance's list that surely takes in the assembly. If
  none does, it gives the costs and the tolerance as usual, and then names the first entry that may.
- A rule that's tried for a short code lends it its digits. So under the rule for 6205.20, an
  assembly coded 6205 is surely on the list `6205.20`, and surely not on `6205.30`.
- Where an assembly's code is too short to choose a rule, the rules that it could have are tried
  only if one of them covers the code as it's written, since other digits might otherwise have no
  rule. Rules that aren't tried aren't shown, though the needs cover them.
- The rules that are tried are shown with the one that covers the code first, and then in the order
  of the file. Of more than ten, the report takes the first with each outcome (met, not met, open),
  and fills up to ten with the earliest of the rest. They all count, shown or not.
- An assembly's missing digits can have two effects, which are weighed separately: on its own rule
  and on its parent's shift rule, or on the choice of a rule and on that rule's shift. Its code is
  then sometimes asked for although every possible code would give one verdict. That's accepted.
  Whether they put it on the tolerance's list is weighed separately too.
- The list of needs may have more than turns out to be necessary, since one answer can make another
  moot. It can also include a cheap part that no combination of origins would make decisive. That's
  accepted too. An open shift asks about each part that may break it, however cheap.
- A part that surely has a shift's digits, or surely falls under one of its exceptions, isn't asked
  for more digits by that shift.
- While an assembly's code can't choose a rule, a code that may matter is asked for if it's too
  short for a rule that the assembly could turn out to have. If it can have none, only the codes
  that are left out altogether are asked for.
- Supplying a code can show that its rule is missing, and a new rule can need more digits.
- A code is refused if its first group, or any but its last, has an odd number of digits, since it
  has probably lost a leading zero in a spreadsheet. Write a nine-digit code as 8712.00.010.
- In a bill or before a rule's colon, a code can have spaces in place of its dots only as in
  8714 92 10. Any other spacing, such as `84 85` or `8471 3000`, is refused, since it could be a list
  of codes. `8714 92` is one code there.
- Only a well-formed code can be a placeholder, so `0` and `999` are refused. A code in the rules is
  never one, so a rule or an exception for `00` or `9999` is accepted.
- A list of exceptions may repeat or overlap, and a range's ends may be equal, as in `4011-4011`.
- A country may be in either case. `members:` may be on several lines.
- A code can have only one rule. Write alternatives with `or`.
- Lines end with LF or CR LF. Any other line break inside a line of the rules, such as a lone CR or
  U+2028, is refused.
- Only the first mistake that's found is reported. It has no line if the bill has no rows, or the
  rules no members.
- Outside the tables, a name with a colon is put in quotes, so that it can't pass for a line that
  begins with `Verdict:` or `Needed:`.
- A missing cost is a mistake in the bill, and not a reason for an undetermined verdict.
- The product may cost less than its parts, but a subassembly may not. Neither may cost 0.
- An amount, or the total of an item's parts, can be up to about 922 trillion. A bill can go down to
  level 1,000, and parentheses can nest 99 deep.
