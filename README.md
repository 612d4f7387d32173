# Origin Preference Checker

Checks a product's bill of materials against origin rules that you supply, and explains whether it
qualifies for a lower tariff. It judges each subassembly, then the product.

    stet build
    tmp/main examples/bicycle.csv examples/rules.txt

That report ends like this:

    Bicycle (line 2): code 8712.00, price 400.00
      Line  Part       Code     Origin    Cost  Status
         3  Wheel set  8714.99  PT      120.00  originating (absorbed)
         7  Frame      8714.91  TW      130.00  non-originating
         8  Gears      8714.99  ?        60.00  in doubt
         9  Bell       ?        ?         2.50  in doubt
      Made in DE, a member.
      Rule for 8712 (rules line 4):
        [open] shift 4 and foreign <= 45%
          [open] shift 4
            Bell (line 9) may be non-originating, and may have the same first 4 digits.
          [open] foreign <= 45%
            Non-originating parts cost 130.00 to 192.50, which is 32.50% to 48.13% of the price.

    Verdict: Bicycle is undetermined.
      Needed: the origin of Gears (line 8)
      Needed: the code of Bell (line 9)
      Needed: the origin of Bell (line 9)

The exit code is 0 if the product qualifies, 1 if it doesn't, 3 if that's undetermined, and 2 for a
mistake in a file or on the command line.

## The bill
It's a UTF-8 CSV file with just these five columns, in any order.

    level,name,code,origin,cost
    0,Bicycle,8712.00,DE,400.00
    1,Wheel set,8714.99,PT,120.00
    2,Rims,8714.92,CN,30.00
    1,Frame,8714.91,TW,130.00

- **level** is 0 for the product, which comes first, 1 for its parts, 2 for theirs, and so on.
- **code** is the customs classification. Leave it empty, or write `?`, if you don't know it.
- **origin** is a two-letter country, and may be left out in the same way. For the product or a
  subassembly, it's where that is made.
- **cost** is for as many as go into one product, in one currency, with up to 4 decimal places. For
  the product or a subassembly it's the whole price, including its parts. The product may cost less
  than its parts, but a subassembly may not. Neither may cost 0.

A row is one line. A quoted cell may hold commas and doubled quotes, but is refused unless it's
closed on the line where it opens.

These placeholders mean just what `?` means, at any level, and are printed as `?`:
- a code that begins with 00
- a code of four or more digits that are all 9 (`99`, `9903.88` and `9999.00` are real codes)
- the origins `XX` and `ZZ`, in either case (`NA` is Namibia)

## The rules

    members: DE, FR, PT, CA
    tolerance: 10% except 50-63, 9404
    8712: shift 4 and foreign <= 45%   # a comment
    8714: shift 4 except 7208.10-7216.99, 4011 or foreign <= 30%
    87: shift 2 or (shift 4 and foreign <= 50%)

- `XX` or `ZZ` among the members is a mistake.
- A rule's line has one code. An item takes the rule with the longest prefix of its code.
- `shift 4` means that each non-originating part's code differs from the item's in the first 4 digits.
  A shift compares 1 to 12 digits. Any other number is refused, even in a rule that isn't used.
- `except` lists codes that a non-originating part's mustn't begin with either. A range is two
  equally long codes, the lower first, and includes both. The list ends at `and`, `or`, `)` or the
  line's end.
- `tolerance: 10%` may stand anywhere, once. Each shift, at every level, is then met if the parts
  that break it together cost at most 10% of that item's price. They still count in full against
  value rules. Without the line even a free part fails a shift, and `0%` forgives just the free ones.
- The tolerance's own `except` list is optional, is written as a shift's is, and runs to the line's
  end or a comment. An assembly whose own code begins with a listed code has no tolerance, whatever
  its parts' codes are. Each assembly goes by its own code, so a zip inside a jacket keeps the
  tolerance, and a chair's may forgive a textile cover that fails.
- In either kind of list, a space inside a code is refused, even in `8714 92 10`. Put commas between
  codes and dots inside them. Spaces around a comma or a range's dash are fine.
- `foreign <= 45%` means that non-originating parts cost at most 45% of the item's price.
- `and` combines rules, and `or` offers alternatives. Mixing them takes parentheses.

## How it judges
- A part with no parts of its own is originating if it's from a member.
- An assembly qualifies if it's made in a member country and its direct parts meet its rule. One
  that's made elsewhere fails, at any level and whatever its parts are.
- A subassembly that qualifies is absorbed, so its whole price is originating. One that fails is a
  single non-originating part, with its own code and its whole price.
- Shares are compared exactly. They're printed rounded up to two places.
- A short or missing code falls under an exception if every way of finishing it does, and may fall
  under it if only some do. So 7210 falls under 7208.10-7216.99, and 40 may fall under 4011-4013.
- With a tolerance, a shift is met if all the parts that do or may break it fit, and isn't met if
  those that surely do exceed it. Otherwise it's open.
- If an assembly's code only may fall under the tolerance's list, a shift is met if it's met with no
  tolerance, and isn't met if it fails even with it. Otherwise it's open.
- If an assembly's code is too short to choose a rule, each rule that it could have is tried. It
  gets a verdict if they agree. The report shows up to ten of them, including one with each outcome.
- If a missing code, origin or rule could change the outcome, the verdict is undetermined.

## Limits
The program keeps no list of real countries or codes. Countries are compared as written, so `UK`
isn't `GB`, and `EU` doesn't take in `DE`. A placeholder other than those above passes for a fact, and
can give a definite verdict.

These slips can give "qualifies" with no warning:
- **A padded code,** such as `9999.99.00` or `7208.00`, is taken as a real one. So `7208.00` doesn't
  fall under the exception `7208.10-7216.99`, although `7208` may.
- **A nine-digit code that has lost its leading zero** is read as another code, of eight digits.
- **`1.200` written for 1200** is read as 1.20.
- **A bill that's sorted by level, or cut off,** is judged as it stands. Sorting gives parts to the
  wrong subassembly, and a cut loses rows, or the end of the last cost.
- **A subassembly's price that's mistyped as more than the product's** is accepted, and makes its
  foreign parts' share look small.
- **A two-letter word among the members** is read as a country, so "in" makes India a member.
- **Two stray quotes around a lone CR or U+2028** join what an editor may show as two rows. Neither
  character ends a line, and both are accepted inside a quoted cell.

A line of the bill that holds only a space is refused, although an empty one is skipped. One very long
name widens every row of its table in the report.

## Large bills
A bill of 10,000 subassemblies with ten parts each takes a second or two under 6,000 rules, whether
the subassemblies have full codes or none. Two kinds of bill are still slow at that size:
- **Subassemblies whose codes are too short to choose among many rules,** since each rule is tried
  on each of them. Coded `84`, with a rule for 84 and 500 more in that chapter, they take about 35
  seconds. With 6,000 they take 5 to 8 minutes, and a long list after the tolerance makes that several
  times worse. Giving their full codes avoids it.
- **Subassemblies with no code, if thousands of rules have overlapping exceptions for their parts.**
  That's where a part's code is too short for one exception, but surely breaks the shift for another
  reason. Screws coded `7318` take about 80 seconds if all 6,000 rules except both `7318` and
  `7318.15`. Giving the parts' full codes avoids it.

## What's proved and what's tested
The proofs are about every bill and set of rules, once they've been read, and stop short of the
printed text. They cover the runs that finish: that there's no crash is only tested.

**Verdicts** (src/judgment.stet, against the definition of qualifying in src/meaning.stet)
- "Qualifies" and "does not qualify" are right, for the product and each subassembly, whatever the
  missing codes, origins and rules turn out to be. There's always a way to fill those in.
- A bill with nothing missing gets one of those two verdicts. Rules and list entries for other goods
  don't matter. Nothing is missing if every origin is given, and for each assembly:
  - Its code chooses one rule.
  - Its code and its parts' have the digits that the rule compares, and its parts' codes are as long
    as the rule's exceptions.
  - If the rule has a shift, the assembly is surely under an entry of the tolerance's list, or surely
    under none.

**Exceptions and the tolerance** (src/meaning.stet and src/leniency.stet)
- The tolerance forgives only shifts, up to its exact share. A part counts once against it, and in
  full against a value rule.
- Adding or raising a tolerance never stops a product qualifying, and adding an exception never
  makes one qualify. Nor does adding to the tolerance's list. That holds for bills with gaps too.
- An assembly that's on that list, or could turn out to be, never has a shift met while a part could
  break it. A definite verdict on it, at any level, is the one that it has with no tolerance of its own.

**Needs** (src/needs.stet, against the definitions of missing and enough in src/gaps.stet)
- Something is listed as needed just when the verdict is undetermined.
- Each need is really missing: an origin or a code that's left out, a rule for a code that has none,
  or digits that the choice of a rule, a shift, an exception or the tolerance's list may look at.
- The needs are enough to decide the outcome, under every rule that could apply, shown or not
  (src/sufficiency.stet). That supposes that you give each code in full. A rule that you still have
  to write may then ask for more.
- Some needs may turn out not to matter. That the report prints them all is only tested.

**Absorption** (src/absorption.stet, and of the definition in src/meaning.stet)
- Two bills get the same verdict if they differ only inside subassemblies that are absorbed in both.
  If an absorbed subassembly's parent fails, the parent's whole price is still non-originating.
- A gap inside an absorbed subassembly never leaves the product undetermined, and is never asked for.
- These are about subassemblies that the program finds to qualify. One whose own code is missing or
  short can stay undetermined although it would qualify under every code.

**Costs** (src/costs.stet, src/money.stet and `cap_reason` in src/report.stet)
- At each level, the costs that are originating, non-originating and in doubt add up to exactly what
  the direct parts cost.
- A value rule is judged on these totals.
- What may count against a value rule is at least the cost of all the bought parts in the assembly,
  at any depth, that may be foreign and aren't absorbed. A shift sees only the direct parts' codes.
- A share is rounded up by less than 0.01%, and is within a cap just when the exact one is.
- A value rule's line in the report starts from these totals and that assembly's price. That it then
  prints the right amounts and shares is only tested.

**The rules that are shown** (`positions_to_show` in src/report.stet)
- Given the outcomes of the rules that were tried, at least one rule with each is chosen. Working out
  those outcomes, choosing ten, their order and printing them are only tested.

**What the readers let through** (src/agreement.stet and src/bill.stet)
- No code has two different rules. That a second one is refused, and not dropped, is only tested.
- No subassembly costs less than its parts, no assembly costs 0, and its parts' total can't overflow.
- That a valid file is accepted, and is read as it's written, is only tested.

These are only tested too:
- Which codes and origins are placeholders, and that a bill with one gets the same report as with `?`.
- That no line of a bill is read as part of another row, that a list with a comma missing is
  refused, and that a shift of any length but 1 to 12 is.
- The line and the wording of each mistake, the report's text and the exit codes.
- That a short code only "may" fall under an exception when its further digits really could go either
  way, and which reason a part is given.
- That a bill with gaps still gets a definite verdict when the gaps can't matter, apart from what
  NOTES.md says is weighed separately. Verdicts and needs are compared with a model that tries every
  way of filling the gaps in 30,000 small bills. It supposes that a missing rule could go either
  way. With exceptions or a tolerance, a definite verdict is required only where the assemblies have
  full codes.
- That digits which only the tolerance's list looks at are asked for just when they could change a
  shift, with each entry weighed on its own.
- Every status, amount and share that's printed, including the tolerance's line. These are compared
  with the same model, on those of 15,000 bills whose assemblies have full codes.
- A bill of 110,000 rows with 6,000 rules, with and without ten exceptions in each, and with 500
  codes in the tolerance's list. Only the runs whose subassemblies have no codes are timed, at 15
  seconds each (test/uncoded.sh).
