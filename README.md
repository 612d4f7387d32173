# Origin Preference Checker

Trade agreements lower the tariff on goods that count as coming from a member country. This command
tells an exporter whether a product does. You give it the product's bill of materials, which is the
nested list of its parts, and a file of the agreement's rules. It judges each subassembly and then the
product, and prints its reasoning. If a missing fact could change the outcome, it tells you what to
find out.

## Terms
- A **code** is a customs classification, such as 8714.92. Each further digit narrows it down, so a
  short code is one whose later digits aren't known.
- An **assembly** is anything in the bill that has parts: the product itself, or a subassembly.
- A good is **originating** if it counts as coming from a member country. A bought part is originating
  if it's from a member. An assembly is originating, or **qualifies**, if it's made in a member
  country and its direct parts meet the rule for its code.
- A **shift** is a rule that each non-originating part must be classified differently from the
  assembly. Under `shift 4`, their codes must differ somewhere in the first four digits.
- A **value rule** caps the share of an assembly's price that its non-originating parts may cost.
- A subassembly that qualifies is **absorbed**. Its whole price is then originating, and the foreign
  parts inside it don't count against its parent.
- A **tolerance** forgives the parts that break a shift, up to a share of the assembly's price.

## Running it
Build the program, and give it a bill and a rules file:

    stet build
    tmp/main examples/bicycle.csv examples/rules.txt

That bill is for a German bicycle, whose wheel set is made in Portugal from three parts:

    level,name,code,origin,cost
    0,Bicycle,8712.00,DE,400.00
    1,Wheel set,8714.99,PT,120.00
    2,Rims,8714.92,CN,30.00
    2,Hubs,8714.93,FR,45.00
    2,Tires,4011.50,TH,18.00
    1,Frame,8714.91,TW,130.00
    1,Gears,8714.99,,60.00
    1,Bell,,,2.50

These are the rules:

    # Made-up rules, for trying the command.
    members: DE, FR, PT, CA

    8712: shift 4 and foreign <= 45%  # bicycles
    8714: shift 4 or foreign <= 50%   # their parts

The command prints this report:

    Wheel set (line 3): code 8714.99, price 120.00
      Line  Part   Code     Origin   Cost  Status
         4  Rims   8714.92  CN      30.00  non-originating
         5  Hubs   8714.93  FR      45.00  originating
         6  Tires  4011.50  TH      18.00  non-originating
      Made in PT, a member.
      Rule for 8714 (rules line 5):
        [met] shift 4 or foreign <= 50%
          [not met] shift 4
            Rims (line 4) is non-originating, and has the same first 4 digits.
          [met] foreign <= 50%
            Non-originating parts cost 48.00, which is 40.00% of the price.
      Wheel set qualifies and is absorbed: all 120.00 is originating.

    Bicycle (line 2): code 8712.00, price 400.00
      Line  Part       Code     Origin    Cost  Status
         3  Wheel set  8714.99  PT      120.00  originating (absorbed)
         7  Frame      8714.91  TW      130.00  non-originating
         8  Gears      8714.99  ?        60.00  in doubt
         9  Bell       ?        ?         2.50  in doubt
      Made in DE, a member.
      Rule for 8712 (rules line 4):
        [open] shift 4 and foreign <= 45%
          [open] shift 4
            Bell (line 9) may be non-originating, and may have the same first 4 digits.
          [open] foreign <= 45%
            Non-originating parts cost 130.00 to 192.50, which is 32.50% to 48.13% of the price.

    Verdict: Bicycle is undetermined.
      Needed: the origin of Gears (line 8)
      Needed: the code of Bell (line 9)
      Needed: the origin of Bell (line 9)

The wheel set meets one of its two alternatives, so it's absorbed. The bicycle's rule is **open**,
which means that it depends on facts that the bill doesn't give. The last lines name those facts.

The exit code is 0 if the product qualifies, 1 if it doesn't, 3 if that's undetermined, and 2 for a
mistake in a file or on the command line.

## Writing a bill
A bill is a UTF-8 CSV file with just these five columns, in any order:
- **level** is 0 for the product, which comes first, 1 for its parts, 2 for theirs, and so on.
- **code** is the customs classification. Leave it empty, or write `?`, if you don't know it.
- **origin** is a two-letter country, and may be left out in the same way. For the product or a
  subassembly, it's where that is made.
- **cost** is for as many as go into one product, in one currency, with up to 4 decimal places. For
  the product or a subassembly it's the whole price, including its parts. The product may cost less
  than its parts, but a subassembly may not. Neither may cost 0.

A row is one line. A quoted cell may hold commas and doubled quotes, but is refused unless it's
closed on the line where it opens.

These placeholders mean just what `?` means, at any level, and are printed as `?`:
- a code that begins with 00
- a code of four or more digits that are all 9 (`99`, `9903.88` and `9999.00` are real codes)
- the origins `XX` and `ZZ`, in either case (`NA` is Namibia)

## Writing the rules
A rules file lists the member countries, and gives a rule for each code. It may also set a tolerance.

    members: DE, FR, PT, CA
    tolerance: 10% except 50-63, 9404
    8712: shift 4 and foreign <= 45%   # a comment
    8714: shift 4 except 7208.10-7216.99, 4011 or foreign <= 30%
    87: shift 2 or (shift 4 and foreign <= 50%)

- `members:` takes two-letter countries. `XX` or `ZZ` among them is a mistake.
- A rule's line has one code. An assembly takes the rule with the longest prefix of its code.
- `shift 4` is a shift that compares the first 4 digits. A shift compares 1 to 12 digits, and any
  other number is refused, even in a rule that isn't used.
- `foreign <= 45%` is a value rule. Non-originating parts may cost at most 45% of the price.
- `and` combines rules, and `or` offers alternatives. Mixing them takes parentheses.
- `tolerance: 10%` may stand anywhere, once. Each shift, at every level, is then met if the parts
  that break it together cost at most 10% of that assembly's price. They still count in full against
  value rules. Without the line even a free part fails a shift, and `0%` forgives just the free ones.

A shift or the tolerance may be followed by `except` and a list of **exceptions**. Each is a code or a
range. A range is two equally long codes, the lower first, and includes both. A good **falls under**
an exception if its code begins with that code, or with one in that range.
- A non-originating part breaks a shift if it falls under one of that shift's exceptions. The list
  ends at `and`, `or`, `)` or the line's end.
- An assembly has no tolerance if it falls under one of the tolerance's exceptions, whatever its
  parts' codes are. Each assembly goes by its own code. So if textiles are excepted, a zip inside a
  jacket keeps the tolerance, and a chair's may forgive a textile cover that fails. This list runs to
  the line's end or a comment.
- In either list, a space inside a code is refused, even in `8714 92 10`. Put commas between codes
  and dots inside them. Spaces around a comma or a range's dash are fine.

## How it judges
- An assembly that isn't made in a member country fails, at any level and whatever its parts are.
- A subassembly that fails is a single non-originating part, with its own code and its whole price.
  Its parent's shift doesn't look inside it, and anything absorbed in it is part of that price.
- Shares are compared exactly. They're printed rounded up to two places.
- A short or missing code falls under an exception if every way of finishing it does, and may fall
  under it if only some do. So 7210 falls under 7208.10-7216.99, and 40 may fall under 4011-4013.
- With a tolerance, a shift is met if all the parts that do or may break it fit, and isn't met if
  those that surely do exceed it. Otherwise it's open.
- If an assembly's code only may fall under the tolerance's exceptions, a shift is met if it's met
  with no tolerance, and isn't met if it fails even with it. Otherwise it's open.
- If an assembly's code is too short to choose a rule, each rule that it could have is tried. It
  gets a verdict if they agree. The report shows up to ten of them, including one with each outcome.
- If a missing code, origin or rule could change the outcome, the verdict is undetermined.

## Limits
The program keeps no list of real countries or codes. Countries are compared as written, so `UK`
isn't `GB`, and `EU` doesn't take in `DE`. A placeholder other than those above passes for a fact, and
can give a definite verdict.

These slips can give "qualifies" with no warning:
- **A padded code,** such as `9999.99.00` or `7208.00`, is taken as a real one. So `7208.00` doesn't
  fall under the exception `7208.10-7216.99`, although `7208` may.
- **A nine-digit code that has lost its leading zero** is read as another code, of eight digits.
- **`1.200` written for 1200** is read as 1.20.
- **A bill that's sorted by level, or cut off,** is judged as it stands. Sorting gives parts to the
  wrong subassembly, and a cut loses rows, or the end of the last cost.
- **A subassembly's price that's mistyped as more than the product's** is accepted, and makes its
  foreign parts' share look small.
- **A two-letter word among the members** is read as a country, so "in" makes India a member.
- **Two stray quotes around a lone CR or U+2028** join what an editor may show as two rows. Neither
  character ends a line, and both are accepted inside a quoted cell.

A line of the bill that holds only a space is refused, although an empty one is skipped. One very long
name widens every row of its table in the report.

## Large bills
A bill of 10,000 subassemblies with ten parts each takes a second or two under 6,000 rules, whether
the subassemblies have full codes or none. Two kinds of bill are still slow at that size:
- **Subassemblies whose codes are too short to choose among many rules,** since each rule is tried
  on each of them. Coded `84`, with a rule for 84 and 500 more in that chapter, they take about 35
  seconds. With 6,000 they take 5 to 8 minutes, and a long list after the tolerance makes that several
  times worse. Giving their full codes avoids it.
- **Subassemblies with no code, if thousands of rules have overlapping exceptions for their parts.**
  That's where a part's code is too short for one exception, but surely breaks the shift for another
  reason. Screws coded `7318` take about 80 seconds if all 6,000 rules except both `7318` and
  `7318.15`. Giving the parts' full codes avoids it.

## What's proved
`stet prove` checks these for every bill and set of rules. The proofs begin once the files have been
read, stop short of the printed text, and cover only the runs that finish.

- **A definite verdict is right,** for the product and each subassembly, whatever the missing codes,
  origins and rules turn out to be. Qualifying is defined in src/meaning.stet.
- **A bill with nothing missing gets a definite verdict.** Nothing is missing if every origin is
  given, each assembly's code chooses one rule, and no code is too short for that rule or for an
  exception that it's compared with.
- **Something is listed as needed just when the verdict is undetermined.** Each need is really
  missing, though some may turn out not to matter. Together they decide the outcome under every rule
  that could apply, if you give each code in full. A rule that you still have to write may then ask
  for more. "Missing" and "enough" are defined in src/gaps.stet.
- **What's inside an absorbed subassembly doesn't change the verdict, and is never asked about**
  (src/absorption.stet). That's for subassemblies that the program finds to qualify. One whose own
  code is missing or short can stay undetermined although it would qualify under every code.
- **No cost is counted twice or hidden** (src/costs.stet). Each direct part counts once, as
  originating, non-originating or in doubt, and a value rule is judged on those totals. The last two
  cover every bought part, at any depth, that may be foreign and isn't absorbed.
- **The tolerance forgives only shifts,** up to its exact share, and forgives nothing for an assembly
  that does or could fall under its exceptions. A part counts once against it, and in full against a
  value rule.
- **Adding or raising a tolerance never stops a product qualifying,** and adding an exception of
  either kind never makes one qualify, even in a bill with gaps (src/leniency.stet).
- **A share is rounded up by less than 0.01%,** and is within a cap just when the exact one is.
- **A rule with each outcome is chosen for the report,** given the outcomes of the rules that were
  tried.
- **What has been read is consistent.** No code has two different rules, no subassembly costs less
  than its parts, no assembly costs 0, and its parts' total can't overflow.

## What's only tested
`stet test --scripts` checks the rest on chosen and generated inputs.

- **Reading the files is only tested.** That includes reading a valid file as it's written, treating
  a placeholder as `?`, and refusing each mistake with the right line and wording.
- **The report and the exit codes are only tested.** That includes every status, amount, share,
  reason and need that's printed, and the outcomes, number and order of the rules that are shown.
  src/command/ has whole reports and refusals to read.
- **That gaps which can't matter still leave a definite verdict is only tested,** and doesn't hold
  for what NOTES.md says is weighed separately. The tests in src/model/ compare verdicts and needs
  with a slow model that tries every way of filling the gaps in 30,000 small bills. It supposes that a
  missing rule could go either way. With exceptions or a tolerance, a definite verdict is required
  only where the assemblies have full codes.
- **That an exception leaves a short code open only if its further digits could go either way is only
  tested.** So is asking for digits that only the tolerance looks at just when they matter.
- **That the program doesn't crash is only tested,** and so is its speed. The scripts in test/ run
  bills of 110,000 rows under 6,000 rules. Only the runs in test/uncoded.sh are timed, with a limit of
  15 seconds each.
