# Notes

## Open questions
- **Must a subassembly be made in a member country to be absorbed?** The spec says that goods
  originate "in a member country", but gives origins only to parts. Here every assembly has an
  origin too, which is where it's made. One that's made elsewhere fails, whatever its parts are.
- **Does an assembly with only originating parts need a rule?** Here it doesn't, since no shift or
  value rule could fail it.

## Rules that must always hold
1. I'm never told "qualifies" or "does not qualify" if a missing code, origin or rule could turn
   that around.
2. With nothing missing I always get a verdict, and it's the one that my rules give.
3. Once a subassembly qualifies, nothing inside it counts against my product.
4. No cost is counted twice at any level.
5. An undetermined verdict names what to find out, and names only things that are missing.
6. Rounding never changes a verdict, and the share that's printed never contradicts it.
7. A mistake in a file is pointed out with its line, and never guessed at.
