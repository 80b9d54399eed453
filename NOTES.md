# Notes

## Open questions
- **Are serial numbers always whole numbers?** The spec doesn't say, and each maker orders its
  lettered serials differently. They're whole numbers here, and a serial with letters is refused.
- **Can a boxed kit be in stock by itself?** The spec says that a kit is available only when all its
  parts are, so a stock count for a kit's own number is refused.
- **May one shortfall be shared between two replacements?** Here it may not. A route uses what's in
  stock of a part and its true equivalents, and covers the rest by one branch. So if 4 rollers are
  missing, and each of two unrelated replacements has 2, that's a dead end.

## Rules that must always hold
1. I'm never sent backward along a one-way replacement.
2. A highlighted route suits my serial number at every step.
3. A kit is only offered when I can have all of its parts.
4. The quantities that I'm told to pick are exact, however deeply the kits nest.
5. I'm never told to pick more than is in stock, even if several kits need the same part.
6. If there's a route to stock, I'm shown one.
7. My serial number is in exactly one of a card's branches, and that branch is right for it.
