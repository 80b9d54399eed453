# Notes

## Open questions
- **May one shortfall be shared between two replacements?** Here it may not. A route uses what's in
  stock of a part and its true equivalents, and covers the rest by one branch. So if 4 rollers are
  missing, and each of two unrelated replacements has 2, the card says "No route to stock". That's so
  even if a left and a right hinge both lead to one part, whose two replacements have one each. The
  card then says that there's not enough stock for both hinges, though one of each would do.
- **Should a branch off the route be judged with the rest of its kit?** It's judged with the stock to
  itself, so one that's "also possible" may need the last of a part that the route picks elsewhere.
- **Should a part's branches be drawn again if its need differs?** They're drawn once, so "see above"
  can point to branches that are faded there but would do here, or the other way round.
- **Is the order of lines a strict preference?** Not where two parts can replace each other with an
  adapter, and a kit needs both. One of them may then pass over a line that could be filled, and
  which one depends on the order of the kit's parts. The route is still valid.
- **Are serial numbers always whole numbers?** The spec doesn't say, and each maker orders its
  lettered serials differently. They're whole numbers here, and a serial with letters is refused.
- **Can a boxed kit be in stock by itself?** The spec says that a kit is available only when all its
  parts are, so a stock count for a kit's own number is refused.

## Rules that must always hold
1. I'm never sent backward along a one-way replacement.
2. A highlighted route suits my serial number at every step.
3. A kit is only offered when I can have all of its parts.
4. The quantities that I'm told to pick are exact, however deeply the kits nest.
5. I'm never told to pick more than is in stock, even if several kits need the same part.
6. If there's a route to stock that covers each part's shortfall by one branch, I'm shown one.
7. My serial number is in exactly one of a card's branches, and that branch is right for it.

## Other rules
- A part is old, and gets a card, if it has a `replace` line, or if it's in a `pair` and has no stock.
  `draw` and `show` also take any other part in the catalog.
- Parts are true equivalents at a serial if one-for-one lines lead from each to the other there.
  That includes a chain of pairs, and replacements that come full circle.
- Equivalents pool their stock. The part that's asked for is used first, and then the nearest ones.
- Stock on hand is used before any replacement, which only covers what's missing.
- At a fork, the route takes the first line in the catalog that can be filled. Where two forks want
  the same stock, or loop into each other, one of them gives way to a later line.
- A branch off the route is faded unless it could be filled with the stock to itself. All that's
  under a faded branch is faded too, and the part that's lacking is marked.
- Each card is for one repair, so cards don't use up each other's stock.
- A part that doesn't fit a serial is a dead end there, even if it has a replacement.
- A branch that needs the very part that it replaces, or one before that on its trail, is a dead end.
- Ranges with the same trail share a branch of the card, even if they aren't next to each other.
- Lines that call for the same parts are all drawn as the first of them lists its parts, so
  `B + 2 x C` and `C + B + C` are alike.
- A part that comes up again says "see above" in place of its branches, unless they were drawn less
  prominently there. If it's lacking, it also says "can't be supplied". If the route reaches it more
  than once, its branches are for the total.
- A kit has one list of contents for each serial. A part has at most one `stock`, `only` and `part`
  line, and can't replace itself. All the stock together has to be below 2^63 - 1.
- A comment or a description doesn't name a part for an `only` line, but a line with a mistake does.
- `save` writes a `/` in a part number as `+`. It saves nothing if the catalog itself is in the
  folder under the name of any part's card.
