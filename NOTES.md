# Notes

## Open questions
None.

## Rules that must always hold
1. I'm never sent backward along a one-way replacement.
2. A highlighted route suits my serial number at every step.
3. A kit is only offered when I can have all of its parts. In a job, they may be picked or ordered.
4. What I'm told to pick and to order is exactly what my route needs, however deeply the kits nest.
5. I'm never told to pick more than is in stock, even if several kits or a job's parts need the same
   part.
6. The shares at a fork add up to exactly what's missing there.
7. If there's any route to stock for my serial, I'm shown one, however long it takes to find.
8. I'm never told to order a discontinued part, one that doesn't fit, or more pieces than the job
   needs, however long the smallest order takes to find.
9. Each serial that I ask about is in exactly one of a card's bands or a job's plans, and gets there
   just what it gets alone. No other serial is named.
10. A catalog means the same, whichever line ends it has.

## Other rules
- A part is old, and gets a card, if it has a `replace` line, or if it's in a `pair` and has no stock.
  `draw` and `show` also take any other part in the catalog.
- Parts are true equivalents at a serial if one-for-one lines lead from each to the other there.
  That includes a chain of pairs, and replacements that come full circle. Of their stock, the part
  that's asked for is used first, and then the nearest ones.
- Stock on hand is used before any replacement, which only covers what's missing.
- At a fork, the route takes the first line in the catalog that can be filled. If no single line will
  do, each line in the catalog's order covers as many as it can while the whole route can still be
  filled. Each missing piece is covered whole by one line.
- Matching parts are better, so a route that shares no shortfall comes before any that does. But once
  a serial has to share somewhere, each other fork takes its first line that can be filled, even if
  that makes a fork below it, or one that wants the same stock, share where a later line wouldn't.
- Where two forks want the same stock, one of them gives way, to a later line or by sharing. Where
  they loop into each other, one may pass over a line that could be filled. Which one depends on the
  order of a kit's parts and on how hard the route is to find, but never on the machine's speed.
- A fork's shares are listed before its other branches.
- A branch off the route is judged on the whole shortfall, with the stock to itself. So one that's
  "also possible" may need the last of a part that the route picks elsewhere.
- If such a branch can only be filled by sharing further down, it shows its shares and its totals as
  the route would. If it can't be filled at all, it's faded with all that's under it, and shows no
  shares. A part there is marked as lacking unless it could be supplied, by sharing if need be.
- Each card is for one repair, so cards don't use up each other's stock.
- A branch that needs the very part that it replaces, or one before that on its trail, is a dead end.
- Serials share a band if their trails are the same, and a plan if their lists are too, even if they
  aren't next to each other. So two plans may have the same picks, and differ only in how they get
  there. Bands and plans are in order of their first serials within the range.
- Lines that call for the same parts are all drawn as the first of them lists its parts, so
  `B + 2 x C` and `C + B + C` are alike.
- A part that comes up again says "see above" in place of its branches, unless they were drawn less
  prominently there. If it's lacking, it also says "can't be supplied". The branches above are for the
  total if the route reaches the part more than once, and otherwise may be for another quantity. A job
  says "see above" wherever a kit's card would, even if it shows none of those branches.
- Serial numbers are whole numbers, and one with letters is refused. On the command line, a serial by
  itself may have a sign, as in `+5`, but the ends of a range are digits alone, as in the catalog. Any
  other `--serial`, even an empty one, is refused before the catalog is read.
- A kit's own number can't be in stock or be ordered, even at a serial for which it has no contents. A
  stock count for it is refused, and so is a second list of contents for one serial.
- A part has at most one `stock`, `only` and `part` line, and can't replace itself.
- All the stock together has to be below 2^63 - 1, even with a job's order in it. A job that would
  break that at any serial of its range is refused whole, with exit code 2.
- A comment or a description doesn't name a part for an `only` line, but a line with a mistake does.
- A word such as `4xSCREW` is only refused if a line with no other mistake names SCREW, and an `only`
  line doesn't. A `part` or `stock` line makes the word a real part even if that line has a mistake,
  but being replaced, or having a list of contents, doesn't.
- `save` writes a `/` in a part number as `+`. It saves nothing if the catalog itself is in the
  folder under the name of any part's card.
- A box is drawn as partly picked if the route takes all of its stock and goes on for the rest.
- A box with a part on order never says "only", even if a replacement covers some more of its need.
- Ties between orders go by every `replace`, `pair` and `kit` line, read from left to right, even one
  for other serials or other parts.
- A job's count is written in digits alone, and a part's counts together have to be below 2^63.
- A job saves its picture before it prints, so it prints nothing if that fails. It makes no folder.
