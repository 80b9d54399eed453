# Replacement Part Trails

`trails` shows how a discontinued appliance part was replaced by newer parts and kits. It groups
true equivalents, splits the serial numbers into ranges that behave alike, and finds a route to
stock for each. It draws an SVG card for each old part, with the route highlighted, forks for
choices, brackets for kits and dead ends faded.

If no one replacement has enough, a shortfall is shared among several. Each share needs only its own
quantity, and those after the first begin with "and". The picture numbers them, and says that all
are needed.

## Running it

    stet build                                                  # writes tmp/main
    tmp/main save examples/washer.txt --out tmp/cards           # a card for each old part
    tmp/main draw examples/washer.txt 3363394 > tmp/pump.svg    # one card
    tmp/main show examples/washer.txt 3363394 --serial 50000    # the same as text, for one serial

`--serial` works with every command, and `show` covers all the old parts if none is named. In text,
`*` marks the route, `o` another branch that could be filled, and `-` a dead end. The exit code is 1
if the catalog has mistakes, which are listed by line, and 2 for a wrong argument or a file that
can't be read or written. A part with no route to stock isn't an error.

`save` also redraws the card of any other part in the catalog whose file is already in the folder. It
never removes a file, so the card of a part that has left the catalog stays as it was.

## The catalog

A catalog is a text file with one statement on each line, in any order.

    replace P1 -> P2                         # one way: P2 can be fitted in place of P1
    replace P1 -> KIT-7 for 5000..           # a second line for P1 is a choice
    replace P2 -> P3 + 2 x CLIP              # parts that are needed together
    pair P3 <-> P4 for ..999 or 2000..2999   # either can be fitted in place of the other
    kit KIT-7 = P5 + 4 x SCREW               # a kit with a number, which may hold other kits
    only P5 for 5000..7999                   # P5 fits no other serials
    stock P4 12                              # a part with no stock line has none
    part P1 Drain pump

`replace`, `pair` and `kit` lines can end in `for` and some serials, where a range includes both of
its ends. A part number has letters, digits and `-._/`, and its case doesn't matter. A `part` line
is optional, and its description runs to the end of the line. Elsewhere, a comment starts at a `#`
that begins the line or stands alone. Any other word that begins with `#`, such as `#8`, is a mistake.

An `only` line is a mistake if no other line names its part. That catches a mistyped number, but a
slip that spells another real part can't be caught.

## What's proved, and what's tested

The proofs begin with the catalog as it was read, and end with the card before it's written as text
or SVG. So it's only tested that each line is read with the right direction, serials and counts, and
that a good catalog is accepted.

A *band* is a part of a card: some serial ranges, with their trail and their picks.

**Checked on every run.** The search for a route isn't proved. Each route that it finds is followed
against the catalog, and the program stops if the route fails that check. These are proved of any
route that passes it:

- It only follows rules forward, so it never reaches a part that they don't lead to.
- Every rule that it uses, and every part that it passes or picks, suits the serial.
- Every part of a kit is picked, or is itself replaced, in the full quantity.
- The quantities to pick are exact, and none is more than the stock.

Each box of a card is checked too, as it's built: the highlighted branches that leave it, or its
shares, have to add up to exactly what it says is missing.

**Proved** of every card:

- Each serial that was asked for is in exactly one band.
- A band's picks are exactly those of a route that keeps the rules above at *every* serial in the
  band. A band with no route picks nothing and highlights nothing.
- A highlighted branch is one that this route takes, and each part on it needs exactly what the
  route asks of that branch. The highlight has no gap, and covers all of a kit or none of it.
- Each highlighted branch, and the first part in each highlighted box, suits every serial in the band.
- Every branch, even a faded one, is a catalog rule read forward from a part in its box, with all of
  that rule's parts and quantities.

It's also proved that no catalog holds stock of a kit's own number, or two lists of a kit's contents
for one serial.

**Only tested.** The proofs would allow a card that found no routes, whose highlight stopped at a
wrong "see above", that left a dead end unfaded, or that put an older part in a box as an
equivalent. So these are compared with a slow model, on random catalogs of seven parts:

- No route is missed, however its shortfalls have to be shared.
- The highlight goes all the way to stock, and asks for each part in the quantity that's picked.
- The parts in a box are true equivalents, its stock and needs are right, and no branch is left out.
- A branch is faded, and a part is marked as lacking, exactly when NOTES.md says so.
- The route leaves its first box by the first line that can be filled. Later forks only have examples.
- Nothing is shared if some route shares nothing. A shared fork has no single line that would do, and
  no line that could cover more, by a change to what's below it.

Other random tests check that the rest of a band's trail is right for each of its serials, that
serials which behave alike share a band however their lines are worded, that loops of 24 parts are
searched in good time when no branches compete, that the commands give the right cards, and that
`save` leaves no stale card of a part in the catalog. They also read the text and the SVG back,
following the picture's lines and brackets, and compare them with the card. Reading the catalog is
tested by all of those and by examples. No test renders the SVG, so the widths of its text are
estimates.

## Size

A catalog of 100,000 lines gives its 63,000 cards in about 8 seconds. A trail can be 20,000
replacements long, but one of 100,000 runs out of stack.

Shares are worked out, and not counted through, so quantities in the millions don't slow a card. One
with 10,000 shared forks takes under a second.

Where branches compete for the same stock, finding a route is a hard problem, and the search never
guesses. So these take several seconds, and each further part multiplies that:

- a kit of 15 parts that all compete for the same 14 single spares
- a kit that needs two of 15 models, which each replace all the others with an adapter, when there's
  only one in stock between them

Where such branches, or loops, also have to share, the time grows steeply with the number of parts.
These take 5 to 10 seconds:

- a family of 24 such models, in which a shortfall has to be shared among 23 of them
- 150 forks in a row, whose two sides each meet again, with too little stock at the end
- a kit of 500 parts that each have to share, and each have a loop
