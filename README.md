# Replacement Part Trails

`trails` shows how a discontinued appliance part was replaced by newer parts and kits. It groups
true equivalents, splits the serial numbers into ranges that behave alike, and finds a route to
stock for each. It draws an SVG card for each old part, with the route highlighted, forks for
choices, brackets for kits and dead ends faded.

## Running it

    stet build                                                  # writes tmp/main
    tmp/main save examples/washer.txt --out tmp/cards           # a card for each old part
    tmp/main draw examples/washer.txt 3363394 > tmp/pump.svg    # one card
    tmp/main show examples/washer.txt 3363394 --serial 50000    # the same as text, for one serial

`--serial` works with every command, and `show` covers all the old parts if none is named. In text,
`*` marks the route, `o` another branch that could be filled, and `-` a dead end. The exit code is 1
if the catalog has mistakes, which are listed by line, and 2 for a wrong argument or a file that
can't be read or written. A part with no route to stock isn't an error.

## The catalog

A catalog is a text file with one statement on each line, in any order.

    replace P1 -> P2                         # one way: P2 can be fitted in place of P1
    replace P1 -> KIT-7 for 5000..           # a second line for P1 is a choice
    replace P2 -> P3 + 2 x CLIP              # parts that are needed together
    pair P3 <-> P4 for ..999 or 2000..2999   # either can be fitted in place of the other
    kit KIT-7 = P5 + 4 x SCREW               # a kit with a number, which may hold other kits
    only P5 for 5000..7999                   # P5 fits no other serials
    stock P4 12                              # a part with no stock line has none
    part P1 Drain pump

`replace`, `pair` and `kit` lines can end in `for` and some serials, where a range includes both of
its ends. A part number has letters, digits and `-._/`, and its case doesn't matter. A `part` line
is optional, and its description runs to the end of the line. Elsewhere, a word that begins with `#`
starts a comment.

## What's proved, and what's tested

**Checked on every run.** The search for a route isn't proved. Each route that it finds is followed
against the catalog, and the program stops if the route fails that check. The list of parts to pick
comes from the check, and these are proved of any route that passes it:

- It only follows rules forward, so it never reaches a part that they don't lead to.
- Every rule that it uses, and every part that it passes or picks, suits the serial that it was
  checked for.
- Every part of a kit is picked, or is itself replaced, in the full quantity.
- The quantities to pick are exact, and none is more than the stock.

**Proved.** Serials are cut into pieces with no gap or overlap, and none of the restrictions that
they're cut by begins or ends inside a piece. A route is checked for its piece's first serial.

**Only tested.** Reading the catalog, grouping equivalents, finding the restrictions to cut by,
merging the pieces that behave alike, and all of the text and drawing, including the quantities in
the boxes and which branches are highlighted or faded. That no route is missed is tested against a
slow model on random catalogs, where a route covers each part's shortfall by a single branch.

## Size

A catalog of 100,000 lines gives its 63,000 cards in about 8 seconds. Sharing scarce stock between
branches is a hard problem, and the search never guesses, so a contrived catalog can take far
longer: a kit of 15 parts that all compete for the same 14 single spares takes 9 seconds, and each
further one multiplies that. A trail can be 20,000 replacements long, but one of 100,000 runs out of
stack.
